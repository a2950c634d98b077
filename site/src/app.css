.app { display: flex; flex-direction: column; height: 100dvh; background: var(--theater); }
main { flex: 1; min-height: 0; }
