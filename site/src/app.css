.app { height: 100dvh; background: var(--theater); }
