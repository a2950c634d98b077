.screen { margin: 0; padding: 0; }

@media screen {
  .app { display: flex; flex-direction: column; height: 100dvh; background: var(--theater); }
  main { flex: 1; min-height: 0; }
  .screen { position: relative; height: 100%; overflow-y: auto; }
}
