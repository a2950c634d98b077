.editor { width: min(44rem, 100vw - 24px); max-width: none; }
form { max-width: none; }
h2 { font: 24px var(--font-script); }
textarea { height: 38dvh; max-height: none; field-sizing: fixed; font: 16px/1.5 var(--font-script); }
