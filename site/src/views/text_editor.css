.editor { width: min(44rem, 100vw - 24px); max-width: none; }
form { max-width: none; }
h2 { font: 24px var(--font-script); }

/* In a short window the text gives way, so that the forms and the buttons stay in view. */
textarea { height: clamp(7rem, 100dvh - 530px, 38dvh); max-height: none; field-sizing: fixed; font: 16px/1.5 var(--font-script); }
#forms { font-size: 13px; }
#speakers-found, #forms p, #forms ul, #forms li { margin: 0; }
