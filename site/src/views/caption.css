/* The height is fixed, so that the plan doesn't jump when the sentence wraps. */
.caption { display: grid; flex: none; align-content: center; height: 76px; padding: 0 16px; overflow: hidden; text-align: center; }
p { margin: 0; }
#verdict { font: 21px/1.15 var(--font-script); }
b { color: var(--actor); }
strong { color: #ff8b80; }
#hint { margin-top: 2px; color: var(--muted-foreground); font-size: 13px; }

@media (width < 1200px) { #verdict { font-size: 17px; } }
