.sheets { display: grid; grid-template-columns: repeat(auto-fill, minmax(min(340px, 100%), 1fr)); gap: 20px; }
.cue-sheet { padding: 20px 24px; border-radius: 6px; background: #fdfaf3; color: #2b231d; }
h3 { margin: 0; color: var(--actor); font: 700 26px var(--font-script); }
p { margin: 0; }

.route { display: block; width: 100%; }
.route text { text-anchor: middle; dominant-baseline: central; }
.boards { fill: #f3ead8; stroke: #cdbd9f; stroke-width: 3; }
.edge { fill: #8b7b68; font-size: 24px; letter-spacing: 5px; }
.start { fill: white; stroke: var(--actor); stroke-width: 7; }
.stop circle { fill: var(--actor); }
.stop text { fill: white; font-size: 32px; font-weight: 700; }

ol { margin: 10px 0 0; padding: 0; list-style: none; }
li { display: flex; gap: 12px; margin: 0; padding: 9px 0; border-top: 1px solid #e6dcc8; break-inside: avoid; }
.step { flex: none; width: 22px; height: 22px; border-radius: 50%; background: var(--actor); color: white; font-size: 12px; font-weight: 700; line-height: 22px; text-align: center; }
.cut .step { background: #9b8f80; }
.cut .cue, .cut .instruction { text-decoration: line-through; }

.prompt { min-width: 0; overflow-wrap: anywhere; }
.cue, .departure { font: 16.5px/1.35 var(--font-script); }
.prompt em { font: 600 13px var(--font-sans); }
.prompt span { color: var(--muted-foreground); }
.prompt b { color: var(--actor); }
.instruction i { color: var(--muted-foreground); }
.caution { display: flex; align-items: center; gap: 6px; margin-top: 3px; color: light-dark(#a33b00, #ffb86b); font-size: 13px; }

@media print {
  header { display: none !important; }
  .sheets { display: block; }
  .cue-sheet { background: none; print-color-adjust: exact; }
  .cue-sheet + .cue-sheet { break-before: page; }
  .route { max-width: 13cm; }
}
