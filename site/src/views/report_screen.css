.findings { display: grid; grid-template-columns: minmax(0, 1fr) 380px; align-items: start; gap: 28px; }
.stats { margin-bottom: 20px; }
.quote { height: auto; color: inherit; font: 16px/1.3 var(--font-script); text-align: start; white-space: normal; }
b { color: var(--actor); }

figure { margin: 0; padding: 4px 4px 12px; border-radius: 10px; background: var(--card); }
figcaption { color: var(--muted-foreground); text-align: center; }
svg { display: block; width: 100%; }
.boards { fill: var(--boards); }
.tally rect { fill: var(--hidden); stroke: #4a4347; stroke-width: 2; }
.tally text { fill: currentColor; font-size: 27px; text-anchor: middle; dominant-baseline: central; }

@media (width < 1100px) {
  .findings { grid-template-columns: minmax(0, 1fr); }
  figure { max-width: 520px; }
}

.findings.wide { grid-template-columns: minmax(0, 1fr); }
.wide figure { max-width: none; }
