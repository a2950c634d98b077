.picked { display: grid; grid-template-columns: minmax(0, 1fr); gap: 8px; margin: 4px 8px 8px; padding: 10px 10px 12px; border: 1px solid var(--border); border-radius: 10px; background: #ffffff08; }
header { display: flex; align-items: center; gap: 4px; }
h2 { flex: 1; margin: 0; color: var(--actor, inherit); font: 700 18px var(--font-script); overflow-wrap: anywhere; }
.segmented { display: flex; width: 100%; }
.segmented button { flex: 1; padding-inline: 4px; }
output { width: 50px; font-variant-numeric: tabular-nums; text-align: end; white-space: nowrap; }
