.top-bar {
  display: grid;
  grid-template-columns: minmax(0, 1fr) auto 1fr;
  align-items: center;
  gap: 0 16px;
  padding: 6px 16px;
  border-bottom: 1px solid var(--border);
  background: var(--card);
}
.masthead { display: flex; align-items: center; gap: 9px; color: var(--limelight); font: 21px var(--font-script); }
h1 { margin: 2px 0 0 6px; overflow: hidden; color: var(--muted-foreground); font: italic 16px var(--font-script); letter-spacing: 0; text-overflow: ellipsis; white-space: nowrap; }
.screens { margin: 0; border: 0; box-shadow: none; }
.tools { display: flex; justify-content: end; gap: 4px; }

@media print { .top-bar { display: none; } }

@media (width < 760px) {
  .top-bar { grid-template-columns: minmax(0, 1fr) auto; padding: 6px 8px 0 12px; column-gap: 4px; }
  .masthead b { display: none; }
  .masthead { grid-area: 2 / 1; }
  .screens { grid-area: 2 / 2; }
  .tools { grid-area: 1 / 1 / 2 / 3; justify-content: space-between; gap: 0; }
  h1 { margin-left: 0; font-size: 14px; }
}
