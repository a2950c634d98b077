.top-bar {
  display: grid;
  grid-template-columns: minmax(0, 1fr) auto 1fr;
  align-items: center;
  gap: 0 16px;
  padding: 6px 16px;
  border-bottom: 1px solid var(--border);
  background: var(--card);
}
.masthead { display: flex; align-items: center; gap: 9px; color: var(--limelight); font: 21px var(--font-script); }
h1 { margin: 2px 0 0 6px; overflow: hidden; color: var(--muted-foreground); font: italic 16px var(--font-script); letter-spacing: 0; text-overflow: ellipsis; white-space: nowrap; }
.screens { margin: 0; border: 0; box-shadow: none; }
.tools { display: flex; justify-content: end; gap: 4px; }

@media print { .top-bar { display: none; } }
