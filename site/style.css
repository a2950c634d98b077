@import "stet/look";

@palette { color: #e0a43c; gray: warm }

:root {
  --font-size: 14px;
  --font-script: "Iowan Old Style", "Palatino Linotype", Palatino, Georgia, "Liberation Serif", serif;
  --theater: #151214;
  --boards: #372c24;
  --limelight: #ffd98a;
  --hidden: #d9382f;
}

/* Each actor has one color, in a shade for paper and a shade for the darkened theater. */
.actor-0 { --actor: light-dark(#9a5800, #f5b04d); }
.actor-1 { --actor: light-dark(#b02f7a, #f792c6); }
.actor-2 { --actor: light-dark(#1d62b5, #7db8ff); }
.actor-3 { --actor: light-dark(#0d735f, #56d6b4); }
.actor-4 { --actor: light-dark(#7044c0, #bda0ff); }
.actor-5 { --actor: light-dark(#5a6d00, #c5dc5e); }
.actor-6 { --actor: light-dark(#006d85, #6fdcf2); }
.actor-7 { --actor: light-dark(#6b5a50, #e3d3c4); }

/* A screen that's read from top to bottom. */
.handout { max-width: 1240px; margin: auto; padding: 24px 20px; }
.handout > header { display: flex; align-items: center; justify-content: space-between; gap: 16px; margin-bottom: 20px; }
.handout h2 { font: 28px var(--font-script); }

/* One row of a form beside the plan. */
.setting { display: grid; grid-template-columns: 72px minmax(0, 1fr); grid-auto-flow: column; align-items: center; gap: 8px; font-weight: 400; }
.setting > :first-child { color: var(--muted-foreground); font-size: 13px; }
.setting > * { grid-area: auto; order: 0; margin: 0; }
