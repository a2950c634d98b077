#plan { display: block; width: 100%; height: 100%; user-select: none; touch-action: none; }
text { text-anchor: middle; dominant-baseline: central; pointer-events: none; }

.boards :global(rect) { fill: var(--boards); stroke: #7a6248; stroke-width: 3; }
.boards path { stroke: #ffffff0d; stroke-width: 2; }
.boards text { fill: #968b84; font-size: 15px; letter-spacing: 3px; }

.lighting { pointer-events: none; }
.ray { stroke: #ff5a4d; stroke-opacity: 0.33; stroke-width: 2; }

.placed { outline: none; cursor: grab; }
.placed:active { cursor: grabbing; }
.placed:hover { filter: brightness(1.2); }
.placed:is([aria-pressed="true"], :focus-visible) { filter: drop-shadow(0 0 7px #ffffffcc); }

.handle { fill: var(--actor); fill-opacity: 0.22; cursor: grab; }
.handle:hover { fill-opacity: 0.35; }
.handle:active { cursor: grabbing; }

.watcher { fill: none; stroke: var(--limelight); stroke-width: 3; pointer-events: none; }
.watcher path { stroke-width: 2; stroke-opacity: 0.6; }
