.desk { display: grid; grid-template: minmax(0, 1fr) auto / minmax(0, 1fr); height: 100%; }
.theater { display: flex; flex-direction: column; height: 100%; background: var(--theater); }
.floor { flex: 1; min-height: 0; }
.stacked { display: grid; grid-template: 52dvh max(48dvh - 128px, 200px) auto auto / minmax(0, 1fr); padding-bottom: 52px; }

/* The plan's top corner is empty in every layout, and its bottom corner has seats. */
.floor :global(.zoomable-buttons) { inset: 0 8px auto auto; scale: 0.75; transform-origin: top right; }

/* After a press on a zoom button the plan glides, and would lag behind a pinch that's followed here. */
.floor.pinching :global(.zoomable-picture) { transition: none !important; }
