.timeline {
  display: flex;
  gap: 8px 20px;
  max-height: 24dvh;
  padding: 10px 20px;
  overflow-y: auto;
  border-top: 1px solid var(--border);
  background: var(--card);
}

.transport { position: sticky; top: 0; display: grid; grid-template-columns: repeat(3, auto); gap: 4px; place-content: center; align-items: center; }
.transport .primary { width: 48px; height: 48px; border-radius: 50%; }
#clock { grid-column: 1 / -1; color: var(--muted-foreground); font-variant-numeric: tabular-nums; text-align: center; }

.lanes { --names: 88px; position: relative; display: grid; flex: 1; grid-template-columns: var(--names) 1fr; align-self: start; align-items: center; }
.name { padding-right: 6px; overflow: hidden; color: var(--actor, #ff8b80); font-size: 11.5px; line-height: 15px; text-overflow: ellipsis; white-space: nowrap; }
.lane { position: relative; height: 13px; background: #ffffff08; }
.lane > * { position: absolute; }
.losses { height: 32px; margin-bottom: 3px; }
.lost { bottom: 0; min-height: 2px; background: var(--hidden); }
.talking { height: 100%; border-radius: 3px; background: var(--actor); opacity: 0.3; }

/* A walk is a small arrow, as it is on the plan. */
.walking {
  top: 2px;
  min-width: 6px;
  height: 9px;
  background: var(--actor);
  clip-path: polygon(0 35%, calc(100% - 6px) 35%, calc(100% - 6px) 0, 100% 50%, calc(100% - 6px) 100%, calc(100% - 6px) 65%, 0 65%);
}

/* The slider is invisible and covers the lanes, so it can be dragged from anywhere on them. */
.scrubber { position: absolute; inset: 0 0 0 var(--names); }
.scrubber:has(:focus-visible) { outline: 2px solid var(--ring); }
.scrubber input { width: 100%; height: 100%; margin: 0; padding: 0; opacity: 0; cursor: ew-resize; appearance: none; }
.scrubber input::-webkit-slider-thumb { width: 1px; height: 100px; border: 0; appearance: none; }
.scrubber input::-moz-range-thumb { width: 1px; height: 100%; border: 0; }
.needle { position: absolute; inset-block: -4px; width: 2px; margin-left: -1px; background: var(--limelight); pointer-events: none; }

/* Where the panes are stacked, the buttons stay at the bottom of the window. */
@media (width < 960px) {
  .timeline { flex-direction: column; max-height: none; padding-inline: 12px; }
  .transport { position: fixed; z-index: 1; inset: auto 0 0; display: flex; height: 52px; border-top: 1px solid var(--border); background: var(--card); }
  .transport .primary { width: 42px; height: 42px; }
  .lanes { --names: 76px; align-self: stretch; }
}
