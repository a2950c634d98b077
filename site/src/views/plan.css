#plan { display: block; width: 100%; height: 100%; user-select: none; }
text { text-anchor: middle; dominant-baseline: central; pointer-events: none; }

.boards rect { fill: var(--boards); stroke: #7a6248; stroke-width: 3; }
.boards path { stroke: #ffffff0d; stroke-width: 2; }
.boards text { fill: #968b84; font-size: 15px; letter-spacing: 3px; }

.piece .footprint { fill: #5d4b3b; stroke: #a68b6c; stroke-width: 2; }
.piece.tall .footprint { fill: #8d7659; stroke: #e3cfae; stroke-width: 4; }
.piece.tree .footprint { fill: #35593b; stroke: #86b384; }
.piece text { fill: #e8dcc8; font-size: 18px; }

.seat rect { fill: #2c282b; stroke: #4a4347; stroke-width: 2; transition: fill 120ms; }
.seat text { fill: #a79da1; font-size: 16px; }

.token .shoulders { fill: var(--actor); stroke: var(--theater); stroke-width: 3; }
.token .head { fill: #00000055; }
.token text {
  fill: var(--actor);
  font-size: 20px;
  font-weight: 600;
  paint-order: stroke;
  stroke: #1c1613;
  stroke-width: 5;
  stroke-linejoin: round;
}
