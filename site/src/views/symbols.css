text { text-anchor: middle; dominant-baseline: central; pointer-events: none; }

.piece .footprint { fill: #5d4b3b; stroke: #a68b6c; stroke-width: 2; }
.piece.tall .footprint { fill: #8d7659; stroke: #e3cfae; stroke-width: 4; }
.piece.tree .footprint { fill: #35593b; stroke: #86b384; }
.piece.platform .footprint { fill: #3b4148; stroke: #8d99a6; }
.piece text { fill: #e8dcc8; font-size: 20px; }
.platform-name { fill: #cfd9e3; font-size: 20px; paint-order: stroke; stroke: #3b4148; stroke-width: 4; stroke-linejoin: round; }

.seat rect { fill: #2c282b; stroke: #4a4347; stroke-width: 2; transition: fill 120ms; }
.seat text { fill: #a79da1; font-size: 18px; }
.seat.shaded rect { fill: var(--hidden); stroke: #ff9c93; }
.seat.shaded text { fill: white; font-weight: 700; }

.token .shoulders { fill: var(--actor); stroke: var(--theater); stroke-width: 3; }
.token .head { fill: #00000055; }
.token text {
  fill: var(--actor);
  font-size: 23px;
  font-weight: 600;
  paint-order: stroke;
  stroke: #1c1613;
  stroke-width: 5;
  stroke-linejoin: round;
}
.token.speaking .shoulders { stroke: white; stroke-width: 4; }
.token .posture { font-size: 18px; font-style: italic; font-weight: 400; }

.mark circle { fill: #00000040; stroke: var(--actor); stroke-width: 2; stroke-dasharray: 5 5; }
.mark path { stroke: var(--actor); stroke-width: 5; }
.mark text { fill: var(--actor); font: italic 23px var(--font-script); }
.arrow { fill: var(--actor); pointer-events: none; }
.arrow .shaft { stroke: var(--actor); stroke-width: 4; stroke-dasharray: 2 10; stroke-linecap: round; }
