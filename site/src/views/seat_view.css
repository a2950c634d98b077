.seat-view { flex: none; padding: 10px 16px 4px; }
header { display: flex; align-items: center; justify-content: space-between; margin-bottom: 8px; }
label { font: 17px var(--font-script); }
select { width: 5.5rem; }

svg { display: block; width: 100%; border-radius: 8px; background: radial-gradient(ellipse at 50% 65%, #3d2b2a, #0d0b0c 75%); }
.boards { fill: #4a3a2d; }
.person { fill: var(--actor); stroke: #151214; stroke-width: 1.5; }
.person ellipse { fill: #00000055; stroke: none; }
.ring { fill: none; stroke: white; stroke-width: 2.5; stroke-dasharray: 6 5; }

p { min-height: 40px; margin: 8px 0 0; color: var(--muted-foreground); font-size: 13px; }
b, strong { display: block; color: var(--foreground); font-size: 14px; }
strong { color: #ff8b80; }
