@import "stet/look";
@palette { color: #f2a33c; gray: cool }

html, body { margin: 0; height: 100%; overflow: hidden; background: #0b1526; }
canvas { position: fixed; inset: 0; width: 100%; height: 100%; touch-action: none; cursor: grab; }
canvas.can-draw { cursor: crosshair; }
.no-gpu { position: fixed; inset: 45% 0 auto; text-align: center; }
