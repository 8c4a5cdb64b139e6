@import "stet/look";
@palette { color: #f2a33c; gray: cool }

html, body { margin: 0; height: 100%; overflow: hidden; background: #0b1526; }
canvas { position: fixed; inset: 0; width: 100%; height: 100%; touch-action: none; cursor: grab; }
canvas:focus-visible { outline: 3px solid #ffd08a; outline-offset: -3px; }
canvas.can-draw { cursor: crosshair; }
.no-gpu { position: fixed; inset: 45% 0 auto; text-align: center; }

/* The panels float over the map. */
:root { --font-size: 14px; --ink: #eef4fb; --faint: #a9bbd3; --glass: rgb(10 22 42 / 0.86); --serif: Georgia, "Times New Roman", serif; }
main { color: var(--ink); font-variant-numeric: tabular-nums; }
.panel { position: fixed; box-sizing: border-box; padding: 10px 14px; border-radius: 12px; background: var(--glass); box-shadow: 0 4px 18px rgb(6 14 32 / 0.35); }
.panel p, .panel dl, .panel dd { margin: 0; }
.gauge { display: flex; height: 6px; border-radius: 3px; overflow: hidden; background: rgb(255 255 255 / 0.2); }
.gauge span { transition: width 0.4s; }
.good-fuel { background: #f0604d; }
.good-flour { background: #fbd46d; }
.good-lumber { background: #7cc26a; }

.almanac { top: 12px; left: 12px; display: grid; grid-template-columns: auto 170px; gap: 1px 16px; }
.almanac h1 { margin: 0; font: italic 15px/1.4 var(--serif); color: #ffd08a; letter-spacing: 0; }
.almanac .headline { display: flex; align-items: baseline; justify-content: space-between; }
.almanac strong { font: 22px/1.2 var(--serif); }
.almanac .temperature { display: inline-flex; align-items: center; gap: 5px; }
.almanac > svg { grid-area: 1 / 2 / 4; width: 100%; height: 68px; }
.almanac .season { color: var(--faint); font-size: 12.5px; }
.cold { fill: #7fc0f5; }
.mild { fill: #ffab52; }
.freezing { stroke: var(--faint); stroke-dasharray: 2 3; }
.now { stroke: white; stroke-width: 2; }

.ledger { top: 12px; right: 12px; width: 330px; display: grid; gap: 4px; }
.ledger dl { display: flex; justify-content: space-between; gap: 8px; }
.ledger dl div { display: flex; flex-direction: column-reverse; }
.ledger dt { color: var(--faint); font-size: 12px; font-weight: 400; line-height: 1.2; }
.ledger dd { font: 22px/1.15 var(--serif); }
.aboard dd { color: #ffab52; }
.delivered dd { color: #7fe3b0; }
.gauge .aboard { background: #ffab52; }
.gauge .delivered { background: #7fe3b0; }
.ledger .soonest { font-size: 12.5px; line-height: 1.3; }
.ledger .news { min-height: 2.6em; color: var(--faint); font-size: 12.5px; line-height: 1.3; }

.signpost { position: fixed; translate: -50% -50%; width: max-content; min-height: 0; padding: 2px 8px; border-radius: 7px; background: rgb(10 22 42 / 0.76); color: var(--ink); font: 13px/1.35 var(--serif); white-space: nowrap; }
.signpost.depot { pointer-events: none; color: #ffd08a; }
button.signpost { display: grid; grid-template-columns: repeat(3, 1fr); gap: 2px 3px; }
button.signpost:hover { background: var(--glass); }
button.signpost[aria-pressed=true] { box-shadow: 0 0 0 2px #ffab52; }
.signpost .name { grid-column: 1 / -1; display: flex; align-items: center; justify-content: center; gap: 4px; }
.signpost .gauge { height: 4px; }
.signpost .prospect { grid-column: 1 / -1; display: flex; align-items: center; justify-content: center; gap: 3px; color: #cfdcec; font-size: 11px; line-height: 1.2; }
.signpost.near .prospect { margin: 1px -4px; padding: 1px 4px; border-radius: 5px; background: #ffd08a; color: #2b1200; font-weight: 700; }

.toolbar { bottom: 12px; left: 50%; translate: -50% 0; width: max-content; padding: 7px 10px; display: flex; align-items: center; gap: 20px; font-size: 12.5px; }
.toolbar > .icon + .icon { margin-left: -18px; }
.toolbar label { font: inherit; margin: 0; }
.crew, .least-load { display: grid; grid-template-rows: 18px 14px; align-items: center; gap: 0; width: 116px; white-space: nowrap; }
.crew .gauge span { background: #ffd08a; }
.least-load input { width: 100%; min-width: 0; height: 14px; min-height: 0; margin: 0; }
.hint { bottom: 68px; left: 50%; translate: -50% 0; width: max-content; max-width: calc(100vw - 24px); margin: 0; padding: 5px 14px; font: italic 15px/1.4 var(--serif); color: #ffd08a; text-align: center; pointer-events: none; }
.stretch { bottom: 68px; left: 50%; translate: -50% 0; width: 590px; padding: 8px 8px 8px 14px; display: flex; align-items: center; gap: 6px; }
.stretch .facts { flex: 1; }
.stretch strong { font: 17px/1.3 var(--serif); }
.stretch p { color: var(--faint); font-size: 12.5px; }
.toasts { --toasts-inset: auto 12px 110px auto; }

dialog { --background: #101f38; --card: #101f38; --popover: #101f38; background: #101f38; }
dialog::backdrop { background: rgb(6 14 32 / 0.3); }
.report, .help { width: 590px; max-width: calc(100vw - 24px); }
.report { width: 670px; }
dialog h2 { font: italic 24px/1.3 var(--serif); color: #ffd08a; }
dialog footer { display: flex; flex-wrap: wrap; justify-content: end; gap: 8px; margin-top: 14px; }
.help h2:focus { outline: none; }
.help .key { display: grid; grid-template-columns: repeat(3, 64px); gap: 6px; margin: 2px 0 4px; text-align: center; }
.help ul { display: grid; gap: 6px; padding-left: 18px; }

@media (max-width: 760px) {
  .almanac, .ledger { left: 6px; right: 6px; width: auto; padding: 6px 12px; }
  .almanac { top: 6px; grid-template-columns: auto 1fr; border-radius: 12px 12px 0 0; height: 82px; }
  .ledger { top: 88px; border-radius: 0 0 12px 12px; padding-top: 0; }
  .ledger dl div { flex-direction: row; align-items: baseline; gap: 4px; }
  .ledger dl { flex-wrap: wrap; gap: 0 4px; }
  .ledger dd { font-size: 16px; }
  .toolbar { bottom: 6px; width: calc(100vw - 12px); flex-wrap: wrap; justify-content: space-between; gap: 4px 12px; }
  .crew, .least-load { order: 1; width: 46%; }
  .stretch { bottom: 100px; width: calc(100vw - 12px); flex-wrap: wrap; }
  .stretch .facts { flex-basis: 100%; }
  .hint { bottom: 100px; font-size: 14px; }
  .signpost { font-size: 11px; padding-inline: 5px; }
}
