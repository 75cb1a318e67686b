@import "stet/look";
@palette { color: #8fd0e8 }

:root { --font-heading: "Iowan Old Style", Palatino, Georgia, serif; --radius: 0.6rem; }
html, body { margin: 0; height: 100%; overflow: hidden; background: #050c18; }
main { --glass: rgb(6 14 26 / 0.72); --edge: rgb(190 220 255 / 0.16); --gold: #eec27a; color: #e8f1f8; }
canvas { position: fixed; inset: 0; width: 100%; height: 100%; touch-action: none; outline: none; }
.no-gpu { position: fixed; inset: 40% 1rem auto; text-align: center; }

/* Each marker is moved from the window's corner to its place, and then centered on it. */
.markers { position: fixed; inset: 0; overflow: clip; pointer-events: none; }
.markers > * { position: absolute; top: 0; left: 0; transform: translate(-50%, -50%); white-space: nowrap; }
.sluice {
  pointer-events: auto; gap: 0.3rem; min-height: 1.7rem; padding: 0 0.6rem;
  border: 1px solid var(--gold); border-radius: 1rem;
  font-size: 0.75rem; color: var(--gold); background: var(--glass);
  transition: none;
}
.sluice[aria-pressed="true"] { color: #c9dcea; border-color: var(--edge); }
.sluice:hover { background: #14283e; }

/* Each panel has its own area of one grid, so that however it grows it can't cover another. */
main {
  position: fixed; inset: 0; display: grid; gap: 0.5rem; padding: 0.9rem;
  grid-template: "card card" minmax(0, 1fr) "counts bar" auto / auto minmax(0, 1fr);
}
.panel {
  position: relative; max-width: 100%; box-sizing: border-box; padding: 0.8rem 1rem;
  border: 1px solid var(--edge); border-radius: 0.8rem;
  font-size: 0.82rem; background: var(--glass);
}
.panel p, .panel dl, .panel dd { margin: 0; }

.readouts { grid-area: counts; align-self: end; width: 13.5rem; pointer-events: none; }
.readouts h1 { margin: 0; font-size: 1.1rem; font-weight: 500; white-space: nowrap; }
.conditions { color: #a9bfd2; font-size: 0.72rem; white-space: nowrap; }
.tide { display: block; width: 100%; margin: 0.5rem 0; border-radius: 0.3rem; background: #0a1830; }
.tide rect { fill: #ffc04d; shape-rendering: crispEdges; }
.tide polyline { fill: none; stroke: #8fc4e8; stroke-width: 0.7; }
.tide circle { fill: white; }

/* The line under each count is its share of the eels that entered, or of a sense's range. */
.panel dl { display: block; font-variant-numeric: tabular-nums; }
.panel dl > div {
  display: flex; justify-content: space-between; padding: 0.1rem 0;
  background: linear-gradient(currentColor, currentColor) no-repeat bottom left;
}
.panel dt { color: #c3d3e0; font-weight: 400; }
.panel :is(.full, .staked):not(:empty) { margin-bottom: 0.4rem; color: var(--gold); font-size: 0.75rem; line-height: 1.3; }
.ledger .traveling { color: #d5ecff; }
.ledger .resting { color: var(--gold); }
.ledger .arrived { color: #8fe3b4; }
.ledger .carried { color: #b7a3e6; }
.panel .ledger .total { margin-top: 0.3rem; border-top: 1px solid var(--edge); font-weight: 600; background: none; }
.counting {
  display: flex; justify-content: space-between; align-items: center; gap: 0.3rem; margin-top: 0.3rem;
  color: #a9bfd2; font-size: 0.72rem; line-height: 1.05; font-variant-numeric: tabular-nums;
}
.counting button {
  pointer-events: auto; flex: none; min-height: 1.5rem; padding: 0 0.35rem;
  border: 1px solid var(--edge); font-size: inherit; color: #c9dcea; background: none;
}
.counting button:hover { background: #14283e; }

.controls { grid-area: bar; place-self: end; padding: 0.35rem; }
.buttons { display: flex; justify-content: center; align-items: center; gap: 0.15rem; }
.buttons .icon { flex-shrink: 1; min-width: 0; }
.buttons [aria-pressed="true"] { color: #06101e; background: #c9e4f6; }
.buttons hr { width: 1px; height: 1.4rem; margin: 0 0.3rem; border: 0; background: var(--edge); }
.controls .hint { padding: 0.15rem 0.5rem 0.35rem; color: #a9bfd2; font-size: 0.75rem; text-align: center; }
.controls .keys { padding-top: 0; }
.ring {
  position: fixed; width: 1.2rem; height: 1.2rem; translate: -50% -50%; pointer-events: none;
  border: 2px solid white; border-radius: 50%; box-shadow: 0 0 0 2px #050c18;
}
.with-look { cursor: grab; }
.with-lamp, .with-dig, .with-fill { cursor: crosshair; }
.toasts { --toasts-inset: 0.9rem 0.9rem auto auto; }

.eel-card { grid-area: card; place-self: start; width: 15.5rem; max-height: 100%; overflow-y: auto; padding-top: 0.5rem; }
.eel-card header { display: flex; justify-content: space-between; align-items: center; }
.eel-card h2 { margin: 0; font-size: 1.1rem; font-weight: 500; color: #ffb3bd; }
.eel-card .story { min-height: 2lh; margin-bottom: 0.3rem; }
.eel-card .story.spent { min-height: 3lh; }

.pool {
  display: grid; margin: 0; text-align: center; font-size: 0.72rem; line-height: 1.25; color: #c9f3da;
  text-shadow: 0 0 3px #031008, 0 0 6px #031008, 0 1px 10px #031008;
}
.pool strong { font: italic 500 1rem/1.2 var(--font-heading); color: white; }

/* A very wide window crops the marsh at the bottom, so the bar moves up to clear Alder Mere. */
@media (min-aspect-ratio: 17/10) and (min-width: 780px) {
  main { grid-template: "card bar" minmax(0, 1fr) "counts bar" auto / 15.5rem minmax(0, 1fr); }
  .controls { align-self: start; }
  .toasts { --toasts-inset: auto 0.9rem 0.9rem auto; }
}

/* A low window has no room for an eel's card over the counts, so it shares the bar's side. */
@media (max-height: 580px) and (min-width: 667px) {
  main { grid-template: "counts card" minmax(0, 1fr) "counts bar" auto / auto minmax(0, 1fr); }
  .eel-card { justify-self: end; }
  .toasts { --toasts-inset: 0.9rem auto auto 0.9rem; }
  .readouts { padding-block: 0.45rem; }
  .panel .ledger > div { padding-top: 0; line-height: 1.2; }
}

@media (max-height: 580px) and (min-aspect-ratio: 17/10) and (min-width: 780px) {
  main { grid-template: "counts bar" auto "counts card" minmax(0, 1fr) / auto minmax(0, 1fr); }
  .eel-card { align-self: end; }
  .toasts { --toasts-inset: auto 16.9rem 0.9rem 14.9rem; }
}

/* The tools' names would leave too little room for the other buttons. */
@media (max-width: 880px) {
  .controls span { display: none; }
  .buttons button { flex-shrink: 1; width: 2.6rem; min-width: 0; padding: 0; }
}

@media (hover: none) {
  .controls .keys { display: none; }
}

@media (max-height: 480px) {
  .readouts h1, .tide { display: none; }
}

@media (max-width: 480px) {
  .sluice { padding: 0 0.45rem; }
  .sluice span { display: none; }
  .pool strong { font-size: 0.85rem; }
}

/* In a tall window the sea is at the bottom, so the panels lie along it. */
@media (width < 667px), (max-width: 700px) and (height > 580px) {
  main { padding: 0.5rem; grid-template: "card" minmax(0, 1fr) "counts" auto "bar" auto / minmax(0, 1fr); }
  .controls { justify-self: stretch; }
  .controls .keys, .readouts h1, .tide { display: none; }
  .buttons { justify-content: space-between; gap: 0; }
  .buttons button { flex: 1; max-width: 2.6rem; }
  .readouts { width: auto; padding: 0.4rem 0.7rem; }
  .conditions, .full, .staked { text-align: center; }
  .panel dl.ledger { display: flex; justify-content: space-between; gap: 0.4rem; }
  .panel .ledger > div, .panel .ledger .total { display: block; margin: 0; border: 0; text-align: center; }
  .ledger dt { font-size: 0.65rem; }
}

/* A narrow window has no room for a toast beside an eel's card. */
@media (width < 667px) and (height > 580px) {
  main:has(.eel-card) .toasts { --toasts-inset: 13rem 0.9rem auto auto; }
}

/* A small phone on its side has no height to spare, so the count's time and button flank the tide's state. */
@media (max-height: 480px) and (min-width: 560px) and (width < 667px) {
  .counting { position: absolute; inset: 0.1rem 0.7rem auto; margin: 0; }
}
