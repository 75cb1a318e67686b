@import "stet/look";
@palette { color: #8fd0e8 }

:root { --font-heading: "Iowan Old Style", Palatino, Georgia, serif; --radius: 0.6rem; }
html, body { margin: 0; height: 100%; overflow: hidden; background: #050c18; }
main { --glass: rgb(6 14 26 / 0.72); --edge: rgb(190 220 255 / 0.16); --gold: #eec27a; color: #e8f1f8; }
canvas { position: fixed; inset: 0; width: 100%; height: 100%; touch-action: none; outline: none; }
.no-gpu { position: fixed; inset: 40% 1rem auto; text-align: center; }

/* ## On the map */

/* Each marker is moved from the window's corner to its place, and then centered on it. */
.markers { position: fixed; inset: 0; overflow: clip; pointer-events: none; }
.markers > * { position: absolute; top: 0; left: 0; transform: translate(-50%, -50%); white-space: nowrap; }
.sluice {
  pointer-events: auto; gap: 0.3rem; min-height: 1.7rem; padding: 0 0.6rem;
  border: 1px solid var(--gold); border-radius: 1rem;
  font-size: 0.75rem; color: var(--gold); background: var(--glass);
  transition: none;
}
.sluice[aria-pressed="true"] { color: #c9dcea; border-color: var(--edge); }
.sluice:hover { background: #14283e; }
.pool {
  display: grid; margin: 0; text-align: center; font-size: 0.72rem; line-height: 1.25; color: #c9f3da;
  text-shadow: 0 0 3px #031008, 0 0 6px #031008, 0 1px 10px #031008;
}
.pool strong { font: italic 500 1rem/1.2 var(--font-heading); color: white; }
.ring {
  position: fixed; width: 1.2rem; height: 1.2rem; translate: -50% -50%; pointer-events: none;
  border: 2px solid white; border-radius: 50%; box-shadow: 0 0 0 2px #050c18;
}
.with-look { cursor: grab; }
.with-lamp, .with-dig, .with-fill { cursor: crosshair; }

/* ## The panels */

.panel {
  position: relative; max-width: 100%; box-sizing: border-box; padding: 0.8rem 1rem;
  border: 1px solid var(--edge); border-radius: 0.8rem;
  font-size: 0.82rem; background: var(--glass);
}
.panel p, .panel dl, .panel dd { margin: 0; }

.readouts { width: var(--counts-width); pointer-events: none; }
.readouts h1 { margin: 0; font-size: 1.1rem; font-weight: 500; white-space: nowrap; }
.conditions { color: #a9bfd2; font-size: 0.72rem; white-space: nowrap; }
.tide { display: block; width: 100%; margin: 0.5rem 0; border-radius: 0.3rem; background: #0a1830; }
.tide rect { fill: #ffc04d; shape-rendering: crispEdges; }
.tide polyline { fill: none; stroke: #8fc4e8; stroke-width: 0.7; }
.tide circle { fill: white; }

/* The line under each count is its share of the eels that entered, or of a sense's range. */
.panel dl { display: block; font-variant-numeric: tabular-nums; }
.panel dl > div {
  display: flex; justify-content: space-between; padding: 0.1rem 0;
  background: linear-gradient(currentColor, currentColor) no-repeat bottom left;
}
.panel dt { color: #c3d3e0; font-weight: 400; }
.panel :is(.full, .staked):not(:empty) { margin-bottom: 0.4rem; color: var(--gold); font-size: 0.75rem; line-height: 1.3; }
.ledger .traveling { color: #d5ecff; }
.ledger .resting { color: var(--gold); }
.ledger .arrived { color: #8fe3b4; }
.ledger .carried { color: #b7a3e6; }
.panel .ledger .total { margin-top: 0.3rem; border-top: 1px solid var(--edge); font-weight: 600; background: none; }
.counting {
  display: flex; justify-content: space-between; align-items: center; gap: 0.3rem; margin-top: 0.3rem;
  color: #a9bfd2; font-size: 0.72rem; line-height: 1.05; font-variant-numeric: tabular-nums;
}
.counting button {
  pointer-events: auto; flex: none; min-height: 1.5rem; padding: 0 0.35rem;
  border: 1px solid var(--edge); font-size: inherit; color: #c9dcea; background: none;
}
.counting button:hover { background: #14283e; }

.controls { padding: 0.35rem; }
.buttons { display: flex; justify-content: center; align-items: center; gap: 0.15rem; }
.buttons .icon { flex-shrink: 1; min-width: 0; }
.buttons [aria-pressed="true"] { color: #06101e; background: #c9e4f6; }
.buttons hr { width: 1px; height: 1.4rem; margin: 0 0.3rem; border: 0; background: var(--edge); }
.controls .hint { padding: 0.15rem 0.5rem 0.35rem; color: #a9bfd2; font-size: 0.75rem; text-align: center; }
.controls .keys { padding-top: 0; }

.eel-card { width: var(--card-width); max-height: 100%; overflow-y: auto; padding-top: 0.5rem; }
.eel-card header { display: flex; justify-content: space-between; align-items: center; }
.eel-card h2 { margin: 0; font-size: 1.1rem; font-weight: 500; color: #ffb3bd; }
.eel-card .story { min-height: 2lh; margin-bottom: 0.3rem; }
.eel-card .story.spent { min-height: 3lh; }

/* ## Layouts

   There are five, and the window's size in pixels picks one. Each later one in this table takes
   its windows from those above it.

   Layout        Window                                   Counts         Eel's card    Bar
   Roomy         any                                      bottom left    top left      bottom right
   Wide          over 580 high, and 17:10 or wider        bottom left    top left      top right
   Low           up to 580 high                           bottom left    top right     bottom right
   Low and wide  low, 17:10 or wider, and from 780 wide   bottom left    bottom right  top right
   Stacked       under 667 wide, or up to 700 if not low  above the bar  top left      bottom

   A media query can't use a variable, so its numbers have to be written out.
     580  is the most height that has no room for an eel's card over the counts.
     667  is a small phone on its side, and the least width that has room for two columns.
     700  is the most width at which the panels are stacked even so, if there's the height.
     780  is the least width that has room for the bar at the top, beside an eel's card.

   Each panel has its own area of one grid, so that however it grows it can't cover another. Toasts
   float over the grid, so each layout says where they go. */

:root { --margin: 0.9rem; --panel-gap: 0.5rem; --counts-width: 13.5rem; --card-width: 15.5rem; }

/* Roomy, which the others change. */
main {
  position: fixed; inset: 0; display: grid; gap: var(--panel-gap); padding: var(--margin);
  grid-template: "card card" minmax(0, 1fr) "counts bar" auto / auto minmax(0, 1fr);
}
.readouts { grid-area: counts; align-self: end; }
.eel-card { grid-area: card; place-self: start; }
.controls { grid-area: bar; place-self: end; }
.toasts { --toasts-inset: var(--margin) var(--margin) auto auto; }

/* Wide. The window crops the marsh at the bottom, so the bar moves up to clear Alder Mere. */
@media (height > 580px) and (min-aspect-ratio: 17/10) {
  main { grid-template: "card bar" minmax(0, 1fr) "counts bar" auto / var(--card-width) minmax(0, 1fr); }
  .controls { align-self: start; }
  .toasts { --toasts-inset: auto var(--margin) var(--margin) auto; }
}

/* Low. An eel's card shares the bar's side. */
@media (height <= 580px) and (width >= 667px) {
  main { grid-template: "counts card" minmax(0, 1fr) "counts bar" auto / auto minmax(0, 1fr); }
  .eel-card { justify-self: end; }
  .toasts { --toasts-inset: var(--margin) auto auto var(--margin); }
  .readouts { padding-block: 0.45rem; }
  .panel .ledger > div { padding-top: 0; line-height: 1.2; }

  /* Low and wide. The bar and the card change places, and toasts go between the counts and the card. */
  @media (min-aspect-ratio: 17/10) and (width >= 780px) {
    main { grid-template: "counts bar" auto "counts card" minmax(0, 1fr) / auto minmax(0, 1fr); }
    .controls { align-self: start; }
    .eel-card { align-self: end; }
    .toasts {
      --past-counts: calc(var(--margin) + var(--counts-width) + var(--panel-gap));
      --past-card: calc(var(--margin) + var(--card-width) + var(--panel-gap));
      --toasts-inset: auto var(--past-card) var(--margin) var(--past-counts);
    }
  }
}

/* Stacked. In a tall window the sea is at the bottom, so the panels lie along it. */
@media (width < 667px), (width <= 700px) and (height > 580px) {
  main { padding: 0.5rem; grid-template: "card" minmax(0, 1fr) "counts" auto "bar" auto / minmax(0, 1fr); }
  .controls { justify-self: stretch; }
  .controls .keys, .readouts h1, .tide { display: none; }
  .buttons { justify-content: space-between; gap: 0; }
  .buttons button { flex: 1; max-width: 2.6rem; }
  .readouts { width: auto; padding: 0.4rem 0.7rem; }
  .conditions, .full, .staked { text-align: center; }
  .panel dl.ledger { display: flex; justify-content: space-between; gap: 0.4rem; }
  .panel .ledger > div, .panel .ledger .total { display: block; margin: 0; border: 0; text-align: center; }
  .ledger dt { font-size: 0.65rem; }

  /* With no room for toasts beside an eel's card, they go under it. The card is as tall as its
     words, so this is only about where it ends. */
  @media (width < 667px) and (height > 580px) {
    main:has(.eel-card) .toasts { --past-card: 13rem; --toasts-inset: var(--past-card) var(--margin) auto auto; }
  }

  /* The smallest phones on their sides have no height to spare, so the count's time and button flank
     the tide's state. Under 560 pixels, the three wouldn't fit in a row. */
  @media (height <= 480px) and (width >= 560px) {
    .counting { position: absolute; inset: 0.1rem 0.7rem auto; margin: 0; }
  }
}

/* ## What's left out, whatever the layout */

/* The tools' names, where they would leave too little room for the other buttons. */
@media (width <= 880px) {
  .controls span { display: none; }
  .buttons button { flex-shrink: 1; width: 2.6rem; min-width: 0; padding: 0; }
}

/* The sluices' words, on a phone that's upright. */
@media (width <= 480px) {
  .sluice { padding: 0 0.45rem; }
  .sluice span { display: none; }
  .pool strong { font-size: 0.85rem; }
}

/* The title and the chart of tides, on a phone on its side. */
@media (height <= 480px) {
  .readouts h1, .tide { display: none; }
}

/* The hint about keys, on a touch screen. */
@media (hover: none) {
  .controls .keys { display: none; }
}
