@import "stet/look";
@palette { color: #8fd0e8 }

:root { --font-heading: "Iowan Old Style", Palatino, Georgia, serif; --radius: 0.6rem; }
html, body { margin: 0; height: 100%; overflow: hidden; background: #050c18; }
main { --glass: rgb(6 14 26 / 0.72); --edge: rgb(190 220 255 / 0.16); --gold: #eec27a; color: #e8f1f8; }
canvas { position: fixed; inset: 0; width: 100%; height: 100%; touch-action: none; }
.no-gpu { position: fixed; inset: 40% 1rem auto; text-align: center; }

/* Each marker is moved from the window's corner to its place, and then centered on it. */
.markers { position: fixed; inset: 0; overflow: clip; pointer-events: none; }
.markers > * { position: absolute; top: 0; left: 0; transform: translate(-50%, -50%); white-space: nowrap; }
.sluice {
  pointer-events: auto; gap: 0.3rem; min-height: 1.7rem; padding: 0 0.6rem;
  border: 1px solid var(--gold); border-radius: 1rem;
  font-size: 0.75rem; color: var(--gold); background: var(--glass);
  transition: none;
}
.sluice[aria-pressed="true"] { color: #c9dcea; border-color: var(--edge); }
.sluice:hover { background: #14283e; }
