@import "stet/look";

@palette { color: #1f5f74; gray: warm }

:root {
  --font-size: 14px;
  --font-heading: "Iowan Old Style", Charter, "Palatino Linotype", Georgia, serif;
  --paper: light-dark(#f5f2ec, #151413);
  --cleared: light-dark(#2f9469, #4fc08d);
  --slip: light-dark(#bd3c2e, #f0806f);
  --disputed: light-dark(#6d55c9, #ab9bf5);
}

body { background: var(--paper); font-variant-numeric: tabular-nums }

/* Anything that belongs to a band takes its color from --band. */
.band-current { --band: light-dark(#7fa9b8, #5d8c9d) }
.band-to_30 { --band: light-dark(#e6b545, #dcb04c) }
.band-to_60 { --band: light-dark(#e58438, #e58a45) }
.band-to_90 { --band: light-dark(#cc4a3b, #e05d4f) }
.band-over_90 { --band: light-dark(#7d2348, #c2558a) }

.dashboard { display: grid; grid-template-columns: minmax(0, 1fr); gap: 14px; max-width: 1500px; margin: 0 auto; padding: 18px 24px 48px }

.panel {
  display: flex;
  flex-direction: column;
  gap: 12px;
  min-width: 0;
  padding: 16px 18px;
  border: 1px solid var(--border);
  border-radius: 12px;
  outline: none;
  background: var(--card);
}

.panel > header { display: flex; flex-wrap: wrap; align-items: start; justify-content: space-between; gap: 8px 16px; margin: 0 }
.panel h2 { margin: 0; font-family: var(--font-heading); font-size: 21px; line-height: 1.2 }
.panel hgroup p { margin: 2px 0 0; font-size: 13px }

/* A button that filters the page. */
.choice { border: 1px solid var(--border); background: var(--card); cursor: pointer }
.choice:hover { border-color: var(--input) }
.choice[aria-pressed="true"] {
  border-color: var(--band, var(--ring));
  background: color-mix(in srgb, var(--band, var(--ring)) 10%, var(--card));
  box-shadow: 0 0 0 1px var(--band, var(--ring));
}

/* A chart's mark shows the focus along its own edge, since a box would take in its neighbors. */
.panel svg [tabindex] { outline: none }
.panel svg [tabindex]:focus-visible { stroke: var(--foreground); stroke-width: 2.5 }

.in-dispute { color: var(--disputed) }
.swatch { display: inline-block; flex: none; width: 10px; height: 10px; border-radius: 3px; background: var(--band) }
.legend { display: flex; flex-wrap: wrap; gap: 4px 18px; margin: 0; padding: 0; color: var(--muted-foreground); font-size: 12px }
.legend li { display: flex; align-items: center; gap: 6px; margin: 0 }

@media (width < 700px) {
  .dashboard { padding: 12px 10px 32px }
  .panel { padding: 14px }
}

.workspace { display: grid; grid-template-columns: minmax(0, 1fr); gap: 14px }

/* Side by side, the chart sets the height, and the call list scrolls to fit it. */
@media screen and (width >= 1100px) {
  .workspace { grid-template-columns: minmax(370px, 1fr) minmax(0, 2.1fr) }
  .workspace > .calls { contain: size; min-height: 420px }
}

/* Where there's room, the handle stays in reach while the rest of the page scrolls. */
@media screen and (width >= 900px) and (height >= 700px) {
  .timeline { position: sticky; top: 0; z-index: 5; box-shadow: 0 4px 14px -8px rgb(0 0 0 / 0.25) }
  .timeline ~ *, .timeline ~ * :is(.panel, button, svg [tabindex]) { scroll-margin-top: 156px }
}
