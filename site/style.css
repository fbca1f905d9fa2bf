@import "stet/look";

@palette { color: #3f7a3a; gray: warm }

:root {
  --font-heading: "Iowan Old Style", "Palatino Linotype", Palatino, Georgia, serif;
  --radius: 10px;
  --paper: #fbf6e9;
  --rule: #e3d8bd;
  --soil: #2e1f16;
  --gold: #ffc02e;
  --violet: #8b3fd9;
  --blue: #1273d4;
  --rust: #b84500;
}

/* The frame */

main { display: grid; grid-template-columns: minmax(0, 1fr) 19.5rem; height: 100dvh; background: var(--paper) }
.field { position: relative; display: flex; flex-direction: column; min-height: 0; user-select: none; container-type: inline-size }
canvas { display: block; flex: 1 1 0; width: 100%; min-height: 0; touch-action: none; -webkit-tap-highlight-color: transparent }
canvas.on-branch { cursor: pointer }
canvas.on-herd { cursor: grab }
canvas.carrying { cursor: grabbing }

/* Its height is fixed, so that the plant doesn't move when the words change. It holds two lines, or
   three smaller ones where a rule below sets --tall to 1. */
.caption { --tall: 0; flex: none; display: grid; place-content: center; height: calc(3.2rem + var(--tall) * 0.6rem); padding: 0 1rem; background: var(--soil); color: #f6ead0; font-size: calc(1rem - var(--tall) * 0.1rem); line-height: 1.25; text-align: center }
.caption strong { color: var(--gold); font-weight: 600 }

aside { display: flex; flex-direction: column; gap: 1rem; padding: 1.25rem; overflow-y: auto }
aside > * { flex: none }
aside section { padding-top: 0.9rem; border-top: 1px solid var(--rule) }
h1 { font-size: 2.1rem; line-height: 1.1; color: #2f5a2b }
h2 { margin-bottom: 0.5rem; font-size: 1.2rem }
.controls { --gap: 0.3rem }
.controls :is(.primary, .guard) { padding-inline: 0.5rem; gap: 0.25rem }
.controls .primary { flex: 1 }
.controls .guard { background: #ffe6cf; font-weight: 600 }
.controls [aria-pressed="true"] { background: #d9e8c0; color: #24501f }

/* The gauges over the canvas */

.gauges { position: absolute; inset: 0.75rem 0.75rem auto; display: flex; gap: 0.5rem; pointer-events: none }
.gauge { margin: 0; display: flex; align-items: center; gap: 0.45rem; padding: 0.4rem 0.85rem; border-radius: 0.9rem; background: #fffdf5dd }
.gauge:last-child { margin-left: auto }
.gauge b { font-size: 1.8rem; line-height: 1; font-variant-numeric: tabular-nums }
.metered { flex: 0 1 9.5rem; flex-direction: column; align-items: stretch; gap: 0.2rem; padding-bottom: 0.55rem; font-weight: 600; white-space: nowrap }
.meter { display: flex; height: 0.5rem; border-radius: 0.25rem; overflow: hidden; background: #0002 }
.meter.season > span { background: #5c9e2c }
.meter.gland { mask: linear-gradient(90deg, #000 82%, #0000 0) 0 0 / 10% 100% }
.meter.gland > span { background: var(--violet) }

/* The side panel */

.census { margin: 0; display: flex; justify-content: space-between; gap: 0.75rem }
.census dt { color: var(--muted-foreground); font-size: 0.8rem }
.census dd { margin: 0; font-size: 1.4rem; font-weight: 600; font-variant-numeric: tabular-nums }

.inspector { min-height: 15.8rem }
.inspector p { margin: 0 0 0.5rem }
.inspector small { display: block; color: var(--muted-foreground) }
.dab { color: var(--violet) }
.carry { color: var(--blue) }
.guard { color: var(--rust) }
.facts { display: grid; grid-template-columns: 1fr auto; align-items: baseline; gap: 0.15rem 1rem; margin: 0 0 0.5rem }
.facts dd { margin: 0; font-weight: 600; font-variant-numeric: tabular-nums; text-align: right }

.legend ul { display: grid; gap: 0.25rem; margin: 0 0 0.5rem; padding: 0 }
.legend :is(li, p) { display: flex; align-items: center; gap: 0.6rem; margin: 0 }
.legend b { width: 3.4rem }

#plant { margin: auto 0 0 }

.swatch { display: inline-block; flex: none; width: 1.2rem; height: 1.2rem; border: 1.5px solid; border-radius: 1rem }
.swatch.drop { color: #b87207; background: radial-gradient(circle at 30% 30%, #fff 14%, var(--gold) 18%) }
.swatch.ring { margin-inline: 0.3rem; color: var(--violet); background: conic-gradient(var(--violet) 70%, #fff 0); box-shadow: inset 0 0 0 1.5px #fff }
.swatch.stem { width: 1.8rem; height: 0.7rem }
.swatch.fresh { color: #5c9e2c; background: #a5e04a }
.swatch.firm { color: #2f6a35; background: #559c47 }
.swatch.woody { color: #6b4a2b; background: #a67c4c }
.swatch.wilted { color: #857560; background: #c4b59b }

/* The report in fall */

.harvest { width: 27rem; background: var(--paper) }
.harvest h2 { margin: 0; font-family: var(--font-heading); font-size: 1.9rem; color: #2f5a2b; outline: none }
.harvest .total { margin: 0.4rem 0 }
.total b { font-size: 3rem; line-height: 1; color: #a86400 }
.months { display: flex; align-items: end; gap: 0.6rem; margin: 0.8rem 0; padding: 0 }
.months li { flex: 1; display: grid; margin: 0; text-align: center }
.months span { border-radius: 0.5rem 0.5rem 0.15rem 0.15rem; background: linear-gradient(#ffd765, #f0a713) }

/* The field can be narrow on a phone, or beside the panel in a squarish window. */

@container (max-width: 30rem) {
  /* The long captions take three lines here. */
  .caption { --tall: 1 }
  .gauges { inset-inline: 0.5rem; gap: 0.3rem; font-size: 0.875rem }
  .gauge { padding-inline: 0.5rem }
  .store { display: grid; grid-template-columns: auto auto; align-content: center; gap: 0 0.3rem; padding-block: 0 }
  .store .swatch { grid-row: span 2 }
  .store b { font-size: 1.4rem }
  .store small { line-height: 1 }
}

/* On an upright phone or tablet, the panel goes under the plant. */

@media (max-width: 56rem) and (orientation: portrait) {
  main { display: block; height: auto; min-height: 100dvh }
  .field { height: min(100dvh - 4.5rem, 100vw + 9.5rem) }
  /* An upright tablet has the phone's caption too, though its field is too wide for the rule above. */
  .caption { --tall: 1 }
  .controls { order: -1 }
}
