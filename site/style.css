@import "stet/look";

/* This color is --mint, which has to be spelled out here. */
@palette { color: #5ff0d2; gray: cool }

:root {
  --font-size: 14px;
  --radius: 8px;
  --night: #07090f;  /* The background. */
  --raised: #0f1526; /* What lies over the page. */
  --line: #1d2540;
  --faint: #94a0bf;
  --bright: #e6ebf7;
  --mint: #5ff0d2;   /* The accent. */
}

html, body { margin: 0; height: 100%; background: var(--night); }

.page {
  display: grid;
  grid-template: "header header" auto "main aside" minmax(0, auto) "main results" minmax(min(12.5rem, 40dvh), 1fr) / minmax(0, 1fr) clamp(17.5rem, 33vw, 23rem);
  height: 100dvh;
  color: var(--bright);
  background: var(--night);
}

.page > header { grid-area: header; display: flex; flex-wrap: wrap; align-items: center; gap: 0.5rem 1.5rem; padding: 0.75rem 1.25rem 0; }
.page > header > p { flex-basis: 100%; margin: 0; color: var(--faint); }
h1 { margin: 0; font: 500 1.5rem/1.2 Georgia, "Times New Roman", serif; }
aside h2, aside dt, .treatment h2, .results :is(h2, th), .help h3, .odds dt { margin: 0; font-size: 0.7rem; font-weight: 600; letter-spacing: 0.08em; text-transform: uppercase; color: var(--faint); }

main { grid-area: main; display: flex; flex-direction: column; overflow-y: auto; }
.stage { position: relative; flex: 1; min-height: min(100dvh - 10rem, 32vw, 24rem); margin: 0.4rem 0.75rem; }
canvas { position: absolute; inset: 0; width: 100%; height: 100%; border-radius: var(--radius); touch-action: none; cursor: crosshair; }
.locked canvas { cursor: not-allowed; }
#keys-hint { display: none; position: absolute; top: 0.25rem; left: 0.25rem; max-width: calc(100% - 0.5rem); margin: 0; padding: 0.2rem 0.6rem; border-radius: var(--radius); background: var(--raised); pointer-events: none; }
canvas:focus-visible + #keys-hint { display: block; }
.stage [role=alert] { position: absolute; inset: 45% 0 auto; text-align: center; }

.toolbar { display: flex; flex-wrap: wrap; align-items: center; justify-content: center; gap: 0.4rem 0.75rem; padding: 0 0.5rem 0.4rem; }
.toolbar .choices { gap: 0; }
:where(.toolbar) .choices button, .undo { padding-inline: 0.5rem; }
.zoom > * { position: static; }
.toolbar p { flex-basis: 100%; margin: 0; color: var(--faint); text-align: center; }
#spare { white-space: nowrap; font-weight: 600; font-variant-numeric: tabular-nums; color: var(--bright); }
.choices { display: flex; flex-wrap: wrap; justify-content: center; gap: 0.25rem; }
.choices [aria-pressed=true] { color: var(--night); background: var(--mint); }

.treatment { display: flex; flex-wrap: wrap; align-items: end; justify-content: center; gap: 0.3rem 0.75rem; margin: 0 0.75rem; padding: 0.4rem 0; border-top: 1px solid var(--line); font-variant-numeric: tabular-nums; }
.presets, .recipe, .run { display: flex; gap: 0.25rem; }
.presets { display: grid; grid-template-columns: auto auto; }
.presets h2 { grid-column: 1 / -1; }
.recipe label { gap: 0.1rem; margin: 0; font-size: 0.75rem; font-weight: 400; color: var(--faint); }
.treatment :is(button, select) { height: 1.75rem; min-height: 0; padding-block: 0; font-size: 0.85rem; }
#progress { flex-basis: 100%; display: flex; align-items: center; justify-content: center; gap: 0.75rem; margin: 0; white-space: nowrap; color: var(--faint); }
#progress progress { flex: 0 1 24rem; min-width: 0; margin: 0; }
#progress span { min-width: 7ch; text-align: right; color: var(--bright); }
#progress span:last-child { min-width: 20ch; }

aside { grid-area: aside; display: flex; flex-direction: column; gap: 0.85rem; padding: 0.25rem 1.25rem 0.4rem 0.5rem; overflow-y: auto; font-variant-numeric: tabular-nums; }
aside section { display: grid; gap: 0.3rem; }

.figures { display: grid; grid-template-columns: 1.2fr 1fr 1fr 1.25fr auto; margin: 0; }
.figures dt { letter-spacing: 0.03em; }
.figures dd { margin: 0; font-size: clamp(0.95rem, 1.7vw, 1.2rem); }
#change { color: var(--mint); }
#change.lost { color: #ff7a45; }

.chart { display: grid; grid-template-columns: minmax(0, 1fr) 4.5rem; align-content: space-between; column-gap: 0.5rem; }
.chart svg { grid-row: span 2; width: 100%; height: 2.75rem; border: 1px solid var(--line); border-radius: var(--radius); background: #0b0f1b; }
.chart small { display: flex; justify-content: space-between; font-size: 0.75rem; line-height: 1.2; color: var(--faint); }
.chart small:last-child { align-self: end; }
.chart span { color: var(--bright); }
.chart polyline { fill: none; stroke: var(--mint); stroke-width: 1.5; stroke-linejoin: round; vector-effect: non-scaling-stroke; }

.legend { columns: 2; column-gap: 0.9rem; margin: 0; font-size: 0.8rem; white-space: nowrap; padding: 0; list-style: none; }
.legend li { display: flex; align-items: center; gap: 0.35rem; margin: 0; }
.legend svg { flex: none; width: 1rem; }
.legend text { font-size: 13px; font-weight: 700; text-anchor: middle; fill: var(--night); }
.legend text.on-dark { fill: white; }
.legend .count { margin-left: auto; }

.slider { display: grid; grid-template-columns: 4rem minmax(0, 1fr) 3.75rem; align-items: center; gap: 0; font-weight: 400; }
.slider output { grid-area: 1 / 3; text-align: right; color: var(--faint); }
.slider input { grid-area: 1 / 2; width: 100%; min-height: 0; margin: 0; }
.switches { display: flex; flex-wrap: wrap; justify-content: space-between; gap: 0.3rem; }
aside .choices button { flex: 1; }

.results { grid-area: results; container-type: inline-size; display: flex; flex-direction: column; min-height: 0; padding: 0.25rem 1.25rem 0.25rem 0.5rem; font-variant-numeric: tabular-nums; }
.results > header { display: flex; align-items: center; justify-content: space-between; height: 1.1rem; margin: 0; }
.results p { margin: 0.25rem 0 0; color: var(--faint); }
.results small { font-size: 0.8rem; color: #ffd84d; }

/* The column is too narrow for a row on one line, so each takes three, with its figures last. */
.results .data-table { min-height: 0; margin: 0; padding: 0; overflow-y: auto; --row-background: var(--night); }
.results :is(table, thead, tbody) { display: block; }
.results thead { position: sticky; top: 0; z-index: 1; background: var(--night); }
.results tr { display: grid; grid-template-columns: 1.55fr 1fr 1fr; align-items: center; column-gap: 0.4rem; height: auto; padding: 0.2rem 0; border-bottom: 1px solid var(--line); }
.results :is(th, td) { position: static; width: auto; min-width: 0; max-width: none; height: auto; padding: 0; border: 0; overflow: visible; white-space: normal; background: none; box-shadow: none; }
.results td { font-size: min(0.85rem, 4.4cqw); }
.results th:is(:nth-child(-n + 2), :last-child) { position: absolute; width: 1px; height: 1px; overflow: hidden; clip-path: inset(50%); }
.results td:nth-child(1) { grid-area: 1 / 1 / auto / -1; display: flex; align-items: baseline; justify-content: space-between; }
.results td:nth-child(2) { grid-area: 2 / 1 / auto / -1; margin-right: 6.75rem; font-size: 0.8rem; color: var(--faint); }
.results td:nth-child(6) { grid-area: 2 / 1 / auto / -1; justify-self: end; display: flex; gap: 0.25rem; margin-right: 2px; }
.results td button { height: 1.6rem; min-height: 0; padding: 0 0.5rem; font-size: 0.8rem; }

.help-button { margin-left: auto; }
.help { width: 36rem; border-color: var(--line); background: var(--raised); }
.help[open] { display: grid; gap: 0.75rem; }
.help header { display: flex; align-items: center; justify-content: space-between; margin: 0; }
.help :is(h2, p) { margin: 0; }
.help dl.shortcuts { display: block; columns: 2 12rem; column-gap: 2rem; }
.odds { display: flex; flex-wrap: wrap; justify-content: space-between; gap: 0.5rem 1rem; margin: 0; }
.odds dt { letter-spacing: 0; text-transform: none; font-size: 0.85rem; font-weight: 400; }
.odds dd { margin: 0; font-size: 1.2rem; color: var(--mint); }

/* A small screen is any narrow window, or a phone on its side. The page then scrolls. Of the blocks
   in here, no two that apply at once set the same thing. */
@media (max-width: 760px), (pointer: coarse) and (max-height: 540px) {
  .page { height: auto; }
  .stage { min-height: 0; }
  .choices { width: 100%; gap: 0; }
  .choices button { flex: auto; flex-direction: column; gap: 0.1rem; height: auto; }
  .treatment { row-gap: 0.5rem; }
  .treatment :is(button, select), .results td button, .slider { height: 2.1rem; }
  .results { max-height: 17rem; }
  aside { padding-block: 0.75rem; }

  /* With a mouse. The wheel over the dish zooms, so the dish mustn't fill the window. */
  @media not (pointer: coarse) {
    .page > header { column-gap: 0; }
    .page > header > :is(.choices, p) { order: 1; }
    .stage { height: min(75vw, 75svh); }
    .choices button { padding: 0.4rem 0.3rem; }
  }

  /* On a phone, either way up. The canvas has the shape of the dish and its margin, so that a swipe
     anywhere else scrolls. It's as large as leaves room for the tools, and at 290 pixels the dish
     itself is 280 wide. */
  @media (pointer: coarse) {
    .page { --dish-shape: (132 / 81.076); }
    .page > header { display: grid; gap: 0.1rem 0.5rem; padding: 0.25rem 0.75rem 0; }
    h1 { grid-area: title; }
    .help-button { grid-area: help; padding-inline: 0.3rem; font-size: 0.875rem; white-space: nowrap; }
    .page > header > .choices { grid-area: specimens; }
    .page > header > p { grid-area: hint; }
    .page > header > p, .toolbar p, #progress { font-size: 0.85rem; line-height: 1.3; }
    .stage { aspect-ratio: calc(var(--dish-shape)); }
    .choices button { min-height: 44px; padding: 0.3rem 0.2rem; font-size: 0.875rem; }
    .undo { min-height: 44px; }
  }

  /* On all but a phone on its side, there's one column, with the readings under the dish. */
  @media not ((pointer: coarse) and (orientation: landscape) and (max-height: 540px)) {
    .page { grid-template: "header" "main" "results" "aside" / minmax(0, 1fr); }
    .stage { flex: none; }
    aside, .results { padding-left: 1.25rem; }

    /* On a phone that's upright. */
    @media (pointer: coarse) {
      .page > header { grid-template: "title help" "specimens specimens" "hint hint" / 1fr auto; }
      h1 { font-size: 1.3rem; }
      .stage { align-self: center; width: min(100% - 1.5rem, max(290px, (100svh - 17rem) * var(--dish-shape))); }
    }
  }

  /* On a phone on its side, the dish stays put, and all the rest scrolls past it. */
  @media (pointer: coarse) and (orientation: landscape) and (max-height: 540px) {
    .page { grid-template: "header header" "dish tools" "dish treatment" "dish results" "dish aside" / auto minmax(0, 1fr); }
    .page > header { grid-template: "title specimens help" "hint hint hint" / auto 1fr auto; }
    h1 { font-size: 1.1rem; }
    .page > header > .choices { flex-wrap: nowrap; }
    main { grid-area: 2 / 1 / -1 / -1; display: grid; grid-template: subgrid / subgrid; overflow: visible; }
    .stage { grid-area: dish; position: sticky; top: 0.25rem; align-self: start; width: max(290px, min(100vw - 19rem, (100svh - 5rem) * var(--dish-shape))); margin: 0.25rem 0 0 0.4rem; }
    .toolbar { grid-area: tools; padding-top: 0.25rem; }
    .toolbar .choices { display: grid; grid-template-columns: repeat(3, 1fr); }
    .treatment { grid-area: treatment; margin-inline: 0.4rem; }
    .recipe { flex-wrap: wrap; justify-content: center; }
    aside, .results { padding-inline: 0.5rem; }
  }
}
