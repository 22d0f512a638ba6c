@import "stet/look";

/* The green of a sheet of glass, seen from its edge. */
@palette { color: #0d8577; gray: cool }

:root {
  --font-size: 14px;
  --font-heading: "Iowan Old Style", Charter, Georgia, "Liberation Serif", serif;
  --radius: 8px;
  --desk: light-dark(#eef3f3, #0c1214);
  --panel: light-dark(#fff, #151d20);
  --heat: light-dark(#d2691a, #f4a259);
  --partner: light-dark(#c3ccd3, #46535c);
  --passed: light-dark(#0b7d70, #45cdb9);
  --failed: light-dark(#bb4a36, #f08c78);
  --untested: light-dark(#66727e, #9aa7b3);
}

html, body { background: var(--desk) }

/* Anything that stands for one of the three lists takes its color from here. */
.passed { --tone: var(--passed) }
.failed { --tone: var(--failed) }
.untested { --tone: var(--untested) }

/* So does anything that stands for a finalist. */
[data-color="0"] { --ink: light-dark(#1f6fd6, #6db0ff) }
[data-color="1"] { --ink: light-dark(#c97a00, #f5b73d) }
[data-color="2"] { --ink: light-dark(#c2378b, #f582c4) }
[data-color="3"] { --ink: light-dark(#4f9420, #9bd85f) }
[data-color="4"] { --ink: light-dark(#7346d4, #b79bff) }

/* The frame */

/* A name of mine may be one long word. */
.page :is(strong, h2, .name, .verdict, .hint, .problem, .partner-key, .toast) { overflow-wrap: anywhere }

.unbroken { white-space: nowrap }

.page { max-width: 1640px; margin-inline: auto; padding: 14px 16px 24px }

.masthead { display: flex; flex-wrap: wrap; align-items: center; gap: 10px 12px; margin-bottom: 14px }
.masthead hgroup { flex: 1 1 14rem; gap: 0 }
.masthead h1 { font-size: 1.55rem; line-height: 1.15 }
.masthead p { margin: 0; color: var(--muted-foreground) }
.toolbar { display: flex; gap: 6px }

.page > main { display: grid; grid-template-columns: 332px minmax(0, 1fr); gap: 12px; align-items: start }
.setup, .results { display: grid; grid-template-columns: minmax(0, 1fr); gap: 12px }
.results { grid-template-columns: minmax(0, 11fr) minmax(0, 10fr) }

.panel {
  display: flex;
  flex-direction: column;
  gap: 8px;
  min-width: 0;
  padding: 12px 14px 14px;
  border: 1px solid var(--border);
  border-radius: 12px;
  background: var(--panel);
}

.panel > header { display: flex; margin: 0; flex-wrap: wrap; align-items: baseline; gap: 2px 10px }
.panel h2 { margin: 0; font-family: var(--font-heading); font-size: 1.15rem }
.panel h2 label { font: inherit }
.panel > header p, .hint { margin: 0; font-size: 12.5px; line-height: 1.4; color: var(--muted-foreground) }

.toolbar > button:not(.ghost) { border: 1px solid var(--border); background: var(--panel) }

/* The process */

.step, .step-headings { display: grid; grid-template-columns: minmax(0, 1fr) 58px 32px 26px; gap: 4px; align-items: center }
.step { flex: 1; min-width: 0 }
.step input:not([type=radio]) { min-height: 30px; height: 30px; padding: 0 8px; border-radius: 6px }
.step input[type=radio] { justify-self: center; margin: 0 }
.step .celsius { text-align: end; font-variant-numeric: tabular-nums }
.step.bond input { font-weight: 600; border-color: var(--primary) }
.step.bond button { visibility: hidden }
.step-headings { margin: 0 0 -6px 36px; font-size: 11.5px; color: var(--muted-foreground) }
.step-headings :not(:first-child) { text-align: center }
.process .steps { gap: 4px }
.process .steps > li { gap: 4px; padding: 0; border: 0; background: none; box-shadow: none }

.caution {
  display: grid;
  justify-items: start;
  gap: 6px;
  padding: 8px 10px;
  border-radius: var(--radius);
  font-size: 12.5px;
  background: light-dark(#fdf3d8, #3a3015);
}

.caution p { margin: 0 }

/* The ranking */

.ranking { container: ranking / inline-size }

.count {
  padding: 1px 8px;
  border-radius: 1em;
  font-weight: 600;
  font-variant-numeric: tabular-nums;
  color: var(--tone);
  background: color-mix(in srgb, var(--tone) 13%, transparent);
}

.panel [role=tabpanel] { padding: 0; margin: 0 }
.ranking .glasses { height: 350px; --row-background: var(--panel) }
.ranking .glasses :is(td, th) { padding: 4px 8px }
.glasses .name { min-height: 0; padding: 0; font-weight: 600; line-height: inherit; text-align: start; white-space: normal }
.glasses .name:hover { color: var(--primary-text); text-decoration: underline; background: none }

.glasses .two-lines:has(.name) { width: max-content; max-width: max(5.75em, 24cqi) }

/* A reason gets all the room that the other columns can spare. */
.ranking .glasses:has(.wrap) :is(td, th) { padding-inline: 5px }
.ranking .glasses .wrap { width: 100%; min-width: 0; font-size: 12px; line-height: 1.3 }
.glasses .two-lines > span, .glasses:has(.wrap) .also { white-space: normal; text-wrap: balance }
.glasses .more { min-height: 0; padding: 0; font: inherit; white-space: nowrap }
.two-lines { display: grid; line-height: 1.25 }
.two-lines small { font-size: 11.5px; color: var(--muted-foreground) }

/* The finalists */

.comparison { grid-column: 1 / -1 }
.comparison [role=tablist] { margin: -6px 0 0 auto }
.pin { color: var(--muted-foreground) }
.pin[aria-pressed=true] { color: var(--ink); background: none }
.pin[aria-pressed=true] svg { fill: currentColor }
.ranking .glasses .pin-cell { width: 1%; padding-inline: 2px }
.outcome { color: var(--tone); font-weight: 600 }

.finalists { display: grid; grid-template-columns: repeat(auto-fill, minmax(160px, 1fr)); gap: 6px; margin: 0; padding: 0; outline: none }

.finalists li {
  display: flex;
  align-items: center;
  justify-content: space-between;
  margin: 0;
  padding: 4px 2px 4px 10px;
  border-radius: 6px;
  box-shadow: inset 3px 0 var(--ink);
  background: color-mix(in srgb, var(--ink) 8%, transparent);
}

/* Charts */

.chart { position: relative; flex: 1 0 var(--chart-height) }
.chart svg { position: absolute; inset: 0; width: 100%; height: 100%; overflow: visible; user-select: none }
.chart text { font-size: 11px; font-variant-numeric: tabular-nums; pointer-events: none }
.axis line { stroke: var(--border); stroke-opacity: .7 }
.axis text { fill: var(--muted-foreground); text-anchor: middle; dominant-baseline: middle }
#history .x-axis .tick:first-of-type { text-anchor: start }
#history .x-axis .tick:nth-last-of-type(2) { text-anchor: end }
.y-axis .tick { text-anchor: end }

/* The overlaid curves */

.overlay { display: grid; grid-template-columns: repeat(auto-fit, minmax(min(300px, 100%), 1fr)); gap: 8px 20px; --chart-height: 250px }
.overlay figure { display: flex; flex-direction: column; gap: 4px; margin: 0 }
.overlay figcaption { display: flex; flex-wrap: wrap; gap: 0 12px; margin: 0; font-size: 12.5px; font-weight: 600; color: var(--foreground) }
.overlay figcaption span { display: inline-flex; align-items: center; gap: 5px; font-weight: 400; color: var(--muted-foreground) }
.overlay figcaption span::before { content: "" }
.overlay svg { touch-action: pan-y }
.overlay svg:not(:focus-visible) { outline: none }
.partner-key::before { width: 16px; height: 6px; border-radius: 3px; background: var(--partner) }
.allowed-key::before { width: 14px; height: 11px; background: var(--passed); opacity: .2 }
.worst-key::before { width: 7px; height: 7px; border-radius: 50%; background: currentColor }

.line-notes { margin-top: 8px }
.line-notes:empty { display: none }
.dashed-key::before { content: ""; display: inline-block; width: 18px; margin: 0 6px 3px 0; border-top: 2px dashed var(--ink) }

.trace polyline { fill: none; stroke: var(--ink); stroke-width: 2; stroke-linecap: round; stroke-linejoin: round }
.trace.dashed polyline { stroke-dasharray: 5 5 }
.trace:not([data-color]) polyline { stroke: var(--partner); stroke-width: 7 }
.trace circle { fill: var(--ink); stroke: var(--panel); stroke-width: 1.5 }
.allowed { fill: var(--passed); fill-opacity: .09 }
.zero, .cursor { stroke: var(--muted-foreground) }
.cursor { stroke-dasharray: 2 3 }

/* The process's profile */

.process { --chart-height: 152px }
#profile polyline { fill: none; stroke: var(--heat); stroke-width: 2; stroke-linejoin: round }
#profile .unbonded { stroke: var(--untested); stroke-width: 1.5; stroke-dasharray: 3 3 }
#profile .band { fill: var(--heat); fill-opacity: .1 }
.stop { cursor: ns-resize; touch-action: none }
.stop .reach { fill: transparent }
.stop .knob { fill: var(--panel); stroke: var(--heat); stroke-width: 2 }
.stop:hover .knob { fill: var(--heat) }
.stop.bond .knob { fill: var(--primary); stroke: var(--panel) }
.stop text { fill: var(--primary-text); font-weight: 600; text-anchor: middle }

/* The plot of density and stiffness */

.property-map { --chart-height: 300px }

/* The note takes the same room whatever it says, so the plot doesn't move during a drag. */
.limits-note { min-width: 14rem }

.property-map footer { display: flex; flex-wrap: wrap; align-items: center; gap: 0 10px; min-height: 26px; font-size: 12px }

/* The three kinds of dot differ in size and fill, as well as in color. */
.dot { fill: var(--tone); stroke: var(--panel); stroke-width: 1.5; cursor: pointer; transition: r .15s, fill .15s }
.dot.passed { r: 6px }
.dot.failed { r: 4px; fill-opacity: .65 }
.dot.untested { r: 3.5px; fill: var(--panel); stroke: var(--tone) }
.dot:hover { r: 7.5px }
.ring { fill: none; stroke: var(--ink); stroke-width: 2; pointer-events: none }

#map { cursor: crosshair }
.limit-box { fill: none; stroke: var(--primary); stroke-width: 1.5; pointer-events: none }
.shut-out { fill: var(--desk); fill-opacity: .6; fill-rule: evenodd; pointer-events: none }
.edge { outline: none; cursor: ns-resize }
.edge.upright { cursor: ew-resize }
.edge .reach { stroke: transparent; stroke-width: 8 }
.edge .knob-reach { fill: transparent; touch-action: none }
.edge .knob, .corner { fill: var(--panel); stroke: var(--primary); stroke-width: 1.5 }
.edge:is(:hover, :focus-visible) .knob, .corner:hover { fill: var(--primary) }
.edge:focus-visible .knob-reach { stroke: var(--ring); stroke-width: 2 }
.corner { cursor: move; touch-action: none }
.property-map footer .end { margin-inline-start: auto }

.key { display: inline-flex; align-items: center; gap: 5px; color: var(--muted-foreground) }
.key::before { content: ""; width: 11px; aspect-ratio: 1; border-radius: 50%; background: var(--tone) }
.key.failed::before { width: 7px; opacity: .65 }
.key.finalist::before { width: 14px; border: 2px solid currentColor; background: none }
.key.untested::before { width: 5px; border: 1.5px solid var(--tone); background: none; box-sizing: content-box }

/* One glass's sheet */

.glass-sheet { width: 30rem }
.glass-sheet > * { margin: 0 0 12px }
.glass-sheet header { display: flex; align-items: start; gap: 4px }
.glass-sheet header button { margin: 0 }
.glass-sheet hgroup { flex: 1; gap: 0 }
.glass-sheet h2 { font-family: var(--font-heading); font-size: 1.5rem }
.glass-sheet h3 { margin: 18px 0 8px; font-size: 13px }
.glass-sheet :is(dt, dd) { margin: 0 }
.glass-sheet dt { font-size: 12px; font-weight: 400; color: var(--muted-foreground) }
.verdict { padding: 8px 12px; border-radius: var(--radius); background: color-mix(in srgb, var(--tone) 11%, transparent) }
.figures { display: grid; grid-template-columns: repeat(auto-fit, minmax(120px, 1fr)); gap: 8px }
.figures > :first-child { grid-column: 1 / -1 }
.figures > .starts-row { grid-column: 1 }
.figures dd:not(.hint) { font-size: 1.1rem; font-weight: 600 }

.ranges { display: grid; grid-template-columns: auto 1fr auto; gap: 0 10px; font-size: 12px }
.ranges > div { display: grid; grid-column: 1 / -1; grid-template-columns: subgrid; align-items: center }
.ranges > .of-process { margin-bottom: 8px }
.track { border-radius: 4px; background: color-mix(in srgb, var(--untested) 16%, transparent) }
.track span { display: block; min-width: 2px; height: 8px; border-radius: 4px; background: var(--passed) }
.of-process .track span { background: var(--heat) }

[data-part="0"] { --part: #7cc7bf }
[data-part="1"] { --part: #3f7fbf }
[data-part="2"] { --part: #9a86d1 }
[data-part="3"] { --part: #e6b450 }
[data-part="4"] { --part: #dd8566 }
[data-part="5"] { --part: #6b7682 }
.recipe { display: flex; height: 16px; overflow: hidden; border-radius: 5px }
.recipe span { background: var(--part) }
.glass-sheet .ingredients { display: flex; flex-wrap: wrap; gap: 2px 14px; margin: 0; padding: 0; font-size: 12px }
.ingredients li { display: flex; align-items: center; gap: 5px; margin: 0 }
.ingredients li::before { content: ""; width: 9px; height: 9px; border-radius: 2px; background: var(--part) }

.glass-sheet footer { display: flex; justify-content: end; gap: 6px; margin: 14px 0 0 }

/* My materials */

.my-materials { grid-column: 1 / -1 }
.my-materials h3 { flex: 1; margin: 0; font-size: 13px; white-space: nowrap }
.my-materials h3 small { font-weight: 400; color: var(--muted-foreground) }
.my-materials > div { display: grid; gap: 6px; padding-top: 8px; border-top: 1px solid var(--border) }
.my-materials > div > header { display: flex; flex-wrap: wrap; align-items: center; gap: 6px; margin: 0 }
.my-materials ul { display: grid; grid-template-columns: repeat(auto-fill, minmax(min(280px, 100%), 1fr)); gap: 6px; margin: 0; padding: 0; outline: none }
.my-materials ul:empty { display: none }
.my-materials li { display: flex; align-items: center; margin: 0; padding: 4px 2px 4px 10px; border-radius: 6px; background: var(--desk) }
.my-materials .two-lines { flex: 1 }

.material-form { width: 30rem }
.material-form form { display: grid; grid-template-columns: minmax(0, 1fr); gap: 12px; margin: 0 }
.material-form h2 { margin: 0; font-family: var(--font-heading); font-size: 1.5rem }
.properties { display: grid; grid-template-columns: repeat(auto-fit, minmax(125px, 1fr)); gap: 12px 8px; align-items: start }
.entry { display: grid; grid-template-columns: minmax(0, 1fr); gap: 4px }
.entry textarea { height: 11rem; field-sizing: fixed; font-variant-numeric: tabular-nums }
.entry > div:empty { display: none }
.problem { margin: 0; font-size: 12.5px; line-height: 1.4; color: var(--failed) }

@media (max-width: 1180px) {
  .results { grid-template-columns: minmax(0, 1fr) }
}

@media (max-width: 760px) {
  .page { padding-inline: 10px }
  .page > main { grid-template-columns: minmax(0, 1fr) }
  .masthead .toolbar { flex-basis: 100%; justify-content: end }
}

/* In a narrow table, the small print wraps, so that the pins stay in sight. */
@container ranking (max-width: 420px) {
  .ranking .glasses :is(td, th) { padding-inline: 4px }
  .ranking .glasses small { white-space: normal; text-wrap: balance }
  .ranking .glasses th, .ranking .glasses th * { white-space: normal }
  .ranking .glasses th button svg { display: none }

  /* A reason goes under the rest of its row, and has the whole width. */
  .ranking .glasses:has(.wrap) tr { display: grid; grid-template-columns: minmax(0, 2fr) minmax(0, 3fr) 36px; align-items: center }
  .ranking .glasses:has(.wrap) tbody tr { border-bottom: 1px solid var(--border) }
  .ranking .glasses:has(.wrap) th { width: auto; align-self: stretch; align-content: center }
  .ranking .glasses:has(.wrap) td { width: auto; height: auto; border: 0 }
  .ranking .glasses:has(.wrap) .two-lines { max-width: 100% }
  .ranking .glasses td.wrap { grid-area: 2 / 1 / auto / -1; padding-top: 0 }
  .ranking .glasses:has(.wrap) th:nth-child(3) { display: none }
}
