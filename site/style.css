@import "stet/look";

/* The page is unbleached calico and red thread. The build works out the other colors from this. */
@palette { color: #a3344f; gray: warm }

:root {
  --font-heading: "Iowan Old Style", "Palatino Linotype", Palatino, Georgia, "Liberation Serif", serif;
  --font-size: 15px;
  --radius: 10px;
  --calico: color-mix(in srgb, var(--warning-soft) 25%, var(--sidebar));
}

html, body, .shell, .shell > main { background: var(--calico) }
h1 { font-size: 2.1rem; font-weight: 600; letter-spacing: -0.01em }
h2, h3 { font-family: var(--font-heading) }
h2 { font-size: 1.35rem; font-weight: 600 }
.empty { padding: 1.75rem 1rem; border: 2px dashed color-mix(in srgb, var(--input) 40%, transparent); border-radius: 14px }

/* The frame */
.shell > header { border-bottom: 2px dashed color-mix(in srgb, var(--primary) 35%, transparent) }
.brand { font-family: var(--font-heading); font-size: 1.2rem; font-weight: 600; color: var(--primary-text) }
.me { display: flex; align-items: center; gap: 0.5rem; margin-inline-start: auto; color: inherit; text-decoration: none }

/* On a tablet the links are still in the top bar, which has no room for the brand's words too. */
@media (768px < width <= 900px) {
  .shell > header .brand span { position: absolute; width: 1px; overflow: hidden; clip-path: inset(50%); white-space: nowrap }
}

.with-aside { display: grid; grid-template-columns: minmax(0, 1fr) 23rem; gap: 2rem 1.5rem; align-items: start; margin-top: 1.75rem }
.short-form { max-width: 26rem }
ul.list.card { padding-block: 0.25rem }

@media (max-width: 860px) {
  .with-aside { grid-template-columns: minmax(0, 1fr) }
  h1 { font-size: 1.7rem }
}

.pair { display: grid; grid-template-columns: repeat(auto-fit, minmax(12rem, 1fr)); gap: 1rem; align-items: start }
.groups { display: grid; grid-template-columns: minmax(0, 1fr); gap: 2rem }
.filters select { width: auto; max-width: 12rem }

/* Garments in brief */
.cards { display: grid; grid-template-columns: repeat(auto-fill, minmax(min(19rem, 100%), 1fr)); gap: 1rem; margin: 0; padding: 0; list-style: none }
.garment-card { position: relative; display: grid; grid-template-columns: auto minmax(0, 1fr); gap: 0.9rem; align-items: center; align-content: space-between }
.garment-card:hover { border-color: var(--ring) }
.garment-card h3 { margin: 0; font-size: 1.15rem; overflow-wrap: anywhere }
.garment-card h3 a { color: inherit; text-decoration: none }
.garment-card h3 a::after { content: ""; position: absolute; inset: 0 }
.garment-card .row { --gap: 0.25rem 0.5rem; margin-top: 0.2rem }
.garment-card .progress { display: grid; grid-column: 1 / -1; gap: 0.4rem }
.garment-card .next { font-weight: 500 }

/* One garment */
.garment-heading { --picture-size: 5.5rem; display: flex; align-items: center; gap: 1.2rem }
.garment-heading h1 { margin-bottom: 0.3rem }
.garment-heading > div { flex: 1; min-width: 0; overflow-wrap: anywhere }
.figures { display: grid; grid-template-columns: 1fr auto; gap: 0.4rem 1rem; align-items: baseline; margin: 0 }
.figures dt { color: var(--muted-foreground) }
.figures dd { margin: 0; font-weight: 600; text-align: end }

/* Steps */
.steps { display: grid; gap: 2px; margin: 0; padding: 0; list-style: none }
.steps > li { margin: 0 }
.step-line, .fitting-step { display: flex; align-items: center; gap: 0.75rem; padding: 0.6rem 0.75rem; border-radius: var(--radius); font-weight: 400 }
label.step-line:not(.held):hover { background: var(--muted); cursor: pointer }
.step-line input, .mark { flex: none; width: 1.25rem; height: 1.25rem; margin: 0 }
.mark { display: grid; place-items: center; color: var(--muted-foreground) }
.step-title { flex: 1; min-width: 0; overflow-wrap: anywhere }
.minutes { flex: none; min-width: 4.7rem; text-align: end; color: var(--muted-foreground); font-variant-numeric: tabular-nums }
.minutes small { display: block }
.sewing-step { display: grid; grid-template-columns: minmax(0, 1fr) 3.25rem; align-items: center }
.steps:has(.sewing-step) .fitting-step > .minutes { margin-inline-end: 3.25rem }
.last-log { display: flex; grid-column: 1 / -1; flex-wrap: wrap; align-items: center; gap: 0 0.75rem; margin: -0.4rem 0 0.2rem; padding-inline-start: 2.75rem; color: var(--muted-foreground) }
.held, .ticked .step-title { color: var(--muted-foreground) }
.ticked .step-title { text-decoration: line-through; text-decoration-color: var(--ring) }
.ticked .mark { color: var(--primary-text) }
.steps > .fitting-step { margin-block: 0.3rem; background: var(--warning-soft); outline: 1px dashed var(--warning-mark); outline-offset: -1px }
.fitting-step .mark { color: var(--warning) }
.fitting-step small, .fitting-step q { display: block; color: var(--muted-foreground) }
.fitting-step q { margin-top: 0.2rem; color: inherit; font-style: italic; white-space: pre-wrap }
.steps > .recorded { background: var(--success-soft); outline-color: var(--success-mark) }
.recorded .mark { color: var(--success) }
.already-listed { display: grid; gap: 0.3rem; padding: 0.75rem; border-radius: var(--radius); background: var(--muted) }
.already-listed li { display: flex; gap: 0.75rem }

@media (max-width: 600px) {
  .step-line, .fitting-step { gap: 0.5rem; padding-inline: 0.5rem }
  .last-log { padding-inline-start: 2.25rem }
  .fitting-step { flex-wrap: wrap }
  .fitting-step > button { flex-basis: 100%; order: 1 }
  .minutes { min-width: 0 }
}

/* Editing steps */
.editable-step { display: flex; flex: 1; align-items: center; gap: 0.4rem; min-width: 0 }
.editable-step > div { display: flex; flex: 1; flex-wrap: wrap; align-items: center; gap: 0.1rem 0.4rem; min-width: 0; padding-block: 0.2rem }
.editable-step .step-title { flex-basis: 11rem }
.editable-step.is-fitting .step-title { font-weight: 600 }
.new-step { display: grid; grid-template-columns: minmax(0, 1fr) 7rem; gap: 0.75rem; align-items: start; padding: 1rem; border-radius: var(--radius); background: var(--muted) }
.new-step > label { align-self: center }
.new-step > button { width: 100%; border: 1px solid var(--input); background: var(--card) }
.new-step > .form-error { grid-column: 1 / -1 }

/* Visits */
.visit { flex-wrap: nowrap; gap: 0.75rem }
.visit > div { min-width: 0; overflow-wrap: anywhere }
.visit q { display: block; font-style: italic }
.day-tile { display: grid; flex: none; width: 3rem; overflow: hidden; border: 1px solid var(--border); border-radius: 8px; background: var(--card); color: var(--foreground); text-align: center }
.day-tile span { background: var(--primary); color: var(--primary-foreground); font-size: 0.7rem; letter-spacing: 0.05em; text-transform: uppercase }
.day-tile b { font-family: var(--font-heading); font-size: 1.35rem; line-height: 1.9rem }

/* The plan */
.plan-heading { overflow-wrap: anywhere }
.day-picker { display: flex; gap: 0.6rem; overflow-x: auto; padding: 2px }
.day-picker a { display: flex; flex: none; align-items: center; gap: 0.7rem; padding: 0.5rem 1.1rem 0.5rem 0.5rem; border: 2px solid var(--border); border-radius: 14px; color: inherit; text-decoration: none }
.day-picker a:hover { background: var(--card) }
.day-picker a[aria-current] { border-color: var(--ring); background: var(--card) }
.day-picker a:not([aria-current]) .day-tile span { background: var(--muted-foreground); color: var(--card) }
.day-picker small { display: block; color: var(--muted-foreground) }
.getting-started { display: grid; gap: 0.6rem; margin: 0 }

.time-card { display: grid; grid-template-columns: 20rem minmax(0, 1fr); gap: 1rem 2.5rem; align-items: center }
.time-card > .stack { --gap: 0.6rem }
.time-form { display: grid; grid-template-columns: 5rem 5rem 1fr; gap: 0.6rem; align-items: end }
.time-form h2 { grid-column: 1 / -1; margin: 0 }
.time-form button { align-self: end; width: 100% }

/* A field's message gets a whole row, since its column is too narrow. */
.time-form > div:has(> label) { display: contents }
.time-form :is(.field-error, .form-error) { grid-column: 1 / -1; order: 1 }
.spending { display: grid; gap: 0.5rem }
.spending p { margin: 0 }

.brief { --picture-size: 3.2rem; display: flex; flex-wrap: nowrap; align-items: center; gap: 0.8rem }
.brief > div { flex: 1; min-width: 0 }
.brief h3 { margin: 0; font-size: 1.15rem; overflow-wrap: anywhere }
.brief h3 a { color: inherit; text-decoration: none }
.brief h3 a:hover { text-decoration: underline }
.brief .row { --gap: 0.1rem 0.5rem; margin: 0.15rem 0 0 }
.shortfall { display: flex; flex-wrap: wrap; align-items: center; justify-content: space-between; gap: 0.3rem 0.75rem; margin: 0 }
.shortfall small { color: var(--muted-foreground) }
.brief .badge { height: auto; white-space: normal }
.job { display: grid; grid-template-columns: minmax(0, 1fr); gap: 0.6rem; padding-bottom: 0.9rem }
.job strong.work { font-family: var(--font-heading); font-size: 1.3rem }
.job .step-line, .job .fitting-step { padding-block: 0.4rem }
.stuck .brief, .out-of-reach .brief, .outlooks .brief { --picture-size: 2.8rem; font-size: 0.92rem }

@media (max-width: 860px) {
  .time-card { grid-template-columns: minmax(0, 1fr) }
}

/* Her hours */
.week { display: grid; grid-template-columns: repeat(4, minmax(0, 1fr)); gap: 0.25rem; margin: 0; font-size: 0.85rem; text-align: center }
.week > div { padding: 0.4rem 0.15rem; border-radius: var(--radius); background: var(--muted) }
.week dt { color: var(--muted-foreground); font-size: 0.8rem; font-weight: 400 }
.week dd { margin: 0 }
.week > div:not(.muted) dd { font-weight: 600 }
.own-times { display: flex; flex-wrap: wrap; gap: 0.4rem; margin: 0; padding: 0; list-style: none }
.own-times li { display: flex; align-items: center; gap: 0.2rem; margin: 0; padding-inline-start: 0.7rem; border: 1px solid var(--border); border-radius: var(--radius) }
.usual-time { display: grid; grid-template-columns: 2.8rem minmax(0, 4fr) minmax(0, 5fr); gap: 0.3rem 0.6rem; align-items: center }
.usual-time .field-error { grid-column: 1 / -1; order: 1 }

/* The schedule */
.schedule { grid-template-rows: auto 1fr }
.schedule > .groups { grid-area: 1 / 2 / span 2 }
.schedule .step-line small { display: block; color: var(--muted-foreground) }
.schedule .steps:not(:has(li)) { display: none }
.day-heading .row { --gap: 0 0.25rem }
.swatch::before { content: ""; width: 0.9rem; height: 0.9rem; border-radius: 4px; background: var(--fabric); box-shadow: inset 0 0 0 1px #0003 }
.card.at-risk { border-color: var(--destructive); box-shadow: inset 4px 0 var(--destructive) }

/* A full year is slow to lay out, so the far days wait until they're scrolled to. */
.later-days article:nth-of-type(n + 15) { content-visibility: auto; contain-intrinsic-height: auto 12rem }

@media (max-width: 860px) {
  .schedule > .groups { grid-area: auto }
}

/* A wearer's first screen */
.call { display: flex; flex-wrap: wrap; align-items: center; gap: 1rem; padding: 1.5rem 1.75rem; outline: 2px dashed var(--border); outline-offset: -8px }
.call hgroup { flex: 1 1 12rem; overflow-wrap: anywhere }
.call.urgent { background: var(--warning-soft); outline-color: var(--warning-mark) }

/* Signing in */
.doorway { display: grid; gap: 1.5rem; max-width: 26rem; margin-inline: auto; padding: 10vh 1rem 2rem }
.doorway > header { display: grid; gap: 0.5rem; justify-items: center; text-align: center }
.doorway .brand { display: flex; align-items: center; gap: 0.6rem; font-size: 1.9rem }
.doorway h1 { font-size: 1.5rem }
.doorway > h1 { margin: 0; text-align: center }
.doorway .card { padding: 2rem; outline: 2px dashed color-mix(in srgb, var(--primary) 35%, transparent); outline-offset: -10px }
.signed-out { visibility: hidden }
.sign-in-again { width: 26rem; border: 0; background: none; box-shadow: none }
.sign-in-again[open] { display: grid; gap: 1rem }
.sign-in-again::backdrop { background: var(--calico) }
