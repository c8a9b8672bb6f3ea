@import "stet/look";

/* The indigo of an old console's buttons. The build works out the page's colors from it. */
@palette { color: #5b45d0 }

:root { --font-code: ui-monospace, "SF Mono", Menlo, Consolas, "DejaVu Sans Mono", monospace }

/* An outcome or a status sets three colors for whatever is inside it. */
.good, .is-working { --ink: var(--success); --soft: var(--success-soft); --mark: var(--success-mark) }
.bad, .is-not_working { --ink: var(--destructive); --soft: var(--destructive-soft); --mark: var(--destructive-fill) }
.is-regressed { --ink: var(--warning); --soft: var(--warning-soft); --mark: var(--warning-mark) }
.untestable, .is-untested { --ink: var(--muted-foreground); --soft: var(--secondary); --mark: var(--input) }
.status-badge { background: var(--soft); color: var(--ink) }

.shell > header {
  --background: #1d1740; --sidebar: #1d1740; --popover: #282056; --secondary: #372d73; --accent: #43388a; --muted-foreground: #b9b3dc;
  background: var(--background); color: var(--foreground)
}

/* Up to 48rem, the look moves the links to the bottom. Above that, they share the top bar. */
@media (width > 48rem) {
  .shell > header > nav { flex-wrap: wrap }
}
@media (48rem < width < 68rem) {
  .shell > header > nav svg, .own-name { display: none }
}

h1 { font-family: var(--font-code) }

/* A title or a revision can be one long word. */
h1, hgroup, dialog, .editions a, .game, .edition-name, .broken { overflow-wrap: anywhere }
.own-name { max-width: 10rem; overflow: hidden; text-overflow: ellipsis }
.short-form { max-width: 30rem }
.form-dialog { width: 34rem }
.pasted { min-height: 10rem; max-height: 40vh; font-family: var(--font-code) }
.field-pair { display: grid; grid-template-columns: repeat(auto-fit, minmax(11rem, 1fr)); gap: 1rem; align-items: start }

/* Signing in */
.sign-in { width: 100%; max-width: 24rem; margin-inline: auto }
.sign-in-dialog { width: 26rem }
.sign-in button { width: 100% }
.sign-in-dialog .sign-in { max-width: none; padding: 0; border: 0; background: none; box-shadow: none }
.sign-in-dialog > button { width: 100%; margin-top: 0.5rem }
.signed-out { visibility: hidden }
.sign-in-again { width: 26rem; border: 0; background: none; box-shadow: none }
.sign-in-again[open] { display: grid; gap: 1rem }
.sign-in-again > .row { order: -1 }
.sign-in-again::backdrop { background: var(--background) }
fieldset[name=code] { display: contents }

/* People */
.withdrawn { overflow-wrap: anywhere; background: var(--warning-soft) }
.withdrawn h2 { margin: 0 0 0.5rem; font-size: 1rem }

/* The compatibility list */
.totals { display: grid; grid-template-columns: repeat(4, 1fr); gap: 0.75rem }
.share-bar { grid-column: 1 / -1; display: flex; gap: 3px; height: 0.7rem }
.share-bar span { min-width: 0.4rem; border-radius: 3px; background: var(--mark) }
.total { display: grid; grid-template-columns: 1fr; align-content: start; gap: 0.1rem; padding: 0.75rem 1rem; border: 1px solid var(--border); border-radius: var(--radius); text-align: start }
.total:hover, .total[aria-pressed=true] { border-color: var(--mark); background: var(--soft) }
.total-label { color: var(--ink); font-weight: 600 }
.total strong { font: 600 1.9rem / 1.2 var(--font-code) }
.total small, .evidence { color: var(--muted-foreground) }
.evidence strong { color: var(--primary-text) }
.game { font-weight: 600 }

@media (max-width: 40rem) {
  .totals { grid-template-columns: 1fr 1fr; gap: 0.5rem }
  .total { grid-template-columns: 1fr auto; align-items: center; padding: 0.5rem 0.75rem }
  .total strong { font-size: 1.2rem }
  .total small { display: none }
}

/* Builds */
.build-number { font-family: var(--font-code); font-weight: 600; font-variant-numeric: tabular-nums }
.broken { display: block; color: var(--destructive) }
.unavailable { margin-inline: 0.4rem 0 }
.row-actions { justify-content: end; flex-wrap: nowrap }

/* An edition */
.editions { --gap: 0.5rem }
.editions a { display: flex; gap: 0.4rem; align-items: center; padding: 0.35rem 0.85rem; border: 1px solid var(--border); border-radius: 2rem; color: inherit; text-decoration: none }
.editions span { display: flex; color: var(--ink) }
.editions a:hover { background: var(--muted) }
.editions a[aria-current] { border-color: var(--ring); background: var(--selected); font-weight: 600 }

/* An edition's status, and the search for what broke it */
.status-panel { display: grid; grid-template-columns: minmax(0, 1fr); gap: 1.25rem; padding: 1.25rem; overflow: hidden }
.status-panel :is(h2, h3, p, ol) { margin: 0 }
.status-heading { display: flex; gap: 0.9rem; align-items: center; margin: -1.25rem; padding: 1.1rem 1.25rem; background: var(--soft) }
.status-heading:not(:last-child) { margin-bottom: 0 }
.status-heading > svg { flex: none; width: 2.25rem; height: 2.25rem; color: var(--ink) }
.status-heading h2 { color: var(--ink); font-size: 1.35rem }

.track { display: flex; margin: 0; padding: 0; list-style: none; text-align: center }
.track.is-solved { max-width: 12rem }
.track small { color: var(--muted-foreground); white-space: nowrap }
.stop { display: grid; flex: none; justify-items: center; align-content: start; min-width: 3.5rem; margin: 0 }
.stop.next { --ink: var(--primary-foreground); --soft: var(--primary); --mark: var(--primary) }
.stop-mark { display: grid; place-items: center; width: 2.5rem; height: 2.5rem; margin-bottom: 0.25rem; border: 2px solid var(--mark); border-radius: 0.6rem; background: var(--soft); color: var(--ink); font: 700 1.2rem var(--font-code) }
.is-unconfirmed .stop-mark { border-style: dashed; background: none }
.stretch { flex-basis: 0; min-width: 1.5rem; margin: 0 }
.ticks { display: flex; justify-content: space-evenly; align-items: center; height: 2.5rem; margin-bottom: 0.25rem; background: linear-gradient(var(--border) 0 0) center / 100% 2px no-repeat }
.ticks i { flex: 0 1 0.55rem; max-width: 3%; min-width: 2px; height: 1.1rem; border-radius: 2px; background: var(--warning-mark) }

.next-step { display: flex; flex-wrap: wrap; gap: 0.75rem 1.5rem; align-items: center; padding: 0.9rem 1.1rem; border-radius: var(--radius); background: var(--selected) }
.next-step > :first-child { flex: 1 1 16rem; overflow-wrap: anywhere }
.next-step > .row > :is(a, button) { background: var(--card); box-shadow: inset 0 0 0 1px var(--input) }
.next-step > .row > :is(a, button):hover { background: var(--muted) }
.next-step h3 { margin: 0; font-size: 1.15rem }
.next-step p { margin: 0 }

.answers { flex-basis: 100% }
.answers svg { color: var(--ink) }

.own-search { --gap: 0.75rem }
.own-search h3 { font-size: 1rem }
.steps { --gap: 0.35rem; padding: 0; list-style: none }
.steps li { display: flex; gap: 0.35rem; align-items: center; margin: 0; padding-inline-start: 0.5rem; border: 1px dashed var(--mark); border-radius: var(--radius); font-size: 0.875rem }
.steps svg { color: var(--ink) }

.suspects ol { padding: 0; list-style: none }
.suspects li { display: flex; gap: 0.9rem; align-items: baseline; margin: 0; padding: 0.3rem 0.6rem; border-radius: 0.4rem; overflow-wrap: anywhere }
.suspects .build-number { flex: none }
.suspects .is-next { background: var(--selected) }

.history h3 { color: var(--muted-foreground); font-size: 0.875rem; font-weight: 500 }
.history ol { --gap: 0.35rem; padding: 0; list-style: none }
.history li { display: flex; gap: 0.2rem; align-items: center; margin: 0; padding: 0.1rem 0.5rem; border-radius: 0.35rem; background: var(--soft); color: var(--ink); font-size: 0.875rem }

.cases { display: grid; grid-template-columns: minmax(0, 1fr); gap: 1rem; padding: 0; list-style: none }
.case { display: grid; grid-template-columns: minmax(0, 1fr); gap: 1rem; margin: 0 }
.case h2 { margin: 0; overflow-wrap: anywhere }
.case h2 small { font-weight: 400 }

/* Reports */
.outcomes { display: grid; grid-template-columns: 1fr 1fr; gap: 0.5rem }
.outcomes label { padding: 0.75rem; border: 1px solid var(--input); border-radius: var(--radius); cursor: pointer }
.outcomes label:has(:checked) { border-color: var(--mark); background: var(--soft); color: var(--ink) }

.ready h2 { margin: 0 0 0.5rem; font-size: 1rem }
.ready ul, .summary p { margin: 0 }

.reports { margin: 0; padding: 0; list-style: none }
.report { display: grid; grid-template-columns: auto minmax(0, 1fr) auto; gap: 0.5rem 0.9rem; align-items: start; padding-block: 1rem }
.report + .report { border-top: 1px solid var(--border) }
.report h3, .report p { margin: 0 }
.report h3 { font-size: 1rem }
.report .game { justify-self: start }
.report-body { display: grid; gap: 0.25rem; overflow-wrap: anywhere }
.outcome-mark { display: grid; place-items: center; width: 2rem; height: 2rem; border: 1.5px dashed var(--mark); border-radius: 50%; color: var(--ink) }
.is-confirmed .outcome-mark { border-style: solid; background: var(--soft) }
.is-rejected .outcome-mark { border-color: var(--input); color: var(--muted-foreground) }
.is-rejected h3 { color: var(--muted-foreground); text-decoration: line-through }
.queue .standing { display: none }
.report .status { white-space: normal }
.byline { color: var(--muted-foreground); font-size: 0.875em }
.note { max-width: 44rem; white-space: pre-line }
.verdict { margin-top: 0.25rem; padding-inline-start: 0.75rem; border-inline-start: 2px solid var(--border) }
.summary { padding: 0.75rem 1rem; border-radius: var(--radius); background: var(--selected); overflow-wrap: anywhere }

/* The list scrolls by itself, so that the form's buttons stay in reach. */
.matching h3 { margin: 0 0 0.5rem; font-size: 1rem }
.matching ul { max-height: 30vh; margin: 0; padding: 0; overflow-y: auto; border: 1px solid var(--border); border-radius: var(--radius); list-style: none }
.matching li { margin: 0; padding: 0.5rem 1rem }
.matching li + li { border-top: 1px solid var(--border) }
.matching p { margin: 0 }

@media (max-width: 40rem) {
  .report-actions { grid-column: 2 }
}
