@import "stet/look";

/* The indigo of an old console's buttons. The build works out the page's colors from it. */
@palette { color: #5b45d0 }

:root { --font-code: ui-monospace, "SF Mono", Menlo, Consolas, "DejaVu Sans Mono", monospace }

.brand { color: var(--primary-text) }
.own-name { max-width: 10rem; overflow: hidden; text-overflow: ellipsis }
.short-form { max-width: 30rem }
.form-dialog { width: 34rem }
.field-pair { display: grid; grid-template-columns: repeat(auto-fit, minmax(11rem, 1fr)); gap: 1rem; align-items: start }

/* Signing in */
.sign-in { width: 100%; max-width: 24rem; margin-inline: auto }
.sign-in-dialog { width: 26rem }
.sign-in-dialog .sign-in { max-width: none; padding: 0; border: 0; background: none; box-shadow: none }
.sign-in-dialog > button { width: 100%; margin-top: 0.5rem }
.signed-out { visibility: hidden }
.sign-in-again { width: 26rem; border: 0; background: none; box-shadow: none }
.sign-in-again[open] { display: grid; gap: 1rem }
.sign-in-again > .row { order: -1 }
.sign-in-again::backdrop { background: var(--background) }
fieldset[name=code] { display: contents }

/* Builds */
.build-number { font-family: var(--font-code); font-weight: 600; font-variant-numeric: tabular-nums }
.row-actions { justify-content: end; flex-wrap: nowrap }

/* An edition */
.editions { --gap: 0.5rem }
.editions a { padding: 0.35rem 0.85rem; border: 1px solid var(--border); border-radius: 2rem; color: inherit; text-decoration: none }
.editions a:hover { background: var(--muted) }
.editions a[aria-current] { border-color: var(--ring); background: var(--selected); font-weight: 600 }
