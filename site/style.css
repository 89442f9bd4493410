@import "stet/look";
@import "./styles/offers.css";
@import "./styles/rink.css";

/* The blue of a blue line. The build works out the page's other colors from it. */
@palette { color: #1558b0; gray: cool }

:root {
  --font-heading: "Avenir Next Condensed", "Roboto Condensed", "Arial Narrow", "Liberation Sans Narrow", sans-serif-condensed, sans-serif;
  --gold: #f2b705;
  --goal-red: #c8202f;
}

h1 { overflow-wrap: anywhere; font-size: 2.1rem; font-weight: 700; letter-spacing: 0 }
h2 { font: 700 1.45rem/1.2 var(--font-heading); letter-spacing: 0 }
.flow > section { border-top: 0 }
.stats { margin-bottom: .75rem }

/* The bar ends in a yellow kick plate, as the boards do. */
.shell > header { border-bottom: 3px solid var(--gold) }
.brand { font: 700 1.25rem var(--font-heading); text-transform: uppercase; white-space: nowrap }

/* On a tablet, the manager's seven links leave no room for these. */
@media (width < 74rem) { .my-name { display: none } }
@media (40rem < width < 66rem) { .brand-name { display: none } }
@media (48rem < width < 58rem) { .shell > header nav svg { display: none } }

/* Two columns, which become one on a phone. */
.halves { display: grid; gap: 2rem 2.5rem; align-items: start; grid-template-columns: repeat(auto-fit, minmax(min(27rem, 100%), 1fr)) }
.halves.even { gap: 1rem; align-items: stretch }
.halves.even > .card { align-content: start }
.halves section { display: grid; gap: .75rem }
.halves section > * { margin-block: 0 }

.flow > .alert { max-width: none }

/* Toasts keep clear of the Renew buttons on the right, and of a phone's bar of links. */
.toasts { --toasts-inset: auto auto 4.25rem 1rem }

.pasted { min-height: 12rem; max-height: 24rem; font-family: ui-monospace, monospace; font-size: .85rem }
.flow.narrow > form { max-width: none }
.empty { max-width: none; border: 1px dashed var(--border); border-radius: var(--radius) }
.inline-form > button { align-self: end }
.inline-form > div { flex: 0 1 9rem }
.side-by-side { align-items: start }
.side-by-side > div { flex: 1 1 7rem }

.fixed-name { overflow-wrap: anywhere }
.fixed-name small { display: block; color: var(--muted-foreground) }

.notes { color: var(--muted-foreground); white-space: pre-line; overflow-wrap: anywhere }

/* The rink comes first in the markup, and the list of wishes goes under it, or to its left if
   there's room. Right-to-left is only here to fill the two columns from the right, and the second
   rule puts the contents back. `order` would also put the list on top when there's one column. */
.wish-picker { direction: rtl }
.wish-picker > * { direction: ltr }

/* Otherwise the rink would shift when a new wish brings a scroll bar. */
:root:has(.wish-picker) { scrollbar-gutter: stable }

.wish { display: flex; flex: 1; align-items: center; gap: .5rem }
.wish > div { flex: 1; min-width: 0 }
.wish small { display: block; color: var(--muted-foreground) }

.history > li { align-items: center; flex-wrap: nowrap; gap: .75rem }
.history .mark { display: grid; flex: none; place-items: center; width: 2rem; height: 2rem; border-radius: 50%; background: var(--secondary); color: var(--muted-foreground) }
.history .mark-move { background: var(--primary); color: var(--primary-foreground) }
.history .mark-renewal { background: var(--success-soft); color: var(--success) }
.history .mark-departure { background: var(--destructive-soft); color: var(--destructive) }
.history .mark-offer { background: var(--warning-soft); color: var(--warning) }

.chips { display: inline-flex; flex-wrap: wrap; gap: .25rem }
.panel-chip {
  display: inline-block;
  min-width: 1.9rem;
  padding: .05rem .3rem;
  border: 1px solid var(--border);
  border-radius: 5px;
  background: var(--card);
  color: var(--foreground);
  font: 700 .95rem/1.4 var(--font-heading);
  text-align: center;
  text-decoration: none;
}
.panel-chip:hover { border-color: var(--ring) }

.lobby { max-width: 30rem; min-height: 100dvh; align-content: center }
.me { display: flex; align-items: center; gap: .5rem; color: inherit; text-decoration: none }

.signed-out { visibility: hidden }
.sign-in-again { width: 26rem; border: 0; background: none; box-shadow: none }
.sign-in-again[open] { display: grid; gap: 1rem }
.sign-in-again > .row { order: -1 }
.sign-in-again::backdrop { background: var(--background) }
