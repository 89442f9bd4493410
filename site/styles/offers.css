/* An open panel's card, its line and its chain of moves. */
.vacancies { display: grid; gap: 1rem; grid-template-columns: repeat(auto-fill, minmax(min(24rem, 100%), 1fr)) }
.vacancy { display: flex; flex-direction: column; gap: 1rem }
.vacancy > header { flex-wrap: nowrap; justify-content: start }
.vacancy > header small { display: block }
.vacancy small { color: var(--muted-foreground) }
.vacancy > footer { margin-top: auto; padding-top: .75rem; border-top: 1px solid var(--border) }

.panel-plate {
  display: inline-grid;
  flex: none;
  place-items: center;
  min-width: 2.9rem;
  height: 2.6rem;
  border-radius: 5px;
  background: var(--goal-red);
  box-shadow: inset 0 -4px var(--grade);
  color: white;
  font: 700 1.35rem/1 var(--font-heading);
}

.vacancy > header, .caller > * { margin: 0 }
.caller { display: grid; gap: .5rem }
.caller h3 { font: 700 1.75rem/1.15 var(--font-heading); overflow-wrap: anywhere }
.caller h3 a { color: inherit; text-decoration: none }
.caller h3 a:hover { text-decoration: underline }
.caller .row, .answers { --gap: .5rem }

.contact { display: flex; flex-wrap: wrap; gap: .25rem 1rem; margin: 0; padding: 0; list-style: none }
.contact li { display: flex; align-items: center; gap: .35rem; margin: 0; overflow-wrap: anywhere }
.contact svg { flex: none; width: 1rem; height: 1rem; color: var(--muted-foreground) }

.chain, .line { counter-reset: step }
.chain { display: grid; margin: 0; padding: 0; list-style: none }
.chain li { position: relative; display: flex; align-items: center; gap: .75rem; margin: 0; padding-block: .6rem }
.chain li > div { flex: 1; min-width: 0 }
.chain small { text-wrap: pretty; display: block; color: var(--muted-foreground) }
:is(.chain, .line) > li::before { counter-increment: step; content: counter(step); flex: none; width: 1.75rem; font-weight: 700; text-align: center }
.line > li { align-items: center; gap: .75rem }
.line > li::before { color: var(--muted-foreground) }
.line .passed a { color: var(--muted-foreground); text-decoration: line-through }

/* The steps are numbered like their arrows on the ice, and are joined by a line. */
.chain li::before { z-index: 1; border-radius: 50%; background: var(--foreground); color: var(--background); line-height: 1.75rem }
.chain li:not(:last-child)::after { content: ""; position: absolute; top: 50%; left: calc(.875rem - 1px); width: 2px; height: 100%; background: var(--input) }

.hop { display: flex; align-items: center; gap: .35rem; color: var(--muted-foreground) }
.hop b { min-width: 2.3rem; padding: .2rem .3rem; border: 1px solid var(--border); border-radius: 5px; background: var(--card); color: var(--foreground); font-family: var(--font-heading); text-align: center }

/* The plan. */
.legend + .halves { margin-top: 1.5rem }
.chain .badge { margin-inline-start: .5rem }
.ticks { display: grid; gap: .5rem 1.5rem; grid-template-columns: repeat(auto-fill, minmax(min(14rem, 100%), 1fr)) }
.ticks label, .supposing p { overflow-wrap: anywhere }
.listing li > p { margin-block: .25rem; overflow-wrap: anywhere }
td.sign-name { white-space: normal; overflow-wrap: anywhere }
