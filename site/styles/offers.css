/* An open panel's card, its line and its chain of moves. */
.vacancies { display: grid; gap: 1rem; grid-template-columns: repeat(auto-fill, minmax(min(24rem, 100%), 1fr)) }
.vacancy { display: flex; flex-direction: column; gap: 1rem }
.vacancy > header { flex-wrap: nowrap; justify-content: start }
.vacancy > header small { display: block }
.vacancy > footer { margin-top: auto; padding-top: .75rem; border-top: 1px solid var(--border) }

.panel-plate {
  display: inline-grid;
  flex: none;
  place-items: center;
  min-width: 2.9rem;
  height: 2.6rem;
  border-radius: 5px;
  background: var(--goal-red);
  box-shadow: inset 0 -4px var(--grade);
  color: white;
  font: 700 1.35rem/1 var(--font-heading);
}

.caller { display: grid; gap: .35rem }
.caller h3 { font-size: 1.5rem; font-weight: 700; overflow-wrap: anywhere }
.caller h3 a { color: inherit; text-decoration: none }
.caller h3 a:hover { text-decoration: underline }
.caller .row, .answers { --gap: .5rem }

.contact { display: flex; flex-wrap: wrap; gap: .25rem 1rem; margin: 0; padding: 0; list-style: none }
.contact li { display: flex; align-items: center; gap: .35rem; margin: 0; overflow-wrap: anywhere }
.contact svg { flex: none; width: 1rem; height: 1rem; color: var(--muted-foreground) }
