/* The drawing of the rink. The walls are laid out as rink_geometry.stet expects. */
.rink-frame { container-type: inline-size }
.rink {
  display: grid;
  gap: 4px;
  grid-template: ". benches ." auto "home ice away" auto ". stands ." auto / 7.5rem minmax(0, 1fr) 7.5rem;
}

.wall { display: flex; gap: 3px; margin: 0; padding: 0; list-style: none }
.wall-benches { grid-area: benches; --kick-plate: 0 -4px }
.wall-away_end { grid-area: away; flex-direction: column; --kick-plate: 4px 0 }
.wall-stands { grid-area: stands; flex-direction: row-reverse; --kick-plate: 0 4px }
.wall-home_end { grid-area: home; flex-direction: column-reverse; --kick-plate: -4px 0 }

.grade-prime { --grade: var(--gold) }
.grade-standard { --grade: light-dark(#4b8fdc, #5c9ce6) }
.grade-budget { --grade: light-dark(#b4bfcc, #5d6877) }

/* The strip along a tile's inner edge shows its grade. */
.tile { display: grid; flex: 1 1 0; min-width: 0; margin: 0 }
.tile > * {
  position: relative;
  display: flex;
  flex-direction: column;
  align-items: center;
  justify-content: center;
  gap: 1px;
  min-width: 0;
  min-height: 4.5rem;
  height: auto;
  padding: .4rem .2rem;
  border: 1px solid var(--border);
  border-radius: 5px;
  background: var(--card);
  box-shadow: inset var(--kick-plate) var(--grade);
  color: var(--foreground);
  text-align: center;
  text-decoration: none;
  white-space: normal;
}
.tile > :hover:not(:disabled) { border-color: var(--ring); background: var(--selected) }
.tile > [aria-current] { outline: 3px solid var(--foreground); outline-offset: 0; z-index: 1 }
.tile-number { color: var(--muted-foreground); font-size: .75rem; font-weight: 700; line-height: 1 }
.tile-name {
  display: -webkit-box;
  -webkit-box-orient: vertical;
  -webkit-line-clamp: 3;
  overflow: hidden;
  overflow-wrap: anywhere;
  font: 700 .85rem/1.08 var(--font-heading);
}
.tile-check { width: .85rem; height: .85rem; color: var(--success); stroke-width: 3.5 }
.tile .tile-check { position: absolute; top: 6px; right: 6px }

.wall:is(.wall-home_end, .wall-away_end) .tile > * { min-height: 1.5rem; padding: .15rem .5rem }

/* Along a crowded side, the tiles are too narrow for names that run across them. */
.crowded:is(.wall-benches, .wall-stands) .tile-name { height: 6.5rem; writing-mode: vertical-rl; -webkit-line-clamp: 2 }

.tile > :disabled { opacity: 1 }
.tile > .wished { border-color: var(--primary); background: var(--primary); color: var(--primary-foreground) }
.tile > .wished .tile-number { color: inherit }
.tile > button .tile-check { display: none }

.is-blank > * { border-style: dashed; background: none; color: var(--muted-foreground) }
.is-blank .tile-name { font-weight: 400 }
:is(.is-open, .is-on_offer) > * { border-color: var(--goal-red); background: var(--goal-red); color: white }
:is(.is-open, .is-on_offer) > :hover:not(:disabled) { background: var(--destructive-hover) }
:is(.is-open, .is-on_offer) .tile-number { color: inherit }
:is(.is-open, .is-on_offer) .tile-name { text-transform: uppercase }

.ice { grid-area: ice; width: 100%; height: 100%; aspect-ratio: 200 / 72; overflow: visible }
.sheet { fill: light-dark(#eef6fd, #16222f); stroke: light-dark(#b9cfe4, #33485e); stroke-width: .6 }
.markings { fill: none; stroke-width: .35; opacity: .32 }
.markings .red { stroke: var(--goal-red) }
.markings .blue { stroke: #2f7ad6 }
.markings .thick { stroke-width: 1.2 }
.markings .crease { fill: #8fc0f2 }
.wall-names { fill: var(--muted-foreground); font: 2.6px var(--font-heading); letter-spacing: .3px; text-anchor: middle; text-transform: uppercase }
.wall-names text { dominant-baseline: central }
.move circle, #arrowhead { fill: var(--foreground) }
.move path { fill: none; stroke: var(--foreground); stroke-width: .7; marker-end: url(#arrowhead) }
.move text { fill: var(--background); font-size: 5.5px; font-weight: 700; text-anchor: middle; dominant-baseline: central }

.legend { display: flex; flex-wrap: wrap; justify-content: center; gap: .25rem 1.25rem; margin: 0; padding: 0; list-style: none }
.legend li { display: flex; align-items: center; gap: .4rem; margin: 0; color: var(--muted-foreground); font-size: .8rem }
.legend-arrow { color: var(--foreground) }
.swatch { display: inline-block; width: 1.1rem; height: .3rem; border-radius: 2px; background: var(--grade) }

/* With less room, a tile has just its number. */
@container (width < 56rem) {
  .rink { gap: 3px; grid-template-columns: min(9cqi, 2.75rem) minmax(0, 1fr) min(9cqi, 2.75rem) }
  .wall { gap: 2px }
  .tile > * { min-height: 1.9rem; padding: 0 }
  :is(.wall-benches, .wall-stands) .tile > * { min-height: 2.4rem }
  .wall:is(.wall-home_end, .wall-away_end) .tile > * { padding: 0 }
  .tile-name { max-height: 0; font-size: 0 }
  .crowded .tile-number { font-size: min(.8rem, 3cqi) }
  .tile-number { color: inherit; font-size: .8rem }
  .tile .tile-check { top: 3px; right: 2px; width: .55rem; height: .55rem }
  .wall-names { opacity: 0 }
  .move path { stroke-width: 1.1 }
}

@media print { .rink, .legend { print-color-adjust: exact } }
