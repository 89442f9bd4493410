// The chain of moves that a panel would start, as the screens show it.
import ./chain
import ./line
import ./state { State }

// `from` and `first_year` are none for a newcomer.
pub data PreviewStep { sponsor_id: Text, name: Text, first_year: Int?, from: Int?, to: Int }

pub data Preview { steps: List<PreviewStep>, left_open: Int? }

// For a panel that has a sponsor, this is what would follow if they left.
pub fn of_panel(db: State, panel: Int) -> Preview {
  // It starts with whoever has the offer, never with someone who has passed, and has no gaps.
  claim if db.is_sound() and db.openings.row(panel) is some(opening) {
    first = result.steps.first()
    (opening.offer is not some(offer) or first?.sponsor_id == offer.sponsor_id)
      and (first is not some(step) or not opening.passed.has(step.sponsor_id))
  }

  claim every i in 0..result.steps.size {
    result.steps[i].to == if i == 0 { some(panel) } else { result.steps[i - 1].from }
  }

  others = db.sponsors.all().values().filter(sponsor => sponsor.panel() != panel)
  taker = match db.openings.get(panel) {
    some(opening) => db.taker(panel, opening)
    none => line.next_in_line(others, panel, [])
  }

  season = db.season else panic("a book that has panels has a season")
  followed = chain.follow(others, panel, taker, season)
  steps = followed.moves.map(move => PreviewStep {
    sponsor_id: move.sponsor.id,
    name: move.sponsor.name,
    first_year: move.sponsor.first_year(),
    from: move.sponsor.panel(),
    to: move.to,
  })

  Preview { steps, left_open: followed.left_open }
}
