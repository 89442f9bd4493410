// The chain of moves that a panel would start, as the screens show it.
import ./chain
import ./line
import ./state { State }

// `from` and `first_year` are none for a newcomer.
pub data Step { sponsor_id: Text, name: Text, first_year: Int?, from: Int?, to: Int }

pub data Preview { steps: List<Step>, left_open: Int? }

// For a panel that has a sponsor, this is what would follow if they left.
pub fn of_panel(db: State, panel: Int) -> Preview {
  others = db.sponsors.all().values().filter(sponsor => sponsor.panel() != panel)
  taker = match db.openings.get(panel) {
    some(opening) => db.taker(panel, opening)
    none => line.next_in_line(others, panel, [])
  }

  season = db.season else panic("a book that has panels has a season")
  followed = chain.follow(others, panel, taker, season)
  steps = followed.moves.map(move => Step {
    sponsor_id: move.sponsor.id,
    name: move.sponsor.name,
    first_year: move.sponsor.first_year(),
    from: move.sponsor.panel(),
    to: move.to,
  })

  Preview { steps, left_open: followed.left_open }
}
