// The boards as a whole, for the first screen and the drawing of the rink.
import server/backend { Now, User }
import ../share/rink { Grade, Wall, Year }
import ./plan
import ./state { Panel, PanelNote, State }
import ./vacancies { describe, Vacancy }

// A blank panel is one that the manager has neither entered a sponsor on nor opened.
pub table PanelState | label: Str {
  blank              | "Not entered"
  open               | "Open"
  on_offer           | "On offer"
  to_renew           | "To renew"
  renewed            | "Renewed"
}

pub data Tile {
  key number: Int,
  wall: Wall,
  grade: Grade,
  price: Int,
  note: PanelNote,
  state: PanelState,
  sponsor: Text?,
}

// The tiles are in the order of their numbers. The vacancies are in the order that the plan fills
// them, and then by number.
pub data Boards { season: Year?, tiles: List<Tile>, vacancies: List<Vacancy>, newcomers: Int }

export query all(user: User, db: State, now: Now) -> Boards {
  steps = plan.play_out(db).steps
  vacancies = db.openings.all().map(row => describe(user, db, now, row.key(), row.value(), steps))
  Boards {
    season: db.season,
    tiles: tiles(db),
    vacancies: vacancies.sorted_by(it => (it.step is none, it.step else 0, it.panel)),
    newcomers: db.sponsors.all().values().count(sponsor => sponsor.is_newcomer()),
  }
}

pub fn tiles(db: State) -> List<Tile> {
  db.panels.all().map(row => tile(db, row.key(), row.value()))
}

pub fn tile(db: State, number: Int, panel: Panel) -> Tile {
  holder = db.holder(number)
  state: PanelState = match (holder, db.openings.get(number)) {
    (some(sponsor), _) if db.season is some(season) and sponsor.has_renewed(season) => :renewed
    (some(_), _) => :to_renew
    (none, some(opening)) => if opening.offer is none { :open } else { :on_offer }
    (none, none) => :blank
  }

  Tile {
    number,
    wall: panel.wall,
    grade: panel.grade,
    price: db.prices.of(panel.grade),
    note: panel.note,
    state,
    sponsor: holder.map(sponsor => Text(sponsor.name)),
  }
}
