// The manager copies in the sponsors who were on the boards before this book was.
import calls
import server/backend { Staff, Tx }
import ../share/rink { season_label, Year }
import ./history
import ./sponsor { Spot }
import ./sponsors { Details }
import ./state { State }

export mutation add(
  _: Staff,
  edit db: State,
  edit tx: Tx,
  panel: Int,
  first_year: Year,
  details: Details,
) -> Text {
  enter(edit db, edit tx, Spot { panel, first_year }, details)
}

pub fn enter(
  edit db: State,
  edit tx: Tx,
  spot: Spot,
  details: Details,
  wishes: List<Int> = [],
) -> Text {
  (panel, first_year) = (spot.panel, spot.first_year)
  check_first_year(db, first_year)
  check_blank(db, panel)
  added = sponsors.insert(edit db, edit tx, details, :placed(spot), wishes)
  text = "{added.name}, a sponsor since {first_year}, was entered on panel {panel}."
  history.add(edit db, edit tx, :entry, text, sponsor_id: added.id, panels: [panel])
  added.id
}

fn check_first_year(db: State, first_year: Year) {
  season = db.current_season()
  if first_year > season {
    fail calls.invalid(
      "A first year can't be after the {season_label(season)} season.",
      field: "first_year",
    )
  }
}

// A blank panel is one that the book knows nothing about yet.
pub fn check_blank(db: State, panel: Int) {
  _ = db.panel(panel)
  if db.holder(panel) is some(holder) {
    fail calls.invalid("{holder.name} already has panel {panel}.")
  }

  if db.openings.has(panel) {
    fail calls.invalid("Panel {panel} is open, so it has to be offered to those in line.")
  }
}
