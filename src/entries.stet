// The manager copies in the sponsors who were on the boards before this book was, and corrects
// those entries.
import calls { Edit, Seen }
import server/backend { Staff, Tx }
import ../share/rink { season_label, Year }
import ./history
import ./openings
import ./sponsor { Sponsor, Spot }
import ./sponsors { Standing }
import ./state { State }
import ./typed_details { Details }

pub data NewEntry { details: Details, first_year: Year }

export mutation add(_: Staff, edit db: State, edit tx: Tx, panel: Int, entry: NewEntry) -> Text {
  enter(edit db, edit tx, Spot { panel, first_year: entry.first_year }, entry.details)
}

// For a blank panel that nobody has.
export mutation open_panel(_: Staff, edit db: State, edit tx: Tx, panel: Int) {
  if db.openings.has(panel) { return }
  check_blank(db, panel)
  openings.open(edit db, panel, tx.now)
  history.add(edit db, edit tx, :rink, "Panel {panel} was opened to offers.", panels: [panel])
}

export mutation correct_first_year(
  _: Staff,
  edit db: State,
  edit tx: Tx,
  id: Text,
  change: Edit<Year>,
) -> Year {
  sponsor = db.sponsor(id)
  :placed(spot) = sponsor.place else fail calls.invalid("A newcomer has no first year yet.")
  first_year = change.over(spot.first_year)
  check_first_year(db, first_year)
  if first_year != spot.first_year {
    db.sponsors.put(id, Sponsor { ..sponsor, place: :placed(Spot { ..spot, first_year }) })
    text = "The first year of {sponsor.name} was corrected from {spot.first_year} to {first_year}."
    history.add(edit db, edit tx, :entry, text, sponsor_id: id)
  }

  first_year
}

// Deletes an entry that was a mistake. Its panel is blank again, as it was before the entry.
export mutation strike_out(_: Staff, edit db: State, edit tx: Tx, seen: Seen<Standing>) {
  id = seen.value.id
  sponsor = db.sponsor(id)
  if sponsor.has_moved {
    fail calls.invalid("{sponsor.name} has taken up an offer, so record a departure instead.")
  }

  seen.check_unchanged(sponsors.standing(db, sponsor))
  panels: List<Int> = if sponsor.panel() is some(panel) { [panel] } else { [] }
  history.add(
    edit db,
    edit tx,
    :entry,
    "{sponsor.name} was struck out as a mistake.",
    panels: panels,
  )
  db.sponsors.remove(id)
  db.contacts.remove(id)
  openings.end_unwanted_offers(edit db, edit tx, id)
}

pub fn enter(
  edit db: State,
  edit tx: Tx,
  spot: Spot,
  details: Details,
  wishes: List<Int> = [],
) -> Text {
  (panel, first_year) = (spot.panel, spot.first_year)
  check_first_year(db, first_year)
  check_blank(db, panel)
  added = sponsors.insert(edit db, edit tx, details, :placed(spot), wishes)
  text = "{added.name}, a sponsor since {first_year}, was entered on panel {panel}."
  history.add(edit db, edit tx, :entry, text, sponsor_id: added.id, panels: [panel])
  added.id
}

fn check_first_year(db: State, first_year: Year) {
  season = db.current_season()
  if first_year > season {
    fail calls.invalid(
      "A first year can't be after the {season_label(season)} season.",
      field: "first_year",
    )
  }
}

// A blank panel is one that the book knows nothing about yet.
fn check_blank(db: State, panel: Int) {
  claim succeeds == db.is_blank(panel)

  _ = db.panel(panel)
  if db.holder(panel) is some(holder) {
    fail calls.invalid("{holder.name} already has panel {panel}.")
  }

  if db.openings.has(panel) {
    fail calls.invalid("Panel {panel} is open, so it has to be offered to those in line.")
  }
}
