// Whether each sponsor is staying for the season, or leaving.
import calls { Seen }
import server/backend { Tx, User }
import ../share/rink { season_label, Year }
import ./access
import ./history
import ./openings
import ./sponsor { Spot, Sponsor }
import ./sponsors { Standing }
import ./state { State }

// The page says which season it was showing, since the manager may have started another.
export mutation set_renewed(
  _: User,
  edit db: State,
  edit tx: Tx,
  id: Text,
  is_renewed: Bool,
  season: Year,
) {
  db.check_season(season)
  sponsor = db.sponsor(id)
  spot = sponsor.spot() else fail calls.invalid("{sponsor.name} has no panel to renew.")
  if sponsor.has_renewed(season) == is_renewed { return }

  renewed = Spot { ..spot, renewed_for: if is_renewed { season } else { none } }
  db.sponsors.put(id, Sponsor { ..sponsor, place: :placed(renewed) })
  text = if is_renewed {
    "{sponsor.name} renewed for {season_label(season)}."
  } else {
    "The renewal of {sponsor.name} for {season_label(season)} was undone."
  }

  history.add(edit db, edit tx, :renewal, text, sponsor_id: id)
}

// A sponsor's panel opens as they leave. A newcomer just comes off the waiting list.
export mutation record_departure(_: User, edit db: State, edit tx: Tx, seen: Seen<Standing>) {
  id = seen.value.id
  sponsor = db.sponsor(id)
  if sponsor.left_in is not none { fail calls.invalid("{sponsor.name} has already left.") }
  seen.check_unchanged(sponsors.standing(db, sponsor))

  db.sponsors.put(id, Sponsor { ..sponsor, left_in: db.current_season() })
  if sponsor.panel() is some(panel) {
    openings.open(edit db, panel, tx.now)
    text = "{sponsor.name} left, and panel {panel} opened."
    history.add(edit db, edit tx, :departure, text, sponsor_id: id, panels: [panel])
  } else {
    history.add(
      edit db,
      edit tx,
      :departure,
      "{sponsor.name} left the waiting list.",
      sponsor_id: id,
    )
  }

  openings.end_unwanted_offers(edit db, edit tx, id)
}

// Someone who has left comes back as a newcomer, behind those who are already waiting.
export mutation rejoin(user: User, edit db: State, edit tx: Tx, seen: Seen<Standing>) {
  id = seen.value.id
  sponsor = db.sponsor(id)
  if sponsor.left_in is none {
    fail calls.invalid("{sponsor.name} is already back in the book.")
  }

  if not access.may_bring_back(user, db, sponsor) {
    fail calls.forbidden("{sponsor.name} left this season, so ask the manager to bring them back.")
  }

  seen.check_unchanged(sponsors.standing(db, sponsor))

  wait = sponsors.take_ticket(edit db, tx.now)
  db.sponsors.put(id, Sponsor { ..sponsor, place: :waiting(wait), left_in: none, wishes: [] })
  history.add(
    edit db,
    edit tx,
    :entry,
    "{sponsor.name} came back, and joined the waiting list.",
    sponsor_id: id,
  )
}
