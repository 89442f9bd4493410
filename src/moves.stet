// What only the manager does about an open panel.
import calls { Seen }
import server/backend { Staff, Tx }
import ./history
import ./offers { Turn }
import ./openings
import ./plan { AgreedMove }
import ./sponsor { Sponsor }
import ./sponsors { Standing }
import ./state { Opening, State }

// The sponsor takes the panel that they were offered, and their old one opens, in one change.
// `warned_of` is the business that the manager was told had overtaken the offer. It isn't part of
// the turn, since it has no bearing on a yes or a pass.
export mutation record(
  _: Staff,
  edit db: State,
  edit tx: Tx,
  seen: Seen<Turn>,
  warned_of: Text? = none,
) {
  panel = seen.value.panel
  (opening, sponsor) = offers.checked_turn(db, seen)
  id = offers.offer_of(panel, opening, sponsor).sponsor_id
  if db.overtaker(panel, opening) is some(first) and warned_of != first.name {
    fail calls.invalid("{first.name} is now first in line for panel {panel}. Have another look.")
  }

  make_move(edit db, edit tx, id, sponsor, panel)
}

// Records all of the plan's agreed steps, in order. It's one change, so if any fails, none is
// saved.
export mutation record_agreed(_: Staff, edit db: State, edit tx: Tx, seen: Seen<List<AgreedMove>>) {
  agreed = plan.agreed_moves(db, plan.play_out(db).steps)
  seen.check_unchanged(
    agreed,
    message: "The agreed moves have changed, so none was recorded. Have another look.",
  )
  if agreed.is_empty() { fail calls.invalid("No move has been agreed.") }

  for move in agreed {
    (panel, id) = (move.turn.panel, move.turn.sponsor_id)
    make_move(edit db, edit tx, id, db.sponsor(id), panel)
  }
}

fn make_move(edit db: State, edit tx: Tx, id: Text, sponsor: Sponsor, panel: Int) {
  db.openings.remove(panel)
  db.sponsors.put(id, sponsor.moved_to(panel, db.current_season()))
  if sponsor.panel() is some(freed) {
    openings.open(edit db, freed, tx.now)
    text = "{sponsor.name} moved from panel {freed} to panel {panel}."
    history.add(edit db, edit tx, :move, text, sponsor_id: id, panels: [freed, panel])
  } else {
    text = "{sponsor.name} joined the boards on panel {panel}."
    history.add(edit db, edit tx, :move, text, sponsor_id: id, panels: [panel])
  }

  openings.end_unwanted_offers(edit db, edit tx, id)
}

// Unlike a pass, this leaves the sponsor in line.
export mutation withdraw_offer(_: Staff, edit db: State, edit tx: Tx, seen: Seen<Turn>) {
  panel = seen.value.panel
  (opening, sponsor) = offers.checked_turn(db, seen)
  id = offers.offer_of(panel, opening, sponsor).sponsor_id

  db.openings.put(panel, Opening { ..opening, offer: none })
  text = "The offer of panel {panel} to {sponsor.name} was withdrawn."
  history.add(edit db, edit tx, :offer, text, sponsor_id: id, panels: [panel])
}

// Gives back the panel or the place on the waiting list, with the first year and the wishes.
export mutation undo_departure(_: Staff, edit db: State, edit tx: Tx, seen: Seen<Standing>) {
  id = seen.value.id
  sponsor = db.sponsor(id)
  if undo_refusal(db, sponsor) is some(reason) { fail calls.invalid(reason) }
  seen.check_unchanged(sponsors.standing(db, sponsor))

  back = Sponsor { ..sponsor, left_in: none }
  db.sponsors.put(id, back)
  if back.panel() is some(panel) {
    db.openings.remove(panel)
    text = "The departure of {sponsor.name} was undone, and they have panel {panel} again."
    history.add(edit db, edit tx, :departure, text, sponsor_id: id, panels: [panel])
  } else {
    text = "{sponsor.name} got their place on the waiting list back."
    history.add(edit db, edit tx, :departure, text, sponsor_id: id)
  }
}

// Says why a departure can't be undone, or none if it can.
pub fn undo_refusal(db: State, sponsor: Sponsor) -> Text? {
  left_in = sponsor.left_in else return "{sponsor.name} hasn't left."
  if db.season != left_in { return "{sponsor.name} left in an earlier season." }
  :placed(spot) = sponsor.place else return none
  if db.holder(spot.panel) is some(holder) { return "{holder.name} has panel {spot.panel} now." }
  opening = db.openings.get(spot.panel) else return "Panel {spot.panel} is no longer open."
  if opening.offer is none { return none }
  "Panel {spot.panel} is on offer to someone else. That offer would have to be withdrawn first."
}
