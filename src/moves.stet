// What only the manager does about an open panel.
import calls { Seen }
import server/backend { Staff, Tx }
import ./history
import ./offers { Turn }
import ./openings
import ./plan { AgreedMove }
import ./sponsor { Sponsor }
import ./sponsors { Standing }
import ./state { Opening, State }

// The sponsor takes the panel that they were offered, and their old one opens, in one change.
// `warned_of` is the business that the manager was told had overtaken the offer. It isn't part of
// the turn, since it has no bearing on a yes or a pass.
export mutation record(
  _: Staff,
  edit db: State,
  edit tx: Tx,
  seen: Seen<Turn>,
  warned_of: Text? = none,
) {
  panel = seen.value.panel
  (opening, sponsor) = offers.checked_turn(db, seen)
  id = offers.offer_of(panel, opening, sponsor).sponsor_id
  if db.overtaker(panel, opening) is some(first) and warned_of != first.name {
    fail calls.invalid("{first.name} is now first in line for panel {panel}. Have another look.")
  }

  make_move(edit db, edit tx, id, sponsor, panel)
}

// Records all of the plan's agreed steps, in order. It's one change, so if any fails, none is
// saved.
export mutation record_agreed(_: Staff, edit db: State, edit tx: Tx, seen: Seen<List<AgreedMove>>) {
  claim if succeeds {
    every move in seen.value {
      db.sponsors.row(move.turn.sponsor_id)?.panel() == move.turn.panel
    }
  }

  // The harm: a business is moved to a panel that it hasn't agreed to.
  claim every id: Text {
    identical(db.sponsors.row(id), (old db).sponsors.row(id)) or has_taken_up_yes(old db, db, id)
  }

  // The rules' proofs need these.
  claim if succeeds {
    every panel: Int { is_kept_freed_or_taken(old db, db, panel) }
  }

  claim if succeeds and (old db).is_sound() { db.is_sound() }
  claim if succeeds {
    db.history.size() > (old db).history.size() and history.is_kept(old db, db)
  }

  agreed = plan.agreed_moves(db, plan.play_out(db).steps)
  seen.check_unchanged(
    agreed,
    message: "The agreed moves have changed, so none was recorded. Have another look.",
  )
  if agreed.is_empty() { fail calls.invalid("No move has been agreed.") }

  // The rules compare a change's start with its end, so nobody may move twice in it.
  unmoved = copy db.sponsors
  for done, move in agreed {
    invariant every id: Text {
      identical(db.sponsors.row(id), (old db).sponsors.row(id)) or has_taken_up_yes(old db, db, id)
    }

    invariant every panel: Int { is_kept_freed_or_taken(old db, db, panel) }
    invariant db.history.size() >= (old db).history.size() + done

    (panel, id) = (move.turn.panel, move.turn.sponsor_id)
    sponsor = db.sponsor(id)
    if sponsor != unmoved.get(id)
        or not sponsor.wants(panel)
        or not has_said_yes(db.openings.get(panel), id) {
      panic("an agreed step is its business's first, and takes up a yes that stands")
    }

    make_move(edit db, edit tx, id, sponsor, panel)
  }
}

fn has_said_yes(opening: Opening?, id: Str) -> Bool {
  opening?.offer is some(offer) and offer.sponsor_id == id and offer.is_accepted
}

fn make_move(edit db: State, edit tx: Tx, id: Text, sponsor: Sponsor, panel: Int) {
  spec is_open_to_them =
    identical((old db).sponsors.row(id), some(sponsor)) and (old db).openings.row(panel) is not none
  claim if succeeds and is_open_to_them and (old db).is_sound() { db.is_sound() }
  claim history.is_kept(old db, db)

  db.openings.remove(panel)
  db.sponsors.put(id, sponsor.moved_to(panel, db.current_season()))
  if sponsor.panel() is some(freed) {
    openings.open(edit db, freed, tx.now)
    text = "{sponsor.name} moved from panel {freed} to panel {panel}."
    history.add(edit db, edit tx, :move, text, sponsor_id: id, panels: [freed, panel])
  } else {
    text = "{sponsor.name} joined the boards on panel {panel}."
    history.add(edit db, edit tx, :move, text, sponsor_id: id, panels: [panel])
  }

  openings.end_unwanted_offers(edit db, edit tx, id)
}

// Unlike a pass, this leaves the sponsor in line.
export mutation withdraw_offer(_: Staff, edit db: State, edit tx: Tx, seen: Seen<Turn>) {
  panel = seen.value.panel
  (opening, sponsor) = offers.checked_turn(db, seen)
  id = offers.offer_of(panel, opening, sponsor).sponsor_id

  db.openings.put(panel, Opening { ..opening, offer: none })
  text = "The offer of panel {panel} to {sponsor.name} was withdrawn."
  history.add(edit db, edit tx, :offer, text, sponsor_id: id, panels: [panel])
}

// Gives back the panel or the place on the waiting list, with the first year and the wishes.
export mutation undo_departure(_: Staff, edit db: State, edit tx: Tx, seen: Seen<Standing>) {
  id = seen.value.id
  sponsor = db.sponsor(id)
  if undo_refusal(db, sponsor) is some(reason) { fail calls.invalid(reason) }
  seen.check_unchanged(sponsors.standing(db, sponsor))

  back = Sponsor { ..sponsor, left_in: none }
  db.sponsors.put(id, back)
  if back.panel() is some(panel) {
    db.openings.remove(panel)
    text = "The departure of {sponsor.name} was undone, and they have panel {panel} again."
    history.add(edit db, edit tx, :departure, text, sponsor_id: id, panels: [panel])
  } else {
    text = "{sponsor.name} got their place on the waiting list back."
    history.add(edit db, edit tx, :departure, text, sponsor_id: id)
  }
}

// Says why a departure can't be undone, or none if it can.
pub fn undo_refusal(db: State, sponsor: Sponsor) -> Text? {
  left_in = sponsor.left_in else return "{sponsor.name} hasn't left."
  if db.season != left_in { return "{sponsor.name} left in an earlier season." }
  :placed(spot) = sponsor.place else return none
  if db.holder(spot.panel) is some(holder) { return "{holder.name} has panel {spot.panel} now." }
  opening = db.openings.get(spot.panel) else return "Panel {spot.panel} is no longer open."
  if opening.offer is none { return none }
  "Panel {spot.panel} is on offer to someone else. That offer would have to be withdrawn first."
}

// ## What the agreed moves do to each row

// The business has moved once, to a panel that it had said yes to, and its old one is open.
spec fn has_taken_up_yes(before: State, after: State, id: Str) -> Bool {
  (some(was), some(now)) = (before.sponsors.row(id), after.sponsors.row(id)) else return false
  (some(panel), some(season)) = (now.panel(), before.season) else return false
  offer = before.openings.row(panel)?.offer else return false
  offer.sponsor_id == id
    and offer.is_accepted
    and was.wants(panel)
    and identical(now, was.moved_to(panel, season))
    and if was.panel() is some(freed) {
      after.openings.row(freed) is some(opening) and opening.offer is none
    }
}

// No offer is made, and nobody is marked as having passed.
spec fn is_kept_freed_or_taken(before: State, after: State, panel: Int) -> Bool {
  was = before.openings.row(panel)
  match after.openings.row(panel) {
    some(now) => identical(was, some(now))
      or (now.offer is none and (now.passed.is_empty() or now.passed == was?.passed))
    none => was is none
      or (was?.offer is some(offer)
        and after.sponsors.row(offer.sponsor_id)?.panel() == panel
        and before.sponsors.row(offer.sponsor_id)?.panel() != panel)
  }
}
