// Offering an open panel to whoever is first in line, and recording their answer.
import calls { Seen }
import server/backend { Tx, User }
import ./history
import ./plan { PlannedOffer }
import ./sponsor { Sponsor }
import ./state { Offer, Opening, State }

pub type Stage = to_offer | offered | accepted

// Whose turn it is for a panel. Each decision passes back the turn that was on the screen, and is
// refused if that's no longer how things stand. `from` is none for a newcomer.
pub data Turn { key panel: Int, sponsor_id: Text, from: Int?, stage: Stage, revision: Text? }

pub fn turn_of(db: State, panel: Int, opening: Opening, sponsor: Sponsor) -> Turn {
  stage: Stage = match opening.offer {
    none => :to_offer
    some(offer) => if offer.is_accepted { :accepted } else { :offered }
  }

  revision = history.panel_revision(db, panel)
  Turn { panel, sponsor_id: sponsor.id, from: sponsor.panel(), stage, revision }
}

export mutation make(_: User, edit db: State, edit tx: Tx, seen: Seen<Turn>) {
  panel = seen.value.panel
  (opening, sponsor) = checked_turn(db, seen)
  if opening.offer is not none {
    fail calls.invalid("Panel {panel} is already on offer to {sponsor.name}.")
  }

  make_offer(edit db, edit tx, panel, opening, sponsor.id, sponsor.name)
}

// Makes all the offers that the plan calls for, in order. It's one change, so if any fails, none is
// saved.
export mutation make_planned(_: User, edit db: State, edit tx: Tx, seen: Seen<List<PlannedOffer>>) {
  claim if succeeds {
    every offer in seen.value {
      plan.is_due(old db, offer) and is_newly_offered(old db, db, offer.panel, offer.sponsor_id)
    }
  }

  claim every panel: Int {
    seen.value.any(offer => offer.panel == panel)
      or identical(db.openings.row(panel), (old db).openings.row(panel))
  }

  claim if succeeds {
    db.history.size() == (old db).history.size() + seen.value.size
  }

  // The harms: the press moves a business, or answers for one.
  claim identical(db.sponsors, (old db).sponsors)
  claim every panel: Int {
    has_same_answers((old db).openings.row(panel), db.openings.row(panel))
  }

  // The rules' proofs need these.
  claim if succeeds and (old db).is_sound() { db.is_sound() }
  claim history.is_kept(old db, db)

  planned = plan.planned_offers(db, plan.play_out(db).steps)
  seen.check_unchanged(
    planned,
    message: "The plan's offers have changed, so none was made. Have another look.",
  )
  if planned.is_empty() { fail calls.invalid("The plan has no offer to make.") }

  for done, offer in planned {
    invariant every i in 0..done {
      is_newly_offered(old db, db, planned[i].panel, planned[i].sponsor_id)
    }

    invariant every panel: Int {
      planned[..done].any(it => it.panel == panel)
        or identical(db.openings.row(panel), (old db).openings.row(panel))
    }

    invariant if (old db).is_sound() { db.is_sound() }
    invariant history.is_kept(old db, db)
    invariant db.history.size() == (old db).history.size() + done

    opening = db.openings.get(offer.panel) else panic("a planned offer is of an open panel")
    make_offer(edit db, edit tx, offer.panel, opening, offer.sponsor_id, offer.name)
  }
}

fn make_offer(edit db: State, edit tx: Tx, panel: Int, opening: Opening, id: Text, name: Str) {
  offer = Offer { sponsor_id: id, made_at: tx.now, made_by: tx.user_id }
  db.openings.put(panel, Opening { ..opening, offer })
  text = "Panel {panel} was offered to {name}."
  history.add(edit db, edit tx, :offer, text, sponsor_id: id, panels: [panel])
}

// A yes keeps the panel for the sponsor until the manager records the move.
export mutation record_yes(_: User, edit db: State, edit tx: Tx, seen: Seen<Turn>) {
  panel = seen.value.panel
  (opening, sponsor) = checked_turn(db, seen)
  offer = offer_of(panel, opening, sponsor)
  if offer.is_accepted { return }

  db.openings.put(panel, Opening { ..opening, offer: Offer { ..offer, is_accepted: true } })
  text = "{sponsor.name} said yes to panel {panel}."
  history.add(edit db, edit tx, :offer, text, sponsor_id: sponsor.id, panels: [panel])
}

// A pass counts for this opening only, so the sponsor keeps their wish.
export mutation record_pass(_: User, edit db: State, edit tx: Tx, seen: Seen<Turn>) {
  panel = seen.value.panel
  (opening, sponsor) = checked_turn(db, seen)
  offer = offer_of(panel, opening, sponsor)

  db.openings.put(panel, Opening {
    ..opening,
    offer: none,
    passed: opening.passed + [offer.sponsor_id],
  })

  text = "{sponsor.name} passed on panel {panel}."
  history.add(edit db, edit tx, :pass, text, sponsor_id: sponsor.id, panels: [panel])
}

// For a pass that was a mistake, or a change of heart. An offer that has since been made stands.
export mutation undo_pass(_: User, edit db: State, edit tx: Tx, panel: Int, sponsor_id: Text) {
  opening = opening_at(db, panel)
  if not opening.passed.has(sponsor_id) { return }

  db.openings.put(panel, Opening {
    ..opening,
    passed: opening.passed.filter(id => id != sponsor_id),
  })

  text = "{db.sponsor(sponsor_id).name} was put back in line for panel {panel}."
  history.add(edit db, edit tx, :pass, text, sponsor_id: sponsor_id, panels: [panel])
}

// Returns the opening and whose turn it is, if that's what the person saw.
pub fn checked_turn(db: State, seen: Seen<Turn>) -> (Opening, Sponsor) {
  panel = seen.value.panel
  opening = opening_at(db, panel)
  sponsor = db.taker(panel, opening)
    else fail calls.invalid("Nobody is in line for panel {panel} any more.")
  turn = turn_of(db, panel, opening, sponsor)
  seen.check_unchanged(turn, message: "Someone got there first. {describe(turn, sponsor.name)}")
  (opening, sponsor)
}

fn describe(turn: Turn, name: Str) -> Text {
  match turn.stage {
    :to_offer => "{name} is now first in line for panel {turn.panel}."
    :offered => "Panel {turn.panel} is now on offer to {name}."
    :accepted => "{name} has said yes to panel {turn.panel}."
  }
}

fn opening_at(db: State, panel: Int) -> Opening {
  if db.holder(panel) is some(holder) { fail calls.invalid("{holder.name} has panel {panel} now.") }
  db.openings.get(panel) else fail calls.invalid("Panel {panel} isn't open.")
}

pub fn offer_of(panel: Int, opening: Opening, sponsor: Sponsor) -> Offer {
  opening.offer else fail calls.invalid("Panel {panel} hasn't been offered to {sponsor.name} yet.")
}

// ## What the plan's offers do to each open panel

spec fn is_newly_offered(before: State, after: State, panel: Int, sponsor_id: Str) -> Bool {
  before.openings.row(panel) is some(was)
    and was.offer is none
    and after.openings.row(panel)?.offer?.sponsor_id == sponsor_id
}

spec fn has_same_answers(was: Opening?, now: Opening?) -> Bool {
  now?.passed == was?.passed
    and if was?.offer is none { now?.offer?.is_accepted != true } else { now?.offer == was?.offer }
}
