// The rules that run after every change, whichever mutation made it. If one is broken, nothing is
// saved. All but those about unique names and invitations are also proved for every mutation, by
// the `proved require` that follows each or by one at the end of `rules`.
part of state

pub State is saved_state.Stored {
  keeps_members = true
  keeps_jobs = true
  staff_role = Role.manager.rank()

  fn rules(before: State, after: State, edit tx: saved_state.Tx) {
    // A new table won't compile until it's listed here.
    State {
      season,
      prices,
      names,
      inviters,
      panels,
      sponsors,
      contacts: _,
      openings,
      last_ticket,
      history,
    } = after

    is_manager = tx.role >= Role.manager.rank()

    same_people = names.all_changes(before.names, (_, _, _) => false)
    kept_names = tx.keeps_rule("only the manager sets an account's name", same_people or is_manager)
    proved require kept_names

    // This looks at every row, since it's a change to the sender's account that would break it.
    vouched = inviters.all().values().all(id => {
      tx.members.get(id) is some(sender)
        and sender.role >= Role.manager.rank()
        and not sender.disabled
    })

    tx.guard_rule("an invitation's sender is a manager who can sign in", vouched)

    same_rink = season == before.season
      and prices == before.prices
      and panels.all_changes(before.panels, (_, _, _) => false)
    kept_rink = tx.keeps_rule(
      "only the manager changes the panels, prices or season",
      same_rink or is_manager,
    )
    proved require kept_rink

    none_placed = sponsors.all_changes(before.sponsors, (_, was, now) => not is_placed(was, now))
    kept_placing =
      tx.keeps_rule("only the manager puts a sponsor on a panel", none_placed or is_manager)
    proved require kept_placing

    same_years = sponsors.all_changes(before.sponsors, (_, was, now) => keeps_seniority(was, now))
    kept_seniority = tx.keeps_rule(
      "only the manager changes a first year or deletes a sponsor",
      same_years or is_manager,
    )
    proved require kept_seniority

    same_names = sponsors.all_changes(before.sponsors, (_, was, now) => not is_renamed(was, now))
    kept_business_names =
      tx.keeps_rule("only the manager renames a business", same_names or is_manager)
    proved require kept_business_names

    unique_names = sponsors.all_new_values(
      before.sponsors,
      sponsor => name_key(sponsor.name),
      key => sponsors.count_by(it => it.name, key) == 1,
    )

    tx.guard_rule("a business isn't given another's name", unique_names)

    loyal = sponsors.all_changes(before.sponsors, (_, was, now) => {
      not is_move(was, now)
        or now?.first_year() == (if was?.first_year() is some(year) { year } else { season })
    })

    kept_loyalty = tx.keeps_rule("a move keeps the first year, or starts a newcomer's", loyal)
    proved require kept_loyalty

    queued = last_ticket >= before.last_ticket
      and sponsors.all_changes(before.sponsors, (_, was, now) => keeps_queue(before, was, now))
    kept_queue =
      tx.keeps_rule("a newcomer joins the waiting list last, and keeps their place", queued)
    proved require kept_queue

    remembered = sponsors.all_changes(before.sponsors, (id, was, now) => {
      keeps_wishes(before, after, was, now)
        or not history.all_changes(
          before.history,
          (_, _, entry) => not is_edit(entry, id, was, now),
        )
    })

    tx.guard_rule(
      "wishes only change by an edit, a move, a return or a panel's removal",
      remembered,
    )

    restored = sponsors.all_changes(before.sponsors, (_, was, now) => {
      not is_undoing(before, was, now) or (is_manager and is_restored(before, was, now))
    })

    kept_departures =
      tx.keeps_rule("only the manager undoes a departure, and only in its season", restored)
    proved require kept_departures

    stay_away = sponsors.all_changes(
      before.sponsors,
      (_, was, now) => not is_back_in_season(before, was, now),
    )
    kept_leavers = tx.keeps_rule(
      "in the season in which a business left, only the manager brings it back",
      stay_away or is_manager,
    )
    proved require kept_leavers

    recalled =
      sponsors.all_changes(before.sponsors, (_, was, now) => recalls_departure(before, was, now))
    tx.guard_rule("a leaver's row says which panel they left, and when", recalled)

    deserved =
      sponsors.all_changes(before.sponsors, (id, was, now) => is_deserved(before, id, was, now))
    kept_deserving = tx.keeps_rule(
      "a panel only goes to whoever has its offer or left it, unless it's blank",
      deserved,
    )
    proved require kept_deserving

    freed = sponsors.all_changes(before.sponsors, (_, was, now) => frees_old_panel(after, was, now))
    kept_freeing = tx.keeps_rule("a move or a departure opens the old panel", freed)
    proved require kept_freeing

    closed = openings.all_changes(before.openings, (panel, _, now) => {
      now is not none or after.holder_count(panel) > 0 or not panels.has(panel)
    })

    tx.guard_rule("a panel stays open until it's taken or removed", closed)

    unused = panels.all_changes(before.panels, (panel, _, now) => {
      now is not none or is_unused(before, panel)
    })

    kept_panels = tx.keeps_rule("a panel that's held or on offer is never removed", unused)
    proved require kept_panels

    honored = panels.all_changes(before.panels, (panel, _, now) => {
      now is not none or not is_owed(before, panel)
    })

    kept_line = tx.keeps_rule("a panel stays open while a sponsor is in line for it", honored)
    proved require kept_line

    lasting = sponsors.all_changes(before.sponsors, (_, was, now) => remembers_move(was, now))
    kept_movers = tx.keeps_rule("whoever has taken up an offer is never struck out", lasting)
    proved require kept_movers

    in_turn = openings.all_changes(
      before.openings,
      (panel, was, now) => is_in_turn(before, panel, was, now),
    )
    kept_turns = tx.keeps_rule("a panel is offered to one sponsor at a time, in turn", in_turn)
    proved require kept_turns

    asked = openings.all_changes(before.openings, (_, was, now) => were_passers_asked(was, now))
    kept_asking = tx.keeps_rule("nobody loses their turn without having had the offer", asked)
    proved require kept_asking

    stands = openings.all_changes(before.openings, (panel, was, now) => {
      is_manager or is_answered_or_standing(after, panel, was, now)
    })

    tx.guard_rule("only the manager withdraws an offer", stands)

    unaltered = openings.all_changes(before.openings, (_, was, now) => keeps_offer(was, now))
    kept_yes = tx.keeps_rule("an offer keeps its date and its yes while it stands", unaltered)
    proved require kept_yes

    kept_history = tx.keeps_rule(
      "the history is only added to",
      history.all_old_rows(before.history, _ => false),
    )
    proved require kept_history

    is_quiet = sponsors.all_changes(before.sponsors, (_, _, _) => false)
      and openings.all_changes(before.openings, (_, _, _) => false)
    kept_record = tx.keeps_rule(
      "a change to a sponsor or an open panel is written in the history",
      is_quiet or history.size() > before.history.size(),
    )
    proved require kept_record

    // These proofs start from a sound book. The first says that no mutation makes it unsound, even
    // without the guards in `invariants`. Only the tests skip proofs (package.stet).
    if not tx.skips_proof {
      proved require if before.is_sound() { after.is_sound() }
      proved require if before.is_sound() { remembered }
      proved require if before.is_sound() { recalled }
      proved require if before.is_sound() { closed }
      proved require if before.is_sound() { stands }
    }
  }

  // A release also runs these on the rows that it starts with, so the proofs begin with a sound
  // book.
  fn invariants(_before: State, after: State, edit checks: saved_state.Checks) {
    are_right = are_ids_and_tickets_right(after)
    checks.guard_rule("a sponsor's id is their key, and their ticket has been issued", are_right)
    are_alone = are_holders_alone(after)
    checks.guard_rule("two sponsors are never on one panel", are_alone)
    are_empty = are_open_panels_empty(after)
    checks.guard_rule("an open panel has no sponsor on it", are_empty)
    are_wanted = are_offers_wanted(after)
    checks.guard_rule("whoever has an offer still wants the panel, and hasn't passed", are_wanted)
    do_exist = do_used_panels_exist(after)
    checks.guard_rule("a panel that's held or open exists", do_exist)

    proved require after.is_sound()
      == (are_right and are_alone and are_empty and are_wanted and do_exist)
  }
}

// ## How a row may change
// `was` is none for a row that's being added, and `now` is none for one that's being removed.

fn is_placed(was: Sponsor?, now: Sponsor?) -> Bool {
  now?.panel() is not none and now?.panel() != was?.panel()
}

// Neither entering a sponsor nor undoing a departure is a move.
fn is_move(was: Sponsor?, now: Sponsor?) -> Bool {
  was is some(mover) and mover.left_in is none and is_placed(was, now)
}

// Someone who has left does lose their first year if they come back as a newcomer.
fn keeps_seniority(was: Sponsor?, now: Sponsor?) -> Bool {
  sponsor = now else return false
  is_coming_back = sponsor.is_newcomer() and was?.left_in is not none
  sponsor.first_year() == was?.first_year() or is_coming_back
}

fn is_renamed(was: Sponsor?, now: Sponsor?) -> Bool {
  was is some(earlier) and now is some(later) and later.name != earlier.name
}

// A ticket that's handed out in this change is behind all the others, since the book is sound.
fn has_new_ticket(before: State, sponsor: Sponsor) -> Bool {
  sponsor.place is :waiting(wait) and wait.ticket > before.last_ticket
}

fn keeps_queue(before: State, was: Sponsor?, now: Sponsor?) -> Bool {
  sponsor = now else return true
  if sponsor.place is :placed(_) or sponsor.place == was?.place { return true }
  has_new_ticket(before, sponsor) and (was is none or was?.left_in is not none)
}

// Says whether the wishes are as they should be, if nobody has edited them.
fn keeps_wishes(before: State, after: State, was: Sponsor?, now: Sponsor?) -> Bool {
  (some(earlier), some(later)) = (was, now) else return true
  if is_move(was, now) and later.panel() is some(panel) {
    return later.wishes == earlier.wishes[..earlier.wishes.find(panel) else earlier.wishes.size]
  }

  is_starting_again =
    earlier.left_in is not none and later.is_newcomer() and has_new_ticket(before, later)
  later.wishes == earlier.wishes
    or (is_starting_again and later.wishes.is_empty())
    or later.wishes
      == earlier.wishes.filter(wish => after.panels.has(wish) or not before.panels.has(wish))
}

// An edit is known by its line in the history, which has to name the business, and each wish that
// was lost.
fn is_edit(entry: Entry?, id: Str, was: Sponsor?, now: Sponsor?) -> Bool {
  (some(edited), some(earlier), some(later)) = (entry, was, now) else return false
  edited.kind is :wishes
    and edited.sponsor_id == id
    and earlier.wishes.all(wish => later.wishes.has(wish) or edited.panels.has(wish))
}

// Bringing a leaver back as a newcomer undoes nothing.
fn is_undoing(before: State, was: Sponsor?, now: Sponsor?) -> Bool {
  sponsor = now else return false
  was?.left_in is not none and sponsor.left_in is none and not has_new_ticket(before, sponsor)
}

fn is_restored(before: State, was: Sponsor?, now: Sponsor?) -> Bool {
  was?.left_in == before.season and now?.place == was?.place
}

// This covers any way back, whether to their old place or to the end of the waiting list.
fn is_back_in_season(before: State, was: Sponsor?, now: Sponsor?) -> Bool {
  left_in = was?.left_in else return false
  before.season == left_in and now is some(sponsor) and sponsor.left_in is none
}

// The panel that they have, or had when they left.
fn last_panel(sponsor: Sponsor?) -> Int? {
  if sponsor?.place is some(:placed(spot)) { spot.panel } else { none }
}

// Undoing a departure goes by the leaver's row, so that has to be true.
fn recalls_departure(before: State, was: Sponsor?, now: Sponsor?) -> Bool {
  left_in = now?.left_in else return true
  last_panel(now) == last_panel(was) and left_in == (was?.left_in else before.season)
}

// A free panel that isn't open is blank, and only a business that's new to the book is entered on
// it.
fn is_deserved(before: State, id: Str, was: Sponsor?, now: Sponsor?) -> Bool {
  panel = now?.panel() else return true
  if was?.panel() == panel { return true }
  opening = before.openings.get(panel) else return was is none
  match opening.offer {
    some(offer) => offer.sponsor_id == id
    none => last_panel(was) == panel
  }
}

// An entry that's struck out leaves its panel blank instead.
fn frees_old_panel(after: State, was: Sponsor?, now: Sponsor?) -> Bool {
  panel = was?.panel() else return true
  now is none or now?.panel() == panel or after.openings.has(panel)
}

// Newcomers don't count, since they're in line for every panel.
fn is_owed(book: State, panel: Int) -> Bool {
  opening = book.openings.get(panel) else return false
  book.first_in_line(panel, opening.passed)?.panel() is not none
}

fn is_unused(book: State, panel: Int) -> Bool {
  book.holder_count(panel) == 0 and book.openings.get(panel)?.offer is none
}

// Striking out blanks a panel, so it mustn't be a way round the line for one that was won in turn.
fn remembers_move(was: Sponsor?, now: Sponsor?) -> Bool {
  earlier = was else return true
  now?.has_moved == true or not (earlier.has_moved or is_move(was, now))
}

fn is_in_turn(before: State, panel: Int, was: Opening?, now: Opening?) -> Bool {
  opening = now else return true
  offer = opening.offer else return true
  match was?.offer {
    some(earlier) => earlier.sponsor_id == offer.sponsor_id
    none => before.first_in_line(panel, opening.passed)?.id == offer.sponsor_id
  }
}

fn were_passers_asked(was: Opening?, now: Opening?) -> Bool {
  opening = now else return true
  opening.passed.all(id => {
    was is some(earlier) and (earlier.passed.has(id) or earlier.offer?.sponsor_id == id)
  })
}

// A volunteer only ends an offer by recording a pass, or that the sponsor no longer wants the
// panel.
fn is_answered_or_standing(after: State, panel: Int, was: Opening?, now: Opening?) -> Bool {
  offer = was?.offer else return true
  opening = now else return false
  opening.offer is not none
    or opening.passed.has(offer.sponsor_id)
    or after.sponsors.get(offer.sponsor_id)?.wants(panel) != true
}

fn keeps_offer(was: Opening?, now: Opening?) -> Bool {
  (some(earlier), some(offer)) = (was?.offer, now?.offer) else return true
  offer == earlier or offer == Offer { ..earlier, is_accepted: true }
}
