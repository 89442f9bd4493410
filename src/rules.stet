// The rules that run after every change, whichever mutation made it. If one is broken, nothing is
// saved.
//
// A rule is also proved for every mutation if a `proved require` is right under it, and otherwise
// it's marked "Not proved". A proof that starts from a sound book (soundness.stet) can't use
// `keeps_rule`, so it has a `guard_rule` and an `if`. Only the tests skip proofs (package.stet).
//
// Each subject has a function of rules, and then their tests of a single row. There `was` is none
// for a row that's being added, and `now` is none for one that's being removed.
part of state

pub State is saved_state.Stored {
  keeps_members = true
  keeps_jobs = true
  staff_role = Role.manager.rank()

  fn rules(before: State, after: State, edit tx: saved_state.Tx) {
    // A new table won't compile until it's listed here, as a reminder to give it rules.
    State {
      season: _,
      prices: _,
      names: _,
      inviters: _,
      panels: _,
      sponsors: _,
      contacts: _,
      openings: _,
      last_ticket: _,
      history: _,
    } = after

    // This proves that every mutation keeps the rules in `invariants`, even without their guards.
    if not tx.skips_proof {
      proved require if before.is_sound() { after.is_sound() }
    }

    account_rules(before, after, edit tx)
    panel_rules(before, after, edit tx)
    placing_rules(before, after, edit tx)
    name_rules(before, after, edit tx)
    seniority_rules(before, after, edit tx)
    departure_rules(before, after, edit tx)
    wish_rules(before, after, edit tx)
    offer_rules(before, after, edit tx)
    history_rules(before, after, edit tx)
  }

  // These say how the rows agree. A release also runs them on the rows that it starts with, so the
  // proofs begin with a sound book.
  fn invariants(_before: State, after: State, edit checks: saved_state.Checks) {
    are_right = are_ids_and_tickets_right(after)
    checks.guard_rule("a sponsor's id is their key, and their ticket has been issued", are_right)
    are_alone = are_holders_alone(after)
    checks.guard_rule("two sponsors are never on one panel", are_alone)
    are_empty = are_open_panels_empty(after)
    checks.guard_rule("an open panel has no sponsor on it", are_empty)
    are_wanted = are_offers_wanted(after)
    checks.guard_rule("whoever has an offer still wants the panel, and hasn't passed", are_wanted)
    do_exist = do_used_panels_exist(after)
    checks.guard_rule("a panel that's held or open exists", do_exist)

    proved require after.is_sound()
      == (are_right and are_alone and are_empty and are_wanted and do_exist)
  }
}

fn is_by_manager(tx: saved_state.Tx) -> Bool { tx.role >= Role.manager.rank() }

// ## Accounts

fn account_rules(before: State, after: State, edit tx: saved_state.Tx) {
  only_manager_names_accounts = tx.keeps_rule(
    "only the manager sets an account's name",
    after.names.all_changes(before.names, (_, _, _) => false) or is_by_manager(tx),
  )
  proved require only_manager_names_accounts

  // Not proved. It looks at every row, since it's a change to the sender's account that would
  // break it.
  tx.guard_rule(
    "an invitation's sender is a manager who can sign in",
    after.inviters.all().values().all(id => {
      tx.members.get(id) is some(sender)
        and sender.role >= Role.manager.rank()
        and not sender.disabled
    }),
  )
}

// ## The rink and its panels

fn panel_rules(before: State, after: State, edit tx: saved_state.Tx) {
  is_same_rink = after.season == before.season
    and after.prices == before.prices
    and after.panels.all_changes(before.panels, (_, _, _) => false)
  only_manager_changes_rink = tx.keeps_rule(
    "only the manager changes the panels, prices or season",
    is_same_rink or is_by_manager(tx),
  )
  proved require only_manager_changes_rink

  open_panels_stay_open = after.openings.all_changes(before.openings, (panel, _, now) => {
    now is not none or after.holder_count(panel) > 0 or not after.panels.has(panel)
  })

  tx.guard_rule("a panel stays open until it's taken or removed", open_panels_stay_open)
  if not tx.skips_proof {
    proved require if before.is_sound() { open_panels_stay_open }
  }

  removed_panels_are_unused = tx.keeps_rule(
    "a panel that's held or on offer is never removed",
    after.panels.all_changes(before.panels, (panel, _, now) => {
      now is not none or is_unused(before, panel)
    }),
  )
  proved require removed_panels_are_unused

  removed_panels_have_no_line = tx.keeps_rule(
    "a panel stays open while a sponsor is in line for it",
    after.panels.all_changes(before.panels, (panel, _, now) => {
      now is not none or not has_sponsor_in_line(before, panel)
    }),
  )
  proved require removed_panels_have_no_line
}

fn is_unused(book: State, panel: Int) -> Bool {
  book.holder_count(panel) == 0 and book.openings.get(panel)?.offer is none
}

// Newcomers don't count, since they're in line for every panel.
fn has_sponsor_in_line(book: State, panel: Int) -> Bool {
  opening = book.openings.get(panel) else return false
  book.first_in_line(panel, opening.passed)?.panel() is not none
}

// ## Taking a panel and giving one up

fn placing_rules(before: State, after: State, edit tx: saved_state.Tx) {
  only_manager_places_sponsors = tx.keeps_rule(
    "only the manager puts a sponsor on a panel",
    after.sponsors.all_changes(before.sponsors, (_, was, now) => not is_placed(was, now))
      or is_by_manager(tx),
  )
  proved require only_manager_places_sponsors

  panels_go_by_offer = tx.keeps_rule(
    "a panel only goes to whoever has its offer or left it, unless it's blank",
    after.sponsors.all_changes(
      before.sponsors,
      (id, was, now) => may_take_panel(before, id, was, now),
    ),
  )
  proved require panels_go_by_offer

  old_panels_open = tx.keeps_rule(
    "a move or a departure opens the old panel",
    after.sponsors.all_changes(before.sponsors, (_, was, now) => opens_old_panel(after, was, now)),
  )
  proved require old_panels_open
}

fn is_placed(was: Sponsor?, now: Sponsor?) -> Bool {
  now?.panel() is not none and now?.panel() != was?.panel()
}

// Neither entering a sponsor nor undoing a departure is a move.
fn is_move(was: Sponsor?, now: Sponsor?) -> Bool {
  was is some(mover) and mover.left_in is none and is_placed(was, now)
}

// A free panel that isn't open is blank, and only a business that's new to the book is entered on
// it.
fn may_take_panel(before: State, id: Str, was: Sponsor?, now: Sponsor?) -> Bool {
  panel = now?.panel() else return true
  if was?.panel() == panel { return true }
  opening = before.openings.get(panel) else return was is none
  match opening.offer {
    some(offer) => offer.sponsor_id == id
    none => last_panel(was) == panel
  }
}

// The panel that they have, or had when they left.
fn last_panel(sponsor: Sponsor?) -> Int? {
  if sponsor?.place is some(:placed(spot)) { spot.panel } else { none }
}

// An entry that's struck out leaves its panel blank instead.
fn opens_old_panel(after: State, was: Sponsor?, now: Sponsor?) -> Bool {
  panel = was?.panel() else return true
  now is none or now?.panel() == panel or after.openings.has(panel)
}

// ## Businesses' names

fn name_rules(before: State, after: State, edit tx: saved_state.Tx) {
  only_manager_renames_businesses = tx.keeps_rule(
    "only the manager renames a business",
    after.sponsors.all_changes(before.sponsors, (_, was, now) => not is_renamed(was, now))
      or is_by_manager(tx),
  )
  proved require only_manager_renames_businesses

  // Not proved.
  tx.guard_rule(
    "a business isn't given another's name",
    after.sponsors.all_new_values(
      before.sponsors,
      sponsor => name_key(sponsor.name),
      key => after.sponsors.count_by(it => it.name, key) == 1,
    ),
  )
}

fn is_renamed(was: Sponsor?, now: Sponsor?) -> Bool {
  was is some(earlier) and now is some(later) and later.name != earlier.name
}

// ## Seniority and striking out

fn seniority_rules(before: State, after: State, edit tx: saved_state.Tx) {
  only_manager_changes_seniority = tx.keeps_rule(
    "only the manager changes a first year or deletes a sponsor",
    after.sponsors.all_changes(before.sponsors, (_, was, now) => keeps_seniority(was, now))
      or is_by_manager(tx),
  )
  proved require only_manager_changes_seniority

  moves_keep_first_years = tx.keeps_rule(
    "a move keeps the first year, or starts a newcomer's",
    after.sponsors.all_changes(before.sponsors, (_, was, now) => {
      not is_move(was, now)
        or now?.first_year() == (if was?.first_year() is some(year) { year } else { after.season })
    }),
  )
  proved require moves_keep_first_years

  waiting_list_keeps_order = tx.keeps_rule(
    "a newcomer joins the waiting list last, and keeps their place",
    after.last_ticket >= before.last_ticket
      and after.sponsors.all_changes(
        before.sponsors,
        (_, was, now) => keeps_queue(before, was, now),
      ),
  )
  proved require waiting_list_keeps_order

  movers_are_never_struck_out = tx.keeps_rule(
    "whoever has taken up an offer is never struck out",
    after.sponsors.all_changes(before.sponsors, (_, was, now) => stays_marked_as_moved(was, now)),
  )
  proved require movers_are_never_struck_out
}

// Someone who has left does lose their first year if they come back as a newcomer.
fn keeps_seniority(was: Sponsor?, now: Sponsor?) -> Bool {
  sponsor = now else return false
  is_coming_back = sponsor.is_newcomer() and was?.left_in is not none
  sponsor.first_year() == was?.first_year() or is_coming_back
}

fn keeps_queue(before: State, was: Sponsor?, now: Sponsor?) -> Bool {
  sponsor = now else return true
  if sponsor.place is :placed(_) or sponsor.place == was?.place { return true }
  has_new_ticket(before, sponsor) and (was is none or was?.left_in is not none)
}

// A ticket that's handed out in this change is behind all the others, since the book is sound.
fn has_new_ticket(before: State, sponsor: Sponsor) -> Bool {
  sponsor.place is :waiting(wait) and wait.ticket > before.last_ticket
}

// Striking out blanks a panel, so it mustn't be a way round the line for one that was won in turn.
fn stays_marked_as_moved(was: Sponsor?, now: Sponsor?) -> Bool {
  earlier = was else return true
  now?.has_moved == true or not (earlier.has_moved or is_move(was, now))
}

// ## Leaving and coming back

fn departure_rules(before: State, after: State, edit tx: saved_state.Tx) {
  only_manager_undoes_departures = tx.keeps_rule(
    "only the manager undoes a departure, and only in its season",
    after.sponsors.all_changes(before.sponsors, (_, was, now) => {
      not is_undoing(before, was, now) or (is_by_manager(tx) and is_restored(before, was, now))
    }),
  )
  proved require only_manager_undoes_departures

  only_manager_brings_leavers_back = tx.keeps_rule(
    "in the season in which a business left, only the manager brings it back",
    after.sponsors.all_changes(before.sponsors, (_, was, now) => {
      not is_back_in_season(before, was, now)
    }) or is_by_manager(tx),
  )
  proved require only_manager_brings_leavers_back

  leavers_keep_panel_and_season = after.sponsors.all_changes(
    before.sponsors,
    (_, was, now) => says_what_they_left(before, was, now),
  )

  tx.guard_rule(
    "a leaver's row says which panel they left, and when",
    leavers_keep_panel_and_season,
  )
  if not tx.skips_proof {
    proved require if before.is_sound() { leavers_keep_panel_and_season }
  }
}

// Bringing a leaver back as a newcomer undoes nothing.
fn is_undoing(before: State, was: Sponsor?, now: Sponsor?) -> Bool {
  sponsor = now else return false
  was?.left_in is not none and sponsor.left_in is none and not has_new_ticket(before, sponsor)
}

fn is_restored(before: State, was: Sponsor?, now: Sponsor?) -> Bool {
  was?.left_in == before.season and now?.place == was?.place
}

// This covers any way back, whether to their old place or to the end of the waiting list.
fn is_back_in_season(before: State, was: Sponsor?, now: Sponsor?) -> Bool {
  left_in = was?.left_in else return false
  before.season == left_in and now is some(sponsor) and sponsor.left_in is none
}

// Undoing a departure goes by the leaver's row, so that has to be true.
fn says_what_they_left(before: State, was: Sponsor?, now: Sponsor?) -> Bool {
  left_in = now?.left_in else return true
  last_panel(now) == last_panel(was) and left_in == (was?.left_in else before.season)
}

// ## Wishes

fn wish_rules(before: State, after: State, edit tx: saved_state.Tx) {
  wishes_change_for_a_reason = after.sponsors.all_changes(before.sponsors, (id, was, now) => {
    keeps_wishes(before, after, was, now)
      or not after.history.all_changes(
        before.history,
        (_, _, row) => not is_edit(row, id, was, now),
      )
  })

  tx.guard_rule(
    "wishes only change by an edit, a move, a return or a panel's removal",
    wishes_change_for_a_reason,
  )
  if not tx.skips_proof {
    proved require if before.is_sound() { wishes_change_for_a_reason }
  }
}

// Says whether the wishes are as they should be, if nobody has edited them.
fn keeps_wishes(before: State, after: State, was: Sponsor?, now: Sponsor?) -> Bool {
  (some(earlier), some(later)) = (was, now) else return true
  if is_move(was, now) and later.panel() is some(panel) {
    return later.wishes == earlier.wishes[..earlier.wishes.find(panel) else earlier.wishes.size]
  }

  is_starting_again =
    earlier.left_in is not none and later.is_newcomer() and has_new_ticket(before, later)
  later.wishes == earlier.wishes
    or (is_starting_again and later.wishes.is_empty())
    or later.wishes
      == earlier.wishes.filter(wish => after.panels.has(wish) or not before.panels.has(wish))
}

// An edit is known by its line in the history, which has to name the business, and each wish that
// was lost.
fn is_edit(row: HistoryRow?, id: Str, was: Sponsor?, now: Sponsor?) -> Bool {
  (some(edited), some(earlier), some(later)) = (row, was, now) else return false
  edited.kind is :wishes
    and edited.sponsor_id == id
    and earlier.wishes.all(wish => later.wishes.has(wish) or edited.panels.has(wish))
}

// ## Offers and passes

fn offer_rules(before: State, after: State, edit tx: saved_state.Tx) {
  offers_go_in_turn = tx.keeps_rule(
    "a panel is offered to one sponsor at a time, in turn",
    after.openings.all_changes(
      before.openings,
      (panel, was, now) => is_in_turn(before, panel, was, now),
    ),
  )
  proved require offers_go_in_turn

  passers_had_the_offer = tx.keeps_rule(
    "nobody loses their turn without having had the offer",
    after.openings.all_changes(before.openings, (_, was, now) => were_passers_asked(was, now)),
  )
  proved require passers_had_the_offer

  only_manager_withdraws_offers = after.openings.all_changes(before.openings, (panel, was, now) => {
    is_by_manager(tx) or is_answered_or_standing(after, panel, was, now)
  })

  tx.guard_rule("only the manager withdraws an offer", only_manager_withdraws_offers)
  if not tx.skips_proof {
    proved require if before.is_sound() { only_manager_withdraws_offers }
  }

  offers_keep_date_and_yes = tx.keeps_rule(
    "an offer keeps its date and its yes while it stands",
    after.openings.all_changes(before.openings, (_, was, now) => keeps_offer(was, now)),
  )
  proved require offers_keep_date_and_yes
}

fn is_in_turn(before: State, panel: Int, was: Opening?, now: Opening?) -> Bool {
  opening = now else return true
  offer = opening.offer else return true
  match was?.offer {
    some(earlier) => earlier.sponsor_id == offer.sponsor_id
    none => before.first_in_line(panel, opening.passed)?.id == offer.sponsor_id
  }
}

fn were_passers_asked(was: Opening?, now: Opening?) -> Bool {
  opening = now else return true
  opening.passed.all(id => {
    was is some(earlier) and (earlier.passed.has(id) or earlier.offer?.sponsor_id == id)
  })
}

// A volunteer only ends an offer by recording a pass, or that the sponsor no longer wants the
// panel.
fn is_answered_or_standing(after: State, panel: Int, was: Opening?, now: Opening?) -> Bool {
  offer = was?.offer else return true
  opening = now else return false
  opening.offer is not none
    or opening.passed.has(offer.sponsor_id)
    or after.sponsors.get(offer.sponsor_id)?.wants(panel) != true
}

fn keeps_offer(was: Opening?, now: Opening?) -> Bool {
  (some(earlier), some(offer)) = (was?.offer, now?.offer) else return true
  offer == earlier or offer == Offer { ..earlier, is_accepted: true }
}

// ## The history

fn history_rules(before: State, after: State, edit tx: saved_state.Tx) {
  history_is_only_added_to = tx.keeps_rule(
    "the history is only added to",
    after.history.all_old_rows(before.history, _ => false),
  )
  proved require history_is_only_added_to

  has_nothing_to_record = after.sponsors.all_changes(before.sponsors, (_, _, _) => false)
    and after.openings.all_changes(before.openings, (_, _, _) => false)
  changes_are_in_history = tx.keeps_rule(
    "a change to a sponsor or an open panel is written in the history",
    has_nothing_to_record or after.history.size() > before.history.size(),
  )
  proved require changes_are_in_history
}
