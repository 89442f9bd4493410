// The rules that run after every change, whichever mutation made it. If one is broken, nothing is
// saved. Those that are followed by `proved require` are also proved for every mutation.
part of state

pub State is saved_state.Stored {
  keeps_members = true
  keeps_jobs = true
  staff_role = Role.manager.rank()

  fn rules(before: State, after: State, edit tx: saved_state.Tx) {
    // A new table won't compile until it's listed here.
    State {
      season,
      prices,
      names,
      panels,
      sponsors,
      contacts: _,
      openings,
      last_ticket: _,
      history,
    } = after

    is_manager = tx.role >= Role.manager.rank()

    only_own_name = names.all_changes(before.names, (member_id, _, _) => member_id == tx.user_id)
    tx.guard_rule("only the manager can set someone else's name", only_own_name or is_manager)

    is_same_rink = season == before.season
      and prices == before.prices
      and panels.all_changes(before.panels, (_, _, _) => false)
    kept_rink = tx.keeps_rule(
      "only the manager changes the panels, prices or season",
      is_same_rink or is_manager,
    )
    proved require kept_rink

    is_nobody_placed = sponsors.all_changes(before.sponsors, (_, was, now) => {
      now?.panel() is none or now?.panel() == was?.panel()
    })

    kept_placing =
      tx.keeps_rule("only the manager puts a sponsor on a panel", is_nobody_placed or is_manager)
    proved require kept_placing

    // A volunteer can end a sponsor's standing, by putting a leaver on the waiting list.
    is_same_seniority = sponsors.all_changes(before.sponsors, (_, was, now) => {
      sponsor = now else return false
      sponsor.first_year() == was?.first_year()
        or (sponsor.is_newcomer() and was?.left_in is not none)
    })

    kept_seniority = tx.keeps_rule(
      "only the manager changes a first year or deletes a sponsor",
      is_same_seniority or is_manager,
    )
    proved require kept_seniority

    is_deserved = sponsors.all_changes(before.sponsors, (id, was, now) => {
      panel = now?.panel() else return true
      if was?.panel() == panel { return true }
      opening = before.openings.get(panel) else return true
      match opening.offer {
        some(offer) => offer.sponsor_id == id
        none => was is some(leaver) and leaver.place is :placed(spot) and spot.panel == panel
      }
    })

    kept_deserving =
      tx.keeps_rule("an open panel only goes to whoever has its offer, or left it", is_deserved)
    proved require kept_deserving

    frees_old_panel = sponsors.all_changes(before.sponsors, (_, was, now) => {
      panel = was?.panel() else return true
      now is none or now?.panel() == panel or openings.has(panel)
    })

    kept_freeing = tx.keeps_rule("a move or a departure opens the old panel", frees_old_panel)
    proved require kept_freeing

    is_in_turn = openings.all_changes(before.openings, (panel, was, now) => {
      opening = now else return true
      offer = opening.offer else return true
      match was?.offer {
        some(earlier) => earlier.sponsor_id == offer.sponsor_id
        none => before.first_in_line(panel, opening.passed)?.id == offer.sponsor_id
      }
    })

    kept_turns = tx.keeps_rule("a panel is offered to one sponsor at a time, in turn", is_in_turn)
    proved require kept_turns

    was_asked = openings.all_changes(before.openings, (_, was, now) => {
      opening = now else return true
      opening.passed.all(
        id => was is some(earlier) and (earlier.passed.has(id) or earlier.offer?.sponsor_id == id)
      )
    })

    kept_asking = tx.keeps_rule("nobody loses their turn without having had the offer", was_asked)
    proved require kept_asking

    kept_history = tx.keeps_rule(
      "the history is only added to",
      history.all_old_rows(before.history, _ => false),
    )
    proved require kept_history
  }

  // A release also tests these on the rows that it starts with.
  fn invariants(before: State, after: State, edit checks: saved_state.Checks) {
    has_own_panel = after.sponsors.all_new_values(
      before.sponsors,
      sponsor => sponsor.panel(),
      held => held is not some(panel) or after.holder_count(panel) <= 1,
    )

    kept_own_panel = checks.keeps_rule("two sponsors are never on one panel", has_own_panel)
    proved require kept_own_panel

    // This can be broken from either side, by opening a panel or by placing a sponsor.
    is_open_empty = after.openings.all_changes(before.openings, (panel, _, now) => {
      now is none or (after.panels.has(panel) and after.holder_count(panel) == 0)
    })
      and after.sponsors.all_new_values(
        before.sponsors,
        sponsor => sponsor.panel(),
        held => held is not some(panel) or not after.openings.has(panel),
      )
    checks.guard_rule("an open panel has no sponsor on it", is_open_empty)

    // Only a few panels are ever open, so this looks at them all.
    is_wanted = after.openings.all().to_list().all(((panel, opening)) => {
      offer = opening.offer else return true
      after.sponsors.get(offer.sponsor_id) is some(sponsor) and sponsor.wants(panel)
    })

    checks.guard_rule("whoever has an offer still wants the panel", is_wanted)
  }
}
