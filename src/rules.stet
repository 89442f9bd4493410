// The rules that run after every change, whichever mutation made it. If one is broken, nothing is
// saved. Those that are followed by `proved require` are also proved for every mutation.
part of state

pub State is saved_state.Stored {
  keeps_members = true
  keeps_jobs = true
  staff_role = Role.manager.rank()

  fn rules(before: State, after: State, edit tx: saved_state.Tx) {
    // A new table won't compile until it's listed here.
    State { season, names, panels } = after
    is_manager = tx.role >= Role.manager.rank()

    only_own_name = names.all_changes(before.names, (member_id, _, _) => member_id == tx.user_id)
    tx.guard_rule("only the manager can set someone else's name", only_own_name or is_manager)

    is_same_rink = season == before.season and panels.all_changes(before.panels, (_, _, _) => false)
    kept_rink =
      tx.keeps_rule("only the manager changes the panels or the season", is_same_rink or is_manager)
    proved require kept_rink
  }
}
