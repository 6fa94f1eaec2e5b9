// The rules about saved data. They run after every change, whichever mutation, job or sign-up made
// it, and nothing is saved if one is broken. A `proved require` also has `stet prove` show that no
// mutation can break its rule. state.tests breaks each one on purpose.
part of state

pub State is saved_state.Stored {
  keeps_members = true
  keeps_jobs = true
  staff_role = Role.secretary.rank()

  fn rules(before: State, after: State, edit tx: saved_state.Tx) {
    // A new table won't compile until it's listed here.
    State {
      names,
      clubs: _,
      places: _,
      archers: _,
      holds: _,
      has_held_old_archers: _,
      seasons: _,
      fixtures: _,
      moves: _,
      has_counted_old_moves: _,
      sheets: _,
      signatures: _,
      pars: _,
      adjustments: _,
      notices,
    } = after

    club_rules(before, after, edit tx)
    fixture_rules(before, after, edit tx)
    walkover_rules(before, after, edit tx)
    sheet_rules(before, after, edit tx)
    par_rules(before, after, edit tx)
    notice_rules(before, after, edit tx)

    only_own_name = names.all_changes(before.names, (id, _, _) => id == tx.user_id)
    tx.guard_rule(
      "only a secretary sets someone else's name",
      only_own_name or roles.is_secretary(tx.role),
    )

    // Keep a `proved require` in this function itself, or the others aren't left to each mutation.
    notices_stand = notices.all_old_rows(before.notices, _ => false)
    kept_notices = tx.keeps_rule("the notice board is never rewritten", notices_stand)
    proved require kept_notices
  }
}
