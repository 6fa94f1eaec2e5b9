// The rules about the pars that a match is decided with.
part of state

fn par_rules(before: State, after: State, edit tx: saved_state.Tx) {
  State { signatures, pars, .. } = after

  pars_stand = pars.all_changes(before.pars, (id, was, _) => {
    was is none and opens_with_pars(before, after, id)
  })

  kept_pars =
    tx.keeps_rule("pars are only saved as a handicap match opens, and never change", pars_stand)
  proved require kept_pars

  pars_are_saved = signatures.all_changes(before.signatures, (key, _, _) => {
    pars.has(key.0) or not opens_with_pars(before, after, key.0)
  })

  kept_openings = tx.keeps_rule("a handicap match doesn't open without its pars", pars_are_saved)
  proved require kept_openings
}

// Whether this change opens a match in a handicap season.
fn opens_with_pars(before: State, after: State, match_id: Str) -> Bool {
  fixture = after.fixtures.get(match_id) else return false
  after.seasons.get(fixture.season_id)?.scoring == :handicap
    and not (before.is_signed(match_id, fixture.first)
      and before.is_signed(match_id, fixture.second))
    and after.is_signed(match_id, fixture.first)
    and after.is_signed(match_id, fixture.second)
}
