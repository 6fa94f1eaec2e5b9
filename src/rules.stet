// The rules about saved data. They run after every change, whichever mutation, job or sign-up made
// it, and nothing is saved if one is broken. A `proved require` also has `stet prove` show that no
// mutation can break its rule. state.tests breaks each one on purpose.
part of state

pub State is saved_state.Stored {
  keeps_members = true
  keeps_jobs = true
  staff_role = Role.secretary.rank()

  fn rules(before: State, after: State, edit tx: saved_state.Tx) {
    // A new table won't compile until it's listed here.
    State {
      names,
      clubs,
      places,
      archers,
      seasons,
      fixtures,
      sheets,
      signatures,
      adjustments,
      notices,
    } = after

    is_secretary = roles.is_secretary(tx.role)

    only_own_name = names.all_changes(before.names, (id, _, _) => id == tx.user_id)
    tx.guard_rule("only a secretary sets someone else's name", only_own_name or is_secretary)

    clubs_are_kept =
      clubs.all_changes(before.clubs, (_, _, club) => { is_secretary and club is not none })
    kept_clubs = tx.keeps_rule("only a secretary edits clubs, and none is removed", clubs_are_kept)
    proved require kept_clubs

    posts_are_given = places.all_changes(before.places, (id, old_place, new_place) => {
      if id == tx.user_id { return new_place is none or new_place?.post == :applicant }
      if is_secretary { return true }
      club_id = old_place?.club_id else return false
      before.has_post(tx.user_id, club_id, :captain)
        and (new_place is none or new_place?.club_id == club_id)
    })

    kept_posts = tx.keeps_rule(
      "a post is given by that club's captain or a secretary, and never to themselves",
      posts_are_given,
    )
    proved require kept_posts

    squads_are_own = archers.all_changes(before.archers, (key, _, _) => {
      before.has_post(tx.user_id, key.0, :captain)
    })

    kept_squads = tx.keeps_rule("only its captain changes a club's squad", squads_are_own)
    proved require kept_squads

    seasons_are_kept =
      seasons.all_changes(before.seasons, (_, _, season) => { is_secretary and season is not none })
    kept_seasons =
      tx.keeps_rule("only a secretary edits seasons, and none is removed", seasons_are_kept)
    proved require kept_seasons

    matches_are_set = fixtures.all_changes(before.fixtures, (_, was, now) => {
      is_secretary or is_captains_move(before, tx.user_id, was, now)
    })

    kept_matches = tx.keeps_rule(
      "only a secretary sets a match, though both its captains can move it",
      matches_are_set,
    )
    proved require kept_matches

    terms_stand =
      fixtures.all_changes(before.fixtures, (id, was, now) => keeps_terms(after, id, was, now))
    kept_terms =
      tx.keeps_rule("a match keeps its clubs and round, and once signed, its week", terms_stand)
    proved require kept_terms

    results_stand = fixtures.all_changes(before.fixtures, (id, was, _) => {
      was is not some(it)
        or not before.is_signed(id, it.first)
        or not before.is_signed(id, it.second)
    })

    kept_results = tx.keeps_rule("once both sheets are signed, the result stands", results_stand)
    proved require kept_results

    sheets_are_own = sheets.all_changes(before.sheets, (key, old_row, new_row) => {
      if new_row is none { return not fixtures.has(key.0) }  // It can only go with its match.
      (was, now) = (look_inside(old_row, key.1), look_inside(new_row, key.1))
      is_captains_edit(before, tx.user_id, key.1, was, now)
        or is_sent_back(before, tx.user_id, key.1, was, now)
    })

    kept_sheets = tx.keeps_rule("only its captain enters a club's scores", sheets_are_own)
    proved require kept_sheets

    signed_sheets_stand = signatures.all_old_rows(before.signatures, _ => false)
      and sheets.all_changes(before.sheets, (key, _, _) => not after.is_signed(key.0, key.1))
    kept_signed = tx.keeps_rule("a signed sheet never changes", signed_sheets_stand)
    proved require kept_signed

    is_witnessed = signatures.all_changes(before.signatures, (key, _, signature) => {
      signature?.witness_id == tx.user_id and can_witness(before, tx.user_id, key.0, key.1)
    })

    kept_witnesses = tx.keeps_rule(
      "a sheet is signed by its club's witness, who didn't enter it, and only if it can be true",
      is_witnessed,
    )
    proved require kept_witnesses

    adjustments_stand =
      adjustments.all_changes(before.adjustments, (_, was, _) => is_secretary and was is none)
    kept_adjustments =
      tx.keeps_rule("only a secretary adjusts points, and that stays on record", adjustments_stand)
    proved require kept_adjustments

    notices_stand = notices.all_old_rows(before.notices, _ => false)
    kept_notices = tx.keeps_rule("the notice board is never rewritten", notices_stand)
    proved require kept_notices
  }
}

fn State.has_post(self, user_id: Str, club_id: Str, post: Post) -> Bool {
  @places.get(user_id) is some(place) and place.club_id == club_id and place.post == post
}
