// The rules about seasons, their matches and their points.
part of state

fn fixture_rules(before: State, after: State, edit tx: saved_state.Tx) {
  State { seasons, fixtures, moves, adjustments, .. } = after
  is_secretary = roles.is_secretary(tx.role)

  seasons_are_kept =
    seasons.all_changes(before.seasons, (_, _, season) => { is_secretary and season is not none })
  kept_seasons =
    tx.keeps_rule("only a secretary edits seasons, and none is removed", seasons_are_kept)
  proved require kept_seasons

  scoring_stands = seasons.all_changes(before.seasons, (id, was, now) => {
    was is none or was?.scoring == now?.scoring or not after.has_signature_in(id)
  })

  kept_scoring =
    tx.keeps_rule("once a sheet is signed, its season keeps its scoring", scoring_stands)
  proved require kept_scoring

  matches_are_set = fixtures.all_changes(before.fixtures, (_, was, now) => {
    is_secretary or is_captains_move(before, tx.user_id, was, now)
  })

  kept_matches = tx.keeps_rule(
    "only a secretary sets a match, though both its captains can move it",
    matches_are_set,
  )
  proved require kept_matches

  terms_stand =
    fixtures.all_changes(before.fixtures, (id, was, now) => keeps_terms(after, id, was, now))
  kept_terms =
    tx.keeps_rule("a match keeps its clubs and round, and once signed, its week", terms_stand)
  proved require kept_terms

  // A week can come back, but a count can't. So a sheet that has the count has seen every move.
  moves_are_counted = fixtures.all_changes(before.fixtures, (id, was, now) => {
    (some(earlier), some(fixture)) = (was, now) else return true
    fixture.week == earlier.week or after.moves_of(id) > before.moves_of(id)
  })

  counts_rise = moves.all_changes(before.moves, (id, _, _) => {
    after.moves_of(id) > before.moves_of(id) or not fixtures.has(id)
  })

  kept_moves = tx.keeps_rule("every move is counted, for good", moves_are_counted and counts_rise)
  proved require kept_moves

  results_stand = fixtures.all_changes(before.fixtures, (id, was, _) => {
    was is not some(it) or not before.is_signed(id, it.first) or not before.is_signed(id, it.second)
  })

  kept_results = tx.keeps_rule("once both sheets are signed, the result stands", results_stand)
  proved require kept_results

  adjustments_stand =
    adjustments.all_changes(before.adjustments, (_, was, _) => is_secretary and was is none)
  kept_adjustments =
    tx.keeps_rule("only a secretary adjusts points, and that stays on record", adjustments_stand)
  proved require kept_adjustments
}

fn walkover_rules(before: State, after: State, edit tx: saved_state.Tx) {
  are_earned = after.fixtures.all_changes(before.fixtures, (id, was, now) => {
    (some(fixture), some(winner)) = (now, new_walkover(was, now)) else return true
    loser = if winner == fixture.first { fixture.second } else { fixture.first }
    (winner == fixture.first or winner == fixture.second)
      and after.is_signed(id, winner)
      and not after.is_signed(id, loser)
  })

  kept_walkovers = tx.keeps_rule("a walkover only goes to the one club that has signed", are_earned)
  proved require kept_walkovers

  // A rule doesn't know the league's time zone, so this only refuses a week that isn't over in any
  // real one, since its Sunday hasn't begun in UTC. `rulings.give_walkover` claims the exact day.
  today = time.date(tx.now).day_number()
  are_due = after.fixtures.all_changes(before.fixtures, (_, was, now) => {
    fixture = now else return true
    new_walkover(was, now) is none or today - fixture.week.day_number() >= 6
  })

  tx.guard_rule("a walkover waits until the week is over", are_due)
}

// Returns the winner, if this change gives a walkover.
fn new_walkover(was: Fixture?, now: Fixture?) -> Text? {
  winner = try now?.ruling?.walkover_to
  if was?.ruling?.walkover_to == winner { none } else { winner }
}

// A captain can make or drop a proposal, or take up the other club's.
fn is_captains_move(before: State, user_id: Str, was: Fixture?, now: Fixture?) -> Bool {
  (some(earlier), some(fixture)) = (was, now) else return false
  club_id = before.places.get(user_id)?.club_id else return false
  is_agreed = earlier.proposal is some(it) and it.club_id != club_id and it.week == fixture.week
  before.has_post(user_id, club_id, :captain)
    and (club_id == earlier.first or club_id == earlier.second)
    and fixture == Fixture { ..earlier, week: fixture.week, proposal: fixture.proposal }
    and (fixture.week == earlier.week or is_agreed)
    and (fixture.proposal is none or fixture.proposal?.club_id == club_id)
}

// What a witness has signed for stays as it was.
fn keeps_terms(after: State, id: Str, was: Fixture?, now: Fixture?) -> Bool {
  earlier = was else return true
  is_unsigned = not after.is_signed(id, earlier.first) and not after.is_signed(id, earlier.second)
  fixture = now else return is_unsigned
  (fixture.season_id, fixture.first, fixture.second, fixture.round)
      == (earlier.season_id, earlier.first, earlier.second, earlier.round)
    and (is_unsigned or fixture.week == earlier.week)
}
