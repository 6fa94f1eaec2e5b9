// What the rules in rules.stet ask of a match.
part of state

// A captain can make or drop a proposal, or take up the other club's.
fn is_captains_move(before: State, user_id: Str, was: Fixture?, now: Fixture?) -> Bool {
  (some(earlier), some(fixture)) = (was, now) else return false
  club_id = before.places.get(user_id)?.club_id else return false
  is_agreed = earlier.proposal is some(it) and it.club_id != club_id and it.week == fixture.week
  before.has_post(user_id, club_id, :captain)
    and earlier.has_club(club_id)
    and fixture == Fixture { ..earlier, week: fixture.week, proposal: fixture.proposal }
    and (fixture.week == earlier.week or is_agreed)
    and (fixture.proposal is none or fixture.proposal?.club_id == club_id)
}

// What a witness has signed for stays as it was.
fn keeps_terms(after: State, id: Str, was: Fixture?, now: Fixture?) -> Bool {
  earlier = was else return true
  is_unsigned = not after.is_signed(id, earlier.first) and not after.is_signed(id, earlier.second)
  fixture = now else return is_unsigned
  (fixture.season_id, fixture.first, fixture.second, fixture.round)
      == (earlier.season_id, earlier.first, earlier.second, earlier.round)
    and (is_unsigned or fixture.week == earlier.week)
}
