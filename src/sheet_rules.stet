// What the rules in rules.stet ask of a sheet.
part of state

// The claim lets the proofs of the rules follow a sheet into its table.
pub fn seal(club_id: Str, sheet: Sheet) -> Private<Sheet> {
  claim look_inside(result, club_id) is some(inside) and identical(inside, sheet)

  Private(club_id, sheet)
}

// This is for `State.rules` and for claims. A claim in main.stet keeps other code from calling it.
pub fn look_inside(stored: Private<Sheet>?, club_id: Str) -> Sheet? {
  (try stored).read(private_rows.read_as(club_id))
}

// A sheet belongs to its club, and remembers every captain who has had a hand in it.
fn is_captains_edit(before: State, user_id: Str, club_id: Str, was: Sheet?, now: Sheet?) -> Bool {
  sheet = now else return false
  before.has_post(user_id, club_id, :captain)
    and sheet.authors.has(user_id)
    and (was is not some(earlier) or earlier.authors.all(id => sheet.authors.has(id)))
}

// A witness can change nothing on a sheet but whose hands it's in.
fn is_sent_back(before: State, user_id: Str, club_id: Str, was: Sheet?, now: Sheet?) -> Bool {
  (some(earlier), some(sheet)) = (was, now) else return false
  before.has_post(user_id, club_id, :witness)
    and sheet.step is :sent_back(_)
    and sheet == Sheet { ..earlier, step: sheet.step }
}

fn can_witness(before: State, user_id: Str, match_id: Str, club_id: Str) -> Bool {
  fixture = before.fixtures.get(match_id) else return false
  sheet = look_inside(before.sheets.get((match_id, club_id)), club_id) else return false
  before.has_post(user_id, club_id, :witness)
    and fixture.has_club(club_id)
    and fixture.ruling is none
    and sheet.step is :with_witness
    and not sheet.authors.has(user_id)
    and weeks.has(fixture.week, sheet.shot_on)
    and not sheet.cards.is_empty()
    and sheet.cards.all(card => card.score <= fixture.round.max_score)
}
