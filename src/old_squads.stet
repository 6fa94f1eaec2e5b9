// Before there were squad lists, nothing recorded whether an archer was added on a sheet. So the
// first start holds back each one who could have been, for a match that hasn't opened. It goes by
// when they were added. If it looked at the sheets, the lists would show who isn't on one.
import server/rules
import ./old_data
import ./state { Fixture, State, database }

// This is saved, so that moving or removing a match later can't change who is held back.
pub fn hold_back_once() {
  if database.state().has_held_old_archers { return }
  database.change(rules.no_caller(), (db, _tx) => {
    if db.has_held_old_archers { return }
    for (club_id, id, match_ids) in holds_needed(db) { db.hold_back(club_id, id, match_ids) }
    db.has_held_old_archers = true
  })
}

// Returns each one's club and id, and the matches that they wait for.
pub fn holds_needed(db: State) -> List<(Text, Text, List<Text>)> {
  unopened = db.fixtures.all().to_list().filter(((id, it)) => not db.is_signed_by_both(id, it))
  moves = old_data.moves_on(db.notices.all().values())
  var needed = List<(Text, Text, List<Text>)>()
  for club_id in db.clubs.all().keys() {
    starts = unopened
      .filter(((_, it)) => it.has_club(club_id))
      .map(((id, it)) => (copy id, earliest_save(id, it, moves)))
    for (id, _) in db.read_squad(club_id) {
      match_ids = starts.filter(it => it.1 <= old_data.made_at(id)).map(it => copy it.0)
      if not match_ids.is_empty() { needed.push((club_id, id, match_ids)) }
    }
  }

  needed
}

// No sheet was saved for this match any earlier.
fn earliest_save(id: Str, fixture: Fixture, moves: [state.Notice]) -> Moment {
  // Only the notice board shows that a match has moved, and it doesn't say from which week.
  if moves.any(it => old_data.is_move_to(it, fixture.week)) { return old_data.made_at(id) }
  old_data.earliest_save_in_week(id, fixture)
}
