// Before there were squad lists, nothing recorded whether an archer was added on a sheet. So the
// first start holds back each one who could have been, for a match that hasn't opened. It goes by
// when they were added. If it looked at the sheets, the lists would show who isn't on one.
import time
import server/rules
import ./calendar
import ./state { Fixture, State, database }

// This is saved, so that moving or removing a match later can't change who is held back.
pub fn hold_back_once() {
  if database.state().has_held_old_archers { return }
  database.change(rules.no_caller(), (db, _tx) => {
    if db.has_held_old_archers { return }
    for (club_id, id, match_ids) in holds_needed(db) { db.hold_back(club_id, id, match_ids) }
    db.has_held_old_archers = true
  })
}

// Returns each one's club and id, and the matches that they wait for.
pub fn holds_needed(db: State) -> List<(Text, Text, List<Text>)> {
  unopened = db.fixtures.all().to_list().filter(((id, it)) => not db.is_signed_by_both(id, it))
  moves = db.notices.all().values().filter(it => it.text.contains(" was moved "))
  var needed = List<(Text, Text, List<Text>)>()
  for club_id in db.clubs.all().keys() {
    starts = unopened
      .filter(((_, it)) => it.has_club(club_id))
      .map(((id, it)) => (copy id, earliest_save(id, it, moves)))
    for (id, _) in db.read_squad(club_id) {
      match_ids = starts.filter(it => it.1 <= made_at(id)).map(it => copy it.0)
      if not match_ids.is_empty() { needed.push((club_id, id, match_ids)) }
    }
  }

  needed
}

// No sheet was saved for this match any earlier.
fn earliest_save(id: Str, fixture: Fixture, moves: [state.Notice]) -> Moment {
  // Only the notice board shows that a match has moved, and it doesn't say from which week.
  if moves.any(it => is_move_to(it, fixture.week)) { return made_at(id) }
  earliest_save_in_week(id, fixture)
}

pub fn is_move_to(move: state.Notice, week: time.Date) -> Bool {
  move.text.ends_with(" to {calendar.describe(week)}.")
}

// No sheet was saved any earlier with a day in this match's week.
pub fn earliest_save_in_week(id: Str, fixture: Fixture) -> Moment {
  // The league's time zone may have been another, but none is a day ahead of UTC.
  max(made_at(id), Moment.epoch() + 24h * (fixture.week.day_number() - 1))
}

// An id begins with the time, in microseconds.
fn made_at(id: Str) -> Moment {
  micros = id.first_bytes(14).parse_digits(16) else panic("every id came from tx.new_id")
  Moment.epoch() + Duration.from_ms(micros / 1000)
}
