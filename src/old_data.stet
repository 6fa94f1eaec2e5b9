// What the two upgrades, old_squads.stet and old_moves.stet, can work out from the data that an
// earlier build saved.
import time { Date }
import ./state { Fixture, Notice, State }

// ## From its notices
//
// These look for the words that those builds posted, which can't change. So don't reword them to
// follow today's notices, or share any code with those, such as `calendar.describe`.

pub fn moves_on(board: [Notice]) -> List<Notice> {
  board.filter(it => it.text.contains(" was moved "))
}

pub fn renamings_on(board: [Notice]) -> List<Notice> {
  board.filter(it => it.text.contains(" is now called "))
}

// `first` and `second` are the clubs' names.
pub fn is_move_of(move: Notice, first: Str, second: Str) -> Bool {
  move.text.starts_with("{first} v {second} was moved ")
}

pub fn is_move_to(move: Notice, week: Date) -> Bool {
  month = time.month_names[week.month - 1]
  move.text.ends_with(" to the week of {month} {week.day}, {week.year}.")
}

// Returns each name that a notice may have called this club by.
pub fn names_of(db: State, club_id: Str, renamings: [Notice]) -> List<Text> {
  club = db.clubs.get(club_id) else panic("no club is removed")
  var names: List<Text> = [club.name]
  for notice in reverse renamings {
    earlier =
      names.filter_map(it => notice.text.strip_suffix(" is now called {it}.").map(was => Text(was)))
    for name in earlier {
      if not names.has(name) { names.push(name) }
    }
  }

  names
}

// ## From its ids

// No sheet was saved any earlier with a day in this match's week.
pub fn earliest_save_in_week(id: Str, fixture: Fixture) -> Moment {
  // The league's time zone may have been another, but none is a day ahead of UTC.
  max(made_at(id), Moment.epoch() + 24h * (fixture.week.day_number() - 1))
}

// An id begins with the time, in microseconds.
pub fn made_at(id: Str) -> Moment {
  micros = id.first_bytes(14).parse_digits(16) else panic("every id came from tx.new_id")
  Moment.epoch() + Duration.from_ms(micros / 1000)
}
