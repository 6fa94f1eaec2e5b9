// The secretary sets who meets whom, and when.
import calls
import time { Date }
import server/backend { Now, ServerZone, Staff, Tx }
import ../share/rounds { Round }
import ./calendar
import ./clubs
import ./seasons
import ./state { Fixture, State }

// `day` is any day of the match's week.
export mutation add(
  _: Staff,
  edit db: State,
  edit tx: Tx,
  now: Now,
  zone: ServerZone,
  season_id: Text,
  first: Text,
  second: Text,
  round: Round,
  day: Date,
) -> Text {
  seasons.check_exists(db, season_id)
  if first == second {
    fail calls.invalid("Choose two different clubs.", field: "second")
  }

  week = calendar.week_to_come(day, calendar.today(now, zone))
  insert(edit db, edit tx, Fixture { season_id, first, second, round, week })
}

fn insert(edit db: State, edit tx: Tx, fixture: Fixture) -> Text {
  id = tx.new_id()
  check_clubs_are_free(db, id, fixture)
  db.fixtures.insert(id, fixture)
  id
}

// A club that shot once for two matches would have its second sheet given away by the first result.
pub fn check_clubs_are_free(db: State, id: Str, fixture: Fixture) {
  for club_id in [fixture.first[..], fixture.second[..]] {
    name = clubs.badge(db, club_id).name
    if db.fixtures.find(it => it.booking, (club_id, fixture.week)) is some((other, _))
        and other != id {
      fail calls.invalid("{name} already has a match in {calendar.describe(fixture.week)}.")
    }
  }
}
