// The secretary sets who meets whom, and when.
import calls { Seen }
import time { Date }
import server/backend { Now, ServerZone, Staff, Tx }
import ../share/rounds { Round }
import ./calendar
import ./clubs
import ./notices
import ./round_robin
import ./seasons
import ./state { Fixture, Proposal, Ruling, State }

pub fn find(db: State, id: Str) -> Fixture {
  db.fixtures.get(id) else fail calls.not_found("There's no such match. It may have been removed.")
}

// All that a decision about a match depends on. It's refused if any of this has changed meanwhile.
pub data Terms { key id: Text, week: Date, proposal: Proposal?, ruling: Ruling?, signed_count: Int }

pub fn terms(db: State, id: Str, fixture: Fixture) -> Terms {
  Fixture { week, proposal, ruling, .. } = fixture
  Terms { id, week, proposal, ruling, signed_count: db.signatures.count_under(id) }
}

pub fn as_seen(db: State, seen: Seen<Terms>) -> Fixture {
  fixture = find(db, seen.value.id)
  seen.check_unchanged(terms(db, seen.value.id, fixture))
  fixture
}

pub fn check_not_ruled_on(fixture: Fixture) {
  if fixture.ruling is not none {
    fail calls.invalid("The secretary has ruled on this match, so it's closed.")
  }
}

pub fn title(db: State, fixture: Fixture) -> Text {
  "{clubs.badge(db, fixture.first).name} v {clubs.badge(db, fixture.second).name}"
}

// `day` is any day of the match's week.
export mutation add(
  _: Staff,
  edit db: State,
  edit tx: Tx,
  now: Now,
  zone: ServerZone,
  season_id: Text,
  first: Text,
  second: Text,
  round: Round,
  day: Date,
) -> Text {
  _ = seasons.name_of(db, season_id)
  if first == second {
    fail calls.invalid("Choose two different clubs.", field: "second")
  }

  week = calendar.week_to_come(day, calendar.today(now, zone))
  insert(edit db, edit tx, Fixture { season_id, first, second, round, week })
}

pub type WeeksApart = Int where 1 <= it <= 4, "Choose from 1 to 4 weeks."

// Adds a match between every two of the clubs. If any of them can't be set, none is.
export mutation draw(
  _: Staff,
  edit db: State,
  edit tx: Tx,
  now: Now,
  zone: ServerZone,
  season_id: Text,
  club_ids: List<Text>,
  round: Round,
  day: Date,
  weeks_apart: WeeksApart,
) {
  season = seasons.name_of(db, season_id)
  entrants = db.clubs.all().keys().filter(id => club_ids.has(id))
  if entrants.size < 2 {
    fail calls.invalid("Choose at least two clubs.", field: "club_ids")
  }

  today = calendar.today(now, zone)
  opening = calendar.week_to_come(day, today)
  spec at_first = db
  for number, pairs in round_robin.draw(entrants.size) {
    invariant keeps_matches(db, at_first)

    monday = opening.plus_days(7 * weeks_apart * number) else fail calls.invalid("That's too long.")
    week = calendar.week_to_come(monday, today)
    for (a, b) in pairs {
      invariant keeps_matches(db, at_first)

      fixture = Fixture { season_id, first: entrants[a], second: entrants[b], round, week }
      _ = insert(edit db, edit tx, fixture)
    }
  }

  start = calendar.describe(opening)
  notices.post(edit db, tx, "{season} was drawn for {entrants.size} clubs, from {start}.")
}

spec fn keeps_matches(db: State, was: State) -> Bool {
  every id: Text {
    was.fixtures.row(id) is none or db.fixtures.row(id) == was.fixtures.row(id)
  }
}

fn insert(edit db: State, edit tx: Tx, fixture: Fixture) -> Text {
  id = tx.new_id()
  check_clubs_are_free(db, id, fixture)
  db.fixtures.insert(id, fixture)
  id
}

// A club that shot once for two matches would have its second sheet given away by the first result.
pub fn check_clubs_are_free(db: State, id: Str, fixture: Fixture) {
  for club_id in [fixture.first[..], fixture.second[..]] {
    name = clubs.badge(db, club_id).name
    if db.fixtures.find(it => it.booking, (club_id, fixture.week)) is some((other, _))
        and other != id {
      fail calls.invalid("{name} already has a match in {calendar.describe(fixture.week)}.")
    }
  }
}
