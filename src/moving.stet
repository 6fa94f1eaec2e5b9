// Moving a match to another week. The two captains can agree one, or the secretary can set it.
import calls { Seen }
import time { Date }
import server/backend { ServerZone, Staff, Tx, User }
import ./access
import ./alerts
import ./calendar
import ./fixtures
import ./fixtures { Terms }
import ./notices
import ./state { Fixture, Proposal, State }

// This replaces any earlier proposal, so a captain can answer one with another.
export mutation propose(
  user: User,
  edit db: State,
  edit tx: Tx,
  zone: ServerZone,
  seen: Seen<Terms>,
  day: Date,
) {
  (club_id, fixture) = captains_match(db, user, seen)
  week = new_week(db, seen.value.id, fixture, day, calendar.today(tx.now, zone))
  db.fixtures.put(seen.value.id, Fixture { ..fixture, proposal: Proposal { club_id, week } })
  alerts.tell(db, edit tx, fixture.rival_of(club_id), :captain, seen.value.id, :proposed)
}

export mutation accept(
  user: User,
  edit db: State,
  edit tx: Tx,
  zone: ServerZone,
  seen: Seen<Terms>,
) {
  (club_id, fixture) = captains_match(db, user, seen)
  proposal = fixture.proposal else fail calls.invalid("No other week has been proposed.")
  if proposal.club_id == club_id {
    fail calls.forbidden("The other club's captain has to agree to that.")
  }

  _ = new_week(db, seen.value.id, fixture, proposal.week, calendar.today(tx.now, zone))
  move(edit db, edit tx, seen.value.id, fixture, proposal.week, "by agreement")
}

// One captain withdraws a proposal, or the other declines it.
export mutation drop_proposal(user: User, edit db: State, seen: Seen<Terms>) {
  (_, fixture) = captains_match(db, user, seen)
  db.fixtures.put(seen.value.id, Fixture { ..fixture, proposal: none })
}

export mutation set_week(
  _: Staff,
  edit db: State,
  edit tx: Tx,
  zone: ServerZone,
  seen: Seen<Terms>,
  day: Date,
) {
  fixture = movable_match(db, seen)
  week = new_week(db, seen.value.id, fixture, day, calendar.today(tx.now, zone))
  move(edit db, edit tx, seen.value.id, fixture, week, "by the secretary")
}

pub fn can_move(db: State, id: Str, fixture: Fixture) -> Bool {
  fixture.ruling is none and not db.has_any_signature(id, fixture)
}

// Returns the captain's club too.
fn captains_match(db: State, user: User, seen: Seen<Terms>) -> (Text, Fixture) {
  club_id = access.viewer(db, user).captained_side(fixtures.find(db, seen.value.id))
    else fail calls.forbidden("Only the two clubs' captains can agree another week.")
  (club_id, movable_match(db, seen))
}

fn movable_match(db: State, seen: Seen<Terms>) -> Fixture {
  fixture = fixtures.as_seen(db, seen)
  fixtures.check_not_ruled_on(fixture)
  if not can_move(db, seen.value.id, fixture) {
    fail calls.invalid("A sheet has been signed, so the week can't change now.")
  }

  fixture
}

// Returns the week that has `day` in it, if the match can be moved there.
fn new_week(db: State, id: Str, fixture: Fixture, day: Date, today: Date) -> Date {
  week = calendar.week_to_come(day, today)
  if week == fixture.week {
    fail calls.invalid("That's the week it's in already.", field: "day")
  }

  fixtures.check_clubs_are_free(db, id, Fixture { ..fixture, week })
  week
}

fn move(edit db: State, edit tx: Tx, id: Str, fixture: Fixture, week: Date, how: Str) {
  db.fixtures.put(id, Fixture { ..fixture, week, proposal: none })
  db.moves.put(id, db.moves_of(id) + 1)
  title = fixtures.title(db, fixture)
  notices.post(edit db, tx, "{title} was moved {how} to {calendar.describe(week)}.")
  alerts.tell_both_captains(db, edit tx, id, fixture, :moved)
}
