// What the secretary can do about a match that isn't finished. Each of these is posted in public,
// and none depends on what's in a sealed sheet.
import calls { Seen }
import time { Date }
import server/backend { ServerZone, Staff, Tx }
import ../share/weeks
import ./calendar
import ./clubs
import ./fixtures
import ./fixtures { Terms }
import ./notices
import ./seasons
import ./state { Fixture, Reason, Ruling, State }

// Returns the club that could be given a walkover. It's the only one to have signed, once the week
// is over.
pub fn walkover_claimant(db: State, id: Str, fixture: Fixture, today: Date) -> Text? {
  if not weeks.has_ended(fixture.week, today) { return none }
  match (db.is_signed(id, fixture.first), db.is_signed(id, fixture.second)) {
    (true, false) => fixture.first
    (false, true) => fixture.second
    else => none
  }
}

export mutation give_walkover(
  _: Staff,
  edit db: State,
  edit tx: Tx,
  zone: ServerZone,
  seen: Seen<Terms>,
  reason: Reason,
) {
  // The week is over in the league's time zone. The rules about saved data say who can win.
  claim if succeeds {
    db.fixtures.row(seen.value.id) is some(it)
      and zone.to_local(old tx.now).date.day_number() - it.week.day_number() >= 7
  }

  fixture = unfinished_match(db, seen)
  fixtures.check_not_ruled_on(fixture)
  winner = walkover_claimant(db, seen.value.id, fixture, calendar.today(tx.now, zone))
    else fail calls.invalid("A walkover goes to a club that has signed, once the week is over.")
  ruling = Ruling { walkover_to: winner, reason }
  db.fixtures.put(seen.value.id, Fixture { ..fixture, proposal: none, ruling })
  announce(edit db, tx, fixture, "was awarded to {clubs.badge(db, winner).name}: {reason}")
}

export mutation call_off(_: Staff, edit db: State, edit tx: Tx, seen: Seen<Terms>, reason: Reason) {
  fixture = unfinished_match(db, seen)
  fixtures.check_not_ruled_on(fixture)
  ruling = Ruling { walkover_to: none, reason }
  db.fixtures.put(seen.value.id, Fixture { ..fixture, proposal: none, ruling })
  announce(edit db, tx, fixture, "was called off: {reason}")
}

// Takes a ruling back, so that the clubs can finish the match.
export mutation reopen(_: Staff, edit db: State, edit tx: Tx, seen: Seen<Terms>) {
  fixture = unfinished_match(db, seen)
  if fixture.ruling is none { fail calls.invalid("There's no ruling to take back.") }
  fixtures.check_clubs_are_free(db, seen.value.id, fixture)
  db.fixtures.put(seen.value.id, Fixture { ..fixture, ruling: none })
  announce(edit db, tx, fixture, "was reopened.")
}

// This is for a match that was set by mistake. Any unsigned sheets go with it, unread.
export mutation remove(_: Staff, edit db: State, edit tx: Tx, seen: Seen<Terms>) {
  (id, fixture) = (seen.value.id, fixtures.as_seen(db, seen))
  remove_unsigned(edit db, id)
  announce(edit db, tx, fixture, "was removed from {calendar.describe(fixture.week)}.")
}

// This undoes a mistaken draw. `seen` has the ids of the season's upcoming matches, earliest first.
export mutation clear_upcoming(
  _: Staff,
  edit db: State,
  edit tx: Tx,
  zone: ServerZone,
  season_id: Text,
  seen: Seen<List<Text>>,
) {
  (season, today) = (seasons.name_of(db, season_id), calendar.today(tx.now, zone))
  ids = seasons.fixtures_of(db, season_id)
    .filter(((_, fixture)) => fixture.ruling is none and not weeks.has_begun(fixture.week, today))
    .map(((id, _)) => copy id)
  seen.check_unchanged(ids)
  if ids.is_empty() { return }
  spec at_first = db
  for id in ids {
    // A sheet only goes with its match.
    invariant every key: (Text, Text) {
      identical(db.sheet_row(key), at_first.sheet_row(key))
        or (db.sheet_row(key) is none and db.fixtures.row(key.0) is none)
    }

    remove_unsigned(edit db, id)
  }

  notices.post(
    edit db,
    tx,
    "{season} was cleared of {ids.size.with_noun("upcoming match", "upcoming matches")}.",
  )
}

fn remove_unsigned(edit db: State, id: Str) {
  fixture = fixtures.find(db, id)
  if db.has_any_signature(id, fixture) {
    fail calls.invalid("A sheet has been signed, so this match can't be removed.")
  }

  db.fixtures.remove(id)
  db.moves.remove(id)
  db.remove_sheet(id, fixture.first)
  db.remove_sheet(id, fixture.second)
}

fn unfinished_match(db: State, seen: Seen<Terms>) -> Fixture {
  (id, fixture) = (seen.value.id, fixtures.as_seen(db, seen))
  if db.is_signed_by_both(id, fixture) {
    fail calls.invalid("Both sheets are signed, so the result stands.")
  }

  fixture
}

fn announce(edit db: State, tx: Tx, fixture: Fixture, what: Str) {
  title = fixtures.title(db, fixture)
  notices.post(edit db, tx, "{title} {what}")
}
