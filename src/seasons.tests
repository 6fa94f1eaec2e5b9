import ./state { Ruling, Signature }

// The seasons are added in this order.
type Added = first | second | third

type Week = Int where 0 <= it <= 8
type Ending = unsigned | first_signed | second_signed | played | walkover | called_off
data Booked { season: Added, week: Week, ending: Ending = :unsigned }

fn monday_of(week: Int) -> Date {
  Date { year: 2027, month: 3, day: 1 }.plus_days(7 * week) else never
}

fn saved(matches: [Booked]) -> State {
  var db = state.empty_state()
  for it in Added.all { db.seasons.put("{Int(it)}", state.Season { name: it.name }) }
  for i, it in matches.sorted_by(it => Int(it.season)) {
    (season_id, week) = ("{Int(it.season)}", monday_of(it.week))
    (id, first, second) = (i.zero_pad(4), "a{i}", "b{i}")
    ruling: Ruling? = match it.ending {
      :walkover => Ruling { walkover_to: first, reason: "Late" }
      :called_off => Ruling { walkover_to: none, reason: "Storm" }
      else => none
    }

    db.fixtures.put(id, Fixture { season_id, first, second, round: :bray, week, ruling })
    signature = Signature { witness_id: "", witness: "", at: Moment.epoch() }
    if it.ending is :first_signed | :played | :walkover { db.add_signature(id, first, signature) }
    if it.ending is :second_signed | :played { db.add_signature(id, second, signature) }
  }

  db
}

test "while none is finished, a season takes the front page when it begins, and at no other time" (
  drawn: List<Booked>,
) {
  matches = drawn.map(it => Booked { ..it, ending: :unsigned })
  db = saved(matches)
  var begun = Set<Added>(), shown = Added.third
  for week in 0..=8 {
    // Of two that begin together, it's the one that was added first.
    for season in reverse Added.all {
      if begun.has(season) or not matches.has(Booked { season, week }) { continue }
      begun.add(season)
      shown = season
    }

    expect chosen(db, none, monday_of(week)) == "{Int(shown)}"
  }
}

// This is written from NOTES.md. It goes back through the weeks until one fits.
fn modeled(matches: [Booked], today: Int) -> Added {
  begun = Added.all.filter(season => matches.any(it => it.season == season and it.week <= today))
  for week in reverse 0..=today {
    for season in begun {
      own = matches.filter(it => it.season == season)
      is_running = own.any(it => it.ending is :unsigned | :first_signed | :second_signed)
      if is_running and own.all(it => it.week >= week) { return season }
    }
  }

  for week in reverse 0..=8 {
    for season in begun {
      if matches.any(it => it.season == season and it.week == week) { return season }
    }
  }

  :third
}

test "however the matches end, the front page has the season that a plain model gives" (
  matches: List<Booked>,
) {
  // Few drawn seasons are wholly finished, so this also tries them without their unfinished
  // matches.
  for booked in [
    copy matches,
    matches.filter(it => it.ending is :played | :walkover | :called_off),
  ] {
    db = saved(booked)
    for week in 0..=8 {
      expect chosen(db, none, monday_of(week)) == "{Int(modeled(booked, week))}"
    }
  }
}
