// The seasons are added in this order.
type Added = first | second | third

type Week = Int where 0 <= it <= 8
data Booked { season: Added, week: Week }

fn monday_of(week: Int) -> Date {
  Date { year: 2027, month: 3, day: 1 }.plus_days(7 * week) else never
}

fn saved(matches: [Booked]) -> State {
  var db = state.empty_state()
  for it in Added.all { db.seasons.put("{Int(it)}", state.Season { name: it.name }) }
  for i, it in matches.sorted_by(it => Int(it.season)) {
    (season_id, week) = ("{Int(it.season)}", monday_of(it.week))
    db.fixtures.put(i.zero_pad(4), Fixture {
      season_id,
      first: "a{i}",
      second: "b{i}",
      round: :bray,
      week,
    })
  }

  db
}

test "week by week, a season takes the front page when it begins, and at no other time" (
  matches: List<Booked>,
) {
  db = saved(matches)
  var begun = Set<Added>(), shown = Added.third
  for week in 0..=8 {
    // Of two that begin together, it's the one that was added first.
    for season in reverse Added.all {
      if begun.has(season) or not matches.has(Booked { season, week }) { continue }
      begun.add(season)
      shown = season
    }

    expect chosen(db, none, monday_of(week)) == "{Int(shown)}"
  }
}
