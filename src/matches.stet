// What everyone can see of the matches.
import time { Date }
import server/backend { Now, ServerZone }
import ../share/rounds { Round }
import ../share/weeks
import ./calendar
import ./clubs
import ./clubs { Badge }
import ./seasons
import ./state { Fixture, State }

pub type Stage = upcoming | shooting | overdue

pub data Side { club: Badge }

pub data Match { key id: Text, week: Date, round: Round, stage: Stage, first: Side, second: Side }

pub fn summary(db: State, id: Str, fixture: Fixture, today: Date) -> Match {
  Match {
    id,
    week: fixture.week,
    round: fixture.round,
    stage: stage(fixture, today),
    first: Side { club: clubs.badge(db, fixture.first) },
    second: Side { club: clubs.badge(db, fixture.second) },
  }
}

fn stage(fixture: Fixture, today: Date) -> Stage {
  if weeks.has_ended(fixture.week, today) { return :overdue }
  if weeks.has_begun(fixture.week, today) { :shooting } else { :upcoming }
}

// Gives a season's matches, earliest first.
export query list(db: State, now: Now, zone: ServerZone, season: Text?) -> List<Match> by anyone {
  today = calendar.today(now, zone)
  season_id = seasons.chosen(db, season, today) else return []
  seasons.fixtures_of(db, season_id).map(((id, fixture)) => summary(db, id, fixture, today))
}
