// The lists of matches, which everyone can see.
part match_page

import time { Date }
import server/backend { Now, ServerZone, User }
import ../share/rounds { Round }
import ../share/weeks
import ./access
import ./calendar
import ./clubs
import ./clubs { Badge }
import ./duels { Comparison }
import ./fixtures
import ./moving
import ./results
import ./rulings
import ./seasons
import ./sheets
import ./sheets { Signed }
import ./standings { Outing }
import ./state { Fixture, State }

pub type Stage = upcoming | shooting | overdue | played | walkover | called_off

// `points` are duel points, which are none until both sheets are signed.
pub data Side { club: Badge, is_signed: Bool, points: Int?, has_won: Bool }

pub data Match { key id: Text, week: Date, round: Round, stage: Stage, first: Side, second: Side }

pub fn summary(db: State, id: Str, fixture: Fixture, today: Date) -> Match {
  // Each club is shown with its own points, and only the one with more has won.
  claim if succeeds {
    spec compared = results.result_of(db, id)
    result.first.club.id == fixture.first
      and result.second.club.id == fixture.second
      and result.first.points == compared?.first_points
      and result.second.points == compared?.second_points
      and (result.stage is :played) == (compared is not none)
  }

  claim if succeeds and fixture.ruling is none and results.result_of(db, id) is some(it) {
    result.first.has_won == (it.first_points > it.second_points)
      and result.second.has_won == (it.second_points > it.first_points)
  }

  compared = results.of_match(db, id)
  outings = results.outings_in(db, id, fixture)
  Match {
    id,
    week: fixture.week,
    round: fixture.round,
    stage: if compared is none { stage_before_result(fixture, today) } else { :played },
    first: side(db, id, fixture.first, compared?.first_points, outings),
    second: side(db, id, fixture.second, compared?.second_points, outings),
  }
}

fn side(db: State, id: Str, club_id: Str, points: Int?, outings: [Outing]) -> Side {
  Side {
    club: clubs.badge(db, club_id),
    is_signed: db.is_signed(id, club_id),
    points,
    has_won: outings.any(it => it.club_id == club_id and it.finish is :won),
  }
}

fn stage_before_result(fixture: Fixture, today: Date) -> Stage {
  if fixture.ruling is some(ruling) {
    return if ruling.walkover_to is none { :called_off } else { :walkover }
  }

  if weeks.has_ended(fixture.week, today) { return :overdue }
  if weeks.has_begun(fixture.week, today) { :shooting } else { :upcoming }
}

// Gives a season's matches, earliest first.
export query list(db: State, now: Now, zone: ServerZone, season: Text?) -> List<Match> by anyone {
  today = calendar.today(now, zone)
  season_id = seasons.chosen(db, season, today) else return []
  seasons.fixtures_of(db, season_id).map(((id, fixture)) => summary(db, id, fixture, today))
}

// `matches` are one club's, earliest first.
pub data ClubSeason { key id: Text, name: Text, matches: List<Match> }

// Gives the club's current seasons, each with all of its matches there.
export query of_club(
  db: State,
  now: Now,
  zone: ServerZone,
  club_id: Text,
) -> List<ClubSeason> by anyone {
  // No match that the club has yet to finish is left out.
  claim if succeeds {
    every id: Text {
      if db.fixtures.row(id) is some(it)
          and (it.first == club_id or it.second == club_id)
          and db.seasons.row(it.season_id) is not none
          and it.ruling is none
          and not access.has_opened(db, id) {
        any season in result {
          season.id == it.season_id and (any shown in season.matches { shown.id == id })
        }
      }
    }
  }

  (current, today) = (seasons.current_for_club(db, club_id), calendar.today(now, zone))
  seasons.in_picker_order(db)
    .filter(season => current.has(season.id))
    .map(season => club_season(db, season, club_id, today))
}

fn club_season(db: State, season: seasons.Season, club_id: Str, today: Date) -> ClubSeason {
  claim if succeeds {
    result.id == season.id and every id: Text {
      if db.fixtures.row(id) is some(it) and it.has_club(club_id) and it.season_id == season.id {
        any shown in result.matches { shown.id == id }
      }
    }
  }

  own = seasons.fixtures_of(db, season.id).filter(((_, it)) => it.has_club(club_id))
  matches = own.map(((id, it)) => summary(db, id, it, today))
  ClubSeason { id: season.id, name: season.name, matches }
}
