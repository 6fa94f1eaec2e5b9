// What everyone can see of the matches.
import time { Date }
import server/backend { Now, ServerZone, User }
import ../share/rounds { Round }
import ../share/weeks
import ./access
import ./calendar
import ./clubs
import ./clubs { Badge }
import ./duels
import ./duels { Comparison }
import ./fixtures
import ./moving
import ./seasons
import ./sheets
import ./sheets { Signed }
import ./state { Fixture, State }

pub type Stage = upcoming | shooting | overdue | played

// `points` are duel points, which are none until both sheets are signed.
pub data Side { club: Badge, is_signed: Bool, points: Int? }

pub data Match { key id: Text, week: Date, round: Round, stage: Stage, first: Side, second: Side }

// Returns none until both sheets are signed.
pub fn comparison(db: State, id: Str) -> Comparison? {
  (first, second) = try access.opened_sheets(db, id)
  duels.compare(first.cards, second.cards)
}

pub fn summary(db: State, id: Str, fixture: Fixture, today: Date) -> Match {
  compared = comparison(db, id)
  Match {
    id,
    week: fixture.week,
    round: fixture.round,
    stage: if compared is none { stage_before_result(fixture, today) } else { :played },
    first: side(db, id, fixture.first, compared?.first_points),
    second: side(db, id, fixture.second, compared?.second_points),
  }
}

fn side(db: State, id: Str, club_id: Str, points: Int?) -> Side {
  Side { club: clubs.badge(db, club_id), is_signed: db.is_signed(id, club_id), points }
}

fn stage_before_result(fixture: Fixture, today: Date) -> Stage {
  if weeks.has_ended(fixture.week, today) { return :overdue }
  if weeks.has_begun(fixture.week, today) { :shooting } else { :upcoming }
}

// Gives a season's matches, earliest first.
export query list(db: State, now: Now, zone: ServerZone, season: Text?) -> List<Match> by anyone {
  today = calendar.today(now, zone)
  season_id = seasons.chosen(db, season, today) else return []
  seasons.fixtures_of(db, season_id).map(((id, fixture)) => summary(db, id, fixture, today))
}

// What a sheet says besides its scores.
pub data Footnote { shot_on: Date, remarks: Text, signed: Signed? }

pub data Opened { comparison: Comparison, first: Footnote, second: Footnote }

// `my_club` is the viewer's, if it's one of the two.
pub data MatchPage {
  summary: Match,
  season: seasons.Season,
  opened: Opened?,
  terms: fixtures.Terms,
  can_move: Bool,
  my_club: Text?,
  is_captain: Bool,
  may_oversee: Bool,
}

export query one(
  user: User?,
  db: State,
  now: Now,
  zone: ServerZone,
  id: Text,
) -> MatchPage by anyone {
  (viewer, fixture) = (access.viewer(db, user), fixtures.find(db, id))
  MatchPage {
    summary: summary(db, id, fixture, calendar.today(now, zone)),
    season: seasons.Season { id: fixture.season_id, name: seasons.name_of(db, fixture.season_id) },
    opened: opened(db, id, fixture),
    terms: fixtures.terms(db, id, fixture),
    can_move: moving.can_move(db, id, fixture),
    my_club: viewer.side_in(fixture),
    is_captain: viewer.captained_side(fixture) is not none,
    may_oversee: viewer.is_secretary,
  }
}

fn opened(db: State, id: Str, fixture: Fixture) -> Opened? {
  (first, second) = try access.opened_sheets(db, id)
  Opened {
    comparison: duels.compare(first.cards, second.cards),
    first: footnote(first, sheets.signed(db, id, fixture.first)),
    second: footnote(second, sheets.signed(db, id, fixture.second)),
  }
}

fn footnote(sheet: state.Sheet, signed: Signed?) -> Footnote {
  Footnote { shot_on: sheet.shot_on, remarks: sheet.remarks, signed }
}
