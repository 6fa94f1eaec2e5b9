// Each archer's season and their own page, from the matches that have opened.
import calls
import fields
import time { Date }
import server/backend { Now, ServerZone }
import ../share/rounds { Round }
import ./access
import ./calendar
import ./club_record
import ./clubs
import ./clubs { Badge }
import ./duels { Competitor, Score }
import ./naming
import ./pars
import ./results
import ./seasons
import ./standings
import ./state { Fixture, State }

// One archer's score in one match. `points` is none for a reserve.
data Appearance { club_id: Text, card: Competitor, max_score: Int, points: Int? }

// Rounds have different maximums, so `average` and `best` are tenths of a percent of those.
pub data ArcherRow {
  id: Text,
  name: Text,
  club: Badge,
  points: Int,
  won: Int,
  tied: Int,
  lost: Int,
  shot: Int,
  average: Int,
  best: Int,
}

pub ArcherRow is fields.Fields

export query list(
  db: State,
  now: Now,
  zone: ServerZone,
  season: Text?,
) -> List<ArcherRow> by anyone {
  season_id = seasons.chosen(db, season, calendar.today(now, zone)) else return []
  var by_archer = Map<Text, List<Appearance>>()
  for (id, fixture) in seasons.fixtures_of(db, season_id) {
    for appearance in appearances_in(db, id, fixture) {
      by_archer.get_or_insert(appearance.card.archer_id, []).push(appearance)
    }
  }

  by_archer.values().map(appearances => row(db, appearances))
}

fn appearances_in(db: State, id: Str, fixture: Fixture) -> List<Appearance> {
  compared = results.of_match(db, id) else return []
  (first, second, max_score) = (fixture.first, fixture.second, fixture.round.max_score)
  var found = List<Appearance>()
  for duel in compared.duels {
    found.push(Appearance {
      club_id: first,
      card: duel.first,
      max_score,
      points: duel.first_points,
    })

    found.push(Appearance {
      club_id: second,
      card: duel.second,
      max_score,
      points: duel.second_points,
    })
  }

  found
    + compared.first_reserves.map(card => Appearance {
      club_id: first,
      card,
      max_score,
      points: none,
    })
    + compared.second_reserves.map(card => Appearance {
      club_id: second,
      card,
      max_score,
      points: none,
    })
}

// An archer who has been renamed goes by the name on their latest sheet.
fn row(db: State, appearances: [Appearance]) -> ArcherRow {
  latest = appearances.last() else panic("an archer is only listed once they've shot")
  ArcherRow {
    id: latest.card.archer_id,
    name: naming.tidy(latest.card.name),  // since the page sorts by it
    club: clubs.badge(db, latest.club_id),
    points: appearances.sum(it => it.points else 0),
    won: appearances.count(it => it.points == 2),
    tied: appearances.count(it => it.points == 1),
    lost: appearances.count(it => it.points == 0),
    shot: appearances.size,
    average: standings.share_of(
      appearances.sum(it => Int(it.card.score)),
      appearances.sum(it => it.max_score),
    ),
    best: appearances.map(it => standings.share_of(it.card.score, it.max_score)).max() else 0,
  }
}

// ## One archer's page

// `points` is none if the score didn't make the duels.
pub data Shoot {
  match_id: Text,
  week: Date,
  rival: Badge,
  round: Round,
  score: Score,
  points: Int?,
  is_in_par: Bool,
}

pub Shoot is fields.Fields

pub data RoundRecord { round: Round, best: Score, par: Score }

// `shoots` has the latest week first.
pub data ArcherPage { name: Text, club: Badge, rounds: List<RoundRecord>, shoots: List<Shoot> }

// A squad is secret, so it can't say whose archer this is, or whether there's one at all. The
// caller names the club, which saves reading every match in the league.
export query one(db: State, club_id: Text, id: Text) -> ArcherPage by anyone {
  claim never uses access.own_sheet
  claim never uses access.own_squad

  var name: Text? = none, shoots = List<Shoot>()
  for (match_id, fixture) in club_record.matches_of(db, club_id) {
    found = appearances_in(db, match_id, fixture)
        .first_where(it => it.club_id == club_id and it.card.archer_id == id)
      else continue
    if name is none { name = found.card.name }
    shoots.push(Shoot {
      match_id,
      week: fixture.week,
      rival: clubs.badge(db, fixture.rival_of(club_id)),
      round: fixture.round,
      score: found.card.score,
      points: found.points,
      is_in_par: shoots.count(it => it.round == fixture.round) < pars.scores_used,
    })
  }

  ArcherPage {
    name: name else fail calls.not_found("There's no such archer."),
    club: clubs.badge(db, club_id),
    rounds: Round.all.filter_map(round => round_record(round, shoots)),
    shoots,
  }
}

// Returns none if they haven't shot that round.
fn round_record(round: Round, shoots: [Shoot]) -> RoundRecord? {
  scores = shoots.filter(it => it.round == round).map(it => it.score)
  RoundRecord { round, best: try scores.max(), par: try pars.par_of(scores) }
}
