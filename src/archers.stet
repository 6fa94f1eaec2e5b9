// Each archer's season, from the matches that have opened.
import fields
import server/backend { Now, ServerZone }
import ./calendar
import ./clubs
import ./clubs { Badge }
import ./duels { Competitor }
import ./matches
import ./seasons
import ./standings
import ./state { Fixture, State }

// One archer's score in one match. `points` is none for a reserve.
data Appearance { club_id: Text, card: Competitor, max_score: Int, points: Int? }

// Rounds have different maximums, so `average` and `best` are tenths of a percent of those.
pub data ArcherRow {
  id: Text,
  name: Text,
  club: Badge,
  points: Int,
  won: Int,
  tied: Int,
  lost: Int,
  shot: Int,
  average: Int,
  best: Int,
}

pub ArcherRow is fields.Fields

export query list(
  db: State,
  now: Now,
  zone: ServerZone,
  season: Text?,
) -> List<ArcherRow> by anyone {
  season_id = seasons.chosen(db, season, calendar.today(now, zone)) else return []
  var by_archer = Map<Text, List<Appearance>>()
  for (id, fixture) in seasons.fixtures_of(db, season_id) {
    for appearance in appearances_in(db, id, fixture) {
      by_archer.get_or_insert(appearance.card.archer_id, []).push(appearance)
    }
  }

  by_archer.values().map(appearances => row(db, appearances))
}

fn appearances_in(db: State, id: Str, fixture: Fixture) -> List<Appearance> {
  compared = matches.comparison(db, id) else return []
  (first, second, max_score) = (fixture.first, fixture.second, fixture.round.max_score)
  var found = List<Appearance>()
  for duel in compared.duels {
    found.push(Appearance {
      club_id: first,
      card: duel.first,
      max_score,
      points: duel.first_points,
    })

    found.push(Appearance {
      club_id: second,
      card: duel.second,
      max_score,
      points: duel.second_points,
    })
  }

  found
    + compared.first_reserves.map(card => Appearance {
      club_id: first,
      card,
      max_score,
      points: none,
    })
    + compared.second_reserves.map(card => Appearance {
      club_id: second,
      card,
      max_score,
      points: none,
    })
}

// An archer who has been renamed goes by the name on their latest sheet.
fn row(db: State, appearances: [Appearance]) -> ArcherRow {
  latest = appearances.last() else panic("an archer is only listed once they've shot")
  ArcherRow {
    id: latest.card.archer_id,
    name: latest.card.name,
    club: clubs.badge(db, latest.club_id),
    points: appearances.sum(it => it.points else 0),
    won: appearances.count(it => it.points == 2),
    tied: appearances.count(it => it.points == 1),
    lost: appearances.count(it => it.points == 0),
    shot: appearances.size,
    average: standings.share_of(
      appearances.sum(it => Int(it.card.score)),
      appearances.sum(it => it.max_score),
    ),
    best: appearances.map(it => standings.share_of(it.card.score, it.max_score)).max() else 0,
  }
}
