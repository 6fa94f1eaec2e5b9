// A season's league table, which anyone can see.
import fields
import server/backend { Now, ServerZone }
import ./adjustments
import ./calendar
import ./clubs
import ./clubs { Badge }
import ./results
import ./seasons
import ./standings
import ./standings { Finish, Outing, Record, Standing, is_ahead }
import ./state { Fixture, State }

// `form` is how the club's latest matches finished, oldest first.
pub data TableRow { position: Int, club: Badge, played: Int, record: Record, form: List<Finish> }

pub TableRow is fields.Fields

const form_length = 5

// It has each club that has a match in the season.
export query table(
  db: State,
  now: Now,
  zone: ServerZone,
  season: Text?,
) -> List<TableRow> by anyone {
  season_id = seasons.chosen(db, season, calendar.today(now, zone)) else return []
  table_of(db, season_id)
}

fn table_of(db: State, season_id: Str) -> List<TableRow> {
  // It has each entrant's record beside that club's name, made from all of the season's matches.
  claim if succeeds {
    spec fixtures = seasons.fixtures_of(db, season_id)
    spec outings = fixtures.flat_map(((id, it)) => results.outings_in(db, id, it))
    is_permutation(result.map(it => it.record), records_of(db, season_id, fixtures, outings))
      and (every row in result { row.club.id == row.record.club_id })
  }

  // The rows are in order, and a club's place is one more than the number that are ahead of it.
  claim if succeeds {
    every i in 0..result.size {
      every j in i..result.size { not is_ahead(result[j].record, result[i].record) }
    }
  }

  claim if succeeds {
    every row in result {
      row.position == 1 + result.map(it => it.record).count(other => is_ahead(other, row.record))
    }
  }

  fixtures = seasons.fixtures_of(db, season_id)
  outings = fixtures.flat_map(((id, fixture)) => results.outings_in(db, id, fixture))
  records = records_of(db, season_id, fixtures, outings)
  ranked = standings.rank(records)
  rows = ranked.map(standing => row_for(db, standing, outings))
  prove rows.map(it => it.record) == ranked.map(it => it.record)
  prove is_permutation(rows.map(it => it.record), records)
  prove every row in rows {
    row.position == 1 + records.count(other => is_ahead(other, row.record))
  }

  rows
}

fn records_of(
  db: State,
  season_id: Str,
  fixtures: [(Text, Fixture)],
  outings: [Outing],
) -> List<Record> {
  // It has the clubs that are in these matches, and no others.
  claim if succeeds {
    every id: Text {
      (any it in result { it.club_id == id }) == is_entrant(db, fixtures, id)
    }
  }

  claim if succeeds {
    every it in result {
      it == standings.record(it.club_id, outings, adjustments.total_for(db, season_id, it.club_id))
    }
  }

  entrants = clubs.by_name(db).filter(club => fixtures.any(((_, it)) => it.has_club(club.id)))
  entrants.map(club => {
    standings.record(club.id, outings, adjustments.total_for(db, season_id, club.id))
  })
}

fn row_for(db: State, standing: Standing, outings: [Outing]) -> TableRow {
  claim if succeeds {
    result.position == standing.position
      and identical(result.record, standing.record)
      and result.club.id == standing.record.club_id
  }

  club = clubs.badge(db, standing.record.club_id)
  finishes = outings.filter(it => it.club_id == club.id).map(it => it.finish)
  TableRow {
    position: standing.position,
    club,
    played: finishes.size,
    record: standing.record,
    form: finishes[max(0, finishes.size - form_length)..],
  }
}

spec fn is_entrant(db: State, fixtures: [(Text, Fixture)], club_id: Str) -> Bool {
  db.clubs.row(club_id) is not none
    and any (_, it) in fixtures { it.first == club_id or it.second == club_id }
}
