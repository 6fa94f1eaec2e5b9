// A season's league table, which anyone can see.
import fields
import server/backend { Now, ServerZone }
import ./adjustments
import ./calendar
import ./clubs
import ./clubs { Badge }
import ./matches
import ./seasons
import ./standings
import ./standings { Finish, Record }
import ./state { State }

// `form` is how the club's latest matches finished, oldest first.
pub data TableRow { position: Int, club: Badge, played: Int, record: Record, form: List<Finish> }

pub TableRow is fields.Fields

const form_length = 5

// It has each club that has a match in the season.
export query table(
  db: State,
  now: Now,
  zone: ServerZone,
  season: Text?,
) -> List<TableRow> by anyone {
  season_id = seasons.chosen(db, season, calendar.today(now, zone)) else return []
  fixtures = seasons.fixtures_of(db, season_id)
  outings = fixtures.flat_map(((id, fixture)) => matches.outings_in(db, id, fixture))
  entrants = clubs.by_name(db).filter(club => fixtures.any(((_, it)) => it.has_club(club.id)))
  records = entrants.map(club => {
    standings.record(club.id, outings, adjustments.total_for(db, season_id, club.id))
  })

  standings.rank(records).map(standing => {
    club = clubs.badge(db, standing.record.club_id)
    finishes = outings.filter(it => it.club_id == club.id).map(it => it.finish)
    TableRow {
      position: standing.position,
      club,
      played: finishes.size,
      record: standing.record,
      form: finishes[max(0, finishes.size - form_length)..],
    }
  })
}
