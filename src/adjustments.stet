// Points that the secretary adds or takes away. A signed sheet can't be corrected, so this is how a
// mistake or a breach that's found later is put right.
import calls
import server/backend { Now, ServerZone, Staff, Tx }
import ./calendar
import ./clubs
import ./notices
import ./seasons
import ./state { Adjustment, PointsChange, Reason, State }

pub data Listed { key number: Int, club: Text, points: Int, reason: Text }

pub fn total_for(db: State, season_id: Str, club_id: Str) -> Int {
  in_season = db.adjustments.all().under(season_id).values()
  in_season.filter(it => it.club_id == club_id).sum(it => Int(it.points))
}

export query list(db: State, now: Now, zone: ServerZone, season: Text?) -> List<Listed> by anyone {
  season_id = seasons.chosen(db, season, calendar.today(now, zone)) else return []
  db.adjustments.all().under(season_id).to_list().map(((key, it)) => {
    Listed {
      number: key.1,
      club: clubs.badge(db, it.club_id).name,
      points: it.points,
      reason: it.reason,
    }
  })
}

// None is ever removed. To undo one, the secretary adds its opposite.
export mutation add(
  _: Staff,
  edit db: State,
  edit tx: Tx,
  season_id: Text,
  club_id: Text,
  points: PointsChange,
  reason: Reason,
) {
  (season, club) = (seasons.name_of(db, season_id), clubs.badge(db, club_id).name)
  if not seasons.fixtures_of(db, season_id).any(((_, fixture)) => fixture.has_club(club_id)) {
    fail calls.invalid("{club} has no match in {season}.", field: "club_id")
  }

  number = db.adjustments.count_under(season_id) + 1
  db.adjustments.insert((season_id, number), Adjustment { club_id, points, reason })
  verb = if points > 0 { "was given" } else { "lost" }
  amount = Int(points).abs().with_noun("point", "points")
  notices.post(edit db, tx, "{club} {verb} {amount} in {season}: {reason}")
}
