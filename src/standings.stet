// How results become a league table.

pub type Finish = won | drawn | lost

// A match, as it went for one club. `scored` and `conceded` are duel points.
pub data Outing { club_id: Text, finish: Finish, scored: Size, conceded: Size }

pub fn outing(club_id: Str, scored: Size, conceded: Size) -> Outing {
  claim (result.finish is :won) == (scored > conceded)
  claim (result.finish is :lost) == (scored < conceded)

  finish: Finish = if scored > conceded { :won } else if scored < conceded { :lost } else { :drawn }
  Outing { club_id, finish, scored, conceded }
}

pub fn walkover(club_id: Str, winner: Str) -> Outing {
  Outing { club_id, finish: if club_id == winner { :won } else { :lost }, scored: 0, conceded: 0 }
}

// `share` is the part of its duel points that the club took, in tenths of a percent.
pub data Record {
  club_id: Text,
  won: Int,
  drawn: Int,
  lost: Int,
  scored: Int,
  conceded: Int,
  share: Int,
  adjustment: Int,
  points: Int,
}

pub data Standing { position: Int, record: Record }

// Returns `part` of `whole` in tenths of a percent, to the nearest.
pub fn share_of(part: Int, whole: Int) -> Int {
  if whole == 0 { 0 } else { (2_000 * part + whole) / (2 * whole) }
}

pub fn record(club_id: Str, outings: [Outing], adjustment: Int = 0) -> Record {
  // A win is worth two points and a draw one, however many duels there were.
  claim result.points
    == 2 * outings.count(it => it.club_id == club_id and it.finish is :won)
      + outings.count(it => it.club_id == club_id and it.finish is :drawn)
      + adjustment

  (won, drawn) = (tally(club_id, :won, outings), tally(club_id, :drawn, outings))
  own = outings.filter(it => it.club_id == club_id)
  (scored, conceded) = (own.sum(it => Int(it.scored)), own.sum(it => Int(it.conceded)))
  Record {
    club_id,
    won,
    drawn,
    lost: tally(club_id, :lost, outings),
    scored,
    conceded,
    share: share_of(scored, scored + conceded),
    adjustment,
    points: 2 * won + drawn + adjustment,
  }
}

fn tally(club_id: Str, finish: Finish, outings: [Outing]) -> Int {
  outings.count(it => it.club_id == club_id and it.finish == finish)
}

// The tie is broken by a share and not a sum, since a bigger squad gets to shoot more duels.
fn is_ahead(a: Record, b: Record) -> Bool {
  a.points > b.points or (a.points == b.points and a.share > b.share)
}

// Clubs that are level share a position, and stay in the order that they were given.
pub fn rank(records: [Record]) -> List<Standing> {
  claim is_permutation(result.map(it => it.record), records)

  // No club is listed below one that has fewer points, or as many and a smaller share.
  claim every i in 0..result.size {
    every j in i..result.size {
      result[i].record.points >= result[j].record.points
        and (result[i].record.points > result[j].record.points
          or result[i].record.share >= result[j].record.share)
    }
  }

  records.sorted_by(it => (-it.points, -it.share)).map(record => {
    Standing { position: 1 + records.count(other => is_ahead(other, record)), record }
  })
}
