// How results become a league table.

pub type Finish = won | drawn | lost

// A match, as it went for one club. `scored` and `conceded` are duel points.
pub data Outing { club_id: Text, finish: Finish, scored: Size, conceded: Size, is_walkover: Bool }

pub fn outing(club_id: Str, scored: Size, conceded: Size) -> Outing {
  claim result.club_id == club_id and result.scored == scored and result.conceded == conceded
  claim (result.finish is :won) == (scored > conceded)
  claim (result.finish is :lost) == (scored < conceded)
  claim not result.is_walkover

  finish: Finish = if scored > conceded { :won } else if scored < conceded { :lost } else { :drawn }
  Outing { club_id, finish, scored, conceded, is_walkover: false }
}

pub fn walkover(club_id: Str, winner: Str) -> Outing {
  // It's a win or a loss, with no duels.
  claim result.club_id == club_id and result.scored == 0 and result.conceded == 0
  claim (result.finish is :won) == (club_id == winner) and result.finish is not :drawn
  claim result.is_walkover

  finish: Finish = if club_id == winner { :won } else { :lost }
  Outing { club_id, finish, scored: 0, conceded: 0, is_walkover: true }
}

// `share` is the part of its duel points that the club took, in tenths of a percent.
pub data Record {
  club_id: Text,
  won: Int,
  drawn: Int,
  lost: Int,
  walkovers_conceded: Int,
  scored: Int,
  conceded: Int,
  share: Int,
  adjustment: Int,
  points: Int,
}

pub data Standing { position: Int, record: Record }

// Returns `part` of `whole` in tenths of a percent, to the nearest.
pub fn share_of(part: Int, whole: Int) -> Int {
  claim if whole == 0 { result == 0 }

  // It's within a half of the true share, and exactly a half goes up.
  claim if whole > 0 and part >= 0 { -whole < 2 * (result * whole - 1_000 * part) <= whole }

  if whole == 0 { 0 } else { (2_000 * part + whole) / (2 * whole) }
}

pub fn record(club_id: Str, outings: [Outing], adjustment: Int = 0) -> Record {
  // A win is worth two points and a draw one, however many duels there were.
  claim result.points
    == 2 * outings.count(it => it.club_id == club_id and it.finish is :won)
      + outings.count(it => it.club_id == club_id and it.finish is :drawn)
      + adjustment

  // The other figures are of the club's own matches too.
  claim result.club_id == club_id and result.adjustment == adjustment
  claim result.won == outings.count(it => it.club_id == club_id and it.finish is :won)
  claim result.drawn == outings.count(it => it.club_id == club_id and it.finish is :drawn)
  claim result.lost == outings.count(it => it.club_id == club_id and it.finish is :lost)
  claim result.walkovers_conceded
    == outings.count(it => it.club_id == club_id and it.is_walkover and it.finish is :lost)
  claim result.scored == outings.filter(it => it.club_id == club_id).sum(it => Int(it.scored))
  claim result.conceded == outings.filter(it => it.club_id == club_id).sum(it => Int(it.conceded))
  claim result.share == share_of(result.scored, result.scored + result.conceded)

  (won, drawn) = (tally(club_id, :won, outings), tally(club_id, :drawn, outings))
  own = outings.filter(it => it.club_id == club_id)
  (scored, conceded) = (own.sum(it => Int(it.scored)), own.sum(it => Int(it.conceded)))
  Record {
    club_id,
    won,
    drawn,
    lost: tally(club_id, :lost, outings),
    walkovers_conceded: own.count(it => it.is_walkover and it.finish is :lost),
    scored,
    conceded,
    share: share_of(scored, scored + conceded),
    adjustment,
    points: 2 * won + drawn + adjustment,
  }
}

fn tally(club_id: Str, finish: Finish, outings: [Outing]) -> Int {
  outings.count(it => it.club_id == club_id and it.finish == finish)
}

// A walkover has no duels to lower a share, so it has to count before the share does. That's a
// share and not a sum, since a bigger squad gets to shoot more duels.
fn sort_key(record: Record) -> (Int, Int, Int) {
  (-record.points, record.walkovers_conceded, -record.share)
}

pub spec fn is_ahead(a: Record, b: Record) -> Bool {
  if a.points != b.points { return a.points > b.points }
  if a.walkovers_conceded != b.walkovers_conceded {
    return a.walkovers_conceded < b.walkovers_conceded
  }

  a.share > b.share
}

// Clubs that are level share a position, and stay in the order that they were given.
pub fn rank(records: [Record]) -> List<Standing> {
  claim is_permutation(result.map(it => it.record), records)

  // No club is listed below one that it's ahead of.
  claim every i in 0..result.size {
    every j in i..result.size { not is_ahead(result[j].record, result[i].record) }
  }

  // A club's place is one more than the number that are ahead of it.
  claim every it in result {
    it.position == 1 + records.count(other => is_ahead(other, it.record))
  }

  records.sorted_by(sort_key).map(record => {
    Standing { position: 1 + records.count(other => sort_key(other) < sort_key(record)), record }
  })
}

// A squad's size does nothing for its share: several times the duels, won in the same proportion,
// give the same one.
pub proof fn size_is_no_advantage(scored: u16, conceded: u16, times: u8) {
  claim if times > 0 {
    share_of(times * Int(scored), times * (Int(scored) + conceded))
      == share_of(scored, Int(scored) + conceded)
  }
}

// Whatever the duels would have been, a club that concedes a walkover is still behind each `other`
// that would have been ahead of it had it signed. The two seasons differ only in that match.
// Nothing calls this.
pub fn conceding_never_pays(
  earlier: [Outing],
  later: [Outing],
  club: Str,
  rival: Str,
  other: Str,
  scored: Size,
  conceded: Size,
  adjustment: Int,
  other_adjustment: Int,
) -> ProofOnly<Bool> {
  require club != rival and club != other
  claim result

  signed = earlier + [outing(club, scored, conceded), outing(rival, conceded, scored)] + later
  awarded = earlier + [walkover(club, rival), walkover(rival, rival)] + later
  (ours_signed, ours_awarded) =
    (record(club, signed, adjustment), record(club, awarded, adjustment))
  theirs_signed = record(other, signed, other_adjustment)
  theirs_awarded = record(other, awarded, other_adjustment)

  // Conceding costs the club a walkover and gains it no points, and costs no other club either.
  prove ours_awarded.points <= ours_signed.points
  prove ours_awarded.walkovers_conceded == ours_signed.walkovers_conceded + 1
  prove theirs_awarded.points >= theirs_signed.points
  prove theirs_awarded.walkovers_conceded == theirs_signed.walkovers_conceded
  proof_only(if is_ahead(theirs_signed, ours_signed) { is_ahead(theirs_awarded, ours_awarded) })
}
