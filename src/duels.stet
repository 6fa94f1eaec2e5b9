// How two signed sheets become a result.

pub type Score = Int where 0 <= it <= 720, "Enter a whole number, from 0 to the round's maximum."

// One archer's line on a sheet. It keeps their name, so renaming them can't change a signed sheet.
pub data Card { archer_id: Text, name: Text, score: Score }

// By archer id. An archer who has no par isn't in it.
pub type Pars = Map<Text, Score>

pub type DuelPoints = Int where 0 <= it <= 2

pub data Duel { first: Card, second: Card, first_points: DuelPoints, second_points: DuelPoints }

// The reserves are those who shot but didn't count, since the other squad was smaller.
pub data Comparison {
  duels: List<Duel>,
  first_reserves: List<Card>,
  second_reserves: List<Card>,
  first_points: Int,
  second_points: Int,
}

table points_for(is_ahead: Bool, is_behind: Bool) -> DuelPoints {
  true  | _     => 2
  false | false => 1
  false | true  => 0
}

fn duel(first: Card, second: Card) -> Duel {
  (first_leads, second_leads) = (first.score > second.score, second.score > first.score)
  Duel {
    first,
    second,
    first_points: points_for(first_leads, second_leads),
    second_points: points_for(second_leads, first_leads),
  }
}

// Equal scores stay in the sheet's order.
pub fn best_first(cards: [Card]) -> List<Card> {
  claim is_permutation(result, cards)
  claim every i in 0..result.size {
    every j in i..result.size { result[i].score >= result[j].score }
  }

  cards.sorted_by(card => -card.score)
}

pub fn compare(first: [Card], second: [Card]) -> Comparison {
  // Both clubs count as many archers as the smaller squad has.
  claim result.duels.size == min(first.size, second.size)

  // Each club's archers stand best first, in the duels and then the reserves. So the top scores
  // count, best meets best, and nobody is left out or counted twice.
  claim result.duels.map(it => it.first) + result.first_reserves == best_first(first)
  claim result.duels.map(it => it.second) + result.second_reserves == best_first(second)

  // Each duel awards two points, to the higher score or split evenly.
  claim every it in result.duels {
    it.first_points + it.second_points == 2
      and (it.first_points == 2) == (it.first.score > it.second.score)
      and (it.first_points == 1) == (it.first.score == it.second.score)
  }

  claim result.first_points == result.duels.sum(it => Int(it.first_points))
  claim result.second_points == result.duels.sum(it => Int(it.second_points))
  claim result.first_points + result.second_points == 2 * result.duels.size

  // Nobody is left on the bench while a clubmate counts with a lower score.
  claim every it in result.duels {
    (every reserve in result.first_reserves { reserve.score <= it.first.score })
      and (every reserve in result.second_reserves { reserve.score <= it.second.score })
  }

  (firsts, seconds) = (best_first(first), best_first(second))
  counted = min(firsts.size, seconds.size)
  duels = List.filled_by(counted, i => duel(firsts[i], seconds[i]))
  Comparison {
    duels,
    first_reserves: firsts[counted..],
    second_reserves: seconds[counted..],
    first_points: duels.sum(it => Int(it.first_points)),
    second_points: duels.sum(it => Int(it.second_points)),
  }
}

// A club gains nothing by being named first.
pub proof fn neither_side_is_favored(a: [Card], b: [Card]) {
  claim compare(a, b).first_points == compare(b, a).second_points
}
