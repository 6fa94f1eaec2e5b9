// How two squads' scores are paired off and compared.

pub type Score = Int where 0 <= it <= 720, "Enter a whole number, from 0 to the round's maximum."

// One archer's line on a sheet. It keeps their name, so renaming them can't change a signed sheet.
pub data Card { archer_id: Text, name: Text, score: Score }

// By archer id. An archer who has no par isn't in it.
pub type Pars = Map<Text, Score>

pub type DuelPoints = Int where 0 <= it <= 2

// A card, with the par that its archer has in this match. In a level match nobody has one.
pub data Competitor { archer_id: Text, name: Text, score: Score, par: Score? }

pub data Duel {
  first: Competitor,
  second: Competitor,
  first_head_start: Score,
  second_head_start: Score,
  first_points: DuelPoints,
  second_points: DuelPoints,
}

// The reserves are those who shot but didn't count, since the other squad was smaller.
pub data Comparison {
  duels: List<Duel>,
  first_reserves: List<Competitor>,
  second_reserves: List<Competitor>,
  first_points: Int,
  second_points: Int,
}

table points_for(is_ahead: Bool, is_behind: Bool) -> DuelPoints {
  true  | _     => 2
  false | false => 1
  false | true  => 0
}

pub fn competitors(cards: [Card], pars: Pars) -> List<Competitor> {
  claim result.size == cards.size
  claim every i, it in result {
    (it.archer_id, it.name, it.score) == (cards[i].archer_id, cards[i].name, cards[i].score)
      and it.par == pars.get(it.archer_id)
  }

  cards.map(card => Competitor {
    archer_id: card.archer_id,
    name: card.name,
    score: card.score,
    par: pars.get(card.archer_id),
  })
}

fn head_start(archer: Competitor, rival: Competitor) -> Score {
  (some(par), some(rival_par)) = (archer.par, rival.par) else return 0
  max(0, rival_par - par)
}

fn duel(first: Competitor, second: Competitor) -> Duel {
  (first_head_start, second_head_start) = (head_start(first, second), head_start(second, first))
  (first_total, second_total) = (first.score + first_head_start, second.score + second_head_start)
  (first_leads, second_leads) = (first_total > second_total, second_total > first_total)
  Duel {
    first,
    second,
    first_head_start,
    second_head_start,
    first_points: points_for(first_leads, second_leads),
    second_points: points_for(second_leads, first_leads),
  }
}

// Equal scores stay in the sheet's order.
pub fn best_first(cards: [Card]) -> List<Card> {
  claim is_permutation(result, cards)
  claim every i in 0..result.size {
    every j in i..result.size { result[i].score >= result[j].score }
  }

  cards.sorted_by(card => -card.score)
}

// Those with the same score and par stay in the sheet's order.
fn line_up(take squad: List<Competitor>) -> List<Competitor> {
  claim is_permutation(result, squad)
  claim every i in 0..result.size {
    every j in i..result.size { result[i].score >= result[j].score }
  }

  // Of those with the same score, the lowest par is first, and any who have no par are last.
  claim every i in 0..result.size {
    every j in i..result.size {
      if result[i].score == result[j].score and result[j].par is some(later) {
        result[i].par is some(earlier) and earlier <= later
      }
    }
  }

  squad.sort_by(it => (-it.score, it.par is none, it.par else 0))
  squad
}

pub fn compare(take first: List<Competitor>, take second: List<Competitor>) -> Comparison {
  // Both clubs count as many archers as the smaller squad has.
  claim result.duels.size == min(first.size, second.size)

  // Each club's archers stand best first, in the duels and then the reserves. So the top scores
  // count, best meets best, and nobody is left out or counted twice.
  claim result.duels.map(it => it.first) + result.first_reserves == line_up(first)
  claim result.duels.map(it => it.second) + result.second_reserves == line_up(second)

  // The lower par gets the difference as a head start. If either has no par, there's none.
  claim every it in result.duels {
    if it.first.par is some(first_par) and it.second.par is some(second_par) {
      first_par + it.first_head_start == max(first_par, second_par)
        and second_par + it.second_head_start == max(first_par, second_par)
    } else {
      it.first_head_start == 0 and it.second_head_start == 0
    }
  }

  // Each duel awards two points, to the higher total or split evenly.
  claim every it in result.duels {
    spec lead = (it.first.score + it.first_head_start) - (it.second.score + it.second_head_start)
    it.first_points + it.second_points == 2
      and (it.first_points == 2) == (lead > 0)
      and (it.first_points == 1) == (lead == 0)
  }

  // Whatever their pars, an archer who beats theirs by more than their rival does wins the duel.
  claim every it in result.duels {
    if it.first.par is some(first_par) and it.second.par is some(second_par) {
      (it.first_points == 2) == (it.first.score - first_par > it.second.score - second_par)
    }
  }

  claim result.first_points == result.duels.sum(it => Int(it.first_points))
  claim result.second_points == result.duels.sum(it => Int(it.second_points))
  claim result.first_points + result.second_points == 2 * result.duels.size

  // Nobody is left on the bench while a clubmate counts with a lower score.
  claim every it in result.duels {
    (every reserve in result.first_reserves { reserve.score <= it.first.score })
      and (every reserve in result.second_reserves { reserve.score <= it.second.score })
  }

  (firsts, seconds) = (line_up(first), line_up(second))
  counted = min(firsts.size, seconds.size)
  duels = List.filled_by(counted, i => duel(firsts[i], seconds[i]))
  Comparison {
    duels,
    first_reserves: firsts[counted..],
    second_reserves: seconds[counted..],
    first_points: duels.sum(it => Int(it.first_points)),
    second_points: duels.sum(it => Int(it.second_points)),
  }
}

// A club gains nothing by being named first.
pub proof fn neither_side_is_favored(a: List<Competitor>, b: List<Competitor>) {
  claim compare(a, b).first_points == compare(b, a).second_points
}
