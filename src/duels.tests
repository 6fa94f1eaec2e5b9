pub fn cards(scores: [Score]) -> List<Card> {
  List.filled_by(scores.size, i => Card { archer_id: "{i}", name: "Archer {i}", score: scores[i] })
}

fn level(scores: [Score]) -> List<Competitor> { competitors(cards(scores), Map()) }

fn points(first: [Score], second: [Score]) -> (Int, Int) {
  comparison = compare(level(first), level(second))
  (comparison.first_points, comparison.second_points)
}

test "five against three is three duels, best against best" {
  comparison = compare(level([480, 551, 300, 530, 512]), level([512, 560, 521]))
  expect comparison.duels.map(it => (it.first.score, it.second.score))
    == [(551, 560), (530, 521), (512, 512)]
  expect comparison.duels.map(it => (it.first_points, it.second_points)) == [(0, 2), (2, 0), (1, 1)]
  expect comparison.first_reserves.map(it => it.score) == [480, 300]
  expect comparison.second_reserves.is_empty()
}

test "duels decide a match, and not the sum of the scores" {
  expect points([501, 401, 0], [500, 400, 399]) == (4, 2)
}

test "a squad of one, scores of nothing, and no squad at all" {
  expect points([600], [599, 598, 597]) == (2, 0)
  expect points([0, 0], [0, 0]) == (2, 2)
  expect points([], [500]) == (0, 0)
}

test "of two clubmates who tie for the last place, the earlier on the sheet counts" {
  expect compare(level([400, 400]), level([1])).duels[0].first.archer_id == "0"
}

// This takes the best that's left from each club until one runs out, and never sorts.
test "it agrees with a plain model" (a: List<u8>, b: List<u8>) {
  // Few different scores make for many ties.
  (first, second) = (a.map(n => Score(n % 5)), b.map(n => Score(n % 5)))
  var first_left = copy first, second_left = copy second, first_won = 0, second_won = 0
  while first_left.max() is some(x) and second_left.max() is some(y) {
    _ = first_left.remove(first_left.find(x) else never)
    _ = second_left.remove(second_left.find(y) else never)
    if x >= y {
      first_won += if x > y { 2 } else { 1 }
    }

    if y >= x {
      second_won += if y > x { 2 } else { 1 }
    }
  }

  expect points(first, second) == (first_won, second_won)
}

// ## With pars

fn archer(name: Str, score: Score, par: Score?) -> Competitor {
  Competitor { archer_id: name, name, score, par }
}

pub fn described(comparison: Comparison) -> List<Text> {
  comparison.duels.map(it => {
    "{it.first.name} +{it.first_head_start} {it.first_points}–{it.second_points} {it.second.name} +{it.second_head_start}"
  })
}

test "scores decide who counts and who meets whom, and totals decide each duel" {
  comparison = compare(
    [archer("Ann", 440, 430), archer("Bo", 400, 410), archer("Cal", 350, 330)],
    [
      archer("Dee", 560, 555), archer("Ed", 520, 515), archer("Flo", 500, 480),
      archer("Gus", 470, 400),
    ],
  )
  expect described(comparison)
    == ["Ann +125 2–0 Dee +0", "Bo +105 0–2 Ed +0", "Cal +150 1–1 Flo +0"]
  expect comparison.second_reserves == [archer("Gus", 470, 400)]
  expect (comparison.first_points, comparison.second_points) == (3, 3)
}

test "clubmates with the same score stand lowest par first, and then those with none" {
  mull = [archer("Ann", 500, none), archer("Bo", 500, 490), archer("Cal", 500, 450)]
  strong = compare(mull, [archer("Dee", 595, 560), archer("Ed", 510, none)])
  expect described(strong) == ["Cal +110 2–0 Dee +0", "Bo +0 0–2 Ed +0"]
  expect strong.first_reserves.map(it => copy it.name) == ["Ann"]
  weak = compare(mull, [archer("Dee", 595, 440), archer("Ed", 510, none)])
  expect described(weak) == ["Cal +0 0–2 Dee +10", "Bo +0 0–2 Ed +0"]
}

test "a par of 0 is a par, and a total has no maximum" {
  mull = [archer("Ann", 720, none), archer("Bo", 720, 0), archer("Cal", 720, 0)]
  expect described(compare(mull, [archer("Dee", 720, 720)])) == ["Bo +720 2–0 Dee +0"]
}
