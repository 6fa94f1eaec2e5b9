pub fn cards(scores: [Score]) -> List<Card> {
  List.filled_by(scores.size, i => Card { archer_id: "{i}", name: "Archer {i}", score: scores[i] })
}

fn points(first: [Score], second: [Score]) -> (Int, Int) {
  comparison = compare(cards(first), cards(second))
  (comparison.first_points, comparison.second_points)
}

test "five against three is three duels, best against best" {
  comparison = compare(cards([480, 551, 300, 530, 512]), cards([512, 560, 521]))
  expect comparison.duels.map(it => (it.first.score, it.second.score))
    == [(551, 560), (530, 521), (512, 512)]
  expect comparison.duels.map(it => (it.first_points, it.second_points)) == [(0, 2), (2, 0), (1, 1)]
  expect comparison.first_reserves.map(it => it.score) == [480, 300]
  expect comparison.second_reserves.is_empty()
}

test "duels decide a match, and not the sum of the scores" {
  expect points([501, 401, 0], [500, 400, 399]) == (4, 2)
}

test "a squad of one, scores of nothing, and no squad at all" {
  expect points([600], [599, 598, 597]) == (2, 0)
  expect points([0, 0], [0, 0]) == (2, 2)
  expect points([], [500]) == (0, 0)
}

test "of two clubmates who tie for the last place, the earlier on the sheet counts" {
  expect compare(cards([400, 400]), cards([1])).duels[0].first.archer_id == "0"
}

// This takes the best that's left from each club until one runs out, and never sorts.
test "it agrees with a plain model" (a: List<u8>, b: List<u8>) {
  // Few different scores make for many ties.
  (first, second) = (a.map(n => Score(n % 5)), b.map(n => Score(n % 5)))
  var first_left = copy first, second_left = copy second, first_won = 0, second_won = 0
  while first_left.max() is some(x) and second_left.max() is some(y) {
    _ = first_left.remove(first_left.find(x) else never)
    _ = second_left.remove(second_left.find(y) else never)
    if x >= y {
      first_won += if x > y { 2 } else { 1 }
    }

    if y >= x {
      second_won += if y > x { 2 } else { 1 }
    }
  }

  expect points(first, second) == (first_won, second_won)
}
