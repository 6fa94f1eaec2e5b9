fn positions(club_ids: [Str], outings: [Outing]) -> List<(Int, Text)> {
  rank(club_ids.map(id => record(id, outings))).map(it => (it.position, copy it.record.club_id))
}

test "a record adds up the club's own matches" {
  outings = [
    outing("a", 5, 1), outing("b", 1, 5), outing("a", 4, 4), outing("a", 0, 2), outing("a", 2, 0),
  ]
  expect record("a", outings) == Record {
    club_id: "a",
    won: 2,
    drawn: 1,
    lost: 1,
    walkovers_conceded: 0,
    scored: 11,
    conceded: 7,
    share: 611,
    adjustment: 0,
    points: 5,
  }
}

test "a small squad that wins every duel is ahead of a big one that takes more duel points" {
  outings = [outing("big", 14, 6), outing("small", 4, 0)]
  expect positions(["big", "small"], outings) == [(1, "small"), (2, "big")]
}

test "match points come before the share" {
  outings = [outing("a", 20, 0), outing("a", 0, 2), outing("b", 3, 1), outing("b", 2, 2)]
  expect positions(["a", "b"], outings) == [(1, "b"), (2, "a")]
}

test "fewer walkovers conceded come before the share, and one that's won doesn't count" {
  outings = [
    outing("twice", 2, 0), walkover("twice", "x"), walkover("twice", "x"),
    outing("once", 3, 1), walkover("once", "x"),
    outing("also once", 6, 2), walkover("also once", "x"),
    outing("never", 0, 2), walkover("never", "never"),
  ]
  expect positions(["twice", "once", "also once", "never"], outings)
    == [(1, "never"), (2, "once"), (2, "also once"), (4, "twice")]
}

test "level clubs share a position, and the next is skipped" {
  outings = [outing("c", 3, 1), outing("b", 6, 2)]
  expect positions(["a", "b", "c"], outings) == [(1, "b"), (1, "c"), (3, "a")]
}

expect positions([], []).is_empty()
expect share_of(2, 3) == 667 and share_of(1, 3) == 333 and share_of(0, 0) == 0
