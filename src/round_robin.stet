// Pairs clubs so that each meets every other once, in as few weeks as possible.

// Returns each week's pairs, with the clubs numbered from 0. This is the circle method: the last
// club stays put, and the rest turn one place round a circle each week. With an odd number of
// clubs, the one that stays put isn't real, and whoever meets it has the week off.
pub fn draw(club_count: Size) -> List<List<(Int, Int)>> {
  require club_count >= 2

  circle = club_count + club_count % 2 - 1
  List.filled_by(circle, week => {
    var pairs = List<(Int, Int)>()
    if circle < club_count { pairs.push((week, circle)) }
    for step in 1..=circle / 2 {
      pairs.push(((week + step) % circle, (week + circle - step) % circle))
    }

    pairs
  })
}

test "every two clubs meet once, and no club shoots twice in a week" {
  count = each(2..=24)
  weeks = draw(count)
  expect weeks.size == if count % 2 == 0 { count - 1 } else { count }

  var expected = List<(Int, Int)>()
  for low in 0..count {
    for high in low + 1..count { expected.push((low, high)) }
  }

  expect weeks.flat_map(pairs => pairs.map(((a, b)) => (min(a, b), max(a, b)))).sorted() == expected
  for pairs in weeks {
    expect Set.of(pairs.map(it => it.0) + pairs.map(it => it.1)).size == 2 * pairs.size
  }
}
