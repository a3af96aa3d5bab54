// There are few values, so that many of them tie.
type Small = Int where 0 <= it <= 5

fn corners(drawn: [(Small, Small, Small)]) -> List<Corner> {
  drawn.map(((x, y, z)) => Corner { x, y, z })
}

expect find_below([], []) is none
expect find_below(corners([(1, 1, 1)]), corners([(1, 2, 2), (2, 1, 2), (2, 2, 1)])) is none
expect find_below(corners([(0, 3, 0), (1, 1, 1), (0, 0, 3)]), corners([(2, 2, 2)])) == (1, 0)

test "a corner below another is found just when there is one" (
  drawn_lows: List<(Small, Small, Small)>,
  drawn_highs: List<(Small, Small, Small)>,
) {
  (lows, highs) = (corners(drawn_lows), corners(drawn_highs))
  for high in highs {
    expect (find_below(lows, [high]) is not none) == lows.any(low => low.is_below(high))
  }

  if find_below(lows, highs) is some((low, high)) {
    expect lows[low].is_below(highs[high])
  } else {
    expect not lows.any(low => highs.any(high => low.is_below(high)))
  }
}
