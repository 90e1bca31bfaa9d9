// The best value in each position of a sliding window.

// `at` is the first position of the highest value from `low` to `high`, as far as those exist.
pub spec fn is_best_between(values: [Int], low: Int, high: Int, at: Int) -> Bool {
  0 <= at < values.size and low <= at <= high and every other in 0..values.size {
    if low <= other <= high {
      values[other] < values[at] or (values[other] == values[at] and at <= other)
    }
  }
}

// Item `end` of the result is the position of the best value in `end - reach..=end`. The window
// slides until it has left the list, so the result is `reach` longer than `values`.
//
// Each round joins two overlapping windows into one of up to twice the width, so that a very wide
// window costs little more than a narrow one.
pub fn best_positions(values: [Int], reach: Size) -> List<Int> {
  require not values.is_empty()
  claim result.size == values.size + reach
  claim every end, at in result { is_best_between(values, end - reach, end, at) }

  var best = List.filled_by(values.size, at => at), covered = 0
  while covered < reach {
    invariant 0 <= covered <= reach and best.size == values.size + covered

    // So far, `best` is the answer for windows that reach back `covered` places.
    invariant every end, at in best { is_best_between(values, end - covered, end, at) }

    step = min(covered + 1, reach - covered)
    best = List.filled_by(best.size + step, end => {
      earlier = best[if end < step { end } else { end - step }]
      later = if end < best.size { best[end] } else { earlier }
      if values[later] > values[earlier] { later } else { earlier }
    })

    covered += step
  }

  best
}

expect best_positions([3, 1, 2], 0) == [0, 1, 2]
expect best_positions([3, 1, 2, 2], 1) == [0, 0, 2, 2, 3]
expect best_positions([1, 4], 3) == [0, 1, 1, 1, 1]

test "agrees with a scan of each window" (first: u8, rest: List<u8>, reach: u8) {
  values = ([first] + rest).map(value => Int(value) % 4)  // Few values, so that ties are common.
  for end, at in best_positions(values, reach) {
    low = max(end - reach, 0)
    window = values[low..min(end + 1, values.size)]
    expect window.find(window.max() else panic("a window isn't empty")) == at - low
  }
}
