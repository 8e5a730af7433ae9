// Sums up a set of room counts.

// Half of the counts lie between the quartiles.
pub data Spread { low: Int, lower_quartile: Int, median: Int, upper_quartile: Int, high: Int }

// The median of an even number of counts is the mean of the middle two, rounded down.
pub fn Spread.of(counts: [Int]) -> Spread {
  require counts.size > 0
  claim result.low <= result.lower_quartile <= result.median <= result.upper_quartile <= result.high
  claim counts.has(result.low) and counts.has(result.high)
  claim every count in counts { result.low <= count <= result.high }

  sorted = counts.sorted()
  last = sorted.size - 1
  quarter = sorted.size / 4
  Spread {
    low: sorted[0],
    lower_quartile: sorted[quarter],
    median: (sorted[last / 2] + sorted[sorted.size / 2]).floor_div(2),
    upper_quartile: sorted[last - quarter],
    high: sorted[last],
  }
}

expect Spread.of([9, 1, 5, 3, 7])
  == Spread { low: 1, lower_quartile: 3, median: 5, upper_quartile: 7, high: 9 }

expect Spread.of([4]) == Spread { low: 4, lower_quartile: 4, median: 4, upper_quartile: 4, high: 4 }
expect Spread.of([100, 2, 5, 1]).median == 3
expect Spread.of([-2, -5]).median == -4
