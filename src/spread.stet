// Sums up a set of room counts.

// Half of the counts lie between the quartiles.
pub data Spread { low: Int, lower_quartile: Int, median: Int, upper_quartile: Int, high: Int }

// Whether `value` would be at index `rank` if the counts were put in order.
spec fn has_rank(counts: [Int], value: Int, rank: Int) -> Bool {
  counts.count(each => each < value) <= rank < counts.count(each => each <= value)
}

pub spec fn nth_smallest(counts: [Int], rank: Int) -> Int {
  counts.first_where(value => has_rank(counts, value, rank)) else 0
}

// The median of an even number of counts is the mean of the middle two, rounded down.
pub spec fn median_of(counts: [Int]) -> Int {
  lower = nth_smallest(counts, (counts.size - 1) / 2)
  upper = nth_smallest(counts, counts.size / 2)
  (lower + upper).floor_div(2)
}

pub fn Spread.of(counts: [Int]) -> Spread {
  require counts.size > 0
  claim result.low <= result.lower_quartile <= result.median <= result.upper_quartile <= result.high
  claim counts.has(result.low) and counts.has(result.high)
  claim every count in counts { result.low <= count <= result.high }
  claim result.low == nth_smallest(counts, 0)
  claim result.lower_quartile == nth_smallest(counts, counts.size / 4)
  claim result.median == median_of(counts)
  claim result.upper_quartile == nth_smallest(counts, counts.size - 1 - counts.size / 4)
  claim result.high == nth_smallest(counts, counts.size - 1)

  // What the chart calls the middle half really holds half of the counts.
  claim 2 * counts.count(each => result.lower_quartile <= each <= result.upper_quartile)
    >= counts.size

  sorted = counts.sorted()
  prove every rank in 0..sorted.size { sorted[rank] == nth_smallest(counts, rank) } by {
    sorting_finds_rank(counts, sorted, rank)
  }

  last = sorted.size - 1
  quarter = sorted.size / 4
  Spread {
    low: sorted[0],
    lower_quartile: sorted[quarter],
    median: (sorted[last / 2] + sorted[sorted.size / 2]).floor_div(2),
    upper_quartile: sorted[last - quarter],
    high: sorted[last],
  }
}

proof fn sorting_finds_rank(counts: [Int], sorted: [Int], rank: Int) {
  require is_permutation(sorted, counts), 0 <= rank < sorted.size
  require every later in 0..sorted.size {
    every earlier in 0..later { sorted[earlier] <= sorted[later] }
  }

  claim sorted[rank] == nth_smallest(counts, rank)

  prove every value in counts { has_rank(counts, value, rank) == (value == sorted[rank]) } by {
    prove counts.count(each => each < value) == sorted.count(each => each < value)
    prove counts.count(each => each <= value) == sorted.count(each => each <= value)
    prove if sorted[rank] <= value { sorted[..rank + 1].count(each => each <= value) == rank + 1 }
    prove if sorted[rank] >= value { sorted[rank..].count(each => each < value) == 0 }
    prove if sorted[rank] > value { sorted[rank..].count(each => each <= value) == 0 }
  }
}

expect Spread.of([9, 1, 5, 3, 7])
  == Spread { low: 1, lower_quartile: 3, median: 5, upper_quartile: 7, high: 9 }

expect Spread.of([4]) == Spread { low: 4, lower_quartile: 4, median: 4, upper_quartile: 4, high: 4 }
expect Spread.of([100, 2, 5, 1]).median == 3
expect Spread.of([-2, -5]).median == -4

expect Spread.of([8, 7, 6, 5, 4, 3, 2, 1])
  == Spread { low: 1, lower_quartile: 3, median: 4, upper_quartile: 6, high: 8 }
