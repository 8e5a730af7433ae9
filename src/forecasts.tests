const standard = Policy { min_matches: 3, margin: 15 }

// From two days out, these picked up 30, 40 and 70 rooms.
const three: List<Curve> = [[90, 80, 60], [100, 70, 60], [120, 90, 50]]

test "the likely count is what's held plus the median pickup" {
  expect forecast(20, 2, three, standard)
    == Forecast { likely: 60, low: 50, high: 90, usual: 100, outlook: :weak }
  expect forecast(20, 1, three, standard)?.likely == 50
}

test "too few matches give no forecast" {
  expect forecast(20, 2, three[..each(0..3)], standard) is none
  expect forecast(20, 2, three[..1], Policy { ..standard, min_matches: 1 })?.likely == 50
}

test "a night is weak or strong only beyond the margin" {
  expect forecast(44, 2, three, standard)?.outlook == :weak
  expect forecast(each(45, 75), 2, three, standard)?.outlook == :normal
  expect forecast(76, 2, three, standard)?.outlook == :strong
}

test "cancellations can lower a forecast, but not below nothing" {
  shrinking: List<Curve> = [[10, 30], [10, 20], [10, 12]]
  expect forecast(15, 1, shrinking, standard)
    == Forecast { likely: 5, low: 0, high: 13, usual: 10, outlook: :weak }
}

test "an empty night isn't weak if its matches were empty too" {
  closed: List<Curve> = [[0, 0], [0, 0], [0, 0]]
  expect forecast(0, 1, closed, standard)?.outlook == :normal
}

test "the likely path joins what's held to the likely count" {
  expect likely_path(20, 2, three) == [60, 40, 20]
}

test "each figure is worked out in full, and then capped at the size" {
  expect forecast(20, 2, three, standard, size: 70)
    == Forecast { likely: 60, low: 50, high: 70, usual: 70, outlook: :normal }
  expect forecast(20, 2, three, standard, size: 45)
    == Forecast { likely: 45, low: 45, high: 45, usual: 45, outlook: :sell_out }
}

test "a night is a sell-out only if likely reaches the size" {
  expect forecast(80, 2, three, standard, size: 121)?.outlook == :strong
  expect forecast(80, 2, three, standard, size: 120)?.outlook == :sell_out
}

test "the likely path stops at the size, but begins at all that's held" {
  expect likely_path(20, 2, three, size: 50) == [50, 40, 20]
  expect likely_path(20, 2, three, size: 15) == [15, 15, 20]
}
