import ./reservations { Rooms, Stay, Version }

fn version(since: DayNumber, arrival: DayNumber, departure: DayNumber, rooms: Rooms) -> Version {
  Version { since, stay: Stay { arrival, departure, rooms } }
}

fn curve(reservations: [Reservation], night: DayNumber, horizon: Size) -> Curve {
  of_nights(reservations, [night], horizon)[0]
}

test "a booking counts from the day that it's made" {
  booked = Reservation { versions: [version(8, 10, 11, 2)] }
  expect curve([booked], 10, 4) == [2, 2, 2, 0, 0]
  expect curve([booked, booked], 10, 1) == [4, 4]
  expect curve([], 10, 1) == [0, 0]
}

test "a stay covers each of its nights, but not its day of departure" {
  booked = Reservation { versions: [version(9, 10, 12, 1)] }
  expect curve([booked], 9, 3) == [0, 0, 0, 0]
  expect curve([booked], 11, 3) == [1, 1, 1, 0]
  expect curve([booked], 12, 3) == [0, 0, 0, 0]
}

test "rooms that were canceled later count until the day of the cancellation" {
  versions: List<Version> = [version(6, 10, 11, 3)]
  expect curve([Reservation { versions, canceled: 9 }], 10, 5) == [0, 0, 3, 3, 3, 0]
  expect curve([Reservation { versions, canceled: 6 }], 10, 5) == [0, 0, 0, 0, 0, 0]
  expect curve([Reservation { versions, canceled: 11 }], 10, 5) == [3, 3, 3, 3, 3, 0]
}

test "a change moves the rooms on the day that it's made" {
  moved = Reservation { versions: [version(6, 10, 11, 1), version(8, 11, 12, 4)] }
  expect curve([moved], 10, 5) == [0, 0, 0, 1, 1, 0]
  expect curve([moved], 11, 5) == [4, 4, 4, 4, 0, 0]
}

test "the last of a day's changes is the one that counts" {
  changed = Reservation {
    versions: [version(8, 10, 11, 1), version(9, 10, 11, 5), version(9, 10, 11, 2)],
  }

  expect curve([changed], 10, 2) == [2, 2, 1]
}

test "leaving early frees only the nights that remain" {
  shortened = Reservation { versions: [version(5, 10, 13, 1), version(11, 10, 11, 1)] }
  expect curve([shortened], 10, 2) == [1, 1, 1]
  expect curve([shortened], 12, 2) == [0, 0, 1]
}

test "each of several nights gets its own curve, even if a stay moves past some of them" {
  moved = Reservation { versions: [version(6, 14, 16, 1), version(9, 10, 11, 4)] }
  expect of_nights([moved], [9, 10, 12, 15, 16], 7).map(each => each.sum()) == [0, 8, 0, 1, 0]
  expect of_nights([moved], [], 7).is_empty()
}
