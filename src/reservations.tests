fn version(since: DayNumber, arrival: DayNumber, departure: DayNumber) -> Version {
  Version { since, stay: Stay { arrival, departure, rooms: 1 } }
}

test "a stay first counts on the night of its arrival" {
  expect Reservation { versions: [version(5, 10, 13)] }.first_night() == 10
  expect Reservation { versions: [version(5, 10, 13), version(7, 8, 9)] }.first_night() == 8
  expect Reservation { versions: [version(5, 10, 13), version(7, 20, 21)] }.first_night() == 20
}

test "a stay that's entered late first counts on the day that it's entered" {
  expect Reservation { versions: [version(11, 10, 13)] }.first_night() == 11
  expect Reservation { versions: [version(5, 20, 21), version(12, 10, 13)] }.first_night() == 12
  expect Reservation { versions: [version(13, 10, 13)] }.first_night() is none
}

test "a no-show has a first night, but a stay that's canceled in time has none" {
  expect Reservation { versions: [version(5, 10, 13)], canceled: 11 }.first_night() == 10
  expect Reservation { versions: [version(5, 10, 13)], canceled: 10 }.first_night() is none
}
