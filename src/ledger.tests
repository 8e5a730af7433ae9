import ./curves
import ./fixtures { date, ledger_header }

const booking = "Inn,1,booked,2026-03-05,2026-03-10,2026-03-11,2"

fn ledger_of(lines: [Str]) -> Ledger { parse(ledger_header + lines.join("\n")) }

fn mistake_in(lines: [Str]) -> Text {
  _ = ledger_of(lines) catch e { return "{e.line}: {e.message}" }
  "none"
}

fn march_10(hotel: Hotel) -> List<Int> {
  curves.of_nights(hotel.reservations, [date("2026-03-10").day_number()], 6)[0]
}

test "rows may come in any order" {
  ledger = ledger_of([
    "Inn,1,cancelled,2026-03-09,2026-03-10,2026-03-11,0",
    "Inn,1,changed,2026-03-07,2026-03-10,2026-03-11,3",
    "Inn,1,changed,2026-03-05,2026-03-10,2026-03-11,1",
    booking,
  ])

  expect march_10(ledger.hotels[0]) == [0, 0, 3, 3, 1, 1, 0]
  expect ledger.last_day == date("2026-03-09")
}

test "a day's changes follow its booking in the file's order, and its cancellation comes last" {
  five = "Inn,1,changed,2026-03-05,2026-03-10,2026-03-11,5"
  three = "Inn,1,changed,2026-03-05,2026-03-10,2026-03-11,3"
  canceled = "Inn,1,canceled,2026-03-05,,,"
  expect march_10(ledger_of([five, three, booking]).hotels[0])[0] == 3
  expect march_10(ledger_of([three, booking, five]).hotels[0])[0] == 5
  expect march_10(ledger_of([canceled, five, booking]).hotels[0])[0] == 0
}

test "ids that differ in case are different reservations" {
  lines = ["a", "A"].map(id => "Inn,{id},booked,2026-03-05,2026-03-10,2026-03-11,2")
  expect march_10(ledger_of([lines[0], lines[1]]).hotels[0])[0] == 4
}

test "each hotel has its own ids, however its name is capitalized" {
  hotels = ledger_of([
    booking,
    "abbey,1,booked,2026-03-10,2026-03-10,2026-03-11,7",
    "INN,2,booked,2026-03-10,2026-03-10,2026-03-11,1",
  ]).hotels

  expect hotels.map(hotel => "{hotel.name} {march_10(hotel)[0]}") == ["abbey 7", "Inn 3"]
}

test "a spreadsheet's export is read" {
  text = "\u{feff}Rooms, Guest, Hotel, Reservation, Event, Date, Arrival, Departure\r\n"
    + "2,\"Lee, Ann\", Inn , 1, Booked, 2026-03-05, 2026-03-10, 2026-03-11\r\n,,,,,,,\r\n"
  expect parse(text) == ledger_of([booking])
}

test "an empty row doesn't end the file, and still counts as a line" {
  empty = each("", ",,,,,,", " , ,,,,,")
  other = "Inn,2,booked,2026-03-05,2026-03-10,2026-03-11,1"
  expect ledger_of([booking, empty, other]) == ledger_of([booking, other])
  expect mistake_in([booking, empty, booking]) == "4: reservation 1 is booked twice"
}

test "an empty row may be of any length, and may come before the header" {
  empty = each(" ", "\t", ",,", ",,,,,,,,,")
  expect ledger_of([booking, empty]) == ledger_of([booking])
  expect parse("{empty}\n{ledger_header}{booking}") == ledger_of([booking])
}

test "columns that aren't used may share a name" {
  expect parse("Name,{each("Name", "name")},{ledger_header}Ann Lee,Sun Tours,{booking}")
    == ledger_of([booking])
}

test "a history that can't have happened is refused" {
  canceled = "Inn,1,canceled,2026-03-06,,,"
  changed = "Inn,1,changed,2026-03-07,2026-03-10,2026-03-11,1"
  expect mistake_in([booking, booking]) == "3: reservation 1 is booked twice"
  expect mistake_in([changed]) == "2: reservation 1 is changed before it's booked"
  expect mistake_in([booking, "Inn,1,canceled,2026-03-04,,,"])
    == "3: reservation 1 is canceled before it's booked"
  expect mistake_in([booking, changed, canceled])
    == "3: reservation 1 is changed after it's canceled"
  expect mistake_in([booking, canceled, booking.replace("03-05", "03-08")])
    == "4: reservation 1 is booked twice"
  expect mistake_in([booking, canceled, canceled]) == "4: reservation 1 is canceled twice"
}

test "a bad row is refused, with its line" {
  expect mistake_in([]) == "1: there are no reservations"
  expect parse("") fails BadRow { line: 1, message: "the header has no column called hotel" }
  expect mistake_in(["Inn,1,held,2026-03-05,,,"]) == "2: event: must be booked, changed or canceled"
  expect mistake_in(["Inn,1,booked,2026-03-05,2026-03-10,,1"])
    == "2: a booking or a change needs its arrival, departure and rooms"
  expect mistake_in(["Inn,1,booked,2026-03-05,2026-03-10,2026-03-09,1"])
    == "2: departure: can't be before the arrival"
  expect mistake_in(["Inn,1,booked,2026-03-05,2026-03-10,2026-03-10,1"]) == "none"
  expect mistake_in(["Inn,1,booked,2026-03-05,2026-03-10,2026-03-11,0"])
    == "2: rooms: must be from 1 to 1,000,000"
  expect mistake_in(["Inn,1,booked,2026-03-05,2026-03-10,2026-03-11,1000000"]) == "none"
  expect mistake_in(["Inn,1,booked,2026-03-05,2026-03-10,2026-03-11,1000001"])
    == "2: rooms: must be from 1 to 1,000,000"
  expect mistake_in([booking, "Inn,1,canceled,2026-02-30,,,"])
    == "3: date: must be a date, such as 2026-01-02"
  expect mistake_in([" ,1,canceled,2026-03-05,,,"]) == "2: hotel: can't be blank"
  expect mistake_in(["Inn,1"]) == "2: a row has a different number of cells than the header"
}

test "a damaged file is read or refused, and never panics" (position: u16, byte: u8) {
  var bytes = concat([
    ledger_header,
    booking,
    "\nInn,1,changed,2026-03-07,2026-03-10,2026-03-12,1",
    "\nInn,1,canceled,2026-03-08,,,",
  ])
  bytes[Int(position) % bytes.size] = byte
  _ = parse(bytes.utf8_lossy()) catch e { expect e.line >= 1 }
}

type Few = Int where 0 <= it <= 3
data Step { wait: Few, arrival: Few, extra_nights: Few, extra_rooms: Few }
data Story { booking: Step, changes: [Step?; 2], cancel_after: Few? }

// The model is a clerk's book with a figure for each day of March, which each event writes over
// from its day on.
test "curves from a file agree with a book that's kept day by day" (stories: List<Story>) {
  var lines: List<Text> = ["Inn,other,booked,2026-01-01,2026-01-01,2026-01-02,1"]
  var totals = [0; 15]
  for id, story in stories {
    var book = [0; 15], day = 1
    for at, step in [story.booking] + story.changes.filter_map(change => change) {
      day += step.wait
      arrival = 8 + step.arrival
      last_night = arrival + step.extra_nights
      rooms = 1 + step.extra_rooms
      event = if at == 0 { "booked" } else { "changed" }
      lines.push("Inn,{id},{event},{march(day)},{march(arrival)},{march(last_night + 1)},{rooms}")
      for later in day..15 {
        book[later] = if arrival <= 10 <= last_night { rooms } else { 0 }
      }
    }

    if story.cancel_after is some(wait) {
      lines.insert(0, "Inn,{id},canceled,{march(day + wait)},,,")
      for later in day + wait..15 { book[later] = 0 }
    }

    for each_day in 1..15 { totals[each_day] += book[each_day] }
  }

  hotel = parse(ledger_header + lines.join("\n")).hotels[0]
  expect curves.of_nights(hotel.reservations, [date(march(10)).day_number()], 9)[0]
    == totals[1..=10].reversed()
}

// A stay's cells, each of which may be a little more or less than in any other.
data Cells { arrival: Few, extra_nights: Few, extra_rooms: Few }

fn Cells.stay(self) -> [Int; 3] {
  [10 + @arrival, 11 + @arrival + @extra_nights, 1 + @extra_rooms]
}

// `offsets` says how far each of the cancellation's cells is from the last stay's, unless it's
// empty. Its rooms may be written with either sign.
test "a cancellation is refused exactly when it leaves out some of the last stay" (
  first: Cells,
  changes: [Cells?; 2],
  offsets: [Few?; 3],
  is_one_day: Bool,
  is_negated: Bool,
) {
  stays = ([first] + changes.filter_map(change => change)).map(cells => cells.stay())
  var lines = List.filled_by(stays.size, at => {
    [arrival, departure, rooms] = stays[at]
    event = if at == 0 { "booked" } else { "changed" }
    day = if is_one_day { 3 } else { 1 + at }
    "Inn,G,{event},{march(day)},{march(arrival)},{march(departure)},{rooms}"
  })

  last = stays[stays.size - 1]
  said = List.filled_by(3, at => offsets[at].map(offset => last[at] + offset - 2))
  dates = said[..2].map(day => day.map(each => march(each)) else "").join(",")
  cell = said[2].map(rooms => "{if is_negated { -rooms } else { rooms }}") else ""
  lines.insert(0, "Inn,G,canceled,{march(3)},{dates},{cell}")

  var is_left_out = false
  for night in last[0]..last[1] {
    if night < (said[0] else 0) or night >= (said[1] else 31) { is_left_out = true }
  }

  if said[2] is some(rooms) and rooms != 0 and last[2] - rooms.abs() > 0 { is_left_out = true }
  expect mistake_in(lines.map(line => line[..]))
    == if is_left_out { "2: reservation G is canceled only in part; use a change" } else { "none" }
}

fn march(day: Int) -> Text { "2026-03-{day.zero_pad(2)}" }
