// Invents a small chain, and works out its nights slowly from README.md and NOTES.md alone.
// It imports nothing from the program, so that the two can't share a mistake.
import random { Rng }
import time { Date }

// A cancellation has no rooms.
data Event { hotel: Text, id: Int, word: Text, day: Int, arrival: Int, departure: Int, rooms: Int }

data SizeRow { hotel: Text, from: Int, rooms: Int }

// Each reservation's events are in the order in which they happened. Not every chain has a rooms
// list.
pub data Chain {
  events: List<Event>,
  holidays: List<(Int, Text)>,
  sizes: List<SizeRow>?,
  as_of: Int,
  nights: Int,
  days: Int,
  history_from: Int?,
  season: Int,
  min_matches: Int,
  margin: Int,
  last_year: Bool,
}

pub data Figures { likely: Int, low: Int, high: Int, usual: Int, outlook: Text }

// A curve's item n is the rooms held n days out. `so_far` begins at `days_left`.
pub data Worked {
  hotel: Text,
  date: Date,
  size: Int?,
  days_left: Int,
  so_far: List<Int>,
  matches: List<(Date, List<Int>)>,
  last_year: (Date, List<Int>)?,
  figures: Figures?,
  holiday: Text,
}

pub const hotels: List<Text> = ["Abbey", "Inn"]

fn date(day: Int) -> Date { Date.from_day_number(day) }

// Most of the trade is in the last few weeks, and at the same time a year before.
fn some_day(edit rng: Rng, today: Int) -> Int {
  today + 12 - rng.below(45) - if rng.chance(0.3) { 355 } else { 0 }
}

// Some stays are for day use. Some are entered, changed or canceled after their arrival.
fn story(edit rng: Rng, hotel: Str, id: Int, arrival: Int) -> List<Event> {
  var events = List<Event>(), day = arrival + 2 - rng.below(16)
  for at in 0..1 + rng.below(3) {
    first = arrival + rng.below(3)
    departure = first + rng.below(7)
    word = if at == 0 { "booked" } else { "changed" }
    events.push(Event { hotel, id, word, day, arrival: first, departure, rooms: 1 + rng.below(5) })

    // The file is shuffled, so two changes on one day would have no order.
    day += rng.below(4) + if at == 0 { 0 } else { 1 }
  }

  if rng.chance(0.3) {
    events.push(Event { hotel, id, word: "canceled", day, arrival: 0, departure: 0, rooms: 0 })
  }

  events
}

// A booking for day use at one of the hotels, made at any time up to the as-of day.
pub fn Chain.day_use_row(self, edit rng: Rng, id: Str) -> Text {
  booked = date(min(some_day(edit rng, @as_of), @as_of))
  day = date(some_day(edit rng, @as_of) - rng.below(2) * rng.below(400))
  "{hotels[rng.below(2)]},{id},booked,{booked},{day},{day},{1 + rng.below(50)}"
}

// The days run from before the new year until after the leap day of 2024.
pub fn invent(edit rng: Rng) -> Chain {
  as_of = Date { year: 2023, month: 12, day: 15 }.day_number() + rng.below(100)
  var events = List<Event>()
  for hotel in hotels {
    for id in 0..1 + rng.below(40) {
      events += story(edit rng, hotel, id, some_day(edit rng, as_of))
    }
  }

  var holidays = List<(Int, Text)>()
  for name in ["Fair", "Gala"] {
    for first in [as_of + rng.below(6), some_day(edit rng, as_of), some_day(edit rng, as_of)] {
      for day in first..first + rng.below(3) { holidays.push((day, name)) }
    }
  }

  Chain {
    events,
    holidays,
    as_of,
    nights: 1 + rng.below(9),
    days: 1 + rng.below(12),
    history_from: if rng.chance(0.3) { some_day(edit rng, as_of) } else { none },
    season: [0, 7, 20, 21, 21, 30][rng.below(6)],
    min_matches: 1 + rng.below(4),
    margin: rng.below(60),
    sizes: if rng.chance(0.6) { some_sizes(edit rng, as_of) } else { none },
    last_year: rng.chance(0.6),
  }
}

// The sizes are about what these hotels sell, and several are just three quarters of another.
fn some_sizes(edit rng: Rng, as_of: Int) -> List<SizeRow> {
  var rows = List<SizeRow>()
  for hotel in hotels {
    for _ in 0..rng.below(8) {
      from = if rng.chance(0.3) { as_of + rng.below(6) } else { some_day(edit rng, as_of) }
      if rows.any(row => row.hotel == hotel and row.from == from) { continue }
      rows.push(SizeRow { hotel, from, rooms: [0, 0, 2, 3, 4, 6, 8, 9, 12, 13, 40][rng.below(11)] })
    }
  }

  // These hotels have no reservations.
  for at in 0..rng.below(4) {
    hotel = ["Abey", "abey", "Ritz", "inns"][rng.below(4)]
    rows.push(SizeRow { hotel, from: as_of - at, rooms: 0 })
  }

  rng.shuffle(edit rows)
  rows
}

// A list with gaps of about 400 days, in any order. Many of its nights are about 400 days before
// the first coming night, or 320 before the last.
pub fn patchy_holidays(edit rng: Rng, as_of: Int, nights: Int) -> List<(Int, Text)> {
  var holidays = List<(Int, Text)>()
  for _ in 0..rng.below(8) {
    name = ["expo", "Fair", "FAIR", "Gala"][rng.below(4)]
    var day = as_of + [-400, nights - 320, rng.below(1200) - 600][rng.below(3)] + rng.below(4) - 1
    for _ in 0..1 + rng.below(3) {
      holidays.push((day, name))
      day += [0, 1, 399, 400, 401][rng.below(5)]
    }
  }

  rng.shuffle(edit holidays)
  holidays
}

pub fn Chain.reservations_file(self, edit rng: Rng) -> Text {
  var lines = @events.map(event => {
    stay = if event.rooms == 0 {
      ",,"
    } else {
      "{date(event.arrival)},{date(event.departure)},{event.rooms}"
    }

    "{event.hotel},{event.id},{event.word},{date(event.day)},{stay}"
  })

  rng.shuffle(edit lines)
  "hotel,reservation,event,date,arrival,departure,rooms\n" + lines.join("\n")
}

pub fn Chain.holidays_file(self) -> Text {
  "date,holiday\n" + @holidays.map(((day, name)) => "{date(day)},{name}").join("\n")
}

pub fn Chain.sizes_file(self) -> Text {
  lines = (@sizes else []).map(row => "{row.hotel},{date(row.from)},{row.rooms}")
  "hotel,from,rooms\n" + lines.join("\n")
}

// The rooms list is expected in a file called rooms.csv.
pub fn Chain.options(self) -> Text {
  rooms = if @sizes is none { "" } else { " --rooms rooms.csv" }
  history = if @history_from is some(day) { " --history-from {date(day)}" } else { "" }
  last_year = if @last_year { " --last-year" } else { "" }
  "--as-of {date(@as_of)} --nights {@nights} --days {@days} --season {@season}"
    + " --min-matches {@min_matches} --margin {@margin}{history}{rooms}{last_year}"
}

fn Chain.size_on(self, hotel: Str, night: Int) -> Int? {
  (try @sizes)
    .filter(row => row.hotel == hotel and row.from <= night)
    .max_by(row => row.from)?.rooms
}

// The rooms of each reservation. Each event writes over what its reservation held before.
fn Chain.book(self, hotel: Str, night: Int, day: Int) -> [Int; 40] {
  var book = [0; 40]
  for event in @events {
    if event.day <= day and event.hotel == hotel {
      book[event.id] = if event.arrival <= night < event.departure { event.rooms } else { 0 }
    }
  }

  book
}

fn Chain.held(self, hotel: Str, night: Int, day: Int) -> Int { @book(hotel, night, day).sum() }

fn Chain.curve(self, hotel: Str, night: Int) -> List<Int> {
  List.filled_by(max(@days, @nights) + 1, days_left => @held(hotel, night, night - days_left))
}

// Such as ["Fair", "Gala, night 2"].
fn Chain.holidays_on(self, day: Int) -> List<Text> {
  var labels = List<Text>()
  for (listed, name) in @holidays {
    if listed != day { continue }
    var nth = 1
    while @holidays.has((day - nth, name)) { nth += 1 }
    labels.push_unique(if nth == 1 { name } else { "{name}, night {nth}" })
  }

  labels
}

fn in_year(year: Int, day: Int) -> Int {
  month = date(day).month
  moved = Date.of(year, month, date(day).day) else Date { year, month, day: 28 }
  moved.day_number()
}

fn Chain.is_match(self, night: Int, past: Int) -> Bool {
  ours = @holidays_on(night)
  theirs = @holidays_on(past)
  if not ours.is_empty() or not theirs.is_empty() { return ours.any(each => theirs.has(each)) }
  (night - past) % 7 == 0
    and [2021, 2022, 2023].any(
      year => (in_year(year, past) - in_year(2022, night)).abs() <= @season
    )
}

fn Chain.is_left_out(self, hotel: Str, night: Int, past: Int) -> Bool {
  size = @size_on(hotel, night) else return false
  size == 0 or (@size_on(hotel, past) is some(then) and F64(then) < 0.75 * F64(size))
}

fn Chain.nights_on_record(self, hotel: Str) -> List<Int> {
  var first = @as_of - 400
  while first <= @as_of and @held(hotel, first, first) == 0 { first += 1 }
  List
    .filled_by(@as_of + 1 - first, at => first + at)
    .filter(day => day >= (@history_from else day))
}

// The night to show as last year's, if there's one to compare with.
fn Chain.last_years_night(self, hotel: Str, night: Int, on_record: [Int]) -> Int? {
  if not @last_year { return none }
  usual = night - 364
  choices: List<Int> = if @holidays_on(night).is_empty() {
    [usual]
  } else {
    @holidays.map(listed => listed.0).filter(day => (day - usual).abs() < 182)
  }

  past = try choices.filter(day => @is_match(night, day)).min_by(day => ((day - usual).abs(), day))
  is_closed = [night, past].any(day => @size_on(hotel, day) == 0)
  if on_record.has(past) and not is_closed { past } else { none }
}

// Drops the lowest and the highest count until one or two are left.
pub fn median(counts: [Int]) -> Int {
  var left = counts.sorted()
  while left.size > 2 { left = left[1..left.size - 1] }
  left.sum().floor_div(left.size)
}

pub fn within_size(count: Int, size: Int?) -> Int { count.clamp(0, size else Int.max_value()) }

fn Chain.figures(self, held: Int, days_left: Int, curves: [List<Int>], size: Int?) -> Figures? {
  if curves.size < @min_matches { return none }
  ends = curves.map(curve => held + curve[0] - curve[days_left]).sorted()
  likely = within_size(median(ends), size)
  usual = within_size(median(curves.map(curve => curve[0])), size)
  is_normal = (likely - usual).abs() * 100 <= usual * @margin
  judged = if is_normal { "normal" } else if likely < usual { "WEAK" } else { "strong" }
  Figures {
    likely,
    low: within_size(ends[0], size),
    high: within_size(ends[ends.size - 1], size),
    usual,
    outlook: if size == likely { "sell-out" } else { judged },
  }
}

pub fn Chain.work_out(self, hotel: Str) -> List<Worked> {
  on_record = @nights_on_record(hotel)
  List.filled_by(@nights, at => {
    days_left = at + 1
    night = @as_of + days_left
    size = @size_on(hotel, night)
    so_far = copy @curve(hotel, night)[days_left..]
    matches = on_record
      .filter(past => @is_match(night, past) and not @is_left_out(hotel, night, past))
      .map(past => (date(past), @curve(hotel, past)))
    Worked {
      hotel,
      date: date(night),
      size,
      days_left,
      figures: @figures(so_far[0], days_left, matches.map(past => past.1), size),
      so_far,
      matches,
      last_year: @last_years_night(hotel, night, on_record)
        .map(past => (date(past), @curve(hotel, past))),
      holiday: @holidays_on(night).join(" + "),
    }
  })
}

pub fn weekday(night: Date) -> Text {
  ["Mon", "Tue", "Wed", "Thu", "Fri", "Sat", "Sun"][night.weekday() - 1]
}

// Such as "66%".
pub fn Worked.occupancy(self) -> Text? {
  (some(made), some(size)) = (@figures, @size) else return none
  var percent = 100
  while percent * size > 100 * made.likely { percent -= 1 }
  "{percent}%"
}

// The cells ly-held, ahead and ly-final.
fn Worked.beside_last_year(self) -> Text {
  (_, curve) = @last_year else return "- - -"
  (now, then) = (@so_far[0], curve[@days_left])
  ahead = if now == then { "0" } else if now > then { "+{now - then}" } else { "-{then - now}" }
  "{then} {ahead} {curve[0]}"
}

// The night's line in the table, with single spaces.
pub fn Chain.line(self, night: Worked) -> Text {
  size = night.size.map(rooms => "{rooms}") else "-"
  sized = if @sizes is none { "" } else { " {size} {night.occupancy() else "-"}" }
  rest = match night.figures {
    some(made) =>
      "{made.likely} {made.low}-{made.high} {made.usual}{sized} {night.matches.size} {made.outlook}"
    none if night.size == 0 => "- - -{sized} 0 closed"
    none => "- - -{sized} {night.matches.size} no forecast"
  }

  held = "{night.so_far[0]}" + if @last_year { " {night.beside_last_year()}" } else { "" }
  "{night.hotel} {weekday(night.date)} {night.date} {held} {rest} {night.holiday}".trim()
}

fn Chain.matched_days(self, hotel: Str) -> List<Int> {
  @work_out(hotel).flat_map(night => night.matches.map(past => past.0.day_number()))
}

// Moves one of each hotel's bookings back to about 90 days before its first match. It may be for
// day use, or be canceled later.
pub fn Chain.book_early(edit self, edit rng: Rng) {
  for hotel in hotels {
    day = (@matched_days(hotel).min() else continue) - 88 - rng.below(4)
    id = rng.choice(@events.filter(event => event.hotel == hotel).map(event => event.id))
    for edit event in @events {
      if event.hotel == hotel and event.id == id and event.word == "booked" {
        event.day = min(event.day, day)
      }
    }
  }
}

// The warning that some match has no row from 90 or more days before it, if one hasn't.
fn Chain.late_start(self, hotel: Str) -> List<Text> {
  days = @events.filter(event => event.hotel == hotel).map(event => event.day)
  if @matched_days(hotel).all(night => days.any(day => night - day >= 90)) { return [] }
  earliest = days.min() else panic("each hotel has rows")
  [
    "the earliest row is dated {date(earliest)}, so matches before {date(earliest + 90)} may lack"
      + " bookings; if so, add the older rows or give --history-from",
  ]
}

// The warning that the hotel's rows stop before the as-of day, if they do.
fn Chain.early_end(self, hotel: Str) -> List<Text> {
  days = @events.filter(event => event.hotel == hotel).map(event => event.day)
  if days.any(day => day >= @as_of) { return [] }
  latest = date(days.max() else panic("each hotel has rows"))
  ["the latest row is dated {latest}, so the days since count as having no bookings"]
}

// The nights that ended with a reservation's rooms held for the first time.
fn Chain.first_nights(self, hotel: Str) -> Set<Int> {
  var ids = Set<Int>(), nights = Set<Int>()
  for night in @as_of - 400..=@as_of {
    for id, rooms in @book(hotel, night, night) {
      if rooms > 0 and ids.add(id) { nights.add(night) }
    }
  }

  nights
}

// Looks both ways from each match, and warns if it's among more than 90 nights with no new stay.
// Closed nights don't count.
fn Chain.doubtful_matches(self, hotel: Str) -> List<Text> {
  began = @first_nights(hotel)
  var found = List<Text>()
  for night in @matched_days(hotel).sorted().filter(night => not began.has(night)) {
    var first = night, last = night
    while not began.has(first - 1) { first -= 1 }
    while last < @as_of and not began.has(last + 1) { last += 1 }
    stretch = List.filled_by(last + 1 - first, at => first + at)
    if stretch.size - stretch.count(day => @size_on(hotel, day) == 0) <= 90 { continue }
    found.push_unique(
      "no stay began from {date(first)} to {date(last)}, yet some of those nights are matches;"
        + " if the rows are wrong, mend them or give --history-from"
    )
  }

  found
}

fn Chain.overbooking(self, hotel: Str) -> List<Text> {
  var count = 0, first = 0
  for night in reverse @as_of + 1..=@as_of + @nights {
    size = @size_on(hotel, night) else continue
    if @held(hotel, night, @as_of) <= size { continue }
    count += 1
    first = night
  }

  if count == 0 { return [] }
  ["more rooms are held than are for sale on {count} of the coming nights, first on {date(first)}"]
}

// The warnings that a holiday may be due among the coming nights, yet isn't listed.
pub fn Chain.unlisted_holidays(self) -> List<Text> {
  var found = List<(Int, Text, Text)>()
  for (day, name) in @holidays {
    key = name.lower_ascii()
    days = @holidays.filter(other => other.1.lower_ascii() == key).map(other => other.0)
    if days.any(other => 1 <= other - day <= 400) { continue }
    if found.any(other => other.0 == day and other.1 == key) { continue }
    for night in @as_of + 1..=@as_of + @nights {
      if 320 <= night - day <= 400 { found.push_unique((day, key, name)) }
    }
  }

  found.sorted().map(((day, _, name)) => {
    "pace: the holiday {name} isn't listed in the 400 days after {date(day)},"
      + " so its next nights may be counted as ordinary"
  })
}

pub fn Chain.unknown_hotels(self) -> List<Text> {
  ["abey", "inns", "ritz"]
    .filter_map(key => (@sizes else []).first_where(row => row.hotel.lower_ascii() == key)?.hotel)
    .map(name => "pace: the rooms list names {name}, which has no reservations")
}

// The lines on standard error.
pub fn Chain.warnings(self) -> List<Text> {
  @unlisted_holidays() + @unknown_hotels() + hotels.flat_map(hotel => {
    own = @late_start(hotel) + @early_end(hotel) + @doubtful_matches(hotel) + @overbooking(hotel)
    own.map(warning => "pace: {hotel}: {warning}")
  })
}
