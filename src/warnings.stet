// Warns of holes in the files. The nights in a hole pass for nights that didn't sell, or that
// weren't holidays. It also warns of nights whose guests won't all have a room.
import system
import time { Date, DayNumber }
import ./compared { HotelPace }
import ./holidays { Calendar }
import ./ledger { Hotel, Ledger }
import ./plans { Plan }
import ./sizes { RoomsList, Sizes }

// A hotel that's open doesn't go more nights than this without a new guest.
const max_quiet_nights = 90

// Nearly all of a night's rooms are booked within this many days before it.
const booking_days = 90

const last_date = Date { year: 9999, month: 12, day: 31 }

// A yearly holiday, even one that moves, comes again after this many days.
const min_days_to_next = 320
const max_days_to_next = 400

// Nights in a row on which no stay began, including both ends.
data Lull { first: DayNumber, last: DayNumber }

// What the warnings go by, apart from the compared nights. `records` has every hotel, even with
// --hotel, and `as_of` is that option, if it was given.
pub data Inputs {
  records: read Ledger,
  calendar: read Calendar,
  rooms_list: read RoomsList,
  as_of: Date?,
  today_in_utc: Date,
}

// `hotel` names the hotel whose own warning this is, or is none for one about the whole run.
pub data Warning { hotel: Text?, line: LogLine }

// Every warning that a run has, in the order in which they're both printed and drawn.
pub fn of_run(inputs: Inputs, hotels: [HotelPace], plan: Plan) -> List<Warning> {
  general = future_date(inputs.as_of, inputs.records.last_day, inputs.today_in_utc)
    + unlisted_holidays(inputs.calendar, plan)
    + unknown_hotels(inputs.rooms_list, inputs.records.hotels)

  var found = general.map(words => Warning { hotel: none, line: safe_line(words) })
  for pace in hotels {
    own = short_export(pace)
      + early_end(pace, plan.as_of)
      + matched_lulls(pace, plan.as_of)
      + overbooking(pace)
    for words in own {
      found.push(Warning { hotel: pace.name(), line: safe_line("{pace.name()}: {words}") })
    }
  }

  found
}

// A name may have control characters, or one of the two others that SVG can't hold.
fn safe_line(warning: Str) -> LogLine {
  system.unquoted_line(warning.replace("\u{fffe}", "\u{fffd}").replace("\u{ffff}", "\u{fffd}"))
}

// Without --as-of, one mistyped date would move every hotel's nights into the future.
fn future_date(as_of: Date?, last_day: Date, today_in_utc: Date) -> List<Text> {
  // A hotel's date may be a day ahead of UTC.
  if as_of is not none or time.days_between(today_in_utc, last_day) <= 1 { return [] }
  [
    "the latest row is dated {last_day}, which is in the future; if that's a slip, mend it or give --as-of",
  ]
}

// Warns of each holiday that may be due on a coming night, but isn't listed again.
fn unlisted_holidays(calendar: Calendar, plan: Plan) -> List<Text> {
  first = plan.as_of.day_number() + 1 - max_days_to_next
  last = plan.as_of.day_number() + plan.nights - min_days_to_next
  calendar.lapses(first, last, max_days_to_next).map(night => {
    "the holiday {night.name} isn't listed in the {max_days_to_next} days"
      + " after {Date.from_day_number(night.day)}, so its next nights may be counted as ordinary"
  })
}

// A misspelled name would lose that hotel's sizes and closures.
fn unknown_hotels(list: RoomsList, hotels: [Hotel]) -> List<Text> {
  list.names_not_in(hotels.map(hotel => hotel.name))
    .map(name => "the rooms list names {name}, which has no reservations")
}

// An export of recent bookings lacks the older ones for its first nights.
fn short_export(pace: HotelPace) -> List<Text> {
  earliest = earliest_row(pace.hotel) else return []

  // A match is over before a coming night, so even the last date is after them all.
  complete_from = earliest.plus_days(booking_days) else last_date
  if not has_a_match(pace, earliest.day_number(), complete_from.day_number() - 1) { return [] }
  [
    "the earliest row is dated {earliest}, so matches before {complete_from} may lack bookings;"
      + " if so, add the older rows or give --history-from",
  ]
}

// Each hotel's export may end on a different day.
fn early_end(pace: HotelPace, as_of: Date) -> List<Text> {
  latest = latest_row(pace.hotel) else return []
  if latest >= as_of { return [] }
  ["the latest row is dated {latest}, so the days since count as having no bookings"]
}

// A lull does no harm unless a coming night is compared with it.
fn matched_lulls(pace: HotelPace, as_of: Date) -> List<Text> {
  long_lulls(pace.hotel, pace.sizes, as_of.day_number())
    .filter(lull => has_a_match(pace, lull.first, lull.last))
    .map(lull => {
      "no stay began from {Date.from_day_number(lull.first)} to {Date.from_day_number(lull.last)},"
        + " yet some of those nights are matches;"
        + " if the rows are wrong, mend them or give --history-from"
    })
}

fn overbooking(pace: HotelPace) -> List<Text> {
  nights = pace.nights.filter(coming => coming.size is some(size) and coming.held_now() > size)
  first = nights.first() else return []
  [
    "more rooms are held than are for sale on {nights.size} of the coming nights,"
      + " first on {first.night.date}",
  ]
}

fn earliest_row(hotel: Hotel) -> Date? {
  Date.from_day_number(try hotel.reservations.filter_map(each => each.first_day()).min())
}

fn latest_row(hotel: Hotel) -> Date? {
  Date.from_day_number(try hotel.reservations.filter_map(each => each.last_day()).max())
}

// These go by new stays and not by empty nights, which one long stay would hide.
fn long_lulls(hotel: Hotel, sizes: Sizes, as_of: DayNumber) -> List<Lull> {
  first_nights = hotel.reservations.filter_map(each => each.first_night())
  busy = Set.of(first_nights.filter(night => night <= as_of)).keys().sorted()

  var lulls = List<Lull>()
  for at, night in busy {
    last = if busy.get(at + 1) is some(next) { next - 1 } else { as_of }
    if sizes.open_nights(night + 1, last) > max_quiet_nights {
      lulls.push(Lull { first: night + 1, last })
    }
  }

  lulls
}

fn has_a_match(pace: HotelPace, first: Int, last: Int) -> Bool {
  pace.nights.any(
    coming => coming.matches.any(past => first <= past.night.date.day_number() <= last)
  )
}
