// Reads the file of bookings, changes and cancellations, and gathers its rows into reservations.
import csv
import time { Date, DayNumber }
import ./names
import ./reservations { Reservation, Rooms, Stay, Version, held }
import ./sheet { BadRow, Name, Row }

part proofs/ledger

pub data Hotel { name: Text, reservations: List<Reservation> }

// The hotels are in order of name. `last_day` is the date of the latest row.
pub data Ledger { hotels: List<Hotel>, last_day: Date }

data Entry {
  hotel: Name,
  reservation: Name,
  event: Text,
  date: Date,
  arrival: Date?,
  departure: Date?,
  rooms: Int?,
}

Entry is csv.Csv

// What a cancellation's row says of the stay that it ends. An empty cell says nothing.
data Cancellation { arrival: DayNumber?, departure: DayNumber?, rooms: Int? }

// Whether a cancellation's cells take in this many rooms on `night`. Only an empty cell or a 0
// sets no limit on the rooms.
spec fn Cancellation.takes_in(self, night: Int, rooms: Int) -> Bool {
  named = @rooms else 0
  (@arrival else night) <= night < (@departure else night + 1)
    and (named == 0 or rooms <= max(named, -named))
}

fn Cancellation.is_partial(self, stay: Stay) -> Bool {
  claim if stay.arrival < stay.departure {
    result == any night in stay.arrival..stay.departure { not @takes_in(night, stay.rooms) }
  }

  // Some exports write a cancellation's rooms as a negative.
  (@rooms is some(rooms) and rooms != 0 and -stay.rooms < rooms < stay.rooms)
    or (@arrival is some(arrival) and arrival > stay.arrival)
    or (@departure is some(departure) and departure < stay.departure)
}

type Action = booked(Stay) | changed(Stay) | canceled(Cancellation)
data Event { line: Int, date: Date, action: Action }

// One hotel's events, by the id of their reservation.
data HotelEvents { name: Text, by_id: Map<Text, List<Event>> = Map() }

pub fn parse(text: Str) -> Ledger {
  rows = sheet.rows<Entry>(text)
  last_day = rows.map(row => row.record.date).max()
    else fail BadRow { line: 1, message: "there are no reservations" }

  var hotels = List<Hotel>()
  for _, hotel in gather(rows) {
    hotels.push(Hotel {
      name: hotel.name,
      reservations: hotel.by_id.map((id, events) => replay(id, events)),
    })
  }

  hotels.sort_by(hotel => names.key(hotel.name))
  Ledger { hotels, last_day }
}

// Whether `event` says what `row` does.
spec fn tells(event: Event, row: Row<Entry>) -> Bool {
  entry = row.record
  word = entry.event.lower_ascii()
  event.line == row.line and event.date == entry.date and match event.action {
    :booked(stay) => word == "booked" and is_stay_of(stay, entry)
    :changed(stay) => word == "changed" and is_stay_of(stay, entry)
    :canceled(said) => (word == "canceled" or word == "cancelled")
      and said.arrival == entry.arrival?.day_number()
      and said.departure == entry.departure?.day_number()
      and said.rooms == entry.rooms
  }
}

spec fn is_stay_of(stay: Stay, entry: Entry) -> Bool {
  entry.arrival is some(arrival)
    and stay.arrival == arrival.day_number()
    and entry.departure is some(departure)
    and stay.departure == departure.day_number()
    and entry.rooms == stay.rooms
}

spec fn rows_for(rows: [Row<Entry>], hotel_key: [u8], id: [u8]) -> [Row<Entry>] {
  rows.filter(row => names.key(row.record.hotel) == hotel_key and row.record.reservation == id)
}

spec fn events_for(by_hotel: Map<Text, HotelEvents>, hotel_key: Text, id: Text) -> [Event] {
  hotel = by_hotel.get(hotel_key) else return []
  hotel.by_id.get(id) else []
}

spec fn tell(events: [Event], rows: [Row<Entry>]) -> Bool {
  events.size == rows.size and every at, event in events { tells(event, rows[at]) }
}

// Sorts the rows by hotel, and then by reservation.
fn gather(rows: [Row<Entry>]) -> Map<Text, HotelEvents> {
  // Each reservation gets all of its own rows in the file's order, and none of another hotel's.
  claim if succeeds {
    every hotel_key: Text {
      every id: Text {
        tell(events_for(result, hotel_key, id), rows_for(rows, hotel_key, id))
      }
    }
  }

  var by_hotel = Map<Text, HotelEvents>()
  for at, row in rows {
    invariant every hotel_key: Text {
      every id: Text {
        tell(events_for(by_hotel, hotel_key, id), rows_for(rows[..at], hotel_key, id))
      }
    }

    entry = row.record
    event = Event { line: row.line, date: entry.date, action: entry.action(row.line) }
    edit hotel =
      by_hotel.get_or_insert_by(names.key(entry.hotel), () => HotelEvents { name: entry.hotel })

    hotel.by_id.get_or_insert(entry.reservation, []).push(event)
  }

  by_hotel
}

fn Entry.action(self, line: Int) -> Action {
  match @event.lower_ascii() {
    "booked" => :booked(@stay(line))
    "changed" => :changed(@stay(line))
    "canceled" | "cancelled" => :canceled(Cancellation {
      arrival: @arrival?.day_number(),
      departure: @departure?.day_number(),
      rooms: @rooms,
    })
    else => fail BadRow { line, message: "event: must be booked, changed or canceled" }
  }
}

fn Entry.stay(self, line: Int) -> Stay {
  (some(first), some(end), some(count)) = (@arrival, @departure, @rooms) else fail BadRow {
    line,
    message: "a booking or a change needs its arrival, departure and rooms",
  }

  rooms = Rooms.of(count) else fail BadRow { line, message: "rooms: must be from 1 to 1,000,000" }
  arrival = first.day_number()
  departure = end.day_number()
  if departure < arrival {
    fail BadRow { line, message: "departure: can't be before the arrival" }
  }

  Stay { arrival, departure, rooms }
}

// Dates have no time of day, so this orders one day's events. Its changes keep the file's order.
table order_in_day(action: Action) -> Int {
  :booked(_)   => 0
  :changed(_)  => 1
  :canceled(_) => 2
}

spec fn Event.day(self) -> Int { @date.day_number() }

// There's one booking, which nothing predates, and at most one cancellation, which nothing follows.
spec fn is_possible(events: [Event]) -> Bool {
  events.count(event => event.action is :booked(_)) == 1
    and events.count(event => event.action is :canceled(_)) <= 1
    and every a in events {
      every b in events {
        if a.action is :booked(_) or b.action is :canceled(_) { a.day() <= b.day() }
      }
    }
}

spec fn overrules(event: Event, other: Event) -> Bool {
  if event.day() != other.day() { return event.day() > other.day() }
  match (event.action, other.action) {
    (:changed(_), :changed(_)) => event.line > other.line
    (:changed(_), :booked(_)) | (:canceled(_), :booked(_) | :changed(_)) => true
    else => false
  }
}

spec fn is_last_word(event: Event, events: [Event], day: Int) -> Bool {
  event.day() <= day and every other in events {
    other.day() > day or other == event or overrules(event, other)
  }
}

spec fn Event.rooms_for(self, night: Int) -> Int {
  match @action {
    :booked(stay) | :changed(stay) if stay.arrival <= night < stay.departure => stay.rooms
    else => 0
  }
}

// Whether the reservation holds what the last of its events by `day` says, or nothing before them.
spec fn follows(reservation: Reservation, events: [Event], night: Int, day: Int) -> Bool {
  rooms = held(reservation, night, day)
  if events.all(event => event.day() > day) { return rooms == 0 }
  every event in events {
    if is_last_word(event, events, day) { rooms == event.rooms_for(night) }
  }
}

// Whether a cancellation on `day` frees no room, on any night, that its row leaves out.
spec fn frees_only_its_own(said: Cancellation, day: Int, reservation: Reservation) -> Bool {
  every night: Int {
    rooms = held(Reservation { ..reservation, canceled: none }, night, day)
    rooms == 0 or said.takes_in(night, rooms)
  }
}

// Whether a cancellation leaves out some rooms or nights of the last change, or else the booking.
spec fn is_canceled_in_part(events: [Event]) -> Bool {
  any cancellation in events {
    any last in events {
      cancellation.action is :canceled(said)
        and last.action is :booked(stay) | :changed(stay)
        and said.is_partial(stay)
        and every other in events { other.action is :canceled(_) or not overrules(other, last) }
    }
  }
}

// Fails unless the events make a booking, then any changes, and then at most one cancellation,
// which is of the whole stay.
fn replay(id: Str, events: [Event]) -> Reservation {
  claim if succeeds { events.size == 0 or is_possible(events) }
  claim if fails {
    events.size > 0 and (not is_possible(events) or is_canceled_in_part(events))
  }

  claim if succeeds {
    every night: Int {
      every day: Int { follows(result, events, night, day) }
    }
  }

  claim if succeeds {
    every event in events {
      if event.action is :canceled(said) { frees_only_its_own(said, event.day(), result) }
    }
  }

  var versions = List<Version>(), canceled: Date? = none
  sorted = events.sorted_by(each => (each.date, order_in_day(each.action), each.line))
  proof possible_in_order(events, sorted)
  for at, event in sorted {
    // Each event so far has become a version, apart from a cancellation at the end.
    invariant is_replayed(sorted[..at], versions, canceled)

    if conflict(event.action, not versions.is_empty(), canceled is not none) is some(reason) {
      fail BadRow { line: event.line, message: "reservation {id} {reason}" }
    }

    match event.action {
      :booked(stay) | :changed(stay) =>
        versions.push(Version { since: event.date.day_number(), stay })
      :canceled(said) => {
        if said.is_partial(versions[versions.size - 1].stay) {
          fail BadRow {
            line: event.line,
            message: "reservation {id} is canceled only in part; use a change",
          }
        }

        canceled = event.date
      }
    }
  }

  reservation = Reservation { versions, canceled: canceled?.day_number() }
  prove every night: Int {
    every day: Int { follows(reservation, events, night, day) }
  } by {
    replayed_follows(events, sorted, reservation, canceled, night, day)
  }

  proof replayed_frees_only_its_own(events, sorted, reservation, canceled)
  reservation
}

table conflict(action: Action, is_booked: Bool, is_canceled: Bool) -> Str? {
  :booked(_)   | true  | _    => "is booked twice"
  :changed(_)  | false | _    => "is changed before it's booked"
  :canceled(_) | false | _    => "is canceled before it's booked"
  :changed(_)  | _     | true => "is changed after it's canceled"
  :canceled(_) | _     | true => "is canceled twice"
  _            | _     | _    => none
}
