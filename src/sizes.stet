// Reads the rooms list, which says how many rooms each hotel has for sale from which night.
import csv
import time { Date, DayNumber }
import ./names
import ./sheet { BadRow, Name, Row }

// A hotel's size on one night. With 0 rooms, it's closed.
pub type RoomsForSale = Int where 0 <= it <= 1_000_000

// A hotel's size from the night `from` until its next step.
pub data Step { from: DayNumber, rooms: RoomsForSale }

// One hotel's sizes. Before the first step, its size is unknown.
pub data Sizes { steps: List<Step> = [] }
  where every i in 1..steps.size { steps[i - 1].from <= steps[i].from }

// One hotel's rows, in the file's order. `name` is spelled as in the first.
data ListedHotel { name: Text, steps: List<Step> = [] }

pub type RoomsList { by_key: Map<Text, ListedHotel> }

data Entry { hotel: Name, from: Date, rooms: Int }

Entry is csv.Csv

pub fn RoomsList.empty() -> RoomsList { RoomsList { by_key: Map() } }

pub fn parse(text: Str) -> RoomsList { RoomsList.of(sheet.rows<Entry>(text)) }

spec fn is_row_for(row: Row<Entry>, key: Text, from: Int) -> Bool {
  names.key(row.record.hotel) == key and row.record.from.day_number() == from
}

spec fn steps_for(by_key: Map<Text, ListedHotel>, key: Text) -> [Step] {
  listed = by_key.get(key) else return []
  listed.steps
}

// Whether each hotel has a step for each of its rows, and no other.
spec fn has_just_these(by_key: Map<Text, ListedHotel>, rows: [Row<Entry>]) -> Bool {
  every key: Text {
    every step: Step {
      steps_for(by_key, key).has(step) == any row in rows {
        is_row_for(row, key, step.from) and row.record.rooms == step.rooms
      }
    }
  }
}

// Whether every size is in range, and no hotel has two rows for one date.
spec fn are_valid(rows: [Row<Entry>]) -> Bool {
  every at, row in rows {
    0 <= row.record.rooms <= 1_000_000 and every earlier in 0..at {
      not is_row_for(rows[earlier], names.key(row.record.hotel), row.record.from.day_number())
    }
  }
}

fn RoomsList.of(rows: [Row<Entry>]) -> RoomsList {
  claim succeeds == are_valid(rows)
  claim if succeeds { has_just_these(result.by_key, rows) }

  var by_key = Map<Text, ListedHotel>(), seen = Set<(Text, Int)>()
  for at, row in rows {
    invariant are_valid(rows[..at]) and has_just_these(by_key, rows[..at])
    invariant every key: Text {
      every from: Int {
        seen.has((key, from)) == any done in rows[..at] { is_row_for(done, key, from) }
      }
    }

    Row { line, record: entry } = row
    rooms = RoomsForSale.of(entry.rooms)
      else fail BadRow { line, message: "rooms: must be from 0 to 1,000,000" }

    key = names.key(entry.hotel)
    from = entry.from.day_number()
    if not seen.add((key, from)) {
      fail BadRow { line, message: "{entry.hotel} already has a row for {entry.from}" }
    }

    by_key.get_or_insert(key, ListedHotel { name: entry.hotel }).steps.push(Step { from, rooms })
  }

  RoomsList { by_key }
}

pub fn RoomsList.sizes_of(self, hotel: Str) -> Sizes {
  claim is_permutation(result.steps, steps_for(@by_key, names.key(hotel)))

  listed = @by_key.get(names.key(hotel)) else return Sizes {}
  Sizes { steps: listed.steps.sorted_by(step => step.from) }
}

// The listed hotels that aren't among `hotels`, in order of name.
pub fn RoomsList.names_not_in(self, hotels: [Text]) -> List<Text> {
  known = Set.of(hotels.map(name => names.key(name)))
  @by_key.keys().filter(key => not known.has(key)).sorted().map(key => @by_key[key].name)
}

pub fn Sizes.on(self, night: Int) -> RoomsForSale? {
  claim (result is none) == every step in @steps { step.from > night }
  claim if result is some(rooms) {
    any latest in @steps {
      latest.rooms == rooms
        and latest.from <= night
        and every step in @steps { step.from <= latest.from or step.from > night }
    }
  }

  begun = @steps.partition_point(step => step.from <= night)
  if begun == 0 { none } else { @steps[begun - 1].rooms }
}

// How many of the nights from `first` to `last` aren't closed. That includes any of unknown size.
pub fn Sizes.open_nights(self, first: Int, last: Int) -> Int {
  var count = 0
  for night in first..=last {
    if @on(night) != 0 { count += 1 }
  }

  count
}
