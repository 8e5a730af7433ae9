// Reads the rooms list, which says how many rooms each hotel has for sale from which night.
import csv
import time { Date, DayNumber }
import unicode
import ./sheet { BadRow, Name, Row }

// A hotel's size on one night. With 0 rooms, it's closed.
pub type RoomsForSale = Int where 0 <= it <= 1_000_000

// A hotel's size from the night `from` until its next step.
pub data Step { from: DayNumber, rooms: RoomsForSale }

// One hotel's sizes. Before the first step, its size is unknown.
pub data Sizes { steps: List<Step> = [] }
  where every i in 1..steps.size { steps[i - 1].from <= steps[i].from }

// One hotel's rows, in the file's order. `name` is spelled as in the first.
data Listing { name: Text, steps: List<Step> = [] }

pub type RoomsList { by_key: Map<Text, Listing> }

data Entry { hotel: Name, from: Date, rooms: Int }

Entry is csv.Csv

pub fn RoomsList.empty() -> RoomsList { RoomsList { by_key: Map() } }

pub fn parse(text: Str) -> RoomsList { RoomsList.of(sheet.rows<Entry>(text)) }

fn RoomsList.of(rows: [Row<Entry>]) -> RoomsList {
  var by_key = Map<Text, Listing>(), seen = Set<(Text, Int)>()
  for row in rows {
    Row { line, record: entry } = row
    rooms = RoomsForSale.of(entry.rooms)
      else fail BadRow { line, message: "rooms: must be from 0 to 1,000,000" }

    key = unicode.name_key(entry.hotel)
    from = entry.from.day_number()
    if not seen.add((key, from)) {
      fail BadRow { line, message: "{entry.hotel} already has a row for {entry.from}" }
    }

    by_key.get_or_insert(key, Listing { name: entry.hotel }).steps.push(Step { from, rooms })
  }

  RoomsList { by_key }
}

pub fn RoomsList.sizes_of(self, hotel: Str) -> Sizes {
  listing = @by_key.get(unicode.name_key(hotel)) else return Sizes {}
  Sizes { steps: listing.steps.sorted_by(step => step.from) }
}

// The listed hotels that aren't among `hotels`, in order of name.
pub fn RoomsList.names_not_in(self, hotels: [Text]) -> List<Text> {
  known = Set.of(hotels.map(name => unicode.name_key(name)))
  @by_key.keys().filter(key => not known.has(key)).sorted().map(key => @by_key[key].name)
}

pub fn Sizes.on(self, night: Int) -> RoomsForSale? {
  begun = @steps.partition_point(step => step.from <= night)
  if begun == 0 { none } else { @steps[begun - 1].rooms }
}

// How many of the nights from `first` to `last` aren't closed. That includes any of unknown size.
pub fn Sizes.open_nights(self, first: Int, last: Int) -> Int {
  var count = 0
  for night in first..=last {
    if @on(night) != 0 { count += 1 }
  }

  count
}
