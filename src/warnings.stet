// Warns of holes in a hotel's records. The nights in a hole pass for nights that didn't sell.
import time { Date, DayNumber }
import ./ledger { Hotel }

// Each hotel's export may end on a different day.
pub fn early_end(hotel: Hotel, as_of: Date) -> Text? {
  latest = Date.from_day_number(try hotel.reservations.filter_map(each => each.last_day()).max())
  if latest >= as_of { return none }
  "the latest row is dated {latest}, so the days since count as having no bookings"
}
