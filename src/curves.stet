// Rebuilds how many rooms were held for a night on each day before it.
import time { DayNumber }
import ./reservations { Reservation, held }

// Item n is the rooms held at the end of the day n days before the night, so item 0 is the final
// count.
pub type Curve = List<Int>

pub fn curve(reservations: [Reservation], night: DayNumber, horizon: Size) -> Curve {
  claim result.size == horizon + 1
  claim every days_left in 0..result.size {
    result[days_left] == reservations.sum(each => held(each, night, night - days_left))
  }

  var rooms = List.filled(horizon + 1, 0)
  for reservation in reservations {
    if not reservation.ever_covers(night) { continue }
    for days_left in 0..rooms.size {
      rooms[days_left] += reservation.rooms_held(night, night - days_left)
    }
  }

  rooms
}
