// Rebuilds how many rooms were held for a night on each day before it.
import time { DayNumber }
import ./reservations { Reservation, held }

// Item n is the rooms held at the end of the day n days before the night, so item 0 is the final
// count.
pub type Curve = List<Int>

pub spec fn is_curve_of(
  curve: [Int],
  reservations: [Reservation],
  night: Int,
  horizon: Int,
) -> Bool {
  curve.size == horizon + 1 and every days_left, rooms in curve {
    rooms == reservations.sum(each => held(each, night, night - days_left))
  }
}

// The curves are made together so that each reservation only meets the nights around its stay.
pub fn of_nights(reservations: [Reservation], nights: [DayNumber], horizon: Size) -> List<Curve> {
  require nights.is_sorted()
  claim result.size == nights.size
  claim every at, curve in result { is_curve_of(curve, reservations, nights[at], horizon) }

  var curves = List.filled(nights.size, List.filled(horizon + 1, 0))
  for done, reservation in reservations {
    invariant every at, curve in curves {
      is_curve_of(curve, reservations[..done], nights[at], horizon)
    }

    add_to_nights(edit curves, reservation, nights)
  }

  curves
}

spec fn has_gained(after: [Int], before: [Int], reservation: Reservation, night: Int) -> Bool {
  after.size == before.size and every days_left, rooms in after {
    rooms == before[days_left] + held(reservation, night, night - days_left)
  }
}

fn add_to_nights(edit curves: List<Curve>, reservation: Reservation, nights: [DayNumber]) {
  proved require nights.is_sorted(), curves.size == nights.size
  claim curves.size == nights.size
  claim every at, curve in curves { has_gained(curve, (old curves)[at], reservation, nights[at]) }

  (first, end) = reservation.span() else return
  from = nights.partition_point(night => night < first)
  to = nights.partition_point(night => night < end)
  for next in from..to { add_to_night(edit curves[next], reservation, nights[next]) }
}

fn add_to_night(edit curve: Curve, reservation: Reservation, night: DayNumber) {
  claim has_gained(curve, old curve, reservation, night)

  if not reservation.ever_covers(night) { return }
  for days_left in 0..curve.size {
    curve[days_left] += reservation.rooms_held(night, night - days_left)
  }
}
