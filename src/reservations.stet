// A reservation's history, and what it held on any day.
import time { DayNumber }

// The upper limit only keeps totals far from overflow.
pub type Rooms = Int where 1 <= it <= 1_000_000

// The nights from `arrival` up to, but not including, `departure`. A day-use stay has none.
pub data Stay { arrival: DayNumber, departure: DayNumber, rooms: Rooms } where arrival <= departure

// The stay as it was booked, or as a change left it, from the day `since` until the next version.
pub data Version { since: DayNumber, stay: Stay }

pub data Reservation { versions: List<Version>, canceled: DayNumber? = none }
  where every i in 1..versions.size { versions[i - 1].since <= versions[i].since }

fn Stay.covers(self, night: Int) -> Bool { @arrival <= night < @departure }

// What a reservation holds for `night` at the end of `day`: the rooms of the latest version by
// then, unless it has been canceled by then.
pub spec fn held(reservation: Reservation, night: Int, day: Int) -> Int {
  if reservation.canceled is some(canceled) and canceled <= day { return 0 }
  latest = reservation.versions.find_last_where(version => version.since <= day) else return 0
  stay = reservation.versions[latest].stay
  if stay.arrival <= night < stay.departure { stay.rooms } else { 0 }
}

pub fn Reservation.rooms_held(self, night: Int, day: Int) -> Int {
  claim result == held(self, night, day)

  if @canceled is some(canceled) and canceled <= day { return 0 }
  for version in reverse @versions {
    if version.since <= day {
      return if version.stay.covers(night) { version.stay.rooms } else { 0 }
    }
  }

  0
}

pub fn Reservation.ever_covers(self, night: Int) -> Bool {
  claim result or every day: Int { held(self, night, day) == 0 }

  @versions.any(version => version.stay.covers(night))
}

// The earliest arrival and the latest departure that it has ever had.
pub fn Reservation.span(self) -> (DayNumber, DayNumber)? {
  claim every night: Int {
    every day: Int {
      held(self, night, day) == 0 or (result is some((first, end)) and first <= night < end)
    }
  }

  first = try @versions.map(version => version.stay.arrival).min()
  end = try @versions.map(version => version.stay.departure).max()
  (first, end)
}

pub proof fn canceling_leaves_the_past_alone(
  kept: Reservation,
  canceled: Reservation,
  night: Int,
  day: Int,
) {
  require kept.versions == canceled.versions, kept.canceled is none
  require canceled.canceled is some(later) and later > day
  claim held(canceled, night, day) == held(kept, night, day)
}

pub proof fn changing_leaves_the_past_alone(
  kept: Reservation,
  changed: Reservation,
  change: Version,
  night: Int,
  day: Int,
) {
  require changed.versions == kept.versions + [change], changed.canceled == kept.canceled
  require change.since > day
  claim held(changed, night, day) == held(kept, night, day)
}

// The first night whose final count includes this reservation, if any does.
pub fn Reservation.first_night(self) -> DayNumber? {
  claim if result is some(first) { held(self, first, first) > 0 }
  claim every night: Int {
    if held(self, night, night) > 0 { result is some(first) and first <= night }
  }

  @versions
    .map(version => max(version.since, version.stay.arrival))
    .filter(night => @rooms_held(night, night) > 0)
    .min()
}

// The day of its earliest row, which is its booking.
pub fn Reservation.first_day(self) -> DayNumber? { @versions.first()?.since }

// The day of its latest row.
pub fn Reservation.last_day(self) -> DayNumber? { @canceled else @versions.last()?.since }
