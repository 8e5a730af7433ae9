// Decides which nights resemble each other.
import time { Date }
import ./holidays { Night }

// How far the season reaches on either side of a date. At 182 days, it's the whole year.
pub type SeasonDays = Int where 0 <= it <= 182

const days_before_month = [0, 31, 59, 90, 120, 151, 181, 212, 243, 273, 304, 334]

// February 29 counts as the 28th, so that a date has the same place in every year.
fn place_in_year(date: Date) -> Int {
  claim 1 <= result <= 365

  days_before_month[date.month - 1] + if date.month == 2 { min(date.day, 28) } else { date.day }
}

// The days between two dates if their years are ignored, by the shorter way around.
fn season_gap(a: Date, b: Date) -> Int {
  claim 0 <= result <= 182
  claim if a.month == b.month and a.day == b.day { result == 0 }

  gap = (place_in_year(a) - place_in_year(b)).abs()
  min(gap, 365 - gap)
}

pub spec fn share_a_holiday(a: Night, b: Night) -> Bool {
  any ours in a.holidays {
    any theirs in b.holidays { ours.key == theirs.key and ours.position == theirs.position }
  }
}

pub fn resembles(night: Night, other: Night, season_days: SeasonDays) -> Bool {
  claim if night.holidays.size > 0 or other.holidays.size > 0 {
    result == share_a_holiday(night, other)
  } else {
    result
      == (night.date.weekday() == other.date.weekday()
        and season_gap(night.date, other.date) <= season_days)
  }

  // An ordinary night never looks weak because a holiday was busy, nor the other way around.
  claim if result { night.holidays.is_empty() == other.holidays.is_empty() }

  if night.holidays.is_empty() {
    return other.holidays.is_empty()
      and night.date.weekday() == other.date.weekday()
      and season_gap(night.date, other.date) <= season_days
  }

  night.holidays.any(
    ours => other.holidays.any(
      theirs => ours.key == theirs.key and ours.position == theirs.position
    )
  )
}
