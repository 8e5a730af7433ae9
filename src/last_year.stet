// Decides which of last year's nights stands for a coming one.
import ./holidays { Calendar, Night }
import ./matching { SeasonDays, are_alike, resembles }

// This is 52 weeks, which keeps the weekday.
const days_back = 364

// A holiday that's any further from there is as near to this year's date, or to the year before's.
const holiday_reach = 181

// How many days `other` is after the day that's 364 before `night`.
spec fn drift(night: Night, other: Night) -> Int {
  other.date.day_number() - (night.date.day_number() - 364)
}

spec fn could_be_last_years(
  night: Night,
  other: Night,
  calendar: Calendar,
  season_days: Int,
) -> Bool {
  calendar.lists(other)
    and are_alike(night, other, season_days)
    and if night.holidays.size == 0 {
      drift(night, other) == 0
    } else {
      drift(night, other).abs() < 182
    }
}

// Of two nights that are as near, the earlier one comes first.
spec fn rank(night: Night, other: Night) -> Int {
  2 * drift(night, other).abs() + if drift(night, other) > 0 { 1 } else { 0 }
}

pub spec fn is_last_years(
  night: Night,
  other: Night,
  calendar: Calendar,
  season_days: Int,
) -> Bool {
  could_be_last_years(night, other, calendar, season_days) and every rival: Night {
    if could_be_last_years(night, rival, calendar, season_days) {
      rank(night, other) <= rank(night, rival)
    }
  }
}

// An ordinary night has only the night 364 days earlier, and only if the two are alike. A holiday
// has the same holiday's nearest night to that, or the earlier of two.
pub fn night_for(night: Night, calendar: Calendar, season_days: SeasonDays) -> Night? {
  claim if result is some(found) { is_last_years(night, found, calendar, season_days) }
  claim every other: Night {
    if is_last_years(night, other, calendar, season_days) { result == other }
  }

  reach = if night.holidays.is_empty() { 0 } else { holiday_reach }
  for distance in 0..reach + 1 {
    invariant every other: Night {
      if could_be_last_years(night, other, calendar, season_days) {
        drift(night, other).abs() >= distance
      }
    }

    for back in [days_back + distance, days_back - distance] {
      other = calendar.night(night.date.plus_days(-back) else continue)
      if resembles(night, other, season_days) { return other }
    }
  }

  none
}

pub proof fn there_is_only_one(
  night: Night,
  a: Night,
  b: Night,
  calendar: Calendar,
  season_days: Int,
) {
  require is_last_years(night, a, calendar, season_days),
    is_last_years(night, b, calendar, season_days)
  claim a == b
}
