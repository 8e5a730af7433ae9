// Decides which nights resemble each other.
import time { Date }
import ./holidays { Night }
import ./sizes { RoomsForSale }

// How far the season reaches on either side of a date. At 182 days, it's the whole year.
pub type SeasonDays = Int where 0 <= it <= 182

const days_before_month = [0, 31, 59, 90, 120, 151, 181, 212, 243, 273, 304, 334]

// The day number that a date's month and day have in `year`, with February 29 as the 28th.
spec fn moved_to(year: time.Year, date: Date) -> Int {
  day = if date.month == 2 and date.day == 29 { 28 } else { date.day }
  time.epoch_day(Date { year, month: date.month, day })
}

// Whether two dates can be put within `reach` days of each other by changing their years. The
// years here are any three in a row with no leap day.
pub spec fn share_a_season(a: Date, b: Date, reach: Int) -> Bool {
  -reach <= moved_to(2001, b) - moved_to(2002, a) <= reach
    or -reach <= moved_to(2002, b) - moved_to(2002, a) <= reach
    or -reach <= moved_to(2003, b) - moved_to(2002, a) <= reach
}

// February 29 counts as the 28th, so that a date has the same place in every year.
fn place_in_year(date: Date) -> Int {
  claim 1 <= result <= 365

  days_before_month[date.month - 1] + if date.month == 2 { min(date.day, 28) } else { date.day }
}

// The days between two dates if their years are ignored, by the shorter way around.
fn season_gap(a: Date, b: Date) -> Int {
  claim 0 <= result <= 182
  claim if a.month == b.month and a.day == b.day { result == 0 }
  claim every reach: Int { (result <= reach) == share_a_season(a, b, reach) }

  gap = (place_in_year(a) - place_in_year(b)).abs()
  min(gap, 365 - gap)
}

pub spec fn share_a_holiday(a: Night, b: Night) -> Bool {
  any ours in a.holidays {
    any theirs in b.holidays { ours.key == theirs.key and ours.position == theirs.position }
  }
}

pub spec fn are_alike(night: Night, other: Night, season_days: Int) -> Bool {
  if night.holidays.size > 0 or other.holidays.size > 0 { return share_a_holiday(night, other) }
  days_apart = night.date.day_number() - other.date.day_number()
  days_apart % 7 == 0 and share_a_season(night.date, other.date, season_days)
}

pub fn resembles(night: Night, other: Night, season_days: SeasonDays) -> Bool {
  claim result == are_alike(night, other, season_days)

  // An ordinary night never looks weak because a holiday was busy, nor the other way around.
  claim if result { night.holidays.is_empty() == other.holidays.is_empty() }

  if night.holidays.is_empty() {
    return other.holidays.is_empty()
      and night.date.weekday() == other.date.weekday()
      and season_gap(night.date, other.date) <= season_days
  }

  night.holidays.any(
    ours => other.holidays.any(
      theirs => ours.key == theirs.key and ours.position == theirs.position
    )
  )
}

// A past night with far fewer rooms for sale couldn't have sold what the coming night can. A size
// is none where it's unknown.
pub spec fn are_comparable(size: Int?, past_size: Int?) -> Bool {
  if size == 0 or past_size == 0 { return false }
  not (size is some(now) and past_size is some(then) and 4 * then < 3 * now)
}

pub fn suits_size(size: RoomsForSale?, past_size: RoomsForSale?) -> Bool {
  claim result == are_comparable(size, past_size)

  match (size, past_size) {
    (some(0), _) | (_, some(0)) => false
    (some(now), some(then)) => then >= now - now / 4
    else => true
  }
}
