// Decides which of last year's nights stands for a coming one.
import ./holidays { Calendar, Night }
import ./matching { SeasonDays, resembles }

// This is 52 weeks, which keeps the weekday.
const days_back = 364

// A holiday that's any further from there is as near to this year's date, or to the year before's.
const holiday_reach = 181

// An ordinary night has only the night 364 days earlier, and only if the two are alike. A holiday
// has the same holiday's nearest night to that, or the earlier of two.
pub fn night_for(night: Night, calendar: Calendar, season_days: SeasonDays) -> Night? {
  reach = if night.holidays.is_empty() { 0 } else { holiday_reach }
  for distance in 0..reach + 1 {
    for back in [days_back + distance, days_back - distance] {
      other = calendar.night(night.date.plus_days(-back) else continue)
      if resembles(night, other, season_days) { return other }
    }
  }

  none
}
