// What a run is asked to compare and show.
import time { Date }
import ./forecasts { Policy }
import ./matching { SeasonDays }

// A number of days or nights, up to two years.
pub type Days = Int where 1 <= it <= 731

// Everything is seen from the end of the day `as_of`. The curves begin `horizon` days out.
// The table and the chart only have a place for sizes if there's a rooms list.
pub data Plan {
  as_of: Date,
  nights: Days,
  horizon: Days,
  history_from: Date?,
  season_days: SeasonDays,
  policy: Policy,
  shows_sizes: Bool = false,
  shows_last_year: Bool = false,
} where nights <= horizon, as_of.plus_days(nights) is not none
