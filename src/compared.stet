// The nights as pace.stet has compared them, for the table, the chart and the warnings to read.
import ./curves { Curve }
import ./forecasts { Forecast }
import ./holidays { Night }
import ./ledger { Hotel }
import ./plans { Days }
import ./sizes { RoomsForSale, Sizes }

pub data PastNight { night: Night, curve: Curve }

// `so_far` is the part of the curve that's known: item n is the rooms held n days ago.
// A past night may match a hundred coming ones, so they share it.
// `last_year` is last year's night, if the plan shows those and there's one to compare with.
pub data ComingNight {
  night: Night,
  size: RoomsForSale? = none,
  days_left: Days,
  so_far: List<Int>,
  matches: List<Frozen<PastNight>>,
  forecast: Forecast?,
  last_year: Frozen<PastNight>? = none,
}

// What the table and the chart say of a night. One that's open has no forecast only if it has too
// few matches.
pub type Status = closed | no_forecast | forecast(Forecast)

// A hotel's coming nights, with the rows and the sizes that they were worked out from.
pub data HotelPace { hotel: read Hotel, sizes: Sizes, nights: List<ComingNight> }

pub fn HotelPace.name(self) -> Str { @hotel.name }

pub fn ComingNight.held_now(self) -> Int { @so_far[0] }

pub fn ComingNight.status(self) -> Status {
  if @size == 0 { return :closed }
  if @forecast is some(made) { :forecast(made) } else { :no_forecast }
}

// What last year's night held with the same number of days left.
pub fn ComingNight.held_last_year(self) -> Int? { @last_year.map(past => past.curve[@days_left]) }
pub fn ComingNight.ahead_of_last_year(self) -> Int? { @held_now() - try @held_last_year() }
pub fn ComingNight.final_last_year(self) -> Int? { @last_year.map(past => past.curve[0]) }

// The likely count as a percentage of the size, rounded down.
pub fn ComingNight.occupancy(self) -> Int? {
  forecast = try @forecast
  size = try @size
  100 * forecast.likely / size
}
