// The table that the command prints, with a line for each coming night.
import unicode { Align }
import ./compared { ComingNight, HotelPace }
import ./plans { Plan }
import ./wording

table Column | align: Align {
  hotel      | :left
  night      | :left
  held       | :right
  ly_held    | :right
  ahead      | :right
  ly_final   | :right
  likely     | :right
  range      | :right
  usual      | :right
  size       | :right
  occupancy  | :right
  matches    | :right
  outlook    | :left
  holiday    | :left
}

fn Column.is_shown(self, plan: Plan) -> Bool {
  match self {
    :ly_held | :ahead | :ly_final => plan.shows_last_year
    :size | :occupancy => plan.shows_sizes
    else => true
  }
}

pub fn text(hotels: [HotelPace], plan: Plan) -> Text {
  columns = Column.all.filter(column => column.is_shown(plan))
  var rows: List<List<Text>> = [columns.map(column => column.name.replace("_", "-"))]
  for hotel in hotels {
    for coming in hotel.nights {
      rows.push(columns.map(column => cell(column, hotel.name(), coming)))
    }
  }

  "As of {wording.weekday(plan.as_of)} {plan.as_of}\n{unicode.format_table(rows, columns.map(column => column.align))}"
}

fn cell(column: Column, hotel: Str, coming: ComingNight) -> Text {
  match (column, coming.status()) {
    (:hotel, _) => hotel
    (:night, _) => "{wording.weekday(coming.night.date)} {coming.night.date}"
    (:held, _) => "{coming.held_now()}"
    (:ly_held, _) => coming.held_last_year().map(rooms => "{rooms}") else "-"
    (:ahead, _) => coming.ahead_of_last_year().map(rooms => with_sign(rooms)) else "-"
    (:ly_final, _) => coming.final_last_year().map(rooms => "{rooms}") else "-"
    (:likely, :forecast(forecast)) => "{forecast.likely}"
    (:range, :forecast(forecast)) => "{forecast.low}-{forecast.high}"
    (:usual, :forecast(forecast)) => "{forecast.usual}"
    (:likely | :range | :usual, :closed | :no_forecast) => "-"
    (:size, _) => coming.size.map(size => "{size}") else "-"
    (:occupancy, _) => coming.occupancy().map(percent => "{percent}%") else "-"
    (:matches, _) => "{coming.matches.size}"
    (:outlook, :forecast(forecast)) => match forecast.outlook {
      :weak => "WEAK"
      :normal | :strong => forecast.outlook.name
      :sell_out => "sell-out"
    }
    (:outlook, :closed) => "closed"
    (:outlook, :no_forecast) => "no forecast"
    (:holiday, _) => coming.night.holiday_label()
  }
}

fn with_sign(rooms: Int) -> Text {
  if rooms > 0 { "+{rooms}" } else { "{rooms}" }
}
