// Draws one coming night: its curve over its matches' band, its forecast and any curve of last
// year's.
import markup
import ./compared { ComingNight, Status }
import ./fonts
import ./forecasts { Forecast }
import ./layouts { Layout }
import ./lettering
import ./plot { Plot }
import ./spread { Spread }
import ./wording

pub data Frame { x: Int, y: Int, width: Int, height: Int }

// The pixels between a panel's sides and its text.
const padding = 12

fn Frame.text_room(self) -> Int { @width - 2 * padding }

pub fn draw(
  coming: ComingNight,
  frame: Frame,
  horizon: Size,
  max_rooms: Int,
  layout: Layout,
) -> Html {
  proved require fits(coming, max_rooms)

  plot = plot_in(frame, horizon, max_rooms, layout)
  status = coming.status()
  note = layout.line(figures(coming.held_now(), status), fonts.figures, frame.text_room())
  holiday_label = coming.night.holiday_label_with(name => lettering.set_apart(name))
  ahead: Html = if status is :forecast(made) { forecast_marks(coming, made, plot) } else { "" }
  """
    <g class="night {style_class(status)}" transform="translate({frame.x} {frame.y})">
    <title>{tooltip(coming, holiday_label)}</title>
    <rect class="card" width="{frame.width}" height="{frame.height}" rx="6"/>
    <text class="date" x="{padding}" y="22">{wording.short_date(coming.night.date)}</text>
    <text class="verdict end" x="{frame.width - padding}" y="22">{verdict(status)}</text>
    <text class="note" x="{padding}" y="40">{note}</text>
    {plot.axes()}
    {band(coming, plot)}
    {size_marks(coming, plot)}{last_year_line(coming, plot)}{ahead}
    <polyline class="held" points="{plot.line(coming.so_far, from: coming.days_left)}"/>
    <circle class="today" cx="{plot.x(coming.days_left)}" cy="{plot.y(coming.held_now())}" r="3"/>
    {caption(coming, holiday_label, frame)}
    </g>

    """
}

fn plot_in(frame: Frame, horizon: Size, max_rooms: Int, layout: Layout) -> Plot {
  extra = layout.extra_margin(max_rooms)
  Plot {
    left: 38 + extra,
    right: frame.width - 42 - extra,
    top: layout.plot_top,
    bottom: frame.height - 42,
    horizon,
    max_rooms,
  }
}

// Whether all that `draw` plots for this night fits on a scale that ends at `max_rooms`.
pub spec fn fits(coming: ComingNight, max_rooms: Int) -> Bool {
  match_curves = coming.matches.map(past => past.curve)
  if coming.size is some(size) and size > max_rooms { return false }
  if any rooms in coming.so_far { rooms > max_rooms } { return false }
  if coming.last_year is some(past) and any rooms in past.curve { rooms > max_rooms } {
    return false
  }

  if any curve in match_curves {
    any rooms in curve { rooms > max_rooms }
  } {
    return false
  }

  forecast = coming.forecast else return true
  if [forecast.low, forecast.likely, forecast.high].any(rooms => rooms > max_rooms) { return false }
  held = coming.so_far.first() else 0
  every until in 0..coming.days_left + 1 {
    forecasts.path_on(held, coming.days_left, match_curves, coming.size, until) <= max_rooms
  }
}

// The largest count that `draw` plots for this night.
pub fn peak(coming: ComingNight) -> Int {
  claim fits(coming, result)

  var counts = coming.so_far + coming.matches.flat_map(past => past.curve)
  if coming.size is some(size) { counts.push(size) }
  if coming.last_year is some(past) { counts += past.curve }
  if coming.forecast is some(forecast) {
    counts += likely_path(coming) + [forecast.low, forecast.likely, forecast.high]
  }

  counts.max() else panic("a curve has today's count")
}

fn likely_path(coming: ComingNight) -> List<Int> {
  match_curves = coming.matches.map(past => past.curve)
  forecasts.likely_path(coming.held_now(), coming.days_left, match_curves, coming.size)
}

fn band(coming: ComingNight, plot: Plot) -> Html {
  proved require fits(coming, plot.max_rooms)

  if coming.matches.is_empty() { return "" }
  days = List.filled_by(plot.horizon + 1, days_left => {
    Spread.of(coming.matches.map(past => past.curve[days_left]))
  })

  whole = plot.area(days.map(day => day.low), days.map(day => day.high))
  middle = plot.area(days.map(day => day.lower_quartile), days.map(day => day.upper_quartile))
  """
    <polygon class="band" points="{whole}"/>
    <polygon class="core" points="{middle}"/>
    <polyline class="median" points="{plot.line(days.map(day => day.median))}"/>
    """
}

fn size_marks(coming: ComingNight, plot: Plot) -> Html {
  proved require fits(coming, plot.max_rooms)

  size = coming.size else return ""
  if coming.status() is :closed { return "" }
  occupancy = coming.occupancy().map(percent => " · occupancy {percent}%") else ""
  """
    <line class="size" x1="{plot.left}" x2="{plot.right}" y1="{plot.y(size)}" y2="{plot.y(size)}"/>
    <text class="occupancy" x="{padding}" y="56">size {size}{occupancy}</text>

    """
}

fn last_year_line(coming: ComingNight, plot: Plot) -> Html {
  proved require fits(coming, plot.max_rooms)

  past = coming.last_year else return ""
  """
    <polyline class="last_year" points="{plot.line(past.curve)}"/>

    """
}

fn forecast_marks(coming: ComingNight, forecast: Forecast, plot: Plot) -> Html {
  proved require coming.forecast == forecast, fits(coming, plot.max_rooms)

  x = plot.right
  y = plot.y(forecast.likely)
  """
    <line class="range" x1="{x}" x2="{x}" y1="{plot.y(forecast.low)}" y2="{plot.y(forecast.high)}"/>
    <polyline class="ahead" points="{plot.line(likely_path(coming))}"/>
    <circle class="final" cx="{x}" cy="{y}" r="3.5"/>
    <text class="likely" x="{x + 7}" y="{y}" dy="4">{forecast.likely}</text>
    """
}

fn style_class(status: Status) -> Text {
  match status {
    :closed => "closed"
    :no_forecast => "unknown"
    :forecast(made) => made.outlook.name
  }
}

fn verdict(status: Status) -> Str {
  match status {
    :closed => "■ closed"
    :no_forecast => "no forecast"
    :forecast(made) => match made.outlook {
      :weak => "▼ WEAK"
      :normal => ""
      :strong => "▲ strong"
      :sell_out => "★ sell-out"
    }
  }
}

fn figures(held: Int, status: Status) -> Text {
  match status {
    :closed => "{held} held · no rooms for sale"
    :no_forecast => "{held} held · too few matches"
    :forecast(made) => "{held} held · likely {made.likely} · usual {made.usual}"
  }
}

fn caption(coming: ComingNight, holiday_label: Str, frame: Frame) -> Html {
  count = coming.matches.size.with_noun("match", "matches")
  room = frame.text_room() - fonts.match_count.width_of(count)
  name = lettering.cut(holiday_label, fonts.holiday, room)
  y = frame.height - 10
  holiday: Html = if name.is_in_doubt {
    """
      <text class="holiday" x="{padding}" y="{y}" textLength="{name.width}" lengthAdjust="spacingAndGlyphs">{name.text}</text>
      """
  } else {
    "<text class=\"holiday\" x=\"{padding}\" y=\"{y}\">{name.text}</text>"
  }

  """
    {holiday}
    <text class="tick end" x="{frame.width - padding}" y="{y}">{count}</text>
    """
}

fn tooltip(coming: ComingNight, holiday_label: Str) -> Text {
  var text: Text = "{wording.full_date(coming.night.date)} {holiday_label}".trim()
  if coming.last_year is some(past) {
    text.add("\nLast year: {wording.full_date(past.night.date)}")
  }

  for past in coming.matches {
    text.add("\n{wording.full_date(past.night.date)} ended with {past.curve[0]}")
  }

  text
}
