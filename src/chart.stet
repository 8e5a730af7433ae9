// Lays out the SVG: for each hotel, a calendar with a panel for each coming night.
import markup
import unicode
import ./banners { Stack }
import ./compared { HotelPace }
import ./fonts
import ./layouts { Layout }
import ./legend
import ./lettering
import ./panel { Frame }
import ./plans { Plan }
import ./warnings { Warning }
import ./wording

const style: Html = embed "chart_style.html"

// These are in pixels.
const page_width = 1738
const margin = 24
const gap = 10
const header_height = 116
const hotel_heading_height = 52

// `skipped` is the number of empty places before the first night.
data Grid { columns: Int, skipped: Int, row_height: Int }

// More than a week is laid out as a calendar from Monday to Sunday. Fewer nights get larger panels.
fn Grid.of(plan: Plan) -> Grid {
  if plan.nights > 7 {
    return Grid { columns: 7, skipped: plan.as_of.weekday() % 7, row_height: 270 }
  }

  Grid {
    columns: min(plan.nights, 4),
    skipped: 0,
    row_height: if plan.nights > 2 { 360 } else { 560 },
  }
}

fn Grid.frame(self, night_index: Int, top: Int) -> Frame {
  place = @skipped + night_index
  column_width = (page_width - 2 * margin + gap) / @columns
  Frame {
    x: margin + place % @columns * column_width,
    y: top + place / @columns * @row_height,
    width: column_width - gap,
    height: @row_height - gap,
  }
}

pub fn svg(hotels: [HotelPace], found: [Warning], plan: Plan) -> Text {
  grid = Grid.of(plan)
  rows = (grid.skipped + plan.nights).ceil_div(grid.columns)
  by_hotel = found.group_by(warning => warning.hotel)
  general = banners_at(header_height, by_hotel.get(none) else [])

  var parts: List<Html> = [general.markup], top = header_height + general.height
  for hotel in hotels {
    own = banners_at(top + hotel_heading_height, by_hotel.get(some(hotel.name())) else [])
    parts.push(section(hotel, own, grid, top, plan))
    top += hotel_heading_height + own.height + rows * grid.row_height
  }

  height = top - gap + margin
  page: Html = """
    <svg xmlns="http://www.w3.org/2000/svg" width="{page_width}" height="{height}" viewBox="0 0 {page_width} {height}">
    {style}
    <rect class="page" width="{page_width}" height="{height}"/>
    <text class="title" x="{margin}" y="44">Booking pace as of {wording.full_date(plan.as_of)}</text>
    <text class="lead" x="{margin}" y="70">Rooms held (up) against days left before the night (across)</text>
    {legend.draw(plan, margin, 100)}
    {parts}
    </svg>

    """

  page.xml()
}

fn banners_at(top: Int, found: [Warning]) -> Stack {
  banners.draw(found.map(warning => warning.line), margin, top, page_width - 2 * margin)
}

// A hotel's panels share one scale, so that its nights can be compared by eye.
fn section(hotel: HotelPace, own: Stack, grid: Grid, top: Int, plan: Plan) -> Html {
  var max_rooms = 1
  for at, coming in hotel.nights {
    invariant every done in hotel.nights[..at] { panel.fits(done, max_rooms) }

    max_rooms = max(max_rooms, panel.peak(coming))
  }

  layout = Layout.of(plan)
  panels_top = top + hotel_heading_height + own.height
  panels = List.filled_by(hotel.nights.size, at => {
    panel.draw(hotel.nights[at], grid.frame(at, panels_top), plan.horizon, max_rooms, layout)
  })

  // The name has whatever room the counts leave.
  counts = headline(hotel)
  name = lettering.set_apart(unicode.truncate(hotel.name(), 100))
  room = page_width - 2 * margin - 2 * gap - fonts.headline.width_of(counts)
  heading = layout.line(name, fonts.hotel_name, room)
  """
    <text class="hotel" x="{margin}" y="{top + 38}">{heading}
    <tspan class="lead" dx="10">{counts}</tspan></text>
    {own.markup}{panels}
    """
}

fn headline(hotel: HotelPace) -> Text {
  var weak = 0, sell_outs = 0, closed = 0, no_forecast = 0
  for coming in hotel.nights {
    match coming.status() {
      :closed => closed += 1
      :no_forecast => no_forecast += 1
      :forecast(made) => match made.outlook {
        :weak => weak += 1
        :sell_out => sell_outs += 1
        :normal | :strong => {}
      }
    }
  }

  var counts: List<Text> = [hotel.nights.size.with_noun("night", "nights"), "{weak} weak"]
  if sell_outs > 0 { counts.push(sell_outs.with_noun("sell-out", "sell-outs")) }
  if closed > 0 { counts.push("{closed} closed") }
  counts.push("{no_forecast} with no forecast")
  counts.join(" · ")
}
