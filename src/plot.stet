// The axes of a night's plot, and where a count goes between them.
import markup

// Days left run from `horizon` on the left to 0 on the right, and rooms from 0 up to `max_rooms`.
pub data Plot { left: Int, right: Int, top: Int, bottom: Int, horizon: Int, max_rooms: Int }
  where left < right, top < bottom, horizon > 0, max_rooms > 0

pub fn Plot.x(self, days_left: Int) -> F64 {
  to_tenths(F64(@right) - F64(@right - @left) * F64(days_left) / F64(@horizon))
}

pub fn Plot.y(self, rooms: Int) -> F64 {
  // A larger count would be drawn above the plot, and perhaps over another night's.
  proved require rooms <= @max_rooms

  to_tenths(F64(@bottom) - F64(@bottom - @top) * F64(rooms) / F64(@max_rooms))
}

// More places would only make the file larger.
fn to_tenths(pixels: F64) -> F64 { (pixels * 10.0).round() / 10.0 }

// The points of a line whose first count is `from` days out, and whose others go back a day each.
pub fn Plot.line(self, counts: [Int], from: Int = 0) -> Text {
  proved require every rooms in counts { rooms <= @max_rooms }

  @points(counts, from).join(" ")
}

// The corners of the area between two curves.
pub fn Plot.area(self, lower: [Int], upper: [Int]) -> Text {
  proved require every rooms in lower + upper { rooms <= @max_rooms }

  (@points(upper, 0) + @points(lower, 0).reversed()).join(" ")
}

fn Plot.points(self, counts: [Int], from: Int) -> List<Text> {
  proved require every rooms in counts { rooms <= @max_rooms }

  List.filled_by(counts.size, at => "{@x(from + at)},{@y(counts[at])}")
}

pub fn Plot.axes(self) -> Html {
  var parts = List<Html>()
  for rooms in ticks(@max_rooms) {
    parts.push("""
      <line class="grid" x1="{@left}" x2="{@right}" y1="{@y(rooms)}" y2="{@y(rooms)}"/>
      <text class="tick end" x="{@left - 5}" y="{@y(rooms)}" dy="3">{rooms}</text>
      """)
  }

  for days_left in ticks(@horizon) {
    parts.push("""
      <text class="tick middle" x="{@x(days_left)}" y="{@bottom + 14}">{days_left}</text>
      """)
  }

  Html.join(parts)
}

// At most six round numbers, from 0 up to `limit`.
fn ticks(limit: Int) -> List<Int> {
  require limit > 0
  claim every tick in result { 0 <= tick <= limit }

  var scale = 1
  loop {
    for step in [scale, 2 * scale, 5 * scale] {
      if limit / step <= 5 { return List.filled_by(limit / step + 1, at => at * step) }
    }

    scale *= 10
  }
}

expect ticks(1) == [0, 1]
expect ticks(60) == [0, 20, 40, 60]
expect ticks(248) == [0, 50, 100, 150, 200]

test "arrival is on the right, and no rooms are at the bottom" {
  plot = Plot { left: 10, right: 110, top: 0, bottom: 50, horizon: 3, max_rooms: 10 }
  expect plot.line([10, 5, 0], from: 1) == "76.7,0 43.3,25 10,50"
  expect plot.area([2, 0], [10, 4]) == "110,0 76.7,30 76.7,50 110,40"
}
