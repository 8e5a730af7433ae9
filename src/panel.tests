import ./compared { PastNight }
import ./fixtures { date }
import ./holidays { HolidayNight, Night }
import ./read_chart

fn tuesday() -> ComingNight {
  ComingNight {
    night: Night { date: date("2026-03-24") },
    days_left: 1,
    so_far: [2, 1],
    matches: [
      Frozen.of(PastNight { night: Night { date: date("2026-03-10") }, curve: [6, 4, 0] }),
      Frozen.of(PastNight { night: Night { date: date("2026-03-17") }, curve: [10, 6, 2] }),
    ],
    forecast: Forecast { likely: 5, low: 4, high: 6, usual: 8, outlook: :weak },
  }
}

// A day is 100 pixels, leftward from x = 238, and a room is 10, upward from y = 156.
fn drawn(coming: ComingNight) -> Text {
  frame = Frame { x: 0, y: 0, width: 280, height: 198 }
  draw(coming, frame, 2, 10, :plain).xml()
}

test "the curve stops today, and the forecast carries it on over the band" {
  expect drawn(tuesday()).contains(
    each(
      `class="night weak"`,
      `class="held" points="138,136 38,146"`,
      `class="ahead" points="238,106 138,136"`,
      `class="band" points="238,56 138,96 38,136 38,156 138,116 238,96"`,
      `class="median" points="238,76 138,106 38,146"`,
      `class="range" x1="238" x2="238" y1="116" y2="96"`,
      "2 held · likely 5 · usual 8",
      "Tue 10 Mar 2026 ended with 6",
    )
  )
}

test "each label is beside what it names" {
  svg = drawn(tuesday())
  expect svg.contains(`<text class="likely" x="245" y="106" dy="4">5</text>`)
  expect svg.contains(`<text class="tick end" x="33" y="76" dy="3">8</text>`)
  expect svg.contains(`<text class="tick middle" x="38" y="170">2</text>`)
  expect svg.count("tick middle") == 3
}

test "the band is drawn first, so that it hides nothing" {
  (_, some(over_band)) = drawn(tuesday()).cut_text(`class="core"`) else panic("it has a band")
  expect over_band.contains(each(`class="held"`, `class="ahead"`, `class="final"`))
}

test "a long holiday name stops short of the count of matches" {
  holiday = HolidayNight { name: "x".repeat(60), key: "x", position: 1 }
  svg = drawn(ComingNight { ..tuesday(), night: Night { ..tuesday().night, holidays: [holiday] } })
  expect svg.contains(">{"x".repeat(28)}…</text>")
}

type PanelWidth = Int where 232 <= it <= 1690
type Digits = Int where 0 <= it <= 3

// Each run is one of the measured letters, and how many times it's repeated.
test "a holiday's name clears the count of matches, however wide its letters" (
  runs: List<(u8, u8)>,
  width: PanelWidth,
  digits: Digits,
  layout: Layout,
) {
  letters = read_chart.measured_letters.flat_map(row => row.1.char_list())
  name = runs.map(((at, count)) => "{letters[Int(at) % letters.size]}".repeat(count)).join("")
  holiday = HolidayNight { name: "A{name}", key: "a", position: 2 }
  coming = ComingNight {
    ..tuesday(),
    night: Night { ..tuesday().night, holidays: [holiday] },
    matches: List.filled(Int(10).pow(digits), tuesday().matches[0]),
  }

  svg = draw(coming, Frame { x: 0, y: 0, width, height: 260 }, 2, 10, layout).xml()
  card = read_chart.panel(svg)
  expect card.caption_gap() >= 400
  expect card.tooltip().lines()[0] == "Tue 24 Mar 2026 A{name}, night 2"

  // It's whole, or else it's cut and says so. A browser draws a run of spaces as one.
  (whole, shown) = ("A{name}, night 2".words().list().join(" "), card.text("holiday"))
  kept = shown.words().list().join(" ")
  expect kept == whole or (kept.strip_suffix("…") is some(start) and whole.starts_with(start))
}

test "the middle half leaves out the lowest and the highest quarter" {
  curves: List<List<Int>> = [[10, 6, 3], [1, 1, 0], [7, 4, 2], [5, 2, 1]]
  matches = curves.map(curve => Frozen.of(PastNight { night: tuesday().night, curve }))
  expect drawn(ComingNight { ..tuesday(), matches }).contains(
    each(
      `class="band" points="238,56 138,96 38,126 38,156 138,146 238,146"`,
      `class="core" points="238,86 138,116 38,136 38,146 138,136 238,106"`,
      `class="median" points="238,96 138,126 38,146"`,
    )
  )
}

test "the likely path can rise above the band and the range" {
  // Its matches gained 5 rooms, and then lost them.
  matches =
    tuesday().matches.map(past => Frozen.of(PastNight { night: past.night, curve: [0, 5, 0] }))
  forecast = Forecast { likely: 4, low: 4, high: 4, usual: 0, outlook: :strong }
  expect peak(ComingNight { ..tuesday(), days_left: 2, so_far: [4], matches, forecast }) == 9
}

test "a night with no forecast shows no trace of one" {
  svg = drawn(ComingNight { ..tuesday(), forecast: none })
  expect svg.contains("no forecast") and svg.contains(`class="band"`)
  expect not svg.contains(each("likely", "ahead", "range", "final", "usual"))
}

test "a night with no matches still has its curve" {
  svg = drawn(ComingNight { ..tuesday(), matches: [], forecast: none })
  expect svg.contains(`class="held"`) and not svg.contains("band")
}

test "the peak may be the band's, the curve's or the forecast's" {
  expect peak(tuesday()) == 10
  expect peak(ComingNight { ..tuesday(), so_far: [2, 30] }) == 30
  forecast = Forecast { likely: 12, low: 11, high: 13, usual: 8, outlook: :strong }
  expect peak(ComingNight { ..tuesday(), so_far: [9, 1], forecast }) == 13
}

test "the peak may be the size, but a small size hides no room that's held" {
  expect peak(ComingNight { ..tuesday(), size: 40 }) == 40
  expect peak(ComingNight { ..tuesday(), size: 8, so_far: [2, 30] }) == 30
}

fn with_last_year(curve: List<Int>) -> ComingNight {
  last_year = Frozen.of(PastNight { night: Night { date: date("2025-03-25") }, curve })
  ComingNight { ..tuesday(), last_year }
}

test "last year's whole curve is over the band and under this year's, and has its date" {
  svg = drawn(with_last_year([9, 3, 0]))
  places = [
    "<title>Tue 24 Mar 2026\nLast year: Tue 25 Mar 2025\n",
    `class="median"`,
    `class="last_year" points="238,66 138,126 38,156"`,
    `class="ahead"`,
    `class="held"`,
  ].filter_map(part => svg.find_bytes(part))

  expect places.size == 5 and places.is_sorted()
}

test "the peak may be on any day of last year's curve" {
  expect peak(with_last_year(each([50, 0, 0], [0, 0, 50]))) == 50
}
