// What the chart shows of each night, and its legend.
import time
import server/scenarios
import ../by_hand { Worked }
import ../main { with_tool }
import ../read_chart { Panel }
import ./samples { four_weekdays }
import ./tool { chart_with, install_chain, run_sized, saved_chart, write_rooms_list }

test "the chart has a panel for each night, and agrees with the table" with scenarios {
  with_tool(() => {
    svg = chart_with("--nights 3")
    expect svg.starts_with("<svg xmlns=") and svg.ends_with("</svg>\n")
    expect svg.count(`class="night `) == 3 and svg.count(`class="likely"`) == 2
    expect svg.contains(">Booking pace as of Mon 23 Mar 2026<")
    expect svg.contains("3 nights · 1 weak · 1 with no forecast")
    expect svg.contains("3 held · likely 8 · usual 12")
    expect svg.contains("<title>Wed 25 Mar 2026 Fair\nFri 6 Mar 2026 ended with 20</title>")
  })
}

test "a chart with no rooms at all can be drawn" with scenarios {
  with_tool(() => {
    expect chart_with("--as-of 2020-01-01 --nights 1 --days 1").contains("0 held · too few matches")
  })
}

test "the chart marks sell-outs and closed nights, and explains the size's line" with scenarios {
  with_tool(() => {
    size_rows = ["Inn,2026-03-24,10", "Inn,2026-03-26,12", "Inn,2026-03-27,0"]
    expect run_sized(four_weekdays(), size_rows, "--nights 4 -o chart.svg").exit_code == 0
    svg = saved_chart()
    inn = read_chart.page(svg).sections[0]
    expect inn.headline == "4 nights · 1 weak · 1 sell-out · 1 closed · 0 with no forecast"
    expect inn.panels.map(panel => panel.outlook()) == ["sell_out", "normal", "weak", "closed"]
    expect inn.panels[2].text("occupancy") == "size 12 · occupancy 66%"
    expect inn.panels[3].values("today") == [(4, 14)]

    // Without a rooms list, the chart has no trace of these.
    plain = chart_with("--nights 4")
    for part in [".sell_out .card", ".closed .card", `<path class="size"`, "The hotel’s size"] {
      expect svg.contains(part) and not plain.contains(part)
    }
  })
}

test "the legend explains last year's line, after the size's if that's there" with scenarios {
  with_tool(() => {
    write_rooms_list(["Inn,2026-01-01,20"])
    (options, x) = each(("", 954), ("--rooms rooms.csv", 1404))
    svg = chart_with("{options} --last-year")
    expect svg.contains("translate({x} 100)") and svg.contains(".last_year \{")
    expect svg.contains(`<path class="last_year"`) and svg.contains(">Last year’s night")

    // Without the option, the chart has no trace of it.
    expect not chart_with(options).contains(each("last_year", "Last year"))
  })
}

// Such as "Tue 24 Mar".
fn short_date(date: time.Date) -> Text {
  "{by_hand.weekday(date)} {date.day} {time.month_names[date.month - 1][..3]}"
}

fn expect_labels(panel: Panel, night: Worked) {
  expect panel.text("date") == short_date(night.date)
  count = night.matches.size.with_noun("match", "matches")
  expect panel.source.contains(">{count}<")

  // The count takes 6 pixels a letter. The caption has as much of the name as fits beside that, and
  // the tooltip has all of it.
  room = 100 * (panel.width - 24 - 6 * count.size)
  cuts = List.filled_by(night.holiday.size, size => "{night.holiday[..size]}…") + [night.holiday]
  expect cuts.last_where(cut => read_chart.measure(cut) <= room) == panel.text("holiday")
  expect panel.caption_gap() >= 400
  expect panel.tooltip().lines()[0]
    == "{short_date(night.date)} {night.date.year} {night.holiday}".trim()

  var others =
    night.matches.map(((date, curve)) => "{short_date(date)} {date.year} ended with {curve[0]}")
  if night.last_year is some((date, _)) {
    others.insert(0, "Last year: {short_date(date)} {date.year}")
  }

  expect panel.tooltip().lines()[1..].join("\n") == others.join("\n")
}

fn expect_curve(panel: Panel, night: Worked) {
  expect panel.values("held")
    == List.filled_by(night.so_far.size, ago => (night.days_left + ago, night.so_far[ago]))
  expect panel.values("today") == [(night.days_left, night.so_far[0])]
}

fn expect_band(panel: Panel, night: Worked) {
  expect panel.has("band") == (night.matches.size > 0)
  if night.matches.is_empty() { return }

  days = List.filled_by(night.days_left + night.so_far.size, days_left => {
    night.matches.map(past => past.1[days_left]).sorted()
  })

  expect panel.values("median") == List.filled_by(days.size, at => (at, by_hand.median(days[at])))
  for (class, left_out) in [("band", 0), ("core", night.matches.size / 4)] {
    upper = List.filled_by(days.size, at => (at, days[at].reversed()[left_out]))
    lower = List.filled_by(days.size, at => (at, days[at][left_out]))
    expect panel.values(class) == upper + lower.reversed()
  }
}

fn expect_forecast(panel: Panel, night: Worked) {
  held = night.so_far[0]
  made = night.figures else {
    expect (panel.outlook(), panel.text("verdict end"), panel.text("note"))
      == if night.size == 0 {
        ("closed", "■ closed", "{held} held · no rooms for sale")
      } else {
        ("unknown", "no forecast", "{held} held · too few matches")
      }

    expect not ["range", "ahead", "final", "likely"].any(mark => panel.has(mark))
    return
  }

  expect panel.outlook() == made.outlook.lower_ascii().replace("-", "_")
  expect panel.text("verdict end") == match made.outlook {
    "WEAK" => "▼ WEAK"
    "strong" => "▲ strong"
    "sell-out" => "★ sell-out"
    else => ""
  }

  expect panel.text("note") == "{held} held · likely {made.likely} · usual {made.usual}"
  expect panel.text("likely") == "{made.likely}"
  expect panel.values("final") == [(0, made.likely)]
  expect panel.values("range") == [(0, made.low), (0, made.high)]
  expect panel.values("ahead") == List.filled_by(night.days_left + 1, until => {
    if until == night.days_left { return (until, held) }
    ends = night.matches.map(past => held + past.1[until] - past.1[night.days_left])
    (until, by_hand.within_size(by_hand.median(ends), night.size))
  })
}

fn expect_size(panel: Panel, night: Worked) {
  if night.size is none or night.size == 0 {
    expect not panel.has("size") and not panel.has("occupancy")
    return
  }

  size = night.size else panic("it's known")
  expect panel.values("size") == [(night.days_left + night.so_far.size - 1, size), (0, size)]
  expect panel.text("occupancy")
    == "size {size}" + (night.occupancy().map(percent => " · occupancy {percent}") else "")

  // The line is below the text, and isn't above the panel's scale.
  expect panel.points("size").all(point => point.y >= 72.0)
}

fn expect_last_year(panel: Panel, night: Worked) {
  expect panel.has("last_year") == (night.last_year is not none)
  (_, curve) = night.last_year else return
  expect panel.values("last_year") == List.filled_by(curve.size, at => (at, curve[at]))
  expect panel.points("last_year").all(point => point.y >= 56.0)
}

fn expect_headline(headline: Str, nights: [Worked]) {
  weak = nights.count(night => night.figures?.outlook == "WEAK")
  full = nights.count(night => night.figures?.outlook == "sell-out")
  closed = nights.count(night => night.size == 0)
  unknown = nights.count(night => night.figures is none) - closed
  kinds = " · {full.with_noun("sell-out", "sell-outs")} · {closed} closed"
    .replace(" · 0 sell-outs", "")
    .replace(" · 0 closed", "")
  expect headline.ends_with(" · {weak} weak{kinds} · {unknown} with no forecast")
}

test "the chart, read by its axes, agrees with what's worked out by hand" (seed: u64)
    with scenarios {
  with_tool(() => {
    chain = install_chain(seed)
    sections = read_chart.page(chart_with(chain.options())).sections
    expect sections.map(section => section.name) == by_hand.hotels
    for section in sections {
      nights = chain.work_out(section.name)
      expect_headline(section.headline, nights)
      expect section.panels.size == nights.size
      for at, panel in section.panels {
        expect_labels(panel, nights[at])
        expect_curve(panel, nights[at])
        expect_band(panel, nights[at])
        expect_forecast(panel, nights[at])
        expect_size(panel, nights[at])
        expect_last_year(panel, nights[at])
      }
    }
  })
}
