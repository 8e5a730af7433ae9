// The warnings on the chart: that they're those that were printed, and can be read in full.
import random
import server/scenarios
import ../by_hand
import ../fixtures { inn_ledger }
import ../main { with_tool }
import ../read_chart { Banner, Page }
import ./messages { early_end }
import ./samples { last_easter, two_hotels }
import ./tool { install_chain, run_on, run_pace, saved_chart, write_holidays }

test "the chart shows the warnings, under the title and under their own hotel" with scenarios {
  with_tool(() => {
    expect run_on(two_hotels, "--nights 1 -o chart.svg", last_easter).exit_code == 0
    svg = saved_chart()
    stops = early_end("Inn", "2026-03-13").trim_prefix("pace: ").trim()
    parts: List<Text> = [
      ">Booking pace as of",
      "listed in the 400 days after 2025-04-20, so its next nights may be counted as ordinary<",
      ">Abbey\n",
      ">Inn\n",
      ">{stops}<",
      `class="night weak"`,
    ]

    places = parts.filter_map(words => svg.find_bytes(words))
    expect places.size == 6 and places.is_sorted()
    expect not svg.contains("pace: ")
  })
}

// Checks that the banners follow each other down from `top` and hold their lines, and returns
// where they end.
fn expect_readable(banners: [Banner], top: Int, page: Page) -> Int {
  var used = top
  for banner in banners {
    expect banner.y > used and banner.x > 0 and banner.x + banner.width < page.width
    expect banner.font_size >= 12
    used = banner.y
    for line in banner.lines {
      // A fixed-width font's letters are about 0.6 of its size, and those of other fonts may be
      // wider.
      hundredths = line.text.char_list().sum(letter => if Int(letter) < 128 { 62 } else { 150 })
      expect line.x > banner.x and line.y - banner.font_size >= used
      expect line.x + hundredths * banner.font_size / 100 < banner.x + banner.width
      used = line.y + banner.font_size / 4
    }

    expect used < banner.y + banner.height
    used = banner.y + banner.height
  }

  used
}

// Runs the tool, and checks its chart against the warnings that it printed.
fn expect_warnings_on_chart(options: Str) -> Page {
  result = run_pace("-o chart.svg {options}")
  expect result.exit_code == 0
  page = read_chart.page(saved_chart())
  banners = page.banners + page.sections.flat_map(section => section.banners)
  expect banners.map(banner => "pace: {banner.text()}\n").join("") == result.stderr

  // The legend ends at 106. A heading's letters rise 20 pixels above its baseline, and hang 5
  // below.
  var used = expect_readable(page.banners, 106, page)
  for section in page.sections {
    expect section.y - 20 > used
    top = expect_readable(section.banners, section.y + 5, page)
    for card in section.panels {
      expect card.y > top
      used = max(used, card.y + card.height)
    }
  }

  expect used < page.height
  page
}

test "the chart has just the warnings that are printed, each in its place" (seed: u64)
    with scenarios {
  with_tool(() => {
    var rng = random.new(seed)
    var chain = install_chain(seed)
    chain.holidays += by_hand.patchy_holidays(edit rng, chain.as_of, chain.nights)
    scenarios.write_file("holidays.csv", chain.holidays_file())

    page = expect_warnings_on_chart(chain.options() + ["", " --hotel inn"][rng.below(2)])
    expect page.banners.map(banner => "pace: {banner.text()}")
      == chain.unlisted_holidays() + chain.unknown_hotels()
    for section in page.sections {
      expect section.banners.all(banner => banner.text().starts_with("{section.name}: "))
    }
  })
}

// Gives the hotel and a holiday this name, and checks a run that has every kind of warning.
fn expect_name_to_fit(name: Str) {
  cell = "\"{name.replace("\"", "\"\"")}\""
  stray = "Inn,7,booked,2025-03-01,2025-03-02,2025-03-03,1"
  late = "Ritz,1,booked,2062-03-23,2062-03-24,2062-03-25,1"
  scenarios.write_file("reservations.csv", "{inn_ledger}{stray}\n{late}".replace("Inn", cell))
  write_holidays(["2061-04-01,{cell}"])
  page = expect_warnings_on_chart("--nights 1")
  expect page.banners.size == 2 and page.sections.sum(section => section.banners.size) == 4
}

test "a warning can be read in full, whatever the name in it" (part: Text, repeats: u8)
    with scenarios {
  with_tool(() => expect_name_to_fit("A{part.repeat(repeats)}"))
}

test "a warning can be read in full, however long or wide the name in it" with scenarios {
  with_tool(() => {
    part = each("W", "Grand Hotel ", "ホテル", "🏨", "e\u{301}", "<i>&amp;'\"", "\n\u{1b}\u{202e}")
    expect_name_to_fit("A{part.repeat(400)}")
  })
}

test "a warning fits even if a name is one endless letter, or isn't allowed in SVG" with scenarios {
  with_tool(() => expect_name_to_fit(each("\u{1100}", "\u{fffe}\u{ffff}").repeat(400)))
}
