// That long numbers and odd names stay in their places on the chart.
import server/scenarios { CommandResult }
import ../fixtures { inn_holidays, inn_ledger }
import ../main { with_tool }
import ../read_chart { Page, Panel }
import ./samples { sales }
import ./tool { chart_with, run_on, run_sized, saved_chart, write_holidays }

// Checks that the numbers around a plot stay inside its panel. A digit is 0.56 of its font's size,
// and the rest of the note's letters average less than 0.4.
fn expect_numbers_to_fit(panel: Panel) {
  (note, font_size) = panel.note()
  hundredths = note.char_list().sum(letter => if letter.is_digit() { 56 } else { 40 })
  expect font_size >= 8 and 12 + hundredths * font_size / 100 < panel.width

  axis = panel.points("grid")
  for (rooms, _) in panel.room_ticks() { expect 5.0 + 5.6 * F64("{rooms}".size) < axis[0].x }
  if panel.has("likely") {
    expect axis[1].x + 7.0 + 6.72 * F64(panel.text("likely").size) < F64(panel.width)
  }
}

const widest_name: Text = "W".repeat(100)

// A bold W is 0.95 of its font's size, and the counts take about 7 pixels a letter.
fn expect_widest_name_to_fit(page: Page) {
  section = page.sections[0]
  (words, font_size) = read_chart.lettering(section.name, 20)
  expect words == widest_name and font_size >= 10
  expect 24 + 95 * font_size + 16 + 7 * section.headline.char_count() < page.width
}

test "with a rooms list, the longest numbers and the widest name stay in their places"
    with scenarios {
  with_tool(() => {
    name = widest_name
    size = each(999, 9_999, 99_999, 999_999, 1_000_000)
    tuesdays: List<Str> = ["2026-03-03", "2026-03-10", "2026-03-17", "2026-03-24"]
    rows = sales(name, tuesdays.map(night => (night, size, size)))
    size_rows: List<Text> = ["{name},2026-01-01,{size}", "{name},2026-03-27,0"]
    expect run_sized(rows, size_rows, "--nights 8 -o chart.svg").exit_code == 0

    page = read_chart.page(saved_chart())
    section = page.sections[0]
    expect section.headline == "8 nights · 0 weak · 1 sell-out · 5 closed · 0 with no forecast"
    for panel in section.panels { expect_numbers_to_fit(panel) }
    expect_widest_name_to_fit(page)
  })
}

test "with last year's curves, the longest numbers and the widest name stay in their places"
    with scenarios {
  with_tool(() => {
    rooms = each(999, 9_999, 99_999, 999_999, 1_000_000)
    tuesdays: List<Str> = ["2025-03-18", "2025-03-25", "2025-04-01", "2026-03-24"]
    rows = sales(widest_name, tuesdays.map(night => (night, rooms, rooms)))
    expect run_on(rows, "--last-year --nights 8 -o chart.svg").exit_code == 0

    page = read_chart.page(saved_chart())
    panels = page.sections[0].panels
    expect panels.count(panel => panel.has("last_year")) == 8
    for panel in panels { expect_numbers_to_fit(panel) }
    expect_widest_name_to_fit(page)
  })
}

// Charts a fortnight whose first three nights are a holiday with a long name in capitals.
fn run_games(hotel: Str) -> CommandResult {
  holiday_rows = ["03", "04", "05"].map(day => "2026-04-{day},COMMONWEALTH GAMES")
  rows: List<Text> = ["{hotel},R1,booked,2026-04-02,2026-04-03,2026-04-06,9"]
  run_on(rows, "--nights 14 -o chart.svg", holiday_rows)
}

fn games_chart(hotel: Str) -> read_chart.Section {
  expect run_games(hotel).exit_code == 0
  read_chart.page(saved_chart()).sections[0]
}

test "the table has each name as it's written, though the chart cuts it or sets it apart"
    with scenarios {
  with_tool(() => {
    hotel = each("Ocean Inn", "מלון הנמל")
    stdout = """
      As of Thu 2026-04-02
      hotel      night           held  likely  range  usual  matches  outlook      holiday
      {hotel}  Fri 2026-04-03     9       -      -      -        0  no forecast  COMMONWEALTH GAMES
      {hotel}  Sat 2026-04-04     9       -      -      -        0  no forecast  COMMONWEALTH GAMES, night 2
      {hotel}  Sun 2026-04-05     9       -      -      -        0  no forecast  COMMONWEALTH GAMES, night 3
      {hotel}  Mon 2026-04-06     0       -      -      -        0  no forecast
      {hotel}  Tue 2026-04-07     0       -      -      -        0  no forecast
      {hotel}  Wed 2026-04-08     0       -      -      -        0  no forecast
      {hotel}  Thu 2026-04-09     0       -      -      -        0  no forecast
      {hotel}  Fri 2026-04-10     0       -      -      -        0  no forecast
      {hotel}  Sat 2026-04-11     0       -      -      -        0  no forecast
      {hotel}  Sun 2026-04-12     0       -      -      -        0  no forecast
      {hotel}  Mon 2026-04-13     0       -      -      -        0  no forecast
      {hotel}  Tue 2026-04-14     0       -      -      -        0  no forecast
      {hotel}  Wed 2026-04-15     0       -      -      -        0  no forecast
      {hotel}  Thu 2026-04-16     0       -      -      -        0  no forecast

      """

    expect run_games(hotel) == CommandResult { stdout }
  })
}

test "a holiday's name in capitals stops short of the count of matches" with scenarios {
  with_tool(() => {
    panels = games_chart("Ocean Inn").panels
    expect panels[1].tooltip() == "Sat 4 Apr 2026 COMMONWEALTH GAMES, night 2"
    expect panels[1].text("holiday").starts_with("COMMONWEALTH G")
    for panel in panels { expect panel.caption_gap() >= 400 }
  })
}

test "a holiday's name that fits stays whole" with scenarios {
  with_tool(() => {
    name = each("Easter", "Boat Show", "عيد الأضحى", "ראש השנה", "Пасха", "春节")
    write_holidays(["2026-03-24,{name}", "2026-03-25,{name}"])
    options = each("", "--last-year")
    caption = read_chart.page(chart_with(options)).sections[0].panels[1].text("holiday")
    expect caption.contains(name) and caption.ends_with(", night 2")
  })
}

test "a name can't break the chart" with scenarios {
  with_tool(() => {
    scenarios.write_file("reservations.csv", inn_ledger.replace("Inn", "B&B <i>\u{1}"))
    scenarios.write_file("holidays.csv", inn_holidays.replace("Fair", "</title><i>"))
    svg = chart_with("")
    expect svg.contains("B&amp;B &lt;i&gt;\u{fffd}") and not svg.contains("<i>")
  })
}

// Letters and digits that run from right to left, and marks that change the direction of text.
const turning = "אבع٣ܐހߊࢠﭏﷲﺏ𐤀𞤀\u{200f}\u{61c}\u{202a}\u{202b}\u{202c}\u{202d}\u{202e}"

type ShortName = List<u8> where it.size <= 4

test "no name can reorder the words and numbers beside it" (picks: ShortName, last_year: Bool)
    with scenarios {
  with_tool(() => {
    letters = "{turning}\u{2066}\u{2067}\u{2068}\u{2069}\u{2029}\u{85}\n 7(é".char_list()
    name = "\"A" + picks.map(at => "{letters[Int(at) % letters.size]}").join("") + "z\""
    scenarios.write_file("reservations.csv", inn_ledger.replace("Inn", name))
    write_holidays(["2026-03-23,{name}", "2026-03-24,{name}", "2026-03-24,1 May"])

    svg = chart_with(if last_year { "--nights 1 --last-year" } else { "--nights 1" })
    panel = read_chart.page(svg).sections[0].panels[0]
    for (line, ending) in [
      (read_chart.between(svg, `<text class="hotel"`, "</tspan></text>"), "1 with no forecast"),
      (panel.text("holiday"), ", night 2 + 1 May"),
      (panel.tooltip(), ", night 2 + 1 May"),
    ] {
      // The heading's own line break is drawn as a space.
      outside = read_chart.outside_isolates(line.replace("\n<tspan", " <tspan"))
      expect outside.ends_with(ending)
      expect not turning.char_list().any(letter => outside.contains("{letter}"))
    }
  })
}

test "a Hebrew hotel's heading has its name, set apart, and then its counts" with scenarios {
  with_tool(() => {
    section = games_chart("מלון הנמל")
    expect section.name == "\u{2068}מלון הנמל\u{2069}"
    expect section.headline == "14 nights · 0 weak · 14 with no forecast"
    for panel in section.panels { expect panel.caption_gap() >= 400 }
  })
}
