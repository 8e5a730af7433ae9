import ./fixtures { inn_holidays, inn_ledger, plan_for }
import ./holidays
import ./ledger
import ./pace
import ./plans { Days }
import ./read_chart { Page, Panel }
import ./sizes { Sizes }

fn grid_for(as_of: Str, nights: Days) -> Grid { Grid.of(plan_for(as_of, nights, horizon: 731)) }

test "Mondays are in the first column" {
  expect grid_for("2026-03-22", 28).frame(0, 0).x == margin
  from_wednesday = grid_for("2026-03-24", 28)
  expect from_wednesday.frame(4, 0).y == 0
  expect from_wednesday.frame(5, 0) is Frame { x: 24, y: 270, .. }
}

test "panels stay on the page, and clear of each other" (nights: Days) {
  grid = grid_for("2026-03-24", nights)
  for at in 0..nights {
    frame = grid.frame(at, 0)
    next = grid.frame(at + 1, 0)
    expect frame.x + frame.width <= page_width - margin
    expect next.x > frame.x + frame.width or next.y > frame.y + frame.height
  }
}

const marks: List<Text> = ["band", "core", "median", "range", "ahead", "final", "held", "today"]

// Three hotels of very different sizes, each of which is busiest on a different night.
fn chain_chart(as_of: Str, nights: Days) -> Page {
  rows = """
    Abbey,1,booked,2026-03-01,2026-03-02,2026-03-03,1
    Abbey,2,booked,2026-03-01,2026-03-25,2026-03-26,900
    Ritz,1,booked,2026-03-01,2026-04-01,2026-06-01,40
    """

  plan = plan_for(as_of, nights, horizon: 40)
  calendar = holidays.parse(inn_holidays)
  hotels = ledger.parse(inn_ledger + rows).hotels
    .map(hotel => pace.of_hotel(hotel, Sizes {}, calendar, plan))
  read_chart.page(svg(hotels, [], plan))
}

fn are_apart(a: Panel, b: Panel) -> Bool {
  a.x + a.width < b.x or b.x + b.width < a.x or a.y + a.height < b.y or b.y + b.height < a.y
}

test "each hotel has its own stretch of the page" {
  nights = each(1, 2, 3, 5, 7, 8, 14)
  page = chain_chart(each("2026-03-21", "2026-03-22", "2026-03-23"), nights)
  expect page.sections.map(section => section.name) == ["Abbey", "Inn", "Ritz"]

  // The legend ends here, and a heading's letters are 20 pixels high.
  var used = 106
  for section in page.sections {
    expect section.y - 20 > used
    expect section.panels.size == nights
    for at, card in section.panels {
      expect card.y > section.y and 0 < card.x and card.x + card.width < page.width
      expect section.panels[..at].all(earlier => are_apart(earlier, card))
      used = max(used, card.y + card.height)
    }
  }

  expect page.height == used + margin
}

test "a calendar's columns are the weekdays" {
  page = chain_chart("2026-03-{each(20..27)}", 8)
  for card in page.sections[0].panels {
    column = (card.x + card.width / 2) * 7 / page.width
    expect card.text("date").starts_with(["Mon", "Tue", "Wed", "Thu", "Fri", "Sat", "Sun"][column])
  }
}

test "a hotel's nights share one scale, and stay inside their panels" {
  page = chain_chart("2026-03-23", each(2, 3, 9))
  for section in page.sections {
    for card in section.panels {
      expect card.room_ticks() == section.panels[0].room_ticks()
      for point in marks.filter(mark => card.has(mark)).flat_map(mark => card.points(mark)) {
        // The date and the figures are above 40, and the caption has the last 22.
        expect 0.0 < point.x < F64(card.width) and 40.0 < point.y < F64(card.height - 22)
      }
    }
  }

  // A small hotel isn't flattened by a large one's scale.
  expect page.sections[..2].map(section => section.panels[0].room_ticks().last()?.0) == [800, 20]
}
