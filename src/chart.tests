import ./fixtures { date }
import ./forecasts { Policy }

fn grid_for(as_of: Str, nights: pace.Days) -> Grid {
  policy = Policy { min_matches: 3, margin: 15 }
  Grid.of(Plan {
    as_of: date(as_of),
    nights,
    horizon: 731,
    history_from: none,
    season_days: 21,
    policy,
  })
}

test "Mondays are in the first column" {
  expect grid_for("2026-03-22", 28).frame(0, 0).x == margin
  from_wednesday = grid_for("2026-03-24", 28)
  expect from_wednesday.frame(4, 0).y == 0
  expect from_wednesday.frame(5, 0) is Frame { x: 24, y: 270, .. }
}

test "panels stay on the page, and clear of each other" (nights: pace.Days) {
  grid = grid_for("2026-03-24", nights)
  for at in 0..nights {
    frame = grid.frame(at, 0)
    next = grid.frame(at + 1, 0)
    expect frame.x + frame.width <= page_width - margin
    expect next.x > frame.x + frame.width or next.y > frame.y + frame.height
  }
}
