import ./fixtures { date }

// The hotel's size on each of these nights, with "-" where it's unknown.
fn sizes_on(rows: Str, hotel: Str, nights: [Str]) -> Text {
  sizes = parse("hotel,from,rooms\n{rows}").sizes_of(hotel)
  nights.map(night => sizes.on(date(night).day_number()).map(size => "{size}") else "-").join(" ")
}

test "a row gives the size from its night until the next row by date" {
  rows = "Inn,2025-05-12,140\nINN,2022-01-01,120\nAbbey,2025-03-09,7\ninn,2025-03-10,0"
  nights = ["2021-12-31", "2022-01-01", "2025-03-09", "2025-03-10", "2025-05-11", "2025-05-12"]
  expect sizes_on(rows, "Inn", nights) == "- 120 120 0 0 140"
  expect sizes_on(rows, "ABBEY", nights) == "- - 7 7 7 7"
  expect sizes_on(each(rows, ""), "Ritz", nights) == "- - - - - -"
}

test "a size is a whole number from 0 to 1,000,000" {
  expect sizes_on("Inn,0000-01-01,1000000", "Inn", ["9999-12-31"]) == "1000000"
  expect sizes_on("Inn,2026-01-01,{each(-1, 1_000_001)}", "Inn", []) fails BadRow {
    line: 2,
    message: "rooms: must be from 0 to 1,000,000",
  }

  expect sizes_on("Inn,2026-01-01,{each("", "1.5", "many")}", "Inn", []) fails BadRow {
    line: 2,
    ..,
  }
}

test "a row needs its hotel and its date" {
  row = each(" ,2026-01-01,5", "Inn,,5", "Inn,2026-02-30,5")
  expect sizes_on(row, "Inn", []) fails BadRow { line: 2, .. }
}

test "a second row for one hotel and date is refused, even if it agrees" {
  rows = "Inn,2026-01-01,20\nAbbey,2026-01-01,20\nInn,2026-01-02,20\nINN,2026-01-01,{each(20, 30)}"
  expect sizes_on(rows, "Inn", []) fails BadRow {
    line: 5,
    message: "INN already has a row for 2026-01-01",
  }
}
