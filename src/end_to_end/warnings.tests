// When each warning is printed, and in what order. banners.tests has their place on the chart.
import random
import server/scenarios { CommandResult }
import ../by_hand
import ../fixtures { inn_ledger }
import ../main { with_tool }
import ./messages {
  early_end, from_february, from_march, lull, overbooked, short_export, unknown_hotel, unlisted,
}
import ./samples { four_weekdays, last_easter, one_stay, sales, three_nights, two_hotels }
import ./tool { first_night, install_chain, run_on, run_pace, run_sized }

test "a holiday is warned of once, and before the hotels" with scenarios {
  with_tool(() => {
    stdout = """
      As of Mon 2026-03-23
      hotel  night           held  likely  range  usual  matches  outlook      holiday
      Abbey  Tue 2026-03-24     2       -      -      -        0  no forecast
      Inn    Tue 2026-03-24     4       4    4-4     10        3  WEAK

      """

    stderr = unlisted("Easter", "2025-04-20") + from_march + early_end("Inn", "2026-03-13")
    expect run_on(two_hotels, "--nights 1 -o chart.svg", last_easter)
      == CommandResult { stdout, stderr }
  })
}

test "unknown hotels are warned of by name, after the holidays, even with --hotel" with scenarios {
  with_tool(() => {
    size_rows = [
      "Ritz,2026-02-01,5",
      "RITZ,2026-01-01,5",
      "ABBEY,2026-01-01,5",
      "lodge,2026-01-01,5",
      "Inn,2026-01-01,3",
    ]

    expect run_sized(
      two_hotels,
      size_rows,
      "--nights 1 {each("", "--hotel inn")}",
      last_easter,
    ).stderr
      == unlisted("Easter", "2025-04-20")
        + unknown_hotel("lodge")
        + unknown_hotel("Ritz")
        + from_march
        + early_end("Inn", "2026-03-13")
        + overbooked(1, "2026-03-24")
  })
}

test "each hotel gets the warnings that its own rows call for" (seed: u64) with scenarios {
  with_tool(() => {
    chain = install_chain(seed)
    result = run_pace("{chain.options()}")
    expect result.stderr.lines().join("\n") == chain.warnings().join("\n")
  })
}

test "it says when a row's date is in the future" with scenarios {
  with_tool(() => {
    scenarios.write_file("reservations.csv", "{inn_ledger}Inn,4,canceled,2062-03-23,,,")
    expect run_pace("").stderr.contains("dated 2062-03-23, which is in the future")
    expect run_pace("--nights 3 --as-of 2026-03-23")
      == CommandResult { stdout: three_nights, stderr: from_march }
  })
}

test "it says when a holiday's list runs out, or skips a year" with scenarios {
  with_tool(() => {
    stdout = """
      As of Mon 2026-03-23
      hotel  night           held  likely  range  usual  matches  outlook      holiday
      Inn    Tue 2026-03-24     6       -      -      -        0  no forecast
      Inn    Wed 2026-03-25     6       -      -      -        0  no forecast

      """

    // The last coming night is 320 days after the Regatta, and the first is 400 after Carnival.
    expect run_on([one_stay], "--nights 2", ["2025-05-08,Regatta", "2025-05-09,Regatta"])
      == CommandResult { stdout, stderr: unlisted("Regatta", "2025-05-09") }
    expect run_on([one_stay], "--nights 2", ["2025-02-17,Carnival", "2027-02-08,Carnival"])
      == CommandResult { stdout, stderr: unlisted("Carnival", "2025-02-17") }
    expect run_on([one_stay], "--nights 2", ["2025-05-10,Regatta", "2025-02-16,Carnival"])
      == CommandResult { stdout }
  })
}

test "holidays are warned of by date, and then by name in any case" with scenarios {
  with_tool(() => {
    rows: List<Str> = [
      "2025-04-02,Art Week",
      "2025-04-01,Gala",
      "2025-04-01,expo",
      "2025-04-01,GALA",
      "2025-03-01,Fair",
      "2026-04-05,FAIR",
    ]

    expect run_on([one_stay], "", rows).stderr
      == unlisted("expo", "2025-04-01")
        + unlisted("Gala", "2025-04-01")
        + unlisted("Art Week", "2025-04-02")
  })
}

test "any list gets a warning for just the holidays that it may have left out" (seed: u64)
    with scenarios {
  with_tool(() => {
    var rng = random.new(seed)
    var chain = by_hand.invent(edit rng)
    chain.sizes = none
    chain.nights = 1 + rng.below(if rng.chance(0.2) { 731 } else { 30 })
    chain.holidays = by_hand.patchy_holidays(edit rng, chain.as_of, chain.nights)
    scenarios.write_file("holidays.csv", chain.holidays_file())

    // The Inn's rows are all later, so it has no warnings of its own.
    result = run_pace("{chain.options()}")
    expect result.exit_code == 0
    expect result.stderr.lines().join("\n") == chain.unlisted_holidays().join("\n")
  })
}

test "a misspelled hotel gets a warning, and the real one has no size" with scenarios {
  with_tool(() => {
    abbey = [("2026-03-03", 3, 4), ("2026-03-10", 3, 4), ("2026-03-17", 3, 5), ("2026-03-24", 1, 1)]
    rows = four_weekdays() + sales("Abbey", abbey)
    stdout = """
      As of Mon 2026-03-23
      hotel  night           held  likely  range  usual  size  occupancy  matches  outlook  holiday
      Abbey  Tue 2026-03-24     1       2    2-3      4     -          -        3  WEAK
      Abbey  Wed 2026-03-25     0       0    0-0      0     -          -        3  normal
      Inn    Tue 2026-03-24     7      11   9-16     14     -          -        3  WEAK
      Inn    Wed 2026-03-25     5       9   7-14     14    40        22%        3  WEAK

      """

    stderr =
      unknown_hotel("Abey") + short_export("Abbey", "2026-02-21", "2026-05-22") + from_february
    expect run_sized(rows, ["Inn,2026-03-25,40", "Abey,2026-01-01,0"], "--nights 2")
      == CommandResult { stdout, stderr }
  })
}

test "it says when a match is fewer than 90 days after the earliest row" with scenarios {
  with_tool(() => {
    stdout = """
      As of Mon 2026-03-23
      hotel  night           held  likely  range  usual  matches  outlook  holiday
      Inn    Tue 2026-03-24     4       4    4-4     10        3  WEAK

      """

    (earliest, stderr) =
      each(("2025-12-04", short_export("Inn", "2025-12-04", "2026-03-04")), ("2025-12-03", ""))

    rows: List<Text> = [
      "Inn,P1,booked,{earliest},2026-03-03,2026-03-04,10",
      "Inn,P2,booked,2026-03-02,2026-03-10,2026-03-11,10",
      "Inn,P3,booked,2026-03-02,2026-03-17,2026-03-18,10",
      "Inn,A,booked,2026-03-23,2026-03-24,2026-03-25,4",
    ]

    expect run_on(rows, "--nights 1") == CommandResult { stdout, stderr }
  })
}

test "any hotel whose rows begin too near a match is warned of, and no other" (seed: u64)
    with scenarios {
  with_tool(() => {
    var rng = random.new(seed)
    var chain = install_chain(seed)
    chain.book_early(edit rng)
    scenarios.write_file("reservations.csv", chain.reservations_file(edit rng))
    result = run_pace("{chain.options()}")
    expect result.exit_code == 0
    expect result.stderr.lines().join("\n") == chain.warnings().join("\n")
  })
}

test "the earliest row may be fewer than 90 days from the calendar's end" with scenarios {
  with_tool(() => {
    rows = ["Inn,1,booked,9999-12-01,9999-12-01,9999-12-31,2"]
    expect run_on(rows, "--as-of 9999-12-30 --nights 1").stderr
      .starts_with(short_export("Inn", "9999-12-01", "9999-12-31"))
  })
}

test "--history-from ends the warning of the earliest row, from the date that it gives"
    with scenarios {
  with_tool(() => {
    scenarios.write_file(
      "reservations.csv",
      "{inn_ledger}Inn,7,booked,2025-12-10,2026-06-01,2026-06-02,1",
    )
    expect run_pace("--history-from 2026-03-09").stderr
      == short_export("Inn", "2025-12-10", "2026-03-10")
    expect run_pace("--history-from 2026-03-10").stderr == ""
  })
}

test "it says when the records may be stale" with scenarios {
  with_tool(() => {
    expect run_pace("--as-of 2026-03-23").stderr == from_march
    result = run_pace("--as-of 2026-03-24")
    expect result.exit_code == 0
    expect result.stderr == from_march + early_end("Inn", "2026-03-23")
  })
}

test "it says when a hotel's rows stop early, though another hotel's go on" with scenarios {
  with_tool(() => {
    scenarios.write_file(
      "reservations.csv",
      "{inn_ledger}Abbey,1,booked,2026-03-13,2026-03-17,2026-03-25,50",
    )
    begins = short_export("Abbey", "2026-03-13", "2026-06-11")
    stops = early_end("Abbey", "2026-03-13")
    expect run_pace("").stderr == begins + stops + from_march
    expect run_pace("--hotel abbey").stderr == begins + stops
    expect run_pace("--as-of 2026-03-14").stderr == stops + from_march
    expect run_pace("{each("--hotel inn", "--as-of 2026-03-13")}").stderr == from_march
  })
}

test "it says when one stray row makes matches of the nights before the records" with scenarios {
  with_tool(() => {
    // The year is mistyped, or else the export has one guest who has lived there all along.
    departure = each("2025-03-03", "2026-04-01")
    scenarios.write_file(
      "reservations.csv",
      "{inn_ledger}Inn,7,booked,2025-03-01,2025-03-02,{departure},1",
    )
    expect first_night("").ends_with(" strong")
    expect run_pace("").stderr
      == short_export("Inn", "2025-03-01", "2025-05-30") + lull("Inn", "2025-03-03", "2026-03-02")

    expect first_night("--history-from 2026-03-03").ends_with(" WEAK")
    expect run_pace("--history-from 2026-03-03").stderr == ""
  })
}

test "an overbooked night shows all its rooms, and gets a warning" with scenarios {
  with_tool(() => {
    tuesdays = [("2026-03-03", 16, 10), ("2026-03-10", 16, 9), ("2026-03-17", 16, 10)]
    wednesdays = [("2026-03-04", 8, 8), ("2026-03-11", 8, 9), ("2026-03-18", 8, 5)]
    coming = [("2026-03-24", 12, 12), ("2026-03-25", 11, 11)]
    rows = sales("Inn", tuesdays[..] + wednesdays + coming)
    stdout = """
      As of Mon 2026-03-23
      hotel  night           held  likely  range  usual  size  occupancy  matches  outlook   holiday
      Inn    Tue 2026-03-24    12       6    5-6     10    10        60%        3  WEAK
      Inn    Wed 2026-03-25    11      10   8-10      8    10       100%        3  sell-out

      """

    expect run_sized(rows, ["Inn,2026-01-01,10"], "--nights 2")
      == CommandResult { stdout, stderr: from_february + overbooked(2, "2026-03-24") }

    // A night that's just full has a room for every guest.
    expect run_sized(rows, ["Inn,2026-01-01,12"], "--nights 2").stderr == from_february
  })
}
