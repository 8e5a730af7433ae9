// These tests run the real main on a simulated machine.
import server/scenarios { CommandResult, run_command, start_command }
import ./by_hand
import ./end_to_end/messages { from_february, from_march, overbooked, refusal, short_export }
import ./end_to_end/samples { four_weekdays, one_stay, sales, three_nights }
import ./end_to_end/tool {
  chart_with, first_night, install_chain, night_lines, run_pace, run_sized, write_rooms_list,
}
import ./fixtures { inn_holidays, inn_ledger }

// Runs `scene` on a machine that has the tool, and the Inn's reservations and holidays.
pub fn with_tool(scene: fn()) {
  scenarios.run(
    main,
    autostart: false,
    files: [("reservations.csv", inn_ledger), ("holidays.csv", inn_holidays)],
    scene,
  )
}

test "it prints a line for each coming night" with scenarios {
  with_tool(() => {
    expect run_pace("--nights 3") == CommandResult { stdout: three_nights, stderr: from_march }
    expect run_pace("--days 1").stdout.lines().size == 2 + 28
  })
}

test "the options change the comparison" with scenarios {
  with_tool(() => {
    expect first_night("--margin 40") == "Inn Tue 2026-03-24 3 8 7-9 12 3 normal"
    expect first_night("--min-matches 4") == "Inn Tue 2026-03-24 3 - - - 3 no forecast"
    expect first_night("--season 20") == "Inn Tue 2026-03-24 3 - - - 2 no forecast"
    expect first_night("--history-from 2026-03-11") == "Inn Tue 2026-03-24 3 - - - 1 no forecast"
    expect first_night("--as-of 2026-03-16 --min-matches 2")
      == "Inn Tue 2026-03-17 8 12 12-13 11 2 normal"
  })
}

test "one hotel's nights aren't another's matches" with scenarios {
  with_tool(() => {
    scenarios.write_file(
      "reservations.csv",
      "{inn_ledger}Abbey,1,booked,2026-03-01,2026-03-17,2026-03-25,50",
    )
    expect first_night("--nights 1") == "Abbey Tue 2026-03-24 50 - - - 1 no forecast"
    expect run_pace("--nights 3 --hotel {each("inn", "INN")}")
      == CommandResult { stdout: three_nights, stderr: from_march }
  })
}

test "each mistake has its message and its exit code" with scenarios {
  with_tool(() => {
    expect run_command("holidays.csv reservations.csv")
      == refusal(1, "holidays.csv, line 1: the header has no column called hotel")
    expect run_command("reservations.csv x") == refusal(2, "\"x\": no such file or folder")
    expect run_pace("--hotel Ritz") == refusal(2, "no hotel is called Ritz")
    expect run_pace("--as-of 9999-12-20") == refusal(2, "the coming nights run past the year 9999")
    expect run_pace("--min-matches 0").exit_code == 2
    expect run_command("--help").stdout.contains("usage")
  })
}

test "a reader that goes away ends the tool with 141" with scenarios {
  with_tool(() => {
    process = start_command("reservations.csv holidays.csv")
    process.close_output()
    expect process.wait_for_exit(1m) == 141
  })
}

test "the chart never replaces an input" with scenarios {
  with_tool(() => {
    expect run_pace("-o {each("./reservations.csv", "holidays.csv")}")
      == refusal(2, "--out is one of the inputs")
    expect scenarios.read_file("reservations.csv") == inn_ledger
      and scenarios.read_file("holidays.csv") == inn_holidays
  })
}

test "a chart that can't be saved is reported, and the old one is kept" with scenarios {
  with_tool(() => {
    old_chart = chart_with("--nights 1")
    scenarios.main_host().edit_disk(disk => disk.free_bytes = 0)
    expect run_pace("-o chart.svg") == CommandResult {
      exit_code: 3,
      stderr: "{from_march}pace: the chart wasn't saved: \"chart.svg\": the disk is full\n",
    }

    expect scenarios.read_file("chart.svg") == old_chart
  })
}

test "a bad row in either file stops the run, even if it's after --as-of" with scenarios {
  with_tool(() => {
    options = "--as-of 2026-03-16 -o chart.svg"
    scenarios.write_file("holidays.csv", "{inn_holidays}2026-13-01,Fair")
    expect run_pace(options)
      == refusal(1, "holidays.csv, line 5: date: must be a date, such as 2026-01-02")
    scenarios.write_file("holidays.csv", inn_holidays)
    scenarios.write_file("reservations.csv", "{inn_ledger}Inn,5,canceled,2026-04-01,,,")
    expect run_pace(options)
      == refusal(1, "reservations.csv, line 12: reservation 5 is canceled twice")
    expect scenarios.read_file("chart.svg") is none
  })
}

test "the defaults and the limits are those that the notes give" with scenarios {
  with_tool(() => {
    expect chart_with("") == chart_with("--nights 28 --days 60")
    help = run_command("--help").stdout
    expect help.contains("(0 to 182) (21 by default)") and help.contains("(15 by default)")
    expect help.contains("(at least 1) (3 by default)")
    expect run_pace("--nights 732").exit_code == 2
    expect run_pace("--days 732").exit_code == 2
    expect run_pace("--days 731 --nights 3")
      == CommandResult { stdout: three_nights, stderr: from_march }
  })
}

test "the calendar's first and last nights can be shown" with scenarios {
  with_tool(() => {
    expect chart_with("--as-of 0000-01-01 --nights 1").contains("Sun 2 Jan 0")
    scenarios.write_file(
      "reservations.csv",
      "{fixtures.ledger_header}Inn,1,booked,9999-12-01,9999-12-01,9999-12-31,2",
    )
    expect first_night("--as-of 9999-12-30 --nights 1") == "Inn Fri 9999-12-31 0 0 0-0 2 3 WEAK"
  })
}

expect date_warning(none, fixtures.date("2026-03-24"), fixtures.date("2026-03-23")) is none
expect date_warning(none, fixtures.date("2026-03-25"), fixtures.date("2026-03-23")) is not none

test "the table agrees with one that's worked out by hand" (seed: u64) with scenarios {
  with_tool(() => {
    chain = install_chain(seed)
    result = run_pace("{chain.options()}")
    expect result.exit_code == 0
    expect night_lines(result)
      == by_hand.hotels.flat_map(hotel => chain.work_out(hotel)).map(night => chain.line(night))
  })
}

test "a rooms list fails as the other files do" with scenarios {
  with_tool(() => {
    expect run_pace("--rooms x") == refusal(2, "\"x\": no such file or folder")
    expect run_pace("--rooms holidays.csv")
      == refusal(1, "holidays.csv, line 1: the header has no column called hotel")
    expect run_sized([one_stay], ["Inn,2026-01-01,20", "INN,2026-01-01,20"], "")
      == refusal(1, "rooms.csv, line 3: INN already has a row for 2026-01-01")
  })
}

test "the chart never replaces the rooms list" with scenarios {
  with_tool(() => {
    expect run_sized([one_stay], ["Inn,2026-01-01,20"], "-o {each("rooms.csv", "./rooms.csv")}")
      == refusal(2, "--out is one of the inputs")
    expect scenarios.read_file("rooms.csv") == "hotel,from,rooms\nInn,2026-01-01,20"
  })
}

test "a closed or much smaller night is no match, and a closed night has none" with scenarios {
  with_tool(() => {
    write_rooms_list(["Inn,2026-03-10,{each(0, 14)}", "Inn,2026-03-11,20"])
    expect first_night("--rooms rooms.csv") == "Inn Tue 2026-03-24 3 - - - 20 - 2 no forecast"
    write_rooms_list(["Inn,2026-03-24,0"])
    expect first_night("--rooms rooms.csv") == "Inn Tue 2026-03-24 3 - - - 0 - 0 closed"
  })
}

test "forecasts are capped at the size, and judged from the capped figures" with scenarios {
  with_tool(() => {
    size_rows = ["INN,2026-03-27,21", "inn,2026-03-24,10", "Inn,2026-01-01,20", "Inn,2026-03-26,12"]
    stdout = """
      As of Mon 2026-03-23
      hotel  night           held  likely  range  usual  size  occupancy  matches  outlook   holiday
      Inn    Tue 2026-03-24     7      10   9-10     10    10       100%        3  sell-out
      Inn    Wed 2026-03-25     5       9   7-10     10    10        90%        3  normal
      Inn    Thu 2026-03-26     4       8   6-12     12    12        66%        3  WEAK
      Inn    Fri 2026-03-27    14      18  16-21     14    21        85%        3  strong

      """

    expect run_sized(four_weekdays(), size_rows, "--nights 4")
      == CommandResult { stdout, stderr: from_february }
  })
}

test "a night of just three quarters of the size is a match, and a smaller one isn't"
    with scenarios {
  with_tool(() => {
    tuesdays = [
      ("2026-03-03", 4, 5),
      ("2026-03-10", 5, 7),
      ("2026-03-17", 6, 9),
      ("2026-03-24", 5, 5),
    ]
    wednesdays = [
      ("2026-03-04", 4, 5),
      ("2026-03-11", 5, 7),
      ("2026-03-18", 6, 9),
      ("2026-03-25", 5, 5),
    ]
    size_rows = ["Inn,2026-01-01,9", "Inn,2026-03-11,8", "Inn,2026-03-12,12"]
    stdout = """
      As of Mon 2026-03-23
      hotel  night           held  likely  range  usual  size  occupancy  matches  outlook      holiday
      Inn    Tue 2026-03-24     5       7    6-8      7    12        58%        3  normal
      Inn    Wed 2026-03-25     5       -      -      -    12          -        2  no forecast

      """

    expect run_sized(sales("Inn", tuesdays[..] + wednesdays), size_rows, "--nights 2")
      == CommandResult { stdout, stderr: from_february }
  })
}

test "a night before the first size is a match, and a closed one isn't" with scenarios {
  with_tool(() => {
    rows = sales("Inn", [("2026-03-03", 10, 12), ("2026-03-17", 10, 14), ("2026-03-24", 6, 6)])
    size_rows = ["Inn,2026-03-09,0", "Inn,2026-03-12,20", "Inn,2026-03-25,0"]
    stdout = """
      As of Mon 2026-03-23
      hotel  night           held  likely  range  usual  size  occupancy  matches  outlook  holiday
      Inn    Tue 2026-03-24     6       9   8-10     13    20        45%        2  WEAK
      Inn    Wed 2026-03-25     0       -      -      -     0          -        0  closed

      """

    expect run_sized(rows, size_rows, "--nights 2 --min-matches 2")
      == CommandResult { stdout, stderr: from_february }
  })
}

test "a closed holiday is no match, and guests on a closed night get a warning" with scenarios {
  with_tool(() => {
    nights = [
      ("2023-04-09", 6, 8),
      ("2025-04-20", 8, 12),
      ("2026-03-24", 5, 5),
      ("2026-03-25", 3, 3),
    ]
    fairs = ["2023-04-09,Fair", "2024-03-31,Fair", "2025-04-20,Fair", "2026-03-24,Fair"]
    size_rows = [
      "Inn,2023-01-01,15",
      "Inn,2023-04-10,0",
      "Inn,2025-04-20,15",
      "Inn,2025-04-21,0",
      "Inn,2026-03-24,15",
      "Inn,2026-03-25,0",
    ]

    stdout = """
      As of Mon 2026-03-23
      hotel  night           held  likely  range  usual  size  occupancy  matches  outlook  holiday
      Inn    Tue 2026-03-24     5       8    7-9     10    15        53%        2  WEAK     Fair
      Inn    Wed 2026-03-25     3       -      -      -     0          -        0  closed

      """

    stderr = short_export("Inn", "2023-03-30", "2023-06-28") + overbooked(1, "2026-03-25")
    expect run_sized(sales("Inn", nights), size_rows, "--nights 2 --min-matches 2", fairs)
      == CommandResult { stdout, stderr }
  })
}
