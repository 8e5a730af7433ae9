// What a rooms list does to the matches and the forecasts.
import server/scenarios { CommandResult }
import ../main { with_tool }
import ./messages { from_february, overbooked, short_export }
import ./samples { four_weekdays, sales }
import ./tool { first_night, run_sized, write_rooms_list }

test "a closed or much smaller night is no match, and a closed night has none" with scenarios {
  with_tool(() => {
    write_rooms_list(["Inn,2026-03-10,{each(0, 14)}", "Inn,2026-03-11,20"])
    expect first_night("--rooms rooms.csv") == "Inn Tue 2026-03-24 3 - - - 20 - 2 no forecast"
    write_rooms_list(["Inn,2026-03-24,0"])
    expect first_night("--rooms rooms.csv") == "Inn Tue 2026-03-24 3 - - - 0 - 0 closed"
  })
}

test "a night of just three quarters of the size is a match, and a smaller one isn't"
    with scenarios {
  with_tool(() => {
    tuesdays = [
      ("2026-03-03", 4, 5),
      ("2026-03-10", 5, 7),
      ("2026-03-17", 6, 9),
      ("2026-03-24", 5, 5),
    ]
    wednesdays = [
      ("2026-03-04", 4, 5),
      ("2026-03-11", 5, 7),
      ("2026-03-18", 6, 9),
      ("2026-03-25", 5, 5),
    ]
    size_rows = ["Inn,2026-01-01,9", "Inn,2026-03-11,8", "Inn,2026-03-12,12"]
    stdout = """
      As of Mon 2026-03-23
      hotel  night           held  likely  range  usual  size  occupancy  matches  outlook      holiday
      Inn    Tue 2026-03-24     5       7    6-8      7    12        58%        3  normal
      Inn    Wed 2026-03-25     5       -      -      -    12          -        2  no forecast

      """

    expect run_sized(sales("Inn", tuesdays[..] + wednesdays), size_rows, "--nights 2")
      == CommandResult { stdout, stderr: from_february }
  })
}

test "a night before the first size is a match, and a closed one isn't" with scenarios {
  with_tool(() => {
    rows = sales("Inn", [("2026-03-03", 10, 12), ("2026-03-17", 10, 14), ("2026-03-24", 6, 6)])
    size_rows = ["Inn,2026-03-09,0", "Inn,2026-03-12,20", "Inn,2026-03-25,0"]
    stdout = """
      As of Mon 2026-03-23
      hotel  night           held  likely  range  usual  size  occupancy  matches  outlook  holiday
      Inn    Tue 2026-03-24     6       9   8-10     13    20        45%        2  WEAK
      Inn    Wed 2026-03-25     0       -      -      -     0          -        0  closed

      """

    expect run_sized(rows, size_rows, "--nights 2 --min-matches 2")
      == CommandResult { stdout, stderr: from_february }
  })
}

test "a closed holiday is no match, and guests on a closed night get a warning" with scenarios {
  with_tool(() => {
    nights = [
      ("2023-04-09", 6, 8),
      ("2025-04-20", 8, 12),
      ("2026-03-24", 5, 5),
      ("2026-03-25", 3, 3),
    ]
    fairs = ["2023-04-09,Fair", "2024-03-31,Fair", "2025-04-20,Fair", "2026-03-24,Fair"]
    size_rows = [
      "Inn,2023-01-01,15",
      "Inn,2023-04-10,0",
      "Inn,2025-04-20,15",
      "Inn,2025-04-21,0",
      "Inn,2026-03-24,15",
      "Inn,2026-03-25,0",
    ]

    stdout = """
      As of Mon 2026-03-23
      hotel  night           held  likely  range  usual  size  occupancy  matches  outlook  holiday
      Inn    Tue 2026-03-24     5       8    7-9     10    15        53%        2  WEAK     Fair
      Inn    Wed 2026-03-25     3       -      -      -     0          -        0  closed

      """

    stderr = short_export("Inn", "2023-03-30", "2023-06-28") + overbooked(1, "2026-03-25")
    expect run_sized(sales("Inn", nights), size_rows, "--nights 2 --min-matches 2", fairs)
      == CommandResult { stdout, stderr }
  })
}

test "forecasts are capped at the size, and judged from the capped figures" with scenarios {
  with_tool(() => {
    size_rows = ["INN,2026-03-27,21", "inn,2026-03-24,10", "Inn,2026-01-01,20", "Inn,2026-03-26,12"]
    stdout = """
      As of Mon 2026-03-23
      hotel  night           held  likely  range  usual  size  occupancy  matches  outlook   holiday
      Inn    Tue 2026-03-24     7      10   9-10     10    10       100%        3  sell-out
      Inn    Wed 2026-03-25     5       9   7-10     10    10        90%        3  normal
      Inn    Thu 2026-03-26     4       8   6-12     12    12        66%        3  WEAK
      Inn    Fri 2026-03-27    14      18  16-21     14    21        85%        3  strong

      """

    expect run_sized(four_weekdays(), size_rows, "--nights 4")
      == CommandResult { stdout, stderr: from_february }
  })
}
