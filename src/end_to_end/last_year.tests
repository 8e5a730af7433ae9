// The columns that --last-year adds, and which night they come from.
import server/scenarios { CommandResult }
import ../by_hand { Chain }
import ../main { with_tool }
import ./messages { lull, overbooked, short_export }
import ./samples { sales }
import ./tool { install_chain, night_lines, run_on, run_pace, run_sized }

test "--last-year adds three columns, and an empty night counts as 0" with scenarios {
  with_tool(() => {
    rows: List<Str> = [
      "Inn,A1,booked,2025-05-01,2025-06-09,2025-06-12,8",
      "Inn,A2,booked,2025-06-09,2025-06-09,2025-06-11,5",
      "Inn,B1,booked,2026-05-01,2026-06-08,2026-06-09,20",
      "Inn,B2,booked,2026-05-02,2026-06-09,2026-06-10,5",
      "Inn,B3,booked,2026-05-03,2026-06-10,2026-06-11,8",
      "Inn,B4,booked,2026-06-07,2026-06-11,2026-06-12,2",
    ]

    stdout = """
      As of Sun 2026-06-07
      hotel  night           held  ly-held  ahead  ly-final  likely  range  usual  matches  outlook  holiday
      Inn    Mon 2026-06-08    20        8    +12        13      20  20-25      0        6  strong
      Inn    Tue 2026-06-09     5        8     -3        13       5   5-10      0        6  strong
      Inn    Wed 2026-06-10     8        8      0         8       8    8-8      0        6  strong
      Inn    Thu 2026-06-11     2        0     +2         0       2    2-2      0        6  strong

      """

    stderr =
      short_export("Inn", "2025-05-01", "2025-07-30") + lull("Inn", "2025-06-10", "2026-06-07")
    expect run_on(rows, "--last-year --nights 4") == CommandResult { stdout, stderr }

    plain = """
      As of Sun 2026-06-07
      hotel  night           held  likely  range  usual  matches  outlook  holiday
      Inn    Mon 2026-06-08    20      20  20-25      0        6  strong
      Inn    Tue 2026-06-09     5       5   5-10      0        6  strong
      Inn    Wed 2026-06-10     8       8    8-8      0        6  strong
      Inn    Thu 2026-06-11     2       2    2-2      0        6  strong

      """

    expect run_on(rows, "--nights 4") == CommandResult { stdout: plain, stderr }
  })
}

test "last year counts rooms that were lost later, and needs no forecast" with scenarios {
  with_tool(() => {
    rows: List<Str> = [
      "Inn,A1,booked,2025-05-01,2025-06-09,2025-06-12,10",
      "Inn,A1,canceled,2025-06-09,,,",
      "Inn,A2,booked,2025-06-08,2025-06-09,2025-06-10,3",
      "Inn,A3,booked,2025-05-01,2025-06-10,2025-06-11,40",
      "Inn,A3,canceled,2025-06-08,,,",
      "Inn,A4,booked,2025-05-01,2025-06-10,2025-06-11,2",
      "Inn,A4,changed,2025-06-09,2025-06-11,2025-06-12,6",
      "Inn,B1,booked,2026-06-07,2026-06-08,2026-06-11,11",
    ]

    stdout = """
      As of Sun 2026-06-07
      hotel  night           held  ly-held  ahead  ly-final  likely  range  usual  matches  outlook      holiday
      Inn    Mon 2026-06-08    11       13     -2         3       -      -      -        6  no forecast
      Inn    Tue 2026-06-09    11       12     -1         0       -      -      -        6  no forecast
      Inn    Wed 2026-06-10    11       10     +1         6       -      -      -        6  no forecast

      """

    stderr =
      short_export("Inn", "2025-05-01", "2025-07-30") + lull("Inn", "2025-06-12", "2026-06-07")
    expect run_on(rows, "--last-year --nights 3 --min-matches 9")
      == CommandResult { stdout, stderr }
  })
}

test "last year's night can't be before the records or --history-from" with scenarios {
  with_tool(() => {
    rows: List<Str> = [
      "Old Inn,A1,booked,2025-05-01,2025-06-01,2025-06-15,6",
      "New Inn,A1,booked,2025-05-01,2025-06-10,2025-06-12,4",
      "Old Inn,B1,booked,2026-06-07,2026-06-08,2026-06-11,7",
      "New Inn,B1,booked,2026-06-07,2026-06-08,2026-06-11,1",
    ]

    stdout = """
      As of Sun 2026-06-07
      hotel    night           held  ly-held  ahead  ly-final  likely  range  usual  matches  outlook  holiday
      New Inn  Mon 2026-06-08     1        -      -         -       1    1-1      0        5  strong
      New Inn  Tue 2026-06-09     1        4     -3         4       1    1-1      0        6  strong
      New Inn  Wed 2026-06-10     1        4     -3         4       1    1-1      0        6  strong
      Old Inn  Mon 2026-06-08     7        6     +1         6       7    7-7      0        7  strong
      Old Inn  Tue 2026-06-09     7        6     +1         6       7    7-7      0        7  strong
      Old Inn  Wed 2026-06-10     7        6     +1         6       7    7-7      0        7  strong

      """

    old_inn = short_export("Old Inn", "2025-05-01", "2025-07-30")
      + lull("Old Inn", "2025-06-02", "2026-06-07")
    stderr = short_export("New Inn", "2025-05-01", "2025-07-30")
      + lull("New Inn", "2025-06-11", "2026-06-07")
      + old_inn
    expect run_on(rows, "--last-year --nights 3") == CommandResult { stdout, stderr }

    cut_short = """
      As of Sun 2026-06-07
      hotel    night           held  ly-held  ahead  ly-final  likely  range  usual  matches  outlook  holiday
      Old Inn  Mon 2026-06-08     7        -      -         -       7    7-7      0        5  strong
      Old Inn  Tue 2026-06-09     7        -      -         -       7    7-7      0        5  strong
      Old Inn  Wed 2026-06-10     7        6     +1         6       7    7-7      0        6  strong

      """

    expect run_on(rows, "--last-year --nights 3 --hotel \"old inn\" --history-from 2025-06-11")
      == CommandResult { stdout: cut_short, stderr: old_inn }
  })
}

test "a closed night has no last year, but any other size does, with no cap" with scenarios {
  with_tool(() => {
    rows: List<Str> = [
      "Inn,A1,booked,2025-05-01,2025-06-02,2025-06-16,30",
      "Inn,A2,booked,2025-06-09,2025-06-09,2025-06-13,6",
      "Inn,B1,booked,2026-06-07,2026-06-08,2026-06-12,18",
    ]

    size_rows = [
      "Inn,2025-01-01,40",
      "Inn,2025-06-10,0",
      "Inn,2025-06-11,40",
      "Inn,2026-06-08,20",
      "Inn,2026-06-10,0",
      "Inn,2026-06-11,100",
    ]

    stdout = """
      As of Sun 2026-06-07
      hotel  night           held  ly-held  ahead  ly-final  likely  range  usual  size  occupancy  matches  outlook      holiday
      Inn    Mon 2026-06-08    18       30    -12        36      18  18-20      0    20        90%        7  strong
      Inn    Tue 2026-06-09    18        -      -         -      18  18-18      0    20        90%        6  strong
      Inn    Wed 2026-06-10    18        -      -         -       -      -      -     0          -        0  closed
      Inn    Thu 2026-06-11    18       30    -12        36       -      -      -   100          -        0  no forecast

      """

    stderr = short_export("Inn", "2025-05-01", "2025-07-30")
      + lull("Inn", "2025-06-10", "2026-06-07")
      + overbooked(1, "2026-06-10")
    expect run_sized(rows, size_rows, "--last-year --nights 4") == CommandResult { stdout, stderr }
  })
}

test "last year's night may be a leap day" with scenarios {
  with_tool(() => {
    rows: List<Str> = [
      "Inn,A1,booked,2024-01-10,2024-02-28,2024-02-29,1",
      "Inn,A2,booked,2024-01-10,2024-02-29,2024-03-01,2",
      "Inn,A3,booked,2024-01-10,2024-03-01,2024-03-02,3",
      "Inn,A4,booked,2024-02-28,2024-02-28,2024-03-02,10",
      "Inn,B1,booked,2025-02-01,2025-02-26,2025-03-01,2",
      "Inn,B2,booked,2025-02-26,2025-02-26,2025-03-01,50",
    ]

    stdout = """
      As of Tue 2025-02-25
      hotel  night           held  ly-held  ahead  ly-final  likely  range  usual  matches  outlook  holiday
      Inn    Wed 2025-02-26     2        1     +1        11       2   2-12      0        6  strong
      Inn    Thu 2025-02-27     2        2      0        12       2   2-12      0        6  strong
      Inn    Fri 2025-02-28     2        3     -1        13       2   2-12      0        6  strong

      """

    stderr =
      short_export("Inn", "2024-01-10", "2024-04-09") + lull("Inn", "2024-03-02", "2025-02-25")
    expect run_on(rows, "--last-year --nights 3 --as-of 2025-02-25 -o chart.svg")
      == CommandResult { stdout, stderr }
  })
}

// A night's held, ly-held, ahead and ly-final, with single spaces.
fn beside_last_year(result: CommandResult, night: Str) -> Text {
  line = result.stdout.lines().last_where(each => each.contains(night)) else panic("it's shown")
  line.words().list()[3..7].join(" ")
}

fn two_easters() -> List<Text> {
  sales("Inn", [
    ("2025-04-04", 3, 4),
    ("2025-04-18", 30, 40),
    ("2026-04-03", 25, 25),
    ("2026-04-17", 2, 2),
  ])
}

const good_fridays: List<Str> = ["2025-04-18,Easter", "2026-04-03,Easter"]

test "a holiday is set beside last year's, which no ordinary night is" with scenarios {
  with_tool(() => {
    result = run_on(two_easters(), "--last-year --as-of 2026-03-25", good_fridays)
    expect beside_last_year(result, "2026-04-03") == "25 30 -5 40"
    expect beside_last_year(result, "2026-04-17") == "0 - - -"
  })
}

test "no other night stands in for a holiday that was closed" with scenarios {
  with_tool(() => {
    size_rows = ["Inn,2025-04-18,0", "Inn,2025-04-19,50"]
    holiday_rows = good_fridays + ["2025-05-18,Easter"]
    result = run_sized(two_easters(), size_rows, "--last-year --as-of 2026-03-25", holiday_rows)
    expect beside_last_year(result, "2026-04-03") == "25 - - -"
  })
}

test "a night that isn't over is nobody's last year" with scenarios {
  with_tool(() => {
    rows = ["Inn,A,booked,2025-01-01,2026-03-23,2026-03-25,6", "Inn,A,canceled,2026-03-24,,,"]
    result = run_on(rows, "--last-year --as-of 2026-03-23 --nights 365")
    expect beside_last_year(result, "2027-03-22") == "0 6 -6 6"
    expect beside_last_year(result, "2027-03-23") == "0 - - -"
  })
}

test "--last-year changes no other column, and no warning" (seed: u64) with scenarios {
  with_tool(() => {
    chain = install_chain(seed)
    plain = run_pace("{Chain { ..chain, last_year: false }.options()}")
    fuller = run_pace("{Chain { ..chain, last_year: true }.options()}")
    expect fuller.exit_code == 0 and fuller.stderr == plain.stderr
    expect night_lines(fuller).map(line => {
      cells = line.words().list()
      (cells[..4] + cells[7..]).join(" ")
    }) == night_lines(plain)
  })
}

test "a holiday that moved has last year's figures, and the night that it left has none"
    with scenarios {
  with_tool(() => {
    rows: List<Str> = [
      "Inn,A1,booked,2024-12-01,2025-04-04,2025-04-05,3",
      "Inn,A2,booked,2025-03-01,2025-04-18,2025-04-19,30",
      "Inn,A3,booked,2025-04-18,2025-04-18,2025-04-19,10",
      "Inn,A4,booked,2025-03-01,2025-04-06,2025-04-07,7",
      "Inn,B1,booked,2026-04-02,2026-04-03,2026-04-06,25",
    ]

    holiday_rows: List<Str> = [
      "2025-04-05,Regatta",
      "2025-04-18,Easter",
      "2026-04-03,Easter",
      "2026-04-25,Regatta",
    ]

    stdout = """
      As of Thu 2026-04-02
      hotel  night           held  ly-held  ahead  ly-final  likely  range  usual  matches  outlook      holiday
      Inn    Fri 2026-04-03    25       30     -5        40       -      -      -        1  no forecast  Easter
      Inn    Sat 2026-04-04    25        -      -         -       -      -      -        5  no forecast
      Inn    Sun 2026-04-05    25        7    +18         7       -      -      -        6  no forecast

      """

    stderr = lull("Inn", "2025-04-19", "2026-04-02")
    expect run_on(rows, "--nights 3 --last-year --min-matches 9", holiday_rows)
      == CommandResult { stdout, stderr }
  })
}
