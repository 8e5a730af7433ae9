// How the rows are read and counted: cancellations, day use, and their order.
import random
import server/scenarios { CommandResult }
import ../by_hand
import ../main { with_tool }
import ../read_chart
import ./messages { canceled_in_part, early_end, refusal }
import ./tool { chart_with, run_on, run_pace, write_holidays }

test "a cancellation of part of a stay is refused, on its own line" with scenarios {
  with_tool(() => {
    booked = "Inn,G,booked,2026-03-01,2026-03-24,2026-03-26,12"
    expect run_on([booked, "Inn,G,canceled,2026-03-23,,,2"], "--nights 2")
      == canceled_in_part("G", line: 3)

    // This one names the stay as it was booked, but a change has made it longer since.
    canceled = "Inn,G,canceled,2026-03-23,2026-03-24,2026-03-26,12"
    changed = "Inn,G,changed,2026-03-10,2026-03-24,2026-03-28,12"
    expect run_on([canceled, booked, changed], "--nights 2 {each("", "--as-of 2026-03-05")}")
      == canceled_in_part("G", line: 2)
  })
}

test "a cancellation may name its whole stay, more than that, or no rooms" with scenarios {
  with_tool(() => {
    rows: List<Str> = [
      "Inn,A,booked,2026-03-01,2026-03-24,2026-03-27,12",
      "Inn,A,changed,2026-03-10,2026-03-25,2026-03-26,2",
      "Inn,A,canceled,2026-03-23,2026-03-25,2026-03-26,2",
      "Inn,B,booked,2026-03-01,2026-03-24,2026-03-26,5",
      "Inn,B,canceled,2026-03-20,,,0",
      "Inn,C,booked,2026-03-01,2026-03-24,2026-03-27,8",
      "Inn,C,changed,2026-03-05,2026-03-25,2026-03-26,4",
      "Inn,C,canceled,2026-03-21,2026-03-24,2026-03-27,8",
      "Inn,D,booked,2026-03-02,2026-03-24,2026-03-25,3",
    ]

    stdout = """
      As of Mon 2026-03-23
      hotel  night           held  likely  range  usual  matches  outlook      holiday
      Inn    Tue 2026-03-24     3       -      -      -        0  no forecast
      Inn    Wed 2026-03-25     0       -      -      -        0  no forecast

      """

    expect run_on(rows, "--nights 2") == CommandResult { stdout }
  })
}

test "a cancellation of part of a stay is refused, even if its rooms are negative" with scenarios {
  with_tool(() => {
    rows: List<Str> = [
      "Inn,G,booked,2026-03-01,2026-03-24,2026-03-26,12",
      "Inn,G,canceled,2026-03-23,2026-03-24,2026-03-26,-2",
    ]

    expect run_on(rows, "--nights 2") == canceled_in_part("G", line: 3)
  })
}

test "negative rooms end a stay if they take in all of it" with scenarios {
  with_tool(() => {
    rows: List<Text> = [
      "Inn,A,booked,2026-03-01,2026-03-24,2026-03-26,12",
      "Inn,A,canceled,2026-03-23,2026-03-24,2026-03-26,-12",
      "Inn,B,booked,2026-03-01,2026-03-24,2026-03-26,9",
      "Inn,B,changed,2026-03-10,2026-03-24,2026-03-26,2",
      "Inn,B,canceled,2026-03-20,,,-2",
      "Inn,C,booked,2026-03-01,2026-03-24,2026-03-26,5",
      "Inn,C,canceled,2026-03-20,,,{each(-6, Int.min_value())}",
      "Inn,D,booked,2026-03-01,2026-03-24,2026-03-25,3",
    ]

    stdout = """
      As of Mon 2026-03-23
      hotel  night           held  likely  range  usual  matches  outlook      holiday
      Inn    Tue 2026-03-24     3       -      -      -        0  no forecast
      Inn    Wed 2026-03-25     0       -      -      -        0  no forecast

      """

    expect run_on(rows, "--nights 2") == CommandResult { stdout }
  })
}

test "a day-use booking holds no room, and doesn't begin the records" with scenarios {
  with_tool(() => {
    rows: List<Str> = [
      "Inn,P1,booked,2026-03-01,2026-03-03,2026-03-04,10",
      "Inn,P2,booked,2026-03-02,2026-03-10,2026-03-11,10",
      "Inn,P3,booked,2026-03-02,2026-03-17,2026-03-18,10",
      "Inn,OLD,booked,2025-03-01,2025-03-04,2025-03-04,1",
      "Inn,A,booked,2026-03-05,2026-03-24,2026-03-24,4",
      "Inn,A,changed,2026-03-06,2026-03-24,2026-03-25,4",
      "Inn,B,booked,2026-03-05,2026-03-24,2026-03-25,5",
      "Inn,B,changed,2026-03-20,2026-03-24,2026-03-24,5",
      "Inn,C,booked,2026-03-23,2026-03-24,2026-03-24,7",
    ]

    // The last row sets the as-of day, and keeps the Inn's rows from stopping early.
    stdout = """
      As of Mon 2026-03-23
      hotel  night           held  likely  range  usual  matches  outlook  holiday
      Inn    Tue 2026-03-24     4       4    4-4     10        3  WEAK

      """

    expect run_on(rows, "--nights 1") == CommandResult { stdout }
    expect run_on(["Inn,A,booked,2026-03-23,2026-03-25,2026-03-24,1"], "--nights 1")
      == refusal(1, "reservations.csv, line 2: departure: can't be before the arrival")
  })
}

test "a day-use booking is canceled like any other" with scenarios {
  with_tool(() => {
    booked = "Inn,A,booked,2026-03-05,2026-03-24,2026-03-24,4"
    whole = each(",,", "2026-03-24,2026-03-24,4")
    expect run_on([booked, "Inn,A,canceled,2026-03-06,{whole}"], "").exit_code == 0
    part = each(",,3", ",,-3", "2026-03-25,,", ",2026-03-23,")
    expect run_on([booked, "Inn,A,canceled,2026-03-06,{part}"], "")
      == canceled_in_part("A", line: 3)
  })
}

// The table, and what's drawn in each panel. A new row may end a warning, which moves the panels.
fn nights_from(file: Str, options: Str) -> (Text, List<Text>) {
  scenarios.write_file("reservations.csv", file)
  panels = read_chart.page(chart_with(options)).sections.flat_map(section => section.panels)
  (run_pace("{options}").stdout, panels.map(panel => panel.drawing()))
}

test "day-use bookings change no count, match or forecast" (seed: u64) with scenarios {
  with_tool(() => {
    var rng = random.new(seed)
    chain = by_hand.invent(edit rng)
    scenarios.write_file("holidays.csv", chain.holidays_file())
    scenarios.write_file("rooms.csv", chain.sizes_file())

    file = chain.reservations_file(edit rng)
    var more = ""
    for at in 0..5 { more.add("\n{chain.day_use_row(edit rng, "D{at}")}") }
    expect nights_from(file + more, chain.options()) == nights_from(file, chain.options())
  })
}

test "one day's rows go from the booking, through the changes in order, to the cancellation"
    with scenarios {
  with_tool(() => {
    // Ids are exact, so a and A are two reservations.
    rows: List<Str> = [
      "Inn,a,changed,2026-03-20,2026-03-24,2026-03-25,5",
      "Inn,a,changed,2026-03-20,2026-03-24,2026-03-26,3",
      "Inn,a,booked,2026-03-20,2026-03-24,2026-03-25,8",
      "Inn,A,booked,2026-03-20,2026-03-24,2026-03-25,10",
      "Inn,B,canceled,2026-03-20,,,",
      "Inn,B,booked,2026-03-20,2026-03-24,2026-03-26,40",
    ]

    stdout = """
      As of Mon 2026-03-23
      hotel  night           held  likely  range  usual  matches  outlook      holiday
      Inn    Tue 2026-03-24    13       -      -      -        0  no forecast
      Inn    Wed 2026-03-25     3       -      -      -        0  no forecast

      """

    stderr = early_end("Inn", "2026-03-20")
    expect run_on(rows, "--nights 2 --as-of 2026-03-23") == CommandResult { stdout, stderr }
  })
}

test "a no-show is in its night's final count, but rooms that are dropped on the day aren't"
    with scenarios {
  with_tool(() => {
    rows: List<Str> = [
      "Inn,P1,booked,2025-11-01,2026-03-03,2026-03-04,10",
      "Inn,P1,canceled,2026-03-04,,,",
      "Inn,P2,booked,2026-03-01,2026-03-10,2026-03-11,10",
      "Inn,P2,changed,2026-03-10,2026-03-10,2026-03-11,4",
      "Inn,P3,booked,2026-03-01,2026-03-17,2026-03-18,10",
      "Inn,P3,changed,2026-03-17,2026-03-17,2026-03-18,6",
      "Inn,A,booked,2026-03-23,2026-03-24,2026-03-25,5",
    ]

    stdout = """
      As of Mon 2026-03-23
      hotel  night           held  likely  range  usual  matches  outlook  holiday
      Inn    Tue 2026-03-24     5       1    0-5      6        3  WEAK

      """

    expect run_on(rows, "--nights 1") == CommandResult { stdout }
  })
}

test "a change after a cancellation is refused, even if both are after --as-of" with scenarios {
  with_tool(() => {
    rows: List<Str> = [
      "Inn,A,booked,2026-03-05,2026-03-24,2026-03-25,2",
      "Inn,A,canceled,2026-03-20,,,",
      "Inn,A,changed,2026-03-21,2026-03-24,2026-03-25,1",
    ]

    expect run_on(rows, "--as-of 2026-03-10")
      == refusal(1, "reservations.csv, line 4: reservation A is changed after it's canceled")
  })
}

test "a spreadsheet's export is read, with its own columns, capitals and empty rows"
    with scenarios {
  with_tool(() => {
    lines: List<Str> = [
      "\u{feff}Rooms,Guest,Hotel,Reservation,Event,Date,Arrival,Departure",
      "2,\"Lee, Ann\", Inn ,1,Booked,2026-03-05,2026-03-24,2026-03-25",
      ",,,,,,,",
      "4,Sun Tours,Inn,2,BOOKED,2026-03-06,2026-03-24,2026-03-26",
      "9,,Inn,3,booked,2026-03-06,2026-03-24,2026-03-26",
      ",,Inn,3,Cancelled,2026-03-23,,",
    ]

    stdout = """
      As of Mon 2026-03-23
      hotel  night           held  likely  range  usual  matches  outlook      holiday
      Inn    Tue 2026-03-24     6       -      -      -        0  no forecast
      Inn    Wed 2026-03-25     4       -      -      -        0  no forecast

      """

    scenarios.write_file("reservations.csv", lines.join("\r\n") + "\r\n")
    write_holidays([])
    expect run_pace("--nights 2") == CommandResult { stdout }
  })
}
