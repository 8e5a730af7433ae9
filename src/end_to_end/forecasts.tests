// The table's matches, forecasts and outlooks.
import server/scenarios { CommandResult }
import ../by_hand
import ../fixtures { inn_ledger }
import ../main { with_tool }
import ./messages { from_march }
import ./samples { three_nights }
import ./tool { chart_with, first_night, install_chain, night_lines, run_on, run_pace }

test "it prints a line for each coming night" with scenarios {
  with_tool(() => {
    expect run_pace("--nights 3") == CommandResult { stdout: three_nights, stderr: from_march }
    expect run_pace("--days 1").stdout.lines().size == 2 + 28
  })
}

test "the options change the comparison" with scenarios {
  with_tool(() => {
    expect first_night("--margin 40") == "Inn Tue 2026-03-24 3 8 7-9 12 3 normal"
    expect first_night("--min-matches 4") == "Inn Tue 2026-03-24 3 - - - 3 no forecast"
    expect first_night("--season 20") == "Inn Tue 2026-03-24 3 - - - 2 no forecast"
    expect first_night("--history-from 2026-03-11") == "Inn Tue 2026-03-24 3 - - - 1 no forecast"
    expect first_night("--as-of 2026-03-16 --min-matches 2")
      == "Inn Tue 2026-03-17 8 12 12-13 11 2 normal"
  })
}

test "one hotel's nights aren't another's matches" with scenarios {
  with_tool(() => {
    scenarios.write_file(
      "reservations.csv",
      "{inn_ledger}Abbey,1,booked,2026-03-01,2026-03-17,2026-03-25,50",
    )
    expect first_night("--nights 1") == "Abbey Tue 2026-03-24 50 - - - 1 no forecast"
    expect run_pace("--nights 3 --hotel {each("inn", "INN")}")
      == CommandResult { stdout: three_nights, stderr: from_march }
  })
}

test "the calendar's first and last nights can be shown" with scenarios {
  with_tool(() => {
    expect chart_with("--as-of 0000-01-01 --nights 1").contains("Sun 2 Jan 0")
    scenarios.write_file(
      "reservations.csv",
      "{fixtures.ledger_header}Inn,1,booked,9999-12-01,9999-12-01,9999-12-31,2",
    )
    expect first_night("--as-of 9999-12-30 --nights 1") == "Inn Fri 9999-12-31 0 0 0-0 2 3 WEAK"
  })
}

test "the table agrees with one that's worked out by hand" (seed: u64) with scenarios {
  with_tool(() => {
    chain = install_chain(seed)
    result = run_pace("{chain.options()}")
    expect result.exit_code == 0
    expect night_lines(result)
      == by_hand.hotels.flat_map(hotel => chain.work_out(hotel)).map(night => chain.line(night))
  })
}

test "a night with two holidays is matched with both" with scenarios {
  with_tool(() => {
    rows: List<Str> = [
      "Inn,A1,booked,2024-12-01,2025-04-18,2025-04-19,10",
      "Inn,A2,booked,2025-04-18,2025-04-18,2025-04-19,2",
      "Inn,A3,booked,2025-03-01,2025-05-02,2025-05-03,10",
      "Inn,A4,booked,2025-05-02,2025-05-02,2025-05-03,5",
      "Inn,B1,booked,2026-04-02,2026-04-03,2026-04-04,6",
    ]

    holiday_rows: List<Str> = [
      "2025-04-18,Easter",
      "2025-05-02,Fair",
      "2026-04-03,Easter",
      "2026-04-03,Fair",
    ]

    stdout = """
      As of Thu 2026-04-02
      hotel  night           held  likely  range  usual  matches  outlook  holiday
      Inn    Fri 2026-04-03     6       9   8-11     13        2  WEAK     Easter + Fair

      """

    expect run_on(rows, "--nights 1 --min-matches 2", holiday_rows) == CommandResult { stdout }
  })
}

test "a season reaches across the new year, and a night that's just at the margin is normal"
    with scenarios {
  with_tool(() => {
    rows: List<Str> = [
      "Inn,P0,booked,2025-08-01,2025-12-12,2025-12-13,90",
      "Inn,P1,booked,2025-11-01,2025-12-19,2025-12-21,10",
      "Inn,P2,booked,2025-11-01,2025-12-26,2025-12-28,10",
      "Inn,A,booked,2026-01-01,2026-01-02,2026-01-04,7",
      "Inn,B,booked,2026-01-01,2026-01-02,2026-01-03,1",
    ]

    stdout = """
      As of Thu 2026-01-01
      hotel  night           held  likely  range  usual  matches  outlook  holiday
      Inn    Fri 2026-01-02     8       8    8-8     10        2  normal
      Inn    Sat 2026-01-03     7       7    7-7     10        2  WEAK

      """

    expect run_on(rows, "--nights 2 --season 14 --min-matches 2 --margin 20")
      == CommandResult { stdout }
  })
}
