// The table's matches, forecasts and outlooks.
import server/scenarios { CommandResult }
import ../by_hand
import ../fixtures { inn_ledger }
import ../main { with_tool }
import ./messages { from_march }
import ./samples { three_nights }
import ./tool { chart_with, first_night, install_chain, night_lines, run_pace }

test "it prints a line for each coming night" with scenarios {
  with_tool(() => {
    expect run_pace("--nights 3") == CommandResult { stdout: three_nights, stderr: from_march }
    expect run_pace("--days 1").stdout.lines().size == 2 + 28
  })
}

test "the options change the comparison" with scenarios {
  with_tool(() => {
    expect first_night("--margin 40") == "Inn Tue 2026-03-24 3 8 7-9 12 3 normal"
    expect first_night("--min-matches 4") == "Inn Tue 2026-03-24 3 - - - 3 no forecast"
    expect first_night("--season 20") == "Inn Tue 2026-03-24 3 - - - 2 no forecast"
    expect first_night("--history-from 2026-03-11") == "Inn Tue 2026-03-24 3 - - - 1 no forecast"
    expect first_night("--as-of 2026-03-16 --min-matches 2")
      == "Inn Tue 2026-03-17 8 12 12-13 11 2 normal"
  })
}

test "one hotel's nights aren't another's matches" with scenarios {
  with_tool(() => {
    scenarios.write_file(
      "reservations.csv",
      "{inn_ledger}Abbey,1,booked,2026-03-01,2026-03-17,2026-03-25,50",
    )
    expect first_night("--nights 1") == "Abbey Tue 2026-03-24 50 - - - 1 no forecast"
    expect run_pace("--nights 3 --hotel {each("inn", "INN")}")
      == CommandResult { stdout: three_nights, stderr: from_march }
  })
}

test "the calendar's first and last nights can be shown" with scenarios {
  with_tool(() => {
    expect chart_with("--as-of 0000-01-01 --nights 1").contains("Sun 2 Jan 0")
    scenarios.write_file(
      "reservations.csv",
      "{fixtures.ledger_header}Inn,1,booked,9999-12-01,9999-12-01,9999-12-31,2",
    )
    expect first_night("--as-of 9999-12-30 --nights 1") == "Inn Fri 9999-12-31 0 0 0-0 2 3 WEAK"
  })
}

test "the table agrees with one that's worked out by hand" (seed: u64) with scenarios {
  with_tool(() => {
    chain = install_chain(seed)
    result = run_pace("{chain.options()}")
    expect result.exit_code == 0
    expect night_lines(result)
      == by_hand.hotels.flat_map(hotel => chain.work_out(hotel)).map(night => chain.line(night))
  })
}
