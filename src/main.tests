// These tests run the real main on a simulated machine, for its options, its files and its exit
// codes. Those in end_to_end/ do the same for each other subject.
import server/scenarios { CommandResult, run_command, start_command }
import ./end_to_end/messages { from_march, refusal }
import ./end_to_end/samples { one_stay, three_nights }
import ./end_to_end/tool { chart_with, run_pace, run_sized }
import ./fixtures { inn_holidays, inn_ledger }

// Runs `scene` on a machine that has the tool, and the Inn's reservations and holidays.
pub fn with_tool(scene: fn()) {
  scenarios.run(
    main,
    autostart: false,
    files: [("reservations.csv", inn_ledger), ("holidays.csv", inn_holidays)],
    scene,
  )
}

test "each mistake has its message and its exit code" with scenarios {
  with_tool(() => {
    expect run_command("holidays.csv reservations.csv")
      == refusal(1, "holidays.csv, line 1: the header has no column called hotel")
    expect run_command("reservations.csv x") == refusal(2, "\"x\": no such file or folder")
    expect run_pace("--hotel Ritz") == refusal(2, "no hotel is called Ritz")
    expect run_pace("--as-of 9999-12-20") == refusal(2, "the coming nights run past the year 9999")
    expect run_pace("--min-matches 0").exit_code == 2
    expect run_command("--help").stdout.contains("usage")
  })
}

test "a rooms list fails as the other files do" with scenarios {
  with_tool(() => {
    expect run_pace("--rooms x") == refusal(2, "\"x\": no such file or folder")
    expect run_pace("--rooms holidays.csv")
      == refusal(1, "holidays.csv, line 1: the header has no column called hotel")
    expect run_sized([one_stay], ["Inn,2026-01-01,20", "INN,2026-01-01,20"], "")
      == refusal(1, "rooms.csv, line 3: INN already has a row for 2026-01-01")
  })
}

test "a reader that goes away ends the tool with 141" with scenarios {
  with_tool(() => {
    process = start_command("reservations.csv holidays.csv")
    process.close_output()
    expect process.wait_for_exit(1m) == 141
  })
}

test "the chart never replaces an input" with scenarios {
  with_tool(() => {
    expect run_pace("-o {each("./reservations.csv", "holidays.csv")}")
      == refusal(2, "--out is one of the inputs")
    expect scenarios.read_file("reservations.csv") == inn_ledger
      and scenarios.read_file("holidays.csv") == inn_holidays
  })
}

test "the chart never replaces the rooms list" with scenarios {
  with_tool(() => {
    expect run_sized([one_stay], ["Inn,2026-01-01,20"], "-o {each("rooms.csv", "./rooms.csv")}")
      == refusal(2, "--out is one of the inputs")
    expect scenarios.read_file("rooms.csv") == "hotel,from,rooms\nInn,2026-01-01,20"
  })
}

test "a chart that can't be saved is reported, and the old one is kept" with scenarios {
  with_tool(() => {
    old_chart = chart_with("--nights 1")
    scenarios.main_host().edit_disk(disk => disk.free_bytes = 0)
    expect run_pace("-o chart.svg") == CommandResult {
      exit_code: 3,
      stderr: "{from_march}pace: the chart wasn't saved: \"chart.svg\": the disk is full\n",
    }

    expect scenarios.read_file("chart.svg") == old_chart
  })
}

test "a bad row in either file stops the run, even if it's after --as-of" with scenarios {
  with_tool(() => {
    options = "--as-of 2026-03-16 -o chart.svg"
    scenarios.write_file("holidays.csv", "{inn_holidays}2026-13-01,Fair")
    expect run_pace(options)
      == refusal(1, "holidays.csv, line 5: date: must be a date, such as 2026-01-02")
    scenarios.write_file("holidays.csv", inn_holidays)
    scenarios.write_file("reservations.csv", "{inn_ledger}Inn,5,canceled,2026-04-01,,,")
    expect run_pace(options)
      == refusal(1, "reservations.csv, line 12: reservation 5 is canceled twice")
    expect scenarios.read_file("chart.svg") is none
  })
}

test "the defaults and the limits are those that the notes give" with scenarios {
  with_tool(() => {
    expect chart_with("") == chart_with("--nights 28 --days 60")
    help = run_command("--help").stdout
    expect help.contains("(0 to 182) (21 by default)") and help.contains("(15 by default)")
    expect help.contains("(at least 1) (3 by default)")
    expect run_pace("--nights 732").exit_code == 2
    expect run_pace("--days 732").exit_code == 2
    expect run_pace("--days 731 --nights 3")
      == CommandResult { stdout: three_nights, stderr: from_march }
  })
}
