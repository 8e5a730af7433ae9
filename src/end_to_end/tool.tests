// Gives the tool its files, runs it and reads what it made. These all go inside `with_tool`.
import random
import server/scenarios { CommandResult, run_command }
import ../by_hand { Chain }
import ../fixtures

pub fn write_holidays(rows: [Str]) {
  scenarios.write_file("holidays.csv", "date,holiday\n{rows.join("\n")}")
}

pub fn write_rooms_list(rows: [Str]) {
  scenarios.write_file("rooms.csv", "hotel,from,rooms\n{rows.join("\n")}")
}

// Invents a chain, and puts its files where the tool will read them.
pub fn install_chain(seed: u64) -> Chain {
  var rng = random.new(seed)
  chain = by_hand.invent(edit rng)
  scenarios.write_file("reservations.csv", chain.reservations_file(edit rng))
  scenarios.write_file("holidays.csv", chain.holidays_file())
  scenarios.write_file("rooms.csv", chain.sizes_file())
  chain
}

// Runs the tool on whatever reservations and holidays are there.
pub fn run_pace(options: Str) -> CommandResult {
  run_command("reservations.csv holidays.csv {options}")
}

// Runs the tool on these reservations and holidays, which are given without their headers.
pub fn run_on(rows: [Str], options: Str, holiday_rows: [Str] = []) -> CommandResult {
  scenarios.write_file("reservations.csv", fixtures.ledger_header + rows.join("\n"))
  write_holidays(holiday_rows)
  run_pace(options)
}

// As `run_on`, with a rooms list too.
pub fn run_sized(
  rows: [Str],
  size_rows: [Str],
  options: Str,
  holiday_rows: [Str] = [],
) -> CommandResult {
  write_rooms_list(size_rows)
  run_on(rows, "--rooms rooms.csv {options}", holiday_rows)
}

pub fn single_spaced(line: Str) -> Text { line.words().list().join(" ") }

// The table's lines below its header, with single spaces.
pub fn night_lines(result: CommandResult) -> List<Text> {
  result.stdout.lines()[2..].map(line => single_spaced(line))
}

pub fn first_night(options: Str) -> Text { night_lines(run_pace(options))[0] }

// What a run with `-o chart.svg` has saved.
pub fn saved_chart() -> Text {
  scenarios.read_file("chart.svg") else panic("the chart was saved")
}

pub fn chart_with(options: Str) -> Text {
  expect run_pace("-o chart.svg {options}").exit_code == 0
  saved_chart()
}
