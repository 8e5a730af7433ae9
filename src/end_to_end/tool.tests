// Gives the tool its files, runs it and reads what it made. These all go inside `with_tool`.
import server/scenarios { CommandResult, run_command }
import ../fixtures

// Runs the tool on whatever reservations and holidays are there.
pub fn run_pace(options: Str) -> CommandResult {
  run_command("reservations.csv holidays.csv {options}")
}

// Runs the tool on these reservations and holidays, which are given without their headers.
pub fn run_on(rows: [Str], options: Str, holiday_rows: [Str] = []) -> CommandResult {
  scenarios.write_file("reservations.csv", fixtures.ledger_header + rows.join("\n"))
  scenarios.write_file("holidays.csv", "date,holiday\n{holiday_rows.join("\n")}")
  run_pace(options)
}

// As `run_on`, with a rooms list too.
pub fn run_sized(
  rows: [Str],
  size_rows: [Str],
  options: Str,
  holiday_rows: [Str] = [],
) -> CommandResult {
  scenarios.write_file("rooms.csv", "hotel,from,rooms\n{size_rows.join("\n")}")
  run_on(rows, "--rooms rooms.csv {options}", holiday_rows)
}
