// The command line and the files. No other module uses a port.
import cli
import io
import system
import time { Date }
import ./chart
import ./forecasts { MinMatches, Percent, Policy }
import ./holidays
import ./ledger { Hotel, Ledger }
import ./matching { SeasonDays }
import ./names
import ./pace
import ./plans { Days, Plan }
import ./sheet { BadRow }
import ./sizes { RoomsList }
import ./summary
import ./warnings

// Compares each coming night's bookings with past nights like it, and warns of those that will
// sell poorly.
data Options {
  reservations: cli.File,       // CSV of hotel, reservation, event, date, arrival, departure, rooms
  holidays: cli.File,           // CSV of date, holiday
  rooms: cli.File?,             // CSV of hotel, from, rooms
  out: cli.File?,               // save the chart here, as SVG
  hotel: Text?,                 // show only this hotel
  as_of: Date?,                 // look from the end of this day, and not the latest row's
  nights: Days = 28,            // how many coming nights to show
  days: Days = 60,              // how many days out the curves begin, if that's more than --nights
  history_from: Date?,          // match no night before this one
  season: SeasonDays = 21,      // how many days a season reaches on either side of a date
  min_matches: MinMatches = 3,  // the fewest matches that give a forecast
  margin: Percent = 15,         // how far from usual a night may be before it's weak or strong
  last_year: Bool,              // also show each night beside last year's
}

Options is cli.Cli {
  reservations as "RESERVATIONS",
  holidays as "HOLIDAYS",
  out as "-o --out",
  hotel as "--hotel NAME",
  as_of as "--as-of DATE",
  history_from as "--history-from DATE",
  margin as "--margin PERCENT"
}

table Problem  | exit_code: u8 {
  bad_row      | 1
  bad_argument | 2
  lost_output  | 3
}

data Failure { problem: Problem, message: Text }

fn bad_argument(message: Str) -> Failure { Failure { problem: :bad_argument, message } }

fn load<T: Owned>(file: cli.File, parse: fn(Str) -> T fails BadRow) -> T {
  text = io.read_text(file.path()) catch e { fail bad_argument("{e}") }
  parse(text) catch e {
    fail Failure { problem: :bad_row, message: "{file.text()}, line {e.line}: {e.message}" }
  }
}

fn Options.plan(self, last_day: Date) -> Plan {
  as_of = @as_of else last_day
  if as_of.plus_days(@nights) is none {
    fail bad_argument("the coming nights run past the year 9999")
  }

  Plan {
    as_of,
    nights: @nights,
    horizon: max(@days, @nights),
    history_from: @history_from,
    season_days: @season,
    policy: Policy { min_matches: @min_matches, margin: @margin },
    shows_sizes: @rooms is not none,
    shows_last_year: @last_year,
  }
}

// All of the hotels, or just the one that --hotel names.
fn shown_hotels(records: Ledger, only: Text?) -> [Hotel] {
  name = only else return records.hotels
  at = records.hotels.find_where(hotel => names.key(hotel.name) == names.key(name))
    else fail bad_argument("no hotel is called {name}")
  records.hotels[at..=at]
}

fn check_not_an_input(out: cli.File, options: Options) {
  for given in [some(options.reservations), some(options.holidays), options.rooms] {
    input = given else continue
    is_input = io.is_same_file(out.path(), input.path()) catch e { fail bad_argument("{e}") }
    if is_input { fail bad_argument("--out is one of the inputs") }
  }
}

fn run(options: Options) {
  if options.out is some(out) { check_not_an_input(out, options) }

  records = load(options.reservations, ledger.parse)
  calendar = load(options.holidays, holidays.parse)
  rooms_list = if options.rooms is some(file) { load(file, sizes.parse) } else { RoomsList.empty() }

  shown = shown_hotels(records, options.hotel)
  plan = options.plan(records.last_day)
  hotels = shown.map(hotel => pace.of_hotel(hotel, rooms_list.sizes_of(hotel.name), calendar, plan))

  today_in_utc = time.date(Clock.now())
  inputs = warnings.Inputs { records, calendar, rooms_list, as_of: options.as_of, today_in_utc }
  found = warnings.of_run(inputs, hotels, plan)
  for warning in found { io.print_error("pace: {warning.line}") }

  if options.out is some(out) {
    io.save(out.path(), chart.svg(hotels, found, plan)) catch e {
      fail Failure { problem: :lost_output, message: "the chart wasn't saved: {e}" }
    }
  }

  io.with_stdout(add => add(summary.text(hotels, plan))) catch e {
    fail Failure { problem: :lost_output, message: "the table is incomplete: {e}" }
  }
}

fn main() -> u8 {
  options = cli.read<Options>("pace") catch e { return cli.report(e) }
  run(options) catch e {
    return io.report(e.problem.exit_code, "pace: {system.unquoted_line(e.message)}")
  }

  0
}
