// What the tool is expected to print on standard error. The warnings are in their printed order.
import server/scenarios { CommandResult }

pub fn refusal(exit_code: u8, message: Str) -> CommandResult {
  CommandResult { exit_code, stderr: "pace: {message}\n" }
}

pub fn canceled_in_part(id: Str, line: Int) -> CommandResult {
  refusal(
    1,
    "reservations.csv, line {line}: reservation {id} is canceled only in part; use a change",
  )
}

pub fn unlisted(name: Str, day: Str) -> Text {
  "pace: the holiday {name} isn't listed in the 400 days after {day},"
    + " so its next nights may be counted as ordinary\n"
}

pub fn unknown_hotel(name: Str) -> Text {
  "pace: the rooms list names {name}, which has no reservations\n"
}

pub fn short_export(hotel: Str, earliest: Str, before: Str) -> Text {
  "pace: {hotel}: the earliest row is dated {earliest}, so matches before {before} may lack bookings;"
    + " if so, add the older rows or give --history-from\n"
}

// The Inn's rows, and others like them, begin just before its matches.
pub const from_march: Text = short_export("Inn", "2026-03-01", "2026-05-30")

// The warning for sales that begin with the night of March 3.
pub const from_february: Text = short_export("Inn", "2026-02-21", "2026-05-22")

pub fn early_end(hotel: Str, latest: Str) -> Text {
  "pace: {hotel}: the latest row is dated {latest}, so the days since count as having no bookings\n"
}

pub fn lull(hotel: Str, first: Str, last: Str) -> Text {
  "pace: {hotel}: no stay began from {first} to {last}, yet some of those nights are matches;"
    + " if the rows are wrong, mend them or give --history-from\n"
}

pub fn overbooked(count: Int, first: Str) -> Text {
  "pace: Inn: more rooms are held than are for sale on {count} of the coming nights, first on {first}\n"
}
