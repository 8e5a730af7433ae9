// Rows that tests of several subjects share.
import time
import ../fixtures

// The table for the files that `with_tool` begins with.
pub const three_nights = """
  As of Mon 2026-03-23
  hotel  night           held  likely  range  usual  matches  outlook      holiday
  Inn    Tue 2026-03-24     3       8    7-9     12        3  WEAK
  Inn    Wed 2026-03-25     3       -      -      -        1  no forecast  Fair
  Inn    Thu 2026-03-26     0       0    0-0      0        3  normal

  """

pub const one_stay = "Inn,A,booked,2026-03-23,2026-03-24,2026-03-26,6"

pub const two_hotels: List<Str> = [
  "Inn,P1,booked,2026-03-01,2026-03-03,2026-03-04,10",
  "Inn,P2,booked,2026-03-02,2026-03-10,2026-03-11,10",
  "Inn,P3,booked,2026-03-02,2026-03-17,2026-03-18,10",
  "Inn,A,booked,2026-03-13,2026-03-24,2026-03-25,4",
  "Abbey,A,booked,2026-03-23,2026-03-24,2026-03-25,2",
]

pub const last_easter: List<Str> = ["2025-04-18,Easter", "2025-04-19,Easter", "2025-04-20,Easter"]

// The rows of a hotel whose `nights` are each given with the rooms held 10 days out, and then on
// the day. For a coming night, those are the same. The last row makes March 23 the as-of day.
pub fn sales(hotel: Str, nights: [(Str, Int, Int)]) -> List<Text> {
  var rows = List<Text>()
  for (night, early, final) in nights {
    day = fixtures.date(night).day_number()
    stay = "{night},{time.Date.from_day_number(day + 1)}"
    rows.push("{hotel},{night},booked,{time.Date.from_day_number(day - 10)},{stay},{early}")
    if final != early { rows.push("{hotel},{night},changed,{night},{stay},{final}") }
  }

  rows + ["{hotel},T,booked,2026-03-23,2026-06-01,2026-06-02,1"]
}

// From Tuesday to Friday, the Inn gained 2, 4 and 9 rooms on the day in the last three weeks.
pub fn four_weekdays() -> List<Text> {
  var nights = List<(Text, Int, Int)>()
  for at, held in [7, 5, 4, 14] {
    for week, final in [12, 14, 19] {
      nights.push(("2026-03-{(3 + at + 7 * week).zero_pad(2)}", 10, final))
    }

    nights.push(("2026-03-{24 + at}", held, held))
  }

  sales("Inn", nights.map(night => (night.0[..], night.1, night.2)))
}
