// Helpers and a small hotel that several modules' tests share.
import time { Date }
import ./forecasts { Policy }
import ./plans { Days, Plan }

pub const ledger_header = "hotel,reservation,event,date,arrival,departure,rooms\n"

// The Inn sold 10, 12 and 14 rooms on three Tuesdays in March, and 4, 5 and 6 of those on the day.
// By Monday the 23rd it has 3 for the next one. The Fair moves from a Friday to a Wednesday.
pub const inn_ledger = """
  hotel,reservation,event,date,arrival,departure,rooms
  Inn,1,booked,2026-03-01,2026-03-03,2026-03-04,6
  Inn,1,changed,2026-03-03,2026-03-03,2026-03-04,10
  Inn,2,booked,2026-03-01,2026-03-10,2026-03-11,7
  Inn,2,changed,2026-03-10,2026-03-10,2026-03-11,12
  Inn,3,booked,2026-03-01,2026-03-17,2026-03-18,8
  Inn,3,changed,2026-03-17,2026-03-17,2026-03-18,14
  Inn,4,booked,2026-03-21,2026-03-24,2026-03-26,3
  Inn,5,booked,2026-03-22,2026-03-24,2026-03-25,4
  Inn,5,canceled,2026-03-23,,,
  Inn,6,booked,2026-03-05,2026-03-06,2026-03-07,20

  """

pub const inn_holidays = "date,holiday\n2025-03-11,Fair\n2026-03-06,Fair\n2026-03-25,Fair\n"

pub fn date(text: Str) -> Date { Date.parse(text) else panic("the test's date is valid") }

// A plan with the command's default season, fewest matches and margin.
pub fn plan_for(as_of: Str, nights: Days, horizon: Days) -> Plan {
  policy = Policy { min_matches: 3, margin: 15 }
  Plan { as_of: date(as_of), nights, horizon, history_from: none, season_days: 21, policy }
}
