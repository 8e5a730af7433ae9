// Helpers that several modules' tests share.
import time { Date }

pub const ledger_header = "hotel,reservation,event,date,arrival,departure,rooms\n"

pub fn date(text: Str) -> Date { Date.parse(text) else panic("the test's date is valid") }
