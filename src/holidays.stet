// Reads the list of holidays, which has a row for each night of each holiday in each year.
import csv
import time { Date }
import unicode
import ./sheet { Name }

// Dates in a row that share a name are one long holiday, and `position` counts its nights from 1.
// `key` is the same however the name is capitalized.
pub data HolidayNight { name: Text, key: Text, position: Int }

// An ordinary night has no holidays. Moving holidays can coincide, so a night may have several.
pub data Night { date: Date, holidays: List<HolidayNight> = [] }

pub type Calendar { by_day: Map<Int, List<HolidayNight>> }

data Entry { date: Date, holiday: Name }

Entry is csv.Csv

pub fn parse(text: Str) -> Calendar {
  var by_day = Map<Int, List<HolidayNight>>()
  for entry in sheet.rows<Entry>(text).map(row => row.record).sorted_by(each => each.date) {
    day = entry.date.day_number()
    key = unicode.name_key(entry.holiday)
    nights_before = by_day.get(day - 1)?.first_where(each => each.key == key)?.position else 0

    edit listed = by_day.get_or_insert(day, [])
    if listed.any(each => each.key == key) { continue }
    listed.push(HolidayNight { name: entry.holiday, key, position: nights_before + 1 })
  }

  Calendar { by_day }
}

// Whether `night` has exactly the holidays that are listed for its date.
pub spec fn Calendar.lists(self, night: Night) -> Bool {
  listed = @by_day.get(night.date.day_number()) else return night.holidays.size == 0
  night.holidays == listed
}

pub fn Calendar.night(self, date: Date) -> Night {
  claim result.date == date and @lists(result)

  holidays = @by_day.get(date.day_number()) else return Night { date }
  Night { date, holidays }
}

// Such as "Easter, night 2". It's empty for an ordinary night.
pub fn Night.holiday_label(self) -> Text { @holidays.map(holiday => holiday.label()).join(" + ") }

fn HolidayNight.label(self) -> Text {
  if @position == 1 { @name } else { "{@name}, night {@position}" }
}
