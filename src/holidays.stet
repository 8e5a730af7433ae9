// Reads the list of holidays, which has a row for each night of each holiday in each year.
import csv
import time { Date, DayNumber }
import ./names
import ./sheet { Name }

// Dates in a row that share a name are one long holiday, and `position` counts its nights from 1.
// `key` is the same for each spelling of the name.
pub data HolidayNight { name: Text, key: Text, position: Int }

// An ordinary night has no holidays. Moving holidays can coincide, so a night may have several.
pub data Night { date: Date, holidays: List<HolidayNight> = [] }

pub type Calendar { by_day: Map<Int, List<HolidayNight>> }

data Entry { date: Date, holiday: Name }

Entry is csv.Csv

// One row of the list.
pub data ListedNight { day: DayNumber, name: Text, key: Text }

pub fn parse(text: Str) -> Calendar {
  Calendar.of(sheet.rows<Entry>(text).map(row => ListedNight {
    day: row.record.date.day_number(),
    name: row.record.holiday,
    key: names.key(row.record.holiday),
  }))
}

spec fn is_listed(rows: [ListedNight], key: [u8], day: Int) -> Bool {
  any row in rows { row.day == day and row.key == key }
}

// Whether the holiday is listed for exactly `position` days in a row, up to and including `day`.
spec fn is_numbered_right(rows: [ListedNight], holiday: HolidayNight, day: Int) -> Bool {
  first = day - holiday.position + 1
  first <= day
    and not is_listed(rows, holiday.key, first - 1)
    and every each in first..day + 1 { is_listed(rows, holiday.key, each) }
}

fn Calendar.of(rows: [ListedNight]) -> Calendar {
  claim every row in rows {
    any holiday in result.on(row.day) { holiday.key == row.key }
  }

  claim every day: Int {
    every holiday in result.on(day) { is_numbered_right(rows, holiday, day) }
  }

  var by_day = Map<Int, List<HolidayNight>>()
  sorted = rows.sorted_by(row => row.day)
  for at, row in sorted {
    invariant every done in sorted[..at] {
      by_day.get(done.day) is some(those) and any holiday in those { holiday.key == done.key }
    }

    invariant every day, those in by_day {
      every holiday in those { is_numbered_right(rows, holiday, day) }
    }

    ListedNight { day, name, key } = row
    nights_before = by_day.get(day - 1)?.first_where(each => each.key == key)?.position else 0

    edit listed = by_day.get_or_insert(day, [])
    if listed.any(each => each.key == key) { continue }
    listed.push(HolidayNight { name, key, position: nights_before + 1 })
  }

  Calendar { by_day }
}

spec fn Calendar.on(self, day: Int) -> [HolidayNight] { @by_day.get(day) else [] }

// Whether `night` has exactly the holidays that are listed for its date.
pub spec fn Calendar.lists(self, night: Night) -> Bool {
  night.holidays == @on(night.date.day_number())
}

pub fn Calendar.night(self, date: Date) -> Night {
  claim result.date == date and @lists(result)

  holidays = @by_day.get(date.day_number()) else return Night { date }
  Night { date, holidays }
}

// The listed nights from `first` to `last` whose holiday has no other in the `reach` days after
// them. They're in order of date, and then of name.
pub fn Calendar.lapses(self, first: Int, last: Int, reach: Size) -> List<ListedNight> {
  var found = List<ListedNight>(), next_listed = Map<Text, Int>()
  for day in reverse first..last + reach + 1 {
    holidays = @by_day.get(day) else continue
    for holiday in holidays {
      comes_again = next_listed.get(holiday.key) is some(next) and next - day <= reach
      if day <= last and not comes_again {
        found.push(ListedNight { day, name: holiday.name, key: holiday.key })
      }

      next_listed[holiday.key] = day
    }
  }

  found.sorted_by(row => (row.day, row.key[..]))
}

// Such as "Easter, night 2". It's empty for an ordinary night.
pub fn Night.holiday_label(self) -> Text { @holiday_label_with(name => name) }

// The same, with each name as `written` gives it.
pub fn Night.holiday_label_with(self, written: fn(Str) -> Text) -> Text {
  labels = @holidays.map(holiday => {
    name = written(holiday.name)
    if holiday.position == 1 { name } else { "{name}, night {holiday.position}" }
  })

  labels.join(" + ")
}
