// Words that the table and the chart share.
import time { Date }

const weekdays: [Str; 7] = ["Mon", "Tue", "Wed", "Thu", "Fri", "Sat", "Sun"]

pub fn weekday(date: Date) -> Text { weekdays[date.weekday() - 1] }

// Such as "Tue 24 Mar".
pub fn short_date(date: Date) -> Text {
  "{weekday(date)} {date.day} {time.month_names[date.month - 1].first_bytes(3)}"
}

pub fn full_date(date: Date) -> Text { "{short_date(date)} {date.year}" }
