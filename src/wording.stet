// Words that the table and the chart share.
import time { Date }

const weekdays: [Str; 7] = ["Mon", "Tue", "Wed", "Thu", "Fri", "Sat", "Sun"]

pub fn weekday(date: Date) -> Text { weekdays[date.weekday() - 1] }
