// Prints four years of made-up reservations for two hotels, the same on every run.
import random { Rng }
import time { Date, DayNumber }
import /src/holidays { Night }

const holiday_list: Str = embed "holidays.csv"

// The demands are shares of the hotel's rooms.
table Hotel | title: Str      | rooms: Int | midweek: F64 | weekend: F64 | holiday: F64 {
  harbor    | "Harbor Inn"    | 120        | 0.55         | 0.85         | 1.2
  central   | "Central Hotel" | 240        | 0.85         | 0.5          | 0.35
}

data Row { day: DayNumber, text: Text }

fn day_number(text: Str) -> DayNumber { Date.parse(text)?.day_number() else panic("it's a date") }
fn date(day: DayNumber) -> Date { Date.from_day_number(day) }

// The spring of 2026 has two slumps and a conference for the chart to find.
fn surprise(hotel: Hotel, night: Date) -> F64 {
  match (hotel, night.year, night.month, night.day) {
    (:harbor, 2026, 4, 9..=12) => 0.4
    (:central, 2026, 3, 30..=31) => 0.55
    (:central, 2026, 3, 27..=28) => 1.5
    else => 1.0
  }
}

fn demand(hotel: Hotel, night: Night) -> F64 {
  ordinary = if night.date.weekday() is 5 | 6 { hotel.weekend } else { hotel.midweek }
  share = if night.holidays.is_empty() { ordinary } else { hotel.holiday }
  season = 1.0 - 0.2 * F64(night.date.day_of_year()).to_radians().cos()
  F64(hotel.rooms) * share * season * surprise(hotel, night.date)
}

// One reservation's rows: a booking, and perhaps a change or a cancellation.
fn story(edit rng: Rng, prefix: Str, arrival: DayNumber) -> List<Row> {
  lead = (-28.0 * (1.0 - rng.float()).ln()).to_int_clamped(0, 300)
  booked = arrival - lead
  later = booked + rng.below(lead + 1)
  stay = "{date(arrival)},{date(arrival + if rng.chance(0.15) { 2 } else { 1 })}"

  var rows: List<Row> = [Row { day: booked, text: "{prefix},booked,{date(booked)},{stay},1" }]
  if rng.chance(0.2) {
    rows.push(Row { day: later, text: "{prefix},canceled,{date(later)},,," })
  } else if rng.chance(0.08) {
    rows.push(Row { day: later, text: "{prefix},changed,{date(later)},{stay},2" })
  }

  rows
}

fn main() {
  calendar = holidays.parse(holiday_list)
  today = day_number("2026-03-22")
  var rng = random.new(1), id = 0

  Console.print("hotel,reservation,event,date,arrival,departure,rooms")
  for hotel in Hotel.all {
    for arrival in day_number("2022-01-01")..today + 120 {
      wanted = demand(hotel, calendar.night(date(arrival))) * (1.0 + 0.05 * rng.normal())
      for _ in 0..wanted.to_int_clamped(0, hotel.rooms * 9 / 10) {
        id += 1
        for row in story(edit rng, "{hotel.title},R{id}", arrival) {
          if row.day <= today { Console.print(row.text) }
        }
      }
    }
  }
}
