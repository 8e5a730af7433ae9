// What follows from `of_hotel`'s claims, mostly about how two runs compare. Nothing calls these,
// and `stet prove` checks them.
part of pace

// Whether two hotels have the same curve for each night that's over.
spec fn have_the_same_past(a: Hotel, b: Hotel, plan: Plan) -> Bool {
  every night: Int {
    every day: Int {
      if day <= night <= plan.as_of.day_number() {
        hotel_held(a, night, day) == hotel_held(b, night, day)
      }
    }
  }
}

// `quiet` and `busy` may differ in any way for the other coming nights.
pub proof fn selling_less_never_looks_safer(
  quiet: Hotel,
  busy: Hotel,
  sizes: Sizes,
  calendar: Calendar,
  plan: Plan,
  at: Size,
) {
  require have_the_same_past(quiet, busy, plan), at < plan.nights
  claim if of_hotel(quiet, sizes, calendar, plan) returns worse
      and of_hotel(busy, sizes, calendar, plan) returns better {
    if worse.nights[at].so_far[0] <= better.nights[at].so_far[0] {
      looks_no_safer(worse.nights[at].forecast, better.nights[at].forecast)
    }
  }

  if of_hotel(quiet, sizes, calendar, plan) returns worse
      and of_hotel(busy, sizes, calendar, plan) returns better {
    same_past_gives_same_matches(
      quiet,
      busy,
      sizes,
      calendar,
      plan,
      worse.nights[at],
      better.nights[at],
    )
  }
}

spec fn looks_no_safer(worse: Forecast?, better: Forecast?) -> Bool {
  match (worse, better) {
    (some(a), some(b)) => a.likely <= b.likely
      and a.low <= b.low
      and a.high <= b.high
      and Int(a.outlook) <= Int(b.outlook)
    (none, none) => true
    else => false
  }
}

// `fuller` is `hotel` with one more reservation, at any place in its list, that's only for day use.
pub proof fn day_use_changes_nothing(
  hotel: Hotel,
  fuller: Hotel,
  place: Size,
  sizes: Sizes,
  calendar: Calendar,
  plan: Plan,
  at: Size,
) {
  require place < fuller.reservations.size, at < plan.nights
  require hotel.reservations == fuller.reservations[..place] + fuller.reservations[place + 1..]
  require every version in fuller.reservations[place].versions {
    version.stay.arrival == version.stay.departure
  }

  claim if of_hotel(hotel, sizes, calendar, plan) returns before
      and of_hotel(fuller, sizes, calendar, plan) returns after {
    before.nights[at] == after.nights[at]
  }

  prove every night: Int {
    every day: Int {
      hotel_held(hotel, night, day) == hotel_held(fuller, night, day)
    }
  }

  if of_hotel(hotel, sizes, calendar, plan) returns before
      and of_hotel(fuller, sizes, calendar, plan) returns after {
    same_past_gives_same_matches(
      hotel,
      fuller,
      sizes,
      calendar,
      plan,
      before.nights[at],
      after.nights[at],
    )

    same_past_gives_same_last_year(
      hotel,
      fuller,
      sizes,
      calendar,
      plan,
      before.nights[at],
      after.nights[at],
    )
  }
}

// The table's three figures, straight from the reservations.
pub proof fn last_years_figures_are_exact(
  hotel: Hotel,
  sizes: Sizes,
  calendar: Calendar,
  plan: Plan,
  at: Size,
) {
  require at < plan.nights
  claim if of_hotel(hotel, sizes, calendar, plan) returns compared
      and compared.nights[at].last_year is some(past) {
    coming = compared.nights[at]
    then = past.night.date.day_number()
    held_then = hotel_held(hotel, then, then - (at + 1))
    held_today = hotel_held(hotel, coming.night.date.day_number(), plan.as_of.day_number())
    coming.held_last_year() == held_then
      and coming.ahead_of_last_year() == held_today - held_then
      and coming.final_last_year() == hotel_held(hotel, then, then)
  }
}

// All else that a night has stays the same, which is all that the warnings read of it.
pub proof fn last_year_changes_nothing_else(
  hotel: Hotel,
  sizes: Sizes,
  calendar: Calendar,
  plan: Plan,
  at: Size,
) {
  require not plan.shows_last_year, at < plan.nights
  claim if of_hotel(hotel, sizes, calendar, plan) returns plain
      and of_hotel(hotel, sizes, calendar, Plan { ..plan, shows_last_year: true }) returns fuller {
    plain.nights[at] == ComingNight { ..fuller.nights[at], last_year: none }
  }

  if of_hotel(hotel, sizes, calendar, plan) returns plain
      and of_hotel(hotel, sizes, calendar, Plan { ..plan, shows_last_year: true }) returns fuller {
    same_past_gives_same_matches(
      hotel,
      hotel,
      sizes,
      calendar,
      plan,
      plain.nights[at],
      fuller.nights[at],
    )
  }
}
