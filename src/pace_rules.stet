// What makes a compared night right, in the terms that pace.stet's claims use. None of this runs,
// and it's kept apart from the code so that one slip can't change both.
part of pace

spec fn hotel_held(hotel: Hotel, night: Int, day: Int) -> Int {
  hotel.reservations.sum(each => held(each, night, day))
}

// It has the size and the holidays of the night that's `days_left` after the as-of day. With its
// holidays dropped, it would pass for an ordinary night.
spec fn is_the_right_night(
  days_left: Int,
  sizes: Sizes,
  calendar: Calendar,
  plan: Plan,
  coming: ComingNight,
) -> Bool {
  coming.days_left == days_left
    and coming.night.date.day_number() == plan.as_of.day_number() + days_left
    and coming.size == sizes.on(coming.night.date.day_number())
    and calendar.lists(coming.night)
}

spec fn is_counted_so_far(hotel: Hotel, coming: ComingNight, plan: Plan) -> Bool {
  coming.days_left + coming.so_far.size == plan.horizon + 1 and every ago, rooms in coming.so_far {
    rooms == hotel_held(hotel, coming.night.date.day_number(), plan.as_of.day_number() - ago)
  }
}

spec fn is_over_and_counted(hotel: Hotel, past: PastNight, plan: Plan) -> Bool {
  past.night.date.day_number() <= plan.as_of.day_number()
    and past.curve.size == plan.horizon + 1
    and every days_left, rooms in past.curve {
      rooms
        == hotel_held(hotel, past.night.date.day_number(), past.night.date.day_number() - days_left)
    }
}

// A hotel's records begin with the first night that ended with a room held.
spec fn has_opened(hotel: Hotel, day: Int) -> Bool {
  any reservation in hotel.reservations {
    any night: Int { night <= day and held(reservation, night, night) > 0 }
  }
}

spec fn is_on_record(hotel: Hotel, day: Int, plan: Plan) -> Bool {
  if plan.history_from is some(first) and day < first.day_number() { return false }
  has_opened(hotel, day) and day <= plan.as_of.day_number()
}

spec fn are_matched(night: Night, other: Night, sizes: Sizes, plan: Plan) -> Bool {
  are_alike(night, other, plan.season_days)
    and are_comparable(sizes.on(night.date.day_number()), sizes.on(other.date.day_number()))
}

// Whether `found` has every night on record that resembles `night`, whatever their sizes.
spec fn has_every_like_night(
  found: [Frozen<PastNight>],
  night: Night,
  hotel: Hotel,
  calendar: Calendar,
  plan: Plan,
) -> Bool {
  every other: Night {
    if calendar.lists(other)
        and is_on_record(hotel, other.date.day_number(), plan)
        and are_alike(night, other, plan.season_days) {
      any past in found { past.night == other }
    }
  }
}

spec fn has_every_match(
  found: [Frozen<PastNight>],
  night: Night,
  hotel: Hotel,
  sizes: Sizes,
  calendar: Calendar,
  plan: Plan,
) -> Bool {
  every other: Night {
    if calendar.lists(other)
        and is_on_record(hotel, other.date.day_number(), plan)
        and are_matched(night, other, sizes, plan) {
      any past in found { past.night == other }
    }
  }
}

spec fn is_in_date_order(nights: [Frozen<PastNight>]) -> Bool {
  every later in 0..nights.size {
    every earlier in 0..later {
      nights[earlier].night.date.day_number() < nights[later].night.date.day_number()
    }
  }
}

// No match is missed, none is counted twice, and each has all of its rooms and holidays.
spec fn has_exactly_its_matches(
  hotel: Hotel,
  sizes: Sizes,
  calendar: Calendar,
  plan: Plan,
  coming: ComingNight,
) -> Bool {
  has_every_match(coming.matches, coming.night, hotel, sizes, calendar, plan)
    and is_in_date_order(coming.matches)
    and every past in coming.matches {
      is_over_and_counted(hotel, past, plan)
        and is_on_record(hotel, past.night.date.day_number(), plan)
        and are_matched(coming.night, past.night, sizes, plan)
        and calendar.lists(past.night)
    }
}

spec fn has_its_own_forecast(coming: ComingNight, policy: Policy) -> Bool {
  made = coming.forecast else return coming.matches.size < policy.min_matches
  held_now = coming.so_far.first() else return false
  match_curves = coming.matches.map(past => past.curve)
  coming.matches.size >= policy.min_matches
    and forecasts.follows_from(
      made, held_now, coming.days_left, match_curves, policy.margin, coming.size,
    )
}

// Whether `other` is the night to show beside `night` as last year's.
spec fn is_shown_as_last_year(
  night: Night,
  other: Night,
  hotel: Hotel,
  sizes: Sizes,
  calendar: Calendar,
  plan: Plan,
) -> Bool {
  plan.shows_last_year
    and last_year.is_last_years(night, other, calendar, plan.season_days)
    and is_on_record(hotel, other.date.day_number(), plan)
    and sizes.on(night.date.day_number()) != 0
    and sizes.on(other.date.day_number()) != 0
}

// It has last year's night exactly if there's one to show, and has all of that night's rooms.
spec fn has_its_last_year(
  hotel: Hotel,
  sizes: Sizes,
  calendar: Calendar,
  plan: Plan,
  coming: ComingNight,
) -> Bool {
  past = coming.last_year else return every other: Night {
    not is_shown_as_last_year(coming.night, other, hotel, sizes, calendar, plan)
  }

  is_shown_as_last_year(coming.night, past.night, hotel, sizes, calendar, plan)
    and is_over_and_counted(hotel, past, plan)
}

// No forecast counts on a room that isn't for sale.
spec fn stays_within_its_size(coming: ComingNight) -> Bool {
  (some(made), some(size)) = (coming.forecast, coming.size) else return true
  [made.likely, made.low, made.high, made.usual].all(rooms => rooms <= size)
}

// A closed night gets no forecast, and never passes for a night that sold nothing.
spec fn leaves_out_closed_nights(sizes: Sizes, coming: ComingNight) -> Bool {
  (coming.size != 0 or coming.forecast is none)
    and every past in coming.matches { sizes.on(past.night.date.day_number()) != 0 }
}

// No night looks behind last year for being set beside a holiday, a closed night or one that's
// still selling, and no holiday is set beside anything but itself.
spec fn has_a_fair_last_year(
  sizes: Sizes,
  calendar: Calendar,
  plan: Plan,
  coming: ComingNight,
) -> Bool {
  past = coming.last_year else return true
  past.night.date.day_number() <= plan.as_of.day_number()
    and sizes.on(past.night.date.day_number()) != 0
    and calendar.lists(past.night)
    and (coming.night.holidays.size + past.night.holidays.size == 0
      or matching.share_a_holiday(coming.night, past.night))
}
