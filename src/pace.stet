// Sets each of a hotel's coming nights beside the past nights that resemble it.
import time { Date, DayNumber }
import ./compared { ComingNight, HotelPace, PastNight }
import ./curves { Curve }
import ./forecasts { Forecast, Policy }
import ./holidays { Calendar, Night }
import ./last_year
import ./ledger { Hotel }
import ./matching { are_alike, are_comparable, resembles, suits_size }
import ./plans { Days, Plan }
import ./reservations { held }
import ./sizes { Sizes }

part pace_rules, pace_theorems, proofs/pace

pub fn of_hotel(hotel: Hotel, sizes: Sizes, calendar: Calendar, plan: Plan) -> HotelPace {
  from hotel
  claim result.nights.size == plan.nights
  claim every at, coming in result.nights {
    is_the_right_night(at + 1, sizes, calendar, plan, coming)
  }

  claim every coming in result.nights { is_counted_so_far(hotel, coming, plan) }
  claim every coming in result.nights {
    has_exactly_its_matches(hotel, sizes, calendar, plan, coming)
  }

  claim every coming in result.nights { has_its_own_forecast(coming, plan.policy) }
  claim every coming in result.nights { has_its_last_year(hotel, sizes, calendar, plan, coming) }

  // These rule out the harm that a mistake in those rules could do.
  claim every coming in result.nights { stays_within_its_size(coming) }
  claim every coming in result.nights { leaves_out_closed_nights(sizes, coming) }
  claim every coming in result.nights { has_a_fair_last_year(sizes, calendar, plan, coming) }

  nights = List.filled_by(plan.nights, at => {
    calendar.night(plan.as_of.plus_days(at + 1) else panic("a Plan's nights are all dates"))
  })

  history = past_nights(hotel, calendar, nights, plan)

  // Last year's night is never missed for not being in the history.
  prove every night in nights {
    every other: Night {
      if is_shown_as_last_year(night, other, hotel, sizes, calendar, plan) {
        any past in history { past.night == other }
      }
    }
  } by {
    prove has_every_like_night(history, night, hotel, calendar, plan)
  }

  own_curves = curves_of(hotel, nights, plan)
  HotelPace {
    hotel,
    sizes,
    nights: List.filled_by(
      nights.size,
      at => compare(nights[at], own_curves[at], history, sizes, calendar, plan),
    ),
  }
}

fn curves_of(hotel: Hotel, nights: [Night], plan: Plan) -> List<Curve> {
  claim result.size == nights.size
  claim every at, curve in result {
    curves.is_curve_of(curve, hotel.reservations, nights[at].date.day_number(), plan.horizon)
  }

  curves.of_nights(hotel.reservations, nights.map(night => night.date.day_number()), plan.horizon)
}

fn first_stay(hotel: Hotel) -> DayNumber? {
  claim every day: Int {
    has_opened(hotel, day) == (result is some(first) and first <= day)
  }

  hotel.reservations.filter_map(each => each.first_night()).min()
}

// The nights on record that resemble any of `wanted`, with their curves.
fn past_nights(
  hotel: Hotel,
  calendar: Calendar,
  wanted: [Night],
  plan: Plan,
) -> List<Frozen<PastNight>> {
  claim every past in result {
    is_over_and_counted(hotel, past, plan)
      and is_on_record(hotel, past.night.date.day_number(), plan)
      and calendar.lists(past.night)
  }

  claim every night in wanted { has_every_like_night(result, night, hotel, calendar, plan) }

  claim is_in_date_order(result)

  nights = like_nights(hotel, calendar, wanted, plan)
  past_curves = curves_of(hotel, nights, plan)
  List.filled_by(nights.size, at => Frozen.of(PastNight {
    night: nights[at],
    curve: past_curves[at],
  }))
}

// Those before the hotel's first stay aren't on record, since they would pass for nights that sold
// nothing.
fn like_nights(hotel: Hotel, calendar: Calendar, wanted: [Night], plan: Plan) -> List<Night> {
  claim every past in result {
    is_on_record(hotel, past.date.day_number(), plan) and calendar.lists(past)
  }

  opened = first_stay(hotel) else return []
  first = max(opened, plan.history_from?.day_number() else opened)

  var found = List<Night>()
  for day in first..plan.as_of.day_number() + 1 {
    invariant every later in 0..found.size {
      every earlier in 0..later {
        found[earlier].date.day_number() < found[later].date.day_number()
      }
    }

    invariant every past in found {
      first <= past.date.day_number() < day and calendar.lists(past)
    }

    invariant every other: Night {
      if calendar.lists(other)
          and first <= other.date.day_number() < day
          and any coming in wanted { are_alike(coming, other, plan.season_days) } {
        found.has(other)
      }
    }

    night = calendar.night(Date.from_day_number(day))
    if wanted.any(coming => resembles(coming, night, plan.season_days)) { found.push(night) }
  }

  found
}

fn compare(
  night: Night,
  curve: Curve,
  history: [Frozen<PastNight>],
  sizes: Sizes,
  calendar: Calendar,
  plan: Plan,
) -> ComingNight {
  claim if is_in_date_order(history) { is_in_date_order(result.matches) }
  claim if result.size == 0 { result.matches.size == 0 and result.forecast is none }

  days_left: Days = time.days_between(plan.as_of, night.date)
  size = sizes.on(night.date.day_number())
  matches = history.filter(past => is_match(night, past.night, sizes, plan))
  proof filtering_keeps_date_order(history, past => is_match(night, past.night, sizes, plan))
  forecast = forecasts.forecast(
    curve[days_left],
    days_left,
    matches.map(past => past.curve),
    plan.policy,
    size,
  )
  ComingNight {
    night,
    size,
    days_left,
    so_far: curve[days_left..],
    matches,
    forecast,
    last_year: find_last_year(night, history, sizes, calendar, plan),
  }
}

// Last year's night resembles this one, so it's in `history` if it's over and on record.
fn find_last_year(
  night: Night,
  history: [Frozen<PastNight>],
  sizes: Sizes,
  calendar: Calendar,
  plan: Plan,
) -> Frozen<PastNight>? {
  if not plan.shows_last_year { return none }
  other = try last_year.night_for(night, calendar, plan.season_days)
  if sizes.on(night.date.day_number()) == 0 or sizes.on(other.date.day_number()) == 0 {
    return none
  }

  history.first_where(past => past.night.date == other.date)
}

fn is_match(night: Night, other: Night, sizes: Sizes, plan: Plan) -> Bool {
  claim result == are_matched(night, other, sizes, plan)

  resembles(night, other, plan.season_days)
    and suits_size(sizes.on(night.date.day_number()), sizes.on(other.date.day_number()))
}
