// The lemmas behind pace.stet's claims.
part of pace

proof fn filtering_keeps_date_order(
  nights: [Frozen<PastNight>],
  keep: fn(Frozen<PastNight>) -> Bool,
) {
  claim if is_in_date_order(nights) { is_in_date_order(nights.filter(keep)) }

  if nights.size > 0 { filtering_keeps_date_order(nights[..nights.size - 1], keep) }
}

proof fn same_past_opens_together(a: Hotel, b: Hotel, plan: Plan, day: Int) {
  require have_the_same_past(a, b, plan), day <= plan.as_of.day_number()
  claim if has_opened(a, day) { has_opened(b, day) }
}

proof fn same_past_shares_matches(
  a: Hotel,
  b: Hotel,
  sizes: Sizes,
  calendar: Calendar,
  plan: Plan,
  ours: ComingNight,
  theirs: ComingNight,
) {
  require have_the_same_past(a, b, plan), ours.night == theirs.night
  require has_exactly_its_matches(a, sizes, calendar, plan, ours),
    has_exactly_its_matches(b, sizes, calendar, plan, theirs)
  claim every past in ours.matches { theirs.matches.has(past) } by {
    same_past_opens_together(a, b, plan, past.night.date.day_number())
    prove any other in theirs.matches { other.night == past.night }
  }
}

proof fn same_past_gives_same_matches(
  a: Hotel,
  b: Hotel,
  sizes: Sizes,
  calendar: Calendar,
  plan: Plan,
  ours: ComingNight,
  theirs: ComingNight,
) {
  require have_the_same_past(a, b, plan), ours.night == theirs.night
  require has_exactly_its_matches(a, sizes, calendar, plan, ours),
    has_exactly_its_matches(b, sizes, calendar, plan, theirs)
  claim ours.matches == theirs.matches

  // Each hotel has all of the other's matches.
  same_past_shares_matches(a, b, sizes, calendar, plan, ours, theirs)
  same_past_shares_matches(b, a, sizes, calendar, plan, theirs, ours)

  // Two lists in date order with the same members are the same list.
  same_members_sorted(
    ours.matches,
    theirs.matches,
    (x, y) => x.night.date.day_number() < y.night.date.day_number(),
  )
}

proof fn same_past_gives_same_last_year(
  a: Hotel,
  b: Hotel,
  sizes: Sizes,
  calendar: Calendar,
  plan: Plan,
  ours: ComingNight,
  theirs: ComingNight,
) {
  require have_the_same_past(a, b, plan), ours.night == theirs.night
  require has_its_last_year(a, sizes, calendar, plan, ours),
    has_its_last_year(b, sizes, calendar, plan, theirs)
  claim ours.last_year == theirs.last_year

  if ours.last_year is some(past) {
    same_past_opens_together(a, b, plan, past.night.date.day_number())
  }

  if theirs.last_year is some(past) {
    same_past_opens_together(b, a, plan, past.night.date.day_number())
  }

  if ours.last_year is some(past) and theirs.last_year is some(other) {
    last_year.there_is_only_one(ours.night, past.night, other.night, calendar, plan.season_days)
  }
}
