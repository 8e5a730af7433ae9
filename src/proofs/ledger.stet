// The lemmas behind ledger.stet's claims.
part of ledger

spec fn is_in_order(events: [Event]) -> Bool {
  every later in 0..events.size {
    every earlier in 0..later { not overrules(events[earlier], events[later]) }
  }
}

// A booking comes first and nowhere else, and a cancellation can only come last.
spec fn is_well_formed(sorted: [Event]) -> Bool {
  every at, event in sorted {
    (event.action is :booked(_)) == (at == 0)
      and (event.action is not :canceled(_) or at == sorted.size - 1)
  }
}

spec fn is_version_of(version: Version, event: Event) -> Bool {
  event.action is :booked(stay) | :changed(stay)
    and version.stay == stay
    and version.since == event.day()
}

spec fn is_replayed(sorted: [Event], versions: [Version], canceled: Date?) -> Bool {
  is_well_formed(sorted)
    and sorted.size == versions.size + (if canceled is none { 0 } else { 1 })
    and (every at, version in versions { is_version_of(version, sorted[at]) })
    and (if canceled is some(date) {
      sorted[versions.size].action is :canceled(_) and sorted[versions.size].date == date
    } else {
      true
    })
}

proof fn possible_in_order(events: [Event], sorted: [Event]) {
  require is_permutation(sorted, events), is_in_order(sorted)
  claim is_well_formed(sorted) == (events.size == 0 or is_possible(events))

  if sorted.size > 0 {
    prove if is_well_formed(sorted) { is_possible(sorted) } by {
      prove sorted[1..].count(event => event.action is :booked(_)) == 0
      prove sorted[..sorted.size - 1].count(event => event.action is :canceled(_)) == 0
    }

    prove if is_possible(sorted) { is_well_formed(sorted) } by {
      prove any event in sorted { event.action is :booked(_) }
      prove sorted[0].action is :booked(_)
      prove every at, event in sorted {
        if event.action is :canceled(_) { sorted[sorted.size - 1].action is :canceled(_) }
      }
    }
  }
}

proof fn replayed_follows(
  events: [Event],
  sorted: [Event],
  reservation: Reservation,
  canceled: Date?,
  night: Int,
  day: Int,
) {
  require is_permutation(sorted, events), is_in_order(sorted)
  require is_replayed(sorted, reservation.versions, canceled),
    reservation.canceled == canceled?.day_number()
  claim follows(reservation, events, night, day)
}

spec fn ends_whole(sorted: [Event], versions: [Version]) -> Bool {
  event = sorted.last() else return true
  :canceled(said) = event.action else return true
  versions.last() is some(last) and not said.is_partial(last.stay)
}

proof fn replayed_frees_only_its_own(
  events: [Event],
  sorted: [Event],
  reservation: Reservation,
  canceled: Date?,
) {
  require is_permutation(sorted, events), is_in_order(sorted)
  require is_replayed(sorted, reservation.versions, canceled),
    ends_whole(sorted, reservation.versions)
  claim every event in events {
    if event.action is :canceled(said) { frees_only_its_own(said, event.day(), reservation) }
  }
}
