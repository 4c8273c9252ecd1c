// Lemmas for the claims in clients.stet.
part of clients

proof fn one_more_visit(visits: [Visit], at: Int) {
  require 0 <= at < visits.size
  claim identical(
    first_visits(visits[..at + 1]),
    first_visits(visits[..at])
      + if visits_of(visits[..at], visits[at].client).size == 0 { [visits[at]] } else { [] },
  )
  claim (visits_of(visits[..at], visits[at].client).size == 0)
    == every first in first_visits(visits[..at]) { first.client != visits[at].client }
}

proof fn one_clients_visits_are_in_order(visits: [Visit], client: Str) {
  require is_in_order(visits)
  claim is_in_order(visits_of(visits, client))
}

proof fn splits_at_a_day(visits: [Visit], day: Int) {
  require is_in_order(visits)
  claim identical(visits, up_to(visits, day) + beyond(visits, day))

  if visits.last() is some(last) {
    before = visits[..visits.size - 1]
    splits_at_a_day(before, day)
    if last.date.day_number() <= day { filter_none(before, visit => visit.date.day_number() > day) }
  }
}

// Where each visit of `by_date(visits)` was listed.
spec fn places(visits: [Visit]) -> [Int] {
  claim result.size == visits.size

  last = visits.last() else return []
  before = visits[..visits.size - 1]
  rest = places(before)
  at = min(up_to(by_date(before), last.date.day_number()).size, rest.size)
  rest[..at] + [before.size] + rest[at..]
}

proof fn by_date_is_stable(visits: [Visit]) {
  claim by_date(visits).size == visits.size and is_in_order(by_date(visits))
  claim every at, place in places(visits) {
    0 <= place < visits.size and identical(by_date(visits)[at], visits[place])
  }

  claim every place in 0..visits.size { places(visits).count_of(place) == 1 }
  claim every later in 0..visits.size {
    every at in 0..later {
      places(visits)[at] < places(visits)[later]
        or by_date(visits)[at].date.day_number() < by_date(visits)[later].date.day_number()
    }
  }

  if visits.last() is some(last) {
    before = visits[..visits.size - 1]
    day = last.date.day_number()
    by_date_is_stable(before)
    ordered = by_date(before)
    rest = places(before)
    splits_at_a_day(ordered, day)
    cut = up_to(ordered, day).size
    prove identical(by_date(visits), ordered[..cut] + [last] + ordered[cut..])
    prove identical(places(visits), rest[..cut] + [before.size] + rest[cut..])
    prove every at, visit in ordered { (visit.date.day_number() <= day) == (at < cut) }
    prove identical(rest, rest[..cut] + rest[cut..])
    prove rest.count_of(before.size) == 0
    prove every place in 0..visits.size { places(visits).count_of(place) == 1 } by {
      count_of_concat(rest[..cut], rest[cut..], place)
      count_of_concat(rest[..cut], [before.size], place)
      count_of_concat(rest[..cut] + [before.size], rest[cut..], place)
    }
  }
}

proof fn by_date_is_the_stable_sort(listed: [Visit], sorted: [Visit]) {
  require is_in_order(sorted)
  require keeps_ties(
    sorted,
    listed,
    (one, other) => one.date.day_number() < other.date.day_number(),
  )
  claim identical(sorted, by_date(listed))

  by_date_is_stable(listed)
  keeps_ties_by_indexes(
    by_date(listed),
    listed,
    places(listed),
    (one, other) => one.date.day_number() < other.date.day_number(),
  )
  stable_sorts_agree(
    sorted,
    by_date(listed),
    listed,
    (one, other) => one.date.day_number() < other.date.day_number(),
  )
}

pub proof fn by_date_has_every_visit(visits: [Visit]) {
  claim every visit in visits { by_date(visits).has(visit) }

  if visits.size > 0 { by_date_has_every_visit(visits[..visits.size - 1]) }
}
