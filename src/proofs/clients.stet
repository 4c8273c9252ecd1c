// Lemmas for the claims in clients.stet.
part of clients

proof fn one_more_visit(visits: [Visit], at: Int) {
  require 0 <= at < visits.size
  claim identical(
    first_visits(visits[..at + 1]),
    first_visits(visits[..at])
      + if visits_of(visits[..at], visits[at].client).size == 0 { [visits[at]] } else { [] },
  )
  claim (visits_of(visits[..at], visits[at].client).size == 0)
    == every first in first_visits(visits[..at]) { first.client != visits[at].client }
}

proof fn splits_at_a_day(visits: [Visit], day: Int) {
  require is_in_order(visits)
  claim identical(visits, up_to(visits, day) + beyond(visits, day))

  if visits.last() is some(last) {
    before = visits[..visits.size - 1]
    splits_at_a_day(before, day)
    if last.date.day_number() <= day { filter_none(before, visit => visit.date.day_number() > day) }
  }
}

// Where each visit of `by_date(visits)` was listed.
spec fn places(visits: [Visit]) -> [Int] {
  claim result.size == visits.size

  last = visits.last() else return []
  before = visits[..visits.size - 1]
  rest = places(before)
  at = min(up_to(by_date(before), last.date.day_number()).size, rest.size)
  rest[..at] + [before.size] + rest[at..]
}

proof fn by_date_is_stable(visits: [Visit]) {
  claim by_date(visits).size == visits.size and is_in_order(by_date(visits))
  claim every at, place in places(visits) {
    0 <= place < visits.size and identical(by_date(visits)[at], visits[place])
  }

  claim every place in 0..visits.size { places(visits).count_of(place) == 1 }
  claim every later in 0..visits.size {
    every at in 0..later {
      places(visits)[at] < places(visits)[later]
        or by_date(visits)[at].date.day_number() < by_date(visits)[later].date.day_number()
    }
  }

  if visits.last() is some(last) {
    before = visits[..visits.size - 1]
    day = last.date.day_number()
    by_date_is_stable(before)
    ordered = by_date(before)
    rest = places(before)
    splits_at_a_day(ordered, day)
    cut = up_to(ordered, day).size
    prove identical(by_date(visits), ordered[..cut] + [last] + ordered[cut..])
    prove identical(places(visits), rest[..cut] + [before.size] + rest[cut..])
    prove every at, visit in ordered { (visit.date.day_number() <= day) == (at < cut) }
    prove identical(rest, rest[..cut] + rest[cut..])
    prove rest.count_of(before.size) == 0
    prove every place in 0..visits.size { places(visits).count_of(place) == 1 } by {
      count_of_concat(rest[..cut], rest[cut..], place)
      count_of_concat(rest[..cut], [before.size], place)
      count_of_concat(rest[..cut] + [before.size], rest[cut..], place)
    }
  }
}

proof fn by_date_is_the_stable_sort(listed: [Visit], sorted: [Visit]) {
  require is_in_order(sorted)
  require keeps_ties(
    sorted,
    listed,
    (one, other) => one.date.day_number() < other.date.day_number(),
  )
  claim identical(sorted, by_date(listed))

  by_date_is_stable(listed)
  keeps_ties_by_indexes(
    by_date(listed),
    listed,
    places(listed),
    (one, other) => one.date.day_number() < other.date.day_number(),
  )
  stable_sorts_agree(
    sorted,
    by_date(listed),
    listed,
    (one, other) => one.date.day_number() < other.date.day_number(),
  )
}

pub proof fn by_date_has_every_visit(visits: [Visit]) {
  claim every visit in visits { by_date(visits).has(visit) }

  if visits.size > 0 { by_date_has_every_visit(visits[..visits.size - 1]) }
}

// Sorting doesn't let later visits change the order of earlier ones.
pub proof fn by_date_up_to(visits: [Visit], day: Int) {
  claim identical(up_to(by_date(visits), day), by_date(up_to(visits, day)))

  if visits.last() is some(last) {
    before = visits[..visits.size - 1]
    by_date_up_to(before, day)
    by_date_is_stable(before)
    ordered = by_date(before)
    cut = last.date.day_number()
    filter_join(
      up_to(ordered, cut) + [last],
      beyond(ordered, cut),
      visit => visit.date.day_number() <= day,
    )
    filter_join(up_to(ordered, cut), [last], visit => visit.date.day_number() <= day)
    cuts_commute(ordered, cut, day)
    if cut <= day {
      prove identical(up_to(visits, day), up_to(before, day) + [last])
    } else {
      splits_at_a_day(ordered, cut)
      filter_join(
        up_to(ordered, cut),
        beyond(ordered, cut),
        visit => visit.date.day_number() <= day,
      )
    }
  }
}

proof fn cuts_commute(visits: [Visit], cut: Int, day: Int) {
  claim identical(up_to(up_to(visits, cut), day), up_to(up_to(visits, day), cut))
  claim identical(up_to(beyond(visits, cut), day), beyond(up_to(visits, day), cut))
}

pub proof fn up_to_twice(visits: [Visit], day: Int, earlier: Int) {
  require earlier <= day
  claim identical(up_to(up_to(visits, day), earlier), up_to(visits, earlier))
}

proof fn visits_of_up_to(visits: [Visit], client: Str, day: Int) {
  claim identical(up_to(visits_of(visits, client), day), visits_of(up_to(visits, day), client))
}

proof fn first_visits_up_to(visits: [Visit], day: Int) {
  require is_in_order(visits)
  claim identical(up_to(first_visits(visits), day), first_visits(up_to(visits, day)))

  if visits.last() is some(last) {
    before = visits[..visits.size - 1]
    first_visits_up_to(before, day)
    if last.date.day_number() <= day {
      filter_all(visits, visit => visit.date.day_number() <= day)
    } else {
      prove identical(up_to(visits, day), up_to(before, day))
    }
  }
}

pub spec fn met_by(clients: [Frozen<NewClient>], day: Int) -> [Frozen<NewClient>] {
  clients.filter(client => client.first_visit.date.day_number() <= day)
}

pub proof fn first_visits_of_those_met(
  clients: [Frozen<NewClient>],
  rules: Chain,
  visits: [Visit],
  day: Int,
) {
  require are_the_clients(clients, rules, by_date(visits))
  claim identical(
    met_by(clients, day).map(client => client.first_visit),
    first_visits(by_date(up_to(visits, day))),
  )
  claim every client in met_by(clients, day) { is_a_client(client.value, rules, by_date(visits)) }

  by_date_is_stable(visits)
  by_date_up_to(visits, day)
  first_visits_up_to(by_date(visits), day)
  met_by_their_first_visits(clients, day)
}

proof fn met_by_their_first_visits(clients: [Frozen<NewClient>], day: Int) {
  claim identical(
    met_by(clients, day).map(client => client.first_visit),
    up_to(clients.map(client => client.first_visit), day),
  )
}

pub proof fn same_past_same_outcome(
  client: NewClient,
  rules: Chain,
  visits: [Visit],
  same: NewClient,
  other: Chain,
  other_visits: [Visit],
  day: Date,
  name: Str,
  on: Date,
) {
  require share_a_past(rules, visits, other, other_visits, day) and on <= day
  require is_a_client(client, rules, by_date(visits))
    and is_a_client(same, other, by_date(other_visits))
  require client.first_visit == same.first_visit and client.first_visit.date <= day
  claim client.outcome_by_rule(name, on) == same.outcome_by_rule(name, on)
  claim on.day_number() <= client.window.last_day
    or client.handover_by_rule() == same.handover_by_rule()

  number = day.day_number()
  by_date_up_to(visits, number)
  by_date_up_to(other_visits, number)
  visits_of_up_to(by_date(visits), client.first_visit.client, number)
  visits_of_up_to(by_date(other_visits), client.first_visit.client, number)
  first_day = client.first_visit.date
  prove every days: Days {
    if is_longest_window(days, rules, client.visits, first_day) {
      client.window.last_day == same.window.last_day
        or number < min(client.window.last_day, same.window.last_day)
    }
  } by {
    first_day_is_known(days, rules, client.visits, first_day, number)
    first_day_is_known(days, other, same.visits, first_day, number)
    prove is_longest_window(days, other, same.visits, first_day)
    window.later_leave_is_ignored(
      client.window, client.stylist.value, same.window, same.stylist.value, first_day, days, day,
    )
  }

  later_events_are_ignored(client, same, day, name, on)
}

proof fn first_day_is_known(days: Int, rules: Chain, visits: [Visit], first: Date, day: Int) {
  require first.day_number() <= day
  claim is_longest_window(days, rules, visits, first)
    == is_longest_window(days, rules, up_to(visits, day), first)
}

proof fn later_events_are_ignored(
  client: NewClient,
  same: NewClient,
  day: Date,
  name: Str,
  on: Date,
) {
  require on <= day and client.first_visit == same.first_visit
  require identical(up_to(client.visits, day.day_number()), up_to(same.visits, day.day_number()))
  require client.stylist.name == same.stylist.name
    and client.stylist.has_the_past_of(same.stylist.value, day)
  require client.window.last_day == same.window.last_day
    or day.day_number() < min(client.window.last_day, same.window.last_day)
  claim client.outcome_by_rule(name, on) == same.outcome_by_rule(name, on)
  claim on.day_number() <= client.window.last_day
    or client.handover_by_rule() == same.handover_by_rule()

  if client.window.last_day < on.day_number() {
    returns_are_known(
      client.visits,
      client.first_visit.date,
      client.window.last_day,
      day.day_number(),
    )
    returns_are_known(
      same.visits,
      client.first_visit.date,
      client.window.last_day,
      day.day_number(),
    )

    same_returns_same_handovers(client, same)
    prove client.handover_by_rule() == same.handover_by_rule()
    prove client.earner_by_rule() == same.earner_by_rule()
    prove client.came_back_to_old_branch() == same.came_back_to_old_branch()
    cover_is_known(client, day, on)
    cover_is_known(same, day, on)
  }
}

proof fn same_returns_same_handovers(client: NewClient, same: NewClient) {
  require identical(client.returns(), same.returns()) and client.stylist.name == same.stylist.name
  require every visit in client.returns() {
    client.stylist.left_before(visit.date) == same.stylist.left_before(visit.date)
  }

  claim identical(client.returns_to_colleagues(), same.returns_to_colleagues())

  filter_same(
    client.returns(),
    visit => visit.stylist != client.stylist.name
      and client.stylist.left_before(visit.date) is not none,
    visit => visit.stylist != same.stylist.name
      and same.stylist.left_before(visit.date) is not none,
  )
}

proof fn returns_are_known(visits: [Visit], first: Date, last_day: Int, day: Int) {
  require last_day <= day
  claim identical(
    visits.filter(visit => first < visit.date and visit.date.day_number() <= last_day),
    up_to(visits, day).filter(visit => first < visit.date and visit.date.day_number() <= last_day),
  )
}

proof fn cover_is_known(client: NewClient, day: Date, on: Date) {
  require on <= day
  claim client.saw_someone_else_during_leave(on)
    == any visit in up_to(client.visits, day.day_number()) {
      visit.date <= on
        and visit.stylist != client.stylist.name
        and client.stylist.is_away(visit.date)
    }
}

pub proof fn dropping_commutes_with_cuts(visits: [Visit], stylists: [Stylist], day: Int) {
  claim identical(
    up_to(without_late_requests(visits, stylists), day),
    without_late_requests(up_to(visits, day), stylists),
  )
  claim identical(
    beyond(without_late_requests(visits, stylists), day),
    without_late_requests(beyond(visits, day), stylists),
  )

  if visits.size > 0 {
    dropping_commutes_with_cuts(visits[..visits.size - 1], stylists, day)
  }
}

pub proof fn dropping_commutes_with_sorting(visits: [Visit], stylists: [Stylist]) {
  claim identical(
    by_date(without_late_requests(visits, stylists)),
    without_late_requests(by_date(visits), stylists),
  )

  if visits.last() is some(last) {
    before = visits[..visits.size - 1]
    dropping_commutes_with_sorting(before, stylists)
    dropping_commutes_with_cuts(by_date(before), stylists, last.date.day_number())
    prove identical(
      without_late_requests(visits, stylists)[..visits.size - 1],
      without_late_requests(before, stylists),
    )
  }
}

proof fn same_past_same_request(visit: Visit, rules: Chain, other: Chain, day: Date) {
  require visit.date <= day
  require asks_for_one_of(visit, rules.stylists) and asks_for_one_of(visit, other.stylists)
  require every stylist in rules.stylists {
    every same in other.stylists {
      stylist.name != same.name or stylist.has_the_past_of(same, day)
    }
  }

  claim without_late_request(visit, rules.stylists) == without_late_request(visit, other.stylists)
}

// Whether a request is late only depends on who had left by its day.
pub proof fn dropping_keeps_the_past(
  rules: Chain,
  visits: [Visit],
  other: Chain,
  other_visits: [Visit],
  day: Date,
) {
  require share_a_past(rules, visits, other, other_visits, day)
  require requests_are_known(visits, rules.stylists)
    and requests_are_known(other_visits, other.stylists)
  claim share_a_past(
    rules,
    without_late_requests(visits, rules.stylists),
    other,
    without_late_requests(other_visits, other.stylists),
    day,
  )

  past = up_to(visits, day.day_number())
  dropping_commutes_with_cuts(visits, rules.stylists, day.day_number())
  dropping_commutes_with_cuts(other_visits, other.stylists, day.day_number())

  prove every visit in past {
    without_late_request(visit, rules.stylists) == without_late_request(visit, other.stylists)
  } by {
    same_past_same_request(visit, rules, other, day)
  }
}

pub proof fn by_date_has_no_other_visit(visits: [Visit]) {
  claim every visit in by_date(visits) { visits.has(visit) }

  by_date_is_stable(visits)
}

pub proof fn same_leavers_same_request(visit: Visit, stylists: [Stylist], others: [Stylist]) {
  require stylists.size == others.size and every at, stylist in stylists {
    stylist.name == others[at].name and stylist.left == others[at].left
  }

  claim without_late_request(visit, stylists) == without_late_request(visit, others)
}
