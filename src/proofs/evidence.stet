// Lemmas for the claims in evidence.stet.
part of evidence

proof fn groups_are_months(clients: [Frozen<NewClient>]) {
  claim every month: YearMonth {
    identical(
      clients.filter(client => client.first_visit.date.year_month() == month),
      clients_of_month(clients, month_number(month)),
    )
  }
}

proof fn open_windows_are_waiting(clients: [Frozen<NewClient>], name: Str, on: Date) {
  claim count_with(:waiting, clients, name, on)
    == clients.count(client => client.stylist.name == name and client.window.is_open(on))
}

proof fn losses_are_fair(clients: [Frozen<NewClient>], name: Str, on: Date) {
  claim count_with(:lost, clients, name, on) <= clients.count(
    client => not client.window.is_open(on) and not client.saw_someone_else_during_leave(on)
  )
}

spec fn is_usable(cohort: Cohort, name: Str, first: Int, on: Date) -> Bool {
  first <= month_number(cohort.month) < month_of(on) and can_be_judged(cohort.clients, name, on)
}

spec fn usable(cohorts: [Cohort], name: Str, first: Int, on: Date) -> [Cohort] {
  cohorts.filter(cohort => is_usable(cohort, name, first, on))
}

proof fn usable_from(cohorts: [Cohort], at: Int, name: Str, first: Int, on: Date) {
  require 0 <= at < cohorts.size
  claim identical(
    usable(cohorts[at..], name, first, on),
    (if is_usable(cohorts[at], name, first, on) { [cohorts[at]] } else { [] })
      + usable(cohorts[at + 1..], name, first, on),
  )
}

// A search from the newest month may stop when it has enough, or reaches a month before `first`.
proof fn usable_ends_here(cohorts: Cohorts, at: Int, name: Str, first: Int, limit: Int, on: Date) {
  require 1 <= at <= cohorts.months.size
  require usable(cohorts.months[at..], name, first, on).size <= limit
  require usable(cohorts.months[at..], name, first, on).size == limit
    or month_number(cohorts.months[at - 1].month) < first
  claim identical(
    usable(cohorts.months[at..], name, first, on),
    latest(usable(cohorts.months, name, first, on), limit),
  )

  months = cohorts.months
  prove identical(months, months[..at] + months[at..])
  filter_join(months[..at], months[at..], cohort => is_usable(cohort, name, first, on))
  if month_number(months[at - 1].month) < first {
    filter_none(months[..at], cohort => is_usable(cohort, name, first, on))
  }
}

proof fn fair_month_is_found(cohorts: Cohorts, name: Str, first: Int, month: Int, on: Date) {
  require first <= month < month_of(on)
  require can_be_judged(clients_of_month(cohorts.clients, month), name, on)
  claim usable(cohorts.months, name, first, on).map(cohort => month_number(cohort.month)).has(month)

  prove clients_of_month(cohorts.clients, month).size > 0
  prove month_of(clients_of_month(cohorts.clients, month)[0].first_visit.date) == month
  prove any cohort in cohorts.months { month_number(cohort.month) == month }

  if cohorts.months.first_where(cohort => month_number(cohort.month) == month) is some(cohort) {
    prove is_usable(cohort, name, first, on)
    prove any other in usable(cohorts.months, name, first, on) { identical(other, cohort) }
  }
}

proof fn usable_are_the_fair_months(cohorts: Cohorts, name: Str, first: Int, on: Date) {
  claim usable(cohorts.months, name, first, on).map(cohort => month_number(cohort.month))
    == range_list(first, month_of(on))
      .filter(month => can_be_judged(clients_of_month(cohorts.clients, month), name, on))

  chosen = usable(cohorts.months, name, first, on)
  found = chosen.map(cohort => month_number(cohort.month))
  past = range_list(first, month_of(on))
  fair = past.filter(month => can_be_judged(clients_of_month(cohorts.clients, month), name, on))
  filter_is(past, month => can_be_judged(clients_of_month(cohorts.clients, month), name, on))
  prove every cohort in chosen { fair.has(month_number(cohort.month)) } by {
    prove is_usable(cohort, name, first, on)
    prove identical(cohort.clients, clients_of_month(cohorts.clients, month_number(cohort.month)))
    prove past[month_number(cohort.month) - first] == month_number(cohort.month)
  }

  prove every month in found { fair.has(month) }
  prove every month in fair { found.has(month) } by {
    fair_month_is_found(cohorts, name, first, month, on)
  }

  same_members_sorted(found, fair, (a, b) => a < b)
}

proof fn latest_usable_are_evidence(
  cohorts: Cohorts,
  chosen: [Cohort],
  name: Str,
  first: Int,
  limit: Int,
  on: Date,
) {
  require identical(chosen, latest(usable(cohorts.months, name, first, on), limit))
  claim chosen.map(cohort => month_number(cohort.month))
    == evidence_months(cohorts.clients, name, first, limit, on)
  claim every cohort in chosen {
    identical(cohort.clients, clients_of_month(cohorts.clients, month_number(cohort.month)))
  }

  claim every cohort in chosen { is_usable(cohort, name, first, on) }

  usable_are_the_fair_months(cohorts, name, first, on)
}

proof fn totals_of_cohorts(clients: [Frozen<NewClient>], chosen: [Cohort], name: Str, on: Date) {
  require every cohort in chosen {
    identical(cohort.clients, clients_of_month(clients, month_number(cohort.month)))
  }

  claim every outcome: Outcome {
    count_with(outcome, chosen.flat_map(cohort => cohort.clients), name, on)
      == total_with(outcome, clients, chosen.map(cohort => month_number(cohort.month)), name, on)
  }
}
