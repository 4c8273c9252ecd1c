// Lemmas for the claims in evidence.stet.
part of evidence

proof fn groups_are_months(clients: [Frozen<NewClient>], since: Date) {
  claim every month: YearMonth {
    identical(
      clients.filter(client => max(client.first_visit.date, since).year_month() == month),
      clients_of_month(clients, since, month_number(month)),
    )
  }
}

proof fn open_windows_are_waiting(clients: [Frozen<NewClient>], name: Str, on: Date) {
  claim count_with(:waiting, clients, name, on)
    == clients.count(client => client.stylist.name == name and client.window.is_open(on))
}

proof fn losses_are_fair(clients: [Frozen<NewClient>], name: Str, on: Date) {
  claim count_with(:lost, clients, name, on) <= clients.count(
    client => not client.window.is_open(on) and not client.saw_someone_else_during_leave(on)
  )
}

spec fn is_usable(cohort: Cohort, name: Str, first: Int, on: Date) -> Bool {
  first <= month_number(cohort.month) < month_of(on) and can_be_judged(cohort.clients, name, on)
}

spec fn usable(cohorts: [Cohort], name: Str, first: Int, on: Date) -> [Cohort] {
  cohorts.filter(cohort => is_usable(cohort, name, first, on))
}

proof fn fair_month_is_found(cohorts: Cohorts, name: Str, first: Int, month: Int, on: Date) {
  require first <= month < month_of(on)
  require can_be_judged(clients_of_month(cohorts.clients, cohorts.since, month), name, on)
  claim usable(cohorts.months, name, first, on).map(cohort => month_number(cohort.month)).has(month)
}

proof fn usable_are_the_fair_months(cohorts: Cohorts, name: Str, first: Int, on: Date) {
  claim usable(cohorts.months, name, first, on).map(cohort => month_number(cohort.month))
    == range_list(first, month_of(on)).filter(
      month => can_be_judged(clients_of_month(cohorts.clients, cohorts.since, month), name, on)
    )

  chosen = usable(cohorts.months, name, first, on)
  found = chosen.map(cohort => month_number(cohort.month))
  past = range_list(first, month_of(on))
  fair = past.filter(
    month => can_be_judged(clients_of_month(cohorts.clients, cohorts.since, month), name, on)
  )
  prove every cohort in chosen { fair.has(month_number(cohort.month)) } by {
    prove past[month_number(cohort.month) - first] == month_number(cohort.month)
  }

  prove every month in found { fair.has(month) }
  prove every month in fair { found.has(month) } by {
    fair_month_is_found(cohorts, name, first, month, on)
  }

  same_members_sorted(found, fair, (a, b) => a < b)
}

proof fn latest_usable_are_evidence(
  cohorts: Cohorts,
  chosen: [Cohort],
  name: Str,
  first: Int,
  limit: Int,
  on: Date,
) {
  require identical(chosen, latest(usable(cohorts.months, name, first, on), limit))
  claim chosen.map(cohort => month_number(cohort.month))
    == evidence_months(cohorts.clients, cohorts.since, name, first, limit, on)
  claim every cohort in chosen {
    identical(
      cohort.clients,
      clients_of_month(cohorts.clients, cohorts.since, month_number(cohort.month)),
    )
  }

  claim every cohort in chosen { is_usable(cohort, name, first, on) }

  usable_are_the_fair_months(cohorts, name, first, on)
}

proof fn totals_of_cohorts(
  clients: [Frozen<NewClient>],
  since: Date,
  chosen: [Cohort],
  name: Str,
  on: Date,
) {
  require every cohort in chosen {
    identical(cohort.clients, clients_of_month(clients, since, month_number(cohort.month)))
  }

  claim every outcome: Outcome {
    count_with(outcome, chosen.flat_map(cohort => cohort.clients), name, on) == total_with(
      outcome,
      clients,
      since,
      chosen.map(cohort => month_number(cohort.month)),
      name,
      on,
    )
  }
}

proof fn nobody_waits_in_evidence(
  clients: [Frozen<NewClient>],
  since: Date,
  name: Str,
  first: Int,
  limit: Int,
  on: Date,
) {
  claim total_with(
    :waiting,
    clients,
    since,
    evidence_months(clients, since, name, first, limit, on),
    name,
    on,
  ) == 0
}

// Evidence depends only on how many clients of each month have each outcome.
pub proof fn same_counts_same_evidence(
  clients: [Frozen<NewClient>],
  on: Date,
  others: [Frozen<NewClient>],
  later: Date,
  since: Date,
  name: Str,
  first: Int,
  limit: Int,
) {
  require month_of(on) <= month_of(later)
  require every month in first..month_of(on) {
    every outcome: Outcome {
      count_with(outcome, clients_of_month(clients, since, month), name, on)
        == count_with(outcome, clients_of_month(others, since, month), name, later)
    }
  }

  require every month in month_of(on)..month_of(later) {
    clients_of_month(others, since, month).size == 0
  }

  claim evidence_months(clients, since, name, first, limit, on)
    == evidence_months(others, since, name, first, limit, later)
  claim every outcome: Outcome {
    total_with(
      outcome,
      clients,
      since,
      evidence_months(clients, since, name, first, limit, on),
      name,
      on,
    )
      == total_with(
        outcome,
        others,
        since,
        evidence_months(others, since, name, first, limit, later),
        name,
        later,
      )
  }

  past = range_list(first, month_of(on))
  filter_same(
    past,
    month => can_be_judged(clients_of_month(clients, since, month), name, on),
    month => can_be_judged(clients_of_month(others, since, month), name, later),
  )
  rest = range_list(max(first, month_of(on)), month_of(later))
  prove identical(range_list(first, month_of(later)), past + rest)
  filter_none(rest, month => can_be_judged(clients_of_month(others, since, month), name, later))
  months = evidence_months(clients, since, name, first, limit, on)
  prove every month in months { first <= month < month_of(on) }
}

pub proof fn Cohorts.has_every_client(self) {
  claim every client in @clients {
    any cohort in @months {
      any other in cohort.clients { identical(other, client) }
    }
  }
}

internal proof fn months_are_fresh(
  found: Evidence,
  clients: [Frozen<NewClient>],
  since: Date,
  name: Str,
  first: Int,
  limit: Int,
  on: Date,
  date: Date,
) {
  require found.is_drawn_from(clients, since, name, first, limit, on)
  claim if first_month_from(date) <= first { found.has_no_month_before(date) }

  months = evidence_months(clients, since, name, first, limit, on)
  prove every month in months { first <= month }
}

pub proof fn evidence_is_unique(
  one: Evidence,
  clients: [Frozen<NewClient>],
  other: Evidence,
  others: [Frozen<NewClient>],
  since: Date,
  name: Str,
  first: Int,
  limit: Int,
  on: Date,
) {
  require one.is_drawn_from(clients, since, name, first, limit, on)
  require other.is_drawn_from(others, since, name, first, limit, on)
  require count_alike(clients, others, since, name, first, on)
  claim one == other

  same_counts_same_evidence(clients, on, others, on, since, name, first, limit)
}

pub spec fn count_alike(
  clients: [Frozen<NewClient>],
  others: [Frozen<NewClient>],
  since: Date,
  name: Str,
  first: Int,
  on: Date,
) -> Bool {
  every month in first..month_of(on) {
    every outcome: Outcome {
      count_with(outcome, clients_of_month(clients, since, month), name, on)
        == count_with(outcome, clients_of_month(others, since, month), name, on)
    }
  }
}
