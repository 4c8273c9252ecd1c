// Lemmas for the claims in evidence.stet.
part of evidence

proof fn groups_are_months(roster: Roster) {
  claim every month: YearMonth {
    identical(
      roster.clients.filter(
        client => max(client.first_visit.date, roster.stylist.since).year_month() == month
      ),
      roster.clients_of(month_number(month)),
    )
  }
}

proof fn open_windows_are_waiting(clients: [Frozen<NewClient>], name: Str, on: Date) {
  claim count_with(:waiting, clients, name, on)
    == clients.count(client => client.stylist.name == name and client.window.is_open(on))
}

proof fn losses_are_fair(clients: [Frozen<NewClient>], name: Str, on: Date) {
  claim count_with(:lost, clients, name, on) <= clients.count(
    client => not client.window.is_open(on) and not client.saw_someone_else_during_leave(on)
  )
}

spec fn is_usable(cohort: Cohort, name: Str, period: Period) -> Bool {
  period.first <= month_number(cohort.month) < month_of(period.on)
    and can_be_judged(cohort.clients, name, period.on)
}

spec fn usable(cohorts: [Cohort], name: Str, period: Period) -> [Cohort] {
  cohorts.filter(cohort => is_usable(cohort, name, period))
}

proof fn fair_month_is_found(cohorts: Cohorts, period: Period, month: Int) {
  require period.first <= month < month_of(period.on) and cohorts.roster().is_fair(month, period.on)
  claim usable(cohorts.months, cohorts.stylist.name, period)
    .map(cohort => month_number(cohort.month))
    .has(month)
}

proof fn usable_are_the_fair_months(cohorts: Cohorts, period: Period) {
  spec chosen = usable(cohorts.months, cohorts.stylist.name, period)
  spec found = chosen.map(cohort => month_number(cohort.month))
  spec past = range_list(period.first, month_of(period.on))
  spec fair = past.filter(month => cohorts.roster().is_fair(month, period.on))

  claim found == fair

  prove every cohort in chosen { fair.has(month_number(cohort.month)) } by {
    prove past[month_number(cohort.month) - period.first] == month_number(cohort.month)
  }

  prove every month in found { fair.has(month) }
  prove every month in fair { found.has(month) } by { fair_month_is_found(cohorts, period, month) }

  same_members_sorted(found, fair, (a, b) => a < b)
}

proof fn latest_usable_are_evidence(cohorts: Cohorts, chosen: [Cohort], period: Period) {
  spec name = cohorts.stylist.name

  require identical(chosen, latest(usable(cohorts.months, name, period), period.limit))

  claim chosen.map(cohort => month_number(cohort.month)) == cohorts.roster().evidence_months(period)
  claim every cohort in chosen { cohorts.roster().has_cohort(cohort) }
  claim every cohort in chosen { is_usable(cohort, name, period) }

  usable_are_the_fair_months(cohorts, period)
}

proof fn totals_of_cohorts(roster: Roster, chosen: [Cohort], on: Date) {
  require every cohort in chosen { roster.has_cohort(cohort) }
  claim every outcome: Outcome {
    count_with(outcome, chosen.flat_map(cohort => cohort.clients), roster.stylist.name, on)
      == chosen
        .map(cohort => month_number(cohort.month))
        .sum(month => roster.count(outcome, month, on))
  }
}

proof fn nobody_waits_in_evidence(roster: Roster, period: Period) {
  claim roster.total(:waiting, period) == 0
}

// Evidence depends only on how many clients of each month have each outcome.
pub proof fn same_counts_same_evidence(roster: Roster, period: Period, other: Roster, later: Date) {
  spec on = period.on
  spec longer = Period { ..period, on: later }

  require month_of(on) <= month_of(later)
  require every month in period.first..month_of(on) {
    every outcome: Outcome {
      roster.count(outcome, month, on) == other.count(outcome, month, later)
    }
  }

  require every month in month_of(on)..month_of(later) { other.clients_of(month).size == 0 }

  claim roster.evidence_months(period) == other.evidence_months(longer)
  claim every outcome: Outcome {
    roster.total(outcome, period) == other.total(outcome, longer)
  }

  past = range_list(period.first, month_of(on))
  filter_same(past, month => roster.is_fair(month, on), month => other.is_fair(month, later))
  rest = range_list(max(period.first, month_of(on)), month_of(later))
  prove identical(range_list(period.first, month_of(later)), past + rest)
  filter_none(rest, month => other.is_fair(month, later))
  prove every month in roster.evidence_months(period) { period.first <= month < month_of(on) }
}

pub proof fn Cohorts.has_every_client(self) {
  claim every client in @clients {
    any cohort in @months {
      any other in cohort.clients { identical(other, client) }
    }
  }
}

internal proof fn months_are_fresh(found: Evidence, roster: Roster, period: Period, date: Date) {
  require found.is_drawn_from(roster, period)
  claim if first_month_from(date) <= period.first { found.has_no_month_before(date) }

  prove every month in roster.evidence_months(period) { period.first <= month }
}

pub proof fn evidence_is_unique(
  one: Evidence,
  roster: Roster,
  same: Evidence,
  other: Roster,
  period: Period,
) {
  require one.is_drawn_from(roster, period) and same.is_drawn_from(other, period)
  require roster.counts_like(other, period.first, period.on)
  claim one == same

  same_counts_same_evidence(roster, period, other, period.on)
}

// Whether each month that's over, from `first` on, has as many clients with each outcome in both.
pub spec fn Roster.counts_like(self, other: Roster, first: Int, on: Date) -> Bool {
  every month in first..month_of(on) {
    every outcome: Outcome {
      @count(outcome, month, on) == other.count(outcome, month, on)
    }
  }
}
