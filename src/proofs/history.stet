// Lemmas for the claims in history.stet.
part of history

spec fn History.is_a_client(self, client: NewClient) -> Bool {
  visits = clients.without_late_requests(@visits, @rules.stylists)
  clients.is_a_client(client, @rules, clients.by_date(visits))
}

proof fn History.keeps_every_visit(self, client: NewClient, visit: Visit) {
  require @is_a_client(client) and @visits.has(visit)
  claim client.first_visit.client != visit.client
    or client.visits.has(clients.without_late_request(visit, @rules.stylists))

  clients.by_date_has_every_visit(clients.without_late_requests(@visits, @rules.stylists))
}

spec fn History.has_client(self, row: Client, name: Str, on: Date) -> Bool {
  any client in @clients { row.shows(client.value, name, on) }
}

proof fn rows_are_clients(history: History, stylist: Stylist, months: [Month], on: Date) {
  require are_the_months(months, roster_of(stylist, history.clients), on)
  claim every month in months {
    every row in month.clients { history.has_client(row, stylist.name, on) }
  }

  prove every month in months {
    every row in month.clients { history.has_client(row, stylist.name, on) }
  } by {
    cohort = roster_of(stylist, history.clients).clients_of(month_number(month.month))
    cohort_is_among(history.clients, stylist, month_number(month.month))
    month_shows_clients(history, month, cohort, stylist.name, on)
  }
}

spec fn are_among(some_clients: [Frozen<NewClient>], everyone: [Frozen<NewClient>]) -> Bool {
  every client in some_clients {
    any one in everyone { identical(one, client) }
  }
}

proof fn cohort_is_among(everyone: [Frozen<NewClient>], stylist: Stylist, month: Int) {
  claim are_among(roster_of(stylist, everyone).clients_of(month), everyone)
}

proof fn month_shows_clients(
  history: History,
  month: Month,
  cohort: [Frozen<NewClient>],
  name: Str,
  on: Date,
) {
  require month.shows(cohort, name, on) and are_among(cohort, history.clients)
  claim every row in month.clients { history.has_client(row, name, on) }
}

proof fn no_service_outlasts_the_window(
  history: History,
  client: NewClient,
  stylist: Stylist,
  visit: Visit,
  its_window: window.Window,
) {
  require history.is_a_client(client)
  require history.stylist_called(stylist.name) == stylist and client.stylist.name == stylist.name
  require history.visits.has(visit)
  require client.first_visit.client == visit.client and client.first_visit.date == visit.date
  require history.rules.return_windows.get(visit.service) is some(days)
    and its_window.lasts(days, visit.date, stylist.leave)
  claim its_window.last_day <= client.window.last_day

  history.keeps_every_visit(client, visit)
  if history.rules.return_windows.get(visit.service) is some(days) {
    prove every longest: Days {
      if days <= longest and client.window.lasts(longest, visit.date, stylist.leave) {
        its_window.last_day <= client.window.last_day
      }
    } by {
      window.ends_in_order(its_window, days, client.window, longest, visit.date, stylist.leave)
    }
  }
}

proof fn cover_excuses(
  history: History,
  client: NewClient,
  stylist: Stylist,
  visit: Visit,
  on: Date,
) {
  require history.is_a_client(client)
  require history.stylist_called(stylist.name) == stylist
  require history.visits.has(visit) and visit.date <= on
  require visit.stylist != stylist.name and stylist.is_away(visit.date)
  claim client.first_visit.client != visit.client
    or client.outcome_by_rule(stylist.name, on) != :lost

  history.keeps_every_visit(client, visit)
}

spec fn is_counted(
  client: NewClient,
  stylist: Stylist,
  month: Int,
  outcome: Outcome,
  on: Date,
) -> Bool {
  client.counts_by_rule(stylist)
    and month_joined(client, stylist) == month
    and client.outcome_by_rule(stylist.name, on) == outcome
}

// A stylist's counts leave out nobody: the clients whom they don't concern have no outcome for
// them.
proof fn count_among_those_met(
  everyone: [Frozen<NewClient>],
  stylist: Stylist,
  month: Int,
  outcome: Outcome,
  on: Date,
) {
  require month < month_of(on)
  claim roster_of(stylist, everyone).count(outcome, month, on)
    == clients.met_by(everyone, on.day_number())
      .count(client => is_counted(client.value, stylist, month, outcome, on))

  if everyone.last() is some(last) {
    count_among_those_met(everyone[..everyone.size - 1], stylist, month, outcome, on)
    prove if month_joined(last.value, stylist) == month {
      last.first_visit.date.day_number() <= on.day_number()
    }

    prove if last.outcome_by_rule(stylist.name, on) == outcome {
      last.stylist.name == stylist.name or last.earner_by_rule() == stylist.name
    }

    // The last client adds one to the count or nothing, which the prover is slow to find alone.
    prove roster_of(stylist, everyone).count(outcome, month, on)
      == roster_of(stylist, everyone[..everyone.size - 1]).count(outcome, month, on)
        + if is_counted(last.value, stylist, month, outcome, on) { 1 } else { 0 }
  }
}

proof fn alike_clients_count_alike(
  met: [Frozen<NewClient>],
  others: [Frozen<NewClient>],
  stylist: Stylist,
  same: Stylist,
  month: Int,
  outcome: Outcome,
  on: Date,
) {
  require met.size == others.size and stylist.name == same.name and stylist.since == same.since
  require every at, client in met {
    client.first_visit == others[at].first_visit
      and client.outcome_by_rule(stylist.name, on) == others[at].outcome_by_rule(stylist.name, on)
      and (client.outcome_by_rule(stylist.name, on) is none
        or client.counts_by_rule(stylist) == others[at].counts_by_rule(same))
  }

  claim met.count(client => is_counted(client.value, stylist, month, outcome, on))
    == others.count(client => is_counted(client.value, same, month, outcome, on))

  if met.size > 0 {
    alike_clients_count_alike(
      met[..met.size - 1],
      others[..met.size - 1],
      stylist,
      same,
      month,
      outcome,
      on,
    )
  }
}

proof fn same_past_same_counts(
  history: History,
  stylist: Stylist,
  other: History,
  same: Stylist,
  day: Date,
  on: Date,
) {
  require clients.share_a_past(history.rules, history.visits, other.rules, other.visits, day)
  require on <= day and stylist.name == same.name and stylist.since == same.since
  claim roster_of(stylist, history.clients).counts_like(roster_of(same, other.clients), 0, on)

  visits = clients.without_late_requests(history.visits, history.rules.stylists)
  other_visits = clients.without_late_requests(other.visits, other.rules.stylists)
  clients.dropping_keeps_the_past(history.rules, history.visits, other.rules, other.visits, day)
  number = on.day_number()
  met = clients.met_by(history.clients, number)
  others = clients.met_by(other.clients, number)
  clients.first_visits_of_those_met(history.clients, history.rules, visits, number)
  clients.first_visits_of_those_met(other.clients, other.rules, other_visits, number)
  clients.up_to_twice(visits, day.day_number(), number)
  clients.up_to_twice(other_visits, day.day_number(), number)

  // A handover only matters to a colleague, who has no outcome until the window has closed.
  prove every at, client in met {
    client.outcome_by_rule(stylist.name, on) == others[at].outcome_by_rule(stylist.name, on)
      and (client.outcome_by_rule(stylist.name, on) is none
        or client.counts_by_rule(stylist) == others[at].counts_by_rule(same))
  } by {
    clients.same_past_same_outcome(
      client.value,
      history.rules,
      visits,
      others[at].value,
      other.rules,
      other_visits,
      day,
      stylist.name,
      on,
    )
  }

  prove every month in 0..month_of(on) {
    every outcome: Outcome {
      roster_of(stylist, history.clients).count(outcome, month, on)
        == roster_of(same, other.clients).count(outcome, month, on)
    }
  } by {
    count_among_those_met(history.clients, stylist, month, outcome, on)
    count_among_those_met(other.clients, same, month, outcome, on)
    alike_clients_count_alike(met, others, stylist, same, month, outcome, on)
  }
}

proof fn same_past_same_facts(history: History, other: History, name: Str, day: Date) {
  require history.shares_a_past(other, name, day)
  claim history.stylist_called(name) is some(stylist)
    and other.stylist_called(name) is some(same)
    and history.facts(stylist).agree_through(other.facts(same), day)
    and stylist.has_the_past_of(same, day)

  if history.stylist_called(name) is some(stylist) and other.stylist_called(name) is some(same) {
    prove every on: Date {
      if on <= day {
        roster_of(stylist, history.clients).counts_like(roster_of(same, other.clients), 0, on)
      }
    } by {
      same_past_same_counts(history, stylist, other, same, day, on)
    }
  }
}

proof fn namesakes_differ_by(history: History, kind: RecordKind, other: History, date: Date) {
  require history.differs_by(kind, other, date)
  claim every stylist in history.rules.stylists {
    every same in other.rules.stylists {
      stylist.name != same.name or stylist.differs_by(kind, same, date)
    }
  }
}

proof fn transfers_make_no_request_late(stayed: History, moved: History, day: Date) {
  require stayed.differs_by(:transfer, moved, day)
  claim identical(
    clients.without_late_requests(stayed.visits, stayed.rules.stylists),
    clients.without_late_requests(moved.visits, moved.rules.stylists),
  )

  prove every visit in stayed.visits {
    clients.without_late_request(visit, stayed.rules.stylists)
      == clients.without_late_request(visit, moved.rules.stylists)
  } by {
    clients.same_leavers_same_request(visit, stayed.rules.stylists, moved.rules.stylists)
  }
}

proof fn records_leave_the_past_alone(
  history: History,
  kind: RecordKind,
  other: History,
  date: Date,
  name: Str,
  day: Date,
) {
  require history.differs_by(kind, other, date) and kind.comes_after(date, day)
  require history.stylist_called(name) is not none and other.stylist_called(name) is not none
  claim history.shares_a_past(other, name, day) and history.has_the_deadlines_of(other, name)

  namesakes_differ_by(history, kind, other, date)
  prove every stylist in history.rules.stylists {
    every same in other.rules.stylists {
      if stylist.name == same.name {
        stylist.has_the_past_of(same, day) and stylist.has_the_levels_of(same, day)
      }
    }
  } by {
    stylist.keeps_the_past(kind, same, date, day)
  }

  prove every at, level in history.rules.levels {
    level.has_the_past_of(other.rules.levels[at], day)
  } by {
    level.keeps_the_past(kind, other.rules.levels[at], date, day)
  }
}

proof fn quote_follows_standing(
  history: History,
  standing: Standing,
  quote: Quote,
  name: Str,
  client: Str,
  on: Date,
) {
  require history.standing(name, on) == standing and history.quote(name, client, on) == quote
  claim quote.keeps_promises(
    standing.career.level.price,
    standing.career.promises,
    prices.days_seen(clients.by_date(history.visits), name, client),
    history.rules.old_price,
    on,
  )
}

proof fn row_is_earned(history: History, stylist: Stylist, row: Client, on: Date) {
  require history.stylist_called(stylist.name) == stylist
    and history.has_client(row, stylist.name, on)
  claim is_earned(row, stylist, history.visits)

  prove every client in history.clients {
    if row.shows(client.value, stylist.name, on) { is_earned(row, stylist, history.visits) }
  } by {
    returns.credit_has_a_return(client.value, stylist.name, on)
    prove every visit in client.visits {
      history.has_visit_behind(visit, stylist) and visit.client == row.name
    } by {
      history.adds_no_visit(client.value, visit, stylist)
    }
  }
}

// Whether this visit was given, and any request in it for the stylist was made in time.
spec fn History.has_visit_behind(self, visit: Visit, stylist: Stylist) -> Bool {
  any given in @visits {
    visit == Visit { ..given, requested: visit.requested }
      and (visit.requested != stylist.name
        or given.requested == stylist.name and stylist.left_before(given.date) is none)
  }
}

proof fn History.adds_no_visit(self, client: NewClient, visit: Visit, stylist: Stylist) {
  require @is_a_client(client) and client.visits.has(visit)
  require @stylist_called(stylist.name) == stylist
  claim @has_visit_behind(visit, stylist)

  visits = clients.without_late_requests(@visits, @rules.stylists)
  prove clients.by_date(visits).has(visit)
  clients.by_date_has_no_other_visit(visits)
  prove visits.has(visit)
}
