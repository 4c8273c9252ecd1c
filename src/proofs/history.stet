// Lemmas for the claims in history.stet.
part of history

proof fn History.finds_the_book(self, name: Str) {
  claim @books.has(name) == (@stylist_called(name) is not none)
  claim if @books.get(name) is some(book) and @stylist_called(name) is some(stylist) {
    stylist.name == name and book.is_for(stylist, @rules, @clients)
  }
}

proof fn known_clients_have_a_cohort(cohorts: Cohorts, name: Str, on: Date) {
  claim every client in known_to(cohorts.clients, name, on) {
    any cohort in cohorts.months {
      month_number(cohort.month) == month_of(client.first_visit.date)
        and known_to(cohort.clients, name, on).size > 0
    }
  }

  cohorts.has_every_client()
}

spec fn History.has_client(self, row: Client, name: Str, on: Date) -> Bool {
  any client in @clients { row.shows(client.value, name, on) }
}

proof fn rows_are_clients(history: History, stylist: Stylist, months: [Month], on: Date) {
  require are_the_months(months, clients_of(stylist, history.clients), stylist.name, on)
  claim every month in months {
    every row in month.clients { history.has_client(row, stylist.name, on) }
  }

  own = clients_of(stylist, history.clients)
  prove every month in months {
    every row in month.clients { history.has_client(row, stylist.name, on) }
  } by {
    cohort = evidence.clients_of_month(own, month_number(month.month))
    prove month.shows(cohort, stylist.name, on)
    prove every known in known_to(cohort, stylist.name, on) {
      any client in history.clients { identical(client, known) }
    }
  }
}

proof fn cover_excuses(
  history: History,
  client: NewClient,
  stylist: Stylist,
  visit: Visit,
  on: Date,
) {
  require clients.is_a_client(client, history.rules, clients.by_date(history.visits))
  require history.stylist_called(stylist.name) == stylist
  require clients.by_date(history.visits).has(visit) and visit.date <= on
  require visit.stylist != stylist.name and stylist.is_away(visit.date)
  claim client.first_visit.client != visit.client
    or client.outcome_by_rule(stylist.name, on) != :lost

  if client.first_visit.client == visit.client and client.stylist.name == stylist.name {
    prove client.stylist.value == stylist
    prove client.visits.has(visit)
    prove client.saw_someone_else_during_leave(on)
  }
}
