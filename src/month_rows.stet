// Lists a stylist's new clients month by month, with what became of each.
import time { Date, YearMonth }
import ./evidence { Cohort, Cohorts, Roster, Tally, month_joined, month_number, month_of }
import ./returns { NewClient, Outcome }

part proofs/month_rows

pub data Month { month: YearMonth, is_closed: Bool, tally: Tally, clients: List<Client> }

// `window_ends` is none if it's past the end of the calendar, as when endless leave interrupts it.
pub data Client { name: Text, first_visit: Date, window_ends: Date?, outcome: Outcome }

pub fn months_so_far(cohorts: Cohorts, on: Date) -> List<Month> {
  claim are_the_months(result, cohorts.roster(), on)

  stylist = cohorts.stylist.name
  var months = List<Month>()
  for at, cohort in cohorts.months {
    invariant every month in months {
      any done in cohorts.months[..at] { done.month == month.month }
    }

    invariant every done in cohorts.months[..at] {
      known_to(done.clients, stylist, on).size == 0
        or any month in months { month.month == done.month }
    }

    if month_so_far(cohort, stylist, on) is some(month) { months.push(month) }
  }

  proof known_clients_have_a_cohort(cohorts, on)
  months
}

fn month_so_far(cohort: Cohort, stylist: Str, on: Date) -> Month? {
  claim (result is none) == (known_to(cohort.clients, stylist, on).size == 0)
  claim if result is some(month) {
    month.month == cohort.month and month.shows(cohort.clients, stylist, on)
  }

  var shown = List<Client>()
  for at, client in cohort.clients {
    invariant shown.size == known_to(cohort.clients[..at], stylist, on).size
    invariant every done, row in shown {
      row.shows(known_to(cohort.clients[..at], stylist, on)[done].value, stylist, on)
    }

    if client.first_visit.date <= on and client.outcome_for(stylist, on) is some(outcome) {
      first = client.first_visit
      shown.push(Client {
        name: first.client,
        first_visit: first.date,
        window_ends: client.window.last_date(),
        outcome,
      })
    }
  }

  if shown.is_empty() { return none }

  met = cohort.clients.filter(client => client.first_visit.date <= on)
  Month {
    month: cohort.month,
    is_closed: cohort.is_closed(stylist, on),
    tally: Tally.of(met, stylist, on),
    clients: shown,
  }
}

// Whether these show each of the roster's clients who has an outcome once, in the month that they
// joined.
pub spec fn are_the_months(months: [Month], roster: Roster, on: Date) -> Bool {
  opaque

  name = roster.stylist.name
  months.strictly_sorted((one, other) => month_number(one.month) < month_number(other.month))
    and (every month in months {
      month.shows(roster.clients_of(month_number(month.month)), name, on)
    })
    and every client in known_to(roster.clients, name, on) {
      any month in months {
        month_number(month.month) == month_joined(client.value, roster.stylist)
      }
    }
}

internal spec fn Month.shows(self, cohort: [Frozen<NewClient>], name: Str, on: Date) -> Bool {
  opaque

  known = known_to(cohort, name, on)
  @clients.size == known.size
    and (every at, client in @clients { client.shows(known[at].value, name, on) })
    and @tally.is_count_of(cohort.filter(client => client.first_visit.date <= on), name, on)
    and @is_closed
      == (month_number(@month) < month_of(on)
        and evidence.count_with(:waiting, cohort, name, on) == 0)
}

internal spec fn Client.shows(self, client: NewClient, name: Str, on: Date) -> Bool {
  @name == client.first_visit.client
    and @first_visit == client.first_visit.date
    and @window_ends == client.window.last_date()
    and client.outcome_by_rule(name, on) == @outcome
}

pub spec fn known_to(own: [Frozen<NewClient>], name: Str, on: Date) -> [Frozen<NewClient>] {
  own.filter(
    client => client.first_visit.date <= on and client.outcome_by_rule(name, on) is not none
  )
}
