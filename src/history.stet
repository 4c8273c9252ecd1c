// The library's front door. Make a History once, and then ask it about any date.
import time { Date, YearMonth }
import ./chain { Chain, Level, Price, Stylist, Visit }
import ./checks
import ./clients
import ./evidence { Cohort, Cohorts, Tally }
import ./levels { Career }
import ./prices { OldPrice, Quote, VisitDays }
import ./returns { NewClient, Outcome }

pub type History { rules: Chain, books: Map<Text, Book>, visit_days: VisitDays }

// One stylist's part of the history, from every branch.
type Book {
  stylist: Frozen<Stylist>,
  ladder: List<Level>,
  cohorts: Cohorts = evidence.group_by_month([]),
}

pub data Standing {
  name: Text,
  branch: Text,
  is_on_leave: Bool,
  career: Career,
  old_prices: List<OldPrice>,  // In order of the client's name.
}

pub data Month { month: YearMonth, is_closed: Bool, tally: Tally, clients: List<Client> }

// `window_ends` is none during leave that has no end.
pub data Client { name: Text, first_visit: Date, window_ends: Date?, outcome: Outcome }

// The visits may be in any order, though of a client's visits on one day, the first listed is
// taken as the earliest. Fails with a `checks.Problem`.
pub fn History.new(take rules: Chain, take visits: List<Visit>) -> History {
  checks.check_names(rules, visits)
  var books =
    Map.of(rules.stylists, stylist => (Text(stylist.name), Book.new(stylist, rules.levels)))
  var new_clients = Map<Text, List<Frozen<NewClient>>>()

  clients.sort_by_date(edit visits)
  spec ordered = visits
  all_clients = clients.from_visits(rules, visits)
  proof clients.no_visit_is_lost_or_shared(all_clients, rules, ordered)
  visit_days = VisitDays.of(all_clients, proof_only(ordered))
  for client in all_clients {
    for name in client.stylists_concerned() {
      if client.first_visit.date >= books[name].stylist.since {
        new_clients.get_or_insert(name, []).push(client)
      }
    }
  }

  for name, own in new_clients { books[name].cohorts = evidence.group_by_month(own) }

  History { rules, books, visit_days }
}

// Returns every stylist, in the order that the chain lists them. Here and below, visits after `on`
// make no difference.
pub fn History.standings(self, on: Date) -> List<Standing> {
  @books.map((_, book) => book.standing(@rules, @visit_days, on))
}

// Here and below, the result is none if the chain has no such stylist.
pub fn History.standing(self, stylist: Str, on: Date) -> Standing? {
  (try @books.get(stylist)).standing(@rules, @visit_days, on)
}

// A client who isn't in the history pays the regular price.
pub fn History.quote(self, stylist: Str, client: Str, on: Date) -> Quote? {
  book = try @books.get(stylist)
  @visit_days.quote(stylist, client, book.career(@rules, on), @rules.old_price, on)
}

// Returns the stylist's new clients, oldest first.
pub fn History.months(self, stylist: Str, on: Date) -> List<Month>? {
  (try @books.get(stylist)).cohorts.months.filter_map(cohort => month_so_far(cohort, stylist, on))
}

fn month_so_far(cohort: Cohort, stylist: Str, on: Date) -> Month? {
  met = cohort.clients.filter(client => client.first_visit.date <= on)
  shown = met.filter_map(client => Client {
    name: client.first_visit.client,
    first_visit: client.first_visit.date,
    window_ends: client.window.last_date(),
    outcome: try client.outcome_for(stylist, on),
  })

  if shown.is_empty() { return none }

  Month {
    month: cohort.month,
    is_closed: cohort.is_closed(stylist, on),
    tally: Tally.of(met, stylist, on),
    clients: shown,
  }
}

fn Book.new(stylist: Stylist, all_levels: [Level]) -> Book {
  start =
    all_levels.find_where(level => level.name == stylist.level) else panic("the names were checked")
  Book { stylist: Frozen.of(stylist), ladder: all_levels[start..].list() }
}

fn Book.career(self, rules: Chain, on: Date) -> Career {
  Career.of(@stylist.value, @cohorts, @ladder, rules.evidence_months, on)
}

fn Book.standing(self, rules: Chain, visit_days: VisitDays, on: Date) -> Standing {
  career = @career(rules, on)
  old_prices = visit_days.old_prices(@stylist.name, career, rules.old_price, on)
  Standing {
    name: @stylist.name,
    branch: @stylist.branch_on(on),
    is_on_leave: @stylist.is_on_leave(on),
    career,
    old_prices,
  }
}
