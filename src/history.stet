// Puts the rules together. Make a History once, and then ask it about any date.
import time { Date }
import ./books { Book, open_books, roster_of }
import ./chain { Chain, Days, Decision, Price, RecordKind, Stylist, Visit }
import ./checks
import ./clients
import ./evidence { month_joined, month_number, month_of }
import ./levels { Career, Facts, Promise }
import ./month_rows { Client, Month, are_the_months }
import ./prices { OldPrice, Quote, VisitDays }
import ./returns { NewClient, Outcome }
import ./window

part guarantees, proofs/history

pub type History {
  pub readonly rules: Chain,
  books: Map<Text, Book>,
  visit_days: VisitDays,
  pub readonly visits: ProofOnly<List<Visit>>,  // As they were given.
  internal readonly clients: ProofOnly<List<Frozen<NewClient>>>,
}
  claim @rules.stylists.all_distinct(stylist => stylist.name)
  claim @rules.levels.all_distinct(level => level.name)
  claim clients.requests_are_known(@visits, @rules.stylists)

  // Each client is here once, with all of their visits, their stylist and their window.
  claim clients.are_the_clients(
    @clients,
    @rules,
    clients.by_date(clients.without_late_requests(@visits, @rules.stylists)),
  )
  claim identical(@visit_days.visits, clients.by_date(@visits))

  claim @books.size == @rules.stylists.size and every at, entry in @books.entry_list() {
    entry.key == @rules.stylists[at].name and entry.value.is_for(@rules.stylists[at], @clients)
  }

  claim every _, book in @books { book.is_up_to_date(@rules) }

pub data Standing {
  name: Text,
  branch: Text,
  is_on_leave: Bool,
  career: Career,
  old_prices: List<OldPrice>,  // In order of the client's name.
}

// The visits may be in any order, though of a client's visits on one day, the first listed is
// taken as the earliest. `prepare_quotes` follows every stylist's career once, here, so that no
// quote has to. It changes no answer.
pub fn History.new(
  take rules: Chain,
  take visits: List<Visit>,
  prepare_quotes: Bool = true,
) -> History fails checks.Problem {
  claim succeeds == checks.records_agree(old rules, old visits)
  claim if succeeds {
    identical(result.rules, old rules) and identical(result.visits, old visits)
  }

  checks.check_records(rules, visits)
  spec given = visits
  clients.sort_by_date(edit visits)
  spec ordered = visits
  clients.drop_late_requests(edit visits, rules.stylists)
  proof clients.dropping_commutes_with_sorting(given, rules.stylists)
  everyone = clients.from_visits(rules, visits)
  proof prices.clients_keep_their_days(everyone, rules, ordered)
  visit_days = VisitDays.of(everyone, proof_only(ordered))
  books = open_books(rules, everyone, prepare_quotes)
  History { rules, books, visit_days, visits: proof_only(given), clients: proof_only(everyone) }
}

// Returns every stylist who hasn't left, in the order that the chain lists them. Here and below,
// visits after `on` make no difference.
pub fn History.standings(self, on: Date) -> List<Standing> {
  claim result.size == still_there(@rules.stylists, on).size
  claim every at, standing in result {
    @is_standing(standing, still_there(@rules.stylists, on)[at], on)
  }

  var standings = List<Standing>()
  for at, stylist in @rules.stylists {
    invariant standings.size == still_there(@rules.stylists[..at], on).size
    invariant every done, standing in standings {
      @is_standing(standing, still_there(@rules.stylists[..at], on)[done], on)
    }

    if stylist.left_before(on) is none { standings.push(@standing_from(@books[stylist.name], on)) }
  }

  standings
}

// Returns the stylists who have an open review. The earliest last day comes first and those with no
// end come last, with ties in the chain's order.
pub fn History.open_reviews(self, on: Date) -> List<Standing> {
  claim every standing in result {
    standing.career.open_review() is not none
      and any stylist in @rules.stylists { @is_standing(standing, stylist, on) }
  }

  claim every standing in @standings(on) {
    standing.career.open_review() is none or result.has(standing)
  }

  @standings(on)
    .filter(standing => standing.career.open_review() is not none)
    .sorted_by(standing => urgency(standing.career.open_review()?.last_day))
}

fn urgency(last_day: Date?) -> Int {
  if last_day is some(day) { day.day_number() } else { Int.max_value() }
}

// Here and below, the stylist may have left. The result is none if the chain never had them.
pub fn History.standing(self, stylist: Str, on: Date) -> Standing? {
  claim (result is none) == (@stylist_called(stylist) is none)
  claim if result is some(standing) and @stylist_called(stylist) is some(found) {
    @is_standing(standing, found, on)
  }

  @standing_from(try @books.get(stylist), on)
}

fn History.standing_from(self, book: Book, on: Date) -> Standing {
  stylist = book.cohorts.stylist
  career = book.career(@rules, on)
  old_prices =
    @visit_days.old_prices(stylist.name, career.level.price, career.promises, @rules.old_price, on)
  Standing {
    name: stylist.name,
    branch: stylist.branch_on(on),
    is_on_leave: stylist.is_on_leave(on),
    career,
    old_prices,
  }
}

// A client who isn't in the history pays the regular price.
pub fn History.quote(self, stylist: Str, client: Str, on: Date) -> Quote? {
  claim (result is none) == (@stylist_called(stylist) is none)
  claim if result is some(quote) and @stylist_called(stylist) is some(found) {
    course = @facts(found).record(on)
    @facts(found).level_on(course.rank, on) is some(level)
      and quote.keeps_promises(
        level.price,
        course.promises,
        prices.days_seen(clients.by_date(@visits), stylist, client),
        @rules.old_price,
        on,
      )
  }

  (try @books.get(stylist)).quote(@rules, @visit_days, client, on)
}

// Returns the stylist's new clients, oldest first.
pub fn History.months(self, stylist: Str, on: Date) -> List<Month>? {
  claim (result is none) == (@stylist_called(stylist) is none)
  claim if result is some(months) and @stylist_called(stylist) is some(found) {
    are_the_months(months, roster_of(found, @clients), on)
  }

  month_rows.months_so_far((try @books.get(stylist)).cohorts, on)
}

pub spec fn History.stylist_called(self, name: Str) -> Stylist? {
  @rules.stylists.first_where(stylist => stylist.name == name)
}

pub spec fn still_there(stylists: [Stylist], on: Date) -> [Stylist] {
  stylists.filter(stylist => stylist.left_before(on) is none)
}

pub spec fn History.is_standing(self, standing: Standing, stylist: Stylist, on: Date) -> Bool {
  standing.name == stylist.name
    and standing.branch == stylist.branch_on(on)
    and standing.is_on_leave == stylist.is_away(on)
    and standing.career.follows_from(@facts(stylist), on)
    and prices.are_the_old_prices(
      standing.old_prices,
      clients.by_date(@visits),
      stylist.name,
      standing.career.level.price,
      standing.career.promises,
      @rules.old_price,
      on,
    )
}

internal spec fn History.facts(self, stylist: Stylist) -> Facts {
  Facts.of(roster_of(stylist, @clients), @rules)
}
