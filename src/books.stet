// Keeps each stylist's part of the history, from every branch.
import time { Date }
import ./chain { Chain, Stylist, end_of_calendar }
import ./clients
import ./evidence { Cohorts, Roster }
import ./levels { Career, Facts, Pricing }
import ./prices { Quote, VisitDays }
import ./returns { NewClient }

// `prepared` goes to the end of the calendar, so any day's quote can be read from it.
pub type Book { pub readonly cohorts: Cohorts, prepared: Pricing? }
  claim @cohorts.stylist.has_sound_decisions() and @cohorts.stylist.ends_by_last_day()

// Returns each stylist's book, by name and in the chain's order.
pub fn open_books(
  rules: Chain,
  everyone: [Frozen<NewClient>],
  prepare_quotes: Bool,
) -> Map<Text, Book> {
  proved require rules.stylists.all_distinct(stylist => stylist.name)
  proved require every stylist in rules.stylists {
    stylist.has_sound_decisions() and stylist.ends_by_last_day()
  }

  claim result.size == rules.stylists.size and every at, entry in result.entry_list() {
    entry.key == rules.stylists[at].name and entry.value.is_for(rules.stylists[at], everyone)
  }

  claim every _, book in result { book.is_up_to_date(rules) }

  lists = clients.by_stylist(everyone)
  var books = Map<Text, Book>()
  for at, stylist in rules.stylists {
    invariant books.size == at and every done, entry in books.entry_list() {
      entry.key == rules.stylists[done].name and entry.value.is_for(rules.stylists[done], everyone)
    }

    cohorts = Cohorts.of(stylist, lists.get(stylist.name) else [])
    var book = Book { cohorts, prepared: none }
    if prepare_quotes {
      book.prepared = Pricing.of(book.cohorts, rules, end_of_calendar)
    }

    books[stylist.name] = book
  }

  books
}

pub fn Book.career(self, rules: Chain, on: Date) -> Career { Career.of(@cohorts, rules, on) }

pub fn Book.quote(self, rules: Chain, visit_days: VisitDays, client: Str, on: Date) -> Quote {
  spec facts = Facts.of(@cohorts.roster(), rules)
  spec days = prices.days_seen(visit_days.visits, @cohorts.stylist.name, client)

  proved require @is_up_to_date(rules)
  claim facts.level_on(facts.record(on).rank, on) is some(level)
    and result.keeps_promises(level.price, facts.record(on).promises, days, rules.old_price, on)

  pricing = @prepared else Pricing.of(@cohorts, rules, on)
  regular = pricing.price_on(on, rules.levels)
  visit_days.quote(@cohorts.stylist.name, client, regular, pricing.promises, rules.old_price, on)
}

// The clients who count for or against this stylist.
pub spec fn roster_of(stylist: Stylist, everyone: [Frozen<NewClient>]) -> Roster {
  concerned = clients.concerning(everyone, stylist.name)
  Roster.of(stylist, concerned.filter(client => client.counts_by_rule(stylist)))
}

pub spec fn Book.is_for(self, stylist: Stylist, everyone: [Frozen<NewClient>]) -> Bool {
  identical(@cohorts.roster(), roster_of(stylist, everyone))
}

pub spec fn Book.is_up_to_date(self, rules: Chain) -> Bool {
  pricing = @prepared else return true
  every on: Date { pricing.is_right_on(on, Facts.of(@cohorts.roster(), rules)) }
}
