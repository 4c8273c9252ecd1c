// What a client pays a stylist who has been promoted or moved up.
import time { Date }
import ./chain { Chain, OldPriceRule, Price, Stylist, Visit }
import ./clients
import ./levels { Promise }
import ./returns { NewClient }

part proofs/prices

pub type Quote =
  | regular(Price)
  | protected(Price, Date?)  // With its last day, unless that's past the end of the calendar.

// `until` is the last day of the price, or none if that's past the end of the calendar.
pub data OldPrice { client: Text, price: Price, until: Date? }

// The days on which each client saw each stylist, at any branch.
pub type VisitDays {
  by_stylist: Map<Text, Map<Text, List<Date>>>,  // And then by client.
  pub readonly visits: ProofOnly<List<Visit>>,
}
  claim returns.is_in_order(@visits)
  claim every stylist: Text {
    every client: Text {
      days_in(@by_stylist, stylist, client) == days_seen(@visits, stylist, client)
    }
  }

internal fn VisitDays.of(
  all_clients: [Frozen<NewClient>],
  visits: ProofOnly<List<Visit>>,
) -> VisitDays {
  proved require returns.is_in_order(visits) and have_the_days_of(all_clients, visits)
  claim identical(result.visits, visits)

  var by_stylist = Map<Text, Map<Text, List<Date>>>()
  for at, next in all_clients {
    invariant every stylist: Text {
      every client: Text {
        days_in(by_stylist, stylist, client)
          == if is_among(client, all_clients[..at]) {
            days_seen(visits, stylist, client)
          } else {
            []
          }
      }
    }

    proof one_more_client(all_clients, visits, at)
    add_client(edit by_stylist, next.first_visit.client, next.visits)
  }

  VisitDays { by_stylist, visits }
}

fn add_client(edit by_stylist: Map<Text, Map<Text, List<Date>>>, name: Str, visits: [Visit]) {
  proved require every visit in visits { visit.client == name }
  proved require every stylist: Text { days_in(by_stylist, stylist, name).size == 0 }
  claim every stylist: Text {
    every client: Text {
      days_in(by_stylist, stylist, client)
        == if client == name {
          days_seen(visits, stylist, client)
        } else {
          days_in(old by_stylist, stylist, client)
        }
    }
  }

  for at, visit in visits {
    invariant every stylist: Text {
      every client: Text {
        days_in(by_stylist, stylist, client)
          == if client == name {
            days_seen(visits[..at], stylist, client)
          } else {
            days_in(old by_stylist, stylist, client)
          }
      }
    }

    spec before = by_stylist
    edit days = by_stylist.get_or_insert(visit.stylist, Map()).get_or_insert(name, [])
    if days.last() != visit.date { days.push(visit.date) }
    prove every stylist: Text {
      every client: Text {
        days_in(by_stylist, stylist, client)
          == with_visit(days_in(before, stylist, client), visit, stylist, client)
      }
    }

    proof one_more_visit(visits, at)
  }
}

pub fn VisitDays.quote(
  self,
  stylist: Str,
  client: Str,
  regular: Price,
  promises: [Promise],
  rule: OldPriceRule,
  on: Date,
) -> Quote {
  claim result.keeps_promises(regular, promises, days_seen(@visits, stylist, client), rule, on)

  by_client = @by_stylist.get(stylist) else return :regular(regular)
  days = by_client.get(client) else return :regular(regular)
  quote(regular, promises, days, rule, on)
}

// Returns them in order of the client's name.
pub fn VisitDays.old_prices(
  self,
  stylist: Str,
  regular: Price,
  promises: [Promise],
  rule: OldPriceRule,
  on: Date,
) -> List<OldPrice> {
  claim are_the_old_prices(result, @visits, stylist, regular, promises, rule, on)

  prove every client: Text {
    days_in(@by_stylist, stylist, client) == days_seen(@visits, stylist, client)
  }

  var found = List<OldPrice>()
  by_client = @by_stylist.get(stylist) else return found
  for client, days in by_client {
    invariant every entry in found {
      Quote.protected(entry.price, entry.until)
        .keeps_promises(regular, promises, days_in(@by_stylist, stylist, entry.client), rule, on)
    }

    invariant every done, its_days in by_client {
      _rest.has(done)
        or (any entry in found { entry.client == done })
        or Quote.regular(regular).keeps_promises(regular, promises, its_days, rule, on)
    }

    if quote(regular, promises, days, rule, on) is :protected(price, until) {
      found.push(OldPrice { client, price, until })
    }
  }

  found.sort_by(entry => entry.client[..])
  found
}

pub fn Quote.price(self) -> Price {
  // `keeps_promises` reads a quote through this, so a slip here would otherwise hide in both.
  claim if self is :regular(amount) { result == amount }
  claim if self is :protected(amount, _) { result == amount }

  match self {
    :regular(price) | :protected(price, _) => price
  }
}

// `regular` is what a stranger pays on `on`. `promises` are oldest first, and may go on past it.
// `visit_days` are the days on which the client saw this stylist, with none repeated.
pub fn quote(
  regular: Price,
  promises: [Promise],
  visit_days: [Date],
  rule: OldPriceRule,
  on: Date,
) -> Quote {
  claim result.keeps_promises(regular, promises, visit_days, rule, on)

  var best = Quote.regular(regular)

  // The newest comes first, so that of two promises of one price, the longer is quoted.
  for promise in reverse promises {
    is_running = 0 <= time.days_between(promise.date, on) < rule.keep_days
    if is_running and promise.price < best.price() and is_longtime(visit_days, rule, promise.date) {
      best = :protected(promise.price, promise.date.plus_days(rule.keep_days - 1))
    }
  }

  best
}

fn is_longtime(visit_days: [Date], rule: OldPriceRule, on: Date) -> Bool {
  visit_days.count(day => day < on) >= rule.min_visits
    and visit_days.any(day => time.days_between(day, on) >= rule.min_days)
}

pub spec fn Quote.keeps_promises(
  self,
  regular: Price,
  promises: [Promise],
  visit_days: [Date],
  rule: OldPriceRule,
  on: Date,
) -> Bool {
  // Nobody pays more than a stranger, or more than any price that they were promised.
  is_low_enough = @price() <= regular and every promise in promises {
    if is_promised(promise, visit_days, rule, on) { @price() <= promise.price }
  }

  // Nobody gets a lower price without a promise, and the last day shown is that promise's.
  is_low_enough and match self {
    :regular(price) => price == regular
    :protected(price, until) => price < regular and any promise in promises {
      is_promised(promise, visit_days, rule, on)
        and price == promise.price
        and until == promise.date.plus_days(rule.keep_days - 1)
    }
  }
}

// Whether each of these is its client's price, and everyone else's is the regular one.
pub spec fn are_the_old_prices(
  listed: [OldPrice],
  visits: [Visit],
  stylist: Str,
  regular: Price,
  promises: [Promise],
  rule: OldPriceRule,
  on: Date,
) -> Bool {
  opaque

  (every entry in listed {
    Quote.protected(entry.price, entry.until)
      .keeps_promises(regular, promises, days_seen(visits, stylist, entry.client), rule, on)
  })
    and every client: Text {
      (any entry in listed { entry.client == client })
        or Quote.regular(regular)
          .keeps_promises(regular, promises, days_seen(visits, stylist, client), rule, on)
    }
}

pub spec fn days_seen(visits: [Visit], stylist: Str, client: Str) -> [Date] {
  visits
    .filter(visit => visit.stylist == stylist and visit.client == client)
    .map(visit => visit.date)
    .deduped()
}

// Whether each client of `visits` is here once, and saw each stylist on the same days as there.
pub spec fn have_the_days_of(all_clients: [Frozen<NewClient>], visits: [Visit]) -> Bool {
  all_clients.all_distinct(client => client.first_visit.client)
    and (every visit in visits { is_among(visit.client, all_clients) })
    and every client in all_clients { has_the_days_of(client.value, visits) }
}

spec fn has_the_days_of(client: NewClient, visits: [Visit]) -> Bool {
  name = client.first_visit.client
  (every visit in client.visits { visit.client == name }) and every stylist: Text {
    days_seen(client.visits, stylist, name) == days_seen(visits, stylist, name)
  }
}

// Two services on one day are one visit toward an old price.
pub proof fn each_day_is_seen_once(log: VisitDays, stylist: Str, client: Str, day: Date) {
  claim days_seen(log.visits, stylist, client).all_distinct(seen => seen)
  claim days_seen(log.visits, stylist, client).has(day) == any visit in log.visits {
    visit.stylist == stylist and visit.client == client and visit.date == day
  }

  dates = log.visits
    .filter(visit => visit.stylist == stylist and visit.client == client)
    .map(visit => visit.date)
  prove dates.sorted((one, other) => one.day_number() < other.day_number())
  sorted_days_dedup(dates)
}

spec fn days_in(by_stylist: Map<Text, Map<Text, List<Date>>>, stylist: Str, client: Str) -> [Date] {
  by_client = by_stylist.get(stylist) else return []
  by_client.get(client) else []
}

pub spec fn is_promised(
  promise: Promise,
  visit_days: [Date],
  rule: OldPriceRule,
  on: Date,
) -> Bool {
  start = promise.date.day_number()
  start <= on.day_number() < start + rule.keep_days
    and visit_days.count(day => day < promise.date) >= rule.min_visits
    and any day in visit_days { day.day_number() + rule.min_days <= start }
}
