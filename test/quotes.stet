// Checks a year's bills through the library, on a million visits from 50 stylists over ten years.
// The time allowed goes by how long they took to load, so that it suits any machine.
import random
import time { Date, YearMonth }
import ../stylist_levels {
  Chain, Decision, History, Leave, Level, LevelChange, Money, OldPriceRule, Stylist, Visit,
}

data Failed { message: Text }

const stylist_count = 50
const first_month = YearMonth { year: 2016, month: 1 }

// `month` counts from the first, and `day` from 0.
fn date(month: Int, day: Int) -> Date {
  first_month.plus_months(month)?.first_day().plus_days(day) else panic("the date is near 2016")
}

fn plain_chain() -> Chain {
  Chain {
    branches: ["Main"],
    return_windows: Map.of_pairs([("cut", 60)]),
    evidence_months: 6,
    levels: [
      Level { name: "Junior", price: 28, min_clients: 8, min_return_percent: 30 },
      Level { name: "Senior", price: 38, min_clients: 8, min_return_percent: 50 },
    ],
    old_price: OldPriceRule { min_visits: 3, min_days: 120, keep_days: 180 },
    stylists: List.filled_by(stylist_count, number => Stylist {
      name: "s{number}",
      branch: "Main",
      level: "Junior",
      since: date(0, 0),
    }),
  }
}

// It has all else that makes a career long to work out: two years of evidence, and every year
// leave, a rise in prices and, for some, a decision. One stylist in five leaves in 2025.
fn eventful_chain() -> Chain {
  var rules = Chain { ..plain_chain(), evidence_months: 24, review_days: 90 }
  for year in 0..9 {
    for edit level in rules.levels {
      level.changes.push(LevelChange {
        from: date(12 * year + 9, 0),
        price: level.price + Money(year + 1),
      })
    }

    for number, edit stylist in rules.stylists {
      stylist.leave.push(Leave { from: date(12 * year + 7, 0), to: date(12 * year + 7, 20) })
      if number % 2 == 0 {
        stylist.decisions.push(Decision { date: date(12 * year + 10, number), level: "Junior" })
      }

      if number % 5 == 0 { stylist.left = date(114, number) }
    }
  }

  rules
}

// Each stylist has 40 new clients a month, of whom two in three come for six months.
fn million_visits() -> List<Visit> {
  var visits = List<Visit>()
  for stylist in 0..stylist_count {
    for client in 0..4800 {
      first = client / 40
      for month in first..min(first + if client % 3 == 0 { 1 } else { 6 }, 120) {
        visits.push(Visit {
          date: date(month, client % 28),
          client: "c{stylist}-{client}",
          stylist: "s{stylist}",
          branch: "Main",
          service: "cut",
        })
      }
    }
  }

  visits
}

// Prices each of a year's visits on its own date, in no order, and returns what they come to.
fn check_bills(label: Str, rules: Chain, year: Int) -> Money {
  visits = million_visits()
  var bills = visits.filter(visit => visit.date.year == year), rng = random.new(1)
  rng.shuffle(edit bills)

  start = Clock.monotonic()
  history = History.new(rules, visits)
  loaded = Clock.monotonic()
  deadline = loaded + (loaded - start) * 5
  var prices = List<Money>()
  for done, bill in bills {
    quote = history.quote(bill.stylist, bill.client, bill.date) else panic("the stylist is known")
    prices.push(quote.price())
    if Clock.monotonic() > deadline {
      fail Failed { message: "{label}: only {done} of {bills.size} prices in 5 times the load" }
    }
  }

  Console.print("{label}: loaded in {loaded - start}, priced in {Clock.monotonic() - loaded}")
  for at in 0..bills.size by 1000 {
    if prices[at] != price_in_standing(history, bills[at]) {
      fail Failed { message: "{label}: {bills[at].client} is mispriced on {bills[at].date}" }
    }
  }

  prices.sum()
}

fn price_in_standing(history: History, bill: Visit) -> Money {
  standing = history.standing(bill.stylist, bill.date) else panic("the stylist is known")
  old_price = standing.old_prices.first_where(entry => entry.client == bill.client)
  old_price?.price else standing.career.level.price
}

fn main() {
  // Everyone is a Senior by then, and no old price is left.
  if check_bills("plain", plain_chain(), 2025) != 104_000 * 38 {
    fail Failed { message: "plain: the total is wrong" }
  }

  for year in [2016, 2025] { _ = check_bills("eventful {year}", eventful_chain(), year) }
}
