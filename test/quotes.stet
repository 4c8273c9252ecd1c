// Checks a year's bills through the library, on a million visits from 50 stylists over ten years.
// That has to take about as long as loading them, on whatever machine.
import time { Date, YearMonth }
import ../stylist_levels { Chain, History, Level, Money, OldPriceRule, Stylist, Visit }

data Failed { message: Text }

const stylist_count = 50
const first_month = YearMonth { year: 2016, month: 1 }

// `month` counts from the first, and `day` from 0.
fn date(month: Int, day: Int) -> Date {
  first_month.plus_months(month)?.first_day().plus_days(day) else panic("the date is near 2016")
}

fn plain_chain() -> Chain {
  Chain {
    branches: ["Main"],
    return_windows: Map.of_pairs([("cut", 60)]),
    evidence_months: 6,
    levels: [
      Level { name: "Junior", price: 28, min_clients: 8, min_return_percent: 30 },
      Level { name: "Senior", price: 38, min_clients: 8, min_return_percent: 50 },
    ],
    old_price: OldPriceRule { min_visits: 3, min_days: 120, keep_days: 180 },
    stylists: List.filled_by(stylist_count, number => Stylist {
      name: "s{number}",
      branch: "Main",
      level: "Junior",
      since: date(0, 0),
    }),
  }
}

// Each stylist has 40 new clients a month, of whom two in three come for six months.
fn million_visits() -> List<Visit> {
  var visits = List<Visit>()
  for stylist in 0..stylist_count {
    for client in 0..4800 {
      first = client / 40
      for month in first..min(first + if client % 3 == 0 { 1 } else { 6 }, 120) {
        visits.push(Visit {
          date: date(month, client % 28),
          client: "c{stylist}-{client}",
          stylist: "s{stylist}",
          branch: "Main",
          service: "cut",
        })
      }
    }
  }

  visits
}

// Prices each of a year's visits on its own date, and checks what they come to.
fn check_bills(label: Str, rules: Chain, year: Int, expected: Money) {
  visits = million_visits()
  bills = visits.filter(visit => visit.date.year == year)
  start = Clock.monotonic()
  history = History.new(rules, visits)
  loaded = Clock.monotonic()
  deadline = loaded + (loaded - start) * 5
  var total: Money = 0
  for done, bill in bills {
    quote = history.quote(bill.stylist, bill.client, bill.date) else panic("the stylist is known")
    total += quote.price()
    if Clock.monotonic() > deadline {
      fail Failed { message: "{label}: only {done} of {bills.size} prices in 5 times the load" }
    }
  }

  Console.print("{label}: loaded in {loaded - start}, priced in {Clock.monotonic() - loaded}")
  if total != expected {
    fail Failed { message: "{label}: expected {expected}, but got {total}" }
  }
}

fn main() {
  // Everyone is a Senior by then, and no old price is left.
  check_bills("plain", plain_chain(), 2025, 104_000 * 38)
}
