import time { YearMonth }
import ./chain { LevelChange, Transfer }
import ./evidence { Tally }
import ./samples { asking_for, chain_of, date, junior, leaving_on, visit, with_decisions }

// These earn Ann a promotion on April 1. Only Cy has known her for 60 days by then.
fn two_returns() -> List<Visit> {
  [
    visit("2026-02-10", "cy", "Ann"),
    visit("2026-01-31", "cy", "Ann"),
    visit("2026-02-05", "di", "Ann"),
    visit("2026-02-20", "di", "Ann"),
    visit("2026-01-31", "ed", "Ann"),
  ]
}

fn standing_of(history: History, name: Str, on: Str) -> Standing {
  history.standing(name, date(on)) else panic("the test has that stylist")
}

test "visits in any order lead to a promotion and an old price" {
  history = History.new(chain_of([junior("Ann"), junior("Bo")]), two_returns())
  on = date("2026-04-01")
  expect history.standings(on).map(each_one => each_one.career.level.name) == ["Senior", "Junior"]
  expect standing_of(history, "Ann", "2026-04-01").old_prices
    == [OldPrice { client: "cy", price: 30, until: date("2026-07-09") }]
  expect history.quote("Ann", "cy", on) == :protected(30, date("2026-07-09"))
  expect history.quote("Ann", each("di", "ed", "stranger"), on) == :regular(40)
}

test "an unknown stylist has no answers, and their visits are refused" {
  history = History.new(chain_of([junior("Ann")]), [])
  on = date("2026-04-01")
  expect history.standing("Bo", on) is none and history.months("Bo", on) is none
  expect history.quote("Bo", "cy", on) is none
  expect History.new(chain_of([junior("Bo")]), two_returns()) fails :unknown_stylist(_, _)
}

test "a stylist takes their evidence, level and old prices to a new branch" {
  moved_on = date(each("2026-03-15", "2026-04-10"))
  moved = Stylist { ..junior("Ann"), transfers: [Transfer { date: moved_on, branch: "South" }] }
  stayed = standing_of(History.new(chain_of([junior("Ann")]), two_returns()), "Ann", "2026-04-15")
  expect standing_of(History.new(chain_of([moved]), two_returns()), "Ann", "2026-04-15")
    == Standing { ..stayed, branch: "South" }
}

test "a client who is excused by a transfer can leave too few for a promotion" {
  visits: List<Visit> = [
    visit("2026-01-05", "cy", "Ann"),
    visit("2026-01-10", "cy", "Ann"),
    visit("2026-01-05", "di", "Ann"),
    visit("2026-01-25", "di", "Bo"),
  ]
  transfers: List<Transfer> = [Transfer { date: date("2026-01-20"), branch: "South" }]
  (ann, level) = each((junior("Ann"), "Senior"), (Stylist { ..junior("Ann"), transfers }, "Junior"))
  history = History.new(chain_of([ann, junior("Bo")]), visits)
  expect standing_of(history, "Ann", "2026-03-01").career.level.name == level
}

test "a client is new only once, at whatever branch and with whichever stylist" {
  visits: List<Visit> = [
    visit("2025-12-31", "cy", "Ann"),
    Visit { ..visit("2026-01-05", "cy", "Bo"), branch: "South" },
  ]
  history = History.new(chain_of([junior("Ann"), junior("Bo")]), visits)
  expect history.months(each("Ann", "Bo"), date("2026-12-31")) == []
}

test "two services on one day are one visit toward the old price" {
  visits = two_returns() + [visit("2026-01-31", "ed", "Ann")]
  history = History.new(chain_of([junior("Ann")]), visits)
  expect history.quote("Ann", "ed", date("2026-04-01")) == :regular(40)
}

test "a won client appears for the winner once their window has closed" {
  visits: List<Visit> = [
    visit("2026-01-05", "cy", "Ann"),
    asking_for("Bo", visit("2026-01-20", "cy", "Bo")),
  ]
  history = History.new(chain_of([junior("Ann"), junior("Bo")]), visits)
  expect history.months("Ann", date("2026-01-04")) == []
  expect history.months("Bo", date("2026-02-04")) == []

  cy = Client {
    name: "cy",
    first_visit: date("2026-01-05"),
    window_ends: date("2026-02-04"),
    outcome: :won,
  }

  january = YearMonth { year: 2026, month: 1 }
  expect history.months("Bo", date("2026-02-05"))
    == [Month { month: january, is_closed: true, tally: Tally { won: 1 }, clients: [cy] }]
}

test "only a move up gives an old price, which is the day before's at the level that's left" {
  (level, quote) = each(
    ("Master", Quote.protected(41, date("2026-07-23"))),
    ("Senior", Quote.regular(60)),
    ("Junior", Quote.regular(60)),
  )
  ann = with_decisions(Stylist { ..junior("Ann"), level: "Senior" }, [("2026-04-15", level)])
  var rules = chain_of([ann])
  for edit one in rules.levels {
    one.changes = [
      LevelChange { from: date("2026-04-14"), price: if one.name == "Senior" { 41 } else { 50 } },
      LevelChange { from: date("2026-04-15"), price: 60 },
    ]
  }

  expect History.new(rules, two_returns()).quote("Ann", "cy", date("2026-04-15")) == quote
}

test "a promotion's old price outlasts a move down, and comes back with a move up" {
  ann = with_decisions(junior("Ann"), [("2026-04-01", "Junior"), ("2026-05-01", "Master")])
  var rules = chain_of([ann])
  rules.levels[0].changes = [LevelChange { from: date("2026-04-20"), price: 35 }]
  history = History.new(rules, two_returns())
  expect history.quote("Ann", "cy", date("2026-04-01")) == :regular(30)
  expect history.quote("Ann", "cy", date(each("2026-04-20", "2026-07-09")))
    == :protected(30, date("2026-07-09"))
  expect history.quote("Ann", "cy", date("2026-07-10")) == :protected(35, date("2026-08-08"))
}

test "a chain that everyone has left lists nobody, but still answers for each of them" {
  history = History.new(chain_of([leaving_on("2026-04-01", junior("Ann"))]), two_returns())
  expect history.standings(date("2026-04-01")) == [standing_of(history, "Ann", "2026-04-01")]
  expect history.standings(date("2026-04-02")) == []
  expect standing_of(history, "Ann", "2026-04-02").old_prices
    == [OldPrice { client: "cy", price: 30, until: date("2026-07-09") }]
}
