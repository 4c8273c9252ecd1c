// Draws a small chain and its visits from a seed, for the tests in model.tests and rules.tests.
import random
import time { Date }
import ./chain {
  Chain, Days, Decision, Leave, Level, LevelChange, OldPriceRule, Price, Stylist, Transfer, Visit,
}
import ./samples { chain_of, date }

pub data World { rules: Chain, visits: List<Visit> }

pub const names: List<Text> = ["Ann", "Bo", "Di"]
const branches: List<Text> = ["North", "South"]
const services: List<Text> = ["cut", "color", "trim"]
const level_prices: List<Price> = [0, 30, 40, 55]
const days_of_visits = 300

pub type DayNumber = Int where 0 <= it <= 850

pub fn later(day: Date, days: Int) -> Date {
  day.plus_days(days) else panic("the date is near 2026")
}

pub fn day(number: Int) -> Date { later(date("2026-01-01"), number) }
fn pick(edit rng: random.Rng, choices: [Text]) -> Text { choices[rng.below(choices.size)] }

// Any level may be easier or cheaper than the one below it, or just the same.
fn random_levels(edit rng: random.Rng) -> List<Level> {
  if rng.below(4) == 0 { return chain_of([]).levels }

  List.filled_by(1 + rng.below(5), rank => Level {
    name: "level {rank}",
    price: level_prices[rng.below(level_prices.size)],
    min_clients: 1 + rng.below(4),
    min_return_percent: [0, 25 * rng.below(5), rng.below(101)][rng.below(3)],
  })
}

// Most are on a month's first or last day, and some are long after the last visit.
fn random_changes(edit rng: random.Rng) -> List<LevelChange> {
  var changes = Map<Date, LevelChange>()
  for _ in 0..rng.below(6) {
    near = day(rng.below(800) - 30)
    from = [near, near.year_month().first_day(), near.year_month().last_day()][rng.below(3)]
    var change = LevelChange { from }
    if rng.below(2) == 0 { change.price = level_prices[rng.below(level_prices.size)] }
    if rng.below(2) == 0 { change.min_clients = 1 + rng.below(4) }
    if rng.below(2) == 0 { change.min_return_percent = 25 * rng.below(5) }
    changes[from] = change
  }

  changes.values()
}

// Many are on a month's first day, when promotions and reviews come too.
fn random_decisions(edit rng: random.Rng, since: Date, levels: [Level]) -> List<Decision> {
  var decisions = Map<Date, Decision>()
  for _ in 0..rng.below(5) {
    near = later(since, 1 + rng.below(450))
    first = near.year_month().first_day()
    when = if rng.below(2) == 0 and since < first { first } else { near }
    decisions[when] = Decision { date: when, level: levels[rng.below(levels.size)].name }
  }

  decisions.values()
}

fn random_window(edit rng: random.Rng) -> Days {
  if rng.below(2) == 0 { [1, 7, 30, 60][rng.below(4)] } else { 1 + rng.below(100) }
}

fn random_stylist(edit rng: random.Rng, name: Str, levels: [Level]) -> Stylist {
  var stylist = Stylist {
    name,
    branch: pick(edit rng, branches),
    level: levels[if rng.below(2) == 0 { 0 } else { rng.below(levels.size) }].name,
    since: day(rng.below(50)),
  }

  for _ in 0..rng.below(4) {
    from = day(rng.below(days_of_visits))
    stylist.leave.push(Leave {
      from,
      to: if rng.below(12) == 0 { none } else { later(from, rng.below(30)) },
    })
  }

  for number in reverse 0..rng.below(3) {
    stylist.transfers.push(Transfer {
      date: day(number * 150 + rng.below(150)),
      branch: pick(edit rng, branches),
    })
  }

  stylist
}

// Many leave on a month's first or last day. Their record is cut off there, or it would be refused.
fn give_last_day(edit rng: random.Rng, edit stylist: Stylist) {
  near = later(stylist.since, rng.below(400))
  month = near.year_month()
  last_day = [near, month.first_day(), month.last_day()][rng.below(3)]
  if last_day < stylist.since { return }

  stylist.left = last_day
  stylist.transfers.retain(transfer => transfer.date <= last_day)
  stylist.decisions.retain(decision => decision.date <= last_day)
  stylist.leave.retain(leave => leave.from <= last_day)
  for edit leave in stylist.leave {
    if (leave.to else last_day) >= last_day { leave.to = last_day }
  }
}

// They start within a few weeks of a leaver's last day, and see many of the leaver's clients.
fn make_replacement(
  edit rng: random.Rng,
  edit stylist: Stylist,
  leaver: Stylist,
  edit visits: List<Visit>,
) {
  last_day = leaver.left else return
  since = later(last_day, rng.below(40) - 20)
  stylist.since = since
  stylist.decisions.retain(decision => decision.date > since)
  for edit visit in visits {
    if visit.stylist == leaver.name and visit.date > last_day and rng.below(4) > 0 {
      visit.stylist = stylist.name
      if rng.below(3) == 0 { visit.requested = stylist.name }
    }
  }
}

// They're new in the leaver's last weeks, and then see and ask for anyone, around the last day.
fn add_last_clients(edit rng: random.Rng, leaver: Stylist, edit visits: List<Visit>) {
  last_day = leaver.left else return
  for client in 0..rng.below(10) {
    var when = later(last_day, -rng.below(20))
    for number in 0..=rng.below(4) {
      visits.push(Visit {
        date: when,
        client: "{leaver.name}{client}",
        stylist: if number == 0 { leaver.name } else { pick(edit rng, names) },
        branch: pick(edit rng, branches),
        service: pick(edit rng, services),
        requested: if rng.below(2) == 0 { pick(edit rng, names) } else { none },
      })

      when = later(when, rng.below(15))
    }
  }
}

pub fn random_world(seed: u64) -> World {
  var rng = random.new(seed), visits = List<Visit>()
  for client in 0..rng.below(80) {
    usual = pick(edit rng, names)
    var number = rng.below(days_of_visits)
    for _ in 0..=rng.below(5) {
      visits.push(Visit {
        date: day(number),
        client: "c{client}",
        stylist: if rng.below(4) == 0 { pick(edit rng, names) } else { usual },
        branch: pick(edit rng, branches),
        service: pick(edit rng, services),
        requested: if rng.below(5) == 0 { pick(edit rng, names) } else { none },
      })

      number += rng.below(45)
    }
  }

  rng.shuffle(edit visits)
  levels = random_levels(edit rng)
  var rules = Chain {
    ..chain_of(names.map(name => random_stylist(edit rng, name, levels))),
    levels,
    return_windows: Map.of(services, service => (service, random_window(edit rng))),
    evidence_months: 1 + rng.below(3),
    old_price: OldPriceRule {
      min_visits: 1 + rng.below(3),
      min_days: 1 + rng.below(60),
      keep_days: 1 + rng.below(400),
    },
  }

  if rng.below(4) > 0 {
    for edit level in rules.levels { level.changes = random_changes(edit rng) }
  }

  if rng.below(4) > 0 { rules.review_days = random_window(edit rng) }
  if rng.below(2) == 0 {
    for edit stylist in rules.stylists {
      stylist.decisions = random_decisions(edit rng, stylist.since, levels)
    }
  }

  if rng.below(2) == 0 {
    for edit stylist in rules.stylists {
      if rng.below(2) == 0 { give_last_day(edit rng, edit stylist) }
    }

    for stylist in rules.stylists { add_last_clients(edit rng, stylist, edit visits) }

    if rng.below(4) > 0
        and rules.stylists.find_where(stylist => stylist.left is not none) is some(gone)
        and rules.stylists.find_where(stylist => stylist.left is none) is some(hired) {
      leaver = copy rules.stylists[gone]
      make_replacement(edit rng, edit rules.stylists[hired], leaver, edit visits)
    }
  }

  World { rules, visits }
}
