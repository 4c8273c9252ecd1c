// Tries the rules that must always hold, and a few others, on drawn worlds. No test here compares
// History with the model, though some borrow the model's reading of a record.
import random
import time { Date }
import ./answers { Row, compare_quotes, everyone, outcomes, score_of }
import ./chain { Chain, Stylist }
import ./history { History, Standing }
import ./model { called, cases, is_away, is_gone }
import ./prices { OldPrice }
import ./samples { date }
import ./worlds { DayNumber, World, day, later, names, random_world }

test "no client is credited twice, anywhere in the chain" (seed: u64, number: DayNumber) {
  world = random_world(seed)
  var credited = Set<Text>()
  for row in outcomes(History.new(world.rules, world.visits), day(number)) {
    if row.outcome == "kept" or row.outcome.starts_with("won") { expect credited.add(row.client) }
  }
}

test "no decision is due before all of a review's days at work, or without falling short" (
  seed: u64,
) {
  world = random_world(seed)
  history = History.new(world.rules, world.visits)
  for number in 0..500 by 3 {
    for at, standing in everyone(history, day(number)) {
      career = standing.career
      if career.status is not :decision_due { continue }

      review = career.open_review() else panic("a decision is due on a review")
      days_at_work = review.opened.through(day(number - 1))
        .count(today => not is_away(world.rules.stylists[at], today))
      expect world.rules.review_days is some(days) and days_at_work >= days

      (returned, judged) = score_of(career.evidence.tally)
      expect judged >= career.level.min_clients
      expect returned * 100 < career.level.min_return_percent * judged
    }
  }
}

test "later visits, leave, transfers and leaving never change a promotion" (
  seed: u64,
  number: DayNumber,
  is_end_unknown: Bool,
) {
  world = random_world(seed)
  on = day(number)
  var known = world.rules
  for edit stylist in known.stylists {
    if not is_gone(stylist, on) { stylist.left = none }
    stylist.leave.retain(leave => leave.from <= on)
    stylist.transfers.retain(transfer => transfer.date <= on)

    // The end of a leave may not have been known yet.
    for edit leave in stylist.leave {
      if is_end_unknown and leave.to is some(last) and last >= on { leave.to = none }
    }
  }

  earlier = everyone(History.new(known, world.visits.filter(visit => visit.date <= on)), on)
  for at, standing in everyone(History.new(world.rules, world.visits), date("9999-12-31")) {
    expect standing.career.promotions.filter(promotion => promotion.date <= on)
      == earlier[at].career.promotions
  }
}

test "a stylist has the same career on the day of a transfer as if they had stayed" (seed: u64) {
  world = random_world(seed)
  history = History.new(world.rules, world.visits)
  for at, stylist in world.rules.stylists {
    for transfer in stylist.transfers {
      var stayed = world.rules
      stayed.stylists[at].transfers.retain(earlier => earlier.date < transfer.date)
      unmoved = everyone(History.new(stayed, world.visits), transfer.date)[at]
      expect everyone(history, transfer.date)[at] == Standing { ..unmoved, branch: transfer.branch }
    }
  }
}

type RecordKind = change | decision

fn dates_of(kind: RecordKind, rules: Chain) -> List<Date> {
  match kind {
    :change => rules.levels.flat_map(level => level.changes.map(change => change.from))
    :decision => rules.stylists.flat_map(stylist => stylist.decisions.map(one => one.date))
  }
}

// The chain as it was before anyone had made a record of this kind from `first_day` on.
fn without(kind: RecordKind, first_day: Date, world: World) -> History {
  var rules = world.rules
  match kind {
    :change => {
      for edit level in rules.levels { level.changes.retain(change => change.from < first_day) }
    }
    :decision => {
      for edit stylist in rules.stylists { stylist.decisions.retain(one => one.date < first_day) }
    }
  }

  History.new(rules, world.visits)
}

test "a change or a decision alters no answer before its date, and no promotion up to it" (
  seed: u64,
) {
  world = random_world(seed)
  history = History.new(world.rules, world.visits)
  final = everyone(history, date("9999-12-31"))
  for kind in RecordKind.all {
    for first_day in dates_of(kind, world.rules) {
      before = without(kind, first_day, world)
      eve = later(first_day, -1)
      expect everyone(history, eve) == everyone(before, eve)
      for name in names { expect history.months(name, eve) == before.months(name, eve) }

      earlier = everyone(before, first_day)
      for at, standing in final {
        expect standing.career.promotions.filter(promotion => promotion.date <= first_day)
          == earlier[at].career.promotions
      }
    }
  }
}

test "no change or decision shortens or raises an old price that was promised by then" (seed: u64) {
  world = random_world(seed)
  history = History.new(world.rules, world.visits)
  promoted = everyone(history, date("9999-12-31"))
    .flat_map(standing => standing.career.promotions.map(promotion => promotion.date))
  for kind in RecordKind.all {
    for first_day in Set.of(promoted + dates_of(kind, world.rules)) {
      for standing in everyone(without(kind, first_day, world), first_day) {
        for promise in standing.old_prices {
          expect_kept(promise, history, standing.name, from: first_day)
        }
      }
    }
  }
}

// Tries the promise on `from`, on its last day, and halfway between.
fn expect_kept(promise: OldPrice, history: History, name: Str, from: Date) {
  last_day = promise.until else panic("the date is near 2026")
  for on in [from, later(from, time.days_between(from, last_day) / 2), last_day] {
    quote = history.quote(name, promise.client, on) else panic("known")
    regular = history.quote(name, "stranger", on) else panic("known")
    expect quote.price() <= promise.price and quote.price() <= regular.price()
    if quote is :protected(price, some(until)) and price == promise.price {
      expect until >= last_day
    }
  }
}

test "no client who first came before a decision is evidence from then on" (
  seed: u64,
  number: DayNumber,
) {
  world = random_world(seed)
  on = day(number)
  for at, standing in everyone(History.new(world.rules, world.visits), on) {
    career = standing.career
    for decision in world.rules.stylists[at].decisions.filter(one => one.date <= on) {
      used = [career.evidence]
        + career.promotions.filter(one => one.date > decision.date).map(one => one.evidence)
        + career.reviews.filter(one => one.opened > decision.date).map(one => one.evidence)
      newer = cases(world, on).filter(case => case.first >= decision.date)
      for one in used {
        expect one.months.all(month => month.first_day() >= decision.date)
        expect score_of(one.tally).1 <= newer.size
      }
    }
  }
}

test "a last day alters no answer up to that day, for anyone" (seed: u64, days_before: u8) {
  world = random_world(seed)
  history = History.new(world.rules, world.visits)
  for at, stylist in world.rules.stylists {
    last_day = stylist.left else continue
    var rules = world.rules
    rules.stylists[at].left = none
    stayed = History.new(rules, world.visits)
    for on in [last_day, later(last_day, -Int(days_before))] {
      expect everyone(history, on) == everyone(stayed, on)
      expect history.standings(on) == stayed.standings(on)
      expect history.open_reviews(on) == stayed.open_reviews(on)
      for name in names { expect history.months(name, on) == stayed.months(name, on) }
      compare_quotes(world, history, on)
      compare_quotes(world, stayed, on)
    }
  }
}

test "nobody is promoted or reviewed after their last day, or loses a promise" (seed: u64) {
  world = random_world(seed)
  history = History.new(world.rules, world.visits)
  for at, standing in everyone(history, date("9999-12-31")) {
    last_day = world.rules.stylists[at].left else continue
    career = standing.career
    expect career.promotions.all(promotion => promotion.date <= last_day)
    expect career.reviews.all(review => review.opened <= last_day and review.result is not :open)
    expect career.promises == everyone(history, last_day)[at].career.promises
  }
}

test "asking for anyone who has gone changes no answer" (seed: u64, number: DayNumber) {
  world = random_world(seed)
  var rng = random.new(seed), asking = world.visits
  for edit visit in asking {
    gone = world.rules.stylists.filter(stylist => is_gone(stylist, visit.date))
    if visit.requested is none and rng.choice(gone) is some(leaver) {
      visit.requested = leaver.name
    }
  }

  on = day(number)
  history = History.new(world.rules, world.visits)
  asked = History.new(world.rules, asking)
  expect everyone(asked, on) == everyone(history, on)
  for name in names { expect asked.months(name, on) == history.months(name, on) }
}

test "being new to the chain costs nobody a client that they took over since" (seed: u64) {
  world = random_world(seed)
  var veterans = world.rules
  for edit stylist in veterans.stylists { stylist.since = date("2025-01-01") }

  on = date("9999-12-31")
  shown = outcomes(History.new(world.rules, world.visits), on)
  for row in outcomes(History.new(veterans, world.visits), on) {
    since = called(world.rules, row.stylist).since
    met_too_soon = world.visits.any(
      visit => visit.client == row.client and visit.stylist == row.stylist and visit.date < since
    )
    if row.outcome == "won_by_handover" and not met_too_soon {
      expect shown.has(Row { ..row, month: max(row.first, since).year_month() })
    }
  }
}

test "a rehire under a new name takes away nobody's promotion or promise" (
  seed: u64,
  days_away: u8,
) {
  world = random_world(seed)
  for leaver in world.rules.stylists {
    eve = later(leaver.left else continue, Int(days_away))
    name = "{leaver.name} 2"
    var rehired = copy world
    rehired.rules.stylists.push(Stylist {
      name,
      branch: leaver.branch,
      level: leaver.level,
      since: later(eve, 1),
    })

    for edit visit in rehired.visits {
      if visit.date <= eve { continue }
      if visit.stylist == leaver.name { visit.stylist = name }
      if visit.requested == leaver.name { visit.requested = name }
    }

    earlier = everyone(History.new(world.rules, world.visits), eve)
    history = History.new(rehired.rules, rehired.visits)
    expect everyone(history, eve) == earlier
    for at, standing in everyone(history, date("9999-12-31")) {
      expect standing.career.promotions.filter(one => one.date <= eve)
        == earlier[at].career.promotions
      expect standing.career.promises.filter(one => one.date <= eve) == earlier[at].career.promises
    }
  }
}

test "a client who was won by request before their stylist left is still won after it" (seed: u64) {
  world = random_world(seed)
  on = date("9999-12-31")
  shown = outcomes(History.new(world.rules, world.visits), on)
  for at, leaver in world.rules.stylists {
    last_day = leaver.left else continue
    var stayed = world.rules
    stayed.stylists[at].left = none

    // What had been earned by the last day, which only the leaver could still take back.
    known = world.visits.filter(visit => visit.date <= last_day)
    earned = outcomes(History.new(stayed, known), on)
    for row in earned.filter(row => row.outcome == "won" and row.stylist != leaver.name) {
      is_kept = shown.any(other => other.client == row.client and other.outcome == "kept")
      is_theirs = earned.any(other => other.client == row.client and other.stylist == leaver.name)
      if is_theirs and not is_kept { expect shown.has(row) }
    }
  }
}

test "a quote is the same whether or not it was prepared, on either side of each move" (seed: u64) {
  world = random_world(seed)
  prepared = History.new(world.rules, world.visits)
  unprepared = History.new(world.rules, world.visits, prepare_quotes: false)
  for standing in everyone(prepared, date("9999-12-31")) {
    career = standing.career
    moves = career.promotions.map(one => one.date) + career.decisions.map(one => one.date)
    for on in moves
        + moves.map(move => later(move, -1))
        + [date("0000-01-01"), date("9999-12-31")] {
      compare_quotes(world, prepared, on)
      for visit in world.visits.filter(visit => visit.stylist == standing.name).first_items(10) {
        expect unprepared.quote(standing.name, visit.client, on)
          == prepared.quote(standing.name, visit.client, on)
      }
    }
  }
}
