// Compares History with a slow, plain reading of the rules, on small chains made from a seed. The
// model steps through the calendar a day at a time, and calls none of the library's functions.
import random
import time { Date, YearMonth }
import ./chain {
  Chain, Days, Decision, Leave, Level, LevelChange, OldPriceRule, Price, Stylist, Transfer, Visit,
}
import ./evidence { Tally }
import ./history { History, Standing }
import ./levels { AppliedDecision }
import ./prices { OldPrice }
import ./reviews { ReviewResult }
import ./samples { chain_of, date }

data World { rules: Chain, visits: List<Visit> }

const names: List<Text> = ["Ann", "Bo", "Di"]
const branches: List<Text> = ["North", "South"]
const services: List<Text> = ["cut", "color", "trim"]
const level_prices: List<Price> = [0, 30, 40, 55]
const days_of_visits = 300

fn later(day: Date, days: Int) -> Date { day.plus_days(days) else panic("the date is near 2026") }
fn day(number: Int) -> Date { later(date("2026-01-01"), number) }
fn pick(edit rng: random.Rng, choices: [Text]) -> Text { choices[rng.below(choices.size)] }

// Any level may be easier or cheaper than the one below it, or just the same.
fn random_levels(edit rng: random.Rng) -> List<Level> {
  if rng.below(4) == 0 { return chain_of([]).levels }

  List.filled_by(1 + rng.below(5), rank => Level {
    name: "level {rank}",
    price: level_prices[rng.below(level_prices.size)],
    min_clients: 1 + rng.below(4),
    min_return_percent: [0, 25 * rng.below(5), rng.below(101)][rng.below(3)],
  })
}

// Most are on a month's first or last day, and some are long after the last visit.
fn random_changes(edit rng: random.Rng) -> List<LevelChange> {
  var changes = Map<Date, LevelChange>()
  for _ in 0..rng.below(6) {
    near = day(rng.below(800) - 30)
    from = [near, near.year_month().first_day(), near.year_month().last_day()][rng.below(3)]
    var change = LevelChange { from }
    if rng.below(2) == 0 { change.price = level_prices[rng.below(level_prices.size)] }
    if rng.below(2) == 0 { change.min_clients = 1 + rng.below(4) }
    if rng.below(2) == 0 { change.min_return_percent = 25 * rng.below(5) }
    changes[from] = change
  }

  changes.values()
}

// Many are on a month's first day, when promotions and reviews come too.
fn random_decisions(edit rng: random.Rng, since: Date, levels: [Level]) -> List<Decision> {
  var decisions = Map<Date, Decision>()
  for _ in 0..rng.below(5) {
    near = later(since, 1 + rng.below(450))
    first = near.year_month().first_day()
    when = if rng.below(2) == 0 and since < first { first } else { near }
    decisions[when] = Decision { date: when, level: levels[rng.below(levels.size)].name }
  }

  decisions.values()
}

fn random_window(edit rng: random.Rng) -> Days {
  if rng.below(2) == 0 { [1, 7, 30, 60][rng.below(4)] } else { 1 + rng.below(100) }
}

fn random_stylist(edit rng: random.Rng, name: Str, levels: [Level]) -> Stylist {
  var stylist = Stylist {
    name,
    branch: pick(edit rng, branches),
    level: levels[if rng.below(2) == 0 { 0 } else { rng.below(levels.size) }].name,
    since: day(rng.below(50)),
  }

  for _ in 0..rng.below(4) {
    from = day(rng.below(days_of_visits))
    stylist.leave.push(Leave {
      from,
      to: if rng.below(12) == 0 { none } else { later(from, rng.below(30)) },
    })
  }

  for number in reverse 0..rng.below(3) {
    stylist.transfers.push(Transfer {
      date: day(number * 150 + rng.below(150)),
      branch: pick(edit rng, branches),
    })
  }

  stylist
}

// Many leave on a month's first or last day. Their record is cut off there, or it would be refused.
fn give_last_day(edit rng: random.Rng, edit stylist: Stylist) {
  near = later(stylist.since, rng.below(400))
  month = near.year_month()
  last_day = [near, month.first_day(), month.last_day()][rng.below(3)]
  if last_day < stylist.since { return }

  stylist.left = last_day
  stylist.transfers.retain(transfer => transfer.date <= last_day)
  stylist.decisions.retain(decision => decision.date <= last_day)
  stylist.leave.retain(leave => leave.from <= last_day)
  for edit leave in stylist.leave {
    if (leave.to else last_day) >= last_day { leave.to = last_day }
  }
}

// They start within a few weeks of a leaver's last day, and see many of the leaver's clients.
fn make_replacement(
  edit rng: random.Rng,
  edit stylist: Stylist,
  leaver: Stylist,
  edit visits: List<Visit>,
) {
  last_day = leaver.left else return
  since = later(last_day, rng.below(40) - 20)
  stylist.since = since
  stylist.decisions.retain(decision => decision.date > since)
  for edit visit in visits {
    if visit.stylist == leaver.name and visit.date > last_day and rng.below(4) > 0 {
      visit.stylist = stylist.name
      if rng.below(3) == 0 { visit.requested = stylist.name }
    }
  }
}

// They're new in the leaver's last weeks, and then see and ask for anyone, around the last day.
fn add_last_clients(edit rng: random.Rng, leaver: Stylist, edit visits: List<Visit>) {
  last_day = leaver.left else return
  for client in 0..rng.below(10) {
    var when = later(last_day, -rng.below(20))
    for number in 0..=rng.below(4) {
      visits.push(Visit {
        date: when,
        client: "{leaver.name}{client}",
        stylist: if number == 0 { leaver.name } else { pick(edit rng, names) },
        branch: pick(edit rng, branches),
        service: pick(edit rng, services),
        requested: if rng.below(2) == 0 { pick(edit rng, names) } else { none },
      })

      when = later(when, rng.below(15))
    }
  }
}

fn random_world(seed: u64) -> World {
  var rng = random.new(seed), visits = List<Visit>()
  for client in 0..rng.below(80) {
    usual = pick(edit rng, names)
    var number = rng.below(days_of_visits)
    for _ in 0..=rng.below(5) {
      visits.push(Visit {
        date: day(number),
        client: "c{client}",
        stylist: if rng.below(4) == 0 { pick(edit rng, names) } else { usual },
        branch: pick(edit rng, branches),
        service: pick(edit rng, services),
        requested: if rng.below(5) == 0 { pick(edit rng, names) } else { none },
      })

      number += rng.below(45)
    }
  }

  rng.shuffle(edit visits)
  levels = random_levels(edit rng)
  var rules = Chain {
    ..chain_of(names.map(name => random_stylist(edit rng, name, levels))),
    levels,
    return_windows: Map.of(services, service => (service, random_window(edit rng))),
    evidence_months: 1 + rng.below(3),
    old_price: OldPriceRule {
      min_visits: 1 + rng.below(3),
      min_days: 1 + rng.below(60),
      keep_days: 1 + rng.below(400),
    },
  }

  if rng.below(4) > 0 {
    for edit level in rules.levels { level.changes = random_changes(edit rng) }
  }

  if rng.below(4) > 0 { rules.review_days = random_window(edit rng) }
  if rng.below(2) == 0 {
    for edit stylist in rules.stylists {
      stylist.decisions = random_decisions(edit rng, stylist.since, levels)
    }
  }

  if rng.below(2) == 0 {
    for edit stylist in rules.stylists {
      if rng.below(2) == 0 { give_last_day(edit rng, edit stylist) }
    }

    for stylist in rules.stylists { add_last_clients(edit rng, stylist, edit visits) }

    if rng.below(4) > 0
        and rules.stylists.find_where(stylist => stylist.left is not none) is some(gone)
        and rules.stylists.find_where(stylist => stylist.left is none) is some(hired) {
      leaver = copy rules.stylists[gone]
      make_replacement(edit rng, edit rules.stylists[hired], leaver, edit visits)
    }
  }

  World { rules, visits }
}

// Makes each change in turn, up to `on`.
fn levels_on(world: World, on: Date) -> List<Level> {
  var levels = world.rules.levels
  for edit level in levels {
    for change in replace(edit level.changes, []).sorted_by(change => change.from) {
      if change.from > on { break }
      if change.price is some(price) { level.price = price }
      if change.min_clients is some(count) { level.min_clients = count }
      if change.min_return_percent is some(percent) { level.min_return_percent = percent }
    }
  }

  levels
}

fn is_away(stylist: Stylist, on: Date) -> Bool {
  stylist.leave.any(leave => leave.from <= on <= (leave.to else on))
}

fn is_gone(stylist: Stylist, on: Date) -> Bool { on > (stylist.left else on) }

fn base(stylist: Stylist, on: Date) -> Text {
  var branch = stylist.branch
  for transfer in stylist.transfers.sorted_by(transfer => transfer.date) {
    if transfer.date <= on { branch = transfer.branch }
  }

  branch
}

// One new client, as known on some day.
data Case {
  client: Text,
  first: Date,
  own: Text,
  outcome: Text,
  earner: Text? = none,
  win: Text = "won",
  handed_over: Date? = none,
}

// The day by which a client is put in one of this stylist's months, if they can be in any.
fn joined(case: Case, stylist: Stylist) -> Date? {
  if case.first >= stylist.since { return case.first }
  if case.earner == stylist.name and (try case.handed_over) >= stylist.since {
    return stylist.since
  }

  none
}

fn called(rules: Chain, name: Str) -> Stylist {
  rules.stylists.first_where(stylist => stylist.name == name) else panic("known")
}

// Who the client asked for, unless they had gone.
fn request(rules: Chain, visit: Visit) -> Text? {
  name = try visit.requested
  if is_gone(called(rules, name), visit.date) { none } else { name }
}

fn judge(rules: Chain, visits: [Visit], on: Date) -> Case {
  first = visits[0]
  own = called(rules, first.stylist)
  case = Case { client: first.client, first: first.date, own: own.name, outcome: "waiting" }

  // Each service of the first day has its own window, and the client waits while any is open.
  first_day = visits.filter(visit => visit.date == first.date)
  var last = first.date, days_used = 0
  while first_day.any(visit => days_used < rules.return_windows[visit.service]) {
    last = later(last, 1)
    if last >= on { return case }
    if not is_away(own, last) { days_used += 1 }
  }

  returns = visits.filter(visit => first.date < visit.date <= last)
  if returns.any(visit => (request(rules, visit) else visit.stylist) == own.name) {
    return Case { ..case, outcome: "kept", earner: own.name }
  }

  outcome = if visits.any(visit => visit.stylist != own.name and is_away(own, visit.date)) {
    "excused_by_leave"
  } else if returns.any(
    visit => base(own, first.date) == visit.branch and base(own, visit.date) != visit.branch
  ) {
    "excused_by_transfer"
  } else {
    "lost"
  }

  asked_for: Text? = returns.filter_map(visit => request(rules, visit)).first()
  is_spoken_for =
    returns.any(visit => request(rules, visit) is not none and not is_gone(own, visit.date))
  for visit in returns {
    if is_gone(own, visit.date) and visit.stylist != own.name {
      if is_spoken_for and asked_for != visit.stylist { break }

      win = if asked_for == visit.stylist { "won" } else { "won_by_handover" }
      return Case { ..case, outcome, earner: visit.stylist, win, handed_over: visit.date }
    }
  }

  Case { ..case, outcome, earner: asked_for }
}

fn cases(world: World, on: Date) -> List<Case> {
  known = world.visits.filter(visit => visit.date <= on).sorted_by(visit => visit.date)
  known.group_by(visit => visit.client).map((_, visits) => judge(world.rules, visits, on))
}

// Returns how many clients came back and how many were judged.
fn score(world: World, stylist: Stylist, since: Date, on: Date) -> (Int, Int) {
  name = stylist.name
  counted = cases(world, on).filter(case => joined(case, stylist) is some(when) and when >= since)
  var returned = 0, judged = 0, months = 0
  for month in reverse since.year_month().through(on.year_month()) {
    group = counted.filter(case => joined(case, stylist)?.year_month() == month)
    if month == on.year_month() or months == world.rules.evidence_months { continue }
    if since != stylist.since and month.first_day() < since { continue }
    if group.any(case => case.own == name and case.outcome == "waiting") { continue }

    earned = group.count(case => case.earner == name)
    lost = group.count(case => case.own == name and case.outcome == "lost")
    returned += earned
    judged += earned + lost
    if earned + lost > 0 { months += 1 }
  }

  (returned, judged)
}

fn status(levels: [Level], rank: Int, tally: (Int, Int)) -> Text {
  (returned, judged) = tally
  if judged >= levels[rank].min_clients
      and returned * 100 / judged < levels[rank].min_return_percent {
    return "short"
  }

  next = levels.get(rank + 1) else return "top"
  if judged < next.min_clients { return "clients" }
  if returned * 100 / judged < next.min_return_percent { "returns" } else { "due" }
}

// The same, for a stylist who may have an open review.
fn status_with(review: Hearing?, otherwise: Str, on: Date) -> Text {
  open = review else return if otherwise == "short" { "review due" } else { otherwise }
  if otherwise == "short" {
    return if on <= (open.last_day else on) { "review" } else { "decision" }
  }

  if otherwise == "due" { "due" } else { "clearing" }
}

data Hearing {
  opened: Date,
  level: Level,
  score: (Int, Int),
  last_day: Date?,
  result: ReviewResult = :open,
}

fn last_day_of_review(rules: Chain, stylist: Stylist, opened: Date) -> Date? {
  var today = opened, days_left: Int = try rules.review_days
  while not stylist.leave.any(leave => leave.from <= today and leave.to is none) {
    if not is_away(stylist, today) { days_left -= 1 }
    if days_left == 0 { return today }
    today = later(today, 1)
  }

  none
}

data Summary {
  branch: Text,
  level: Level,
  status: Text,
  score: (Int, Int),
  since: Date,
  promoted: List<Date>,
  reviews: List<Hearing>,
  decisions: List<AppliedDecision>,
  old_prices: List<OldPrice>,
}

// Each client gets their lowest promise, and of two at one price, the longer. A promise that's no
// lower than what a stranger pays isn't an old price. `promises` are oldest first.
fn best_promises(promises: [OldPrice], regular: Price) -> List<OldPrice> {
  var best = Map<Text, OldPrice>()
  for promise in promises {
    if promise.price < regular and promise.price <= (best.get(promise.client)?.price else regular) {
      best[promise.client] = promise
    }
  }

  best.values().sorted_by(promise => promise.client)
}

// What a move up on `today` promises each longtime client, if that still runs on `on`.
fn promises_made(world: World, name: Str, today: Date, price: Price, on: Date) -> List<OldPrice> {
  rule = world.rules.old_price
  until = later(today, rule.keep_days - 1)
  before = world.visits.filter(visit => visit.stylist == name and visit.date < today)
  var promises = List<OldPrice>()
  for client, visits in before.group_by(visit => visit.client) {
    is_longtime = Set.of(visits.map(visit => visit.date)).size >= rule.min_visits
      and visits.any(visit => later(visit.date, rule.min_days) <= today)
    if is_longtime and on <= until { promises.push(OldPrice { client, price, until }) }
  }

  promises
}

fn expected_summary(world: World, stylist: Stylist, on: Date) -> Summary {
  levels = levels_on(world, on)
  var rank = levels.find_where(level => level.name == stylist.level) else panic("known")
  var since = stylist.since, promoted = List<Date>(), promises = List<OldPrice>()
  var closed = List<Hearing>(), open: Hearing? = none, decisions = List<AppliedDecision>()
  var gone: Text? = none
  for today in later(stylist.since, 1).through(on) {
    if is_gone(stylist, today) {
      last_day = later(today, -1)
      if open.take() is some(review) { closed.push(Hearing { ..review, result: :left(last_day) }) }
      gone = "left {last_day}"
      break
    }

    decision = stylist.decisions.first_where(one => one.date == today)
    if today.day != 1 and decision is none { continue }

    yesterday = later(today, -1)
    earlier_levels = levels_on(world, yesterday)
    if today.day == 1 {
      earlier_score = score(world, stylist, since, yesterday)
      verdict = status(earlier_levels, rank, earlier_score)
      if verdict == "short" {
        open = open else Hearing {
          opened: today,
          level: earlier_levels[rank],
          score: earlier_score,
          last_day: last_day_of_review(world.rules, stylist, today),
        }
      } else if open.take() is some(review) {
        closed.push(Hearing { ..review, result: :cleared(today) })
      }

      if verdict == "due" {
        promises += promises_made(world, stylist.name, today, earlier_levels[rank].price, on)
        rank += 1
        since = today
        promoted.push(today)
      }
    }

    if decision is some(made) {
      if open.take() is some(review) { closed.push(Hearing { ..review, result: :decided(today) }) }

      from = earlier_levels[rank]
      if levels[rank + 1..].any(level => level.name == made.level) {
        promises += promises_made(world, stylist.name, today, from.price, on)
      }

      rank = levels.find_where(level => level.name == made.level) else panic("known")
      since = today
      decisions.push(AppliedDecision { date: today, from, to: earlier_levels[rank] })
    }
  }

  tally = score(world, stylist, since, on)
  Summary {
    branch: base(stylist, on),
    level: levels[rank],
    status: gone else status_with(open, status(levels, rank, tally), on),
    score: tally,
    since,
    promoted,
    reviews: if open is some(review) { closed + [review] } else { closed },
    decisions,
    old_prices: best_promises(promises, levels[rank].price),
  }
}

fn score_of(tally: Tally) -> (Int, Int) {
  (tally.kept + tally.won, tally.kept + tally.won + tally.lost)
}

fn summary(standing: Standing) -> Summary {
  career = standing.career
  Summary {
    branch: standing.branch,
    level: career.level,
    status: match career.status {
      :review_due => "review due"
      :under_review => "review"
      :decision_due => "decision"
      :clearing_due => "clearing"
      :promotion_due => "due"
      :needs_clients(_) => "clients"
      :needs_returns(_) => "returns"
      :top_level => "top"
      :left(last_day) => "left {last_day}"
    },
    score: score_of(career.evidence.tally),
    since: career.since,
    promoted: career.promotions.map(promotion => promotion.date),
    reviews: career.reviews.map(review => Hearing {
      opened: review.opened,
      level: review.level,
      score: score_of(review.evidence.tally),
      last_day: review.last_day,
      result: review.result,
    }),
    decisions: career.decisions,
    old_prices: standing.old_prices,
  }
}

// One client, as a stylist is shown them.
data Row { client: Text, stylist: Text, outcome: Text, first: Date, month: YearMonth }

fn in_order(rows: [Row]) -> List<Row> { rows.sorted_by(row => (row.client[..], row.stylist[..])) }

// Lists every outcome that any stylist is shown.
fn outcomes(history: History, on: Date) -> List<Row> {
  var all = List<Row>()
  for name in names {
    for month in history.months(name, on) else panic("known") {
      for client in month.clients {
        all.push(Row {
          client: client.name,
          stylist: name,
          outcome: client.outcome.name,
          first: client.first_visit,
          month: month.month,
        })
      }
    }
  }

  in_order(all)
}

fn expected_outcomes(world: World, on: Date) -> List<Row> {
  var all = List<Row>()
  for case in cases(world, on) {
    for stylist in world.rules.stylists {
      if case.own != stylist.name and case.earner != stylist.name { continue }
      month = joined(case, stylist)?.year_month() else continue
      outcome = if case.own == stylist.name { case.outcome } else { case.win }
      all.push(Row {
        client: case.client,
        stylist: stylist.name,
        outcome,
        first: case.first,
        month,
      })
    }
  }

  in_order(all)
}

// Every stylist's standing, in the chain's order, whether or not they have left.
fn everyone(history: History, on: Date) -> List<Standing> {
  names.map(name => history.standing(name, on) else panic("known"))
}

type DayNumber = Int where 0 <= it <= 850

// A quote has to agree with the list of old prices, which is compared with the model's.
fn compare_quotes(world: World, history: History, on: Date) {
  clients = Set.of(world.visits.map(visit => Text(visit.client)) + ["stranger"])
  for standing in everyone(history, on) {
    for client in clients {
      quote = history.quote(standing.name, client, on)
      if standing.old_prices.first_where(entry => entry.client == client) is some(entry) {
        expect quote == :protected(entry.price, entry.until)
      } else {
        expect quote == :regular(standing.career.level.price)
      }
    }
  }
}

// Goes through the last days in order, and through the chain for each.
fn expected_open_reviews(standings: [Standing]) -> List<Standing> {
  open = standings.filter(one => one.career.reviews.any(review => review.result is :open))
  last_days = Set.of(open.filter_map(one => one.career.reviews.last()?.last_day)).keys().sorted()
  last_days.flat_map(date => open.filter(one => one.career.reviews.last()?.last_day == date))
    + open.filter(one => one.career.reviews.last()?.last_day is none)
}

fn compare(world: World, on: Date) -> History {
  history = History.new(world.rules, world.visits)
  expect outcomes(history, on) == expected_outcomes(world, on)
  all = everyone(history, on)
  expect all.map(standing => summary(standing))
    == world.rules.stylists.map(stylist => expected_summary(world, stylist, on))

  gone = world.rules.stylists.filter(stylist => is_gone(stylist, on))
  expect history.standings(on) == all.filter(one => not gone.any(leaver => leaver.name == one.name))
  expect history.open_reviews(on) == expected_open_reviews(all)
  history
}

test "History agrees with the model" (seed: u64, number: DayNumber) {
  world = random_world(seed)
  on = day(number)
  compare_quotes(world, compare(world, on), on)
}

// Names what an uneven ladder of levels has done to this stylist.
fn oddities(standing: Standing, levels: [Level], rule: OldPriceRule, on: Date) -> List<Text> {
  career = standing.career
  tally = career.evidence.tally
  rank = levels.find_where(level => level.name == career.level.name) else panic("known")
  var found = List<Text>()
  if career.promotions.any(promotion => promotion.to.price < promotion.from.price) {
    found.push("cheaper level")
  }

  if career.status is :review_due | :under_review | :decision_due
      and levels.get(rank + 1) is some(next)
      and tally.judged() >= next.min_clients
      and tally.returns() * 100 >= next.min_return_percent * tally.judged() {
    found.push("review holds back an easier level")
  }

  running = career.promotions.filter(promotion => on < later(promotion.date, rule.keep_days))
  if running.first() is some(earliest)
      and standing.old_prices.any(entry => entry.price < earliest.from.price) {
    found.push("later promise is lower")
  }

  found
}

// Names what else has happened on the days of this stylist's decisions, and since.
fn around_decisions(career: levels.Career) -> List<Text> {
  var found = List<Text>()
  for decision in career.decisions {
    on = decision.date
    if career.promotions.any(promotion => promotion.date == on) {
      found.push("decided as promoted")
    }

    if career.promotions.any(promotion => promotion.date > on) { found.push("promoted afterward") }
    for review in career.reviews {
      if review.opened == on { found.push("decided as opened") }
      if review.result == :cleared(on) { found.push("decided as cleared") }
      if review.opened > on { found.push("reviewed afterward") }
    }
  }

  found
}

test "the seeded chains reach every outcome and status" {
  var seen = Set<Text>()
  for seed in 0..300 {
    on = day(150 + seed)
    world = random_world(u64(seed))
    history = compare(world, on)
    for row in outcomes(history, on) {
      seen.add(row.outcome)
      if row.first.year_month() < row.month { seen.add("{row.outcome} from an earlier month") }
    }

    for standing in everyone(history, on) {
      seen.add(if standing.career.status is :left(_) { "left" } else { summary(standing).status })
      if standing.career.reviews.last()?.result is some(:left(_)) { seen.add("left under review") }
      if standing.career.promotions.size == 2 { seen.add("two promotions") }
      if standing.career.reviews.size == 2 { seen.add("two reviews") }
      if not standing.old_prices.is_empty() { seen.add("old price") }
      seen.extend(around_decisions(standing.career))
      seen.extend(oddities(standing, levels_on(world, on), world.rules.old_price, on))
    }
  }

  expect seen == Set.of(
    [
      "waiting",
      "kept",
      "won",
      "won_by_handover",
      "won from an earlier month",
      "won_by_handover from an earlier month",
      "excused_by_leave",
      "excused_by_transfer",
      "lost",
      "review due",
      "review",
      "decision",
      "clearing",
      "two reviews",
      "due",
      "clients",
      "returns",
      "top",
      "left",
      "left under review",
      "two promotions",
      "old price",
      "cheaper level",
      "review holds back an easier level",
      "later promise is lower",
      "decided as promoted",
      "decided as opened",
      "decided as cleared",
      "promoted afterward",
      "reviewed afterward",
    ].map(word => Text(word))
  )
}

test "no client is credited twice, anywhere in the chain" (seed: u64, number: DayNumber) {
  world = random_world(seed)
  var credited = Set<Text>()
  for row in outcomes(History.new(world.rules, world.visits), day(number)) {
    if row.outcome == "kept" or row.outcome.starts_with("won") { expect credited.add(row.client) }
  }
}

test "no decision is due before all of a review's days at work, or without falling short" (
  seed: u64,
) {
  world = random_world(seed)
  history = History.new(world.rules, world.visits)
  for number in 0..500 by 3 {
    for at, standing in everyone(history, day(number)) {
      career = standing.career
      if career.status is not :decision_due { continue }

      review = career.open_review() else panic("a decision is due on a review")
      days_at_work = review.opened.through(day(number - 1))
        .count(today => not is_away(world.rules.stylists[at], today))
      expect world.rules.review_days is some(days) and days_at_work >= days

      (returned, judged) = score_of(career.evidence.tally)
      expect judged >= career.level.min_clients
      expect returned * 100 < career.level.min_return_percent * judged
    }
  }
}

test "later visits, leave, transfers and leaving never change a promotion" (
  seed: u64,
  number: DayNumber,
  is_end_unknown: Bool,
) {
  world = random_world(seed)
  on = day(number)
  var known = world.rules
  for edit stylist in known.stylists {
    if not is_gone(stylist, on) { stylist.left = none }
    stylist.leave.retain(leave => leave.from <= on)
    stylist.transfers.retain(transfer => transfer.date <= on)

    // The end of a leave may not have been known yet.
    for edit leave in stylist.leave {
      if is_end_unknown and leave.to is some(last) and last >= on { leave.to = none }
    }
  }

  earlier = everyone(History.new(known, world.visits.filter(visit => visit.date <= on)), on)
  for at, standing in everyone(History.new(world.rules, world.visits), date("9999-12-31")) {
    expect standing.career.promotions.filter(promotion => promotion.date <= on)
      == earlier[at].career.promotions
  }
}

test "a stylist has the same career on the day of a transfer as if they had stayed" (seed: u64) {
  world = random_world(seed)
  history = History.new(world.rules, world.visits)
  for at, stylist in world.rules.stylists {
    for transfer in stylist.transfers {
      var stayed = world.rules
      stayed.stylists[at].transfers.retain(earlier => earlier.date < transfer.date)
      unmoved = everyone(History.new(stayed, world.visits), transfer.date)[at]
      expect everyone(history, transfer.date)[at] == Standing { ..unmoved, branch: transfer.branch }
    }
  }
}

// The chain as it was before anyone had planned a change from `first_day` on.
fn without_changes_from(first_day: Date, world: World) -> History {
  var rules = world.rules
  for edit level in rules.levels { level.changes.retain(change => change.from < first_day) }
  History.new(rules, world.visits)
}

test "a change alters no answer before its first day, and no promotion up to it" (seed: u64) {
  world = random_world(seed)
  history = History.new(world.rules, world.visits)
  for change in world.rules.levels.flat_map(level => level.changes) {
    unchanged = without_changes_from(change.from, world)
    eve = later(change.from, -1)
    expect everyone(history, eve) == everyone(unchanged, eve)

    earlier = everyone(unchanged, change.from)
    for at, standing in everyone(history, date("9999-12-31")) {
      expect standing.career.promotions.filter(promotion => promotion.date <= change.from)
        == earlier[at].career.promotions
    }
  }
}

test "no change after a promotion costs a client more than their promise, or a stranger" (
  seed: u64,
) {
  world = random_world(seed)
  history = History.new(world.rules, world.visits)
  for standing in everyone(history, date("9999-12-31")) {
    for promotion in standing.career.promotions {
      announced =
        without_changes_from(promotion.date, world).standing(standing.name, promotion.date)
      for promise in (announced else panic("known")).old_prices {
        last_day = promise.until else panic("the date is near 2026")
        for on in [
          promotion.date,
          later(promotion.date, time.days_between(promotion.date, last_day) / 2),
          last_day,
        ] {
          quote = history.quote(standing.name, promise.client, on) else panic("known")
          regular = history.quote(standing.name, "stranger", on) else panic("known")
          expect quote.price() <= promise.price and quote.price() <= regular.price()
        }
      }
    }
  }
}

// The chain as it was before anyone had made a decision from `first_day` on.
fn without_decisions_from(first_day: Date, world: World) -> History {
  var rules = world.rules
  for edit stylist in rules.stylists { stylist.decisions.retain(one => one.date < first_day) }
  History.new(rules, world.visits)
}

test "a decision alters no answer before its date, and no promotion up to it" (seed: u64) {
  world = random_world(seed)
  history = History.new(world.rules, world.visits)
  for decision in world.rules.stylists.flat_map(stylist => stylist.decisions) {
    undecided = without_decisions_from(decision.date, world)
    eve = later(decision.date, -1)
    expect everyone(history, eve) == everyone(undecided, eve)
    for name in names {
      expect history.months(name, eve) == undecided.months(name, eve)
    }

    earlier = everyone(undecided, decision.date)
    for at, standing in everyone(history, date("9999-12-31")) {
      expect standing.career.promotions.filter(promotion => promotion.date <= decision.date)
        == earlier[at].career.promotions
    }
  }
}

test "a decision never shortens or raises an old price that was promised by then" (seed: u64) {
  world = random_world(seed)
  history = History.new(world.rules, world.visits)
  for decision in world.rules.stylists.flat_map(stylist => stylist.decisions) {
    for standing in everyone(without_decisions_from(decision.date, world), decision.date) {
      for promise in standing.old_prices {
        last_day = promise.until else panic("the date is near 2026")
        for on in [decision.date, last_day] {
          quote = history.quote(standing.name, promise.client, on) else panic("known")
          expect quote.price() <= promise.price
          if quote is :protected(price, some(until)) and price == promise.price {
            expect until >= last_day
          }
        }
      }
    }
  }
}

test "no client who first came before a decision is evidence from then on" (
  seed: u64,
  number: DayNumber,
) {
  world = random_world(seed)
  on = day(number)
  for at, standing in everyone(History.new(world.rules, world.visits), on) {
    career = standing.career
    for decision in world.rules.stylists[at].decisions.filter(one => one.date <= on) {
      used = [career.evidence]
        + career.promotions.filter(one => one.date > decision.date).map(one => one.evidence)
        + career.reviews.filter(one => one.opened > decision.date).map(one => one.evidence)
      newer = cases(world, on).filter(case => case.first >= decision.date)
      for one in used {
        expect one.months.all(month => month.first_day() >= decision.date)
        expect score_of(one.tally).1 <= newer.size
      }
    }
  }
}

test "a last day alters no answer up to that day, for anyone" (seed: u64, days_before: u8) {
  world = random_world(seed)
  history = History.new(world.rules, world.visits)
  for at, stylist in world.rules.stylists {
    last_day = stylist.left else continue
    var rules = world.rules
    rules.stylists[at].left = none
    stayed = History.new(rules, world.visits)
    for on in [last_day, later(last_day, -Int(days_before))] {
      expect everyone(history, on) == everyone(stayed, on)
      expect history.standings(on) == stayed.standings(on)
      expect history.open_reviews(on) == stayed.open_reviews(on)
      for name in names { expect history.months(name, on) == stayed.months(name, on) }
      compare_quotes(world, history, on)
      compare_quotes(world, stayed, on)
    }
  }
}

test "nobody is promoted or reviewed after their last day, or loses a promise" (seed: u64) {
  world = random_world(seed)
  history = History.new(world.rules, world.visits)
  for at, standing in everyone(history, date("9999-12-31")) {
    last_day = world.rules.stylists[at].left else continue
    career = standing.career
    expect career.promotions.all(promotion => promotion.date <= last_day)
    expect career.reviews.all(review => review.opened <= last_day and review.result is not :open)
    expect career.promises == everyone(history, last_day)[at].career.promises
  }
}

test "asking for anyone who has gone changes no answer" (seed: u64, number: DayNumber) {
  world = random_world(seed)
  var rng = random.new(seed), asking = world.visits
  for edit visit in asking {
    gone = world.rules.stylists.filter(stylist => is_gone(stylist, visit.date))
    if visit.requested is none and rng.choice(gone) is some(leaver) {
      visit.requested = leaver.name
    }
  }

  on = day(number)
  history = History.new(world.rules, world.visits)
  asked = History.new(world.rules, asking)
  expect everyone(asked, on) == everyone(history, on)
  for name in names { expect asked.months(name, on) == history.months(name, on) }
}

test "being new to the chain costs nobody a client that they took over since" (seed: u64) {
  world = random_world(seed)
  var veterans = world.rules
  for edit stylist in veterans.stylists { stylist.since = date("2025-01-01") }

  on = date("9999-12-31")
  shown = outcomes(History.new(world.rules, world.visits), on)
  for row in outcomes(History.new(veterans, world.visits), on) {
    since = called(world.rules, row.stylist).since
    met_too_soon = world.visits.any(
      visit => visit.client == row.client and visit.stylist == row.stylist and visit.date < since
    )
    if row.outcome == "won_by_handover" and not met_too_soon {
      expect shown.has(Row { ..row, month: max(row.first, since).year_month() })
    }
  }
}

test "a rehire under a new name takes away nobody's promotion or promise" (
  seed: u64,
  days_away: u8,
) {
  world = random_world(seed)
  for leaver in world.rules.stylists {
    eve = later(leaver.left else continue, Int(days_away))
    name = "{leaver.name} 2"
    var rehired = copy world
    rehired.rules.stylists.push(Stylist {
      name,
      branch: leaver.branch,
      level: leaver.level,
      since: later(eve, 1),
    })

    for edit visit in rehired.visits {
      if visit.date <= eve { continue }
      if visit.stylist == leaver.name { visit.stylist = name }
      if visit.requested == leaver.name { visit.requested = name }
    }

    earlier = everyone(History.new(world.rules, world.visits), eve)
    history = History.new(rehired.rules, rehired.visits)
    expect everyone(history, eve) == earlier
    for at, standing in everyone(history, date("9999-12-31")) {
      expect standing.career.promotions.filter(one => one.date <= eve)
        == earlier[at].career.promotions
      expect standing.career.promises.filter(one => one.date <= eve) == earlier[at].career.promises
    }
  }
}

test "a client who was won by request before their stylist left is still won after it" (seed: u64) {
  world = random_world(seed)
  on = date("9999-12-31")
  shown = outcomes(History.new(world.rules, world.visits), on)
  for at, leaver in world.rules.stylists {
    last_day = leaver.left else continue
    var stayed = world.rules
    stayed.stylists[at].left = none

    // What had been earned by the last day, which only the leaver could still take back.
    known = world.visits.filter(visit => visit.date <= last_day)
    earned = outcomes(History.new(stayed, known), on)
    for row in earned.filter(row => row.outcome == "won" and row.stylist != leaver.name) {
      is_kept = shown.any(other => other.client == row.client and other.outcome == "kept")
      is_theirs = earned.any(other => other.client == row.client and other.stylist == leaver.name)
      if is_theirs and not is_kept { expect shown.has(row) }
    }
  }
}

test "a quote is the same whether or not it was prepared, on either side of each move" (seed: u64) {
  world = random_world(seed)
  prepared = History.new(world.rules, world.visits)
  unprepared = History.new(world.rules, world.visits, prepare_quotes: false)
  for standing in everyone(prepared, date("9999-12-31")) {
    career = standing.career
    moves = career.promotions.map(one => one.date) + career.decisions.map(one => one.date)
    for on in moves
        + moves.map(move => later(move, -1))
        + [date("0000-01-01"), date("9999-12-31")] {
      compare_quotes(world, prepared, on)
      for visit in world.visits.filter(visit => visit.stylist == standing.name).first_items(10) {
        expect unprepared.quote(standing.name, visit.client, on)
          == prepared.quote(standing.name, visit.client, on)
      }
    }
  }
}
