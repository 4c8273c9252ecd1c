// Compares History with a slow, plain reading of the rules, on the worlds that worlds.tests draws.
// The model steps through the calendar a day at a time, and calls none of the library's functions.
import time { Date }
import ./answers { Row, compare_quotes, everyone, in_order, outcomes, score_of }
import ./chain { Chain, Level, OldPriceRule, Price, Stylist, Visit }
import ./history { History, Standing }
import ./levels { AppliedDecision }
import ./prices { OldPrice }
import ./reviews { ReviewResult }
import ./worlds { DayNumber, World, day, later, random_world }

// Makes each change in turn, up to `on`.
fn levels_on(world: World, on: Date) -> List<Level> {
  var levels = world.rules.levels
  for edit level in levels {
    for change in replace(edit level.changes, []).sorted_by(change => change.from) {
      if change.from > on { break }
      if change.price is some(price) { level.price = price }
      if change.min_clients is some(count) { level.min_clients = count }
      if change.min_return_percent is some(percent) { level.min_return_percent = percent }
    }
  }

  levels
}

pub fn is_away(stylist: Stylist, on: Date) -> Bool {
  stylist.leave.any(leave => leave.from <= on <= (leave.to else on))
}

pub fn is_gone(stylist: Stylist, on: Date) -> Bool { on > (stylist.left else on) }

fn base(stylist: Stylist, on: Date) -> Text {
  var branch = stylist.branch
  for transfer in stylist.transfers.sorted_by(transfer => transfer.date) {
    if transfer.date <= on { branch = transfer.branch }
  }

  branch
}

// One new client, as known on some day.
pub data Case {
  client: Text,
  first: Date,
  own: Text,
  outcome: Text,
  earner: Text? = none,
  win: Text = "won",
  handed_over: Date? = none,
}

// The day by which a client is put in one of this stylist's months, if they can be in any.
fn joined(case: Case, stylist: Stylist) -> Date? {
  if case.first >= stylist.since { return case.first }
  if case.earner == stylist.name and (try case.handed_over) >= stylist.since {
    return stylist.since
  }

  none
}

pub fn called(rules: Chain, name: Str) -> Stylist {
  rules.stylists.first_where(stylist => stylist.name == name) else panic("known")
}

// Who the client asked for, unless they had gone.
fn request(rules: Chain, visit: Visit) -> Text? {
  name = try visit.requested
  if is_gone(called(rules, name), visit.date) { none } else { name }
}

fn judge(rules: Chain, visits: [Visit], on: Date) -> Case {
  first = visits[0]
  own = called(rules, first.stylist)
  case = Case { client: first.client, first: first.date, own: own.name, outcome: "waiting" }

  // Each service of the first day has its own window, and the client waits while any is open.
  first_day = visits.filter(visit => visit.date == first.date)
  var last = first.date, days_used = 0
  while first_day.any(visit => days_used < rules.return_windows[visit.service]) {
    last = later(last, 1)
    if last >= on { return case }
    if not is_away(own, last) { days_used += 1 }
  }

  returns = visits.filter(visit => first.date < visit.date <= last)
  if returns.any(visit => (request(rules, visit) else visit.stylist) == own.name) {
    return Case { ..case, outcome: "kept", earner: own.name }
  }

  outcome = if visits.any(visit => visit.stylist != own.name and is_away(own, visit.date)) {
    "excused_by_leave"
  } else if returns.any(
    visit => base(own, first.date) == visit.branch and base(own, visit.date) != visit.branch
  ) {
    "excused_by_transfer"
  } else {
    "lost"
  }

  asked_for: Text? = returns.filter_map(visit => request(rules, visit)).first()
  is_spoken_for =
    returns.any(visit => request(rules, visit) is not none and not is_gone(own, visit.date))
  for visit in returns {
    if is_gone(own, visit.date) and visit.stylist != own.name {
      if is_spoken_for and asked_for != visit.stylist { break }

      win = if asked_for == visit.stylist { "won" } else { "won_by_handover" }
      return Case { ..case, outcome, earner: visit.stylist, win, handed_over: visit.date }
    }
  }

  Case { ..case, outcome, earner: asked_for }
}

pub fn cases(world: World, on: Date) -> List<Case> {
  known = world.visits.filter(visit => visit.date <= on).sorted_by(visit => visit.date)
  known.group_by(visit => visit.client).map((_, visits) => judge(world.rules, visits, on))
}

// Returns how many clients came back and how many were judged.
fn score(world: World, stylist: Stylist, since: Date, on: Date) -> (Int, Int) {
  name = stylist.name
  counted = cases(world, on).filter(case => joined(case, stylist) is some(when) and when >= since)
  var returned = 0, judged = 0, months = 0
  for month in reverse since.year_month().through(on.year_month()) {
    group = counted.filter(case => joined(case, stylist)?.year_month() == month)
    if month == on.year_month() or months == world.rules.evidence_months { continue }
    if since != stylist.since and month.first_day() < since { continue }
    if group.any(case => case.own == name and case.outcome == "waiting") { continue }

    earned = group.count(case => case.earner == name)
    lost = group.count(case => case.own == name and case.outcome == "lost")
    returned += earned
    judged += earned + lost
    if earned + lost > 0 { months += 1 }
  }

  (returned, judged)
}

fn status(levels: [Level], rank: Int, tally: (Int, Int)) -> Text {
  (returned, judged) = tally
  if judged >= levels[rank].min_clients
      and returned * 100 / judged < levels[rank].min_return_percent {
    return "short"
  }

  next = levels.get(rank + 1) else return "top"
  if judged < next.min_clients { return "clients" }
  if returned * 100 / judged < next.min_return_percent { "returns" } else { "due" }
}

// The same, for a stylist who may have an open review.
fn status_with(review: Hearing?, otherwise: Str, on: Date) -> Text {
  open = review else return if otherwise == "short" { "review due" } else { otherwise }
  if otherwise == "short" {
    return if on <= (open.last_day else on) { "review" } else { "decision" }
  }

  if otherwise == "due" { "due" } else { "clearing" }
}

data Hearing {
  opened: Date,
  level: Level,
  score: (Int, Int),
  last_day: Date?,
  result: ReviewResult = :open,
}

fn last_day_of_review(rules: Chain, stylist: Stylist, opened: Date) -> Date? {
  var today = opened, days_left: Int = try rules.review_days
  while not stylist.leave.any(leave => leave.from <= today and leave.to is none) {
    if not is_away(stylist, today) { days_left -= 1 }
    if days_left == 0 { return today }
    today = later(today, 1)
  }

  none
}

data Summary {
  branch: Text,
  level: Level,
  status: Text,
  score: (Int, Int),
  since: Date,
  promoted: List<Date>,
  reviews: List<Hearing>,
  decisions: List<AppliedDecision>,
  old_prices: List<OldPrice>,
}

// Each client gets their lowest promise, and of two at one price, the longer. A promise that's no
// lower than what a stranger pays isn't an old price. `promises` are oldest first.
fn best_promises(promises: [OldPrice], regular: Price) -> List<OldPrice> {
  var best = Map<Text, OldPrice>()
  for promise in promises {
    if promise.price < regular and promise.price <= (best.get(promise.client)?.price else regular) {
      best[promise.client] = promise
    }
  }

  best.values().sorted_by(promise => promise.client)
}

// What a move up on `today` promises each longtime client, if that still runs on `on`.
fn promises_made(world: World, name: Str, today: Date, price: Price, on: Date) -> List<OldPrice> {
  rule = world.rules.old_price
  until = later(today, rule.keep_days - 1)
  before = world.visits.filter(visit => visit.stylist == name and visit.date < today)
  var promises = List<OldPrice>()
  for client, visits in before.group_by(visit => visit.client) {
    is_longtime = Set.of(visits.map(visit => visit.date)).size >= rule.min_visits
      and visits.any(visit => later(visit.date, rule.min_days) <= today)
    if is_longtime and on <= until { promises.push(OldPrice { client, price, until }) }
  }

  promises
}

fn expected_summary(world: World, stylist: Stylist, on: Date) -> Summary {
  levels = levels_on(world, on)
  var rank = levels.find_where(level => level.name == stylist.level) else panic("known")
  var since = stylist.since, promoted = List<Date>(), promises = List<OldPrice>()
  var closed = List<Hearing>(), open: Hearing? = none, decisions = List<AppliedDecision>()
  var gone: Text? = none
  for today in later(stylist.since, 1).through(on) {
    if is_gone(stylist, today) {
      last_day = later(today, -1)
      if open.take() is some(review) { closed.push(Hearing { ..review, result: :left(last_day) }) }
      gone = "left {last_day}"
      break
    }

    decision = stylist.decisions.first_where(one => one.date == today)
    if today.day != 1 and decision is none { continue }

    yesterday = later(today, -1)
    earlier_levels = levels_on(world, yesterday)
    if today.day == 1 {
      earlier_score = score(world, stylist, since, yesterday)
      verdict = status(earlier_levels, rank, earlier_score)
      if verdict == "short" {
        open = open else Hearing {
          opened: today,
          level: earlier_levels[rank],
          score: earlier_score,
          last_day: last_day_of_review(world.rules, stylist, today),
        }
      } else if open.take() is some(review) {
        closed.push(Hearing { ..review, result: :cleared(today) })
      }

      if verdict == "due" {
        promises += promises_made(world, stylist.name, today, earlier_levels[rank].price, on)
        rank += 1
        since = today
        promoted.push(today)
      }
    }

    if decision is some(made) {
      if open.take() is some(review) { closed.push(Hearing { ..review, result: :decided(today) }) }

      from = earlier_levels[rank]
      if levels[rank + 1..].any(level => level.name == made.level) {
        promises += promises_made(world, stylist.name, today, from.price, on)
      }

      rank = levels.find_where(level => level.name == made.level) else panic("known")
      since = today
      decisions.push(AppliedDecision { date: today, from, to: earlier_levels[rank] })
    }
  }

  tally = score(world, stylist, since, on)
  Summary {
    branch: base(stylist, on),
    level: levels[rank],
    status: gone else status_with(open, status(levels, rank, tally), on),
    score: tally,
    since,
    promoted,
    reviews: if open is some(review) { closed + [review] } else { closed },
    decisions,
    old_prices: best_promises(promises, levels[rank].price),
  }
}

fn summary(standing: Standing) -> Summary {
  career = standing.career
  Summary {
    branch: standing.branch,
    level: career.level,
    status: match career.status {
      :review_due => "review due"
      :under_review => "review"
      :decision_due => "decision"
      :clearing_due => "clearing"
      :promotion_due => "due"
      :needs_clients(_) => "clients"
      :needs_returns(_) => "returns"
      :top_level => "top"
      :left(last_day) => "left {last_day}"
    },
    score: score_of(career.evidence.tally),
    since: career.since,
    promoted: career.promotions.map(promotion => promotion.date),
    reviews: career.reviews.map(review => Hearing {
      opened: review.opened,
      level: review.level,
      score: score_of(review.evidence.tally),
      last_day: review.last_day,
      result: review.result,
    }),
    decisions: career.decisions,
    old_prices: standing.old_prices,
  }
}

fn expected_outcomes(world: World, on: Date) -> List<Row> {
  var all = List<Row>()
  for case in cases(world, on) {
    for stylist in world.rules.stylists {
      if case.own != stylist.name and case.earner != stylist.name { continue }
      month = joined(case, stylist)?.year_month() else continue
      outcome = if case.own == stylist.name { case.outcome } else { case.win }
      all.push(Row {
        client: case.client,
        stylist: stylist.name,
        outcome,
        first: case.first,
        month,
      })
    }
  }

  in_order(all)
}

// Goes through the last days in order, and through the chain for each.
fn expected_open_reviews(standings: [Standing]) -> List<Standing> {
  open = standings.filter(one => one.career.reviews.any(review => review.result is :open))
  last_days = Set.of(open.filter_map(one => one.career.reviews.last()?.last_day)).keys().sorted()
  last_days.flat_map(date => open.filter(one => one.career.reviews.last()?.last_day == date))
    + open.filter(one => one.career.reviews.last()?.last_day is none)
}

fn compare(world: World, on: Date) -> History {
  history = History.new(world.rules, world.visits)
  expect outcomes(history, on) == expected_outcomes(world, on)
  all = everyone(history, on)
  expect all.map(standing => summary(standing))
    == world.rules.stylists.map(stylist => expected_summary(world, stylist, on))

  gone = world.rules.stylists.filter(stylist => is_gone(stylist, on))
  expect history.standings(on) == all.filter(one => not gone.any(leaver => leaver.name == one.name))
  expect history.open_reviews(on) == expected_open_reviews(all)
  history
}

test "History agrees with the model" (seed: u64, number: DayNumber) {
  world = random_world(seed)
  on = day(number)
  compare_quotes(world, compare(world, on), on)
}

// Names what an uneven ladder of levels has done to this stylist.
fn oddities(standing: Standing, levels: [Level], rule: OldPriceRule, on: Date) -> List<Text> {
  career = standing.career
  tally = career.evidence.tally
  rank = levels.find_where(level => level.name == career.level.name) else panic("known")
  var found = List<Text>()
  if career.promotions.any(promotion => promotion.to.price < promotion.from.price) {
    found.push("cheaper level")
  }

  if career.status is :review_due | :under_review | :decision_due
      and levels.get(rank + 1) is some(next)
      and tally.judged() >= next.min_clients
      and tally.returns() * 100 >= next.min_return_percent * tally.judged() {
    found.push("review holds back an easier level")
  }

  running = career.promotions.filter(promotion => on < later(promotion.date, rule.keep_days))
  if running.first() is some(earliest)
      and standing.old_prices.any(entry => entry.price < earliest.from.price) {
    found.push("later promise is lower")
  }

  found
}

// Names what else has happened on the days of this stylist's decisions, and since.
fn around_decisions(career: levels.Career) -> List<Text> {
  var found = List<Text>()
  for decision in career.decisions {
    on = decision.date
    if career.promotions.any(promotion => promotion.date == on) {
      found.push("decided as promoted")
    }

    if career.promotions.any(promotion => promotion.date > on) { found.push("promoted afterward") }
    for review in career.reviews {
      if review.opened == on { found.push("decided as opened") }
      if review.result == :cleared(on) { found.push("decided as cleared") }
      if review.opened > on { found.push("reviewed afterward") }
    }
  }

  found
}

test "the seeded chains reach every outcome and status" {
  var seen = Set<Text>()
  for seed in 0..300 {
    on = day(150 + seed)
    world = random_world(u64(seed))
    history = compare(world, on)
    for row in outcomes(history, on) {
      seen.add(row.outcome)
      if row.first.year_month() < row.month { seen.add("{row.outcome} from an earlier month") }
    }

    for standing in everyone(history, on) {
      seen.add(if standing.career.status is :left(_) { "left" } else { summary(standing).status })
      if standing.career.reviews.last()?.result is some(:left(_)) { seen.add("left under review") }
      if standing.career.promotions.size == 2 { seen.add("two promotions") }
      if standing.career.reviews.size == 2 { seen.add("two reviews") }
      if not standing.old_prices.is_empty() { seen.add("old price") }
      seen.extend(around_decisions(standing.career))
      seen.extend(oddities(standing, levels_on(world, on), world.rules.old_price, on))
    }
  }

  expect seen == Set.of(
    [
      "waiting",
      "kept",
      "won",
      "won_by_handover",
      "won from an earlier month",
      "won_by_handover from an earlier month",
      "excused_by_leave",
      "excused_by_transfer",
      "lost",
      "review due",
      "review",
      "decision",
      "clearing",
      "two reviews",
      "due",
      "clients",
      "returns",
      "top",
      "left",
      "left under review",
      "two promotions",
      "old price",
      "cheaper level",
      "review holds back an easier level",
      "later promise is lower",
      "decided as promoted",
      "decided as opened",
      "decided as cleared",
      "promoted afterward",
      "reviewed afterward",
    ].map(word => Text(word))
  )
}
