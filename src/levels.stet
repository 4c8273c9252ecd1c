// Turns a stylist's evidence into promotions and reviews, and applies the chain's decisions.
import time { Date, YearMonth }
import ./chain { Chain, Count, Days, Decision, Level, Price, Stylist }
import ./evidence { Cohorts, Evidence, Period, Roster, Tally, first_month_from, month_of }
import ./returns { NewClient, Outcome }
import ./reviews { Review, ReviewResult }
import ./window

part course, pricing, proofs/levels, proofs/course, proofs/pricing

// A stylist falls short when too few clients return for the level that they hold. What's due comes
// next month, if that's still so on the last day of this one.
pub type Status =
  | review_due            // They fall short, and have no open review.
  | under_review          // They fall short, and have one.
  | decision_due          // They fall short, and its last day has passed.
  | promotion_due         // They meet the next level's requirements, and don't fall short.
  | clearing_due          // They have an open review, but don't fall short.
  | needs_clients(Level)  // Too few clients have been judged for this level, which is their next.
  | needs_returns(Level)  // Enough have been judged, but too few of them came back.
  | top_level
  | left(Date)  // This was their last day, and it has passed.

// `date` is the first day at the new level. Both levels have their terms of the day before.
pub data Promotion { date: Date, from: Level, to: Level, evidence: Evidence }

// A decision that has taken effect. Here too, both levels have their terms of the day before.
pub data AppliedDecision { date: Date, from: Level, to: Level }

// A promotion or a move up on `date` promises longtime clients `price`, which the level that was
// left had the day before.
pub data Promise { date: Date, price: Price }

// The level and the status go by the terms in force on the day that was asked about. Each list is
// oldest first.
pub data Career {
  level: Level,
  since: Date,  // The date of the latest promotion or decision, or else the stylist's `since`.
  promotions: List<Promotion>,
  reviews: List<Review>,
  decisions: List<AppliedDecision>,
  promises: List<Promise>,
  evidence: Evidence,  // Since the latest promotion or decision.
  status: Status,
}

pub fn Career.open_review(self) -> Review? { reviews.still_open(@reviews) }

// For a stylist who hasn't left. `review` is the one that's open, if any.
pub fn status_of(tally: Tally, level: Level, next: Level?, review: Review?, on: Date) -> Status {
  claim (result is :review_due) == (falls_short(tally, level) and review is none)
  claim (result is :under_review | :decision_due)
    == (falls_short(tally, level) and review is not none)
  claim (result is :decision_due)
    == (falls_short(tally, level) and review?.last_day is some(last_day) and last_day < on)
  claim (result is :promotion_due)
    == (not falls_short(tally, level) and next is some(above) and earns(tally, above))
  claim (result is :clearing_due)
    == (review is not none and not falls_short(tally, level) and result is not :promotion_due)
  claim result is not :left(_)
  claim if result is :top_level { next is none }
  claim if result is :needs_clients(goal) { next == goal and tally.judged() < goal.min_clients }
  claim if result is :needs_returns(goal) { next == goal and falls_short(tally, goal) }

  // Nobody faces a review without losing a client, however many are waiting or excused.
  claim if tally.lost == 0 { result is not (:review_due | :under_review | :decision_due) }

  if is_short_of(tally, level) {
    open = review else return :review_due
    return if open.is_overdue(on) { :decision_due } else { :under_review }
  }

  if next is some(goal) and is_enough_for(tally, goal) { return :promotion_due }
  if review is not none { return :clearing_due }

  goal = next else return :top_level
  if has_clients_for(tally, goal) { :needs_returns(goal) } else { :needs_clients(goal) }
}

fn is_short_of(tally: Tally, level: Level) -> Bool {
  claim result == falls_short(tally, level)

  has_clients_for(tally, level) and not has_returns_for(tally, level)
}

fn is_enough_for(tally: Tally, level: Level) -> Bool {
  claim result == earns(tally, level)

  has_clients_for(tally, level) and has_returns_for(tally, level)
}

fn has_clients_for(tally: Tally, level: Level) -> Bool { tally.judged() >= level.min_clients }

fn has_returns_for(tally: Tally, level: Level) -> Bool {
  tally.returns() * 100 >= level.min_return_percent * tally.judged()
}

// Returns the career as it stands on `on`. The records have to have been checked.
internal fn Career.of(cohorts: Cohorts, rules: Chain, on: Date) -> Career {
  spec facts = Facts.of(cohorts.roster(), rules)

  proved require cohorts.stylist.has_sound_decisions()
  claim result.follows_from(facts, on)
  claim if cohorts.stylist.decisions.is_empty() { result.has_only_climbed(facts, on) }
  claim result.evidence.tally.waiting == 0
  claim (result.status is :review_due | :under_review | :decision_due)
    == (cohorts.stylist.left_before(on) is none
      and falls_short(result.evidence.tally, result.level))

  // A stylist who falls short isn't promoted, even to an easier level.
  claim every promotion in result.promotions {
    earns(promotion.evidence.tally, promotion.to)
      and not falls_short(promotion.evidence.tally, promotion.from)
      and promotion.evidence.tally.waiting == 0
  }

  claim every review in result.reviews {
    falls_short(review.evidence.tally, review.level) and review.evidence.tally.waiting == 0
  }

  sources = Sources.new(cohorts, rules, on)
  var progress = Progress.of(sources, on)
  left = cohorts.stylist.left_before(on)
  if left is some(last_day) { reviews.close(edit progress.reviews, :left(last_day)) }

  level = rules.levels[progress.rank].on(on)
  next = rules.levels.get(progress.rank + 1)?.on(on)
  evidence = sources.evidence(progress.evidence_from, on)
  status = if left is some(last_day) {
    Status.left(last_day)
  } else {
    status_of(evidence.tally, level, next, reviews.still_open(progress.reviews), on)
  }

  career = Career {
    level,
    since: progress.last_move,
    promotions: progress.promotions,
    reviews: progress.reviews,
    decisions: progress.decisions,
    promises: progress.promises,
    evidence,
    status,
  }

  proof career_has_grounds(career, facts, on)
  proof career_climbs(career, facts, on)
  career
}

fn rank_of(name: Str, levels: [Level]) -> Size {
  levels.find_where(level => level.name == name) else panic("the records were checked")
}

// What a career is worked out from. No client joins a month or changes their outcome between
// `last_event` and `on`, so `pass_months` may skip those months. It's never before the stylist's
// `since`, because a newcomer's handed-over clients join that month, however early they came.
type Sources { cohorts: read Cohorts, rules: read Chain, last_event: Int, on: ProofOnly<Date> }
  claim @cohorts.stylist.since.day_number() <= @last_event
  claim every client in @cohorts.clients { client.last_event(@on) <= @last_event }

fn Sources.new(cohorts: Cohorts, rules: Chain, on: Date) -> Sources {
  latest =
    cohorts.months.flat_map(cohort => cohort.clients.map(client => client.last_event(on))).max()
  prove every cohort in cohorts.months {
    every client in cohort.clients { latest is some(day) and client.last_event(on) <= day }
  }

  since = cohorts.stylist.since.day_number()
  last_event = max(latest else since, since)
  Sources { cohorts, rules, last_event, on: proof_only(on) }
}

fn Sources.evidence(self, from: Date, on: Date) -> Evidence {
  Evidence.of(@cohorts, from, @rules.evidence_months, on)
}

// A career so far. A month that begins before `evidence_from` isn't evidence. After a move, that's
// the same day as `last_move`. At the start it's earlier, on the first of the month, because the
// month of the stylist's `since` is evidence even if they had only part of it.
type Progress {
  rank: Size,       // The level's place in the chain's list.
  last_move: Date,  // The latest promotion or decision, or else the stylist's `since`.
  evidence_from: Date,
  promotions: List<Promotion> = [],
  reviews: List<Review> = [],
  decisions: List<AppliedDecision> = [],
  promises: List<Promise> = [],
  steps: List<Step> = [],
}

// A promotion or a decision put the stylist at `rank` from `date`.
data Step { date: Date, rank: Size }

// Follows a stylist from their `since` to `on`, or to their last day if that's sooner.
fn Progress.of(sources: Sources, on: Date) -> Progress {
  spec facts = sources.facts()

  proved require facts.stylist.has_sound_decisions() and on <= sources.on
  claim result.shows(facts.course(facts.stylist.stays_until(on)), facts)

  stylist = sources.cohorts.stylist
  var progress = Progress {
    rank: rank_of(stylist.level, sources.rules.levels),
    last_move: stylist.since,
    evidence_from: stylist.since.year_month().first_day(),
  }

  until = stylist.left_before(on) else on
  decisions = stylist.decisions_so_far(until)
  for at, decision in decisions {
    invariant progress.last_move == (decisions.get(at - 1)?.date else stylist.since)
    invariant progress.shows(facts.course(progress.last_move), facts)

    proof one_day(facts, decision.date)
    progress.pass_months(sources, decision.date)
    progress.decide(sources, decision)
  }

  spec last_decided = progress.last_move
  progress.pass_months(sources, until)
  prove progress.shows(facts.course(until), facts) by {
    if last_decided < until { one_day(facts, until) }
  }

  progress
}

// Ends each month, from that of the last move, whose last day is before `until`.
fn Progress.pass_months(edit self, sources: Sources, until: Date) {
  spec facts = sources.facts()

  proved require sources.cohorts.stylist.since <= @last_move and until <= sources.on
  proved require facts.is_undecided(@last_move, until) and @shows(facts.course(@last_move), facts)
  claim if old @last_move < until { @shows(facts.morning(until), facts) } else { self == old self }

  spec start = @last_move
  proof rest_of_month(facts, start, until)
  var month = @last_move.year_month()
  while month.last_day() < until {
    invariant start <= month.last_day()
    invariant if start < until {
      @shows(facts.course_until(month.last_day(), until), facts)
    } else {
      self == old self
    }

    next_month = month.plus_months(1) else panic("`until` is in a later month")
    proof months_adjoin(month, next_month)
    proof next_day(facts, month.last_day(), next_month.first_day(), until)
    @end_month(sources, month.last_day(), next_month.first_day())
    if month.first_day().day_number() <= sources.last_event {
      proof rest_of_month(facts, next_month.first_day(), until)
      month = next_month
    } else {
      // With nothing left to happen to a client, months are decided alike until a level changes.
      change = next_change(sources.rules.levels[@rank..], month.last_day(), until)
      proof quiet_until(facts, next_month.first_day(), change, until, sources.on)
      month = change.year_month()
    }
  }
}

// Goes by what was known on a month's last day, `eve`, and by that day's terms. What it decides
// takes effect the next day, `date`.
fn Progress.end_month(edit self, sources: Sources, eve: Date, date: Date) {
  spec facts = sources.facts()

  proved require date.day == 1 and eve == eve_of(date) and @shows(facts.course(eve), facts)
  claim @shows(facts.morning(date), facts)

  level = sources.rules.levels[@rank].on(eve)
  evidence = sources.evidence(@evidence_from, eve)
  proof verdicts_follow_evidence(facts, @rank, first_month_from(@evidence_from), eve, evidence)
  if is_short_of(evidence.tally, level) {
    if reviews.still_open(@reviews) is none {
      last_day = reviews.deadline(eve, sources.rules.review_days, sources.cohorts.stylist.leave)
      @reviews.push(Review { opened: date, level, evidence, last_day, result: :open })
    }

    return
  }

  spec before = self
  reviews.close(edit @reviews, :cleared(date))
  proof closes_alike(before, self, facts.course(eve), facts, :cleared(date))
  spec cleared = self
  spec course = facts.course(eve)
  proof stays_unless_enough(facts, course, date)
  next = sources.rules.levels.get(@rank + 1)?.on(eve) else return
  if is_enough_for(evidence.tally, next) {
    @promotions.push(Promotion { date, from: level, to: next, evidence })
    @move_to(@rank + 1, date, old_price: level.price)
    proof promotes_alike(cleared, self, course, facts, @promotions[@promotions.size - 1])
  }
}

fn Progress.decide(edit self, sources: Sources, decision: Decision) {
  spec facts = sources.facts()

  proved require sources.cohorts.stylist.decision_on(decision.date) == decision
  proved require @shows(facts.morning(decision.date), facts)
  claim @shows(facts.after_decision(facts.morning(decision.date), decision.date), facts)
  claim @last_move == decision.date

  levels = sources.rules.levels[..]
  date = decision.date
  eve = date.plus_days(-1) else panic("a decision comes after the stylist's `since`")
  rank = rank_of(decision.level, levels)
  spec before = self
  reviews.close(edit @reviews, :decided(date))
  proof closes_alike(before, self, facts.morning(date), facts, :decided(date))
  from = levels[@rank].on(eve)
  @decisions.push(AppliedDecision { date, from, to: levels[rank].on(eve) })
  @move_to(rank, date, old_price: from.price)
}

fn Progress.move_to(edit self, rank: Size, date: Date, old_price: Price) {
  if rank > @rank { @promises.push(Promise { date, price: old_price }) }
  @steps.push(Step { date, rank })
  @rank = rank
  @last_move = date
  @evidence_from = date
}

// Returns the first day of the next change to any of these levels, or `limit` if that's sooner.
fn next_change(ladder: [Level], after: Date, limit: Date) -> Date {
  claim result <= limit and (after < result or result == limit)
  claim every level in ladder {
    every change in level.changes { change.from <= after or result <= change.from }
  }

  var next = limit
  for level in ladder {
    for change in level.changes {
      if after < change.from < next { next = change.from }
    }
  }

  next
}
