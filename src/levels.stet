// Turns a stylist's evidence into promotions and reviews, and applies the chain's decisions.
import time { Date, YearMonth }
import ./chain { Chain, Count, Decision, Level, Price, Stylist }
import ./evidence { Cohorts, Evidence, Tally, month_number, month_of }
import ./returns { NewClient }
import ./reviews { Review }

part proofs/levels

// A stylist falls short when too few clients return for the level that they hold. What's due comes
// next month, if that's still so on the last day of this one.
pub type Status =
  | review_due            // They fall short, and have no open review.
  | under_review          // They fall short, and have one.
  | decision_due          // They fall short, and its last day has passed.
  | promotion_due         // They meet the next level's requirements, and don't fall short.
  | clearing_due          // They have an open review, but don't fall short.
  | needs_clients(Level)  // Too few clients have been judged for this level, which is their next.
  | needs_returns(Level)  // Enough have been judged, but too few of them came back.
  | top_level

// `date` is the first day at the new level. Both levels have their terms of the day before.
pub data Promotion { date: Date, from: Level, to: Level, evidence: Evidence }

// A decision that has taken effect. Here too, both levels have their terms of the day before.
pub data AppliedDecision { date: Date, from: Level, to: Level }

// A promotion or a move up on `date` promises longtime clients `price`, which the level that was
// left had the day before.
pub data Promise { date: Date, price: Price }

// The level and the status go by the terms in force on the day that was asked about. Each list is
// oldest first.
pub data Career {
  level: Level,
  since: Date,
  promotions: List<Promotion>,
  reviews: List<Review>,
  decisions: List<AppliedDecision>,
  promises: List<Promise>,
  evidence: Evidence,  // Since the latest promotion or decision.
  status: Status,
}

pub fn Career.open_review(self) -> Review? { reviews.still_open(@reviews) }

// `review` is the one that's open, if any.
pub fn status_of(tally: Tally, level: Level, next: Level?, review: Review?, on: Date) -> Status {
  claim (result is :review_due) == (falls_short(tally, level) and review is none)
  claim (result is :under_review | :decision_due)
    == (falls_short(tally, level) and review is not none)
  claim (result is :decision_due)
    == (falls_short(tally, level) and review?.last_day is some(last_day) and last_day < on)
  claim (result is :promotion_due)
    == (not falls_short(tally, level) and next is some(above) and earns(tally, above))
  claim (result is :clearing_due)
    == (review is not none and not falls_short(tally, level) and result is not :promotion_due)
  claim if result is :top_level { next is none }
  claim if result is :needs_clients(goal) { next == goal and tally.judged() < goal.min_clients }
  claim if result is :needs_returns(goal) { next == goal and falls_short(tally, goal) }

  // Nobody faces a review without losing a client, however many are waiting or excused.
  claim if tally.lost == 0 { result is not (:review_due | :under_review | :decision_due) }

  if is_short_of(tally, level) {
    open = review else return :review_due
    return if open.is_overdue(on) { :decision_due } else { :under_review }
  }

  if next is some(goal) and is_enough_for(tally, goal) { return :promotion_due }
  if review is not none { return :clearing_due }

  goal = next else return :top_level
  if has_clients_for(tally, goal) { :needs_returns(goal) } else { :needs_clients(goal) }
}

fn is_short_of(tally: Tally, level: Level) -> Bool {
  has_clients_for(tally, level) and not has_returns_for(tally, level)
}

fn is_enough_for(tally: Tally, level: Level) -> Bool {
  has_clients_for(tally, level) and has_returns_for(tally, level)
}

fn has_clients_for(tally: Tally, level: Level) -> Bool { tally.judged() >= level.min_clients }

fn has_returns_for(tally: Tally, level: Level) -> Bool {
  tally.returns() * 100 >= level.min_return_percent * tally.judged()
}

// Follows a stylist from their `since` to `on`. The names have to have been checked.
internal fn Career.of(stylist: Stylist, cohorts: Cohorts, rules: Chain, on: Date) -> Career {
  spec ladder = rules.levels[rank_of(stylist.level, rules.levels)..]

  claim result.promotions.size < ladder.size
    and result.level == ladder[result.promotions.size].on(on)
  claim every step, promotion in result.promotions {
    eve = month_end(month_of(promotion.date) - 1)
    promotion.from == ladder[step].on(eve)
      and promotion.to == ladder[step + 1].on(eve)
      and earns(promotion.evidence.tally, promotion.to)
  }

  claim every promotion in result.promotions { promotion.evidence.tally.waiting == 0 }
  claim result.evidence.tally.waiting == 0
  claim (result.status is :review_due | :under_review | :decision_due)
    == falls_short(result.evidence.tally, result.level)
  claim result.follows_from(
    Facts {
      name: stylist.name,
      since: stylist.since,
      ladder,
      evidence_months: rules.evidence_months,
      clients: cohorts.clients,
    },
    on,
  )

  // A stylist who falls short isn't promoted, even to an easier level.
  claim every promotion in result.promotions {
    not falls_short(promotion.evidence.tally, promotion.from)
  }

  sources = Sources.new(stylist, cohorts, rules, on)
  var progress = Progress {
    rank: rank_of(stylist.level, rules.levels),
    since: stylist.since,
    evidence_from: stylist.since.year_month().first_day(),
  }

  past = stylist.decisions.filter(decision => decision.date <= on)
  for decision in past.sorted_by(decision => decision.date) {
    progress.pass_months(sources, decision.date)
    progress.decide(decision, rules.levels)
  }

  progress.pass_months(sources, on)

  level = rules.levels[progress.rank].on(on)
  next = rules.levels.get(progress.rank + 1)?.on(on)
  evidence = sources.evidence(progress.evidence_from, on)
  status = status_of(evidence.tally, level, next, reviews.still_open(progress.reviews), on)
  Career {
    level,
    since: progress.since,
    promotions: progress.promotions,
    reviews: progress.reviews,
    decisions: progress.decisions,
    promises: progress.promises,
    evidence,
    status,
  }
}

fn rank_of(name: Str, levels: [Level]) -> Size {
  levels.find_where(level => level.name == name) else panic("the names were checked")
}

// What a career is worked out from. No client's outcome changes from `last_event` up to the day
// that was asked about.
type Sources { stylist: read Stylist, cohorts: read Cohorts, rules: read Chain, last_event: Int? }

fn Sources.new(stylist: Stylist, cohorts: Cohorts, rules: Chain, on: Date) -> Sources {
  last_event =
    cohorts.months.flat_map(cohort => cohort.clients.map(client => client.last_event(on))).max()
  prove every cohort in cohorts.months {
    every client in cohort.clients { last_event is some(day) and client.last_event(on) <= day }
  }

  proof cohorts.has_every_client()
  Sources { stylist, cohorts, rules, last_event }
}

fn Sources.evidence(self, from: Date, on: Date) -> Evidence {
  Evidence.of(@cohorts, @stylist.name, from, @rules.evidence_months, on)
}

// A career so far.
type Progress {
  rank: Size,  // The level's place in the chain's list.
  since: Date,
  evidence_from: Date,  // A month that begins before this isn't evidence.
  promotions: List<Promotion> = [],
  reviews: List<Review> = [],
  decisions: List<AppliedDecision> = [],
  promises: List<Promise> = [],
}

// Ends each month, from the one that `since` is in, whose last day is before `until`.
fn Progress.pass_months(edit self, sources: Sources, until: Date) {
  var month = @since.year_month()
  while month.last_day() < until {
    next_month = month.plus_months(1) else panic("`until` is in a later month")
    @end_month(sources, month.last_day(), next_month.first_day())
    if sources.last_event is some(day) and month.first_day().day_number() <= day {
      month = next_month
    } else {
      // With nothing left to happen to a client, months are decided alike until a level changes.
      month = next_change(sources.rules.levels[@rank..], month.last_day(), until).year_month()
    }
  }
}

// Goes by what was known on a month's last day, `eve`, and by that day's terms. What it decides
// takes effect the next day, `date`.
fn Progress.end_month(edit self, sources: Sources, eve: Date, date: Date) {
  level = sources.rules.levels[@rank].on(eve)
  evidence = sources.evidence(@evidence_from, eve)
  if is_short_of(evidence.tally, level) {
    if reviews.still_open(@reviews) is none {
      last_day = reviews.deadline(eve, sources.rules.review_days, sources.stylist.leave)
      @reviews.push(Review { opened: date, level, evidence, last_day, result: :open })
    }

    return
  }

  reviews.close(edit @reviews, :cleared(date))
  next = sources.rules.levels.get(@rank + 1)?.on(eve) else return
  if is_enough_for(evidence.tally, next) {
    @promotions.push(Promotion { date, from: level, to: next, evidence })
    @move_to(@rank + 1, date, old_price: level.price)
  }
}

fn Progress.decide(edit self, decision: Decision, levels: [Level]) {
  date = decision.date
  eve = date.plus_days(-1) else panic("a decision comes after `since`")
  rank = rank_of(decision.level, levels)
  reviews.close(edit @reviews, :decided(date))
  from = levels[@rank].on(eve)
  @decisions.push(AppliedDecision { date, from, to: levels[rank].on(eve) })
  @move_to(rank, date, old_price: from.price)
}

fn Progress.move_to(edit self, rank: Size, date: Date, old_price: Price) {
  if rank > @rank { @promises.push(Promise { date, price: old_price }) }
  @rank = rank
  @since = date
  @evidence_from = date
}

// Returns the first day of the next change to any of these levels, or `limit` if that's sooner.
fn next_change(ladder: [Level], after: Date, limit: Date) -> Date {
  claim result <= limit and (after < result or result == limit)
  claim every level in ladder {
    every change in level.changes { change.from <= after or result <= change.from }
  }

  var next = limit
  for level in ladder {
    for change in level.changes {
      if after < change.from < next { next = change.from }
    }
  }

  next
}

// All that a career depends on.
pub spec data Facts {
  name: Text,
  since: Date,
  ladder: List<Level>,
  evidence_months: Count,
  clients: List<Frozen<NewClient>>,
}

// The level that's `rank` steps up the ladder, with its terms on `day`.
pub spec fn Facts.level_on(self, rank: Int, day: Date) -> Level? { (try @ladder.get(rank)).on(day) }

// Whether the stylist has had every promotion that was due by `on`, and no other, and is judged on
// their own clients since the last.
internal spec fn Career.follows_from(self, facts: Facts, on: Date) -> Bool {
  opaque

  rank = @promotions.size
  rank < facts.ladder.size
    and facts.were_earned(@promotions, on)
    and (rank + 1 == facts.ladder.size or facts.is_never_due(rank, month_of(@since), month_of(on)))
    and facts.level_on(rank, on) == @level
    and @since == facts.start_of(@promotions, rank)
    and @evidence.is_drawn_from(
      facts.clients,
      facts.name,
      month_of(@since),
      facts.evidence_months,
      on,
    )
    and @status
      == status_of(@evidence.tally, @level, facts.level_on(rank + 1, on), @open_review(), on)
}

pub spec fn Facts.were_earned(self, promotions: [Promotion], on: Date) -> Bool {
  every rank, promotion in promotions {
    promotion.date <= on and @was_earned(promotion, rank, month_of(@start_of(promotions, rank)))
  }
}

// The first day at the level that's `rank` steps up the ladder.
pub spec fn Facts.start_of(self, promotions: [Promotion], rank: Int) -> Date {
  promotions.get(rank - 1)?.date else @since
}

// Whether this came the day after the first month, from `first` on, at whose end it was due.
pub spec fn Facts.was_earned(self, promotion: Promotion, rank: Int, first: Int) -> Bool {
  opaque

  month = month_of(promotion.date) - 1
  promotion.date.day == 1
    and first <= month
    and @level_on(rank, month_end(month)) == promotion.from
    and @level_on(rank + 1, month_end(month)) == promotion.to
    and @is_due(rank, first, month)
    and @is_never_due(rank, first, month)
    and promotion.evidence.is_drawn_from(@clients, @name, first, @evidence_months, month_end(month))
}

pub spec fn Facts.is_never_due(self, rank: Int, first: Int, until: Int) -> Bool {
  every month in first..until { not @is_due(rank, first, month) }
}

// Whether, on the last day of `month`, the clients who came from `first` on earn the next level and
// put the present one under no review.
pub spec fn Facts.is_due(self, rank: Int, first: Int, month: Int) -> Bool {
  opaque

  on = month_end(month)
  level = @level_on(rank, on) else return false
  next = @level_on(rank + 1, on) else return false
  months = evidence.evidence_months(@clients, @name, first, @evidence_months, on)
  returned = evidence.total_with(:kept, @clients, months, @name, on)
    + evidence.total_with(:won, @clients, months, @name, on)
  judged = returned + evidence.total_with(:lost, @clients, months, @name, on)
  meets(returned, judged, next) and (judged < level.min_clients or meets(returned, judged, level))
}

pub spec fn month_end(month: Int) -> Date {
  opaque

  claim if 1 <= month <= 120_000 { month_of(result) == month }

  index = max(min(month, 120_000), 1) - 1  // The calendar has 120,000 months.
  YearMonth { year: index / 12, month: index % 12 + 1 }.last_day()
}

spec fn meets(returned: Int, judged: Int, level: Level) -> Bool {
  judged >= level.min_clients and 100 * returned >= level.min_return_percent * judged
}

spec fn earns(tally: Tally, level: Level) -> Bool {
  meets(tally.kept + tally.won, tally.kept + tally.won + tally.lost, level)
}

spec fn falls_short(tally: Tally, level: Level) -> Bool {
  tally.kept + tally.won + tally.lost >= level.min_clients and not earns(tally, level)
}
