// Turns a stylist's evidence into promotions and reviews.
import time { Date, YearMonth }
import ./chain { Count, Days, Level, Stylist }
import ./evidence { Cohorts, Evidence, Tally, month_number, month_of }
import ./returns { NewClient }
import ./reviews { Review }

part proofs/levels

// A stylist falls short when too few clients return for the level that they hold. What's due comes
// next month, if that's still so on the last day of this one.
pub type Status =
  | review_due            // They fall short, and have no open review.
  | under_review          // They fall short, and have one.
  | decision_due          // They fall short, and its last day has passed.
  | promotion_due         // They meet the next level's requirements, and don't fall short.
  | clearing_due          // They have an open review, but don't fall short.
  | needs_clients(Level)  // Too few clients have been judged for this level, which is their next.
  | needs_returns(Level)  // Enough have been judged, but too few of them came back.
  | top_level

// `date` is the first day at the new level. Both levels have their terms of the day before.
pub data Promotion { date: Date, from: Level, to: Level, evidence: Evidence }

// The level and the status go by the terms in force on the day that was asked about.
pub data Career {
  level: Level,
  since: Date,
  promotions: List<Promotion>,  // Oldest first.
  reviews: List<Review>,        // Oldest first.
  evidence: Evidence,           // At the present level.
  status: Status,
}

pub fn Career.open_review(self) -> Review? { reviews.still_open(@reviews) }

// `review` is the one that's open, if any.
pub fn status_of(tally: Tally, level: Level, next: Level?, review: Review?, on: Date) -> Status {
  claim (result is :review_due) == (falls_short(tally, level) and review is none)
  claim (result is :under_review | :decision_due)
    == (falls_short(tally, level) and review is not none)
  claim (result is :decision_due)
    == (falls_short(tally, level) and review?.last_day is some(last_day) and last_day < on)
  claim (result is :promotion_due)
    == (not falls_short(tally, level) and next is some(above) and earns(tally, above))
  claim (result is :clearing_due)
    == (review is not none and not falls_short(tally, level) and result is not :promotion_due)
  claim if result is :top_level { next is none }
  claim if result is :needs_clients(goal) { next == goal and tally.judged() < goal.min_clients }
  claim if result is :needs_returns(goal) { next == goal and falls_short(tally, goal) }

  // Nobody faces a review without losing a client, however many are waiting or excused.
  claim if tally.lost == 0 { result is not (:review_due | :under_review | :decision_due) }

  if is_short_of(tally, level) {
    open = review else return :review_due
    return if open.is_overdue(on) { :decision_due } else { :under_review }
  }

  if next is some(goal) and is_enough_for(tally, goal) { return :promotion_due }
  if review is not none { return :clearing_due }

  goal = next else return :top_level
  if has_clients_for(tally, goal) { :needs_returns(goal) } else { :needs_clients(goal) }
}

fn is_short_of(tally: Tally, level: Level) -> Bool {
  has_clients_for(tally, level) and not has_returns_for(tally, level)
}

fn is_enough_for(tally: Tally, level: Level) -> Bool {
  has_clients_for(tally, level) and has_returns_for(tally, level)
}

fn has_clients_for(tally: Tally, level: Level) -> Bool { tally.judged() >= level.min_clients }

fn has_returns_for(tally: Tally, level: Level) -> Bool {
  tally.returns() * 100 >= level.min_return_percent * tally.judged()
}

// Follows a stylist from their `since` to `on`. `ladder` is the level that they had then, and those
// above it. Each promotion and review is decided on the last day of a month, from what was known on
// that day, by that day's terms.
internal fn Career.of(
  stylist: Stylist,
  cohorts: Cohorts,
  ladder: [Level],
  evidence_months: Count,
  review_days: Days?,
  on: Date,
) -> Career {
  require not ladder.is_empty()
  claim result.promotions.size < ladder.size
    and result.level == ladder[result.promotions.size].on(on)
  claim every step, promotion in result.promotions {
    eve = month_end(month_of(promotion.date) - 1)
    promotion.from == ladder[step].on(eve)
      and promotion.to == ladder[step + 1].on(eve)
      and earns(promotion.evidence.tally, promotion.to)
  }

  claim every promotion in result.promotions { promotion.evidence.tally.waiting == 0 }
  claim result.evidence.tally.waiting == 0
  claim (result.status is :review_due | :under_review | :decision_due)
    == falls_short(result.evidence.tally, result.level)
  claim result.follows_from(
    Facts {
      name: stylist.name,
      since: stylist.since,
      ladder,
      evidence_months,
      clients: cohorts.clients,
    },
    on,
  )

  // A stylist who falls short isn't promoted, even to an easier level.
  claim every promotion in result.promotions {
    not falls_short(promotion.evidence.tally, promotion.from)
  }

  spec facts = Facts {
    name: stylist.name,
    since: stylist.since,
    ladder,
    evidence_months,
    clients: cohorts.clients,
  }

  last_event =
    cohorts.months.flat_map(cohort => cohort.clients.map(client => client.last_event(on))).max()
  prove every cohort in cohorts.months {
    every client in cohort.clients { last_event is some(day) and client.last_event(on) <= day }
  }

  proof cohorts.has_every_client()
  var promotions = List<Promotion>(), since = stylist.since, month = stylist.since.year_month()
  var held = List<Review>()
  while month.last_day() < on {
    invariant promotions.size < ladder.size and since == facts.start_of(promotions, promotions.size)
    invariant month_of(since) <= month_number(month)
    invariant facts.were_earned(promotions, on)
    invariant facts.is_never_due(promotions.size, month_of(since), month_number(month))

    spec before = promotions
    spec start = month_of(since)
    last_day = month.last_day()
    from = ladder[promotions.size].on(last_day)
    evidence = Evidence.of(cohorts, stylist.name, since.year_month(), evidence_months, last_day)
    next_month = month.plus_months(1) else panic("`on` is in a later month")
    proof status_is_due(facts, promotions.size, start, month_number(month), evidence)
    if is_short_of(evidence.tally, from) {
      if reviews.still_open(held) is none {
        held.push(Review {
          opened: next_month.first_day(),
          level: from,
          evidence,
          last_day: reviews.deadline(last_day, review_days, stylist.leave),
          result: :open,
        })
      }
    } else {
      reviews.close(edit held, :cleared(next_month.first_day()))
      if ladder.get(promotions.size + 1)?.on(last_day) is some(to)
          and is_enough_for(evidence.tally, to) {
        since = next_month.first_day()
        promotions.push(Promotion { date: since, from, to, evidence })
        proof one_more_earned(facts, before, promotions, on)
      }
    }

    if last_event is some(day) and month.first_day().day_number() <= day {
      month = next_month
    } else {
      // With nothing left to happen to a client, months are decided alike until a level changes.
      until = next_change(ladder, last_day, on)
      proof not_due_until(facts, promotions.size, month_of(since), month, until, on)
      month = until.year_month()
    }
  }

  level = ladder[promotions.size].on(on)
  evidence = Evidence.of(cohorts, stylist.name, since.year_month(), evidence_months, on)
  next = ladder.get(promotions.size + 1)?.on(on)
  status = status_of(evidence.tally, level, next, reviews.still_open(held), on)
  Career { level, since, promotions, reviews: held, evidence, status }
}

// Returns the first day of the next change to any of these levels, or `limit` if that's sooner.
fn next_change(ladder: [Level], after: Date, limit: Date) -> Date {
  claim result <= limit and (after < result or result == limit)
  claim every level in ladder {
    every change in level.changes { change.from <= after or result <= change.from }
  }

  var next = limit
  for level in ladder {
    for change in level.changes {
      if after < change.from < next { next = change.from }
    }
  }

  next
}

// All that a career depends on.
pub spec data Facts {
  name: Text,
  since: Date,
  ladder: List<Level>,
  evidence_months: Count,
  clients: List<Frozen<NewClient>>,
}

// The level that's `rank` steps up the ladder, with its terms on `day`.
pub spec fn Facts.level_on(self, rank: Int, day: Date) -> Level? { (try @ladder.get(rank)).on(day) }

// Whether the stylist has had every promotion that was due by `on`, and no other, and is judged on
// their own clients since the last.
internal spec fn Career.follows_from(self, facts: Facts, on: Date) -> Bool {
  opaque

  rank = @promotions.size
  rank < facts.ladder.size
    and facts.were_earned(@promotions, on)
    and (rank + 1 == facts.ladder.size or facts.is_never_due(rank, month_of(@since), month_of(on)))
    and facts.level_on(rank, on) == @level
    and @since == facts.start_of(@promotions, rank)
    and @evidence.is_drawn_from(
      facts.clients,
      facts.name,
      month_of(@since),
      facts.evidence_months,
      on,
    )
    and @status
      == status_of(@evidence.tally, @level, facts.level_on(rank + 1, on), @open_review(), on)
}

pub spec fn Facts.were_earned(self, promotions: [Promotion], on: Date) -> Bool {
  every rank, promotion in promotions {
    promotion.date <= on and @was_earned(promotion, rank, month_of(@start_of(promotions, rank)))
  }
}

// The first day at the level that's `rank` steps up the ladder.
pub spec fn Facts.start_of(self, promotions: [Promotion], rank: Int) -> Date {
  promotions.get(rank - 1)?.date else @since
}

// Whether this came the day after the first month, from `first` on, at whose end it was due.
pub spec fn Facts.was_earned(self, promotion: Promotion, rank: Int, first: Int) -> Bool {
  opaque

  month = month_of(promotion.date) - 1
  promotion.date.day == 1
    and first <= month
    and @level_on(rank, month_end(month)) == promotion.from
    and @level_on(rank + 1, month_end(month)) == promotion.to
    and @is_due(rank, first, month)
    and @is_never_due(rank, first, month)
    and promotion.evidence.is_drawn_from(@clients, @name, first, @evidence_months, month_end(month))
}

pub spec fn Facts.is_never_due(self, rank: Int, first: Int, until: Int) -> Bool {
  every month in first..until { not @is_due(rank, first, month) }
}

// Whether, on the last day of `month`, the clients who came from `first` on earn the next level and
// put the present one under no review.
pub spec fn Facts.is_due(self, rank: Int, first: Int, month: Int) -> Bool {
  opaque

  on = month_end(month)
  level = @level_on(rank, on) else return false
  next = @level_on(rank + 1, on) else return false
  months = evidence.evidence_months(@clients, @name, first, @evidence_months, on)
  returned = evidence.total_with(:kept, @clients, months, @name, on)
    + evidence.total_with(:won, @clients, months, @name, on)
  judged = returned + evidence.total_with(:lost, @clients, months, @name, on)
  meets(returned, judged, next) and (judged < level.min_clients or meets(returned, judged, level))
}

pub spec fn month_end(month: Int) -> Date {
  opaque

  claim if 1 <= month <= 120_000 { month_of(result) == month }

  index = max(min(month, 120_000), 1) - 1  // The calendar has 120,000 months.
  YearMonth { year: index / 12, month: index % 12 + 1 }.last_day()
}

spec fn meets(returned: Int, judged: Int, level: Level) -> Bool {
  judged >= level.min_clients and 100 * returned >= level.min_return_percent * judged
}

spec fn earns(tally: Tally, level: Level) -> Bool {
  meets(tally.kept + tally.won, tally.kept + tally.won + tally.lost, level)
}

spec fn falls_short(tally: Tally, level: Level) -> Bool {
  tally.kept + tally.won + tally.lost >= level.min_clients and not earns(tally, level)
}
