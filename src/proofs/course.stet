// Lemmas about how a course grows, and about two that have the same past.
part of levels

// Whether, on every date through `day`, the levels have the same terms, the stylist has the same
// decision, and each month has as many clients with each outcome.
pub spec fn Facts.agree_through(self, other: Facts, day: Date) -> Bool {
  @stylist.has_the_levels_of(other.stylist, day)
    and @stylist.name == other.stylist.name
    and chain.have_the_same_past(@levels, other.levels, day)
    and @evidence_months == other.evidence_months
    and every on: Date { day < on or @roster().counts_like(other.roster(), 0, on) }
}

proof fn levels_alike(facts: Facts, other: Facts, day: Date, rank: Int, on: Date) {
  require chain.have_the_same_past(facts.levels, other.levels, day) and on <= day
  claim facts.level_on(rank, on) == other.level_on(rank, on)
  claim facts.level_on(rank + 1, on) == other.level_on(rank + 1, on)
}

proof fn ranks_alike(facts: Facts, other: Facts, day: Date, name: Str) {
  require chain.have_the_same_past(facts.levels, other.levels, day)
  claim facts.rank_called(name) == other.rank_called(name)
}

proof fn verdicts_alike(facts: Facts, other: Facts, day: Date, rank: Int, first: Int, on: Date) {
  require facts.agree_through(other, day) and 0 <= first and on <= day
  claim facts.is_short(rank, first, on) == other.is_short(rank, first, on)
  claim facts.is_enough(rank + 1, first, on) == other.is_enough(rank + 1, first, on)

  levels_alike(facts, other, day, rank, on)
  evidence.same_counts_same_evidence(facts.roster(), facts.period(first, on), other.roster(), on)
  prove every outcome: Outcome {
    facts.total(outcome, first, on) == other.total(outcome, first, on)
  }
}

proof fn evidence_alike(
  one: Evidence,
  facts: Facts,
  same: Evidence,
  other: Facts,
  day: Date,
  first: Int,
  on: Date,
) {
  require facts.agree_through(other, day) and 0 <= first and on <= day
  require facts.is_the_evidence(one, first, on) and other.is_the_evidence(same, first, on)
  claim one == same

  evidence.evidence_is_unique(one, facts.roster(), same, other.roster(), facts.period(first, on))
}

proof fn turns_alike(facts: Facts, other: Facts, day: Date, course: Course, date: Date) {
  require facts.agree_through(other, day) and 0 <= course.first_month and eve_of(date) <= day
  claim facts.after_turn(course, date) == other.after_turn(course, date)

  verdicts_alike(facts, other, day, course.rank, course.first_month, eve_of(date))
}

proof fn decisions_alike(facts: Facts, other: Facts, day: Date, course: Course, date: Date) {
  require chain.have_the_same_past(facts.levels, other.levels, day) and eve_of(date) <= day
  require facts.stylist.decision_on(date) == other.stylist.decision_on(date)
  claim facts.after_decision(course, date) == other.after_decision(course, date)

  levels_alike(facts, other, day, course.rank, eve_of(date))
  if facts.stylist.decision_on(date) is some(decision) {
    ranks_alike(facts, other, day, decision.level)
  }
}

proof fn courses_alike(facts: Facts, other: Facts, day: Date, on: Date) {
  require facts.agree_through(other, day) and on <= day
  claim facts.course(on) == other.course(on)
  decreases max(on.day_number() - facts.stylist.since.day_number(), 0)

  if facts.stylist.since < on {
    courses_alike(facts, other, day, eve_of(on))
    is_in_the_past(facts, eve_of(on))
    turns_alike(facts, other, day, facts.course(eve_of(on)), on)
    decisions_alike(facts, other, day, facts.morning(on), on)
  }
}

proof fn mornings_alike(facts: Facts, other: Facts, day: Date, date: Date) {
  require facts.agree_through(other, day) and eve_of(date) <= day
  claim facts.morning(date) == other.morning(date)

  courses_alike(facts, other, day, eve_of(date))
  is_in_the_past(facts, eve_of(date))
  turns_alike(facts, other, day, facts.course(eve_of(date)), date)
}

// Whether this turn came by `on`, and used no month that began before an earlier decision.
spec fn Facts.is_past_turn(self, turn: Turn, on: Date) -> Bool {
  @stylist.since < turn.date <= on and @is_fresh(turn.first_month, eve_of(turn.date))
}

spec fn Facts.is_fresh(self, first_month: Int, on: Date) -> Bool {
  0 <= first_month and every decision in @stylist.decisions {
    if @stylist.since < decision.date <= on { first_month_from(decision.date) <= first_month }
  }
}

proof fn is_in_the_past(facts: Facts, on: Date) {
  claim facts.is_fresh(facts.course(on).first_month, on)
  claim every turn in facts.course(on).promotions { facts.is_past_turn(turn, on) }
  claim every hearing in facts.course(on).reviews { facts.is_past_turn(hearing.opening, on) }
  claim every move in facts.course(on).decisions { move.date <= on }
  decreases max(on.day_number() - facts.stylist.since.day_number(), 0)

  if facts.stylist.since < on {
    one_day(facts, on)
    is_in_the_past(facts, eve_of(on))
  }
}

// Nothing takes a promotion or a promise back.
proof fn only_grows(facts: Facts, date: Date, on: Date) {
  require facts.stylist.since < date <= on
  claim facts.morning(date).promotions.is_prefix_of(facts.course(on).promotions)
  claim every promise in facts.morning(date).promises { facts.course(on).promises.has(promise) }
  claim every promise in facts.course(date).promises { facts.course(on).promises.has(promise) }
  decreases on.day_number() - date.day_number()

  one_day(facts, on)
  if date < on { only_grows(facts, date, eve_of(on)) }
}

proof fn is_promoted_that_morning(facts: Facts, on: Date, at: Int, turn: Turn) {
  require facts.course(on).promotions.get(at) == turn
  claim facts.morning(turn.date).promotions.get(at) == turn
  claim if facts.level_on(turn.rank, eve_of(turn.date)) is some(left) {
    facts.morning(turn.date).promises.has(Promise { date: turn.date, price: left.price })
  }

  decreases max(on.day_number() - facts.stylist.since.day_number(), 0)

  one_day(facts, on)
  if at < facts.course(eve_of(on)).promotions.size {
    is_promoted_that_morning(facts, eve_of(on), at, turn)
  }
}

proof fn is_promised_that_day(facts: Facts, on: Date, promise: Promise) {
  require facts.course(on).promises.has(promise)
  claim facts.stylist.since < promise.date <= on
    and facts.course(promise.date).promises.has(promise)
  decreases max(on.day_number() - facts.stylist.since.day_number(), 0)

  one_day(facts, on)
  if facts.course(eve_of(on)).promises.has(promise) {
    is_promised_that_day(facts, eve_of(on), promise)
  }
}

pub proof fn comes_after_since(career: Career, facts: Facts, on: Date) {
  spec until = facts.stylist.stays_until(on)

  require career.follows_from(facts, on)

  claim every promotion in career.promotions { facts.stylist.since < promotion.date <= until }
  claim every review in career.reviews { facts.stylist.since < review.opened <= until }
  claim every promise in career.promises { facts.stylist.since < promise.date <= until } by {
    is_promised_that_day(facts, until, promise)
  }

  is_in_the_past(facts, until)
}

pub proof fn is_due_after_its_days(career: Career, facts: Facts, on: Date) {
  require career.follows_from(facts, on) and career.status is :decision_due
  claim falls_short(career.evidence.tally, career.level)
  claim career.open_review() is some(review)
    and facts.review_days is some(days)
    and window.days_at_work(
      facts.stylist.leave,
      review.opened.day_number() - 1,
      on.day_number() - 1,
    ) >= days

  if career.open_review() is some(review) and review.last_day is some(last_day) {
    reviews.has_had_its_days(
      last_day,
      eve_of(review.opened),
      facts.review_days,
      facts.stylist.leave,
      on,
    )
  }
}

proof fn is_fresh_evidence(
  found: Evidence,
  facts: Facts,
  first: Int,
  on: Date,
  decision: Decision,
) {
  require facts.is_the_evidence(found, first, on) and facts.is_fresh(first, on)
  require facts.stylist.decisions.has(decision) and facts.stylist.since < decision.date
  claim on < decision.date or found.has_no_month_before(decision.date)

  evidence.months_are_fresh(found, facts.roster(), facts.period(first, on), decision.date)
}

proof fn is_fresh_turn(found: Evidence, facts: Facts, turn: Turn, on: Date, decision: Decision) {
  require facts.is_the_evidence(found, turn.first_month, eve_of(turn.date))
  require facts.is_past_turn(turn, on)
  require facts.stylist.decisions.has(decision) and facts.stylist.since < decision.date
  claim turn.date <= decision.date or found.has_no_month_before(decision.date)

  is_fresh_evidence(found, facts, turn.first_month, eve_of(turn.date), decision)
}

pub proof fn starts_afresh(career: Career, facts: Facts, decision: Decision, on: Date) {
  require career.follows_from(facts, on)
  require facts.stylist.decisions.has(decision) and facts.stylist.since < decision.date <= on
  require facts.stylist.ends_by_last_day()
  claim career.evidence.has_no_month_before(decision.date)
  claim every promotion in career.promotions {
    promotion.date <= decision.date or promotion.evidence.has_no_month_before(decision.date)
  }

  claim every review in career.reviews {
    review.opened <= decision.date or review.evidence.has_no_month_before(decision.date)
  }

  course = facts.record(on)
  until = facts.stylist.stays_until(on)
  is_in_the_past(facts, until)
  is_fresh_evidence(career.evidence, facts, course.first_month, on, decision)
  prove every at, promotion in career.promotions {
    promotion.date <= decision.date or promotion.evidence.has_no_month_before(decision.date)
  } by {
    turn = course.promotions[at]
    prove facts.is_promotion(promotion, turn)
    is_fresh_turn(promotion.evidence, facts, turn, until, decision)
  }

  prove every at, review in career.reviews {
    review.opened <= decision.date or review.evidence.has_no_month_before(decision.date)
  } by {
    turn = course.reviews[at].opening
    prove facts.is_opening(review, turn)

    // Closing a leaver's review doesn't change how it opened.
    prove turn == facts.course(until).reviews[at].opening
    is_fresh_turn(review.evidence, facts, turn, until, decision)
  }
}

pub proof fn promotion_makes_a_promise(career: Career, facts: Facts, on: Date, at: Int) {
  require career.follows_from(facts, on) and 0 <= at < career.promotions.size
  claim career.promises.has(Promise {
    date: career.promotions[at].date,
    price: career.promotions[at].from.price,
  })

  until = facts.stylist.stays_until(on)
  turn = facts.course(until).promotions[at]
  prove facts.is_promotion(career.promotions[at], turn)
  is_in_the_past(facts, until)
  is_promoted_that_morning(facts, until, at, turn)
  only_grows(facts, turn.date, until)
}

// Careers that agree on the day before a promotion both have it, and all those before it.
pub proof fn same_facts_same_promotion(
  career: Career,
  facts: Facts,
  on: Date,
  same: Career,
  other: Facts,
  other_on: Date,
  day: Date,
  at: Int,
) {
  require career.follows_from(facts, on) and same.follows_from(other, other_on)
  require facts.agree_through(other, day) and 0 <= at < career.promotions.size
  require career.promotions[at].date <= other.stylist.stays_until(other_on)
  require career.promotions[at].date.day_number() <= day.day_number() + 1
  claim same.promotions.get(at) == career.promotions[at]

  until = facts.stylist.stays_until(on)
  turn = facts.course(until).promotions[at]
  prove facts.is_promotion(career.promotions[at], turn)
  is_in_the_past(facts, until)
  is_promoted_that_morning(facts, until, at, turn)
  mornings_alike(facts, other, day, turn.date)
  only_grows(other, turn.date, other.stylist.stays_until(other_on))
  prove other.is_promotion(same.promotions[at], turn)
  eve = eve_of(turn.date)
  levels_alike(facts, other, day, turn.rank, eve)
  evidence_alike(
    career.promotions[at].evidence,
    facts,
    same.promotions[at].evidence,
    other,
    day,
    turn.first_month,
    eve,
  )
}

// So it is with a promise, unless it came from a decision that only the first career has.
pub proof fn same_facts_same_promise(
  career: Career,
  facts: Facts,
  on: Date,
  same: Career,
  other: Facts,
  other_on: Date,
  promise: Promise,
) {
  require career.follows_from(facts, on) and same.follows_from(other, other_on)
  require career.promises.has(promise) and promise.date <= other.stylist.stays_until(other_on)
  require facts.agree_through(other, eve_of(promise.date))
  require facts.stylist.decision_on(promise.date) is none
    or facts.stylist.decision_on(promise.date) == other.stylist.decision_on(promise.date)
  claim same.promises.has(promise)

  date = promise.date
  is_promised_that_day(facts, facts.stylist.stays_until(on), promise)
  mornings_alike(facts, other, eve_of(date), date)
  only_grows(other, date, other.stylist.stays_until(other_on))
  if facts.stylist.decision_on(date) is not none {
    decisions_alike(facts, other, eve_of(date), facts.morning(date), date)
  }
}

proof fn reviews_alike(
  review: Review,
  facts: Facts,
  same: Review,
  other: Facts,
  turn: Turn,
  on: Date,
) {
  require facts.agree_through(other, on) and facts.is_past_turn(turn, on)
  require facts.review_days == other.review_days
    and facts.stylist.has_the_past_of(other.stylist, on)
  require facts.is_opening(review, turn)
    and other.is_opening(same, turn)
    and review.result == same.result
  claim review.is_the_same_so_far(same, on)
  claim if facts.review_days is none or facts.stylist.leave == other.stylist.leave {
    review == same
  }

  eve = eve_of(turn.date)
  evidence_alike(review.evidence, facts, same.evidence, other, on, turn.first_month, eve)
  reviews.deadlines_alike(
    review.last_day, facts.stylist, same.last_day, other.stylist, eve, facts.review_days, on,
  )
}

pub proof fn same_facts_same_career(
  career: Career,
  facts: Facts,
  same: Career,
  other: Facts,
  on: Date,
) {
  require career.follows_from(facts, on) and same.follows_from(other, on)
  require facts.agree_through(other, on)
  require facts.review_days == other.review_days
    and facts.stylist.has_the_past_of(other.stylist, on)
  claim career.is_the_same_so_far(same, on)
  claim if facts.review_days is none or facts.stylist.leave == other.stylist.leave {
    career == same
  }

  course = facts.record(on)
  prove facts.stylist.left_before(on) == other.stylist.left_before(on)
  courses_alike(facts, other, on, facts.stylist.stays_until(on))
  prove course == other.record(on)
  is_in_the_past(facts, facts.stylist.stays_until(on))
  comes_after_since(career, facts, on)
  prove every at, promotion in career.promotions { same.promotions.get(at) == promotion } by {
    same_facts_same_promotion(career, facts, on, same, other, on, on, at)
  }

  prove every at, review in career.reviews {
    review.is_the_same_so_far(same.reviews[at], on)
      and if facts.review_days is none or facts.stylist.leave == other.stylist.leave {
        review == same.reviews[at]
      }
  } by {
    reviews_alike(review, facts, same.reviews[at], other, course.reviews[at].opening, on)
  }

  prove every at, decision in career.decisions { decision == same.decisions[at] } by {
    levels_alike(facts, other, on, course.decisions[at].from, eve_of(decision.date))
    levels_alike(facts, other, on, course.decisions[at].to, eve_of(decision.date))
  }

  levels_alike(facts, other, on, course.rank, on)
  evidence_alike(career.evidence, facts, same.evidence, other, on, course.first_month, on)
  prove career.status == same.status
}
