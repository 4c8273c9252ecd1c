// Lemmas for the claims in levels.stet.
part of levels

spec fn Sources.facts(self) -> Facts { Facts.of(@cohorts.roster(), @rules) }

spec fn Progress.shows(self, course: Course, facts: Facts) -> Bool {
  opaque

  @rank == course.rank
    and @last_move == course.last_move
    and first_month_from(@evidence_from) == course.first_month
    and facts.are_the_promotions(@promotions, course.promotions)
    and facts.are_the_reviews(@reviews, course.reviews)
    and facts.are_the_decisions(@decisions, course.decisions)
    and @promises == course.promises
    and are_the_steps(@steps, course.steps)
}

// The course on `date`, before any decision that day.
spec fn Facts.morning(self, date: Date) -> Course { @after_turn(@course(eve_of(date)), date) }

// The course on `day`, but going no further than the morning of `until`.
spec fn Facts.course_until(self, day: Date, until: Date) -> Course {
  if day < until { @course(day) } else { @morning(until) }
}

spec fn Facts.is_undecided(self, after: Date, until: Date) -> Bool {
  every decision in @stylist.decisions { decision.date <= after or until <= decision.date }
}

proof fn one_day(facts: Facts, date: Date) {
  require facts.stylist.since < date
  claim facts.course(date) == facts.after_decision(facts.morning(date), date)
  claim if facts.stylist.decision_on(date) is none { facts.course(date) == facts.morning(date) }
  claim facts.stylist.since <= eve_of(date) < date
}

proof fn verdicts_follow_evidence(facts: Facts, rank: Int, first: Int, on: Date, found: Evidence) {
  require facts.is_the_evidence(found, first, on)
  claim facts.is_short(rank, first, on)
    == (facts.level_on(rank, on) is some(level) and falls_short(found.tally, level))
  claim facts.is_enough(rank + 1, first, on)
    == (facts.level_on(rank + 1, on) is some(next) and earns(found.tally, next))
}

proof fn closes_alike(
  before: Progress,
  after: Progress,
  course: Course,
  facts: Facts,
  outcome: ReviewResult,
) {
  require before.shows(course, facts) and after == Progress { ..before, reviews: after.reviews }
  require after.reviews == reviews.closed(before.reviews, outcome)
  claim after.shows(course.closed(outcome), facts)
}

proof fn stays_unless_enough(facts: Facts, course: Course, date: Date) {
  require date.day == 1 and not facts.is_short(course.rank, course.first_month, eve_of(date))
  claim facts.is_enough(course.rank + 1, course.first_month, eve_of(date))
    or facts.after_turn(course, date) == course.closed(:cleared(date))
}

proof fn promotes_alike(
  before: Progress,
  after: Progress,
  course: Course,
  facts: Facts,
  promotion: Promotion,
) {
  spec date = promotion.date

  require date.day == 1 and before.shows(course.closed(:cleared(date)), facts)
  require not facts.is_short(course.rank, course.first_month, eve_of(date))
  require facts.is_enough(course.rank + 1, course.first_month, eve_of(date))
  require facts.is_promotion(promotion, Turn {
    date,
    rank: course.rank,
    first_month: course.first_month,
  })

  require after.rank == before.rank + 1 and after.last_move == date and after.evidence_from == date
  require after.promotions == before.promotions + [promotion]
  require after.promises == before.promises + [Promise { date, price: promotion.from.price }]
  require after.steps == before.steps + [Step { date, rank: after.rank }]
  require after.reviews == before.reviews and after.decisions == before.decisions

  claim after.shows(facts.after_turn(course, date), facts)
}

// Between decisions, the course stays as it is while no month's turn changes it.
proof fn idle_days(facts: Facts, from: Date, day: Date, until: Date) {
  require facts.stylist.since <= from <= day and facts.is_undecided(from, until)
  require every date: Date {
    if from < date <= day and date <= until and date.day == 1 {
      facts.after_turn(facts.course(from), date) == facts.course(from)
    }
  }

  claim facts.course_until(day, until) == facts.course_until(from, until)
  decreases day.day_number() - from.day_number()

  if from < day {
    one_day(facts, day)
    idle_days(facts, from, eve_of(day), until)
  }
}

proof fn rest_of_month(facts: Facts, from: Date, until: Date) {
  require facts.stylist.since <= from and facts.is_undecided(from, until)
  claim facts.course_until(from.year_month().last_day(), until) == facts.course_until(from, until)

  idle_days(facts, from, from.year_month().last_day(), until)
}

proof fn next_day(facts: Facts, eve: Date, date: Date, until: Date) {
  require facts.stylist.since <= eve < until and eve.day_number() + 1 == date.day_number()
  require facts.is_undecided(eve, until)
  claim eve_of(date) == eve and facts.course_until(date, until) == facts.morning(date)

  one_day(facts, date)
}

proof fn months_adjoin(month: YearMonth, next: YearMonth) {
  require month.plus_months(1) == next
  claim month.last_day().day_number() + 1 == next.first_day().day_number()
}

// This is why `pass_months` may skip from a month that starts after every client's last event to
// the next in which a level changes.
proof fn quiet_until(facts: Facts, date: Date, change: Date, until: Date, on: Date) {
  require facts.stylist.since < date and date.day == 1 and date <= change <= until <= on
  require facts.is_undecided(eve_of(date), until)
  require every rank, level in facts.levels {
    rank < facts.morning(date).rank
      or every one in level.changes { one.from <= eve_of(date) or change <= one.from }
  }

  require facts.stylist.since < eve_of(date).year_month().first_day()
  require every client in facts.clients {
    client.last_event(on) < eve_of(date).year_month().first_day().day_number()
  }

  claim facts.course_until(change.year_month().last_day(), until) == facts.morning(date)

  eve = eve_of(date)
  course = facts.morning(date)
  one_day(facts, date)
  next_day(facts, eve, date, until)
  if date < until {
    prove every later: Date {
      if date < later <= change and later.day == 1 { facts.after_turn(course, later) == course }
    } by {
      quiet_days_are_alike(facts, course.rank, course.first_month, eve, eve_of(later), on)
      turns_once(facts, facts.course(eve), date, later)
    }

    idle_days(facts, date, change.year_month().last_day(), until)
  }
}

// A turn that's judged just as the last one was has nothing left to do.
proof fn turns_once(facts: Facts, before: Course, date: Date, later: Date) {
  spec course = facts.after_turn(before, date)

  require date.day == 1
  require facts.is_short(course.rank, course.first_month, eve_of(later))
    == facts.is_short(course.rank, course.first_month, eve_of(date))
  require facts.is_enough(course.rank + 1, course.first_month, eve_of(later))
    == facts.is_enough(course.rank + 1, course.first_month, eve_of(date))

  claim facts.after_turn(course, later) == course

  no_months_no_verdict(facts, before.rank + 1, first_month_from(date), eve_of(date))
}

proof fn no_months_no_verdict(facts: Facts, rank: Int, first: Int, on: Date) {
  require month_of(on) <= first
  claim not facts.is_short(rank, first, on) and not facts.is_enough(rank + 1, first, on)
}

proof fn quiet_days_are_alike(
  facts: Facts,
  rank: Int,
  first: Int,
  day: Date,
  later: Date,
  on: Date,
) {
  require facts.stylist.since < day.year_month().first_day()
  require day <= later <= on and every client in facts.clients {
    client.last_event(on) < day.year_month().first_day().day_number()
  }

  require every at, level in facts.levels {
    at < rank or every change in level.changes { change.from <= day or later < change.from }
  }

  claim facts.is_short(rank, first, later) == facts.is_short(rank, first, day)
  claim facts.is_enough(rank + 1, first, later) == facts.is_enough(rank + 1, first, day)

  name = facts.stylist.name
  if facts.levels.get(rank) is some(level) { level.stays_until_changed(day, later) }
  if facts.levels.get(rank + 1) is some(next) { next.stays_until_changed(day, later) }
  prove every client in facts.clients {
    client.outcome_by_rule(name, day) == client.outcome_by_rule(name, later)
  } by {
    // Both days are after the client's last event.
    returns.nothing_changes_after_last_event(client.value, name, day, later, on)
  }

  evidence.same_counts_same_evidence(
    facts.roster(),
    facts.period(first, day),
    facts.roster(),
    later,
  )
  prove every outcome: Outcome {
    facts.total(outcome, first, day) == facts.total(outcome, first, later)
  }
}

// Each promotion and review in a course had its grounds.
proof fn turns_have_grounds(facts: Facts, on: Date) {
  claim every turn in facts.course(on).promotions {
    facts.is_enough(turn.rank + 1, turn.first_month, eve_of(turn.date))
      and not facts.is_short(turn.rank, turn.first_month, eve_of(turn.date))
  }

  claim every hearing in facts.course(on).reviews {
    facts.is_short(hearing.opening.rank, hearing.opening.first_month, eve_of(hearing.opening.date))
  }

  decreases max(on.day_number() - facts.stylist.since.day_number(), 0)

  if facts.stylist.since < on {
    one_day(facts, on)
    turns_have_grounds(facts, eve_of(on))
  }
}

proof fn climbs_a_level_at_a_time(facts: Facts, on: Date) {
  require facts.stylist.decisions.size == 0
  claim facts.course(on).rank == facts.start().rank + facts.course(on).promotions.size
  claim every step, turn in facts.course(on).promotions { turn.rank == facts.start().rank + step }
  decreases max(on.day_number() - facts.stylist.since.day_number(), 0)

  if facts.stylist.since < on {
    one_day(facts, on)
    climbs_a_level_at_a_time(facts, eve_of(on))
  }
}

proof fn career_has_grounds(career: Career, facts: Facts, on: Date) {
  require career.follows_from(facts, on)
  claim every promotion in career.promotions {
    earns(promotion.evidence.tally, promotion.to)
      and not falls_short(promotion.evidence.tally, promotion.from)
      and promotion.evidence.tally.waiting == 0
  }

  claim every review in career.reviews {
    falls_short(review.evidence.tally, review.level) and review.evidence.tally.waiting == 0
  }

  course = facts.record(on)
  turns_have_grounds(facts, facts.stylist.stays_until(on))
  prove every at, promotion in career.promotions {
    earns(promotion.evidence.tally, promotion.to)
      and not falls_short(promotion.evidence.tally, promotion.from)
      and promotion.evidence.tally.waiting == 0
  } by {
    turn = course.promotions[at]
    verdicts_follow_evidence(
      facts,
      turn.rank,
      turn.first_month,
      eve_of(turn.date),
      promotion.evidence,
    )
  }

  prove every at, review in career.reviews {
    falls_short(review.evidence.tally, review.level) and review.evidence.tally.waiting == 0
  } by {
    turn = course.reviews[at].opening
    verdicts_follow_evidence(facts, turn.rank, turn.first_month, eve_of(turn.date), review.evidence)
  }
}

proof fn career_climbs(career: Career, facts: Facts, on: Date) {
  require career.follows_from(facts, on)
  claim if facts.stylist.decisions.size == 0 { career.has_only_climbed(facts, on) }

  if facts.stylist.decisions.size == 0 {
    climbs_a_level_at_a_time(facts, facts.stylist.stays_until(on))
  }
}
