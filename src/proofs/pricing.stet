// Lemmas for the claims in pricing.stet.
part of levels

// The rank that the latest of a course's moves by `on` gave.
spec fn Facts.rank_by(self, course: Course, on: Date) -> Int {
  course.steps.last_where(rung => rung.date <= on)?.rank else @start().rank
}

// Whether, seen from `on`, the rank follows any moves on `date` that lead from `before` to `after`.
spec fn Facts.tracks_moves(self, before: Course, after: Course, date: Date, on: Date) -> Bool {
  if on < date { return @rank_by(after, on) == @rank_by(before, on) }
  @rank_by(before, on) != before.rank or @rank_by(after, on) == after.rank
}

proof fn turn_adds_its_move(facts: Facts, course: Course, date: Date, on: Date) {
  claim facts.tracks_moves(course, facts.after_turn(course, date), date, on)
}

proof fn decision_adds_its_move(facts: Facts, course: Course, date: Date, on: Date) {
  claim facts.tracks_moves(course, facts.after_decision(course, date), date, on)
}

proof fn keeps_earlier_ranks(facts: Facts, until: Date, on: Date) {
  claim facts.rank_by(facts.course(until), on) == facts.course(min(on, until)).rank
  decreases max(until.day_number() - facts.stylist.since.day_number(), 0)

  if facts.stylist.since < until {
    one_day(facts, until)
    keeps_earlier_ranks(facts, eve_of(until), on)
    turn_adds_its_move(facts, facts.course(eve_of(until)), until, on)
    decision_adds_its_move(facts, facts.morning(until), until, on)
  }
}

proof fn keeps_earlier_promises(facts: Facts, until: Date, on: Date, promise: Promise) {
  require promise.date <= on <= until
  claim facts.course(until).promises.has(promise) == facts.course(on).promises.has(promise)

  if facts.course(until).promises.has(promise) {
    is_promised_that_day(facts, until, promise)
    only_grows(facts, promise.date, on)
  }

  if facts.course(on).promises.has(promise) {
    is_promised_that_day(facts, on, promise)
    only_grows(facts, promise.date, until)
  }
}

// This is why a quote may be read from a career that was followed past its day.
proof fn shows_earlier_day(pricing: Pricing, facts: Facts, until: Date, on: Date) {
  spec end = facts.stylist.stays_until(until)

  require pricing.follows(facts.course(end), facts) and on <= until

  claim pricing.is_right_on(on, facts)

  day = facts.stylist.stays_until(on)
  prove pricing.rank_on(on) == facts.rank_by(facts.course(end), on)
  keeps_earlier_ranks(facts, end, on)
  prove every promise in pricing.promises {
    if promise.date <= on { facts.course(day).promises.has(promise) }
  } by {
    keeps_earlier_promises(facts, end, day, promise)
  }

  prove every promise in facts.course(day).promises { pricing.promises.has(promise) } by {
    is_promised_that_day(facts, day, promise)
  }
}

spec fn Pricing.follows(self, course: Course, facts: Facts) -> Bool {
  @first_rank == facts.start().rank
    and are_the_steps(@steps, course.steps)
    and @promises == course.promises
}
