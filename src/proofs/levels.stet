// Lemmas for the claims in levels.stet.
part of levels

proof fn status_is_due(facts: Facts, rank: Int, first: Int, month: Int, found: Evidence) {
  require 0 <= rank and rank + 1 < facts.ladder.size
  require found.is_drawn_from(
    facts.clients,
    facts.name,
    first,
    facts.evidence_months,
    month_end(month),
  )
  claim facts.is_due(rank, first, month)
    == (earns(found.tally, facts.ladder[rank + 1].on(month_end(month)))
      and not falls_short(found.tally, facts.ladder[rank].on(month_end(month))))
}

proof fn one_more_earned(facts: Facts, before: [Promotion], after: [Promotion], on: Date) {
  require after.size == before.size + 1 and identical(after[..before.size], before)
  require facts.were_earned(before, on) and after[before.size].date <= on
  require facts.was_earned(
    after[before.size],
    before.size,
    month_of(facts.start_of(before, before.size)),
  )
  claim facts.were_earned(after, on)
}

// This is why `Career.of` may skip from a month that starts after every client's last event to the
// next in which a level changes.
proof fn not_due_until(
  facts: Facts,
  rank: Int,
  first: Int,
  quiet: YearMonth,
  until: Date,
  on: Date,
) {
  require until <= on and every level in facts.ladder {
    every change in level.changes { change.from <= quiet.last_day() or until <= change.from }
  }

  require every client in facts.clients { client.last_event(on) < quiet.first_day().day_number() }
  require facts.is_never_due(rank, first, month_number(quiet) + 1)
  claim facts.is_never_due(rank, first, month_of(until))

  prove every month in month_number(quiet)..month_of(until) {
    not facts.is_due(rank, first, month)
  } by {
    prove every level in facts.ladder {
      level.on(quiet.last_day()) == level.on(month_end(month))
    } by {
      level.stays_until_changed(quiet.last_day(), month_end(month))
    }

    quiet_months_are_alike(facts, rank, first, quiet, month, on)
  }
}

proof fn quiet_months_are_alike(
  facts: Facts,
  rank: Int,
  first: Int,
  quiet: YearMonth,
  later: Int,
  on: Date,
) {
  require every client in facts.clients { client.last_event(on) < quiet.first_day().day_number() }
  require month_number(quiet) <= later < month_of(on)
  require every level in facts.ladder {
    level.on(month_end(month_number(quiet))) == level.on(month_end(later))
  }

  claim facts.is_due(rank, first, later) == facts.is_due(rank, first, month_number(quiet))

  day = month_end(month_number(quiet))
  later_day = month_end(later)
  prove every client in facts.clients {
    client.outcome_by_rule(facts.name, day) == client.outcome_by_rule(facts.name, later_day)
  } by {
    // Both days are after the client's last event.
    returns.nothing_changes_after_last_event(client.value, facts.name, day, later_day, on)
  }

  prove every client in facts.clients { month_of(client.first_visit.date) < month_number(quiet) }
  evidence.same_counts_same_evidence(
    facts.clients, day, facts.clients, later_day, facts.name, first, facts.evidence_months,
  )
}

// Whether, on every date through `day`, the levels have the same terms, and each month has as many
// clients with each outcome.
pub spec fn Facts.agree_through(self, other: Facts, day: Date) -> Bool {
  @name == other.name
    and @since == other.since
    and chain.have_the_same_past(@ladder, other.ladder, day)
    and @evidence_months == other.evidence_months
    and every on: Date {
      day < on or evidence.count_alike(@clients, other.clients, @name, 0, on)
    }
}

proof fn levels_alike(facts: Facts, other: Facts, day: Date, rank: Int, on: Date) {
  require chain.have_the_same_past(facts.ladder, other.ladder, day) and on <= day
  claim facts.level_on(rank, on) == other.level_on(rank, on)
  claim facts.level_on(rank + 1, on) == other.level_on(rank + 1, on)
}

proof fn due_alike(facts: Facts, other: Facts, day: Date, rank: Int, first: Int, month: Int) {
  require facts.agree_through(other, day) and 1 <= first <= month and month_end(month) <= day
  claim facts.is_due(rank, first, month) == other.is_due(rank, first, month)

  on = month_end(month)
  levels_alike(facts, other, day, rank, on)
  evidence.same_counts_same_evidence(
    facts.clients, on, other.clients, on, facts.name, first, facts.evidence_months,
  )
}

proof fn month_ends_before(date: Date, day: Date, month: Int) {
  require 1 <= month < month_of(date) and date.day_number() <= day.day_number() + 1
  claim month_end(month) <= day

  prove month_end(month) < date
}

pub proof fn is_earned_the_day_before(career: Career, facts: Facts, on: Date, rank: Int) {
  require career.follows_from(facts, on) and 0 <= rank < career.promotions.size
  claim month_end(month_of(career.promotions[rank].date) - 1).day_number() + 1
    == career.promotions[rank].date.day_number()

  prove facts.was_earned(
    career.promotions[rank],
    rank,
    month_of(facts.start_of(career.promotions, rank)),
  )
}

// Careers that agree on the day before a promotion both have it, and all those before it.
pub proof fn same_facts_same_promotion(
  career: Career,
  facts: Facts,
  on: Date,
  same: Career,
  other: Facts,
  other_on: Date,
  day: Date,
  rank: Int,
) {
  require career.follows_from(facts, on) and same.follows_from(other, other_on)
  require facts.agree_through(other, day) and 0 <= rank < career.promotions.size
  require career.promotions[rank].date <= other_on
  require career.promotions[rank].date.day_number() <= day.day_number() + 1
  claim same.promotions.get(rank) == career.promotions[rank]
  decreases rank

  promotion = career.promotions[rank]
  first = month_of(facts.start_of(career.promotions, rank))
  month = month_of(promotion.date) - 1
  prove facts.was_earned(promotion, rank, first)
  if rank > 0 {
    same_facts_same_promotion(career, facts, on, same, other, other_on, day, rank - 1)
  }

  prove every past in first..month + 1 {
    facts.is_due(rank, first, past) == other.is_due(rank, first, past)
  } by {
    month_ends_before(promotion.date, day, past)
    due_alike(facts, other, day, rank, first, past)
  }

  twin = same.promotions[rank]
  prove other.was_earned(twin, rank, first)
  prove twin.date == promotion.date
  month_ends_before(promotion.date, day, month)
  levels_alike(facts, other, day, rank, month_end(month))
  evidence.evidence_is_unique(
    promotion.evidence,
    facts.clients,
    twin.evidence,
    other.clients,
    facts.name,
    first,
    facts.evidence_months,
    month_end(month),
  )
}

pub proof fn same_facts_same_career(
  career: Career,
  facts: Facts,
  same: Career,
  other: Facts,
  on: Date,
) {
  require career.follows_from(facts, on) and same.follows_from(other, on)
  require facts.agree_through(other, on)
  claim career == same

  prove every rank, promotion in career.promotions { same.promotions.get(rank) == promotion } by {
    same_facts_same_promotion(career, facts, on, same, other, on, on, rank)
  }

  if same.promotions.size > career.promotions.size {
    same_facts_same_promotion(same, other, on, career, facts, on, on, career.promotions.size)
  }

  evidence.evidence_is_unique(
    career.evidence,
    facts.clients,
    same.evidence,
    other.clients,
    facts.name,
    month_of(career.since),
    facts.evidence_months,
    on,
  )
}
