// Lemmas for the claims in levels.stet.
part of levels

proof fn month_end_is_last_day(month: YearMonth) {
  claim month_end(month_number(month)) == month.last_day()
}

proof fn status_is_due(facts: Facts, rank: Int, first: Int, month: Int, found: Evidence) {
  require 0 <= rank and rank + 1 < facts.ladder.size
  require found.is_drawn_from(
    facts.clients,
    facts.name,
    first,
    facts.evidence_months,
    month_end(month),
  )
  claim facts.is_due(rank, first, month)
    == (earns(found.tally, facts.ladder[rank + 1])
      and not falls_short(found.tally, facts.ladder[rank]))
}

proof fn one_more_earned(facts: Facts, before: [Promotion], after: [Promotion], on: Date) {
  require after.size == before.size + 1 and identical(after[..before.size], before)
  require facts.were_earned(before, on) and after[before.size].date <= on
  require facts.was_earned(
    after[before.size],
    before.size,
    month_of(facts.start_of(before, before.size)),
  )
  claim facts.were_earned(after, on)
}

// This is why `Career.of` may stop at the first month that starts after every client's last event.
proof fn never_due_again(facts: Facts, rank: Int, first: Int, quiet: YearMonth, on: Date) {
  require every client in facts.clients { client.last_event(on) < quiet.first_day().day_number() }
  require facts.is_never_due(rank, first, month_number(quiet) + 1)
  claim facts.is_never_due(rank, first, month_of(on))

  prove not facts.is_due(rank, first, month_number(quiet))
  prove every month in month_number(quiet)..month_of(on) {
    not facts.is_due(rank, first, month)
  } by {
    quiet_months_are_alike(facts, rank, first, quiet, month, on)
  }
}

proof fn quiet_months_are_alike(
  facts: Facts,
  rank: Int,
  first: Int,
  quiet: YearMonth,
  later: Int,
  on: Date,
) {
  require every client in facts.clients { client.last_event(on) < quiet.first_day().day_number() }
  require month_number(quiet) <= later < month_of(on)
  claim facts.is_due(rank, first, later) == facts.is_due(rank, first, month_number(quiet))

  day = month_end(month_number(quiet))
  later_day = month_end(later)
  month_end_is_last_day(quiet)
  prove quiet.first_day().day_number()
    <= day.day_number()
    <= later_day.day_number()
    <= on.day_number()
  prove every client in facts.clients {
    client.outcome_by_rule(facts.name, day) == client.outcome_by_rule(facts.name, later_day)
  } by {
    returns.nothing_changes_after_last_event(client.value, facts.name, day, later_day, on)
  }

  prove every client in facts.clients { month_of(client.first_visit.date) < month_number(quiet) }
  evidence.same_counts_same_evidence(
    facts.clients, day, facts.clients, later_day, facts.name, first, facts.evidence_months,
  )
}
