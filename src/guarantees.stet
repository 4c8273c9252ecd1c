// What follows from History's claims, for any chain and any visits.
part of history

// Rule 1 of NOTES.md.
pub proof fn nobody_is_lost_too_soon(
  history: History,
  stylist: Stylist,
  months: [Month],
  on: Date,
) {
  require history.stylist_called(stylist.name) == stylist
    and history.months(stylist.name, on) == months
  claim every month in months {
    every client in month.clients {
      if client.outcome is :lost { client.window_ends is some(last_day) and last_day < on }
    }
  }

  rows_are_clients(history, stylist, months, on)
  prove every client in history.clients {
    if client.outcome_by_rule(stylist.name, on) == :lost {
      client.window.last_date() is some(last_day) and last_day < on
    }
  }
}

// Rule 2.
pub proof fn no_return_is_credited_twice(
  history: History,
  one: Stylist,
  months: [Month],
  other: Stylist,
  other_months: [Month],
  client: Str,
  on: Date,
) {
  require history.stylist_called(one.name) == one and history.months(one.name, on) == months
  require history.stylist_called(other.name) == other
    and history.months(other.name, on) == other_months
  claim if credits(months, client) and credits(other_months, client) { one.name == other.name }

  rows_are_clients(history, one, months, on)
  rows_are_clients(history, other, other_months, on)
  clients.no_visit_is_lost_or_shared(
    history.clients,
    history.rules,
    clients.by_date(history.visits),
  )
}

spec fn credits(months: [Month], name: Str) -> Bool {
  any month in months {
    any client in month.clients { client.name == name and client.outcome is :kept | :won }
  }
}

// Rule 3.
pub proof fn leave_never_costs_a_client(
  history: History,
  stylist: Stylist,
  months: [Month],
  visit: Visit,
  on: Date,
) {
  require history.stylist_called(stylist.name) == stylist
    and history.months(stylist.name, on) == months
  require history.visits.has(visit) and visit.date <= on
  require visit.stylist != stylist.name and stylist.is_away(visit.date)
  claim every month in months {
    every client in month.clients { client.name != visit.client or client.outcome is not :lost }
  }

  rows_are_clients(history, stylist, months, on)
  clients.by_date_has_every_visit(history.visits)
  prove every client in history.clients {
    client.first_visit.client != visit.client or client.outcome_by_rule(stylist.name, on) != :lost
  } by {
    cover_excuses(history, client.value, stylist, visit, on)
  }
}

// Whether these histories have the same visits, leave and branches through `day`, and judge the
// stylist called `name` by the same rules. Afterward they may differ in any way.
pub spec fn History.shares_a_past(self, other: History, name: Str, day: Date) -> Bool {
  clients.share_a_past(@rules, @visits, other.rules, other.visits, day)
    and @rules.levels == other.rules.levels
    and @rules.evidence_months == other.rules.evidence_months
    and @stylist_called(name) is some(stylist)
    and other.stylist_called(name) is some(same)
    and stylist.level == same.level
    and stylist.since == same.since
}

// Rule 7. A promotion keeps its date, its levels and its evidence, whatever happens from its first
// day on, and whenever it's asked about.
pub proof fn a_promotion_never_changes(
  history: History,
  on: Date,
  standing: Standing,
  other: History,
  other_on: Date,
  same: Standing,
  name: Str,
  day: Date,
  rank: Int,
) {
  require history.standing(name, on) == standing and other.standing(name, other_on) == same
  require history.shares_a_past(other, name, day)
  require standing.career.promotions.get(rank) is some(promotion)
    and promotion.date.day_number() <= day.day_number() + 1
    and promotion.date <= other_on
  claim same.career.promotions.get(rank) == standing.career.promotions[rank]

  same_past_same_facts(history, other, name, day)
  if history.stylist_called(name) is some(stylist) and other.stylist_called(name) is some(twin) {
    levels.same_facts_same_promotion(
      standing.career,
      history.facts(stylist),
      on,
      same.career,
      other.facts(twin),
      other_on,
      day,
      rank,
    )
  }
}

// Nothing that happens after `day` changes a stylist's level, evidence or review on that day.
pub proof fn a_career_depends_only_on_the_past(
  history: History,
  standing: Standing,
  other: History,
  same: Standing,
  name: Str,
  day: Date,
) {
  require history.standing(name, day) == standing and other.standing(name, day) == same
  require history.shares_a_past(other, name, day)
  claim standing.career == same.career

  same_past_same_facts(history, other, name, day)
  if history.stylist_called(name) is some(stylist) and other.stylist_called(name) is some(twin) {
    levels.same_facts_same_career(
      standing.career,
      history.facts(stylist),
      same.career,
      other.facts(twin),
      day,
    )
  }
}
