// The rules that must always hold, in the order of NOTES.md. Each follows from History's claims,
// for any chain and any visits.
part of history

// Rule 1. A client isn't lost while their return window is open.

pub proof fn nobody_is_lost_too_soon(
  history: History,
  stylist: Stylist,
  months: [Month],
  on: Date,
) {
  require history.stylist_called(stylist.name) == stylist
    and history.months(stylist.name, on) == months
  claim every month in months {
    every client in month.clients {
      if client.outcome is :lost { client.window_ends is some(last_day) and last_day < on }
    }
  }

  rows_are_clients(history, stylist, months, on)
}

// Nor are they lost while the window of any service from their first day is open, wherever its row
// is listed, and whoever gave it.
pub proof fn every_first_service_has_its_window(
  history: History,
  stylist: Stylist,
  months: [Month],
  visit: Visit,
  its_window: window.Window,
  on: Date,
) {
  require history.stylist_called(stylist.name) == stylist
    and history.months(stylist.name, on) == months
  require history.visits.has(visit)
    and history.rules.return_windows.get(visit.service) is some(days)
    and its_window.lasts(days, visit.date, stylist.leave)
  claim every month in months {
    every client in month.clients {
      if client.name == visit.client
          and client.first_visit == visit.date
          and client.outcome is :lost {
        its_window.last_day < on.day_number()
      }
    }
  }

  rows_are_clients(history, stylist, months, on)
  prove every client in history.clients {
    if client.first_visit.client == visit.client
        and client.first_visit.date == visit.date
        and client.stylist.name == stylist.name {
      its_window.last_day <= client.window.last_day
    }
  } by {
    no_service_outlasts_the_window(history, client.value, stylist, visit, its_window)
  }
}

// Rule 2. Each return is credited to at most one stylist.

pub proof fn no_return_is_credited_twice(
  history: History,
  one: Stylist,
  months: [Month],
  other: Stylist,
  other_months: [Month],
  client: Str,
  on: Date,
) {
  require history.stylist_called(one.name) == one and history.months(one.name, on) == months
  require history.stylist_called(other.name) == other
    and history.months(other.name, on) == other_months
  claim if credits(months, client) and credits(other_months, client) { one.name == other.name }

  rows_are_clients(history, one, months, on)
  rows_are_clients(history, other, other_months, on)
  visits = clients.without_late_requests(history.visits, history.rules.stylists)
  clients.no_visit_is_lost_or_shared(history.clients, history.rules, clients.by_date(visits))
}

spec fn credits(months: [Month], name: Str) -> Bool {
  any month in months {
    any client in month.clients {
      client.name == name and client.outcome is :kept | :won | :won_by_handover
    }
  }
}

// Rule 3. Seeing someone else during a stylist's leave never counts against them.

pub proof fn leave_never_costs_a_client(
  history: History,
  stylist: Stylist,
  months: [Month],
  visit: Visit,
  on: Date,
) {
  require history.stylist_called(stylist.name) == stylist
    and history.months(stylist.name, on) == months
  require history.visits.has(visit) and visit.date <= on
  require visit.stylist != stylist.name and stylist.is_away(visit.date)
  claim every month in months {
    every client in month.clients { client.name != visit.client or client.outcome is not :lost }
  }

  rows_are_clients(history, stylist, months, on)
  prove every client in history.clients {
    client.first_visit.client != visit.client or client.outcome_by_rule(stylist.name, on) != :lost
  } by {
    cover_excuses(history, client.value, stylist, visit, on)
  }
}

// Rule 4, on enough clients and closed months, is claimed by `Career.of` and `Evidence.of`.

// Rule 5. A stylist who transfers keeps their level and their evidence.

// On their first day at a new branch, a stylist has the level, promotions, evidence and review that
// they'd have had by staying. By rule 7, they keep those promotions from then on.
pub proof fn a_transfer_keeps_the_career(
  stayed: History,
  standing: Standing,
  moved: History,
  same: Standing,
  name: Str,
  day: Date,
) {
  require stayed.standing(name, day) == standing and moved.standing(name, day) == same
  require stayed.differs_by(:transfer, moved, day)
  claim standing.career == same.career and stayed.shares_a_past(moved, name, day)

  records_leave_the_past_alone(stayed, :transfer, moved, day, name, day)
  a_career_depends_only_on_the_past(stayed, standing, moved, same, name, day)
}

// Nor does a transfer take a return away later, or touch a client whose window had closed. All that
// it can decide is whether a client who didn't come back for the stylist is lost or excused.
pub proof fn a_transfer_keeps_the_returns(
  stayed: History,
  client: NewClient,
  moved: History,
  same: NewClient,
  day: Date,
  name: Str,
  on: Date,
) {
  require stayed.differs_by(:transfer, moved, day)
  require any one in stayed.clients { identical(one.value, client) }
  require any one in moved.clients { identical(one.value, same) }
  require client.first_visit.client == same.first_visit.client
  claim client.outcome_by_rule(name, on) == same.outcome_by_rule(name, on)
    or day.day_number() <= client.window.last_day
      and client.outcome_by_rule(name, on) is some(:lost | :excused_by_transfer)
      and same.outcome_by_rule(name, on) is some(:lost | :excused_by_transfer)

  transfers_make_no_request_late(stayed, moved, day)
  prove stayed.is_a_client(client) and moved.is_a_client(same)
  prove identical(client.visits, same.visits) and client.first_visit == same.first_visit

  client.stylist.keeps_the_past(:transfer, same.stylist.value, day, day)

  // A window depends on leave, and not on transfers.
  prove every days: Days {
    if clients.is_longest_window(days, stayed.rules, client.visits, client.first_visit.date) {
      client.window.last_day == same.window.last_day
    }
  } by {
    window.ends_in_order(
      client.window, days, same.window, days, client.first_visit.date, client.stylist.leave,
    )
  }

  prove client.saw_someone_else_during_leave(on) == same.saw_someone_else_during_leave(on)
  if client.window.last_day < day.day_number() {
    prove client.came_back_to_old_branch() == same.came_back_to_old_branch()
  }
}

// Rule 6. A longtime client keeps the old price for the whole time promised.

// Each promotion promises the price that the lower level had the day before.
pub proof fn a_promotion_makes_a_promise(
  history: History,
  standing: Standing,
  name: Str,
  on: Date,
  rank: Int,
) {
  require history.standing(name, on) == standing
  claim if standing.career.promotions.get(rank) is some(promotion) {
    standing.career.promises.has(Promise { date: promotion.date, price: promotion.from.price })
  }

  if history.stylist_called(name) is some(stylist) and 0 <= rank < standing.career.promotions.size {
    levels.promotion_makes_a_promise(standing.career, history.facts(stylist), on, rank)
  }
}

// No record takes away a promise that was made by its date, even by that day's promotion. While the
// promise runs, the client pays no more than that, and no more than the level's present price,
// which a stranger pays.
pub proof fn a_promise_outlasts_any_record(
  history: History,
  standing: Standing,
  other: History,
  same: Standing,
  quote: Quote,
  kind: RecordKind,
  date: Date,
  name: Str,
  client: Str,
  promise: Promise,
  on: Date,
) {
  require history.standing(name, date) == standing and standing.career.promises.has(promise)
  require prices.is_promised(
    promise,
    prices.days_seen(clients.by_date(history.visits), name, client),
    history.rules.old_price,
    on,
  )
  require history.differs_by(kind, other, date)

  // Taking out or replacing a decision would take back the promise that it made.
  require kind is not :decision or history.stylist_called(name)?.decision_on(date) is none
  require other.standing(name, on) == same and other.quote(name, client, on) == quote
  claim same.career.promises.has(promise)
  claim quote.price() <= promise.price and quote.price() <= same.career.level.price

  if history.stylist_called(name) is some(stylist) and other.stylist_called(name) is some(twin) {
    eve = levels.eve_of(promise.date)
    levels.comes_after_since(standing.career, history.facts(stylist), date)
    records_leave_the_past_alone(history, kind, other, date, name, eve)
    same_past_same_facts(history, other, name, eve)
    namesakes_differ_by(history, kind, other, date)
    levels.same_facts_same_promise(
      standing.career,
      history.facts(stylist),
      date,
      same.career,
      other.facts(twin),
      on,
      promise,
    )
  }
}

// A stylist who has left keeps the level and the promises of their last day.
pub proof fn a_promise_outlasts_the_last_day(
  history: History,
  stylist: Stylist,
  final: Standing,
  last_day: Date,
  standing: Standing,
  on: Date,
) {
  require history.stylist_called(stylist.name) == stylist and stylist.left == last_day
  require history.standing(stylist.name, last_day) == final
  require history.standing(stylist.name, on) == standing and last_day <= on
  claim standing.career.promises == final.career.promises
  claim standing.career.level.name == final.career.level.name
}

// Rule 7. A later record leaves the past alone.

// Until a record takes effect, every stylist has the career that they'd have had without it, and
// any client pays what they would have.
pub proof fn a_record_keeps_earlier_days(
  history: History,
  standing: Standing,
  quote: Quote,
  other: History,
  same: Standing,
  same_quote: Quote,
  kind: RecordKind,
  date: Date,
  name: Str,
  client: Str,
  on: Date,
) {
  require history.standing(name, on) == standing and history.quote(name, client, on) == quote
  require other.standing(name, on) == same and other.quote(name, client, on) == same_quote
  require history.differs_by(kind, other, date) and kind.comes_after(date, on)
  claim standing.career == same.career and quote.price() == same_quote.price()

  records_leave_the_past_alone(history, kind, other, date, name, on)
  a_career_depends_only_on_the_past(history, standing, other, same, name, on)
  quote_follows_standing(history, standing, quote, name, client, on)
  quote_follows_standing(other, same, same_quote, name, client, on)
}

// Nor does a record touch a promotion that's dated on or before it, whenever it's asked about.
pub proof fn a_record_keeps_earlier_promotions(
  history: History,
  on: Date,
  standing: Standing,
  other: History,
  other_on: Date,
  same: Standing,
  kind: RecordKind,
  date: Date,
  name: Str,
  rank: Int,
) {
  require history.standing(name, on) == standing and other.standing(name, other_on) == same
  require history.differs_by(kind, other, date)
  require standing.career.promotions.get(rank) is some(promotion)
    and promotion.date <= date
    and promotion.date <= other_on
  claim same.career.promotions.get(rank) == standing.career.promotions[rank]

  eve = levels.eve_of(standing.career.promotions[rank].date)
  if history.stylist_called(name) is some(stylist) {
    levels.comes_after_since(standing.career, history.facts(stylist), on)
  }

  namesakes_differ_by(history, kind, other, date)
  records_leave_the_past_alone(history, kind, other, date, name, eve)
  a_promotion_never_changes(history, on, standing, other, other_on, same, name, eve, rank)
}

// Nothing that happens after `day` changes a stylist's level, evidence, reviews or status on that
// day. All that later leave can do is move a review's last day that's still to come.
pub proof fn a_career_depends_only_on_the_past(
  history: History,
  standing: Standing,
  other: History,
  same: Standing,
  name: Str,
  day: Date,
) {
  require history.standing(name, day) == standing and other.standing(name, day) == same
  require history.shares_a_past(other, name, day)
  require history.rules.review_days == other.rules.review_days
  claim standing.career.is_the_same_so_far(same.career, day)
  claim if history.has_the_deadlines_of(other, name) { standing.career == same.career }

  same_past_same_facts(history, other, name, day)
  if history.stylist_called(name) is some(stylist) and other.stylist_called(name) is some(twin) {
    levels.same_facts_same_career(
      standing.career,
      history.facts(stylist),
      same.career,
      other.facts(twin),
      day,
    )
  }
}

// A promotion keeps its date, its levels and its evidence, whatever happens from its first day on,
// and whenever it's asked about.
pub proof fn a_promotion_never_changes(
  history: History,
  on: Date,
  standing: Standing,
  other: History,
  other_on: Date,
  same: Standing,
  name: Str,
  day: Date,
  rank: Int,
) {
  require history.standing(name, on) == standing and other.standing(name, other_on) == same
  require history.shares_a_past(other, name, day)
  require standing.career.promotions.get(rank) is some(promotion)
    and promotion.date.day_number() <= day.day_number() + 1
    and promotion.date <= other_on
    and other.stylist_called(name)?.left_before(promotion.date) is none
  claim same.career.promotions.get(rank) == standing.career.promotions[rank]

  same_past_same_facts(history, other, name, day)
  if history.stylist_called(name) is some(stylist) and other.stylist_called(name) is some(twin) {
    levels.same_facts_same_promotion(
      standing.career,
      history.facts(stylist),
      on,
      same.career,
      other.facts(twin),
      other_on,
      day,
      rank,
    )
  }
}

// Whether all that sets these histories apart is records of this kind from `date` on.
internal spec fn History.differs_by(self, kind: RecordKind, other: History, date: Date) -> Bool {
  levels = other.rules.levels
  stylists = other.rules.stylists
  identical(@visits, other.visits)
    and other.rules == Chain { ..@rules, levels, stylists }
    and @rules.levels.size == levels.size
    and @rules.stylists.size == stylists.size
    and (every at, level in @rules.levels { level.differs_by(kind, levels[at], date) })
    and every at, stylist in @rules.stylists { stylist.differs_by(kind, stylists[at], date) }
}

// Whether these histories have the same visits, leave, branches, leavers and terms through `day`,
// and judge the stylist called `name` by the same rules and decisions. Afterward they may differ in
// any way.
pub spec fn History.shares_a_past(self, other: History, name: Str, day: Date) -> Bool {
  clients.share_a_past(@rules, @visits, other.rules, other.visits, day)
    and chain.have_the_same_past(@rules.levels, other.rules.levels, day)
    and @rules.evidence_months == other.rules.evidence_months
    and @stylist_called(name) is some(stylist)
    and other.stylist_called(name) is some(same)
    and stylist.has_the_levels_of(same, day)
}

// Whether no leave can give that stylist's reviews other last days in one than in the other.
pub spec fn History.has_the_deadlines_of(self, other: History, name: Str) -> Bool {
  @rules.review_days is none or @stylist_called(name)?.leave == other.stylist_called(name)?.leave
}

// Rule 8. No decision is due too soon.

// All of the review's days at work were over by the day before.
pub proof fn no_decision_is_due_too_soon(
  history: History,
  stylist: Stylist,
  standing: Standing,
  on: Date,
) {
  require history.stylist_called(stylist.name) == stylist
    and history.standing(stylist.name, on) == standing
  require standing.career.status is :decision_due
  claim levels.falls_short(standing.career.evidence.tally, standing.career.level)
  claim standing.career.open_review() is some(review)
    and history.rules.review_days is some(days)
    and window.days_at_work(stylist.leave, review.opened.day_number() - 1, on.day_number() - 1)
      >= days

  levels.is_due_after_its_days(standing.career, history.facts(stylist), on)
}

// Rule 9. A decision starts the evidence afresh.

// From a decision on, no month of evidence began before it. So that of `since` isn't one, and any
// other has just the clients who first came in it.
pub proof fn a_decision_starts_the_evidence_afresh(
  history: History,
  stylist: Stylist,
  standing: Standing,
  decision: Decision,
  on: Date,
) {
  require history.stylist_called(stylist.name) == stylist
    and history.standing(stylist.name, on) == standing
  require stylist.decisions.has(decision) and decision.date <= on
  claim standing.career.evidence.has_no_month_before(decision.date)
  claim every promotion in standing.career.promotions {
    promotion.date <= decision.date or promotion.evidence.has_no_month_before(decision.date)
  }

  claim every review in standing.career.reviews {
    review.opened <= decision.date or review.evidence.has_no_month_before(decision.date)
  }

  levels.starts_afresh(standing.career, history.facts(stylist), decision, on)
}

// Rule 10. Nobody is promoted, or has a review opened, after their last day.

// Nor is a review of theirs left open.
pub proof fn nobody_is_judged_after_their_last_day(
  history: History,
  stylist: Stylist,
  standing: Standing,
  last_day: Date,
  on: Date,
) {
  require history.stylist_called(stylist.name) == stylist and stylist.left == last_day
  require history.standing(stylist.name, on) == standing
  claim every promotion in standing.career.promotions { promotion.date <= last_day }
  claim every review in standing.career.reviews { review.opened <= last_day }
  claim if last_day < on {
    standing.career.open_review() is none and standing.career.status == :left(last_day)
  }

  levels.comes_after_since(standing.career, history.facts(stylist), on)
}

// Rule 11. Nobody keeps or wins a client by a request made after their last day.

// Whoever is credited with a client served them at a return, or was asked for at one before they
// had left. To win by request, it has to be the latter.
pub proof fn no_late_request_earns_a_client(
  history: History,
  stylist: Stylist,
  months: [Month],
  on: Date,
) {
  require history.stylist_called(stylist.name) == stylist
    and history.months(stylist.name, on) == months
  claim every month in months {
    every client in month.clients { is_earned(client, stylist, history.visits) }
  }

  rows_are_clients(history, stylist, months, on)
  prove every month in months {
    every row in month.clients { is_earned(row, stylist, history.visits) }
  } by {
    row_is_earned(history, stylist, row, on)
  }
}

spec fn is_earned(row: Client, stylist: Stylist, visits: [Visit]) -> Bool {
  row.outcome is not (:kept | :won | :won_by_handover) or any visit in visits {
    visit.client == row.name
      and row.first_visit < visit.date
      and (visit.stylist == stylist.name and row.outcome is not :won
        or visit.requested == stylist.name and stylist.left_before(visit.date) is none)
  }
}
