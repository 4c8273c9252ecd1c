// Groups a stylist's new clients by month, and picks the months that it's fair to judge them on.
import time { Date, YearMonth }
import ./chain { Count, Stylist }
import ./returns { NewClient, Outcome }

part proofs/evidence

// The clients whose first visit was in one month. The month of the stylist's `since` also has those
// who first came before it.
pub data Cohort { month: YearMonth, clients: List<Frozen<NewClient>> }

// A stylist, and the clients who count for or against them. Each of `clients` is in exactly one
// cohort, and the oldest month comes first.
pub type Cohorts {
  pub readonly stylist: Stylist,
  pub readonly months: List<Cohort>,
  pub readonly clients: ProofOnly<List<Frozen<NewClient>>>,
}
  claim every later in 0..@months.size {
    every at in 0..later {
      month_number(@months[at].month) < month_number(@months[later].month)
    }
  }
  claim every cohort in @months { Roster.of(@stylist, @clients).has_cohort(cohort) }
  claim every client in @clients {
    any cohort in @months {
      month_number(cohort.month) == month_joined(client.value, @stylist)
    }
  }

pub data Tally {
  waiting: Size = 0,
  kept: Size = 0,
  won: Size = 0,  // By request or by handover.
  excused: Size = 0,
  lost: Size = 0,
}

// The months are listed oldest first.
pub data Evidence { months: List<YearMonth>, tally: Tally }

// `concerned` are the clients who started with this stylist, or whose return they earned. One who
// first came before the stylist's `since` counts only by a handover, and joins the month of
// `since`.
pub fn Cohorts.of(stylist: Stylist, concerned: [Frozen<NewClient>]) -> Cohorts {
  claim identical(result.stylist, stylist)
  claim identical(result.clients, concerned.filter(client => client.counts_by_rule(stylist)))

  clients = concerned.filter(client => client.counts_for(stylist))
  by_month = clients.group_by(client => max(client.first_visit.date, stylist.since).year_month())
  proof groups_are_months(Roster.of(stylist, clients))
  months = by_month
    .map((month, group) => Cohort { month, clients: group })
    .sorted_by(cohort => cohort.month.first_day())
  Cohorts { stylist, months, clients: proof_only(clients) }
}

// Counts what these clients mean for the stylist called `name`.
internal fn Tally.of(clients: [Frozen<NewClient>], name: Str, on: Date) -> Tally {
  claim result.waiting
    == clients.count(client => client.stylist.name == name and client.window.is_open(on))
  claim result.is_count_of(clients, name, on)

  // Neither an open window nor a visit during leave adds to the losses.
  claim result.lost <= clients.count(
    client => not client.window.is_open(on) and not client.saw_someone_else_during_leave(on)
  )

  var tally = Tally {}
  for at, client in clients {
    invariant tally.is_count_of(clients[..at], name, on)

    match client.outcome_for(name, on) else continue {
      :waiting => tally.waiting += 1
      :kept => tally.kept += 1
      :won | :won_by_handover => tally.won += 1
      :excused_by_leave | :excused_by_transfer => tally.excused += 1
      :lost => tally.lost += 1
    }
  }

  proof open_windows_are_waiting(clients, name, on)
  proof losses_are_fair(clients, name, on)
  tally
}

pub fn Tally.returns(self) -> Int { @kept + @won }

// The clients who count for or against the stylist.
pub fn Tally.judged(self) -> Int { @returns() + @lost }

// Whether the month is over, and so is the window of each of this stylist's own clients.
pub fn Cohort.is_closed(self, name: Str, on: Date) -> Bool {
  claim result
    == (month_number(@month) < month_of(on) and count_with(:waiting, @clients, name, on) == 0)

  proof open_windows_are_waiting(@clients, name, on)
  @month.last_day() < on
    and not @clients.any(client => client.stylist.name == name and client.window.is_open(on))
}

// Returns the latest `limit` closed months that begin on or after `from`. A month in which no
// client counts is passed over, so that excused clients can't push a good month out.
internal fn Evidence.of(cohorts: Cohorts, from: Date, limit: Count, on: Date) -> Evidence {
  spec period = Period { first: first_month_from(from), limit, on }

  claim result.tally.waiting == 0 and result.months.size <= limit
  claim result.is_drawn_from(cohorts.roster(), period)

  chosen = fair_cohorts(cohorts, from, limit, on)
  proof totals_of_cohorts(cohorts.roster(), chosen, on)
  proof nobody_waits_in_evidence(cohorts.roster(), period)
  Evidence {
    months: chosen.map(cohort => cohort.month),
    tally: Tally.of(chosen.flat_map(cohort => cohort.clients), cohorts.stylist.name, on),
  }
}

fn fair_cohorts(cohorts: Cohorts, from: Date, limit: Count, on: Date) -> List<Cohort> {
  spec period = Period { first: first_month_from(from), limit, on }

  claim result.size <= limit
  claim every cohort in result {
    from <= cohort.month.first_day() and cohort.month.last_day() < on
  }

  // No month is used while one of the stylist's clients from it can still return.
  claim every cohort in result {
    every client in cohort.clients {
      client.stylist.name != cohorts.stylist.name or client.window.last_day < on.day_number()
    }
  }

  claim result.map(cohort => month_number(cohort.month)) == cohorts.roster().evidence_months(period)
  claim every cohort in result { cohorts.roster().has_cohort(cohort) }

  name = cohorts.stylist.name
  var chosen = List<Cohort>()
  for at, cohort in reverse cohorts.months {
    // Every usable month so far has been chosen, newest first.
    invariant identical(chosen.reversed(), usable(cohorts.months[at..], name, period))

    if chosen.size == limit or cohort.month.first_day() < from { break }

    if cohort.is_closed(name, on) and Tally.of(cohort.clients, name, on).judged() > 0 {
      chosen.push(cohort)
    }
  }

  proof latest_usable_are_evidence(cohorts, chosen.reversed(), period)
  chosen.reversed()
}

// The rest says what evidence is, from a plain list of clients. It numbers the months in order.

// A stylist, and the clients who count for or against them.
pub spec data Roster { stylist: Stylist, clients: List<Frozen<NewClient>> }

// Evidence on the day `on` comes from up to `limit` months that are over, from month `first` on.
pub spec data Period { first: Int, limit: Int, on: Date }

pub spec fn Roster.of(stylist: Stylist, clients: [Frozen<NewClient>]) -> Roster {
  Roster { stylist, clients }
}

pub spec fn Cohorts.roster(self) -> Roster { Roster.of(@stylist, @clients) }

pub spec fn month_number(month: YearMonth) -> Int { 12 * month.year + month.month }
pub spec fn month_of(date: Date) -> Int { 12 * date.year + date.month }

// The first month that begins on or after `date`.
pub spec fn first_month_from(date: Date) -> Int {
  month_of(date) + if date.day == 1 { 0 } else { 1 }
}

// The month of a client's first visit, or that of the stylist's `since` if it's later.
pub spec fn month_joined(client: NewClient, stylist: Stylist) -> Int {
  max(month_of(client.first_visit.date), month_of(stylist.since))
}

pub spec fn Roster.clients_of(self, month: Int) -> [Frozen<NewClient>] {
  @clients.filter(client => month_joined(client.value, @stylist) == month)
}

pub spec fn Roster.has_cohort(self, cohort: Cohort) -> Bool {
  identical(cohort.clients, @clients_of(month_number(cohort.month)))
}

pub spec fn count_with(outcome: Outcome, clients: [Frozen<NewClient>], name: Str, on: Date) -> Int {
  clients.count(client => client.outcome_by_rule(name, on) == outcome)
}

internal spec fn Tally.is_count_of(
  self,
  clients: [Frozen<NewClient>],
  name: Str,
  on: Date,
) -> Bool {
  @waiting == count_with(:waiting, clients, name, on)
    and @kept == count_with(:kept, clients, name, on)
    and @won
      == count_with(:won, clients, name, on) + count_with(:won_by_handover, clients, name, on)
    and @lost == count_with(:lost, clients, name, on)
    and @excused
      == count_with(:excused_by_leave, clients, name, on)
        + count_with(:excused_by_transfer, clients, name, on)
}

// Whether none of a month's clients is waiting, and at least one counts.
pub spec fn can_be_judged(clients: [Frozen<NewClient>], name: Str, on: Date) -> Bool {
  count_with(:waiting, clients, name, on) == 0
    and count_with(:kept, clients, name, on)
        + count_with(:won, clients, name, on)
        + count_with(:won_by_handover, clients, name, on)
        + count_with(:lost, clients, name, on)
      > 0
}

pub spec fn latest<T: Exact>(items: [T], limit: Int) -> [T] {
  items[items.size - max(min(limit, items.size), 0)..]
}

pub spec fn Roster.count(self, outcome: Outcome, month: Int, on: Date) -> Int {
  count_with(outcome, @clients_of(month), @stylist.name, on)
}

pub spec fn Roster.is_fair(self, month: Int, on: Date) -> Bool {
  can_be_judged(@clients_of(month), @stylist.name, on)
}

// The period's latest months that can be judged.
pub spec fn Roster.evidence_months(self, period: Period) -> [Int] {
  past = range_list(period.first, month_of(period.on))
  latest(past.filter(month => @is_fair(month, period.on)), period.limit)
}

pub spec fn Roster.total(self, outcome: Outcome, period: Period) -> Int {
  @evidence_months(period).sum(month => @count(outcome, month, period.on))
}

// Whether this has just the right months, and counts each of their clients once.
internal spec fn Evidence.is_drawn_from(self, roster: Roster, period: Period) -> Bool {
  opaque

  @months.map(month => month_number(month)) == roster.evidence_months(period)
    and @tally.waiting == 0
    and @tally.kept == roster.total(:kept, period)
    and @tally.won == roster.total(:won, period) + roster.total(:won_by_handover, period)
    and @tally.lost == roster.total(:lost, period)
    and @tally.excused
      == roster.total(:excused_by_leave, period) + roster.total(:excused_by_transfer, period)
}

pub spec fn Evidence.has_no_month_before(self, date: Date) -> Bool {
  every month in @months { date <= month.first_day() }
}
