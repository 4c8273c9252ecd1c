// Groups a stylist's new clients by month, and picks the months that it's fair to judge them on.
import time { Date, YearMonth }
import ./chain { Count }
import ./returns { NewClient }

// The clients whose first visit was in one month.
pub data Cohort { month: YearMonth, clients: List<Frozen<NewClient>> }

pub data Tally {
  waiting: Size = 0,
  kept: Size = 0,
  won: Size = 0,
  excused: Size = 0,
  lost: Size = 0,
}

// The months are listed oldest first.
pub data Evidence { months: List<YearMonth>, tally: Tally }

// Returns the oldest month first.
pub fn group_by_month(clients: [Frozen<NewClient>]) -> List<Cohort> {
  by_month = clients.group_by(client => client.first_visit.date.year_month())
  by_month
    .map((month, group) => Cohort { month, clients: group })
    .sorted_by(cohort => cohort.month.first_day())
}

// Counts what these clients mean for the stylist called `name`.
pub fn Tally.of(clients: [Frozen<NewClient>], name: Str, on: Date) -> Tally {
  claim result.waiting
    == clients.count(client => client.stylist.name == name and client.window.is_open(on))
  claim result.lost == clients.count(client => client.outcome_for(name, on) == :lost)
  claim result.returns()
    == clients.count(client => client.outcome_for(name, on) is some(:kept | :won))

  // Neither an open window nor a visit during leave adds to the losses.
  claim result.lost <= clients.count(
    client => not client.window.is_open(on) and not client.saw_someone_else_during_leave(on)
  )

  var tally = Tally {}
  for client in clients {
    match client.outcome_for(name, on) else continue {
      :waiting => tally.waiting += 1
      :kept => tally.kept += 1
      :won => tally.won += 1
      :excused_by_leave | :excused_by_transfer => tally.excused += 1
      :lost => tally.lost += 1
    }
  }

  tally
}

pub fn Tally.returns(self) -> Int { @kept + @won }

// The clients who count for or against the stylist.
pub fn Tally.judged(self) -> Int { @returns() + @lost }

// Whether the month is over, and so is the window of each of this stylist's own clients.
pub fn Cohort.is_closed(self, name: Str, on: Date) -> Bool {
  @month.last_day() < on
    and not @clients.any(client => client.stylist.name == name and client.window.is_open(on))
}

// Returns the latest `limit` closed months from `first_month` on. A month in which no client counts
// is passed over, so that excused clients can't push a good month out.
pub fn Evidence.of(
  cohorts: [Cohort],
  name: Str,
  first_month: YearMonth,
  limit: Count,
  on: Date,
) -> Evidence {
  claim result.tally.waiting == 0 and result.months.size <= limit

  chosen = fair_cohorts(cohorts, name, first_month, limit, on)
  Evidence {
    months: chosen.map(cohort => cohort.month),
    tally: Tally.of(chosen.flat_map(cohort => cohort.clients), name, on),
  }
}

fn fair_cohorts(
  cohorts: [Cohort],
  name: Str,
  first_month: YearMonth,
  limit: Count,
  on: Date,
) -> List<Cohort> {
  claim result.size <= limit
  claim every cohort in result {
    first_month.first_day() <= cohort.month.first_day() and cohort.month.last_day() < on
  }

  // No month is used while one of the stylist's clients from it can still return.
  claim every cohort in result {
    every client in cohort.clients {
      client.stylist.name != name or client.window.last_day < on.day_number()
    }
  }

  var chosen = List<Cohort>()
  for cohort in reverse cohorts {
    if chosen.size == limit or cohort.month.first_day() < first_month.first_day() { break }
    if cohort.is_closed(name, on) and Tally.of(cohort.clients, name, on).judged() > 0 {
      chosen.push(cohort)
    }
  }

  chosen.reversed()
}
