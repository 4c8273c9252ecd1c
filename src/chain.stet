// What the chain supplies: its levels, return windows and stylists, and the visits to them.
import csv
import json { Json }
import time { Date }
import unicode

part proofs/chain

pub type Name = Text where not it.is_blank(), "can't be blank"
pub type Money = Decimal(2)
pub type Price = Money where it >= 0
pub type Percent = Int where 0 <= it <= 100
pub type Count = Int where it >= 1
pub type Days = Int where 1 <= it <= 3_652_425  // The calendar has this many, in 10,000 years.

pub const end_of_calendar = Date { year: 9999, month: 12, day: 31 }

pub data Chain {
  branches: List<Name>,
  return_windows: Map<Text, Days>,  // By service. The longest of a client's first day is theirs.
  evidence_months: Count,
  levels: List<Level>,  // Lowest first.
  old_price: OldPriceRule,
  stylists: List<Stylist>,
  review_days: Days? = none,  // Outside the stylist's leave. Without it, a review has no end.
}

// It takes `min_return_percent` both to reach a level and to hold it without a review. Neither is
// decided on fewer than `min_clients`. These terms hold until they're changed.
pub data Level {
  name: Name,
  price: Price,
  min_clients: Count,
  min_return_percent: Percent,
  changes: List<LevelChange> = [],  // In any order.
}

// `from` is its first day. What it leaves out stays as it was the day before.
pub data LevelChange {
  from: Date,
  price: Price? = none,
  min_clients: Count? = none,
  min_return_percent: Percent? = none,
}

// A client is longtime if they saw the stylist on `min_visits` days before a promotion, the first
// of them at least `min_days` before it. They keep the old price for `keep_days`.
pub data OldPriceRule { min_visits: Count, min_days: Days, keep_days: Days }

pub data Stylist {
  name: Name,
  branch: Name,  // Where they were before any transfer.
  level: Name,   // The level that the chain gave them on `since`.
  since: Date,
  leave: List<Leave> = [],
  transfers: List<Transfer> = [],
  decisions: List<Decision> = [],  // In any order.
  left: Date? = none,              // Their last day with the chain.
}

// Both days are included. Leave with no `to` has no end yet.
pub data Leave { from: Date, to: Date? = none }
  where to is none or to is some(last) and from <= last, "leave can't end before it starts"

// `date` is the first day at the new branch.
pub data Transfer { date: Date, branch: Name }

// The chain gives a stylist this level from `date`, whatever their evidence.
pub data Decision { date: Date, level: Name }

pub data Visit {
  date: Date,
  client: Name,
  stylist: Name,
  branch: Name,
  service: Name,
  requested: Name? = none,  // Who the client asked for, which needn't be who they saw.
}

pub Chain is Json
pub Visit is csv.Csv

// A misspelled field is refused, since skipping a stylist's "leave" would count against them.
pub fn read_chain(text: Str) -> Chain { json.decode_strict<Chain>(text) }

// A name as the CSV has it. Two stray quotes are valid CSV, and make one cell of the rows between.
type Cell = Name where is_one_line(it), "can't have a line break (look for a stray quote)"

data Row { date: Date, client: Cell, stylist: Cell, branch: Cell, service: Cell, requested: Cell? }

Row is csv.Csv

pub fn read_visits(text: Str) -> List<Visit> {
  rows = csv.decode<Row>(text, ',', csv.RecordOptions { trim_cells: true })
  var visits = List<Visit>()
  visits.reserve(rows.size)
  for row in take rows {
    Row { date, client, stylist, branch, service, requested } = take row
    visits.push(Visit {
      date,
      client: trimmed(client),
      stylist: trimmed(stylist),
      branch: trimmed(branch),
      service: trimmed(service),
      requested: if take requested is some(name) { trimmed(name) } else { none },
    })
  }

  visits
}

const line_breaks = ascii_set("\r\n")

// A line break around a name is only padding, unless commas show that a row may have come with it.
fn is_one_line(cell: Str) -> Bool {
  cell.find_in(line_breaks) is none
    or not cell.has(',') and unicode.trim(cell).find_in(line_breaks) is none
}

// `trim_cells` only knows plain spaces and tabs, and a no-break space would make one client two.
fn trimmed(take name: Name) -> Name {
  inner = unicode.trim(name)

  // allow(slow-guard): it's only run on a name that was padded, and what's left isn't blank.
  if inner.size < name.size { Text(inner) } else { name }
}

// Returns the level with the terms in force on `date`, and with no changes of its own.
pub fn Level.on(self, date: Date) -> Level {
  claim result.name == @name and result.changes.is_empty()
  claim is_in_force(result.price, @price, @changes, change => change.price, date)
  claim is_in_force(result.min_clients, @min_clients, @changes, change => change.min_clients, date)
  claim is_in_force(
    result.min_return_percent,
    @min_return_percent,
    @changes,
    change => change.min_return_percent,
    date,
  )

  past = @changes.filter(change => change.from <= date)
  Level {
    name: @name,
    price: latest(past, change => change.price) else @price,
    min_clients: latest(past, change => change.min_clients) else @min_clients,
    min_return_percent: latest(past, change => change.min_return_percent) else @min_return_percent,
  }
}

// Returns one term, from the latest change that gives it.
fn latest<T: Plain>(changes: [LevelChange], term: fn(LevelChange) -> T?) -> T? {
  term(try changes.filter(change => term(change) is not none).max_by(change => change.from))
}

pub fn Leave.covers(self, date: Date) -> Bool {
  @from <= date and (@to is none or @to is some(last) and date <= last)
}

pub fn Stylist.is_on_leave(self, date: Date) -> Bool {
  claim result == @is_away(date)

  @leave.any(leave => leave.covers(date))
}

// Returns their last day, if that's before `date`. On the day itself they haven't left yet.
pub fn Stylist.left_before(self, date: Date) -> Date? {
  // Other claims use this too, so a slip here would otherwise hide in both.
  claim (result is not none)
    == (@left is some(last_day) and last_day.day_number() < date.day_number())
  claim result is none or result == @left

  last_day = try @left
  if last_day < date { last_day } else { none }
}

pub fn Stylist.branch_on(self, date: Date) -> Text {
  // They're where their latest transfer took them, in whatever order the transfers are listed.
  claim if every transfer in @transfers { date < transfer.date } {
    result == @branch
  } else {
    any latest in @transfers {
      latest.date <= date
        and result == latest.branch
        and every other in @transfers { other.date <= latest.date or date < other.date }
    }
  }

  past = @transfers.filter(transfer => transfer.date <= date)
  past.max_by(transfer => transfer.date)?.branch else @branch
}

// Returns the decisions that have taken effect by `on`, oldest first.
pub fn Stylist.decisions_so_far(self, on: Date) -> List<Decision> {
  claim every decision in result { @decisions.has(decision) and decision.date <= on }
  claim every decision in @decisions { on < decision.date or result.has(decision) }
  claim if @has_sound_decisions() {
    result.strictly_sorted((one, other) => one.date < other.date)
  }

  @decisions.filter(decision => decision.date <= on).sorted_by(decision => decision.date)
}

// Whether `value` is what some change has set a term to by `date`, with none setting it since, or
// else the level's `own` value, with no change having set it.
pub spec fn is_in_force<T: Exact>(
  value: T,
  own: T,
  changes: [LevelChange],
  term: fn(LevelChange) -> T?,
  date: Date,
) -> Bool {
  if every change in changes { date < change.from or term(change) is none } { return value == own }
  any change in changes {
    change.from <= date and term(change) == value and every other in changes {
      other.from <= change.from or date < other.from or term(other) is none
    }
  }
}

// Whether two records of a level have the same terms through `day`.
pub spec fn Level.has_the_past_of(self, other: Level, day: Date) -> Bool {
  @name == other.name and every date: Date { day < date or @on(date) == other.on(date) }
}

pub spec fn have_the_same_past(levels: [Level], others: [Level], day: Date) -> Bool {
  levels.size == others.size
    and every at, level in levels { level.has_the_past_of(others[at], day) }
}

pub spec fn Stylist.decision_on(self, date: Date) -> Decision? {
  @decisions.first_where(decision => decision.date == date)
}

// Whether the chain gave two records of a stylist the same levels, on the same dates, through
// `day`.
pub spec fn Stylist.has_the_levels_of(self, other: Stylist, day: Date) -> Bool {
  @level == other.level
    and @since == other.since
    and every date: Date { day < date or @decision_on(date) == other.decision_on(date) }
}

// Whether each decision has a day of its own, after `since`.
pub spec fn Stylist.has_sound_decisions(self) -> Bool {
  @decisions.all_distinct(decision => decision.date)
    and every decision in @decisions { @since < decision.date }
}

// `on`, or their last day if that's sooner.
pub spec fn Stylist.stays_until(self, on: Date) -> Date { @left_before(on) else on }

// Whether nothing in their record comes after their last day, if they have one.
pub spec fn Stylist.ends_by_last_day(self) -> Bool {
  last_day = @left else return true
  @since <= last_day
    and (every transfer in @transfers { transfer.date <= last_day })
    and (every decision in @decisions { decision.date <= last_day })
    and every leave in @leave { leave.to is some(end) and end <= last_day }
}

// Reads the leave's own dates, so that it shares no helper with the code that it checks.
pub spec fn Stylist.is_away(self, date: Date) -> Bool {
  any leave in @leave {
    leave.from <= date and not (leave.to is some(last) and last < date)
  }
}

// Whether two records of a stylist have the same leave through `day`, and the same branch before
// it. If one has a last day before `day`, so has the other.
pub spec fn Stylist.has_the_past_of(self, other: Stylist, day: Date) -> Bool {
  every date: Date {
    (day < date or @is_away(date) == other.is_away(date))
      and (day < date or @left_before(date) == other.left_before(date))
      and (day <= date or @branch_on(date) == other.branch_on(date))
  }
}

// The kinds of record that a chain adds as time goes on, each of which has a date.
pub spec type RecordKind = change | transfer | decision | last_day

// Whether a record that's dated `date` has yet to affect any career or price on `day`.
pub spec fn RecordKind.comes_after(self, date: Date, day: Date) -> Bool {
  match self {
    :change | :decision => day < date
    :transfer | :last_day => day <= date
  }
}

// Whether all that sets two versions of a level apart is records of this kind from `date` on.
internal spec fn Level.differs_by(self, kind: RecordKind, other: Level, date: Date) -> Bool {
  if kind is not :change { return other == self }
  other == Level { ..self, changes: other.changes }
    and @changes.filter(change => change.from < date)
      == other.changes.filter(change => change.from < date)
}

// The same, for a stylist.
internal spec fn Stylist.differs_by(self, kind: RecordKind, other: Stylist, date: Date) -> Bool {
  match kind {
    :change => other == self
    :transfer => other == Stylist { ..self, transfers: other.transfers }
      and @transfers.filter(transfer => transfer.date < date)
        == other.transfers.filter(transfer => transfer.date < date)
    :decision => other == Stylist { ..self, decisions: other.decisions }
      and every day: Date { date <= day or @decision_on(day) == other.decision_on(day) }
    :last_day => other == Stylist { ..self, left: other.left }
      and (@left == other.left or @left_before(date) is none and other.left_before(date) is none)
  }
}
