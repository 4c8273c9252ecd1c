// How long a new client has to come back.
import time { Date }
import ./chain { Days, Leave, Stylist }

// Days are day numbers here, since leave with no end takes a window past the last date.
pub type Window { pub readonly last_day: Int }

// Starts the day after `first_visit`, and lasts for `days` on which the stylist isn't on leave.
// The leave may overlap, and be in any order.
pub fn Window.new(first_visit: Date, days: Days, leave: [Leave]) -> Window {
  // Leave never shortens a window.
  claim result.last_day >= first_visit.day_number() + days
  claim result.lasts(days, first_visit, leave)

  start = first_visit.day_number()
  in_order = leave.sorted_by(absence => first_day_of(absence))
  var day: Int = start, days_left: Int = days
  for at, absence in in_order {
    invariant day >= start and days_left >= 1 and day + days_left >= start + days
    invariant days_at_work(leave, start, day) + days_left == days
    invariant every done in in_order[..at] { last_day_of(done) <= day }

    if last_day_of(absence) <= day { continue }
    days_before = max(first_day_of(absence) - day - 1, 0)
    if days_before >= days_left { break }

    if days_before > 0 {
      proof all_at_work(leave, start, day, day + days_before)
    }

    proof all_away(leave, start, day + days_before, last_day_of(absence))
    days_left -= days_before
    day = last_day_of(absence)
  }

  proof all_at_work(leave, start, day, day + days_left)
  Window { last_day: day + days_left }
}

// A window is still open on its last day.
pub fn Window.is_open(self, on: Date) -> Bool { on.day_number() <= @last_day }

// Returns none if the stylist's leave has no end.
pub fn Window.last_date(self) -> Date? { Date.from_day_number(try time.DayNumber.of(@last_day)) }

const last_calendar_day = 2_932_896  // 9999-12-31

fn first_day_of(absence: Leave) -> Int { absence.from.day_number() }
fn last_day_of(absence: Leave) -> Int { absence.to?.day_number() else last_calendar_day }

// Whether this window ends on the stylist's `days`th day at work after `first_visit`.
pub spec fn Window.lasts(self, days: Int, first_visit: Date, leave: [Leave]) -> Bool {
  days_at_work(leave, first_visit.day_number(), @last_day) == days and not is_away(leave, @last_day)
}

spec fn is_away(leave: [Leave], day: Int) -> Bool {
  any absence in leave { first_day_of(absence) <= day <= last_day_of(absence) }
}

spec fn days_at_work(leave: [Leave], after: Int, through: Int) -> Int {
  decreases max(through - after, 0)

  if through <= after { return 0 }
  days_at_work(leave, after, through - 1) + if is_away(leave, through) { 0 } else { 1 }
}

proof fn all_at_work(leave: [Leave], start: Int, after: Int, through: Int) {
  require start <= after <= through
  require every absence in leave {
    last_day_of(absence) <= after or through < first_day_of(absence)
  }

  claim days_at_work(leave, start, through) == days_at_work(leave, start, after) + through - after
  decreases through - after

  if through > after { all_at_work(leave, start, after, through - 1) }
}

proof fn all_away(leave: [Leave], start: Int, after: Int, through: Int) {
  require start <= after <= through
  require any absence in leave {
    first_day_of(absence) <= after + 1 and through <= last_day_of(absence)
  }

  claim days_at_work(leave, start, through) == days_at_work(leave, start, after)
  decreases through - after

  if through > after { all_away(leave, start, after, through - 1) }
}

// Leave after `day` can't move a window that has ended by then.
pub proof fn later_leave_is_ignored(
  one: Window,
  stylist: Stylist,
  other: Window,
  same: Stylist,
  first_visit: Date,
  days: Days,
  day: Date,
) {
  require one.lasts(days, first_visit, stylist.leave) and other.lasts(days, first_visit, same.leave)
  require stylist.has_the_past_of(same, day)
  claim one.last_day == other.last_day or day.day_number() < min(one.last_day, other.last_day)

  start = first_visit.day_number()
  end = min(one.last_day, other.last_day)
  if end <= day.day_number() {
    prove every number in start + 1..end + 1 {
      is_away(stylist.leave, number) == is_away(same.leave, number)
    } by {
      date = Date.from_day_number(number)
      away_by_number(stylist, date)
      away_by_number(same, date)
      prove date.day_number() == number and date <= day
    }

    same_leave_same_work(stylist.leave, same.leave, start, end)
    if end < one.last_day { work_adds_up(stylist.leave, start, end, one.last_day - 1) }
    if end < other.last_day { work_adds_up(same.leave, start, end, other.last_day - 1) }
  }
}

pub proof fn is_unique(one: Window, other: Window, first_visit: Date, days: Days, leave: [Leave]) {
  require one.lasts(days, first_visit, leave) and other.lasts(days, first_visit, leave)
  claim one.last_day == other.last_day

  if one.last_day != other.last_day {
    work_adds_up(
      leave,
      first_visit.day_number(),
      min(one.last_day, other.last_day),
      max(one.last_day, other.last_day) - 1,
    )
  }
}

proof fn away_by_number(stylist: Stylist, date: Date) {
  claim is_away(stylist.leave, date.day_number()) == stylist.is_away(date)
}

proof fn same_leave_same_work(leave: [Leave], other: [Leave], after: Int, through: Int) {
  require every day in after + 1..through + 1 { is_away(leave, day) == is_away(other, day) }
  claim days_at_work(leave, after, through) == days_at_work(other, after, through)
  decreases max(through - after, 0)

  if through > after { same_leave_same_work(leave, other, after, through - 1) }
}

proof fn work_adds_up(leave: [Leave], start: Int, after: Int, through: Int) {
  require after <= through
  claim days_at_work(leave, start, after) <= days_at_work(leave, start, through)
  decreases through - after

  if through > after { work_adds_up(leave, start, after, through - 1) }
}
