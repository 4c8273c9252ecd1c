// How long a new client has to come back, or a stylist under review has to recover.
import time { Date }
import ./chain { Days, Leave, Stylist, end_of_calendar }

part proofs/window

// Days are day numbers here, since leave with no end takes a window past the last date.
pub type Window { pub readonly last_day: Int }

// Starts the day after `eve`, and lasts for `days` on which the stylist isn't on leave.
// The leave may overlap, and be in any order.
pub fn Window.new(eve: Date, days: Days, leave: [Leave]) -> Window {
  // Leave never shortens a window.
  claim result.last_day >= eve.day_number() + days
  claim result.lasts(days, eve, leave)

  start = eve.day_number()
  in_order = leave.sorted_by(absence => first_day_of(absence))
  var day: Int = start, days_left: Int = days
  for at, absence in in_order {
    invariant day >= start and days_left >= 1 and day + days_left >= start + days
    invariant days_at_work(leave, start, day) + days_left == days
    invariant every done in in_order[..at] { last_day_of(done) <= day }

    if last_day_of(absence) <= day { continue }
    days_before = max(first_day_of(absence) - day - 1, 0)
    if days_before >= days_left { break }

    if days_before > 0 {
      proof all_at_work(leave, start, day, day + days_before)
    }

    proof all_away(leave, start, day + days_before, last_day_of(absence))
    days_left -= days_before
    day = last_day_of(absence)
  }

  proof all_at_work(leave, start, day, day + days_left)
  Window { last_day: day + days_left }
}

// A window is still open on its last day.
pub fn Window.is_open(self, on: Date) -> Bool { on.day_number() <= @last_day }

// Returns none if it's past the end of the calendar, as it does when endless leave interrupts it.
pub fn Window.last_date(self) -> Date? {
  claim if result is some(date) { date.day_number() == @last_day }
  claim every date: Date {
    if date.day_number() == @last_day { result == date }
  }

  Date.from_day_number(try time.DayNumber.of(@last_day))
}

fn first_day_of(absence: Leave) -> Int { absence.from.day_number() }
fn last_day_of(absence: Leave) -> Int { absence.to?.day_number() else end_of_calendar.day_number() }

// Whether this window ends on the stylist's `days`th day at work after `eve`.
pub spec fn Window.lasts(self, days: Int, eve: Date, leave: [Leave]) -> Bool {
  days_at_work(leave, eve.day_number(), @last_day) == days and not is_away(leave, @last_day)
}

spec fn is_away(leave: [Leave], day: Int) -> Bool {
  any absence in leave { first_day_of(absence) <= day <= last_day_of(absence) }
}

pub spec fn days_at_work(leave: [Leave], after: Int, through: Int) -> Int {
  decreases max(through - after, 0)

  if through <= after { return 0 }
  days_at_work(leave, after, through - 1) + if is_away(leave, through) { 0 } else { 1 }
}
