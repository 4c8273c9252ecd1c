// Lemmas for the claims in window.stet.
part of window

proof fn all_at_work(leave: [Leave], start: Int, after: Int, through: Int) {
  require start <= after <= through
  require every absence in leave {
    last_day_of(absence) <= after or through < first_day_of(absence)
  }

  claim days_at_work(leave, start, through) == days_at_work(leave, start, after) + through - after
  decreases through - after

  if through > after { all_at_work(leave, start, after, through - 1) }
}

proof fn all_away(leave: [Leave], start: Int, after: Int, through: Int) {
  require start <= after <= through
  require any absence in leave {
    first_day_of(absence) <= after + 1 and through <= last_day_of(absence)
  }

  claim days_at_work(leave, start, through) == days_at_work(leave, start, after)
  decreases through - after

  if through > after { all_away(leave, start, after, through - 1) }
}

// Leave after `day` can't move a window that has ended by then.
pub proof fn later_leave_is_ignored(
  one: Window,
  stylist: Stylist,
  other: Window,
  same: Stylist,
  eve: Date,
  days: Days,
  day: Date,
) {
  require one.lasts(days, eve, stylist.leave) and other.lasts(days, eve, same.leave)
  require stylist.has_the_past_of(same, day)
  claim one.last_day == other.last_day or day.day_number() < min(one.last_day, other.last_day)

  start = eve.day_number()
  end = min(one.last_day, other.last_day)
  if end <= day.day_number() {
    prove every number in start + 1..end + 1 {
      is_away(stylist.leave, number) == is_away(same.leave, number)
    } by {
      date = Date.from_day_number(number)
      away_by_number(stylist, date)
    }

    // Both have used the same days by `end`, so the longer window would have too many.
    same_leave_same_work(stylist.leave, same.leave, start, end)
    if end < one.last_day { work_adds_up(stylist.leave, start, end, one.last_day - 1) }
    if end < other.last_day { work_adds_up(same.leave, start, end, other.last_day - 1) }
  }
}

// A window of more days ends later, and two of as many days end together.
pub proof fn ends_in_order(
  one: Window,
  days: Days,
  other: Window,
  other_days: Days,
  eve: Date,
  leave: [Leave],
) {
  require one.lasts(days, eve, leave) and other.lasts(other_days, eve, leave)
  claim (one.last_day < other.last_day) == (days < other_days)
  claim (one.last_day == other.last_day) == (days == other_days)

  if one.last_day != other.last_day {
    work_adds_up(
      leave,
      eve.day_number(),
      min(one.last_day, other.last_day),
      max(one.last_day, other.last_day) - 1,
    )
  }
}

proof fn away_by_number(stylist: Stylist, date: Date) {
  claim is_away(stylist.leave, date.day_number()) == stylist.is_away(date)
}

proof fn same_leave_same_work(leave: [Leave], other: [Leave], after: Int, through: Int) {
  require every day in after + 1..through + 1 { is_away(leave, day) == is_away(other, day) }
  claim days_at_work(leave, after, through) == days_at_work(other, after, through)
  decreases max(through - after, 0)

  if through > after { same_leave_same_work(leave, other, after, through - 1) }
}

proof fn work_adds_up(leave: [Leave], start: Int, after: Int, through: Int) {
  require after <= through
  claim days_at_work(leave, start, after) <= days_at_work(leave, start, through)
  decreases through - after

  if through > after { work_adds_up(leave, start, after, through - 1) }
}
