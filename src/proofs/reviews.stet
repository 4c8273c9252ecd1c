// Lemmas for the claims in reviews.stet.
part of reviews

pub proof fn deadlines_alike(
  last_day: Date?,
  stylist: Stylist,
  other: Date?,
  same: Stylist,
  eve: Date,
  review_days: Days?,
  day: Date,
) {
  require is_deadline(last_day, eve, review_days, stylist.leave)
  require is_deadline(other, eve, review_days, same.leave) and stylist.has_the_past_of(same, day)
  claim last_day == other or is_after(last_day, day) and is_after(other, day)
  claim if review_days is none or stylist.leave == same.leave { last_day == other }

  if review_days is some(days) {
    prove every one: Window {
      every twin: Window {
        if one.lasts(days, eve, stylist.leave) and twin.lasts(days, eve, same.leave) {
          one.last_day == twin.last_day
            or stylist.leave != same.leave and day.day_number() < min(one.last_day, twin.last_day)
        }
      }
    } by {
      window.later_leave_is_ignored(one, stylist, twin, same, eve, days, day)
    }
  }
}

pub proof fn has_had_its_days(
  last_day: Date,
  eve: Date,
  review_days: Days?,
  leave: [Leave],
  on: Date,
) {
  require is_deadline(last_day, eve, review_days, leave) and last_day < on
  claim review_days is some(days)
    and window.days_at_work(leave, eve.day_number(), on.day_number() - 1) >= days
}
