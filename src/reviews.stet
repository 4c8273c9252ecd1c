// The record of a time when too few of a stylist's clients came back.
import time { Date }
import ./chain { Days, Leave, Level, Stylist }
import ./evidence { Evidence }
import ./window { Window }

part proofs/reviews

pub type ReviewResult = open | cleared(Date) | decided(Date) | left(Date)

// The level's terms and the evidence are those of the day before it opened.
pub data Review {
  opened: Date,  // Its first day.
  level: Level,
  evidence: Evidence,
  last_day: Date?,  // None if it has no end. It stays open past this day.
  result: ReviewResult,
}

// Returns the last day of a review that opens on the day after `eve`.
pub fn deadline(eve: Date, review_days: Days?, leave: [Leave]) -> Date? {
  claim is_deadline(result, eve, review_days, leave)

  Window.new(eve, try review_days, leave).last_date()
}

pub fn Review.is_overdue(self, on: Date) -> Bool { @last_day is some(day) and day < on }

// `reviews` are oldest first, and only the last can be open.
pub fn still_open(reviews: [Review]) -> Review? {
  // Claims about a status find the review through this, so a slip here would otherwise hide in
  // both.
  claim (result is not none) == (reviews.last()?.result == :open)
  claim result is none or result == reviews.last()

  latest = try reviews.last()
  if latest.result is :open { latest } else { none }
}

// Gives the open review its result, if there is one.
pub fn close(edit reviews: List<Review>, outcome: ReviewResult) {
  claim reviews == closed(old reviews, outcome)

  if still_open(reviews) is not none { reviews[reviews.size - 1].result = outcome }
}

pub spec fn closed(reviews: [Review], outcome: ReviewResult) -> [Review] {
  latest = reviews.last() else return reviews
  if latest.result is not :open { return reviews }
  reviews.with_item_at(reviews.size - 1, Review { ..latest, result: outcome })
}

// Whether this is the stylist's last day of `review_days` at work after `eve`, if they have one.
pub spec fn is_deadline(last_day: Date?, eve: Date, review_days: Days?, leave: [Leave]) -> Bool {
  opaque

  days = review_days else return last_day is none
  any span: Window {
    span.lasts(days, eve, leave) and span.last_date() == last_day
  }
}

// Whether these are the same review, apart from a last day that comes after `day` in both.
pub spec fn Review.is_the_same_so_far(self, other: Review, day: Date) -> Bool {
  other == Review { ..self, last_day: other.last_day }
    and (@last_day == other.last_day or is_after(@last_day, day) and is_after(other.last_day, day))
}

pub spec fn is_after(last_day: Date?, day: Date) -> Bool {
  not (last_day is some(date) and date <= day)
}
