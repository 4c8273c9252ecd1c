// The record of a time when too few of a stylist's clients came back.
import time { Date }
import ./chain { Days, Leave, Level }
import ./evidence { Evidence }
import ./window { Window }

pub type ReviewResult = open | cleared(Date) | decided(Date)

// The level's terms and the evidence are those of the day before it opened.
pub data Review {
  opened: Date,  // Its first day.
  level: Level,
  evidence: Evidence,
  last_day: Date?,  // None if it has no end. It stays open past this day.
  result: ReviewResult,
}

// Returns the last day of a review that opens on the day after `eve`.
pub fn deadline(eve: Date, review_days: Days?, leave: [Leave]) -> Date? {
  Window.new(eve, try review_days, leave).last_date()
}

pub fn Review.is_overdue(self, on: Date) -> Bool { @last_day is some(day) and day < on }

// `reviews` are oldest first, and only the last can be open.
pub fn still_open(reviews: [Review]) -> Review? {
  latest = try reviews.last()
  if latest.result is :open { latest } else { none }
}

// Gives the open review its result, if there is one.
pub fn close(edit reviews: List<Review>, outcome: ReviewResult) {
  if still_open(reviews) is not none { reviews[reviews.size - 1].result = outcome }
}
