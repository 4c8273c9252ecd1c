// The record of a time when too few of a stylist's clients came back.
import time { Date }
import ./chain { Level }
import ./evidence { Evidence }

pub type ReviewResult = open | cleared(Date)

// `opened` is its first day. The level's terms and the evidence are those of the day before.
pub data Review { opened: Date, level: Level, evidence: Evidence, result: ReviewResult }

// `reviews` are oldest first, and only the last can be open.
pub fn still_open(reviews: [Review]) -> Review? {
  latest = try reviews.last()
  if latest.result is :open { latest } else { none }
}

// Gives the open review its result, if there is one.
pub fn close(edit reviews: List<Review>, outcome: ReviewResult) {
  if still_open(reviews) is not none { reviews[reviews.size - 1].result = outcome }
}
