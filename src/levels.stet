// Turns a stylist's evidence into promotions and reviews.
import time { Date }
import ./chain { Count, Level, Stylist }
import ./evidence { Cohorts, Evidence, Tally }

pub type Status =
  | under_review  // Too few clients return for the level that they hold.
  | promotion_due  // They move up next month, if that's still so on the last day of this one.
  | needs_clients(Level)  // Too few clients have been judged for this level, which is their next.
  | needs_returns(Level)  // Enough have been judged, but too few of them came back.
  | top_level

// `date` is the first day at the new level.
pub data Promotion { date: Date, from: Level, to: Level, evidence: Evidence }

pub data Career {
  level: Level,
  since: Date,
  promotions: List<Promotion>,  // Oldest first.
  evidence: Evidence,           // At the present level.
  status: Status,
}

pub fn status_of(tally: Tally, level: Level, next: Level?) -> Status {
  claim (result is :under_review) == falls_short(tally, level)
  claim (result is :promotion_due)
    == (not falls_short(tally, level) and next is some(above) and earns(tally, above))

  // Nobody faces a review without losing a client, however many are waiting or excused.
  claim if tally.lost == 0 { result is not :under_review }

  if has_clients_for(tally, level) and not has_returns_for(tally, level) { return :under_review }
  goal = next else return :top_level
  if not has_clients_for(tally, goal) { return :needs_clients(goal) }
  if has_returns_for(tally, goal) { :promotion_due } else { :needs_returns(goal) }
}

fn has_clients_for(tally: Tally, level: Level) -> Bool { tally.judged() >= level.min_clients }

fn has_returns_for(tally: Tally, level: Level) -> Bool {
  tally.returns() * 100 >= level.min_return_percent * tally.judged()
}

// Follows a stylist from their `since` to `on`. `ladder` is the level that they had then, and those
// above it. Each promotion is decided on the last day of a month, from what was known on that day.
pub fn Career.of(
  stylist: Stylist,
  cohorts: Cohorts,
  ladder: [Level],
  evidence_months: Count,
  on: Date,
) -> Career {
  require not ladder.is_empty()
  claim result.promotions.size < ladder.size and result.level == ladder[result.promotions.size]
  claim every step, promotion in result.promotions {
    promotion.from == ladder[step]
      and promotion.to == ladder[step + 1]
      and earns(promotion.evidence.tally, promotion.to)
  }

  claim every promotion in result.promotions { promotion.evidence.tally.waiting == 0 }
  claim result.evidence.tally.waiting == 0
  claim (result.status is :under_review) == falls_short(result.evidence.tally, result.level)

  last_event =
    cohorts.months.flat_map(cohort => cohort.clients.map(client => client.last_event(on))).max()
  var promotions = List<Promotion>(), since = stylist.since, month = stylist.since.year_month()
  while month.last_day() < on and promotions.size + 1 < ladder.size {
    from = ladder[promotions.size]
    to = ladder[promotions.size + 1]
    evidence =
      Evidence.of(cohorts, stylist.name, since.year_month(), evidence_months, month.last_day())
    next_month = month.plus_months(1) else panic("`on` is in a later month")
    if status_of(evidence.tally, from, to) is :promotion_due {
      since = next_month.first_day()
      promotions.push(Promotion { date: since, from, to, evidence })
    }

    // With nothing left to happen, every later month would be decided like this one.
    if not (last_event is some(day) and month.first_day().day_number() <= day) { break }
    month = next_month
  }

  level = ladder[promotions.size]
  evidence = Evidence.of(cohorts, stylist.name, since.year_month(), evidence_months, on)
  status = status_of(evidence.tally, level, ladder.get(promotions.size + 1))
  Career { level, since, promotions, evidence, status }
}

spec fn earns(tally: Tally, level: Level) -> Bool {
  clients = tally.kept + tally.won + tally.lost
  clients >= level.min_clients
    and 100 * (tally.kept + tally.won) >= level.min_return_percent * clients
}

spec fn falls_short(tally: Tally, level: Level) -> Bool {
  tally.kept + tally.won + tally.lost >= level.min_clients and not earns(tally, level)
}
