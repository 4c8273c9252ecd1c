// What a client pays a stylist who has been promoted.
import time { Date }
import ./chain { OldPriceRule, Price }
import ./levels { Career, Promotion }

pub type Quote =
  | regular(Price)
  | protected(Price, Date?)  // With its last day, unless that's past the end of the calendar.

pub fn Quote.price(self) -> Price {
  match self {
    :regular(price) | :protected(price, _) => price
  }
}

// `visit_days` are the days on which the client saw this stylist, with none repeated.
pub fn quote(career: Career, visit_days: [Date], rule: OldPriceRule, on: Date) -> Quote {
  // Nobody pays more than a stranger, or more than any price that they were promised.
  claim result.price() <= career.level.price
  claim every promotion in career.promotions {
    if is_promised(promotion, visit_days, rule, on) { result.price() <= promotion.from.price }
  }

  // Nobody gets a lower price without a promise.
  claim result.price() == career.level.price or any promotion in career.promotions {
    is_promised(promotion, visit_days, rule, on) and result.price() == promotion.from.price
  }

  var best = Quote.regular(career.level.price)

  // The newest comes first, so that of two promises of one price, the longer is quoted.
  for promotion in reverse career.promotions {
    is_running = 0 <= time.days_between(promotion.date, on) < rule.keep_days
    if is_running
        and promotion.from.price < best.price()
        and is_longtime(visit_days, rule, promotion.date) {
      best = :protected(promotion.from.price, promotion.date.plus_days(rule.keep_days - 1))
    }
  }

  best
}

fn is_longtime(visit_days: [Date], rule: OldPriceRule, on: Date) -> Bool {
  visit_days.count(day => day < on) >= rule.min_visits
    and visit_days.any(day => time.days_between(day, on) >= rule.min_days)
}

spec fn is_promised(
  promotion: Promotion,
  visit_days: [Date],
  rule: OldPriceRule,
  on: Date,
) -> Bool {
  start = promotion.date.day_number()
  start <= on.day_number() < start + rule.keep_days
    and visit_days.count(day => day < promotion.date) >= rule.min_visits
    and any day in visit_days { day.day_number() + rule.min_days <= start }
}
