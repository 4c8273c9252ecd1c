// What a stylist charges from day to day, so that a quote needn't follow their career again.
part of levels

// Both lists are oldest first.
pub type Pricing { first_rank: Size, steps: List<Step>, pub readonly promises: List<Promise> }

// Follows the stylist's career as far as `until`.
internal fn Pricing.of(cohorts: Cohorts, rules: Chain, until: Date) -> Pricing {
  spec facts = Facts.of(cohorts.roster(), rules)

  proved require cohorts.stylist.has_sound_decisions()
  claim every on: Date { until < on or result.is_right_on(on, facts) }

  progress = Progress.of(Sources.new(cohorts, rules, until), until)
  pricing = Pricing {
    first_rank: rank_of(cohorts.stylist.level, rules.levels),
    steps: progress.steps,
    promises: progress.promises,
  }

  prove every on: Date {
    if on <= until { pricing.is_right_on(on, facts) }
  } by {
    shows_earlier_day(pricing, facts, until, on)
  }

  pricing
}

// What a stranger pays.
internal fn Pricing.price_on(self, on: Date, levels: [Level]) -> Price {
  levels[@rank_on(on)].on(on).price
}

fn Pricing.rank_on(self, on: Date) -> Size {
  @steps.last_where(step => step.date <= on)?.rank else @first_rank
}

// Whether this has the level that the rules give on that day, and just the promises made by then.
// It may have later ones too.
internal spec fn Pricing.is_right_on(self, on: Date, facts: Facts) -> Bool {
  course = facts.record(on)
  @rank_on(on) == course.rank
    and (every promise in @promises { on < promise.date or course.promises.has(promise) })
    and every promise in course.promises { on < promise.date or @promises.has(promise) }
}
