// The rules for a career, a day at a time. Only claims use them.
part of levels

// All that a career depends on.
pub spec data Facts {
  stylist: Stylist,
  levels: List<Level>,
  evidence_months: Count,
  review_days: Days?,
  clients: List<Frozen<NewClient>>,
}

pub spec fn Facts.of(roster: Roster, rules: Chain) -> Facts {
  Facts {
    stylist: roster.stylist,
    levels: rules.levels,
    evidence_months: rules.evidence_months,
    review_days: rules.review_days,
    clients: roster.clients,
  }
}

pub spec fn Facts.roster(self) -> Roster { Roster.of(@stylist, @clients) }

pub spec fn Facts.period(self, first: Int, on: Date) -> Period {
  Period { first, limit: @evidence_months, on }
}

// Where a stylist stands, and what has happened to them. A rank is a place in the list of levels.
pub spec data Course {
  rank: Int,
  last_move: Date,
  first_month: Int,  // The earliest that can be evidence.
  promotions: List<Turn>,
  reviews: List<Hearing>,
  decisions: List<Move>,
  promises: List<Promise>,
  steps: List<Rung>,
}

// The first day of a month, with the rank and first month that the stylist had the day before.
pub spec data Turn { date: Date, rank: Int, first_month: Int }

pub spec data Hearing { opening: Turn, result: ReviewResult }
pub spec data Move { date: Date, from: Int, to: Int }
pub spec data Rung { date: Date, rank: Int }  // Where a promotion or a decision led.

// Whether this career is the course that the rules give by `on`, and is judged on the stylist's own
// clients since their last promotion or decision.
internal spec fn Career.follows_from(self, facts: Facts, on: Date) -> Bool {
  opaque

  course = facts.record(on)
  facts.level_on(course.rank, on) == @level
    and @since == course.last_move
    and facts.are_the_promotions(@promotions, course.promotions)
    and facts.are_the_reviews(@reviews, course.reviews)
    and facts.are_the_decisions(@decisions, course.decisions)
    and @promises == course.promises
    and facts.is_the_evidence(@evidence, course.first_month, on)
    and @status
      == if facts.stylist.left_before(on) is some(last_day) {
        Status.left(last_day)
      } else {
        status_of(@evidence.tally, @level, facts.level_on(course.rank + 1, on), @open_review(), on)
      }
}

// Without decisions, a stylist only ever moves by promotions, a level at a time.
spec fn Career.has_only_climbed(self, facts: Facts, on: Date) -> Bool {
  start = facts.start().rank
  facts.level_on(start + @promotions.size, on) == @level and every step, promotion in @promotions {
    facts.level_on(start + step, eve_of(promotion.date)) == promotion.from
      and facts.level_on(start + step + 1, eve_of(promotion.date)) == promotion.to
  }
}

// Whether all that sets two careers apart is reviews' last days that come after `day`.
pub spec fn Career.is_the_same_so_far(self, other: Career, day: Date) -> Bool {
  other == Career { ..self, reviews: other.reviews }
    and @reviews.size == other.reviews.size
    and every at, review in @reviews { review.is_the_same_so_far(other.reviews[at], day) }
}

// Once a stylist has left, their course stops at their last day, and any open review is closed.
pub spec fn Facts.record(self, on: Date) -> Course {
  last_day = @stylist.left_before(on) else return @course(on)
  @course(last_day).closed(:left(last_day))
}

// The course once everything on that day has happened, for a stylist who hasn't left.
pub spec fn Facts.course(self, on: Date) -> Course {
  opaque

  decreases max(on.day_number() - @stylist.since.day_number(), 0)

  if on <= @stylist.since { return @start() }
  @after_decision(@after_turn(@course(eve_of(on)), on), on)
}

pub spec fn Facts.start(self) -> Course {
  Course {
    rank: @rank_called(@stylist.level),
    last_move: @stylist.since,
    first_month: month_of(@stylist.since),
    promotions: [],
    reviews: [],
    decisions: [],
    promises: [],
    steps: [],
  }
}

// On the first of a month, a review opens, or else any is cleared and a promotion may follow.
pub spec fn Facts.after_turn(self, course: Course, date: Date) -> Course {
  opaque

  if date.day != 1 { return course }

  turn = Turn { date, rank: course.rank, first_month: course.first_month }
  if @is_short(course.rank, course.first_month, eve_of(date)) {
    if course.has_open_review() { return course }
    return Course { ..course, reviews: course.reviews + [Hearing { opening: turn, result: :open }] }
  }

  cleared = course.closed(:cleared(date))
  if not @is_enough(course.rank + 1, course.first_month, eve_of(date)) { return cleared }
  @moved(Course { ..cleared, promotions: course.promotions + [turn] }, course.rank + 1, date)
}

pub spec fn Facts.after_decision(self, course: Course, date: Date) -> Course {
  opaque

  decision = @stylist.decision_on(date) else return course
  move = Move { date, from: course.rank, to: @rank_called(decision.level) }
  decided = course.closed(:decided(date))
  @moved(Course { ..decided, decisions: course.decisions + [move] }, move.to, date)
}

// Evidence starts afresh, and a move up promises the day before's price of the level that's left.
pub spec fn Facts.moved(self, course: Course, rank: Int, date: Date) -> Course {
  promises = if rank > course.rank and @level_on(course.rank, eve_of(date)) is some(left) {
    course.promises + [Promise { date, price: left.price }]
  } else {
    course.promises
  }

  steps = course.steps + [Rung { date, rank }]
  Course { ..course, rank, last_move: date, first_month: first_month_from(date), promises, steps }
}

pub spec fn Course.has_open_review(self) -> Bool {
  @reviews.last() is some(latest) and latest.result is :open
}

pub spec fn Course.closed(self, outcome: ReviewResult) -> Course {
  if not @has_open_review() { return self }
  at = @reviews.size - 1
  Course { ..self, reviews: @reviews.with_item_at(at, Hearing { ..@reviews[at], result: outcome }) }
}

pub spec fn Facts.rank_called(self, name: Str) -> Int {
  @levels.find_where(level => level.name == name) else @levels.size
}

// The level at `rank`, with its terms on `day`.
pub spec fn Facts.level_on(self, rank: Int, day: Date) -> Level? { (try @levels.get(rank)).on(day) }

// Whether, on that day, the clients who came from month `first` on fall short of this level.
pub spec fn Facts.is_short(self, rank: Int, first: Int, on: Date) -> Bool {
  opaque

  level = @level_on(rank, on) else return false
  @judged(first, on) >= level.min_clients
    and not meets(@returned(first, on), @judged(first, on), level)
}

// Whether they meet its requirements.
pub spec fn Facts.is_enough(self, rank: Int, first: Int, on: Date) -> Bool {
  opaque

  level = @level_on(rank, on) else return false
  meets(@returned(first, on), @judged(first, on), level)
}

pub spec fn Facts.returned(self, first: Int, on: Date) -> Int {
  @total(:kept, first, on) + @total(:won, first, on) + @total(:won_by_handover, first, on)
}

pub spec fn Facts.judged(self, first: Int, on: Date) -> Int {
  @returned(first, on) + @total(:lost, first, on)
}

pub spec fn Facts.total(self, outcome: Outcome, first: Int, on: Date) -> Int {
  opaque

  @roster().total(outcome, @period(first, on))
}

internal spec fn Facts.is_the_evidence(self, found: Evidence, first: Int, on: Date) -> Bool {
  found.is_drawn_from(@roster(), @period(first, on))
}

internal spec fn Facts.are_the_promotions(self, shown: [Promotion], turns: [Turn]) -> Bool {
  shown.size == turns.size and every at, promotion in shown { @is_promotion(promotion, turns[at]) }
}

internal spec fn Facts.is_promotion(self, promotion: Promotion, turn: Turn) -> Bool {
  opaque

  eve = eve_of(turn.date)
  promotion.date == turn.date
    and @level_on(turn.rank, eve) == promotion.from
    and @level_on(turn.rank + 1, eve) == promotion.to
    and @is_the_evidence(promotion.evidence, turn.first_month, eve)
}

internal spec fn Facts.are_the_reviews(self, shown: [Review], hearings: [Hearing]) -> Bool {
  shown.size == hearings.size and every at, review in shown {
    review.result == hearings[at].result and @is_opening(review, hearings[at].opening)
  }
}

internal spec fn Facts.is_opening(self, review: Review, turn: Turn) -> Bool {
  eve = eve_of(turn.date)
  review.opened == turn.date
    and @level_on(turn.rank, eve) == review.level
    and @is_the_evidence(review.evidence, turn.first_month, eve)
    and reviews.is_deadline(review.last_day, eve, @review_days, @stylist.leave)
}

pub spec fn Facts.are_the_decisions(self, shown: [AppliedDecision], moves: [Move]) -> Bool {
  shown.size == moves.size and every at, decision in shown {
    decision.date == moves[at].date
      and @level_on(moves[at].from, eve_of(decision.date)) == decision.from
      and @level_on(moves[at].to, eve_of(decision.date)) == decision.to
  }
}

spec fn are_the_steps(steps: [Step], rungs: [Rung]) -> Bool {
  steps.size == rungs.size
    and every at, step in steps { step.date == rungs[at].date and step.rank == rungs[at].rank }
}

pub spec fn eve_of(date: Date) -> Date {
  opaque

  claim result <= date
  claim every earlier: Date {
    if earlier < date { result.day_number() + 1 == date.day_number() }
  }

  date.plus_days(-1) else date
}

spec fn meets(returned: Int, judged: Int, level: Level) -> Bool {
  judged >= level.min_clients and 100 * returned >= level.min_return_percent * judged
}

spec fn earns(tally: Tally, level: Level) -> Bool {
  meets(tally.kept + tally.won, tally.kept + tally.won + tally.lost, level)
}

pub spec fn falls_short(tally: Tally, level: Level) -> Bool {
  tally.kept + tally.won + tally.lost >= level.min_clients and not earns(tally, level)
}
