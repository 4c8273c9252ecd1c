import ./chain { Leave, LevelChange }
import ./returns { NewClient }
import ./samples { anns, chain_of, date, junior, leave, leaving_on, with_decisions }

fn career(clients: [Frozen<NewClient>], on: Str) -> Career {
  Career.of(Cohorts.of(junior("Ann"), clients), chain_of([]), date(on))
}

test "a senior's status depends on how many were judged, and how many came back" {
  [_, senior, master] = chain_of([]).levels else panic("there are three levels")
  on = date("2026-07-01")
  expect status_of(Tally { lost: 1, waiting: 9, excused: 9 }, senior, master, none, on)
    == :needs_clients(master)
  expect status_of(Tally { kept: 2 }, senior, master, none, on) == :needs_clients(master)
  expect status_of(Tally { kept: 1, lost: 2 }, senior, master, none, on) == :review_due
  expect status_of(Tally { kept: 2, lost: 2 }, senior, master, none, on) == :needs_returns(master)
  expect status_of(Tally { kept: 2, won: 1, lost: 1 }, senior, master, none, on) == :promotion_due
  expect status_of(Tally { kept: 3 }, master, none, none, on) == :top_level
}

test "a promotion starts with the month after its evidence is in" {
  clients = anns("2026-01-10", 1, 1)
  expect career(clients, "2026-02-09").status is :needs_clients(_)
  expect career(clients, "2026-02-10").status == :promotion_due
  expect career(clients, "2026-02-28").level.name == "Junior"

  promoted = career(clients, each("2026-03-01", "9999-12-31"))
  expect promoted.level.name == "Senior" and promoted.since == date("2026-03-01")
}

test "the next level takes clients who came at the new price" {
  early = anns("2026-01-10", 9, 0) + anns("2026-02-10", 9, 0)
  expect career(early, "2026-12-31").level.name == "Senior"
  expect career(early + anns("2026-03-01", 3, 0), "2026-12-31").promotions
      .map(each_one => each_one.date)
    == [date("2026-03-01"), date("2026-05-01")]
}

// Ann is a Senior from March 1, and falls short from April 10 through July 10.
fn a_bad_march() -> List<Frozen<NewClient>> {
  anns("2026-01-10", 2, 0) + anns("2026-03-10", 0, 2) + anns("2026-06-10", 2, 0)
}

fn results(of: Career) -> List<(Date, reviews.ReviewResult)> {
  of.reviews.map(review => (review.opened, review.result))
}

test "a review opens after a month that ends short, and keeps the level" {
  warned = career(a_bad_march(), each("2026-04-10", "2026-04-30"))
  expect warned.status == :review_due and warned.reviews == []

  reviewed = career(a_bad_march(), each("2026-05-01", "2026-07-10"))
  expect reviewed.status == :under_review and reviewed.level.name == "Senior"
  expect results(reviewed) == [(date("2026-05-01"), :open)]
  expect reviewed.reviews[0].evidence.tally == Tally { lost: 2 }
}

test "a review is cleared after a month that ends with the returns recovered" {
  expect career(a_bad_march(), each("2026-07-11", "2026-07-31")).status == :clearing_due

  cleared = career(a_bad_march(), each("2026-08-01", "9999-12-31"))
  expect cleared.status is :needs_returns(_)
  expect results(cleared) == [(date("2026-05-01"), :cleared(date("2026-08-01")))]
}

// The review of that March opens on May 1, and lasts for ten days.
fn with_deadline(absences: [Leave], on: Str) -> Career {
  ann = Stylist { ..junior("Ann"), leave: absences.list() }
  rules = Chain { ..chain_of([]), review_days: 10 }
  Career.of(Cohorts.of(ann, a_bad_march()), rules, date(on))
}

test "a decision is due after the last day, for as long as the stylist falls short" {
  expect with_deadline([], "2026-05-10").status == :under_review
  expect with_deadline([], each("2026-05-11", "2026-07-10")).status == :decision_due
  expect with_deadline([], "2026-07-11").status == :clearing_due
}

test "a review counts the day that it opens, and no day of leave" {
  (absence, last_day) = each(
    (leave("2026-04-01", "2026-04-30"), "2026-05-10"),
    (leave("2026-04-01", "2026-05-01"), "2026-05-11"),
    (leave("2026-05-10", "2026-05-31"), "2026-06-01"),
    (Leave { from: date("2026-05-11") }, "2026-05-10"),
  )
  expect with_deadline([absence], "2026-05-01").reviews[0].last_day == date(last_day)
}

test "a review has no end without review_days, or when endless leave interrupts it" {
  endless = each(
    career(a_bad_march(), "2026-07-10"),
    with_deadline([Leave { from: date("2026-05-10") }], "2026-07-10"),
  )
  expect endless.status == :under_review and endless.reviews[0].last_day is none
}

test "a stylist can be promoted on the day that their review is cleared" {
  clients = a_bad_march() + anns("2026-06-10", 4, 0)
  expect career(clients, "2026-07-31").status == :promotion_due

  promoted = career(clients, "2026-08-01")
  expect promoted.level.name == "Master"
  expect results(promoted) == [(date("2026-05-01"), :cleared(date("2026-08-01")))]
}

test "the top level is reviewed too, however long after the last visit its terms change" {
  var rules = chain_of([])
  rules.levels.truncate(1)
  rules.levels[0].changes = [
    LevelChange { from: date("2031-06-30"), min_return_percent: 50 },
    LevelChange { from: date("2040-01-01"), min_clients: 5 },
    LevelChange { from: date("9999-11-01"), min_clients: 4 },
  ]
  cohorts = Cohorts.of(junior("Ann"), anns("2026-01-10", 1, 3))
  expect results(Career.of(cohorts, rules, date("9999-12-31")))
    == [(date("2031-07-01"), :cleared(date("2040-02-01"))), (date("9999-12-01"), :open)]
}

test "an easier requirement promotes on the old evidence, however long after the last visit" {
  (from, promoted_on) = each(
    ("2026-02-28", "2026-03-01"),
    ("2026-03-01", "2026-04-01"),
    ("2031-06-30", "2031-07-01"),
    ("9999-11-01", "9999-12-01"),
  )
  var rules = chain_of([])
  rules.levels[0].changes = [LevelChange { from: date("2026-02-01"), price: 31 }]
  rules.levels[1].changes = [LevelChange { from: date(from), min_return_percent: 25 }]
  cohorts = Cohorts.of(junior("Ann"), anns("2026-01-10", 1, 3))
  promoted = Career.of(cohorts, rules, date("9999-12-31"))
  expect promoted.level.name == "Senior" and promoted.since == date(promoted_on)
}

test "a stylist with no clients stays where they are" {
  idle = career([], each("0000-01-01", "9999-12-31"))
  expect idle.level.name == "Junior" and idle.status is :needs_clients(_)
}

fn decided(decisions: [(Str, Str)], clients: [Frozen<NewClient>], on: Str) -> Career {
  ann = with_decisions(junior("Ann"), decisions)
  Career.of(Cohorts.of(ann, clients), chain_of([]), date(on))
}

test "a decision gives any level from its date, closes a review, and isn't a promotion" {
  level = each("Junior", "Senior", "Master")
  decisions = [("2026-05-20", level)]
  expect decided(decisions, a_bad_march(), "2026-05-19") == career(a_bad_march(), "2026-05-19")

  moved = decided(decisions, a_bad_march(), "2026-05-20")
  expect moved.level.name == level and moved.since == date("2026-05-20")
  expect moved.promotions.size == 1 and moved.evidence.months == []
  expect results(moved) == [(date("2026-05-01"), :decided(date("2026-05-20")))]
}

test "after a decision, the months that begin on or after it lead to promotions as usual" {
  (day, level) = each(("2026-06-01", "Senior"), ("2026-06-02", "Junior"))
  expect decided([(day, "Junior")], a_bad_march(), "2026-08-01").level.name == level
}

test "a decision on the first of a month comes after that day's promotion, opening or clearing" {
  promoted = decided([("2026-03-01", "Junior")], a_bad_march(), "2026-03-01")
  expect promoted.promotions == career(a_bad_march(), "2026-03-01").promotions
  expect promoted.decisions[0].from.name == "Senior" and promoted.level.name == "Junior"

  may = date("2026-05-01")
  expect results(decided([("2026-05-01", "Senior")], a_bad_march(), "2026-05-01"))
    == [(may, :decided(may))]
  expect results(decided([("2026-08-01", "Senior")], a_bad_march(), "2026-08-01"))
    == [(may, :cleared(date("2026-08-01")))]
}

test "decisions may be in any order, and as late as the calendar's last day" {
  late = decided([("9999-12-31", "Junior"), ("9999-12-02", "Master")], a_bad_march(), "9999-12-31")
  expect late.decisions.map(one => (one.from.name[..], one.to.name[..]))
    == [("Senior", "Master"), ("Master", "Junior")]
}

fn leaving(last_day: Str, on: Str, decisions: [(Str, Str)] = []) -> Career {
  ann = leaving_on(last_day, with_decisions(junior("Ann"), decisions))
  Career.of(Cohorts.of(ann, a_bad_march()), chain_of([]), date(on))
}

test "a stylist's last day is like any other, and they have left from the next" {
  last_day = each("2026-01-01", "2026-02-28", "2026-05-01", "2026-07-31", "9999-12-31")
  expect leaving(last_day, on: last_day) == career(a_bad_march(), last_day)
  expect leaving("2026-02-28", on: each("2026-03-01", "9999-12-31")).status
    == :left(date("2026-02-28"))
}

test "a promotion can come on the last day, but not after it" {
  (last_day, level) = each(("2026-02-28", "Junior"), ("2026-03-01", "Senior"))
  expect leaving(last_day, on: each("2026-03-01", "9999-12-31")).level.name == level
}

test "a review can open or be cleared on the last day, and after it can only close" {
  may = date("2026-05-01")
  on = each("2026-08-01", "9999-12-31")
  expect results(leaving("2026-04-30", on)) == []
  expect results(leaving("2026-08-01", on)) == [(may, :cleared(date("2026-08-01")))]

  last_day = each("2026-05-01", "2026-07-31")
  expect results(leaving(last_day, on)) == [(may, :left(date(last_day)))]
}

test "a decision on the last day gives its level, and is what closes the review" {
  gone = leaving("2026-05-20", "2026-05-21", [("2026-05-20", "Junior")])
  expect gone.level.name == "Junior" and gone.status == :left(date("2026-05-20"))
  expect results(gone) == [(date("2026-05-01"), :decided(date("2026-05-20")))]
}
