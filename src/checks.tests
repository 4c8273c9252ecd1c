import ./chain { Leave, LevelChange, Transfer }
import ./samples { asking_for, chain_of, date, junior, leave, leaving_on, visit, with_decisions }

fn refusal(rules: Chain, visits: [Visit] = []) -> Text {
  check_records(rules, visits) catch problem { return "{problem}" }
  "accepted"
}

fn moving_to(branches: [Str]) -> Chain {
  transfers = branches.map(branch => Transfer { date: date("2026-03-01"), branch })
  chain_of([Stylist { ..junior("Ann"), transfers }])
}

test "names in the chain are known, and not repeated" {
  rules = chain_of([junior("Ann")])
  expect refusal(rules) == "accepted"
  expect refusal(Chain { ..rules, levels: rules.levels + rules.levels })
    == `two levels are called "Junior"`
  expect refusal(Chain { ..rules, levels: [] }) == `Ann's level "Junior" isn't one of the levels`
  expect refusal(Chain { ..rules, branches: ["South"] })
    == `Ann's branch "North" isn't one of the branches`
  expect refusal(chain_of([junior("Ann"), junior("Ann")])) == `two stylists are called "Ann"`
}

test "a level has at most one change on a date, which another level may share" {
  var rules = chain_of([junior("Ann")])
  july = LevelChange { from: date("2026-07-01"), price: 42 }
  for edit level in rules.levels {
    level.changes = [july, LevelChange { from: date("2026-03-01") }]
  }

  expect refusal(rules) == "accepted"

  rules.levels[2].changes.push(each(july, LevelChange { from: july.from, min_clients: 5 }))
  expect refusal(rules) == `the level "Master" has two changes on 2026-07-01`
}

test "a transfer is to one known branch" {
  expect refusal(moving_to(["South"])) == "accepted"
  expect refusal(moving_to(["West"])) == `Ann's branch "West" isn't one of the branches`
  expect refusal(moving_to(["South", "North"])) == "Ann has two transfers on 2026-03-01"
}

fn deciding(decisions: [(Str, Str)]) -> Chain {
  bo = with_decisions(junior("Bo"), [("2026-03-01", "Senior")])
  chain_of([bo, with_decisions(junior("Ann"), decisions)])
}

test "a decision has a known level, and a day of its own after the stylist's since" {
  expect refusal(deciding([("2026-03-01", "Master"), ("2026-01-02", "Junior")])) == "accepted"
  expect refusal(deciding([("9999-12-31", "Lead")]))
    == `Ann's decision on 9999-12-31: "Lead" isn't one of the levels`

  early = each("2026-01-01", "0000-01-01")
  expect refusal(deciding([(early, "Senior")]))
    == "Ann's decision on {early} isn't after their \"since\""

  again = ("2026-03-01", each("Junior", "Senior"))
  expect refusal(deciding([("2026-03-01", "Junior"), ("2026-05-01", "Junior"), again]))
    == "Ann has two decisions on 2026-03-01"
}

test "a stylist's since, transfers, decisions and leave may reach their last day, but not pass it" {
  ann = junior("Ann")
  transfers: List<Transfer> = [Transfer { date: date("2026-03-01"), branch: "South" }]
  absences: List<Leave> = [leave("2026-01-05", "2026-01-06"), leave("2026-02-01", "2026-03-01")]
  (stylist, complaint) = each(
    (Stylist { ..ann, since: date("2026-03-01") }, `before their "since"`),
    (Stylist { ..ann, transfers }, "but has a later transfer"),
    (with_decisions(ann, [("2026-03-01", "Senior")]), "but has a later decision"),
    (Stylist { ..ann, leave: absences }, "but has leave that doesn't end by then"),
  )
  expect refusal(chain_of([leaving_on("2026-03-01", stylist)])) == "accepted"
  expect refusal(chain_of([leaving_on("2026-02-28", stylist)]))
    == "Ann left on 2026-02-28, {complaint}"
}

test "leave with no end passes any last day" {
  away = Stylist { ..junior("Ann"), leave: [Leave { from: date("2026-02-01") }] }
  left = each("2026-01-31", "2026-02-01", "9999-12-31")
  expect refusal(chain_of([leaving_on(left, away)]))
    == "Ann left on {left}, but has leave that doesn't end by then"
}

test "a visit names only what the chain has" {
  rules = chain_of([junior("Ann")])
  good = visit("2026-01-05", "cy", "Ann")
  expect refusal(rules, [good, asking_for("Ann", good)]) == "accepted"

  (bad, complaint) = each(
    (Visit { ..good, stylist: "Anne" }, `"Anne" isn't one of the stylists`),
    (asking_for("ann", good), `"ann" isn't one of the stylists`),
    (Visit { ..good, branch: "West" }, `"West" isn't one of the branches`),
    (Visit { ..good, service: "perm" }, `"perm" has no return window`),
  )
  expect refusal(rules, [good, bad]) == "cy's visit on 2026-01-05: {complaint}"
}
