import ./samples { chain_of, date, junior, leave, visit }

test "of two visits on a client's first day, the first listed decides only their stylist" {
  cut = visit("2026-01-05", "cy", "Ann")
  color = Visit { ..visit("2026-01-05", "cy", "Bo"), service: "color" }
  (first, second) = each((cut, color), (color, cut))
  later = visit("2026-01-20", "cy", "Ann")

  var visits: List<Visit> = [later, first, visit("2026-01-06", "di", "Bo"), second]
  sort_by_date(edit visits)
  [cy, di] = from_visits(chain_of([junior("Ann"), junior("Bo")]), visits) else panic("two clients")
  expect cy.visits == [first, second, later] and di.visits.size == 1
  expect cy.stylist.name == first.stylist and cy.window.last_date() == date("2026-03-06")
}

test "only the first stylist's leave pauses the window, whoever gave the longest service" {
  cut = visit("2026-01-05", "cy", "Ann")
  color = Visit { ..visit("2026-01-05", "cy", "Bo"), service: "color" }
  rules = chain_of([
    Stylist { ..junior("Ann"), leave: [leave("2026-01-11", "2026-01-20")] },
    junior("Bo"),
  ])
  expect from_visits(rules, [cut, color])[0].window.last_date() == date("2026-03-16")
  expect from_visits(rules, [color, cut])[0].window.last_date() == date("2026-03-06")
}
