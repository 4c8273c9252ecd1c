import ./samples { chain_of, date, junior, visit }

test "of two visits on a client's first day, the first listed decides their stylist and window" {
  cut = visit("2026-01-05", "cy", "Ann")
  color = Visit { ..visit("2026-01-05", "cy", "Bo"), service: "color" }
  (first, second, window_ends) = each((cut, color, "2026-02-04"), (color, cut, "2026-03-06"))
  later = visit("2026-01-20", "cy", "Ann")

  var visits: List<Visit> = [later, first, visit("2026-01-06", "di", "Bo"), second]
  sort_by_date(edit visits)
  [cy, di] = from_visits(chain_of([junior("Ann"), junior("Bo")]), visits) else panic("two clients")
  expect cy.visits == [first, second, later] and di.visits.size == 1
  expect cy.stylist.name == first.stylist and cy.window.last_date() == date(window_ends)
}
