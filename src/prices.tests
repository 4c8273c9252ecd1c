import ./samples { chain_of, date }

// What a client pays a stylist who went through `prices` on these dates. It takes two visits, one
// of them 60 days earlier, to keep a price for 100 days.
fn quote_after(
  promoted: [Str],
  visit_days: [Str],
  on: Str,
  prices: [Price; 3] = [30, 40, 55],
) -> Quote {
  promises = List.filled_by(promoted.size, step => Promise {
    date: date(promoted[step]),
    price: prices[step],
  })

  days = visit_days.map(day => date(day))
  quote(prices[promoted.size], promises, days, chain_of([]).old_price, date(on))
}

test "a longtime client keeps the old price through its last day" {
  visit_days = ["2026-03-02", "2026-04-30"]
  expect quote_after(["2026-05-01"], visit_days, each("2026-05-01", "2026-08-08"))
    == :protected(30, date("2026-08-08"))
  expect quote_after(["2026-05-01"], visit_days, "2026-08-09") == :regular(40)
}

test "it takes enough visits before the promotion, and an early enough one" {
  expect quote_after(["2026-05-01"], [], "2026-06-01") == :regular(40)
  expect quote_after(["2026-05-01"], ["2026-03-03", "2026-04-30"], "2026-06-01") == :regular(40)
  expect quote_after(["2026-05-01"], ["2026-01-01", "2026-05-01"], "2026-06-01") == :regular(40)
}

test "a second promotion doesn't cut the first one's promise short" {
  promoted = ["2026-05-01", "2026-07-01"]
  visit_days = ["2026-01-01", "2026-02-01"]
  expect quote_after(promoted, visit_days, "2026-08-08") == :protected(30, date("2026-08-08"))
  expect quote_after(promoted, visit_days, "2026-08-09") == :protected(40, date("2026-10-08"))
  expect quote_after(promoted, visit_days, "2026-10-09") == :regular(55)
}

test "levels needn't rise in price" {
  promoted = ["2026-05-01", "2026-07-01"]
  visit_days = ["2026-01-01", "2026-02-01"]

  // The lowest promise is quoted, and of two at one price, the longer.
  expect quote_after(promoted, visit_days, "2026-07-01", each([40, 30, 55], [30, 30, 55]))
    == :protected(30, date("2026-10-08"))

  // An old price that's no lower than the new one isn't kept.
  expect quote_after(promoted, visit_days, "2026-07-01", each([55, 40, 30], [30, 30, 30]))
    == :regular(30)
}

test "a promise may run past the end of the calendar" {
  expect quote_after(["9999-12-01"], ["9999-01-01", "9999-02-01"], "9999-12-31")
    == :protected(30, none)
}
