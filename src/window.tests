import ./samples { date, leave }

fn last_date(absences: [Leave]) -> Date? {
  Window.new(date("2026-01-01"), 30, absences).last_date()
}

test "a window is open through its last day" {
  window = Window.new(date("2026-01-01"), 30, [])
  expect window.is_open(date("2026-01-31"))
  expect not window.is_open(date("2026-02-01"))
}

test "leave inside a window pauses it" {
  expect last_date([leave("2026-01-10", "2026-01-14")]) == date("2026-02-05")
  expect last_date([leave("2026-01-31", "2026-02-09")]) == date("2026-02-10")
}

test "leave outside a window doesn't change it" {
  expect last_date([leave("2025-12-01", "2026-01-01"), leave("2026-02-01", "2026-03-01")])
    == date("2026-01-31")
}

test "a day that's in two spells of leave is added once" {
  expect last_date([leave("2026-01-12", "2026-01-19"), leave("2026-01-10", "2026-01-14")])
    == date("2026-02-10")
}

test "leave with no end keeps a window open" {
  window = Window.new(date("2026-01-01"), 30, [Leave { from: date("2026-01-20") }])
  expect window.is_open(date("9999-12-31"))
  expect window.last_date() is none
}
