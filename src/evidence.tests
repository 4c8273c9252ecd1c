import ./chain { Stylist }
import ./samples { anns, asking_for, date, junior, leave, visit }

fn month(number: time.Month) -> YearMonth { YearMonth { year: 2026, month: number } }

fn evidence(clients: [Frozen<NewClient>], on: Str, from: Str = "2026-01-01") -> Evidence {
  Evidence.of(Cohorts.of(junior("Ann"), clients), date(from), 2, date(on))
}

test "a month waits for its last client's window" {
  clients = anns("2026-01-02", 2, 1) + anns("2026-01-31", 0, 1)
  expect evidence(clients, "2026-03-02") == Evidence { months: [], tally: Tally {} }
  expect evidence(clients, "2026-03-03")
    == Evidence { months: [month(1)], tally: Tally { kept: 2, lost: 2 } }
}

test "a month that isn't over may still get new clients" {
  visits: List<chain.Visit> = [visit("2026-01-02", "cy", "Ann")]
  clients = [Frozen.of(NewClient.new(visits, Frozen.of(junior("Ann")), 7))]
  expect evidence(clients, "2026-01-31").months == []
  expect evidence(clients, "2026-02-01").months == [month(1)]
}

test "only the latest months at the present level are evidence" {
  clients = anns("2026-03-05", 4, 0) + anns("2026-01-05", 1, 0) + anns("2026-02-05", 2, 0)
  expect evidence(clients, "2026-12-01")
    == Evidence { months: [month(2), month(3)], tally: Tally { kept: 6 } }
  expect evidence(clients, "2026-12-01", from: each("2026-02-02", "2026-03-01")).months
    == [month(3)]
}

test "a month of excused clients doesn't push out a good one" {
  ann = Stylist { ..junior("Ann"), leave: [leave("2026-03-10", "2026-03-20")] }
  excused = NewClient.new(
    [visit("2026-03-05", "cy", "Ann"), visit("2026-03-15", "cy", "Bo")],
    Frozen.of(ann),
    30,
  )
  clients = anns("2026-01-05", 1, 0) + anns("2026-02-05", 0, 1) + [Frozen.of(excused)]
  expect evidence(clients, "2026-12-01").months == [month(1), month(2)]
  expect Tally.of(clients, "Ann", date("2026-12-01")) == Tally { kept: 1, excused: 1, lost: 1 }
}

test "a client who is won from someone else joins their month when their window closes" {
  won = NewClient.new(
    [visit("2026-01-05", "cy", "Bo"), asking_for("Ann", visit("2026-01-20", "cy", "Ann"))],
    Frozen.of(junior("Bo")),
    60,
  )
  clients = anns("2026-01-05", 0, 1) + [Frozen.of(won)]
  expect evidence(clients, "2026-03-06").tally == Tally { lost: 1 }
  expect evidence(clients, "2026-03-07").tally == Tally { won: 1, lost: 1 }
}
