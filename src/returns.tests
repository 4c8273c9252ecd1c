import ./chain { Transfer }
import ./samples { asking_for, date, junior, leave, leaving_on, visit }

// Cy first saw this stylist on January 1, and has 30 days to come back.
fn client_of(stylist: Stylist, later_visits: [Visit]) -> NewClient {
  NewClient.new([visit("2026-01-01", "cy", stylist.name)] + later_visits, Frozen.of(stylist), 30)
}

// The outcomes for Ann and for Bo, long afterward.
fn outcomes(ann: Stylist, later_visits: [Visit]) -> (Outcome?, Outcome?) {
  client = client_of(ann, later_visits)
  (client.outcome_for("Ann", date("2026-12-31")), client.outcome_for("Bo", date("2026-12-31")))
}

test "a client is lost only after the last day of their window" {
  client = client_of(junior("Ann"), [])
  expect client.outcome_for("Ann", date("2026-01-31")) == :waiting
  expect client.outcome_for("Ann", date("2026-02-01")) == :lost
}

test "a return counts from the next day to the last day of the window" {
  expect outcomes(junior("Ann"), [visit(each("2026-01-02", "2026-01-31"), "cy", "Ann")])
    == (:kept, none)
  expect outcomes(junior("Ann"), [visit(each("2026-01-01", "2026-02-01"), "cy", "Ann")])
    == (:lost, none)
}

test "a return to whoever was free is nobody's" {
  expect outcomes(junior("Ann"), [visit("2026-01-20", "cy", "Bo")]) == (:lost, none)
}

test "a request by name earns the return, whoever did the work" {
  served_by = each("Ann", "Bo")
  expect outcomes(junior("Ann"), [asking_for("Ann", visit("2026-01-20", "cy", served_by))])
    == (:kept, none)
  expect outcomes(junior("Ann"), [asking_for("Bo", visit("2026-01-20", "cy", served_by))])
    == (:lost, :won)
}

test "a client who tries someone else and comes back is only their first stylist's" {
  visits = [asking_for("Bo", visit("2026-01-10", "cy", "Bo")), visit("2026-01-20", "cy", "Ann")]
  expect outcomes(junior("Ann"), visits) == (:kept, none)
}

test "of two other stylists, the first to be asked for earns the return" {
  visits = [
    asking_for("Di", visit("2026-01-10", "cy", "Di")),
    asking_for("Bo", visit("2026-01-20", "cy", "Bo")),
  ]
  expect client_of(junior("Ann"), visits).earner() == "Di"
}

fn away_in_january() -> Stylist {
  Stylist { ..junior("Ann"), leave: [leave("2026-01-10", "2026-01-19")] }
}

test "seeing someone else is excused during leave, and not on either side of it" {
  expect outcomes(away_in_january(), [visit(each("2026-01-10", "2026-01-19"), "cy", "Bo")])
    == (:excused_by_leave, none)
  expect outcomes(away_in_january(), [visit(each("2026-01-09", "2026-01-20"), "cy", "Bo")])
    == (:lost, none)
}

test "the cover earns a return that asked for them, at no cost to the stylist on leave" {
  expect outcomes(away_in_january(), [asking_for("Bo", visit("2026-01-15", "cy", "Bo"))])
    == (:excused_by_leave, :won)
}

test "a client who waits out the leave is kept" {
  expect outcomes(away_in_january(), [visit("2026-02-10", "cy", "Ann")]) == (:kept, none)
}

test "a lost client is excused from the day that they see someone else during a later leave" {
  ann = Stylist { ..junior("Ann"), leave: [leave("2026-06-01", "2026-06-30")] }
  client = client_of(ann, [visit("2026-06-10", "cy", "Bo")])
  expect client.outcome_for("Ann", date("2026-06-09")) == :lost
  expect client.outcome_for("Ann", date("2026-06-10")) == :excused_by_leave
}

test "after a transfer, a client who follows is kept and one who stays behind is excused" {
  ann = Stylist {
    ..junior("Ann"),
    transfers: [Transfer { date: date("2026-01-15"), branch: "South" }],
  }

  expect outcomes(ann, [Visit { ..visit("2026-01-20", "cy", "Ann"), branch: "South" }])
    == (:kept, none)
  expect outcomes(ann, [visit("2026-01-15", "cy", "Bo")]) == (:excused_by_transfer, none)

  // These clients could have seen Ann, or never came back.
  expect outcomes(ann, [visit("2026-01-14", "cy", "Bo")]) == (:lost, none)
  expect outcomes(ann, [Visit { ..visit("2026-01-20", "cy", "Bo"), branch: "South" }])
    == (:lost, none)
  expect outcomes(ann, []) == (:lost, none)
}

test "only the branch of the client's first day is left behind, and only until the stylist is back" {
  ann = Stylist {
    ..junior("Ann"),
    transfers: [
      Transfer { date: date("2026-01-20"), branch: "North" },
      Transfer { date: date("2026-01-10"), branch: "South" },
    ],
  }

  expect outcomes(ann, [visit("2026-01-19", "cy", "Bo")]) == (:excused_by_transfer, none)
  expect outcomes(ann, [visit("2026-01-20", "cy", "Bo")]) == (:lost, none)
  expect outcomes(ann, [Visit { ..visit("2026-01-25", "cy", "Bo"), branch: "South" }])
    == (:lost, none)
}

fn gone_in_january() -> Stylist { leaving_on("2026-01-15", junior("Ann")) }

test "a colleague wins a leaver's client at any branch, after the last day and inside the window" {
  taken = Visit {
    ..visit(each("2026-01-16", "2026-01-31"), "cy", "Bo"),
    branch: each("North", "South"),
  }

  expect outcomes(gone_in_january(), [taken]) == (:lost, :won_by_handover)
  expect client_of(gone_in_january(), [taken]).outcome_for("Bo", date("2026-01-31")) is none
  expect outcomes(gone_in_january(), [visit(each("2026-01-15", "2026-02-01"), "cy", "Bo")])
    == (:lost, none)
}

test "a leaver's client who was excused still is, and is handed over too" {
  ann = leaving_on("2026-01-19", away_in_january())
  expect outcomes(ann, [visit("2026-01-19", "cy", "Bo"), visit("2026-02-10", "cy", "Bo")])
    == (:excused_by_leave, :won_by_handover)
}

test "a client that the leaver kept isn't credited to a colleague as well" {
  visits: List<Visit> = each(
    [visit("2026-01-10", "cy", "Ann"), visit("2026-01-20", "cy", "Bo")],
    [visit("2026-01-20", "cy", "Bo"), visit("2026-01-25", "cy", "Ann")],
    [asking_for("Ann", visit("2026-01-15", "cy", "Bo")), visit("2026-01-20", "cy", "Bo")],
  )
  expect outcomes(gone_in_january(), visits) == (:kept, none)
}

test "only the first colleague to see a leaver's client wins them, over a later request" {
  bos = visit("2026-01-20", "cy", "Bo")
  visits: List<Visit> = each(
    [bos, visit("2026-01-20", "cy", "Di")],
    [bos, asking_for("Di", visit("2026-01-25", "cy", "Di"))],
    [asking_for("Di", visit("2026-01-16", "cy", "Bo")), bos],
    [asking_for("Di", bos)],
  )
  expect outcomes(gone_in_january(), visits) == (:lost, :won_by_handover)
  expect client_of(gone_in_january(), visits).outcome_for("Di", date("2026-12-31")) is none
}

test "a request by the last day beats a handover, even on that day" {
  asked = asking_for("Di", visit(each("2026-01-10", "2026-01-15"), "cy", "Di"))
  bos = visit("2026-01-20", "cy", "Bo")
  visits = [asked, each(bos, asking_for("Bo", bos)), visit("2026-01-25", "cy", "Di")]
  client = client_of(gone_in_january(), visits)
  expect outcomes(gone_in_january(), visits) == (:lost, none)
  expect client.outcome_for("Di", date("2026-12-31")) == :won

  // So Di wouldn't get them as a newcomer, though they did see Di in the end.
  expect not client.counts_for(Stylist { ..junior("Di"), since: date("2026-01-05") })
}

test "a leaver's client who asks for the colleague is still won by request" {
  visits: List<Visit> = each(
    [asking_for("Bo", visit(each("2026-01-10", "2026-01-20"), "cy", "Bo"))],
    [visit("2026-01-20", "cy", "Bo"), asking_for("Bo", visit("2026-01-25", "cy", "Di"))],
  )
  expect outcomes(gone_in_january(), visits) == (:lost, :won)
}

test "a second service on the first day isn't a handover" {
  ann = leaving_on("2025-12-31", Stylist { ..junior("Ann"), since: date("2025-01-01") })
  expect outcomes(ann, [visit("2026-01-01", "cy", "Bo")]) == (:lost, none)
}
