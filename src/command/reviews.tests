// Reviews, and the reviews command.
import server/scenarios { CommandResult, write_file }
import ../main {
  Edit, add_visits, ask, decisions, first_column, hire, pia_returns, review_days, set,
  with_examples, write_chain,
}

// Dev is a Senior from January, whose three clients of that month never come back.
fn dev() -> Edit { hire("Dev", "Senior", since: "2026-01-01") }

const devs_visits = """
  2026-01-10,Uma,Dev,Harbor,cut,
  2026-01-11,Vic,Dev,Harbor,cut,
  2026-01-12,Wes,Dev,Harbor,cut,

  """

test "reviews lists the earliest last day first, through leave and a transfer" with scenarios {
  expected = """
    Reviews on 2026-06-30
    Stylist  Branch  Opened      Last day    Returned      Status
    Dev      Harbor  2026-04-01  2026-06-29  0 of 3 (0%)   DECISION DUE: Senior takes 50%
    Ben      Market  2026-04-01  2026-06-30  1 of 3 (33%)  REVIEW: Senior takes 50%

    """
  with_examples(() => {
    write_chain([
      review_days(90),
      set("Ben", `"leave": [{"from": "2026-05-01", "to": "2026-05-01"}]`),
      set("Ben", `"transfers": [{"date": "2026-06-01", "branch": "Market"}]`),
      dev(),
    ])
    add_visits(devs_visits)
    expect ask("reviews", on: "2026-06-30") == CommandResult { stdout: expected }
  })
}

test "reviews lists no end last, and ties in the chain's order" with scenarios {
  endless = `"leave": [{"from": "2026-05-01"}]`
  with_examples(() => {
    add_visits(devs_visits)
    write_chain([review_days(90), dev()])
    expect first_column(ask("reviews")) == ["Ben", "Dev"]

    write_chain([review_days(90), dev(), set("Ben", endless)])
    expect first_column(ask("reviews")) == ["Dev", "Ben (on leave)"]

    write_chain([review_days(90), dev(), set("Ben", endless), set("Dev", endless)])
    expect first_column(ask("reviews")) == ["Ben (on leave)", "Dev (on leave)"]
  })
}

test "reviews shows one that's about to be cleared, and says when there are none" with scenarios {
  expected = """
    Reviews on 2026-05-31
    Stylist  Branch  Opened      Last day  Returned      Status
    Ben      Harbor  2026-04-01  no end    2 of 4 (50%)  on course to clear review

    """
  with_examples(() => {
    add_visits(pia_returns)
    expect ask("reviews", on: "2026-05-31") == CommandResult { stdout: expected }

    on = each("2026-03-31", "2026-06-01")
    expect ask("reviews", on) == CommandResult { stdout: "No open reviews on {on}\n" }
  })
}

test "stylist shows each review, with the evidence that opened it" with scenarios {
  expected = """
    Reviews
    Opened      Level   Returned      Last day    Result
    2026-04-01  Senior  1 of 3 (33%)  2026-06-29  cleared 2026-06-01
    2026-07-01  Senior  2 of 5 (40%)  2026-09-28  open

    New clients by month
    """
  with_examples(() => {
    write_chain([review_days(90)])
    add_visits(pia_returns + "2026-04-20,Quinn,Ben,Harbor,cut,\n")
    expect ask("stylist Ben").stdout.contains(expected)
  })
}

test "Ben's review runs from opening to decision as README.md shows" with scenarios {
  due = """
    Reviews on 2026-06-30
    Stylist  Branch  Opened      Last day    Returned      Status
    Ben      Harbor  2026-04-01  2026-06-29  1 of 3 (33%)  DECISION DUE: Senior takes 50%

    """
  decided = """
    Reviews
    Opened      Level   Returned      Last day    Result
    2026-04-01  Senior  1 of 3 (33%)  2026-06-29  decided 2026-07-01

    Decisions
    Date        From    To
    2026-07-01  Senior  Junior

    """
  with_examples(() => {
    write_chain([review_days(90), decisions("Ben", [("2026-07-01", "Junior")])])
    expect ask("reviews", on: each("2026-04-01", "2026-06-29")).stdout.contains("REVIEW: Senior")
    expect ask("reviews", on: "2026-06-30") == CommandResult { stdout: due }
    expect ask("stylist Ben").stdout.contains(decided)
  })
}

test "a later leave excuses a lost client, but the review that they opened stands" with scenarios {
  visits = """
    date,client,stylist,branch,service,requested
    2026-02-06,Mia,Cleo,Market,cut,
    2026-02-13,Ned,Cleo,Market,cut,
    2026-02-20,Oda,Cleo,Market,cut,
    2026-02-21,Pia,Cleo,Market,cut,
    2026-03-27,Mia,Ana,Market,cut,
    2026-06-14,Ned,Cleo,Market,cut,
    2026-06-20,Rae,Cleo,Market,cut,
    2026-07-05,Oda,Ben,Harbor,cut,

    """
  expected = """
    Levels on 2026-07-05
    Stylist          Branch  Level   Price  Since       Returned      Status
    Cleo (on leave)  Market  Senior  38.00  2026-01-01  1 of 2 (50%)  on course to clear review

    Reviews
    Opened      Level   Returned      Last day  Result
    2026-07-01  Senior  1 of 3 (33%)  no end    open

    New clients by month
    Month    State     Kept  Won  Lost  Excused  Waiting
    2026-02  evidence     1    0     1        2        0
    2026-06  open         0    0     0        0        1

    New clients
    Client  First visit  Window ends  Outcome
    Mia     2026-02-06   2026-06-07   excused by leave
    Ned     2026-02-13   2026-06-14   kept
    Oda     2026-02-20   2026-06-21   excused by leave
    Pia     2026-02-21   2026-06-22   lost
    Rae     2026-06-20   no end       waiting

    """
  with_examples(() => {
    write_chain([
      set("Cleo", `"leave": [{"from": "2026-03-01", "to": "2026-04-30"}, {"from": "2026-07-01"}]`),
    ])
    write_file("visits.csv", visits)
    expect ask("stylist Cleo", on: "2026-07-05") == CommandResult { stdout: expected }
  })
}
