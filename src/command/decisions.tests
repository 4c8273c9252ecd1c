// The chain's decisions on a stylist's level.
import server/scenarios { CommandResult }
import ../main {
  add_visits, ask, changes, decisions, pia_returns, refused, review_days, warning, with_examples,
  write_chain,
}

test "two decisions on one date are refused, even after --on" with scenarios {
  twice = decisions("Ben", [("2026-08-14", "Junior"), ("2026-08-14", "Senior")])
  with_examples(() => {
    write_chain([review_days(90), twice])
    expect ask("reviews") == refused(1, "Ben has two decisions on 2026-08-14")
  })
}

test "stylist shows a review's decision, and the evidence that starts after it" with scenarios {
  expected = """
    Levels on 2026-10-05
    Stylist  Branch  Level   Price  Since       Returned       Status
    Ben      Harbor  Junior  28.00  2026-07-10  1 of 1 (100%)  Senior takes 3 clients

    Reviews
    Opened      Level   Returned      Last day    Result
    2026-04-01  Senior  1 of 3 (33%)  2026-06-29  cleared 2026-06-01
    2026-07-01  Senior  2 of 5 (40%)  2026-09-28  decided 2026-07-10

    Decisions
    Date        From    To
    2026-07-10  Senior  Junior

    New clients by month
    Month    State     Kept  Won  Lost  Excused  Waiting
    2026-01  closed       1    0     2        0        0
    2026-03  closed       1    0     0        0        0
    2026-04  closed       0    0     1        0        0
    2026-07  closed       0    0     1        0        0
    2026-08  evidence     1    0     0        0        0

    New clients
    Client  First visit  Window ends  Outcome
    Jon     2026-01-10   2026-03-11   kept
    Kim     2026-01-17   2026-03-18   lost
    Lou     2026-01-24   2026-03-25   lost
    Pia     2026-03-02   2026-05-01   kept
    Quinn   2026-04-20   2026-06-19   lost
    Rae     2026-07-15   2026-09-13   lost
    Sam     2026-08-03   2026-10-02   kept

    """
  later_visits = """
    2026-04-20,Quinn,Ben,Harbor,cut,
    2026-07-15,Rae,Ben,Harbor,cut,
    2026-08-03,Sam,Ben,Harbor,cut,
    2026-09-30,Sam,Ben,Harbor,cut,Ben

    """
  bens = decisions("Ben", [("2026-11-01", "Master"), ("2026-07-10", "Junior")])
  with_examples(() => {
    write_chain([review_days(90), bens])
    add_visits(pia_returns + later_visits)
    expect ask("stylist Ben", on: "2026-10-05") == CommandResult { stdout: expected }
  })
}

test "decisions down, level and up show in Since, and leave an old price alone" with scenarios {
  expected = """
    Levels on 2026-07-01
    Stylist  Branch  Level   Price  Since       Returned  Status
    Ana      Market  Junior  31.00  2026-04-01  -         Senior takes 3 clients
    Ben      Harbor  Senior  38.00  2026-06-30  -         Master takes 4 clients
    Cleo     Market  Master  52.00  2026-07-01  -         top level

    Old prices
    Stylist  Client  Price  Last day
    Ana      Dora    28.00  2026-09-27

    """
  edits = [
    review_days(90),
    changes("Junior", [`{"from": "2026-06-01", "price": 31}`]),
    decisions("Ana", [("2026-04-01", "Junior")]),
    decisions("Ben", [("2026-06-30", "Senior")]),
    decisions("Cleo", [("2026-07-01", "Master")]),
  ]
  with_examples(() => {
    write_chain(edits)
    expect ask("levels") == CommandResult { stdout: expected }
  })
}

test "a review that's decided on the day that it opens doesn't come back" with scenarios {
  with_examples(() => {
    write_chain([review_days(90), decisions("Ben", [("2026-04-01", "Senior")])])
    expect ask("reviews", on: "2026-07-03") == CommandResult {
      stdout: "No open reviews on 2026-07-03\n",
      stderr: warning("the visits stop on 2026-06-18"),
    }
  })
}

test "a move up's old price takes over when a promotion's ends" with scenarios {
  with_examples(() => {
    write_chain([review_days(90), decisions("Ana", [("2026-07-10", "Master")])])
    expect ask("price Ana Dora", on: "2026-09-27").stdout
      == "28.00 (old price, last day: 2026-09-27)\n"
    expect ask("price Ana Dora", on: "2026-09-28") == CommandResult {
      stdout: "38.00 (old price, last day: 2027-01-05)\n",
      stderr: warning("the visits stop on 2026-06-18"),
    }
  })
}

test "a decision on the day of a promotion sets that day's price" with scenarios {
  with_examples(() => {
    write_chain([decisions("Ana", [("2026-04-01", "Master"), ("2026-04-02", "Junior")])])
    expect ask("price Ana Eli", on: "2026-04-01") == CommandResult { stdout: "52.00\n" }
  })
}
