// A stylist who has left, and requests for them.
import server/scenarios { CommandResult, write_file }
import ../main {
  ask, changes, first_column, left, refused, review_days, set, with_examples, write_chain,
}

test "a last day before the end of a leave is refused, and a null one is left out" with scenarios {
  with_examples(() => {
    expected = ask("levels")
    write_chain([review_days(90), left("Cleo", "2026-04-29")])
    expect ask("levels")
      == refused(1, "Cleo left on 2026-04-29, but has leave that doesn't end by then")

    write_chain([set("Cleo", `"left": null`)])
    expect ask("levels") == expected
  })
}

test "levels drops a leaver and their old prices, from the day after their last" with scenarios {
  expected = """
    Levels on 2026-07-01
    Stylist  Branch  Level   Price  Since       Returned       Status
    Ben      Harbor  Senior  38.00  2026-01-01  1 of 3 (33%)   REVIEW: Senior takes 50%
    Cleo     Market  Senior  38.00  2026-01-01  2 of 2 (100%)  Master takes 4 clients

    """
  with_examples(() => {
    write_chain([left("Ana", "2026-06-30"), left("Ben", "2026-07-01")])
    expect ask("levels") == CommandResult { stdout: expected }
  })
}

test "stylist shows a leaver's record, and reviews drops the review that closed" with scenarios {
  expected = """
    Levels on 2026-06-30
    Stylist  Branch  Level   Price  Since       Returned      Status
    Ben      Harbor  Senior  38.00  2026-01-01  1 of 3 (33%)  left 2026-06-15

    Reviews
    Opened      Level   Returned      Last day    Result
    2026-04-01  Senior  1 of 3 (33%)  2026-06-29  left 2026-06-15

    New clients by month
    Month    State     Kept  Won  Lost  Excused  Waiting
    2026-01  evidence     1    0     2        0        0

    New clients
    Client  First visit  Window ends  Outcome
    Jon     2026-01-10   2026-03-11   kept
    Kim     2026-01-17   2026-03-18   lost
    Lou     2026-01-24   2026-03-25   lost

    """
  with_examples(() => {
    write_chain([review_days(90), left("Ben", "2026-06-15")])
    expect ask("stylist Ben", on: "2026-06-30") == CommandResult { stdout: expected }
    expect first_column(ask("reviews", on: "2026-06-15")) == ["Ben"]
    expect ask("reviews", on: "2026-06-16")
      == CommandResult { stdout: "No open reviews on 2026-06-16\n" }
  })
}

test "price answers for a leaver, at their last level and with any old price" with scenarios {
  dearer = changes("Senior", [`{"from": "2026-07-01", "price": 42}`])
  with_examples(() => {
    write_chain([review_days(90), left("Ana", "2026-06-30")])
    expect ask("price Ana Dora")
      == CommandResult { stdout: "28.00 (old price, last day: 2026-09-27)\n" }
    expect ask("stylist Ana").stdout.contains("Ana      Dora    28.00  2026-09-27\n")

    write_chain([review_days(90), left("Ana", "2026-06-30"), dearer])
    expect ask("price Ana Eli") == CommandResult { stdout: "42.00\n" }
  })
}

test "a client who asks for a leaver and sees their own stylist is kept" with scenarios {
  visits = """
    date,client,stylist,branch,service,requested
    2026-01-10,Jon,Ben,Harbor,cut,
    2026-01-10,Kim,Ben,Harbor,cut,
    2026-01-10,Lou,Ben,Harbor,cut,
    2026-02-10,Jon,Ben,Harbor,cut,Cleo
    2026-02-10,Kim,Ben,Harbor,cut,Cleo
    2026-02-10,Lou,Ben,Harbor,cut,Cleo
    2026-03-25,Ivy,Ana,Market,cut,

    """
  expected = """
    Levels on 2026-04-01
    Stylist  Branch  Level   Price  Since       Returned       Status
    Ana      Market  Junior  28.00  2026-01-01  -              Senior takes 3 clients
    Ben      Harbor  Senior  38.00  2026-01-01  3 of 3 (100%)  Master takes 4 clients

    """
  with_examples(() => {
    write_chain([set("Cleo", `"leave": []`), left("Cleo", "2026-01-31")])
    write_file("visits.csv", visits)
    expect ask("levels", on: "2026-04-01") == CommandResult { stdout: expected }
  })
}

test "a request for a leaver counts on their last day, and not on the next" with scenarios {
  visits = """
    date,client,stylist,branch,service,requested
    2026-01-10,Jon,Ben,Harbor,cut,
    2026-01-12,Kim,Ben,Harbor,cut,
    2026-01-14,Lou,Ben,Harbor,cut,
    2026-01-16,Eli,Ana,Harbor,cut,
    2026-01-18,Fay,Ana,Harbor,cut,
    2026-01-31,Kim,Ana,Harbor,cut,Ben
    2026-01-31,Fay,Ana,Harbor,cut,Ben
    2026-02-01,Jon,Ana,Harbor,cut,Ben
    2026-02-01,Eli,Ana,Harbor,cut,Ben
    2026-02-10,Kim,Ana,Harbor,cut,
    2026-02-10,Lou,Ana,Harbor,cut,Ben
    2026-03-05,Lou,Ana,Market,cut,Ana
    2026-03-25,Ivy,Ana,Market,cut,

    """
  anas = """
    Levels on 2026-04-01
    Stylist  Branch  Level   Price  Since       Returned  Status
    Ana      Market  Senior  38.00  2026-04-01  -         Master takes 4 clients

    Promotions
    Date        To      Returned      Months
    2026-04-01  Senior  3 of 4 (75%)  2026-01

    New clients by month
    Month    State   Kept  Won  Lost  Excused  Waiting
    2026-01  closed     1    2     1        0        0
    2026-03  open       0    0     0        0        1

    New clients
    Client  First visit  Window ends  Outcome
    Jon     2026-01-10   2026-03-11   won by handover
    Lou     2026-01-14   2026-03-15   won by request
    Eli     2026-01-16   2026-03-17   kept
    Fay     2026-01-18   2026-03-19   lost
    Ivy     2026-03-25   2026-05-24   waiting

    """
  bens = """
    Levels on 2026-04-01
    Stylist  Branch  Level   Price  Since       Returned      Status
    Ben      Harbor  Senior  38.00  2026-01-01  2 of 4 (50%)  left 2026-01-31

    New clients by month
    Month    State     Kept  Won  Lost  Excused  Waiting
    2026-01  evidence     1    1     2        0        0

    New clients
    Client  First visit  Window ends  Outcome
    Jon     2026-01-10   2026-03-11   lost
    Kim     2026-01-12   2026-03-13   kept
    Lou     2026-01-14   2026-03-15   lost
    Fay     2026-01-18   2026-03-19   won by request

    """
  with_examples(() => {
    write_chain([left("Ben", "2026-01-31")])
    write_file("visits.csv", visits)
    expect ask("stylist Ana", on: "2026-04-01") == CommandResult { stdout: anas }
    expect ask("stylist Ben", on: "2026-04-01") == CommandResult { stdout: bens }
  })
}
