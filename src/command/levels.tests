// The levels and stylist commands, and what becomes of each client.
import server/scenarios { CommandResult, write_file }
import ../main { ask, set, with_examples, write_chain }

test "levels shows every level, review and old price" with scenarios {
  expected = """
    Levels on 2026-07-01
    Stylist  Branch  Level   Price  Since       Returned       Status
    Ana      Market  Senior  38.00  2026-04-01  -              Master takes 4 clients
    Ben      Harbor  Senior  38.00  2026-01-01  1 of 3 (33%)   REVIEW: Senior takes 50%
    Cleo     Market  Senior  38.00  2026-01-01  2 of 2 (100%)  Master takes 4 clients

    Old prices
    Stylist  Client  Price  Last day
    Ana      Dora    28.00  2026-09-27

    """
  with_examples(() => { expect ask("levels") == CommandResult { stdout: expected } })
}

test "stylist shows the evidence" with scenarios {
  expected = """
    Levels on 2026-07-01
    Stylist  Branch  Level   Price  Since       Returned  Status
    Ana      Market  Senior  38.00  2026-04-01  -         Master takes 4 clients

    Old prices
    Stylist  Client  Price  Last day
    Ana      Dora    28.00  2026-09-27

    Promotions
    Date        To      Returned      Months
    2026-04-01  Senior  2 of 3 (66%)  2026-01

    New clients by month
    Month    State   Kept  Won  Lost  Excused  Waiting
    2026-01  closed     1    1     1        0        0
    2026-02  closed     1    0     0        1        0
    2026-06  open       0    0     0        0        1

    New clients
    Client  First visit  Window ends  Outcome
    Eli     2026-01-08   2026-03-09   kept
    Fay     2026-01-15   2026-03-16   lost
    Kim     2026-01-17   2026-03-18   won by request
    Gus     2026-02-03   2026-05-04   kept
    Hal     2026-02-10   2026-04-11   excused by transfer
    Ivy     2026-06-18   2026-08-17   waiting

    """
  with_examples(() => {
    expect ask("stylist Ana") == CommandResult { stdout: expected }
  })
}

test "leave, a coming promotion and a coming review are shown" with scenarios {
  expected = """
    Levels on 2026-03-31
    Stylist          Branch  Level   Price  Since       Returned      Status
    Ana              Market  Junior  28.00  2026-01-01  2 of 3 (66%)  on course for promotion next month
    Ben              Harbor  Senior  38.00  2026-01-01  1 of 3 (33%)  on course for review next month
    Cleo (on leave)  Market  Senior  38.00  2026-01-01  -             Master takes 4 clients

    """
  with_examples(() => {
    expect ask("levels", on: "2026-03-31") == CommandResult { stdout: expected }
    expect ask("stylist Cleo").stdout.contains("2026-02  evidence")
    expect ask("stylist Cleo").stdout.contains("2026-06-07   excused by leave")
  })
}

test "a rate that's too low, the top level and leave with no end are shown" with scenarios {
  with_examples(() => {
    write_chain([set("Master", `"min_clients": 2`), set("Senior", `"min_return_percent": 30`)])
    expect ask("stylist Ben").stdout.contains("1 of 3 (33%)  Master takes 75%\n")
    expect ask("stylist Cleo", on: "2026-08-01").stdout.contains("top level\n")

    write_chain([set("Cleo", `"leave": [{"from": "2026-03-01"}]`)])
    expect ask("stylist Cleo").stdout.contains("Mia     2026-02-06   no end       waiting\n")
  })
}

test "a client with two services on their first day has the longer window" with scenarios {
  cut = "2026-01-05,Zoe,Ben,Harbor,cut,"
  color = "2026-01-05,Zoe,Ben,Harbor,color,"
  (first, second) = each((cut, color), (color, cut))
  visits = """
    date,client,stylist,branch,service,requested
    {first}
    {second}
    2026-01-06,Yan,Ben,Harbor,cut,
    2026-01-06,Yan,Ana,Harbor,color,
    2026-01-07,Xia,Ben,Harbor,cut,
    2026-01-08,Xia,Ana,Harbor,color,
    2026-03-20,Zoe,Ben,Harbor,color,Ben
    2026-04-02,Wes,Ana,Market,cut,

    """
  expected = """
    Levels on 2026-04-06
    Stylist  Branch  Level   Price  Since       Returned  Status
    Ben      Harbor  Senior  38.00  2026-01-01  -         Master takes 4 clients

    New clients by month
    Month    State  Kept  Won  Lost  Excused  Waiting
    2026-01  open      1    0     1        0        1

    New clients
    Client  First visit  Window ends  Outcome
    Zoe     2026-01-05   2026-04-05   kept
    Yan     2026-01-06   2026-04-06   waiting
    Xia     2026-01-07   2026-03-08   lost

    """
  with_examples(() => {
    write_file("visits.csv", visits)
    expect ask("stylist Ben", on: "2026-04-06") == CommandResult { stdout: expected }
  })
}

test "a transfer excuses only a return to the old branch, from its first day" with scenarios {
  visits = """
    date,client,stylist,branch,service,requested
    2026-02-10,Eli,Ana,Harbor,cut,
    2026-02-11,Fay,Ana,Harbor,cut,
    2026-02-12,Gus,Ana,Harbor,cut,
    2026-02-13,Hal,Ana,Harbor,cut,
    2026-02-14,Ivy,Ana,Harbor,cut,
    2026-02-28,Eli,Ben,Harbor,cut,
    2026-03-01,Fay,Ben,Harbor,cut,
    2026-03-05,Gus,Ana,Market,cut,
    2026-04-10,Hal,Ben,Market,cut,

    """
  expected = """
    Levels on 2026-04-20
    Stylist  Branch  Level   Price  Since       Returned      Status
    Ana      Market  Junior  28.00  2026-01-01  1 of 4 (25%)  Senior takes 50%

    New clients by month
    Month    State     Kept  Won  Lost  Excused  Waiting
    2026-02  evidence     1    0     3        1        0

    New clients
    Client  First visit  Window ends  Outcome
    Eli     2026-02-10   2026-04-11   lost
    Fay     2026-02-11   2026-04-12   excused by transfer
    Gus     2026-02-12   2026-04-13   kept
    Hal     2026-02-13   2026-04-14   lost
    Ivy     2026-02-14   2026-04-15   lost

    """
  with_examples(() => {
    write_file("visits.csv", visits)
    expect ask("stylist Ana", on: "2026-04-20") == CommandResult { stdout: expected }
  })
}

test "a window that ends past the end of the calendar has no end" with scenarios {
  visits = """
    date,client,stylist,branch,service,requested
    9999-10-31,Jon,Ben,Harbor,cut,
    9999-11-01,Kim,Ben,Harbor,cut,
    9999-11-02,Lou,Ben,Harbor,cut,
    9999-12-30,Jon,Ben,Harbor,cut,

    """
  expected = """
    Levels on 9999-12-31
    Stylist  Branch  Level   Price  Since       Returned       Status
    Ben      Harbor  Senior  38.00  2026-01-01  1 of 1 (100%)  Master takes 4 clients

    New clients by month
    Month    State     Kept  Won  Lost  Excused  Waiting
    9999-10  evidence     1    0     0        0        0
    9999-11  open         0    0     0        0        2

    New clients
    Client  First visit  Window ends  Outcome
    Jon     9999-10-31   9999-12-30   kept
    Kim     9999-11-01   9999-12-31   waiting
    Lou     9999-11-02   no end       waiting

    """
  with_examples(() => {
    write_file("visits.csv", visits)
    expect ask("stylist Ben", on: "9999-12-31") == CommandResult { stdout: expected }
  })
}
