// A leaver's clients, and the colleagues, replacements and rehires who take them over.
import server/scenarios { CommandResult, write_file }
import ../main { ask, hire, left, with_examples, write_chain }

// Ben's January clients, of whom some see Ana or Cleo after he leaves on February 15.
const handover_visits = """
  date,client,stylist,branch,service,requested
  2026-01-05,Eli,Ana,Harbor,cut,
  2026-01-06,Fay,Ana,Harbor,cut,
  2026-01-10,Jon,Ben,Harbor,cut,
  2026-01-12,Kim,Ben,Harbor,cut,
  2026-01-14,Lou,Ben,Harbor,cut,
  2026-01-16,Max,Ben,Harbor,cut,
  2026-01-18,Nia,Ben,Harbor,cut,
  2026-02-09,Eli,Ana,Harbor,cut,
  2026-02-15,Lou,Ana,Harbor,cut,
  2026-02-16,Jon,Ana,Harbor,cut,
  2026-02-20,Kim,Cleo,Market,cut,Cleo
  2026-02-27,Jon,Cleo,Market,cut,
  2026-03-17,Max,Ana,Market,cut,
  2026-03-20,Nia,Ana,Market,cut,

  """

test "clients who are handed over count toward a colleague's promotion" with scenarios {
  expected = """
    Levels on 2026-04-01
    Stylist  Branch  Level   Price  Since       Returned  Status
    Ana      Market  Senior  38.00  2026-04-01  -         Master takes 4 clients

    Promotions
    Date        To      Returned      Months
    2026-04-01  Senior  3 of 4 (75%)  2026-01

    New clients by month
    Month    State   Kept  Won  Lost  Excused  Waiting
    2026-01  closed     1    2     1        0        0

    New clients
    Client  First visit  Window ends  Outcome
    Eli     2026-01-05   2026-03-06   kept
    Fay     2026-01-06   2026-03-07   lost
    Jon     2026-01-10   2026-03-11   won by handover
    Max     2026-01-16   2026-03-17   won by handover

    """
  with_examples(() => {
    write_chain([left("Ben", "2026-02-15")])
    write_file("visits.csv", handover_visits)
    expect ask("stylist Ana", on: "2026-04-01") == CommandResult { stdout: expected }
  })
}

test "a leaver's windows close as usual, and open no review" with scenarios {
  expected = """
    Levels on 2026-04-01
    Stylist  Branch  Level   Price  Since       Returned     Status
    Ben      Harbor  Senior  38.00  2026-01-01  0 of 5 (0%)  left 2026-02-15

    New clients by month
    Month    State     Kept  Won  Lost  Excused  Waiting
    2026-01  evidence     0    0     5        0        0

    New clients
    Client  First visit  Window ends  Outcome
    Jon     2026-01-10   2026-03-11   lost
    Kim     2026-01-12   2026-03-13   lost
    Lou     2026-01-14   2026-03-15   lost
    Max     2026-01-16   2026-03-17   lost
    Nia     2026-01-18   2026-03-19   lost

    """
  with_examples(() => {
    write_chain([left("Ben", "2026-02-15")])
    write_file("visits.csv", handover_visits)
    expect ask("stylist Ben", on: "2026-04-01") == CommandResult { stdout: expected }
  })
}

test "a colleague who leaves too keeps the clients they won, but isn't promoted" with scenarios {
  expected = """
    Levels on 2026-04-01
    Stylist  Branch  Level   Price  Since       Returned      Status
    Ana      Market  Junior  28.00  2026-01-01  4 of 5 (80%)  left 2026-03-31

    New clients by month
    Month    State     Kept  Won  Lost  Excused  Waiting
    2026-01  evidence     1    3     1        0        0

    New clients
    Client  First visit  Window ends  Outcome
    Eli     2026-01-05   2026-03-06   kept
    Fay     2026-01-06   2026-03-07   lost
    Jon     2026-01-10   2026-03-11   won by handover
    Kim     2026-01-12   2026-03-13   won by request
    Max     2026-01-16   2026-03-17   won by handover

    """
  with_examples(() => {
    write_chain([left("Ana", "2026-03-31"), left("Ben", "2026-02-15")])
    write_file("visits.csv", handover_visits.replace("Cleo,Market,cut,Cleo", "Ana,Harbor,cut,Ana"))
    expect ask("stylist Ana", on: "2026-04-01") == CommandResult { stdout: expected }
  })
}

test "a leaver's replacement wins the clients that they take over" with scenarios {
  visits = """
    date,client,stylist,branch,service,requested
    2026-01-10,Jon,Ben,Harbor,cut,
    2026-01-10,Kim,Ben,Harbor,cut,
    2026-01-10,Lou,Ben,Harbor,cut,
    2026-02-10,Jon,Dee,Harbor,cut,
    2026-02-10,Kim,Dee,Harbor,cut,
    2026-02-10,Lou,Dee,Harbor,cut,
    2026-03-05,Jon,Ana,Market,cut,Ana
    2026-03-05,Kim,Ana,Market,cut,Ana
    2026-03-05,Lou,Ana,Market,cut,Ana
    2026-03-25,Ivy,Ana,Market,cut,

    """
  expected = """
    Levels on 2026-04-01
    Stylist          Branch  Level   Price  Since       Returned  Status
    Ana              Market  Junior  28.00  2026-01-01  -         Senior takes 3 clients
    Cleo (on leave)  Market  Senior  38.00  2026-01-01  -         Master takes 4 clients
    Dee              Harbor  Senior  38.00  2026-04-01  -         Master takes 4 clients

    """
  with_examples(() => {
    write_chain([left("Ben", "2026-01-31"), hire("Dee", "Junior", since: "2026-02-01")])
    write_file("visits.csv", visits)
    expect ask("levels", on: "2026-04-01") == CommandResult { stdout: expected }
  })
}

test "only clients handed over from a newcomer's first day on join that month" with scenarios {
  visits = """
    date,client,stylist,branch,service,requested
    2026-01-10,Jon,Ben,Harbor,cut,
    2026-01-12,Kim,Ben,Harbor,cut,
    2026-01-16,Eli,Ana,Harbor,cut,
    2026-01-24,Lou,Ben,Harbor,cut,
    2026-02-14,Kim,Dee,Harbor,cut,
    2026-02-15,Jon,Dee,Harbor,cut,
    2026-02-16,Max,Dee,Harbor,cut,
    2026-02-20,Eli,Dee,Harbor,cut,Dee
    2026-02-28,Kim,Dee,Harbor,cut,
    2026-03-20,Lou,Dee,Harbor,cut,Dee
    2026-04-25,Ivy,Ana,Market,cut,

    """
  expected = """
    Levels on 2026-05-01
    Stylist  Branch  Level   Price  Since       Returned  Status
    Dee      Harbor  Senior  38.00  2026-05-01  -         Master takes 4 clients

    Promotions
    Date        To      Returned      Months
    2026-05-01  Senior  2 of 3 (66%)  2026-02

    New clients by month
    Month    State   Kept  Won  Lost  Excused  Waiting
    2026-02  closed     0    2     1        0        0

    New clients
    Client  First visit  Window ends  Outcome
    Jon     2026-01-10   2026-03-11   won by handover
    Lou     2026-01-24   2026-03-25   won by request
    Max     2026-02-16   2026-04-17   lost

    """
  with_examples(() => {
    write_chain([left("Ben", "2026-01-31"), hire("Dee", "Junior", since: "2026-02-15")])
    write_file("visits.csv", visits)
    expect ask("stylist Dee", on: "2026-05-01") == CommandResult { stdout: expected }
  })
}

test "a rehire under a new name leaves a colleague's promotion and old price" with scenarios {
  visits = """
    date,client,stylist,branch,service,requested
    2025-09-12,Dora,Ana,Harbor,cut,
    2025-11-20,Dora,Ana,Harbor,cut,Ana
    2026-01-10,Jon,Ben,Harbor,cut,
    2026-01-10,Kim,Ben,Harbor,cut,
    2026-01-10,Lou,Ben,Harbor,cut,
    2026-01-22,Dora,Ana,Harbor,cut,Ana
    2026-02-10,Jon,Ana,Harbor,cut,
    2026-02-10,Kim,Ana,Harbor,cut,
    2026-02-10,Lou,Ana,Harbor,cut,
    2026-07-01,Ivy,Ben 2,Harbor,cut,

    """
  expected = """
    Levels on 2026-07-01
    Stylist  Branch  Level   Price  Since       Returned  Status
    Ana      Market  Senior  38.00  2026-04-01  -         Master takes 4 clients
    Cleo     Market  Senior  38.00  2026-01-01  -         Master takes 4 clients
    Ben 2    Harbor  Senior  38.00  2026-07-01  -         Master takes 4 clients

    Old prices
    Stylist  Client  Price  Last day
    Ana      Dora    28.00  2026-09-27

    """
  with_examples(() => {
    write_chain([left("Ben", "2026-01-31"), hire("Ben 2", "Senior", since: "2026-07-01")])
    write_file("visits.csv", visits)
    expect ask("levels") == CommandResult { stdout: expected }
  })
}

test "a request made by the leaver's last day isn't lost to a handover" with scenarios {
  visits = """
    date,client,stylist,branch,service,requested
    2026-01-10,Jon,Ben,Harbor,cut,
    2026-01-12,Kim,Ben,Harbor,cut,
    2026-01-14,Lou,Ben,Harbor,cut,
    2026-01-16,Max,Ben,Harbor,cut,
    2026-01-18,Nia,Ben,Harbor,cut,
    2026-01-25,Jon,Ana,Harbor,cut,Ana
    2026-01-28,Max,Cleo,Market,cut,Cleo
    2026-01-29,Nia,Cleo,Market,cut,
    2026-01-31,Kim,Ana,Harbor,cut,Ana
    2026-02-01,Lou,Cleo,Market,cut,
    2026-02-10,Max,Ana,Harbor,cut,
    2026-02-10,Nia,Ana,Harbor,cut,
    2026-02-20,Jon,Cleo,Market,cut,
    2026-02-20,Kim,Cleo,Market,cut,Cleo
    2026-02-20,Lou,Ana,Harbor,cut,Ana
    2026-03-25,Ivy,Ana,Market,cut,

    """
  expected = """
    Levels on 2026-04-01
    Stylist  Branch  Level   Price  Since       Returned  Status
    Ana      Market  Senior  38.00  2026-04-01  -         Master takes 4 clients

    Promotions
    Date        To      Returned       Months
    2026-04-01  Senior  3 of 3 (100%)  2026-01

    New clients by month
    Month    State   Kept  Won  Lost  Excused  Waiting
    2026-01  closed     0    3     0        0        0
    2026-03  open       0    0     0        0        1

    New clients
    Client  First visit  Window ends  Outcome
    Jon     2026-01-10   2026-03-11   won by request
    Kim     2026-01-12   2026-03-13   won by request
    Nia     2026-01-18   2026-03-19   won by handover
    Ivy     2026-03-25   2026-05-24   waiting

    """
  with_examples(() => {
    write_chain([left("Ben", "2026-01-31")])
    write_file("visits.csv", visits)
    expect ask("stylist Ana", on: "2026-04-01") == CommandResult { stdout: expected }
  })
}

test "a newcomer who was asked for still needs a handover to win an earlier client" with scenarios {
  visits = """
    date,client,stylist,branch,service,requested
    2026-01-10,Jon,Ben,Harbor,cut,
    2026-01-12,Kim,Ben,Harbor,cut,
    2026-01-14,Lou,Ben,Harbor,cut,
    2026-01-22,Max,Ben,Harbor,cut,
    2026-01-25,Jon,Dee,Harbor,cut,Dee
    2026-01-26,Kim,Dee,Harbor,cut,Dee
    2026-01-27,Lou,Ana,Harbor,cut,Ana
    2026-01-30,Max,Dee,Harbor,cut,Dee
    2026-02-20,Jon,Dee,Harbor,cut,
    2026-02-20,Lou,Dee,Harbor,cut,
    2026-02-20,Max,Ana,Harbor,cut,
    2026-03-25,Ivy,Ana,Market,cut,

    """
  expected = """
    Levels on 2026-04-01
    Stylist  Branch  Level   Price  Since       Returned       Status
    Dee      Harbor  Junior  28.00  2026-01-20  2 of 2 (100%)  Senior takes 3 clients

    New clients by month
    Month    State     Kept  Won  Lost  Excused  Waiting
    2026-01  evidence     0    2     0        0        0

    New clients
    Client  First visit  Window ends  Outcome
    Jon     2026-01-10   2026-03-11   won by request
    Max     2026-01-22   2026-03-23   won by request

    """
  with_examples(() => {
    write_chain([left("Ben", "2026-01-31"), hire("Dee", "Junior", since: "2026-01-20")])
    write_file("visits.csv", visits)
    expect ask("stylist Dee", on: "2026-04-01") == CommandResult { stdout: expected }
  })
}

test "a rehire takes over the clients of their first entry whom they see first" with scenarios {
  visits = """
    date,client,stylist,branch,service,requested
    2026-01-10,Jon,Ben,Harbor,cut,Ana
    2026-01-12,Kim,Ben,Harbor,cut,
    2026-01-14,Lou,Ben,Harbor,cut,
    2026-01-16,Max,Ben,Harbor,cut,
    2026-02-05,Kim,Ben,Harbor,cut,Ana
    2026-02-06,Max,Ben,Harbor,cut,
    2026-02-20,Jon,Ben 2,Harbor,cut,
    2026-02-20,Kim,Ben 2,Harbor,cut,
    2026-02-20,Lou,Ana,Harbor,color,
    2026-02-20,Lou,Ben 2,Harbor,cut,
    2026-03-20,Max,Ben 2,Harbor,cut,

    """
  expected = """
    Levels on 2026-04-01
    Stylist  Branch  Level   Price  Since       Returned       Status
    Ben 2    Harbor  Senior  38.00  2026-02-16  2 of 2 (100%)  Master takes 4 clients

    New clients by month
    Month    State     Kept  Won  Lost  Excused  Waiting
    2026-02  evidence     0    2     0        0        0

    New clients
    Client  First visit  Window ends  Outcome
    Jon     2026-01-10   2026-03-11   won by handover
    Kim     2026-01-12   2026-03-13   won by handover

    """
  with_examples(() => {
    write_chain([left("Ben", "2026-01-31"), hire("Ben 2", "Senior", since: "2026-02-16")])
    write_file("visits.csv", visits)
    expect ask("stylist 'Ben 2'", on: "2026-04-01") == CommandResult { stdout: expected }
  })
}
