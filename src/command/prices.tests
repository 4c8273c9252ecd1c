// The price command, and old prices.
import server/scenarios { CommandResult, write_file }
import ../main { ask, example_visits, warning, with_examples, write_chain }
import ../samples { every_space }

test "price shows what one client pays" with scenarios {
  with_examples(() => {
    expect ask("price Ana Dora")
      == CommandResult { stdout: "28.00 (old price, last day: 2026-09-27)\n" }
    expect ask("price Ana Dora", on: "2026-09-28")
      == CommandResult { stdout: "38.00\n", stderr: warning("the visits stop on 2026-06-18") }
    expect ask("price Ana Eli") == CommandResult { stdout: "38.00\n" }
  })
}

test "price finds a client by the same padded name that their visits have" with scenarios {
  with_examples(() => {
    write_file("visits.csv", example_visits.replace("Dora", "Dora  "))
    expect ask("price Ana 'Dora  '")
      == CommandResult { stdout: "28.00 (old price, last day: 2026-09-27)\n" }
  })
}

test "price finds a client with any space around their name" with scenarios {
  with_examples(() => {
    for space in every_space() {
      expect ask("price Ana '{space}Dora{space}'")
        == CommandResult { stdout: "28.00 (old price, last day: 2026-09-27)\n" }
    }
  })
}

test "after two promotions, each client has the lowest price promised to them" with scenarios {
  visits = """
    date,client,stylist,branch,service,requested
    2025-09-12,Dora,Ana,Harbor,cut,
    2025-11-20,Dora,Ana,Harbor,cut,
    2026-01-08,Eli,Ana,Harbor,cut,
    2026-01-09,Fay,Ana,Harbor,cut,
    2026-01-10,Gus,Ana,Harbor,cut,
    2026-01-22,Dora,Ana,Harbor,cut,
    2026-02-12,Eli,Ana,Harbor,cut,
    2026-02-13,Fay,Ana,Harbor,cut,
    2026-04-02,Eli,Ana,Market,cut,
    2026-04-03,Hal,Ana,Market,cut,
    2026-04-04,Ivy,Ana,Market,cut,
    2026-05-04,Jon,Ana,Market,cut,
    2026-05-05,Kim,Ana,Market,cut,
    2026-05-06,Lou,Ana,Market,cut,
    2026-05-07,Max,Ana,Market,cut,
    2026-06-10,Jon,Ana,Market,cut,
    2026-06-11,Kim,Ana,Market,cut,
    2026-06-12,Lou,Ana,Market,cut,
    2026-07-25,Nia,Ben,Harbor,cut,

    """
  expected = """
    Levels on 2026-08-01
    Stylist  Branch  Level   Price  Since       Returned  Status
    Ana      Market  Master  52.00  2026-08-01  -         top level

    Old prices
    Stylist  Client  Price  Last day
    Ana      Dora    28.00  2026-09-27
    Ana      Eli     38.00  2027-01-27

    Promotions
    Date        To      Returned      Months
    2026-04-01  Senior  2 of 3 (66%)  2026-01
    2026-08-01  Master  3 of 4 (75%)  2026-05

    New clients by month
    Month    State   Kept  Won  Lost  Excused  Waiting
    2026-01  closed     2    0     1        0        0
    2026-04  closed     0    0     2        0        0
    2026-05  closed     3    0     1        0        0

    New clients
    Client  First visit  Window ends  Outcome
    Eli     2026-01-08   2026-03-09   kept
    Fay     2026-01-09   2026-03-10   kept
    Gus     2026-01-10   2026-03-11   lost
    Hal     2026-04-03   2026-06-02   lost
    Ivy     2026-04-04   2026-06-03   lost
    Jon     2026-05-04   2026-07-03   kept
    Kim     2026-05-05   2026-07-04   kept
    Lou     2026-05-06   2026-07-05   kept
    Max     2026-05-07   2026-07-06   lost

    """
  with_examples(() => {
    write_chain([:to_chain(`"evidence_months": 1`)])
    write_file("visits.csv", visits)
    expect ask("stylist Ana", on: "2026-08-01") == CommandResult { stdout: expected }
  })
}
