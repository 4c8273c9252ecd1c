// Changes to a level's terms.
import server/scenarios { CommandResult }
import ../main { ask, changes, refused, with_examples, write_chain }

test "changes from a promotion's first day on leave it and its old price alone" with scenarios {
  expected = """
    Levels on 2026-07-01
    Stylist  Branch  Level   Price  Since       Returned       Status
    Ana      Market  Senior  42.00  2026-04-01  -              Master takes 4 clients
    Ben      Harbor  Senior  42.00  2026-01-01  1 of 3 (33%)   REVIEW: Senior takes 80%
    Cleo     Market  Senior  42.00  2026-01-01  2 of 2 (100%)  Master takes 4 clients

    Old prices
    Stylist  Client  Price  Last day
    Ana      Dora    28.00  2026-09-27

    """
  with_examples(() => {
    write_chain([
      changes("Junior", [`{"from": "2026-07-01", "price": 31}`]),
      changes("Senior", [
        `{"from": "2026-07-02", "price": 45}`,
        `{"from": "2026-07-01", "price": 42}`,
        `{"from": "2026-04-01", "min_return_percent": 80}`,
      ]),
    ])
    expect ask("levels") == CommandResult { stdout: expected }
  })
}

test "a promotion is judged on its month's last day, and a status on --on" with scenarios {
  expected = """
    Levels on 2026-07-01
    Stylist  Branch  Level   Price  Since       Returned       Status
    Ana      Market  Junior  28.00  2026-01-01  3 of 4 (75%)   Senior takes 80%
    Ben      Harbor  Senior  38.00  2026-01-01  1 of 3 (33%)   on course to clear review
    Cleo     Market  Senior  38.00  2026-01-01  2 of 2 (100%)  Master takes 4 clients

    """
  with_examples(() => {
    write_chain([
      changes("Senior", [
        `{"from": "2026-03-31", "min_return_percent": 80}`,
        `{"from": "2026-07-01", "min_clients": 4}`,
      ]),
    ])
    expect ask("levels") == CommandResult { stdout: expected }
  })
}

test "an old price is the lower level's on the day before the promotion" with scenarios {
  with_examples(() => {
    write_chain([
      changes("Junior", [
        `{"from": "2026-04-01", "price": 33}`,
        `{"from": "2026-03-31", "price": 30}`,
      ]),
    ])
    expect ask("price Ana Dora")
      == CommandResult { stdout: "30.00 (old price, last day: 2026-09-27)\n" }
  })
}

test "a longtime client gets a present price that's below their old one" with scenarios {
  with_examples(() => {
    write_chain([changes("Senior", [`{"from": "2026-06-01", "price": 26.5}`])])
    expect ask("price Ana Dora") == CommandResult { stdout: "26.50\n" }
  })
}

test "two changes of one level on one date are refused" with scenarios {
  with_examples(() => {
    write_chain([
      changes("Senior", [
        `{"from": "2027-01-01", "price": 42}`,
        `{"from": "2027-01-01", "min_clients": 5}`,
      ]),
    ])
    expect ask("levels") == refused(1, `the level "Senior" has two changes on 2027-01-01`)
  })
}
