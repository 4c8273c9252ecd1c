// These tests run the real main on a simulated machine, with the files in examples/.
import json
import server/scenarios { CommandResult, run_command, write_file }
import ./samples { date, every_space }

const example_chain: [u8] = embed "../examples/chain.json"
const example_visits: [u8] = embed "../examples/visits.csv"

fn with_examples(scene: fn()) {
  scenarios.run(main, autostart: false, () => {
    write_file("chain.json", example_chain)
    write_file("visits.csv", example_visits)
    scene()
  })
}

fn ask(command: Str, on: Str = "2026-07-01") -> CommandResult {
  run_command("--chain chain.json --visits visits.csv --on {on} {command}")
}

fn refused(exit_code: u8, message: Str) -> CommandResult {
  CommandResult { exit_code, stderr: "stylist-levels: {message}\n" }
}

fn warning(message: Str) -> Text { "stylist-levels: warning: {message}\n" }

// Puts these rows after the example's visits.
fn add_visits(rows: Str) { write_file("visits.csv", concat([example_visits, rows])) }

// One edit to the example chain. Its fields are JSON, without the braces around them.
type Edit = to_chain(fields: Text) | to_entry(name: Text, fields: Text) | new_stylist(fields: Text)

// Writes the example chain with these edits, in order, and no others.
fn write_chain(edits: [Edit]) {
  var rules = json.parse(example_chain).tree()
  for one in edits {
    match one {
      :to_chain(fields) => put_fields(edit rules, fields)
      :to_entry(name, fields) => {
        (list, position) = find_entry(rules, name) else panic("the chain has no \"{name}\"")
        _ = rules.edit_at([list, "{position}"], (edit entry) => put_fields(edit entry, fields))
      }
      :new_stylist(fields) => { _ = rules.push_at(["stylists"], object_of(fields)) }
    }
  }

  write_file("chain.json", rules.json())
}

// Gives the level or the stylist called `name` these fields, in place of any that it has.
fn set(name: Str, fields: Str) -> Edit { :to_entry(name, fields) }

fn review_days(days: Int) -> Edit { :to_chain("\"review_days\": {days}") }
fn changes(level: Str, list: [Str]) -> Edit { set(level, "\"changes\": [{list.join(", ")}]") }
fn left(stylist: Str, last_day: Str) -> Edit { set(stylist, "\"left\": \"{last_day}\"") }

// Gives the stylist a decision for each date and level.
fn decisions(stylist: Str, list: [(Str, Str)]) -> Edit {
  entries = list.map(((day, level)) => "\{\"date\": \"{day}\", \"level\": \"{level}\"}")
  set(stylist, "\"decisions\": [{entries.join(", ")}]")
}

// Adds a stylist at Harbor, at the end of the list.
fn hire(name: Str, level: Str, since: Str) -> Edit {
  :new_stylist(
    "\"name\": \"{name}\", \"branch\": \"Harbor\", \"level\": \"{level}\", \"since\": \"{since}\""
  )
}

fn find_entry(rules: json.Tree, name: Str) -> (Text, Size)? {
  for list in ["levels", "stylists"] {
    entries = try rules.list_at(list)
    if entries.find_where(entry => entry.get("name")?.as_text() == name) is some(position) {
      return (list, position)
    }
  }

  none
}

fn object_of(fields: Str) -> json.Tree { json.parse("\{{fields}}").tree() }

fn put_fields(edit object: json.Tree, fields: Str) {
  :object(given) = object_of(fields) else panic("it has braces")
  for at, name in given.names { _ = object.put(name, given.values[at]) }
}

test "levels shows every level, review and old price" with scenarios {
  expected = """
    Levels on 2026-07-01
    Stylist  Branch  Level   Price  Since       Returned       Status
    Ana      Market  Senior  38.00  2026-04-01  -              Master takes 4 clients
    Ben      Harbor  Senior  38.00  2026-01-01  1 of 3 (33%)   REVIEW: Senior takes 50%
    Cleo     Market  Senior  38.00  2026-01-01  2 of 2 (100%)  Master takes 4 clients

    Old prices
    Stylist  Client  Price  Last day
    Ana      Dora    28.00  2026-09-27

    """
  with_examples(() => { expect ask("levels") == CommandResult { stdout: expected } })
}

test "stylist shows the evidence" with scenarios {
  expected = """
    Levels on 2026-07-01
    Stylist  Branch  Level   Price  Since       Returned  Status
    Ana      Market  Senior  38.00  2026-04-01  -         Master takes 4 clients

    Old prices
    Stylist  Client  Price  Last day
    Ana      Dora    28.00  2026-09-27

    Promotions
    Date        To      Returned      Months
    2026-04-01  Senior  2 of 3 (66%)  2026-01

    New clients by month
    Month    State   Kept  Won  Lost  Excused  Waiting
    2026-01  closed     1    1     1        0        0
    2026-02  closed     1    0     0        1        0
    2026-06  open       0    0     0        0        1

    New clients
    Client  First visit  Window ends  Outcome
    Eli     2026-01-08   2026-03-09   kept
    Fay     2026-01-15   2026-03-16   lost
    Kim     2026-01-17   2026-03-18   won by request
    Gus     2026-02-03   2026-05-04   kept
    Hal     2026-02-10   2026-04-11   excused by transfer
    Ivy     2026-06-18   2026-08-17   waiting

    """
  with_examples(() => {
    expect ask("stylist Ana") == CommandResult { stdout: expected }
  })
}

test "leave, a coming promotion and a coming review are shown" with scenarios {
  expected = """
    Levels on 2026-03-31
    Stylist          Branch  Level   Price  Since       Returned      Status
    Ana              Market  Junior  28.00  2026-01-01  2 of 3 (66%)  on course for promotion next month
    Ben              Harbor  Senior  38.00  2026-01-01  1 of 3 (33%)  on course for review next month
    Cleo (on leave)  Market  Senior  38.00  2026-01-01  -             Master takes 4 clients

    """
  with_examples(() => {
    expect ask("levels", on: "2026-03-31") == CommandResult { stdout: expected }
    expect ask("stylist Cleo").stdout.contains("2026-02  evidence")
    expect ask("stylist Cleo").stdout.contains("2026-06-07   excused by leave")
  })
}

test "a rate that's too low, the top level and leave with no end are shown" with scenarios {
  with_examples(() => {
    write_chain([set("Master", `"min_clients": 2`), set("Senior", `"min_return_percent": 30`)])
    expect ask("stylist Ben").stdout.contains("1 of 3 (33%)  Master takes 75%\n")
    expect ask("stylist Cleo", on: "2026-08-01").stdout.contains("top level\n")

    write_chain([set("Cleo", `"leave": [{"from": "2026-03-01"}]`)])
    expect ask("stylist Cleo").stdout.contains("Mia     2026-02-06   no end       waiting\n")
  })
}

test "price shows what one client pays" with scenarios {
  with_examples(() => {
    expect ask("price Ana Dora")
      == CommandResult { stdout: "28.00 (old price, last day: 2026-09-27)\n" }
    expect ask("price Ana Dora", on: "2026-09-28")
      == CommandResult { stdout: "38.00\n", stderr: warning("the visits stop on 2026-06-18") }
    expect ask("price Ana Eli") == CommandResult { stdout: "38.00\n" }
  })
}

test "a no-break space after a client's name doesn't make them someone else" with scenarios {
  with_examples(() => {
    expected = ask("levels")
    write_file("visits.csv", example_visits.replace("02-12,Eli,", "02-12,Eli\u{a0},"))
    expect ask("levels") == expected
  })
}

test "price finds a client by the same padded name that their visits have" with scenarios {
  with_examples(() => {
    write_file("visits.csv", example_visits.replace("Dora", "Dora  "))
    expect ask("price Ana 'Dora  '")
      == CommandResult { stdout: "28.00 (old price, last day: 2026-09-27)\n" }
  })
}

test "price finds a client with any space around their name" with scenarios {
  with_examples(() => {
    for space in every_space() {
      expect ask("price Ana '{space}Dora{space}'")
        == CommandResult { stdout: "28.00 (old price, last day: 2026-09-27)\n" }
    }
  })
}

test "a client with two services on their first day has the longer window" with scenarios {
  cut = "2026-01-05,Zoe,Ben,Harbor,cut,"
  color = "2026-01-05,Zoe,Ben,Harbor,color,"
  (first, second) = each((cut, color), (color, cut))
  visits = """
    date,client,stylist,branch,service,requested
    {first}
    {second}
    2026-01-06,Yan,Ben,Harbor,cut,
    2026-01-06,Yan,Ana,Harbor,color,
    2026-01-07,Xia,Ben,Harbor,cut,
    2026-01-08,Xia,Ana,Harbor,color,
    2026-03-20,Zoe,Ben,Harbor,color,Ben
    2026-04-02,Wes,Ana,Market,cut,

    """
  expected = """
    Levels on 2026-04-06
    Stylist  Branch  Level   Price  Since       Returned  Status
    Ben      Harbor  Senior  38.00  2026-01-01  -         Master takes 4 clients

    New clients by month
    Month    State  Kept  Won  Lost  Excused  Waiting
    2026-01  open      1    0     1        0        1

    New clients
    Client  First visit  Window ends  Outcome
    Zoe     2026-01-05   2026-04-05   kept
    Yan     2026-01-06   2026-04-06   waiting
    Xia     2026-01-07   2026-03-08   lost

    """
  with_examples(() => {
    write_file("visits.csv", visits)
    expect ask("stylist Ben", on: "2026-04-06") == CommandResult { stdout: expected }
  })
}

test "changes from a promotion's first day on leave it and its old price alone" with scenarios {
  expected = """
    Levels on 2026-07-01
    Stylist  Branch  Level   Price  Since       Returned       Status
    Ana      Market  Senior  42.00  2026-04-01  -              Master takes 4 clients
    Ben      Harbor  Senior  42.00  2026-01-01  1 of 3 (33%)   REVIEW: Senior takes 80%
    Cleo     Market  Senior  42.00  2026-01-01  2 of 2 (100%)  Master takes 4 clients

    Old prices
    Stylist  Client  Price  Last day
    Ana      Dora    28.00  2026-09-27

    """
  with_examples(() => {
    write_chain([
      changes("Junior", [`{"from": "2026-07-01", "price": 31}`]),
      changes("Senior", [
        `{"from": "2026-07-02", "price": 45}`,
        `{"from": "2026-07-01", "price": 42}`,
        `{"from": "2026-04-01", "min_return_percent": 80}`,
      ]),
    ])
    expect ask("levels") == CommandResult { stdout: expected }
  })
}

test "a promotion is judged on its month's last day, and a status on --on" with scenarios {
  expected = """
    Levels on 2026-07-01
    Stylist  Branch  Level   Price  Since       Returned       Status
    Ana      Market  Junior  28.00  2026-01-01  3 of 4 (75%)   Senior takes 80%
    Ben      Harbor  Senior  38.00  2026-01-01  1 of 3 (33%)   on course to clear review
    Cleo     Market  Senior  38.00  2026-01-01  2 of 2 (100%)  Master takes 4 clients

    """
  with_examples(() => {
    write_chain([
      changes("Senior", [
        `{"from": "2026-03-31", "min_return_percent": 80}`,
        `{"from": "2026-07-01", "min_clients": 4}`,
      ]),
    ])
    expect ask("levels") == CommandResult { stdout: expected }
  })
}

test "an old price is the lower level's on the day before the promotion" with scenarios {
  with_examples(() => {
    write_chain([
      changes("Junior", [
        `{"from": "2026-04-01", "price": 33}`,
        `{"from": "2026-03-31", "price": 30}`,
      ]),
    ])
    expect ask("price Ana Dora")
      == CommandResult { stdout: "30.00 (old price, last day: 2026-09-27)\n" }
  })
}

test "a longtime client gets a present price that's below their old one" with scenarios {
  with_examples(() => {
    write_chain([changes("Senior", [`{"from": "2026-06-01", "price": 26.5}`])])
    expect ask("price Ana Dora") == CommandResult { stdout: "26.50\n" }
  })
}

test "two changes of one level on one date are refused" with scenarios {
  with_examples(() => {
    write_chain([
      changes("Senior", [
        `{"from": "2027-01-01", "price": 42}`,
        `{"from": "2027-01-01", "min_clients": 5}`,
      ]),
    ])
    expect ask("levels") == refused(1, `the level "Senior" has two changes on 2027-01-01`)
  })
}

// Dev is a Senior from January, whose three clients of that month never come back.
fn dev() -> Edit { hire("Dev", "Senior", since: "2026-01-01") }

const devs_visits = """
  2026-01-10,Uma,Dev,Harbor,cut,
  2026-01-11,Vic,Dev,Harbor,cut,
  2026-01-12,Wes,Dev,Harbor,cut,

  """

const pia_returns = "2026-03-02,Pia,Ben,Harbor,cut,\n2026-03-30,Pia,Ben,Harbor,cut,Ben\n"

test "reviews lists the earliest last day first, through leave and a transfer" with scenarios {
  expected = """
    Reviews on 2026-06-30
    Stylist  Branch  Opened      Last day    Returned      Status
    Dev      Harbor  2026-04-01  2026-06-29  0 of 3 (0%)   DECISION DUE: Senior takes 50%
    Ben      Market  2026-04-01  2026-06-30  1 of 3 (33%)  REVIEW: Senior takes 50%

    """
  with_examples(() => {
    write_chain([
      review_days(90),
      set("Ben", `"leave": [{"from": "2026-05-01", "to": "2026-05-01"}]`),
      set("Ben", `"transfers": [{"date": "2026-06-01", "branch": "Market"}]`),
      dev(),
    ])
    add_visits(devs_visits)
    expect ask("reviews", on: "2026-06-30") == CommandResult { stdout: expected }
  })
}

fn first_column(answer: CommandResult) -> List<Text> {
  answer.stdout.lines()[2..].map(row => Text(row.cut_text("  ").0))
}

test "reviews lists no end last, and ties in the chain's order" with scenarios {
  endless = `"leave": [{"from": "2026-05-01"}]`
  with_examples(() => {
    add_visits(devs_visits)
    write_chain([review_days(90), dev()])
    expect first_column(ask("reviews")) == ["Ben", "Dev"]

    write_chain([review_days(90), dev(), set("Ben", endless)])
    expect first_column(ask("reviews")) == ["Dev", "Ben (on leave)"]

    write_chain([review_days(90), dev(), set("Ben", endless), set("Dev", endless)])
    expect first_column(ask("reviews")) == ["Ben (on leave)", "Dev (on leave)"]
  })
}

test "reviews shows one that's about to be cleared, and says when there are none" with scenarios {
  expected = """
    Reviews on 2026-05-31
    Stylist  Branch  Opened      Last day  Returned      Status
    Ben      Harbor  2026-04-01  no end    2 of 4 (50%)  on course to clear review

    """
  with_examples(() => {
    add_visits(pia_returns)
    expect ask("reviews", on: "2026-05-31") == CommandResult { stdout: expected }

    on = each("2026-03-31", "2026-06-01")
    expect ask("reviews", on) == CommandResult { stdout: "No open reviews on {on}\n" }
  })
}

test "stylist shows each review, with the evidence that opened it" with scenarios {
  expected = """
    Reviews
    Opened      Level   Returned      Last day    Result
    2026-04-01  Senior  1 of 3 (33%)  2026-06-29  cleared 2026-06-01
    2026-07-01  Senior  2 of 5 (40%)  2026-09-28  open

    New clients by month
    """
  with_examples(() => {
    write_chain([review_days(90)])
    add_visits(pia_returns + "2026-04-20,Quinn,Ben,Harbor,cut,\n")
    expect ask("stylist Ben").stdout.contains(expected)
  })
}

test "two decisions on one date are refused, even after --on" with scenarios {
  twice = decisions("Ben", [("2026-08-14", "Junior"), ("2026-08-14", "Senior")])
  with_examples(() => {
    write_chain([review_days(90), twice])
    expect ask("reviews") == refused(1, "Ben has two decisions on 2026-08-14")
  })
}

test "stylist shows a review's decision, and the evidence that starts after it" with scenarios {
  expected = """
    Levels on 2026-10-05
    Stylist  Branch  Level   Price  Since       Returned       Status
    Ben      Harbor  Junior  28.00  2026-07-10  1 of 1 (100%)  Senior takes 3 clients

    Reviews
    Opened      Level   Returned      Last day    Result
    2026-04-01  Senior  1 of 3 (33%)  2026-06-29  cleared 2026-06-01
    2026-07-01  Senior  2 of 5 (40%)  2026-09-28  decided 2026-07-10

    Decisions
    Date        From    To
    2026-07-10  Senior  Junior

    New clients by month
    Month    State     Kept  Won  Lost  Excused  Waiting
    2026-01  closed       1    0     2        0        0
    2026-03  closed       1    0     0        0        0
    2026-04  closed       0    0     1        0        0
    2026-07  closed       0    0     1        0        0
    2026-08  evidence     1    0     0        0        0

    New clients
    Client  First visit  Window ends  Outcome
    Jon     2026-01-10   2026-03-11   kept
    Kim     2026-01-17   2026-03-18   lost
    Lou     2026-01-24   2026-03-25   lost
    Pia     2026-03-02   2026-05-01   kept
    Quinn   2026-04-20   2026-06-19   lost
    Rae     2026-07-15   2026-09-13   lost
    Sam     2026-08-03   2026-10-02   kept

    """
  later_visits = """
    2026-04-20,Quinn,Ben,Harbor,cut,
    2026-07-15,Rae,Ben,Harbor,cut,
    2026-08-03,Sam,Ben,Harbor,cut,
    2026-09-30,Sam,Ben,Harbor,cut,Ben

    """
  bens = decisions("Ben", [("2026-11-01", "Master"), ("2026-07-10", "Junior")])
  with_examples(() => {
    write_chain([review_days(90), bens])
    add_visits(pia_returns + later_visits)
    expect ask("stylist Ben", on: "2026-10-05") == CommandResult { stdout: expected }
  })
}

test "decisions down, level and up show in Since, and leave an old price alone" with scenarios {
  expected = """
    Levels on 2026-07-01
    Stylist  Branch  Level   Price  Since       Returned  Status
    Ana      Market  Junior  31.00  2026-04-01  -         Senior takes 3 clients
    Ben      Harbor  Senior  38.00  2026-06-30  -         Master takes 4 clients
    Cleo     Market  Master  52.00  2026-07-01  -         top level

    Old prices
    Stylist  Client  Price  Last day
    Ana      Dora    28.00  2026-09-27

    """
  edits = [
    review_days(90),
    changes("Junior", [`{"from": "2026-06-01", "price": 31}`]),
    decisions("Ana", [("2026-04-01", "Junior")]),
    decisions("Ben", [("2026-06-30", "Senior")]),
    decisions("Cleo", [("2026-07-01", "Master")]),
  ]
  with_examples(() => {
    write_chain(edits)
    expect ask("levels") == CommandResult { stdout: expected }
  })
}

test "a review that's decided on the day that it opens doesn't come back" with scenarios {
  with_examples(() => {
    write_chain([review_days(90), decisions("Ben", [("2026-04-01", "Senior")])])
    expect ask("reviews", on: "2026-07-03") == CommandResult {
      stdout: "No open reviews on 2026-07-03\n",
      stderr: warning("the visits stop on 2026-06-18"),
    }
  })
}

test "a move up's old price takes over when a promotion's ends" with scenarios {
  with_examples(() => {
    write_chain([review_days(90), decisions("Ana", [("2026-07-10", "Master")])])
    expect ask("price Ana Dora", on: "2026-09-27").stdout
      == "28.00 (old price, last day: 2026-09-27)\n"
    expect ask("price Ana Dora", on: "2026-09-28") == CommandResult {
      stdout: "38.00 (old price, last day: 2027-01-05)\n",
      stderr: warning("the visits stop on 2026-06-18"),
    }
  })
}

test "Ben's review runs from opening to decision as README.md shows" with scenarios {
  due = """
    Reviews on 2026-06-30
    Stylist  Branch  Opened      Last day    Returned      Status
    Ben      Harbor  2026-04-01  2026-06-29  1 of 3 (33%)  DECISION DUE: Senior takes 50%

    """
  decided = """
    Reviews
    Opened      Level   Returned      Last day    Result
    2026-04-01  Senior  1 of 3 (33%)  2026-06-29  decided 2026-07-01

    Decisions
    Date        From    To
    2026-07-01  Senior  Junior

    """
  with_examples(() => {
    write_chain([review_days(90), decisions("Ben", [("2026-07-01", "Junior")])])
    expect ask("reviews", on: each("2026-04-01", "2026-06-29")).stdout.contains("REVIEW: Senior")
    expect ask("reviews", on: "2026-06-30") == CommandResult { stdout: due }
    expect ask("stylist Ben").stdout.contains(decided)
  })
}

test "a last day before the end of a leave is refused, and a null one is left out" with scenarios {
  with_examples(() => {
    expected = ask("levels")
    write_chain([review_days(90), left("Cleo", "2026-04-29")])
    expect ask("levels")
      == refused(1, "Cleo left on 2026-04-29, but has leave that doesn't end by then")

    write_chain([set("Cleo", `"left": null`)])
    expect ask("levels") == expected
  })
}

test "levels drops a leaver and their old prices, from the day after their last" with scenarios {
  expected = """
    Levels on 2026-07-01
    Stylist  Branch  Level   Price  Since       Returned       Status
    Ben      Harbor  Senior  38.00  2026-01-01  1 of 3 (33%)   REVIEW: Senior takes 50%
    Cleo     Market  Senior  38.00  2026-01-01  2 of 2 (100%)  Master takes 4 clients

    """
  with_examples(() => {
    write_chain([left("Ana", "2026-06-30"), left("Ben", "2026-07-01")])
    expect ask("levels") == CommandResult { stdout: expected }
  })
}

test "stylist shows a leaver's record, and reviews drops the review that closed" with scenarios {
  expected = """
    Levels on 2026-06-30
    Stylist  Branch  Level   Price  Since       Returned      Status
    Ben      Harbor  Senior  38.00  2026-01-01  1 of 3 (33%)  left 2026-06-15

    Reviews
    Opened      Level   Returned      Last day    Result
    2026-04-01  Senior  1 of 3 (33%)  2026-06-29  left 2026-06-15

    New clients by month
    Month    State     Kept  Won  Lost  Excused  Waiting
    2026-01  evidence     1    0     2        0        0

    New clients
    Client  First visit  Window ends  Outcome
    Jon     2026-01-10   2026-03-11   kept
    Kim     2026-01-17   2026-03-18   lost
    Lou     2026-01-24   2026-03-25   lost

    """
  with_examples(() => {
    write_chain([review_days(90), left("Ben", "2026-06-15")])
    expect ask("stylist Ben", on: "2026-06-30") == CommandResult { stdout: expected }
    expect first_column(ask("reviews", on: "2026-06-15")) == ["Ben"]
    expect ask("reviews", on: "2026-06-16")
      == CommandResult { stdout: "No open reviews on 2026-06-16\n" }
  })
}

test "price answers for a leaver, at their last level and with any old price" with scenarios {
  dearer = changes("Senior", [`{"from": "2026-07-01", "price": 42}`])
  with_examples(() => {
    write_chain([review_days(90), left("Ana", "2026-06-30")])
    expect ask("price Ana Dora")
      == CommandResult { stdout: "28.00 (old price, last day: 2026-09-27)\n" }
    expect ask("stylist Ana").stdout.contains("Ana      Dora    28.00  2026-09-27\n")

    write_chain([review_days(90), left("Ana", "2026-06-30"), dearer])
    expect ask("price Ana Eli") == CommandResult { stdout: "42.00\n" }
  })
}

// Ben's January clients, of whom some see Ana or Cleo after he leaves on February 15.
const handover_visits = """
  date,client,stylist,branch,service,requested
  2026-01-05,Eli,Ana,Harbor,cut,
  2026-01-06,Fay,Ana,Harbor,cut,
  2026-01-10,Jon,Ben,Harbor,cut,
  2026-01-12,Kim,Ben,Harbor,cut,
  2026-01-14,Lou,Ben,Harbor,cut,
  2026-01-16,Max,Ben,Harbor,cut,
  2026-01-18,Nia,Ben,Harbor,cut,
  2026-02-09,Eli,Ana,Harbor,cut,
  2026-02-15,Lou,Ana,Harbor,cut,
  2026-02-16,Jon,Ana,Harbor,cut,
  2026-02-20,Kim,Cleo,Market,cut,Cleo
  2026-02-27,Jon,Cleo,Market,cut,
  2026-03-17,Max,Ana,Market,cut,
  2026-03-20,Nia,Ana,Market,cut,

  """

test "clients who are handed over count toward a colleague's promotion" with scenarios {
  expected = """
    Levels on 2026-04-01
    Stylist  Branch  Level   Price  Since       Returned  Status
    Ana      Market  Senior  38.00  2026-04-01  -         Master takes 4 clients

    Promotions
    Date        To      Returned      Months
    2026-04-01  Senior  3 of 4 (75%)  2026-01

    New clients by month
    Month    State   Kept  Won  Lost  Excused  Waiting
    2026-01  closed     1    2     1        0        0

    New clients
    Client  First visit  Window ends  Outcome
    Eli     2026-01-05   2026-03-06   kept
    Fay     2026-01-06   2026-03-07   lost
    Jon     2026-01-10   2026-03-11   won by handover
    Max     2026-01-16   2026-03-17   won by handover

    """
  with_examples(() => {
    write_chain([left("Ben", "2026-02-15")])
    write_file("visits.csv", handover_visits)
    expect ask("stylist Ana", on: "2026-04-01") == CommandResult { stdout: expected }
  })
}

test "a leaver's windows close as usual, and open no review" with scenarios {
  expected = """
    Levels on 2026-04-01
    Stylist  Branch  Level   Price  Since       Returned     Status
    Ben      Harbor  Senior  38.00  2026-01-01  0 of 5 (0%)  left 2026-02-15

    New clients by month
    Month    State     Kept  Won  Lost  Excused  Waiting
    2026-01  evidence     0    0     5        0        0

    New clients
    Client  First visit  Window ends  Outcome
    Jon     2026-01-10   2026-03-11   lost
    Kim     2026-01-12   2026-03-13   lost
    Lou     2026-01-14   2026-03-15   lost
    Max     2026-01-16   2026-03-17   lost
    Nia     2026-01-18   2026-03-19   lost

    """
  with_examples(() => {
    write_chain([left("Ben", "2026-02-15")])
    write_file("visits.csv", handover_visits)
    expect ask("stylist Ben", on: "2026-04-01") == CommandResult { stdout: expected }
  })
}

test "a colleague who leaves too keeps the clients they won, but isn't promoted" with scenarios {
  expected = """
    Levels on 2026-04-01
    Stylist  Branch  Level   Price  Since       Returned      Status
    Ana      Market  Junior  28.00  2026-01-01  4 of 5 (80%)  left 2026-03-31

    New clients by month
    Month    State     Kept  Won  Lost  Excused  Waiting
    2026-01  evidence     1    3     1        0        0

    New clients
    Client  First visit  Window ends  Outcome
    Eli     2026-01-05   2026-03-06   kept
    Fay     2026-01-06   2026-03-07   lost
    Jon     2026-01-10   2026-03-11   won by handover
    Kim     2026-01-12   2026-03-13   won by request
    Max     2026-01-16   2026-03-17   won by handover

    """
  with_examples(() => {
    write_chain([left("Ana", "2026-03-31"), left("Ben", "2026-02-15")])
    write_file("visits.csv", handover_visits.replace("Cleo,Market,cut,Cleo", "Ana,Harbor,cut,Ana"))
    expect ask("stylist Ana", on: "2026-04-01") == CommandResult { stdout: expected }
  })
}

test "a client who asks for a leaver and sees their own stylist is kept" with scenarios {
  visits = """
    date,client,stylist,branch,service,requested
    2026-01-10,Jon,Ben,Harbor,cut,
    2026-01-10,Kim,Ben,Harbor,cut,
    2026-01-10,Lou,Ben,Harbor,cut,
    2026-02-10,Jon,Ben,Harbor,cut,Cleo
    2026-02-10,Kim,Ben,Harbor,cut,Cleo
    2026-02-10,Lou,Ben,Harbor,cut,Cleo
    2026-03-25,Ivy,Ana,Market,cut,

    """
  expected = """
    Levels on 2026-04-01
    Stylist  Branch  Level   Price  Since       Returned       Status
    Ana      Market  Junior  28.00  2026-01-01  -              Senior takes 3 clients
    Ben      Harbor  Senior  38.00  2026-01-01  3 of 3 (100%)  Master takes 4 clients

    """
  with_examples(() => {
    write_chain([set("Cleo", `"leave": []`), left("Cleo", "2026-01-31")])
    write_file("visits.csv", visits)
    expect ask("levels", on: "2026-04-01") == CommandResult { stdout: expected }
  })
}

test "a request for a leaver counts on their last day, and not on the next" with scenarios {
  visits = """
    date,client,stylist,branch,service,requested
    2026-01-10,Jon,Ben,Harbor,cut,
    2026-01-12,Kim,Ben,Harbor,cut,
    2026-01-14,Lou,Ben,Harbor,cut,
    2026-01-16,Eli,Ana,Harbor,cut,
    2026-01-18,Fay,Ana,Harbor,cut,
    2026-01-31,Kim,Ana,Harbor,cut,Ben
    2026-01-31,Fay,Ana,Harbor,cut,Ben
    2026-02-01,Jon,Ana,Harbor,cut,Ben
    2026-02-01,Eli,Ana,Harbor,cut,Ben
    2026-02-10,Kim,Ana,Harbor,cut,
    2026-02-10,Lou,Ana,Harbor,cut,Ben
    2026-03-05,Lou,Ana,Market,cut,Ana
    2026-03-25,Ivy,Ana,Market,cut,

    """
  anas = """
    Levels on 2026-04-01
    Stylist  Branch  Level   Price  Since       Returned  Status
    Ana      Market  Senior  38.00  2026-04-01  -         Master takes 4 clients

    Promotions
    Date        To      Returned      Months
    2026-04-01  Senior  3 of 4 (75%)  2026-01

    New clients by month
    Month    State   Kept  Won  Lost  Excused  Waiting
    2026-01  closed     1    2     1        0        0
    2026-03  open       0    0     0        0        1

    New clients
    Client  First visit  Window ends  Outcome
    Jon     2026-01-10   2026-03-11   won by handover
    Lou     2026-01-14   2026-03-15   won by request
    Eli     2026-01-16   2026-03-17   kept
    Fay     2026-01-18   2026-03-19   lost
    Ivy     2026-03-25   2026-05-24   waiting

    """
  bens = """
    Levels on 2026-04-01
    Stylist  Branch  Level   Price  Since       Returned      Status
    Ben      Harbor  Senior  38.00  2026-01-01  2 of 4 (50%)  left 2026-01-31

    New clients by month
    Month    State     Kept  Won  Lost  Excused  Waiting
    2026-01  evidence     1    1     2        0        0

    New clients
    Client  First visit  Window ends  Outcome
    Jon     2026-01-10   2026-03-11   lost
    Kim     2026-01-12   2026-03-13   kept
    Lou     2026-01-14   2026-03-15   lost
    Fay     2026-01-18   2026-03-19   won by request

    """
  with_examples(() => {
    write_chain([left("Ben", "2026-01-31")])
    write_file("visits.csv", visits)
    expect ask("stylist Ana", on: "2026-04-01") == CommandResult { stdout: anas }
    expect ask("stylist Ben", on: "2026-04-01") == CommandResult { stdout: bens }
  })
}

test "a leaver's replacement wins the clients that they take over" with scenarios {
  visits = """
    date,client,stylist,branch,service,requested
    2026-01-10,Jon,Ben,Harbor,cut,
    2026-01-10,Kim,Ben,Harbor,cut,
    2026-01-10,Lou,Ben,Harbor,cut,
    2026-02-10,Jon,Dee,Harbor,cut,
    2026-02-10,Kim,Dee,Harbor,cut,
    2026-02-10,Lou,Dee,Harbor,cut,
    2026-03-05,Jon,Ana,Market,cut,Ana
    2026-03-05,Kim,Ana,Market,cut,Ana
    2026-03-05,Lou,Ana,Market,cut,Ana
    2026-03-25,Ivy,Ana,Market,cut,

    """
  expected = """
    Levels on 2026-04-01
    Stylist          Branch  Level   Price  Since       Returned  Status
    Ana              Market  Junior  28.00  2026-01-01  -         Senior takes 3 clients
    Cleo (on leave)  Market  Senior  38.00  2026-01-01  -         Master takes 4 clients
    Dee              Harbor  Senior  38.00  2026-04-01  -         Master takes 4 clients

    """
  with_examples(() => {
    write_chain([left("Ben", "2026-01-31"), hire("Dee", "Junior", since: "2026-02-01")])
    write_file("visits.csv", visits)
    expect ask("levels", on: "2026-04-01") == CommandResult { stdout: expected }
  })
}

test "only clients handed over from a newcomer's first day on join that month" with scenarios {
  visits = """
    date,client,stylist,branch,service,requested
    2026-01-10,Jon,Ben,Harbor,cut,
    2026-01-12,Kim,Ben,Harbor,cut,
    2026-01-16,Eli,Ana,Harbor,cut,
    2026-01-24,Lou,Ben,Harbor,cut,
    2026-02-14,Kim,Dee,Harbor,cut,
    2026-02-15,Jon,Dee,Harbor,cut,
    2026-02-16,Max,Dee,Harbor,cut,
    2026-02-20,Eli,Dee,Harbor,cut,Dee
    2026-02-28,Kim,Dee,Harbor,cut,
    2026-03-20,Lou,Dee,Harbor,cut,Dee
    2026-04-25,Ivy,Ana,Market,cut,

    """
  expected = """
    Levels on 2026-05-01
    Stylist  Branch  Level   Price  Since       Returned  Status
    Dee      Harbor  Senior  38.00  2026-05-01  -         Master takes 4 clients

    Promotions
    Date        To      Returned      Months
    2026-05-01  Senior  2 of 3 (66%)  2026-02

    New clients by month
    Month    State   Kept  Won  Lost  Excused  Waiting
    2026-02  closed     0    2     1        0        0

    New clients
    Client  First visit  Window ends  Outcome
    Jon     2026-01-10   2026-03-11   won by handover
    Lou     2026-01-24   2026-03-25   won by request
    Max     2026-02-16   2026-04-17   lost

    """
  with_examples(() => {
    write_chain([left("Ben", "2026-01-31"), hire("Dee", "Junior", since: "2026-02-15")])
    write_file("visits.csv", visits)
    expect ask("stylist Dee", on: "2026-05-01") == CommandResult { stdout: expected }
  })
}

test "a rehire under a new name leaves a colleague's promotion and old price" with scenarios {
  visits = """
    date,client,stylist,branch,service,requested
    2025-09-12,Dora,Ana,Harbor,cut,
    2025-11-20,Dora,Ana,Harbor,cut,Ana
    2026-01-10,Jon,Ben,Harbor,cut,
    2026-01-10,Kim,Ben,Harbor,cut,
    2026-01-10,Lou,Ben,Harbor,cut,
    2026-01-22,Dora,Ana,Harbor,cut,Ana
    2026-02-10,Jon,Ana,Harbor,cut,
    2026-02-10,Kim,Ana,Harbor,cut,
    2026-02-10,Lou,Ana,Harbor,cut,
    2026-07-01,Ivy,Ben 2,Harbor,cut,

    """
  expected = """
    Levels on 2026-07-01
    Stylist  Branch  Level   Price  Since       Returned  Status
    Ana      Market  Senior  38.00  2026-04-01  -         Master takes 4 clients
    Cleo     Market  Senior  38.00  2026-01-01  -         Master takes 4 clients
    Ben 2    Harbor  Senior  38.00  2026-07-01  -         Master takes 4 clients

    Old prices
    Stylist  Client  Price  Last day
    Ana      Dora    28.00  2026-09-27

    """
  with_examples(() => {
    write_chain([left("Ben", "2026-01-31"), hire("Ben 2", "Senior", since: "2026-07-01")])
    write_file("visits.csv", visits)
    expect ask("levels") == CommandResult { stdout: expected }
  })
}

test "a request made by the leaver's last day isn't lost to a handover" with scenarios {
  visits = """
    date,client,stylist,branch,service,requested
    2026-01-10,Jon,Ben,Harbor,cut,
    2026-01-12,Kim,Ben,Harbor,cut,
    2026-01-14,Lou,Ben,Harbor,cut,
    2026-01-16,Max,Ben,Harbor,cut,
    2026-01-18,Nia,Ben,Harbor,cut,
    2026-01-25,Jon,Ana,Harbor,cut,Ana
    2026-01-28,Max,Cleo,Market,cut,Cleo
    2026-01-29,Nia,Cleo,Market,cut,
    2026-01-31,Kim,Ana,Harbor,cut,Ana
    2026-02-01,Lou,Cleo,Market,cut,
    2026-02-10,Max,Ana,Harbor,cut,
    2026-02-10,Nia,Ana,Harbor,cut,
    2026-02-20,Jon,Cleo,Market,cut,
    2026-02-20,Kim,Cleo,Market,cut,Cleo
    2026-02-20,Lou,Ana,Harbor,cut,Ana
    2026-03-25,Ivy,Ana,Market,cut,

    """
  expected = """
    Levels on 2026-04-01
    Stylist  Branch  Level   Price  Since       Returned  Status
    Ana      Market  Senior  38.00  2026-04-01  -         Master takes 4 clients

    Promotions
    Date        To      Returned       Months
    2026-04-01  Senior  3 of 3 (100%)  2026-01

    New clients by month
    Month    State   Kept  Won  Lost  Excused  Waiting
    2026-01  closed     0    3     0        0        0
    2026-03  open       0    0     0        0        1

    New clients
    Client  First visit  Window ends  Outcome
    Jon     2026-01-10   2026-03-11   won by request
    Kim     2026-01-12   2026-03-13   won by request
    Nia     2026-01-18   2026-03-19   won by handover
    Ivy     2026-03-25   2026-05-24   waiting

    """
  with_examples(() => {
    write_chain([left("Ben", "2026-01-31")])
    write_file("visits.csv", visits)
    expect ask("stylist Ana", on: "2026-04-01") == CommandResult { stdout: expected }
  })
}

test "a newcomer who was asked for still needs a handover to win an earlier client" with scenarios {
  visits = """
    date,client,stylist,branch,service,requested
    2026-01-10,Jon,Ben,Harbor,cut,
    2026-01-12,Kim,Ben,Harbor,cut,
    2026-01-14,Lou,Ben,Harbor,cut,
    2026-01-22,Max,Ben,Harbor,cut,
    2026-01-25,Jon,Dee,Harbor,cut,Dee
    2026-01-26,Kim,Dee,Harbor,cut,Dee
    2026-01-27,Lou,Ana,Harbor,cut,Ana
    2026-01-30,Max,Dee,Harbor,cut,Dee
    2026-02-20,Jon,Dee,Harbor,cut,
    2026-02-20,Lou,Dee,Harbor,cut,
    2026-02-20,Max,Ana,Harbor,cut,
    2026-03-25,Ivy,Ana,Market,cut,

    """
  expected = """
    Levels on 2026-04-01
    Stylist  Branch  Level   Price  Since       Returned       Status
    Dee      Harbor  Junior  28.00  2026-01-20  2 of 2 (100%)  Senior takes 3 clients

    New clients by month
    Month    State     Kept  Won  Lost  Excused  Waiting
    2026-01  evidence     0    2     0        0        0

    New clients
    Client  First visit  Window ends  Outcome
    Jon     2026-01-10   2026-03-11   won by request
    Max     2026-01-22   2026-03-23   won by request

    """
  with_examples(() => {
    write_chain([left("Ben", "2026-01-31"), hire("Dee", "Junior", since: "2026-01-20")])
    write_file("visits.csv", visits)
    expect ask("stylist Dee", on: "2026-04-01") == CommandResult { stdout: expected }
  })
}

test "bad input exits with 1, and says where it is" with scenarios {
  with_examples(() => {
    expect ask(each("stylist Zed", "price Zed Dora"))
      == refused(1, `"Zed" isn't one of the stylists`)

    write_file("visits.csv", example_visits.replace("Ivy,Ana", "Ivy,Anna"))
    expect ask("levels")
      == refused(1, `Ivy's visit on 2026-06-18: "Anna" isn't one of the stylists`)

    write_file("visits.csv", example_visits.replace("2026-06-18", "18/6/26"))
    expect ask("levels")
      == refused(1, "visits.csv: date: must be a date, such as 2026-01-02, on line 24")

    write_chain([set("Master", `"min_return_percent": 175`)])
    expect ask("levels")
      == refused(1, `chain.json: "levels[2].min_return_percent": must be 0 to 100`)
  })
}

test "stray quotes that would swallow visits are refused, at the row's first line" with scenarios {
  with_examples(() => {
    write_file(
      "visits.csv",
      example_visits.replace("02-12,Eli,", `02-12,"Eli,`).replace("02-21,Kim,", `02-21,Kim",`),
    )
    expect ask("levels") == refused(
      1,
      "visits.csv: client: can't have a line break (look for a stray quote), on line 13",
    )
  })
}

test "an export that stops long before --on gets its answer, and a warning" with scenarios {
  with_examples(() => {
    expect ask("price Ana Dora", on: "2026-07-03") == CommandResult {
      stdout: "28.00 (old price, last day: 2026-09-27)\n",
      stderr: warning("the visits stop on 2026-06-18"),
    }
  })
}

// Exports visits on these days of 2026, in this order. Some clients come more than once.
fn write_visits(days: [u8]) {
  rows = days.map(day => "{day_of_2026(day)},c{day % 5},Ben,Harbor,cut,\n")
  write_file("visits.csv", "date,client,stylist,branch,service,requested\n{rows.join("")}")
}

fn day_of_2026(number: Int) -> Date {
  date("2026-01-01").plus_days(number) else panic("the date is near 2026")
}

test "every command warns exactly when --on is over 14 days after the latest visit" (
  first: u8,
  others: List<u8>,
  drawn_gap: i8,
) with scenarios {
  days = [first] + others
  latest = Int(days.max() else panic("there's a first"))
  with_examples(() => {
    write_visits(days)
    for gap in [14, 15, Int(drawn_gap)] {
      for command in ["levels", "reviews", "stylist Ben", "price Ben c0"] {
        answer = ask(command, on: "{day_of_2026(latest + gap)}")
        expect answer.exit_code == 0 and not answer.stdout.is_empty()
        expect answer.stderr
          == if gap > 14 { warning("the visits stop on {day_of_2026(latest)}") } else { "" }
      }
    }
  })
}

test "every command warns when there are no visits" with scenarios {
  with_examples(() => {
    write_visits([])
    answer = ask(
      each("levels", "reviews", "stylist Ben", "price Ben Jon"),
      on: each("0000-01-01", "9999-12-31"),
    )
    expect answer.exit_code == 0 and not answer.stdout.is_empty()
    expect answer.stderr == warning("there are no visits")
  })
}

test "a run that's refused gives no warning" with scenarios {
  with_examples(() => {
    write_visits(if each(false, true) { [] } else { [0] })
    expect ask(each("stylist Zed", "price Zed Dora"))
      == refused(1, `"Zed" isn't one of the stylists`)

    write_chain([set("Cleo", `"name": "Ben"`)])
    expect ask("levels") == refused(1, `two stylists are called "Ben"`)
  })
}

test "a missing file or date exits with 2" with scenarios {
  with_examples(() => {
    expect run_command("--chain x --visits visits.csv --on 2026-07-01 levels")
      == refused(2, `"x": no such file or folder`)
    expect run_command("--chain chain.json --visits visits.csv levels").exit_code == 2
  })
}

test "an option that's given twice is refused, and isn't dropped for the second" with scenarios {
  with_examples(() => {
    write_file("market.csv", "date,client,stylist,branch,service,requested\n")
    (option, value) =
      each(("--visits", "market.csv"), ("--chain", "chain.json"), ("--on", "2026-01-01"))
    expect ask("{option} {value} levels") == refused(2, "{option} was given twice (see --help)")
  })
}

// Changes one byte of a file, or cuts it off there.
fn damaged(file: [u8], position: u16, new_byte: u8?) -> List<u8> {
  var bytes = file.list()
  index = Int(position) % bytes.size
  if new_byte is some(byte) { bytes[index] = byte } else { bytes.truncate(index) }
  bytes
}

test "a damaged file is read or refused, with no panic" (
  is_chain: Bool,
  position: u16,
  new_byte: u8?,
) {
  chain_bytes = if is_chain {
    damaged(example_chain, position, new_byte)
  } else {
    example_chain.list()
  }

  visit_bytes = if is_chain {
    example_visits.list()
  } else {
    damaged(example_visits, position, new_byte)
  }

  rules = chain.read_chain(chain_bytes.utf8_lossy()) catch _ { return }
  visits = chain.read_visits(visit_bytes.utf8_lossy()) catch _ { return }
  history = History.new(rules, visits) catch _ { return }
  on = Date { year: 9999, month: 12, day: 31 }
  expect report.all_stylists(history.standings(on), on).starts_with("Levels on")
}
