import ./samples { chain_of, date, every_space, junior, leave, visit }

const chain_json = `
  {
    "branches": ["North", "South"],
    "return_windows": {"cut": 30, "color": 60},
    "evidence_months": 2,
    "levels": [
      {"name": "Junior", "price": 30, "min_clients": 2, "min_return_percent": 0},
      {"name": "Senior", "price": 40.00, "min_clients": 2, "min_return_percent": 50},
      {"name": "Master", "price": 55, "min_clients": 3, "min_return_percent": 75}
    ],
    "old_price": {"min_visits": 2, "min_days": 60, "keep_days": 100},
    "stylists": [
      {"name": "Ann", "branch": "North", "level": "Junior", "since": "2026-01-01",
       "leave": [{"from": "2026-03-01", "to": "2026-03-10"}]}
    ]
  }
  `

test "a chain is read from JSON" {
  ann = Stylist { ..junior("Ann"), leave: [leave("2026-03-01", "2026-03-10")] }
  expect read_chain(chain_json) == chain_of([ann])
}

test "a misspelled field or a number out of range is refused" {
  (good, bad) = each(
    (`"leave"`, `"laeve"`),
    (`"cut": 30`, `"cut": 0`),
    ("75", "101"),
    ("40.00", "-1"),
    ("40.00", "40.001"),
    (`"min_clients": 3`, `"min_clients": 0`),
    ("2026-03-10", "2026-02-30"),
    ("2026-03-10", "2026-02-28"),
    (`"Ann"`, `" "`),
  )
  expect read_chain(chain_json.replace(good, bad)) fails json.Error { .. }
}

fn review_days_of(value: Str) -> Days? {
  read_chain(chain_json.replace(`"levels"`, `"review_days": ` + value + `, "levels"`)).review_days
}

test "review_days may be left out, and has a window's range" {
  expect review_days_of("1") == 1 and review_days_of("3652425") == 3_652_425
  expect review_days_of("null") is none
  expect review_days_of(each("0", "-1", "3652426", "1.5")) fails json.Error { .. }
}

fn senior_with(changes: Str) -> Level {
  read_chain(chain_json.replace(`"Senior"`, `"Senior", "changes": [` + changes + "]")).levels[1]
}

test "a change holds from its first day, and keeps what it leaves out from the day before" {
  changes = `
    {"from": "2027-01-01", "price": 0, "min_clients": 5},
    {"from": "2026-03-01", "price": 42.50, "min_return_percent": 60},
    {"from": "2026-09-01"},
    {"from": "2026-07-01", "min_return_percent": 0}
    `
  senior = senior_with(changes)
  own = chain_of([]).levels[1]
  expect senior.on(date(each("0000-01-01", "2026-02-28"))) == own
  expect senior.on(date("2026-03-01")) == Level { ..own, price: 42.50, min_return_percent: 60 }
  expect senior.on(date("2026-12-31")) == Level { ..own, price: 42.50, min_return_percent: 0 }
  expect senior.on(date("2027-01-01"))
    == Level { name: "Senior", price: 0, min_clients: 5, min_return_percent: 0 }
}

test "a change needs a date, and has only a level's terms, in their ranges" {
  change = each(
    `{"price": 42}`,
    `{"from": "2026-02-30"}`,
    `{"from": "2026-07-01", "name": "Lead"}`,
    `{"from": "2026-07-01", "price": -1}`,
    `{"from": "2026-07-01", "price": 42.001}`,
    `{"from": "2026-07-01", "min_clients": 0}`,
    `{"from": "2026-07-01", "min_return_percent": 101}`,
  )
  expect senior_with(change) fails json.Error { .. }
}

const header = "date,client,stylist,branch,service,requested\n"

test "visits are read from CSV, with or without a request" {
  visits = read_visits("{header}2026-01-05,cy,Ann,North,cut,\n2026-01-20, cy ,Bo,North,cut,Ann\n")
  expect visits == [
    visit("2026-01-05", "cy", "Ann"),
    Visit { ..visit("2026-01-20", "cy", "Bo"), requested: "Ann" },
  ]
}

test "any space is dropped around each name in a visit, and all but a line break are kept inside it" {
  for space in every_space() {
    client = if space == "\n" or space == "\r" { "cy lee" } else { "cy{space}lee" }
    for (before, after) in [(space[..], ""), ("", space[..]), (" {space}", "{space} {space}")] {
      cells = [client[..], "Bo", "North", "cut", "Ann"].map(name => "\"{before}{name}{after}\"")
      expect read_visits("{header}2026-01-20,{cells.join(",")}\n")
        == [Visit { ..visit("2026-01-20", client, "Bo"), requested: "Ann" }]
    }
  }
}

test "a line break inside a name is refused" {
  var cells: List<Text> = ["cy", "Bo", "North", "cut", "Ann"]
  cells[each(0..5)] = "\"a{each("\n", "\r", "\r\n")}b\""
  expect read_visits("{header}2026-01-20,{cells.join(",")}\n") fails csv.RecordError { line: 2, .. }
}

test "a name may have a comma or a quote" {
  expect read_visits(header + `2026-01-20,"Lee, ""Cy""",Bo,North,cut,`)
    == [visit("2026-01-20", `Lee, "Cy"`, "Bo")]
}

// Puts a row's cells in another order, so that any column may come first or last.
fn rotated(cells: [Text], places: Int) -> Text {
  (cells[places..].list() + cells[..places].list()).join(",")
}

test "two stray quotes never make rows one, in any column that's read" {
  (column, places, line_end) = (each(0..6), each(0..7), each("\n", "\r\n"))
  (rows_apart, are_cells_empty) = (each(1, 2), each(false, true))
  names: List<Text> = ["date", "client", "stylist", "branch", "service", "requested", "note"]
  var rows = List<List<Text>>.filled(4, ["2026-01-20", "cy", "Bo", "North", "cut", "Ann", ""])

  // An ignored column may have a line break, which puts the second row on line 4.
  rows[0][6] = "\"late,{line_end}again\""
  lines = ([names] + rows).map(cells => rotated(cells, places))
  expect read_visits(lines.join(line_end)).size == 4

  cell = if are_cells_empty { "" } else { copy rows[1][column] }
  rows[1][column] = "\"{cell}"
  rows[1 + rows_apart][column] = "{cell}\""
  damaged = ([names] + rows).map(cells => rotated(cells, places))
  expect read_visits(damaged.join(line_end)) fails csv.RecordError { line: 4, .. }
}

test "a visit needs a date and a client" {
  row = each("2026-13-05,cy,Ann,North,cut,", "2026-01-05,,Ann,North,cut,")
  expect read_visits(header + row) fails csv.RecordError { line: 2, .. }
}

test "a misspelled column is refused, since every request would be lost with it" {
  misspelled = header.replace("requested", "requsted")
  expect read_visits("{misspelled}2026-01-20,cy,Bo,North,cut,Ann\n") fails csv.RecordError {
    line: 1,
    ..,
  }
}

test "leave includes its first and last days, and may have no end" {
  ann = Stylist {
    ..junior("Ann"),
    leave: [Leave { from: date("2026-06-01") }, leave("2026-03-01", "2026-03-10")],
  }

  expect ann.is_on_leave(date(each("2026-03-01", "2026-03-10", "2026-06-01", "9999-12-31")))
  expect not ann.is_on_leave(date(each("2026-02-28", "2026-03-11", "2026-05-31")))
}

test "a stylist is at the branch of their latest transfer, in whatever order they're listed" {
  ann = Stylist {
    ..junior("Ann"),
    transfers: [
      Transfer { date: date("2026-09-01"), branch: "West" },
      Transfer { date: date("2026-03-01"), branch: "South" },
    ],
  }

  expect ann.branch_on(date("2026-02-28")) == "North"
  expect ann.branch_on(date("2026-03-01")) == "South"
  expect ann.branch_on(date("2026-09-01")) == "West"
}
