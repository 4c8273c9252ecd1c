// Reading the two files and the command line, and refusing them.
import server/scenarios { run_command, write_file }
import ../chain
import ../history { History }
import ../main {
  add_visits, ask, example_chain, example_visits, refused, set, with_examples, write_chain,
}
import ../report

test "a no-break space after a client's name doesn't make them someone else" with scenarios {
  with_examples(() => {
    expected = ask("levels")
    write_file("visits.csv", example_visits.replace("02-12,Eli,", "02-12,Eli\u{a0},"))
    expect ask("levels") == expected
  })
}

test "bad input exits with 1, and says where it is" with scenarios {
  with_examples(() => {
    expect ask(each("stylist Zed", "price Zed Dora"))
      == refused(1, `"Zed" isn't one of the stylists`)

    write_file("visits.csv", example_visits.replace("Ivy,Ana", "Ivy,Anna"))
    expect ask("levels")
      == refused(1, `Ivy's visit on 2026-06-18: "Anna" isn't one of the stylists`)

    write_file("visits.csv", example_visits.replace("2026-06-18", "18/6/26"))
    expect ask("levels")
      == refused(1, "visits.csv: date: must be a date, such as 2026-01-02, on line 24")

    write_chain([set("Master", `"min_return_percent": 175`)])
    expect ask("levels")
      == refused(1, `chain.json: "levels[2].min_return_percent": must be 0 to 100`)
  })
}

test "stray quotes that would swallow visits are refused, at the row's first line" with scenarios {
  with_examples(() => {
    write_file(
      "visits.csv",
      example_visits.replace("02-12,Eli,", `02-12,"Eli,`).replace("02-21,Kim,", `02-21,Kim",`),
    )
    expect ask("levels") == refused(
      1,
      "visits.csv: client: can't have a line break (look for a stray quote), on line 13",
    )
  })
}

test "a missing file or date exits with 2" with scenarios {
  with_examples(() => {
    expect run_command("--chain x --visits visits.csv --on 2026-07-01 levels")
      == refused(2, `"x": no such file or folder`)
    expect run_command("--chain chain.json --visits visits.csv levels").exit_code == 2
  })
}

test "an option that's given twice is refused, and isn't dropped for the second" with scenarios {
  with_examples(() => {
    write_file("market.csv", "date,client,stylist,branch,service,requested\n")
    (option, value) =
      each(("--visits", "market.csv"), ("--chain", "chain.json"), ("--on", "2026-01-01"))
    expect ask("{option} {value} levels") == refused(2, "{option} was given twice (see --help)")
  })
}

// Changes one byte of a file, or cuts it off there.
fn damaged(file: [u8], position: u16, new_byte: u8?) -> List<u8> {
  var bytes = file.list()
  index = Int(position) % bytes.size
  if new_byte is some(byte) { bytes[index] = byte } else { bytes.truncate(index) }
  bytes
}

test "a damaged file is read or refused, with no panic" (
  is_chain: Bool,
  position: u16,
  new_byte: u8?,
) {
  chain_bytes = if is_chain {
    damaged(example_chain, position, new_byte)
  } else {
    example_chain.list()
  }

  visit_bytes = if is_chain {
    example_visits.list()
  } else {
    damaged(example_visits, position, new_byte)
  }

  rules = chain.read_chain(chain_bytes.utf8_lossy()) catch _ { return }
  visits = chain.read_visits(visit_bytes.utf8_lossy()) catch _ { return }
  history = History.new(rules, visits) catch _ { return }
  on = chain.end_of_calendar
  expect report.all_stylists(history.standings(on), on).starts_with("Levels on")
}

test "a request for an unknown stylist is refused, even after --on" with scenarios {
  with_examples(() => {
    add_visits("2026-08-03,Eli,Ana,Market,cut,Anna\n")
    expect ask("levels")
      == refused(1, `Eli's visit on 2026-08-03: "Anna" isn't one of the stylists`)
  })
}
