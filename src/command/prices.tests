// The price command, and old prices.
import server/scenarios { CommandResult, write_file }
import ../main { ask, example_visits, warning, with_examples }
import ../samples { every_space }

test "price shows what one client pays" with scenarios {
  with_examples(() => {
    expect ask("price Ana Dora")
      == CommandResult { stdout: "28.00 (old price, last day: 2026-09-27)\n" }
    expect ask("price Ana Dora", on: "2026-09-28")
      == CommandResult { stdout: "38.00\n", stderr: warning("the visits stop on 2026-06-18") }
    expect ask("price Ana Eli") == CommandResult { stdout: "38.00\n" }
  })
}

test "price finds a client by the same padded name that their visits have" with scenarios {
  with_examples(() => {
    write_file("visits.csv", example_visits.replace("Dora", "Dora  "))
    expect ask("price Ana 'Dora  '")
      == CommandResult { stdout: "28.00 (old price, last day: 2026-09-27)\n" }
  })
}

test "price finds a client with any space around their name" with scenarios {
  with_examples(() => {
    for space in every_space() {
      expect ask("price Ana '{space}Dora{space}'")
        == CommandResult { stdout: "28.00 (old price, last day: 2026-09-27)\n" }
    }
  })
}
