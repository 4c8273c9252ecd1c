// The warning about an old export.
import time { Date }
import server/scenarios { CommandResult, write_file }
import ../main { ask, refused, set, warning, with_examples, write_chain }
import ../samples { date }

// Exports visits on these days of 2026, in this order. Some clients come more than once.
fn write_visits(days: [u8]) {
  rows = days.map(day => "{day_of_2026(day)},c{day % 5},Ben,Harbor,cut,\n")
  write_file("visits.csv", "date,client,stylist,branch,service,requested\n{rows.join("")}")
}

fn day_of_2026(number: Int) -> Date {
  date("2026-01-01").plus_days(number) else panic("the date is near 2026")
}

test "an export that stops long before --on gets its answer, and a warning" with scenarios {
  with_examples(() => {
    expect ask("price Ana Dora", on: "2026-07-03") == CommandResult {
      stdout: "28.00 (old price, last day: 2026-09-27)\n",
      stderr: warning("the visits stop on 2026-06-18"),
    }
  })
}

test "every command warns exactly when --on is over 14 days after the latest visit" (
  first: u8,
  others: List<u8>,
  drawn_gap: i8,
) with scenarios {
  days = [first] + others
  latest = Int(days.max() else panic("there's a first"))
  with_examples(() => {
    write_visits(days)
    for gap in [14, 15, Int(drawn_gap)] {
      for command in ["levels", "reviews", "stylist Ben", "price Ben c0"] {
        answer = ask(command, on: "{day_of_2026(latest + gap)}")
        expect answer.exit_code == 0 and not answer.stdout.is_empty()
        expect answer.stderr
          == if gap > 14 { warning("the visits stop on {day_of_2026(latest)}") } else { "" }
      }
    }
  })
}

test "every command warns when there are no visits" with scenarios {
  with_examples(() => {
    write_visits([])
    answer = ask(
      each("levels", "reviews", "stylist Ben", "price Ben Jon"),
      on: each("0000-01-01", "9999-12-31"),
    )
    expect answer.exit_code == 0 and not answer.stdout.is_empty()
    expect answer.stderr == warning("there are no visits")
  })
}

test "a run that's refused gives no warning" with scenarios {
  with_examples(() => {
    write_visits(if each(false, true) { [] } else { [0] })
    expect ask(each("stylist Zed", "price Zed Dora"))
      == refused(1, `"Zed" isn't one of the stylists`)

    write_chain([set("Cleo", `"name": "Ben"`)])
    expect ask("levels") == refused(1, `two stylists are called "Ben"`)
  })
}

test "with no visits, everyone is at the level that the chain gave them" with scenarios {
  expected = """
    Levels on 2026-07-01
    Stylist  Branch  Level   Price  Since       Returned  Status
    Ana      Market  Junior  28.00  2026-01-01  -         Senior takes 3 clients
    Ben      Harbor  Senior  38.00  2026-01-01  -         Master takes 4 clients
    Cleo     Market  Senior  38.00  2026-01-01  -         Master takes 4 clients

    """
  with_examples(() => {
    write_visits([])
    expect ask("levels")
      == CommandResult { stdout: expected, stderr: warning("there are no visits") }
  })
}
