// stylist-levels: reads a chain and its visits, and prints what the library makes of them.
import cli
import io
import system
import time { Date }
import unicode
import ./chain
import ./history { History }
import ./report

// Works out stylists' price levels from their clients' return visits.
data Options {
  chain: cli.File,   // the levels, return windows and stylists, as JSON
  visits: cli.File,  // the visits, as CSV
  on: Date,          // the day to report on, which the visits must be complete up to
  command: Command,
}

type Command =
  | levels                              // show every level, review and old price
  | reviews                             // show the open reviews, and their last days
  | stylist(name: Text)                 // show the evidence behind one stylist's level
  | price(stylist: Text, client: Text)  // show what a client pays a stylist

Options is cli.Cli { on as "--on DATE", command as "COMMAND" }

table Cause    | exit_code: u8 {
  bad_input    | 1
  read_failed  | 2
  write_failed | 3
}

data Failure { cause: Cause, message: Text }

fn read_file(file: cli.File) -> Text {
  io.read_text(file.path()) catch e { fail Failure { cause: :read_failed, message: "{e}" } }
}

fn bad_input(message: Str) -> Failure { Failure { cause: :bad_input, message } }

// Also returns the date of the latest visit, if there is one.
fn load(options: Options) -> (History, Date?) {
  chain_text = read_file(options.chain)
  rules = chain.read_chain(chain_text) catch e { fail bad_input("{options.chain.text()}: {e}") }
  visits_text = read_file(options.visits)
  visits = chain.read_visits(visits_text) catch e { fail bad_input("{options.visits.text()}: {e}") }
  last_visit = visits.max_by(visit => visit.date)?.date

  // A run gives one quote at most, so preparing for many would only slow it.
  history = History.new(rules, visits, prepare_quotes: false) catch problem {
    fail bad_input(problem.text())
  }

  (history, last_visit)
}

const max_days_without_visits = 14

// Clients who have come back since the export was made would count as lost.
fn warn_if_export_is_old(last_visit: Date?, on: Date) {
  last = last_visit else return Log.line("stylist-levels: warning: there are no visits")
  if time.days_between(last, on) > max_days_without_visits {
    Log.line("stylist-levels: warning: the visits stop on {last}")
  }
}

fn no_such_stylist(name: Str) -> Failure { bad_input("\"{name}\" isn't one of the stylists") }

fn answer(history: History, command: Command, on: Date) -> Text {
  match command {
    :levels => report.all_stylists(history.standings(on), on)
    :reviews => report.open_reviews(history.open_reviews(on), on)
    :stylist(name) => {
      standing = history.standing(name, on) else fail no_such_stylist(name)
      months = history.months(name, on) else fail no_such_stylist(name)
      report.one_stylist(standing, months, on)
    }
    :price(stylist, client) => {
      // The visits' names were trimmed, and a client who isn't among them pays the regular price.
      quote = history.quote(stylist, unicode.trim(client), on) else fail no_such_stylist(stylist)
      report.price(quote)
    }
  }
}

fn run(options: Options) {
  (history, last_visit) = load(options)
  output = answer(history, options.command, options.on)

  // By now the run can't be refused. After the report, a closed pipe would lose the warning.
  warn_if_export_is_old(last_visit, options.on)
  io.with_stdout(printer => printer(output)) catch e {
    fail Failure { cause: :write_failed, message: "the output is incomplete: {e.text()}" }
  }
}

fn main() -> u8 {
  options = cli.read<Options>("stylist-levels", reject_repeats: true) catch e {
    return cli.report(e)
  }

  run(options) catch failure {
    return io.report(
      failure.cause.exit_code,
      "stylist-levels: {system.unquoted_line(failure.message)}",
    )
  }

  0
}
