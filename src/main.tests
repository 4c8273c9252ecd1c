// What the command's tests share. They're in command/, with a file for each subject, and run the
// real main on a simulated machine. A test starts from the files in examples/, by `with_examples`,
// changes them by `write_chain`, `add_visits` or `write_file`, and runs a command by `ask`.
import json
import server/scenarios { CommandResult, run_command, write_file }

pub const example_chain: [u8] = embed "../examples/chain.json"
pub const example_visits: [u8] = embed "../examples/visits.csv"

pub fn with_examples(scene: fn()) {
  scenarios.run(main, autostart: false, () => {
    write_file("chain.json", example_chain)
    write_file("visits.csv", example_visits)
    scene()
  })
}

pub fn ask(command: Str, on: Str = "2026-07-01") -> CommandResult {
  run_command("--chain chain.json --visits visits.csv --on {on} {command}")
}

pub fn refused(exit_code: u8, message: Str) -> CommandResult {
  CommandResult { exit_code, stderr: "stylist-levels: {message}\n" }
}

pub fn warning(message: Str) -> Text { "stylist-levels: warning: {message}\n" }

// The names in a table of stylists.
pub fn first_column(answer: CommandResult) -> List<Text> {
  answer.stdout.lines()[2..].map(row => Text(row.cut_text("  ").0))
}

// Puts these rows after the example's visits.
pub fn add_visits(rows: Str) { write_file("visits.csv", concat([example_visits, rows])) }

// Ben keeps a March client, which clears his review on June 1.
pub const pia_returns = "2026-03-02,Pia,Ben,Harbor,cut,\n2026-03-30,Pia,Ben,Harbor,cut,Ben\n"

// One edit to the example chain. Its fields are JSON, without the braces around them.
pub type Edit =
  | to_chain(fields: Text)
  | to_entry(name: Text, fields: Text)
  | new_stylist(fields: Text)

// Writes the example chain with these edits, in order, and no others.
pub fn write_chain(edits: [Edit]) {
  var rules = json.parse(example_chain).tree()
  for one in edits {
    match one {
      :to_chain(fields) => put_fields(edit rules, fields)
      :to_entry(name, fields) => {
        (list, position) = find_entry(rules, name) else panic("the chain has no \"{name}\"")
        _ = rules.edit_at([list, "{position}"], (edit entry) => put_fields(edit entry, fields))
      }
      :new_stylist(fields) => { _ = rules.push_at(["stylists"], object_of(fields)) }
    }
  }

  write_file("chain.json", rules.json())
}

// Gives the level or the stylist called `name` these fields, in place of any that it has.
pub fn set(name: Str, fields: Str) -> Edit { :to_entry(name, fields) }

pub fn review_days(days: Int) -> Edit { :to_chain("\"review_days\": {days}") }
pub fn changes(level: Str, list: [Str]) -> Edit { set(level, "\"changes\": [{list.join(", ")}]") }
pub fn left(stylist: Str, last_day: Str) -> Edit { set(stylist, "\"left\": \"{last_day}\"") }

// Gives the stylist a decision for each date and level.
pub fn decisions(stylist: Str, list: [(Str, Str)]) -> Edit {
  entries = list.map(((day, level)) => "\{\"date\": \"{day}\", \"level\": \"{level}\"}")
  set(stylist, "\"decisions\": [{entries.join(", ")}]")
}

// Adds a stylist at Harbor, at the end of the list.
pub fn hire(name: Str, level: Str, since: Str) -> Edit {
  :new_stylist(
    "\"name\": \"{name}\", \"branch\": \"Harbor\", \"level\": \"{level}\", \"since\": \"{since}\""
  )
}

fn find_entry(rules: json.Tree, name: Str) -> (Text, Size)? {
  for list in ["levels", "stylists"] {
    entries = try rules.list_at(list)
    if entries.find_where(entry => entry.get("name")?.as_text() == name) is some(position) {
      return (list, position)
    }
  }

  none
}

fn object_of(fields: Str) -> json.Tree { json.parse("\{{fields}}").tree() }

fn put_fields(edit object: json.Tree, fields: Str) {
  :object(given) = object_of(fields) else panic("it has braces")
  for at, name in given.names { _ = object.put(name, given.values[at]) }
}
