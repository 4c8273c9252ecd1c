#!/bin/sh
# Adds this project to another as a package, and calls it from there as README.md says to.
set -eu

project=$(cd "$(dirname "$0")/.." && pwd)
work=$(mktemp -d)
trap 'rm -rf "$work"' EXIT

stet new "$work/caller" tool empty
cd "$work/caller"
stet add "$project" salon/stylist_levels
cp "$project/examples/chain.json" "$project/examples/visits.csv" src/

cat > src/main.stet <<'END'
import time { Date }
import salon/stylist_levels { Decision, History, LevelChange, read_chain, read_visits }

const example_chain: Str = embed "chain.json"
const example_visits: Str = embed "visits.csv"

fn under_review(chain_json: Str, visits_csv: Str, on: Date) -> List<Text> {
  history = History.new(read_chain(chain_json), read_visits(visits_csv))
  history.open_reviews(on).map(one => one.name)
}

fn main() {
  on = Date { year: 2026, month: 7, day: 1 }
  Console.print(under_review(example_chain, example_visits, on).join(", "))

  var rules = read_chain(example_chain)
  rules.levels[1].changes.push(LevelChange { from: on, price: 42 })
  rules.review_days = 90
  rules.stylists[1].decisions.push(Decision { date: on, level: "Junior" })
  history = History.new(rules, read_visits(example_visits))
  Console.print("{history.standings(on)[0].career.level.price}")

  ben = history.standings(on)[1].career
  if ben.reviews[0].last_day is some(last_day) and ben.reviews[0].result == :decided(on) {
    Console.print("{last_day} {ben.decisions[0].to.name}")
  }

  var smaller = read_chain(example_chain)
  smaller.stylists[0].left = Date { year: 2026, month: 3, day: 1 }
  without_ana = History.new(smaller, read_visits(example_visits))
  Console.print(without_ana.standings(on).map(one => one.name).join(", "))
  if without_ana.standing("Ana", on)?.career.status is some(:left(last_day)) {
    Console.print("Ana left {last_day}")
  }

  for month in without_ana.months("Ben", on) else [] {
    for client in month.clients {
      if client.outcome is :won_by_handover { Console.print("Ben won {client.name}") }
    }
  }
}
END

answers=$(stet run src/main.stet)
expected="Ben
42.00
2026-06-29 Junior
Ben, Cleo
Ana left 2026-03-01
Ben won Hal"
[ "$answers" = "$expected" ] || { echo "expected '$expected', but got '$answers'"; exit 1; }
