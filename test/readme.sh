#!/bin/sh
# Runs each command that README.md shows, with the built program, and expects the lines below it.
set -eu

project=$(cd "$(dirname "$0")/.." && pwd)
work=$(mktemp -d)
trap 'rm -rf "$work"' EXIT
cd "$project"

# An example's output is the rest of its indented block, without the blank lines at its end.
awk -v work="$work" '
  /^    \$ tmp\/main / {
    example = work "/" NR
    blanks = ""
    print substr($0, 16) > (example ".args")
    next
  }
  /^[^ ]/ { example = "" }
  example == "" { next }
  /^$/ { blanks = blanks "\n"; next }
  { print blanks substr($0, 5) > (example ".out"); blanks = "" }
' README.md

for args in "$work"/*.args; do
  [ -f "$args" ] || { echo "README.md shows no command"; exit 1; }
  "$PROGRAM" $(cat "$args") > "$work/printed" 2>&1
  diff "${args%.args}.out" "$work/printed" || { echo "in: $(cat "$args")"; exit 1; }
done
