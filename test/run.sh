#!/bin/sh
# Runs the built program, $PROGRAM, on a chain of 1,000 stylists with a million visits over ten
# years. Every stylist gets one new client in each of 200 rounds, who makes five visits. The clients
# of even stylists come back in time, and those of odd stylists only after their window has closed.
set -eu

awk 'BEGIN {
  print "{\"branches\": [\"Main\"], \"return_windows\": {\"cut\": 60}, \"evidence_months\": 6,"
  print "\"levels\": ["
  print "{\"name\": \"Junior\", \"price\": 28, \"min_clients\": 8, \"min_return_percent\": 30},"
  print "{\"name\": \"Senior\", \"price\": 38, \"min_clients\": 8, \"min_return_percent\": 50}],"
  print "\"old_price\": {\"min_visits\": 3, \"min_days\": 120, \"keep_days\": 180}, \"stylists\": ["
  for (s = 0; s < 1000; s++) {
    printf "%s{\"name\": \"s%d\", \"branch\": \"Main\", ", (s ? "," : ""), s
    print "\"level\": \"Junior\", \"since\": \"2016-01-01\"}"
  }
  print "]}"
}' > chain.json

awk 'BEGIN {
  print "date,client,stylist,branch,service,requested"
  for (s = 0; s < 1000; s++) for (round = 0; round < 200; round++) for (v = 0; v < 5; v++) {
    month = int(round / 2) + v * (s % 2 ? 4 : 1)
    printf "%d-%02d-10,c%d-%d,s%d,Main,cut,\n", 2016 + int(month / 12), month % 12 + 1, s, round, s
  }
}' > visits.csv

ask() { "$PROGRAM" --chain chain.json --visits visits.csv "$@"; }

expect() {
  [ "$2" = "$3" ] || { echo "$1: expected '$2', but got '$3'"; exit 1; }
}

ask --on 9999-12-31 levels > out 2> err
expect warning 'stylist-levels: warning: the visits stop on 2025-08-10' "$(cat err)"
expect promotions 500 "$(grep -c 'Senior  38.00  2016-07-01' out)"
expect reviews 500 "$(grep -c 'REVIEW: Junior takes 30%' out)"

ask --on 2026-01-01 stylist s1 > out 2> err
expect 'lost clients' 200 "$(grep -c 'lost$' out)"

expect price '28.00 (old price, last day: 2016-12-27)' "$(ask --on 2016-07-01 price s0 c0-0)"

if [ -w /dev/full ]; then
  code=0
  ask --on 2026-01-01 levels > /dev/full 2> /dev/null || code=$?
  expect 'exit code for lost output' 3 "$code"
fi

# With reviews of 90 days, and a decision for everyone in each of the century's last 600 months.
monthly=$(awk 'BEGIN {
  for (n = 0; n < 600; n++) {
    printf "%s{\"date\": \"%d-%02d-15\", ", (n ? ", " : ""), 2099 - int(n / 12), 12 - n % 12
    printf "\"level\": \"%s\"}", (n % 2 ? "Junior" : "Senior")
  }
}')
sed -e 's/"evidence_months"/"review_days": 90, &/' \
  -e "s/\"since\": \"2016-01-01\"/&, \"decisions\": [$monthly]/" chain.json > decided.json
ask_decided() { "$PROGRAM" --chain decided.json --visits visits.csv "$@" 2> err; }

ask_decided --on 2026-01-01 reviews > out
expect 'decisions due' 500 "$(grep -c '2016-07-01  2016-09-28 .* DECISION DUE: Junior takes 30%' out)"

ask_decided --on 2099-12-31 levels > out
expect 'last decisions' 1000 "$(grep -c 'Senior  38.00  2099-12-15' out)"
expect 'old prices from moves up' 200000 "$(grep -c '28.00  2100-06-12' out)"

# The even stylists leave at the end of 2019. From then on, the next stylist sees their returns.
sed -E 's/"name": "s[0-9]*[02468]"/&, "left": "2019-12-31"/' chain.json > left.json
awk -F, -v OFS=, '{
  s = substr($3, 2)
  if (NR > 1 && s % 2 == 0 && $2 == previous && $1 >= "2020") $3 = "s" (s + 1)
  previous = $2
  print
}' visits.csv > handed_over.csv
ask_left() { "$PROGRAM" --chain left.json --visits handed_over.csv "$@" 2> err; }

ask_left --on 9999-12-31 levels > out
expect 'stylists who stayed' 500 "$(grep -c '^s[0-9]' out)"
expect 'promotions from handovers' 500 "$(grep -c 'Senior  38.00  2020-08-01' out)"

# They're the two clients of each month from December 2019 to April 2024.
ask_left --on 2026-01-01 stylist s1 > out
expect handovers 106 "$(grep -c 'won by handover$' out)"

# It makes no difference if they all ask for the leaver, and each odd stylist is a replacement who
# starts in 2020, except that December's two clients then join January.
sed -E '/"name": "s[0-9]*[13579]"/s/2016-01-01/2020-01-01/' left.json > replaced.json
awk -F, -v OFS=, '{
  split($2, id, /[c-]/)
  if (NR > 1 && id[2] % 2 == 0 && $1 >= "2020") $6 = "s" id[2]
  print
}' handed_over.csv > asking.csv
"$PROGRAM" --chain replaced.json --visits asking.csv --on 2026-01-01 stylist s1 > out 2> err
expect 'handovers to a replacement' 106 "$(grep -c 'won by handover$' out)"
expect 'their first month' '2020-01 0 4 2' "$(awk '/^[0-9]+-[0-9]+ / { print $1, $3, $4, $5; exit }' out)"

# Senior's price rises every January for a century. In the calendar's last year, both levels become
# easy enough for the odd stylists, who have had no visits for millennia.
easier='{"from": "9999-06-30", "min_return_percent": 0}'
yearly=$(awk 'BEGIN {
  for (n = 1; n <= 100; n++) printf "{\"from\": \"%d-01-01\", \"price\": %d}, ", 2016 + n, 38 + n
}')
sed -e "s/\"Junior\", \"price\": 28/&, \"changes\": [$easier]/" \
  -e "s/\"Senior\", \"price\": 38/&, \"changes\": [$yearly$easier]/" chain.json > changed.json
mv changed.json chain.json

ask --on 9999-12-31 levels > out 2> err
expect 'unchanged promotions' 500 "$(grep -c 'Senior  138.00  2016-07-01' out)"
expect 'late promotions' 500 "$(grep -c 'Senior  138.00  9999-07-01' out)"
