#!/bin/sh
# Runs the built program on far more than a club has: 10,000 repeaters, 20,000 newsletters, and
# notes that are one huge paragraph or table.
set -eu

awk 'BEGIN {
  print "call sign,frequency,offset,tone"
  for (n = 0; n < 10000; n++) printf "W%dX,%.3f,-0.6,100.0\n", n, 440 + n % 400 * 0.025
}' > list.csv

awk 'BEGIN {
  for (n = 0; n < 20000; n++) {
    printf "From ann@example.org Sun Feb  1 10:00:00 2026\nSubject: Issue %d: W1X PL 100\n\n", n
    for (line = 0; line < 20; line++) print "The club met on Tuesday, and 20 members plus 5 guests came."
    printf "\nW%dX has PL 88.5, minus shift.\n\n", n % 10000
  }
}' > news.mbox

mkdir notes
awk 'BEGIN { for (n = 0; n < 50000; n++) print "W1X PL 100 plus 600" }' > notes/table
awk 'BEGIN { for (n = 0; n < 25000; n++) print "440.025 +0.6 Mt. Tom 100.0 PL\n147.330 +5 at 67.0 PL" }' > notes/rows
awk 'BEGIN {
  print "<table>"
  for (n = 0; n < 50000; n++) print "<tr><td><p>W1X</p></td><td><div>PL 88.5</div></td></tr>"
}' > notes/word.html
for word in tone is - 1. 'tone for W1X' 'tone of 146.94' '146.94 on' 'W1X is +5 at' \
    "K9ZZZ's 2m repeater"; do
  awk -v word="$word" 'BEGIN { for (n = 0; n < 50000; n++) print word }' > "notes/just $word"
done

code=0
"$PROGRAM" list.csv --archive news.mbox --notes notes > out || code=$?
[ "$code" = 1 ]
summary='Claims in 20,012 documents: 145,000 contradictions, 50,000 unreadable, 115,000 correct, 50,000 not checked.'
[ "$(tail -n 1 out)" = "$summary" ] || { tail -n 1 out; exit 1; }

# Long runs of the words that changes, forms and lists are known by.
mkdir runs
for word in 'W1X went from a PL of 88.5 to 100' 'W1X Autopatch: No Tone: 88.5' 'from 146.2 to' \
    '147.0:' '147.33- on' 'a:b:' 'from tone'; do
  awk -v word="$word" 'BEGIN { for (n = 0; n < 50000; n++) print word }' > "runs/$word"
done

code=0
"$PROGRAM" list.csv --notes runs > out || code=$?
[ "$code" = 1 ]
summary='Claims in 7 documents: 50,000 contradictions, 0 unreadable, 50,000 correct, 50,000 not checked.'
[ "$(tail -n 1 out)" = "$summary" ] || { tail -n 1 out; exit 1; }

# The same repeaters with ten years of rows each. The tone was 88.5 in 2020, and the shift was minus
# until the end of 2025.
awk 'BEGIN {
  print "call sign,frequency,offset,tone,first day,last day"
  for (n = 0; n < 10000; n++) for (year = 2017; year <= 2026; year++) {
    printf "W%dX,%.3f,%s,%s,%d-01-01,%d-12-31\n", n, 440 + n % 400 * 0.025,
      (year < 2026 ? "-0.6" : "+0.6"), (year == 2020 ? "88.5" : "100.0"), year, year
  }
}' > history.csv

mkdir handouts
awk 'BEGIN { for (n = 0; n < 50000; n++) print "W1X PL 100, formerly PL 88.5" }' > handouts/table

code=0
"$PROGRAM" history.csv --archive news.mbox --notes handouts > out || code=$?
[ "$code" = 1 ]
summary='Claims in 20,001 documents: 40,000 contradictions, 0 unreadable, 70,000 correct, 50,000 not checked.'
[ "$(tail -n 1 out)" = "$summary" ] || { tail -n 1 out; exit 1; }
[ "$(grep -c 'That was right until 2020-12-31' out)" = 20000 ]
[ "$(grep -c 'has only until 2026-12-31' out)" = 50000 ]

# With --since, the report has just the entries that it would have had from that day on. The messages
# are spread over twelve years, in no order.
awk '/^From / { $7 = 2015 + n++ * 7 % 12 } { print }' news.mbox > years.mbox
code=0
"$PROGRAM" history.csv --archive years.mbox > whole || code=$?
[ "$code" = 1 ]
code=0
"$PROGRAM" history.csv --archive years.mbox --since 2020-02-01 > out || code=$?
[ "$code" = 1 ]
awk -v RS= '/\(202[0-6]-02-01\)\n/' whole > expected
awk -v RS= '/^years.mbox/' out | cmp - expected
summary='Claims in 11,666 documents: 13,333 contradictions, 0 unreadable, 21,665 correct, 0 not checked.'
[ "$(tail -n 1 out)" = "$summary" ] || { tail -n 1 out; exit 1; }
