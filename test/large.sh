#!/bin/sh
# Runs the built program, $PROGRAM, on large logs whose answers are known. Set ROWS for another size,
# which has to be a multiple of 1,000.
set -e
rows=${ROWS:-300000}

printf 'code,family,quiet_days\nLOST,cards,7\nPOST,cards,7\nLOAN,loans,7\nASK,general,0\n' > topics.csv
echo 'CHASE,*,7' >> topics.csv

# Writes a log by running the given awk statements for each i below the count, and reports on it.
# call() adds a row at a number of seconds into January, and promise() is due on the 25th.
# A third argument gives more options.
report_on() {
  awk -v count="$1" '
    function call(id, s, customer, topic, reference, kind) {
      printf "%s,2026-01-%02d %02d:%02d:%02d,%s,a%d,%s,%s,%s\n", id, 1 + s / 86400,
        s / 3600 % 24, s / 60 % 60, s % 60, customer, s % 200, kind ? kind : "inbound",
        topic, reference > "contacts.csv"
    }
    function promise(id) { print "p" id "," id ",2026-01-25 12:00" > "promises.csv" }
    BEGIN {
      print "contact,time,customer,agent,kind,topic,case" > "contacts.csv"
      print "promise,contact,due" > "promises.csv"
      for (i = 0; i < count; i++) { '"$2"' }
    }'
  "$PROGRAM" --contacts contacts.csv --topics topics.csv --promises promises.csv \
    --as-of '2026-03-01 00:00' $3 > report
}

expect_text() {
  grep -qF -- "$1" report || { echo "expected '$1', but got:"; head -8 report; exit 1; }
}

# Many customers. Each comes back about a card, and is promised a call about a loan.
n=$((rows / 3))
report_on $n 'call("x" i, i, "c" i, "LOST", ""); call("y" i, i + 900, "c" i, "POST", "")
  call("z" i, i + 60, "c" i, "LOAN", "R" i); promise("z" i)'
expect_text "$((2 * n)) (0 held, $n came back, $n dropped, 0 unclear, 0 too early)"
expect_text "$n (0 kept, 0 late, $n broken, 0 pending)"

# One problem with every call and promise in it.
report_on "$rows" 'call("x" i, i, "c", "LOST", ""); promise("x" i)'
expect_text "came back $((rows - 1)) times"
expect_text "$rows (0 kept, 0 late, $rows broken, 0 pending)"

# One customer with many cases open at once, and as many calls that could be about any of them.
n=$((rows / 100))
report_on $n 'call("x" i, i, "c", "LOST", "R" i); call("y" i, count + i, "c", "LOST", "")'
expect_text "$n (0 held, 0 came back, 0 dropped, $n unclear, 0 too early)"

# One customer whose case is often logged under the catch-all, with a general enquiry after each.
n=$((rows / 2))
report_on $n 'call("x" i, 2 * i, "c", i ? "ASK" : "LOST", "R")
  call("y" i, 2 * i + 1, "c", "ASK", "")'
expect_text "$((n + 1)) ($n held, 1 came back, 0 dropped, 0 unclear, 0 too early)"
expect_text "came back $((n - 1)) times"

# One customer with many general enquiries that all await a callback.
n=$((rows / 100))
report_on $n 'call("x" i, i, "c", "ASK", ""); promise("x" i)'
expect_text "$n (0 held, 0 came back, $n dropped, 0 unclear, 0 too early)"

# Two cases with many promises each, and as many unanswered calls that tie between them.
n=$((rows / 2))
report_on $n 'call("x" i, i, "c", "LOST", "R" i % 2); promise("x" i)
  call("y" i, count + i, "c", "LOST", "", "unanswered")'
expect_text "$n (0 kept, 0 late, $n broken, 0 pending)"

# One customer with many cases that await a callback, and a callback for each that quotes none.
n=$((rows / 100))
report_on $n 'call("x" i, i, "c", "LOST", "R" i); promise("x" i)
  call("y" i, count + i, "c", "LOST", "", "outbound")'
expect_text "$n ($n kept, 0 late, 0 broken, 0 pending)"

# Many customers. Each chases a card, and then calls about a loan.
n=$((rows / 3))
report_on $n 'call("x" i, i, "c" i, "LOST", ""); call("y" i, i + 60, "c" i, "CHASE", "")
  call("z" i, i + 900, "c" i, "LOAN", "")'
expect_text "$((2 * n)) ($n held, $n came back, 0 dropped, 0 unclear, 0 too early)"

# One customer with many cases open at once, and as many chases that fit them all.
n=$((rows / 100))
report_on $n 'call("x" i, i, "c", i % 2 ? "LOST" : "LOAN", "R" i)
  call("y" i, count + i, "c", "CHASE", "")'
expect_text "$n (0 held, 0 came back, 0 dropped, $n unclear, 0 too early)"

# One long problem, whose case only a chase links to its first answer.
report_on "$rows" 'call("x" i, i, "c", i > 1 ? "LOAN" : i ? "CHASE" : "LOST", i ? "R" : "")'
expect_text "1 (0 held, 0 came back, 0 dropped, 1 unclear, 0 too early)"

# The rest are scored for January.
period='--from 2026-01-01 --to 2026-01-31'

# Adds up the scorecard's answers scored, answers compared and promises scored.
expect_scored() {
  sums=$(awk '/^Scorecard$/, /^$/ { a += $2; c += $4; p += $6 } END { print a, c, p }' report)
  [ "$sums" = "$1" ] || { echo "expected '$1' in the scorecard, but got '$sums'"; exit 1; }
}

# Every row is a first answer with a promise, all under one topic.
report_on "$rows" 'call("x" i, i, "c" i, "LOST", ""); promise("x" i)' "$period"
expect_scored "$rows $rows $rows"

# One problem with every call and promise in it.
report_on "$rows" 'call("x" i, i, "c", "LOST", ""); promise("x" i)' "$period"
expect_scored "1 0 $rows"
