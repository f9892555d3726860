#!/bin/sh
# Runs the built program, $PROGRAM, on the sample. It starts in an empty folder.
set -e

sample=$(dirname "$0")/../sample
report_on_sample() {
  "$PROGRAM" --contacts "$sample/contacts.csv" --topics "$sample/topics.csv" \
    --promises "$sample/promises.csv" --zone Europe/London "$@"
}

report_on_sample --as-of '2026-03-31 18:00' > report
diff "$sample/report.txt" report

report_on_sample --as-of '2026-04-30 18:00' --from 2026-03-01 --to 2026-03-31 --brief > report
diff "$sample/march.txt" report

"$PROGRAM" --help | grep -q -- --as-of

# A report that was cut short mustn't pass for a whole one. Not every system has this device.
if [ -c /dev/full ]; then
  status=0
  report_on_sample --as-of '2026-03-31 18:00' > /dev/full 2> message || status=$?
  [ $status = 3 ]
  grep -q 'the report is incomplete' message
fi
