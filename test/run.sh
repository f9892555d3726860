#!/bin/sh
# Runs the built program, $PROGRAM, on the sample. It starts in an empty folder.
set -e

sample=$(dirname "$0")/../sample
"$PROGRAM" --contacts "$sample/contacts.csv" --topics "$sample/topics.csv" \
  --promises "$sample/promises.csv" --as-of '2026-03-31 18:00' --zone Europe/London > report
diff "$sample/report.txt" report

"$PROGRAM" --help | grep -q -- --as-of
