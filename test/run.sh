#!/bin/sh
# Runs the built program, $PROGRAM, on README.md's example.
set -eu
examples=$(dirname "$0")/../examples

"$PROGRAM" "$examples/tariff.json" "$examples/session.json" > report
diff "$examples/report.txt" report

"$PROGRAM" --bill "$examples/tariff.json" "$examples/session.json" > bill
diff "$examples/bill.txt" bill

"$PROGRAM" --bill --cents "$examples/tariff.json" "$examples/session.json" > bill
diff "$examples/bill_in_cents.txt" bill

# A report that can't be written is a failure.
if [ -c /dev/full ]; then
  code=0
  "$PROGRAM" "$examples/tariff.json" "$examples/session.json" > /dev/full 2> error || code=$?
  [ "$code" = 3 ]
  grep -q 'the report is incomplete' error
fi
