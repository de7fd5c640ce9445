#!/bin/sh
# Runs the built program on the most energy and the longest session, at the highest price and VAT.
set -eu

rate='"price": 100000000000, "vat": 100000000000, "step_size": 99999999999'
cat > tariff.json <<END
{"currency": "EUR", "elements": [{"price_components": [
  {"type": "ENERGY", $rate}, {"type": "TIME", $rate}, {"type": "FLAT", $rate}]}]}
END

cat > session.json <<END
{"time_zone": "UTC", "readings": [
  {"at": "0000-01-01T00:00:00Z", "kwh": 0, "state": "charging"},
  {"at": "9999-12-31T23:59:59Z", "kwh": 100000000000, "state": "ended"}]}
END

# This total was worked out separately, in exact fractions.
"$PROGRAM" --bill tariff.json session.json > bill
grep -qxF '  Total: 10021111111110900000000.0000 EUR (10021111121132011111110900000000.0000 with VAT)' bill

"$PROGRAM" --bill --cents tariff.json session.json > bill
grep -qxF '  Total: 10021111111110900000000.00 EUR (10021111121132011111110900000000.00 with VAT)' bill
