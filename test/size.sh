#!/bin/sh
# Runs the built program on 30 days of readings 10 s apart, with four tariffs of 96 elements each:
# a price for each quarter of an hour, the same with costs that end in half a cent, tiers of a
# current that isn't given, and tiers of power on a coarse meter.
set -eu

awk 'BEGIN {
  print "{\"currency\": \"EUR\", \"elements\": ["
  for (n = 0; n < 96; n++) {
    printf "%s{\"price_components\": [{\"type\": \"ENERGY\", \"price\": 0.%02d}], ", n ? "," : "", n
    printf "\"restrictions\": {\"start_time\": \"%02d:%02d\", \"end_time\": \"%02d:%02d\"}}\n",
      n / 4, n % 4 * 15, (n + 1) % 96 / 4, (n + 1) % 4 * 15
  }
  print "]}"
}' > tariff.json

awk 'BEGIN {
  print "{\"time_zone\": \"Europe/Amsterdam\", \"readings\": ["
  for (s = 0; s < 30 * 86400; s += 10) {
    printf "{\"at\": \"2027-01-%02d %02d:%02d:%02d\", \"kwh\": %.2f, \"state\": \"charging\"},\n",
      1 + s / 86400, s / 3600 % 24, s / 60 % 60, s % 60, s / 1000
  }
  print "{\"at\": \"2027-01-31 00:00\", \"kwh\": 2592, \"state\": \"ended\"}]}"
}' > session.json

"$PROGRAM" tariff.json session.json > report
[ "$(grep -c 'EUR per kWh' report)" = $((30 * 96)) ]
[ "$(grep -c '0.95 EUR per kWh, from element 96' report)" = 30 ]

# Each price gets 27 kWh, and the prices add up to 45.60.
"$PROGRAM" --bill tariff.json session.json > bill
[ "$(grep -c 'Energy: 27 kWh at' bill)" = 96 ]
grep -qxF '  Total: 1231.2000 EUR (1231.2000 with VAT)' bill

# With another 0.005 EUR for each kWh, all 96 costs end in half a cent, so the last 48 go down.
sed 's/"price": 0\.[0-9]*/&5/' tariff.json > halves.json
"$PROGRAM" --bill --cents halves.json session.json > bill
grep -qF 'from element 48: 12.83 (no VAT)' bill
grep -qF 'from element 49: 13.09 (no VAT)' bill
grep -qxF '  Total: 1244.16 EUR (1244.16 with VAT)' bill

# The same readings give no current. These tiers are an ampere wide, and leave no gap.
awk 'BEGIN {
  print "{\"currency\": \"EUR\", \"elements\": ["
  for (n = 0; n < 96; n++) {
    printf "%s{\"price_components\": [{\"type\": \"ENERGY\", \"price\": 0.%02d}], ", n ? "," : "", n
    printf "\"restrictions\": {\"min_current\": %d, \"max_current\": %s}}\n", n, n < 95 ? n + 1 : "null"
  }
  print "]}"
}' > tariff.json

"$PROGRAM" tariff.json session.json > report
[ "$(grep -c 'may apply' report)" = 96 ]
[ "$(grep -c '0.95 EUR per kWh if element 96 applies$' report)" = 1 ]

# As tiers of power, on a meter that only shows tenths of a kWh. The averages are then 0 and 36 kW.
sed 's/_current/_power/g' tariff.json > power.json
sed 's/\("kwh": [0-9]*\.[0-9]\)[0-9]/\1/' session.json > coarse.json
"$PROGRAM" --bill power.json coarse.json > bill
[ "$(sed -n 's/^Warning: .* keeps crossing \(.*\) kW.*/\1/p' bill)" = "$(seq 36)" ]
