#!/bin/sh
# A week with an image every 80 ticks and a heater command at every other tick, listed out of order.
# The timeline that the loads expand to is compared with one that awk works out.
set -eu

cp "$(dirname "$0")"/../example/*.txt .
sed -e 's/call_slots 6/call_slots 1000/' -e 's/bytes 128/bytes 3000/' dictionary.txt > roomy.txt

awk 'BEGIN {
  for (t = 0; t < 604800; t += 80) {
    roll = "roll=" (t % 61 - 30); exposure = "ms=" (t % 4999 + 1) " filter=green"
    print t, "IMAGE", roll, exposure > "busy.txt"
    print t, "POINT_AT_EARTH", roll; print t, "CAMERA power=on"; print t + 60, "OPEN_SHUTTER"
    print t + 62, "EXPOSE", exposure; print t + 70, "CLOSE_SHUTTER"
    print t + 71, "CAMERA power=off"; print t + 72, "POINT_AT_SUN"
  }
  for (t = 604798; t >= 0; t -= 2) {
    line = t " HEATER level=" (t % 6 == 4 ? "off" : "high")
    print line > "busy.txt"; print line
  }
}' | sort -s -n -k 1,1 > expected

"$PROGRAM" build roomy.txt sequences.txt busy.txt --out loads > summary
"$PROGRAM" check roomy.txt loads/* --sequences sequences.txt --activities busy.txt > timeline

awk '$1 ~ /^[0-9]+$/ { sub(/ *->.*/, ""); $1 = $1; print }' timeline | cmp - expected
wc -c loads/* | awk '$2 != "total" && $1 > 3000 { print $2, "is too large"; exit 1 }'
[ "$(grep -c 'ends safe' timeline)" -eq "$(ls loads | wc -l)" ]

# The first three days are the start of that timeline, and the other activities are counted.
"$PROGRAM" build roomy.txt sequences.txt busy.txt --out early --until 259199 > summary
"$PROGRAM" check roomy.txt early/* --sequences sequences.txt --activities busy.txt \
  --until 259199 > timeline

awk '$1 <= 259199' expected > expected_early
awk '$1 ~ /^[0-9]+$/ { sub(/ *->.*/, ""); $1 = $1; print }' timeline | cmp - expected_early
awk '$1 > 259199 { n++ } END { print "activities left out: " n ", from tick 259200" }' busy.txt > rest
tail -n 1 summary | cmp - rest
tail -n 1 timeline | cmp - rest
