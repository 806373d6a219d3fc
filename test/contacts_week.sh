#!/bin/sh
# A week of 100,000 activities builds in seconds, with 1,000 contacts or one that lasts all week,
# whether its loads are small or huge. Work that grows with the square of the week would time out.
set -eu

cp "$(dirname "$0")"/../example/*.txt .

awk 'BEGIN {
  for (i = 1; i <= 100000; i++) print 100 * i, "IMAGE roll=0 ms=" (i % 4999 + 1), "filter=red"
}' > busy.txt
awk 'BEGIN { for (i = 0; i < 1000; i++) print 10000 * i + 80, 10000 * i + 99, "S" i, 50 }' > many.txt
echo '0 10000100 RELAY 1000' > slow.txt
echo '0 10000100 RELAY 1000000' > fast.txt

# Takes the satellite's call slots, the contacts, and how many loads the week should take.
expect_loads() {
  sed -e "s/call_slots 6/call_slots $1/" -e 's/bytes 128/bytes 1000000/' dictionary.txt > roomy.txt
  rm -rf loads
  timeout 60 "$PROGRAM" build roomy.txt sequences.txt busy.txt --out loads --contacts "$2" > summary
  timeout 60 "$PROGRAM" check roomy.txt loads/* --sequences sequences.txt --activities busy.txt \
    --contacts "$2" > timeline
  count=$(grep -c 'send by' timeline)
  [ "$count" -eq "$3" ] || { echo "$1 calls by $2: expected $3 loads, but got $count"; exit 1; }
}

# A contact comes every 100 activities, and has room for a little over 200.
expect_loads 150 many.txt 1000
expect_loads 100000 many.txt 500

expect_loads 100 fast.txt 1000
expect_loads 40000 fast.txt 3
expect_loads 100000 fast.txt 1

# The first load has 100 ticks, for about 21,600 activities. The others have 27, for about 5,800.
expect_loads 100000 slow.txt 15
