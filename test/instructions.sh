#!/bin/sh
# Settles a million bids, with a limit and a group for each of 100,000 bidders. Then it gives one
# bidder 200,000 lots, in one huge group and in many small ones, where a slow search would show.
set -eu

settle() { "$PROGRAM" bids.csv --lots lots.csv --increments increments.csv "$@"; }

printf 'from,increment\n0,10\n' > increments.csv
awk 'BEGIN { print "lot,opening,reserve"; for (i = 0; i < 200000; i++) print i ",100," }' > lots.csv

# Each run of ten lots has five bidders, who all bid 300 on all ten. Their groups are the first six.
awk 'BEGIN {
  print "lot,bidder,maximum,placed" > "bids.csv"
  print "bidder,limit" > "limits.csv"
  print "bidder,group,lot" > "either.csv"
  for (i = 0; i < 100000; i++) {
    first = int(i / 5) * 10
    print "p" i ",450" > "limits.csv"
    for (lot = first; lot < first + 10; lot++) {
      print lot ",p" i ",300,2027-01-05T09:00:0" i % 5 "Z" > "bids.csv"
      if (lot < first + 6) print "p" i ",clocks," lot > "either.csv"
    }
  }
}'

settle --limits limits.csv --either either.csv > results
[ "$(grep -c '5: unsold (no bids left in force)$' results)" = 20000 ]
[ "$(grep -c '6: sold to p[0-9]*[49] for 160.00 ' results)" = 20000 ]

cat > expected <<'END'
Lot 199990: not bought
Lot 199991: not bought
Lot 199992: not bought
Lot 199993: bought for 300.00
Lot 199994: not bought (lapsed, lot 199993 was bought instead)
Lot 199995: not bought (lapsed, lot 199993 was bought instead)
Lot 199996: not bought (bid cut to 150.00 by the limit)
Lot 199997: not bought (bid cut to 150.00 by the limit)
Lot 199998: not bought (bid cut to 150.00 by the limit)
Lot 199999: not bought (bid cut to 150.00 by the limit)
Total: 300.00
END
settle --limits limits.csv --either either.csv --statement p99998 | diff expected -

# The first 100,000 lots are one group. Each of the rest is in a group with the very last.
awk 'BEGIN {
  print "lot,bidder,maximum,placed" > "bids.csv"
  print "bidder,group,lot" > "either.csv"
  for (lot = 0; lot < 200000; lot++) {
    print lot ",Ann,300,2027-01-05T09:00:00Z" > "bids.csv"
    if (lot < 100000) print "Ann,all," lot > "either.csv"
    else if (lot < 199999) print "Ann," lot "," lot "\nAnn," lot ",199999" > "either.csv"
  }
}'

settle --either either.csv --statement Ann > statement
[ "$(grep -c 'lot 0 was bought instead' statement)" = 99999 ]
grep -q '^Lot 199999: not bought (lapsed, lot 100000 was bought instead)$' statement
grep -q '^Total: 10000000.00$' statement
