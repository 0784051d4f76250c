#!/bin/sh
# Settles 200,000 bids on a single lot, and as many spread over 50,000 lots, against a table of
# 100,000 bands. Then it lists the same bids backward, and expects the same results. Last, it
# rounds a price up on each of those 50,000 lots.
set -eu

awk 'BEGIN { print "from,increment"; for (i = 0; i < 100000; i++) print i * 10 ",5" }' > increments.csv
awk 'BEGIN { print "lot,opening,reserve"; for (i = 0; i <= 50000; i++) print i ",1," }' > lots.csv

# On lot 0, each of 100,000 bidders lowers a large maximum to their own number.
awk 'BEGIN {
  for (i = 1; i <= 100000; i++) {
    print "0,p" i ",900000,2027-01-05T09:00:00Z"
    print "0,p" i "," i ",2027-01-05T10:00:00Z"
  }
  for (lot = 1; lot <= 50000; lot++)
    for (i = 1; i <= 4; i++) print lot ",p" i "," i * 100 ",2027-01-05T09:00:00Z"
}' > rows

settle() {
  { echo lot,bidder,maximum,placed; cat; } > bids.csv
  "$PROGRAM" bids.csv --lots lots.csv --increments increments.csv "$@"
}

settle < rows > forward
grep -q '^Lot 0: sold to p100000 for 100000.00 (their maximum' forward
[ "$(grep -c ': sold to p4 for 305.00 (one increment' forward)" = 50000 ]

awk '{ rows[NR] = $0 } END { for (i = NR; i > 0; i--) print rows[i] }' rows | settle > backward
cmp forward backward

sed 's/,300,/,301,/' rows | settle --round-up > rounded
[ "$(grep -c ': sold to p4 for 310.00 (one increment .*, rounded up)$' rounded)" = 50000 ]
