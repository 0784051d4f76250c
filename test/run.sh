#!/bin/sh
# Runs the built program, $PROGRAM, on README.md's examples.
set -eu

example=$(dirname "$0")/../example

cat > expected <<'END'
Lot 1: sold to Ann for 190.00 (one increment of 10.00 above the runner-up's 180.00)
Lot 2: sold to Cy for 154.00 (their maximum, less than an increment of 10.00 above the runner-up's 150.00)
Lot 3: sold to Bob for 250.00 (the earliest of equal maximums)
Lot 4: sold to Bob for 50.00 (the opening price, as the only bidder)
Lot 5: sold to Ann for 400.00 (raised to the reserve)
Lot 6: unsold (no maximum reached the reserve)
END

"$PROGRAM" "$example/bids.csv" --lots "$example/lots.csv" --increments "$example/increments.csv" > out
diff expected out

# README.md shows those same lines first, and each of its commands prints just what it shows.
sed -n '/^```console$/,/^```$/p' "$example/../README.md" | grep -v '^```' > shown
grep '^Lot ' shown | head -n 6 | diff expected -
sed -n 's/^\$ //p' shown | while read -r command arguments; do
  echo "\$ $command $arguments"
  if [ "$command" = ../tmp/main ]; then command=$PROGRAM; fi
  (cd "$example" && "$command" $arguments)
done > printed
diff shown printed

"$PROGRAM" --help > out
grep -q usage out
