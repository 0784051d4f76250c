# Notes

## Open questions about the spec

None.

## Rules that must always hold

1. Nobody is charged more than their maximum. If they revised it, that means the latest one.
2. A lot is sold exactly when some maximum reaches both the reserve and the opening price, and it's
   never sold for less than either.
3. The highest maximum wins, and equal maximums go to the earliest bid.
4. The winner pays one increment above the runner-up's maximum, or the opening price if alone. Only
   rules 1 and 2 move that price.
5. Nobody bids against themselves.
6. The order in which the bids are listed never changes a result.
7. No bid is silently dropped: input that can't be understood settles nothing.
8. A result never names a loser, and gives the winner's maximum or the reserve only when that's the
   price. It may give the runner-up's maximum.
9. The reason that's given for a result is true.
10. No amount with more than two digits after its point is accepted from a file.
11. When a bids file is accepted, every line below its header that isn't blank, or a blank row, is
    exactly one bid in the sale.
12. No sale has two lots whose names look alike.

## Other rules that a user would notice

- A maximum below the opening price counts as the runner-up's, but the price never falls below the
  opening price. With an opening price of 100 and an increment of 10, a runner-up at 95 makes the
  price 105, and one at 50 leaves it at 100.
- Equal maximums at the same instant go to the bidder whose name sorts first by its bytes, and the
  explanation says so.
- The increment is from the band that holds the runner-up's maximum, even if the step crosses into
  the next band. The price isn't rounded to a multiple of the increment.
- The name is a bidder's only identity. So `Ann Lee` and `A. Lee` bid against each other, and so do
  `Νίκος` and `ΝΙΚΟΣ`, whose capitals drop the accent, and `007` and `7`.
- A file needn't end with a line break.
- If a bidder leaves two different maximums on a lot at the same instant, the lower one stands, and
  the higher has no effect at all.
- A bid can't be withdrawn, other than by removing its rows. A maximum or an increment of 0 is
  refused, but an opening price may be 0.
- The reserve may be below the opening price, and then has no effect.
- A refusal may name a lot or a bidder, but doesn't quote a maximum or a reserve.
- Lots and bidders are matched by their exact text. The CSV reader trims the spaces around a cell,
  and refuses a name that holds control characters, or has nothing visible in it.
- A `BidBook`, and so the command, refuses two bidders on one lot whose names look the same, since
  they may be one person. Such names differ only in case, in the kind or number of spaces, in
  invisible characters, in how an accent is encoded, in the style of a letter, an apostrophe, a
  quotation mark or a dash, or in a common Cyrillic or Greek twin of a Latin letter. The Turkish `ı`
  and `İ` count as `i`, since `SILA` could be `Sıla` or `Sila`. `Zoe` and `Zoë` are two people, and
  so are `Li An` and `Lian`. `settle` by itself takes each name as it's given.
- A lot whose name looks like a listed one's, in those same ways, is refused, and the refusal names
  both. A bid still has to give its lot's name exactly, so one on `12a` isn't for `12A`.
- A bid on an unlisted lot, a lot that's listed twice and a band that's listed twice are refused.
- Column names ignore case, and extra columns are ignored. But no two columns, even extra ones, may
  have the same name. The `reserve` column has to be there even if it's empty, so that a misspelled
  header can't sell a lot below its reserve.
- An empty line is skipped, but a line of just spaces is a row with too few cells, and is refused.
  Only plain spaces leave a row blank, so one with a tab or a no-break space in it is refused too.
- A line break in a cell is an LF or a CR.
- An amount is refused, and never rounded, if it's above 92,233,720,368,547,758.07.
- Times are compared to the nanosecond. There's no closing time, so every listed bid counts.
