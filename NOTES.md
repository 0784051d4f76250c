# Notes

## Rules that must always hold

Rules 1 to 5, 12 and 13 are about the bids in force on a lot. A bid that has lapsed doesn't count,
and one that's cut has the cut amount as its maximum.

### Prices

1. Nobody is charged more than their maximum. If they revised it, that means the latest one.
2. A lot is sold exactly when some maximum reaches both the reserve and the opening price, and it's
   never sold for less than either.
3. The highest maximum wins, and equal maximums go to the earliest bid.
4. The winner pays one increment above the runner-up's maximum, or the opening price if alone. Only
   rules 1, 2 and 5 move that price.
5. Only if rounding is asked for, a price that's between two steps goes up to the higher one, or to
   the winner's maximum if that's less. So with steps of 10, a maximum of 195 against 183 pays
   195.00, and a tie at 183 pays 183.00. Rounding never lowers a price, never takes it past the next
   step, and never moves one that's on a step. It's the rounded price that uses up a limit, and
   that a statement gives.
6. The order of the rows in the bids, limits and either/or files never changes a result.

### Limits and groups

7. Nobody's prices add up to more than their limit, and nobody buys two lots of one group.
8. Lots are sold in their listed order, and on each, revisions are worked out first. Then a bid
   lapses if its bidder has bought another lot from a group of theirs that holds this one, or else
   if nothing is left of their limit. Otherwise, if less is left than its maximum, it's cut to
   what's left and keeps its time. Nothing else cuts a bid or makes it lapse.
9. A slip never quietly frees someone from an instruction. A limit, a group or a statement is only
   for a name that has bid under exactly that spelling, and that looks like no other bidder's in
   the sale. Once a bidder has a limit or a group, a later bid under a name that looks like theirs
   is refused, on any lot. Nobody has two limits, or two groups whose names look alike. A group has
   at least two lots, and its bidder has bid on each.

### Names

10. Nobody bids against themselves, and no item is sold twice. So a `BidBook`, and with it the
    command, refuses two bidders on one lot, or two lots, whose names look alike, and names both.
    Names look alike if they differ only in these ways:
    - in case, where the Turkish `ı` and `İ` count as `i`, since `SILA` could be `Sıla` or `Sila`;
    - in the kind or number of spaces, in invisible characters, or in how an accent is encoded;
    - in the style of a letter, an apostrophe, a quotation mark or a dash;
    - in a common Cyrillic or Greek twin of a Latin letter;
    - in a pair that differs by keyboard, in either case: `Ș` and `Ş` (U+0218, U+015E), `Ț` and `Ţ`
      (U+021A, U+0162), `Đ` and `Ð` (U+0110, U+00D0), and the Arabic and Persian yeh (U+064A,
      U+06CC) and kaf (U+0643, U+06A9).

    Accents, word breaks and leading zeros count. So `Zoe` and `Zoë` are two people, and so are
    `Stefan` and `Ștefan`, `Νίκος` and `ΝΙΚΟΣ`, `Li An` and `Lian`, and `007` and `7`. The letters
    `ʺ` and `ˮ` (U+02BA, U+02EE) aren't taken for a style of quotation mark.
11. Every bidder's or group's name that's accepted from a file has a letter or a digit. Any numeral
    counts as a digit, such as `Ⅳ` or `①`. A character that's invisible, or looks like a quotation
    mark, as `ʺ` (U+02BA) does, doesn't count as a letter even if Unicode says it's one.

### What people are told

12. A result never names a loser, and gives the winner's maximum or the reserve only when that's the
    price. That goes for a reserve that was rounded up too, though the words then show that it's
    less than a step below the price. A result may give the runner-up's maximum. It says nothing of
    limits or groups, but for `no bids left in force`.
13. The reason that's given for a result is true.
14. A statement agrees with the results, and names no other bidder.

### Files

15. No bid is silently dropped: input that can't be understood settles nothing. When a bids file is
    accepted, every line below its header that isn't blank, or a blank row, is exactly one bid in
    the sale. In the same way, each is one limit in a limits file, and one lot of a group in an
    either/or file.
16. No amount with a letter in it, or more than two digits after its point, is accepted from a file.

## Other rules that a user would notice

### Bids and prices

- A maximum below the opening price counts as the runner-up's. With an opening price of 100 and an
  increment of 10, a runner-up at 95 makes the price 105, and one at 50 leaves it at 100.
- Equal maximums at the same instant go to the bidder whose name sorts first by its bytes, and the
  explanation says so.
- The increment is from the band that holds the runner-up's maximum, even if the step crosses into
  the next band.
- If a bidder leaves two different maximums on a lot at the same instant, the lower one stands, and
  the higher has no effect at all.
- A bid can't be withdrawn, other than by removing its rows.
- Times are compared to the nanosecond.
- The reserve may be below the opening price, and then has no effect.
- A lot that's bought for 0.00 uses up its groups. A limit of 0 makes even a bid on such a lot lapse.

### Statements

- A statement gives just the price of a lot that was bought, even if the bid was cut. It says
  `not bought` whether the lot went to someone else or stayed unsold.
- A statement's total is exact even if it's above the largest amount.
- The name after `--statement` isn't trimmed, so one with a space at its end is refused.

### Files and refusals

- Column names ignore case, and no two columns, even extra ones, may have the same name. The
  `reserve` column has to be there even if it's empty, so that a misspelled header can't sell a lot
  below its reserve.
- An empty line is skipped, but a line of just spaces is a row with too few cells, and is refused.
  Only plain spaces leave a row blank, so one with a tab or a no-break space in it is refused too.
- A file needn't end with a line break. A line break in a cell is an LF or a CR.
- If a header wraps and isn't followed by a row of its size, each of its later lines is judged whole
  as a possible row, even outside the quotes. So `lot,opening,reserve,"note` over `1",100,,ok` is
  refused.
- A maximum or an increment of 0 is refused, but an opening price may be 0. An amount is refused,
  and never rounded, if it's above 92,233,720,368,547,758.07.
- The spaces around a cell are trimmed, and then lots and bidders are matched by their exact text.
  So a bid on `12a` isn't for lot `12A`.
- A name with nothing visible in it counts as blank. A lot's or a group's may be `#N/A` or `1E+11`.
- A bid on an unlisted lot, a lot that's listed twice and a band that's listed twice are refused.
- A name that has no bid, but looks like one that has, is refused as a lookalike, naming both.
- A group with only one lot, or whose name looks like an earlier group's, is refused on the line of
  its first row. That's checked last, so a fault in any single row is reported first.
- A refusal may name a lot or a bidder, but doesn't quote a maximum, a reserve or a limit.
