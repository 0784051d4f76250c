# Absentee bid resolver

A Stet library that settles auction lots from secret maximum bids, and a small command that runs it
on CSV files.

The highest maximum wins, and equal maximums go to the earliest bid. The winner pays one increment
above the runner-up's maximum, or the opening price if alone. That price is raised to the reserve or
the opening price if it's below either, and it stops at the winner's maximum. A lot stays unsold if
no maximum reaches both the reserve and the opening price. [NOTES.md](NOTES.md) has the edge cases.

**Revised bids.** A bidder's latest maximum on a lot replaces their earlier ones, whether it's higher
or lower, and counts from the time of the revision. Repeating the same maximum keeps its first time.

**Limits and either/or bids.** A bidder may set the most that their prices may add up to, and name
groups of lots of which they want at most one. Lots are sold in their listed order. On each, once
revisions are worked out, a bid lapses if its bidder has bought another lot from a group that holds
this one, or has nothing left of their limit. If less is left than their maximum, the bid is cut to
what's left, and keeps its time. The lot is then settled as if the bids still in force were its only
ones, or is `unsold (no bids left in force)` if they've all lapsed.

**Rounding up.** If you ask for it, a price that falls between two bidding steps goes up to the
higher one, and its reason ends with `, rounded up`. A band's steps are its start, and every whole
number of its increments above that and below the next band. So the bands `0,30` and `100,40` give
0, 30, 60, 90, 100, 140 and so on. Bids aren't rounded. It's the rounded price that uses up a limit
and appears in a statement.

Rounding never charges anyone more than their maximum, or than what's left of their limit. If the
next step is above that, the price stops there, between steps, and its reason ends with
`, rounded up to their maximum`. A price that was already there stays, and is worded as usual.

## The command

    $ stet build
    $ tmp/main example/bids.csv --lots example/lots.csv --increments example/increments.csv
    Lot 1: sold to Ann for 190.00 (one increment of 10.00 above the runner-up's 180.00)
    Lot 2: sold to Cy for 154.00 (their maximum, less than an increment of 10.00 above the runner-up's 150.00)
    Lot 3: sold to Bob for 250.00 (the earliest of equal maximums)
    Lot 4: sold to Bob for 50.00 (the opening price, as the only bidder)
    Lot 5: sold to Ann for 400.00 (raised to the reserve)
    Lot 6: unsold (no maximum reached the reserve)

`--round-up` rounds prices up to the steps. It takes no value, and goes with any other option.

Each file is UTF-8 CSV with a header row. Rows and columns may come in any order. A blank row below
the header, such as `,,,`, is skipped if it has the header's number of cells and each is empty or
only spaces. Line numbers in refusals still count it.

| File | Columns | |
|-|-|-|
| Bids | `lot`, `bidder`, `maximum`, `placed` | `placed` is a time with its zone, such as `2027-01-05T09:00:00Z` or `2027-01-05T10:00:00+01:00`. |
| Lots | `lot`, `opening`, `reserve` | An empty `reserve` means none. Results follow this file's order. Two lots can't look alike, as `12A` and `12a` do. |
| Increments | `from`, `increment` | A band runs from `from` up to the next band. The lowest starts from 0. |
| Limits | `bidder`, `limit` | Optional, by `--limits FILE`. A limit may be 0, but not empty. Anyone unlisted has no limit. |
| Either/or | `bidder`, `group`, `lot` | Optional, by `--either FILE`. Group names are each bidder's own, and a lot may be in several of their groups. |

The name is a bidder's only identity, so someone who's written in two ways, such as `Ann Lee` and
`A. Lee`, bids against themselves. And two people under one name are taken for one, so the later bid
on a lot replaces the other's. It's safest to put a client number in `bidder`, always written one
way. Use numbers that begin with a letter, such as `C1017`, which spreadsheets leave alone and which
can't pass for an amount.

In a file, a bidder's or a group's name needs a letter or a digit, in any script, so a ditto mark or
a dash is refused. A lot's name needn't have one. Since a spreadsheet can turn two clients' numbers
into the same text, a bidder's name is also refused if the whole of it, in either case, is:

- digits, with or without a decimal point or comma and more digits, then `E+` and digits, as in
  `1.23457E+11`;
- `#N/A`, `#REF!`, `#VALUE!`, `#NAME?`, `#NUM!`, `#DIV/0!` or `#NULL!`.

So that a slip can't free someone from an instruction, these are refused:

- a name in the limits or either/or file that has no bid under exactly that spelling, or that looks
  like another name that has bid anywhere in the sale;
- a second limit for a bidder, or a repeated either/or row;
- an either/or row for a lot that its bidder hasn't bid on;
- a group with only one lot, or two of a bidder's groups whose names look alike.

Amounts are exact to two decimal places, and are written like `1500` or `1500.25`. A third digit
after the point is refused even if it's a zero, since `1.500` may have been meant as 1500. An
amount with an exponent, such as `1e3` or `1500e-3`, is refused too.

In the bids, limits and either/or files each row has to be on one line, and so does the header. A
cell there that holds a line break is refused, in any column, since two stray quotes could hide a
row in it.

In the lots and increments files, a quoted cell may run over several lines, in the header or below it.
It's refused if one of them could be another row: a line that has a number with no letters, and
enough commas around it to be the `opening` or the `increment`. So two stray quotes there can still
hide a row that's short of a cell, or whose own amount is missing or has letters in it, such as
`500 GBP`.

The command exits with 0 once every lot is settled, sold or not. It exits with 1 if a file's contents
or a statement's name are invalid, and then says why and settles nothing. 2 means a wrong command
line, such as one that gives an option twice, or a file that can't be read as text, and 3 means that
output was lost.

### Statements

`--statement NAME` prints one bidder's statement in place of the results, with or without the
optional files. The name is checked as a limit's is. There's a line for each lot that they bid on:

```text
Lot 1: bought for 210.00
Lot 2: not bought
Lot 3: not bought (bid cut to 190.00 by the limit)
Lot 4: not bought (lapsed, lot 1 was bought instead)
Lot 5: bought for 190.00
Lot 6: not bought (lapsed, limit used up)
Total: 400.00
```

## The library

The library does no input or output. To use it in another project, run
`stet add DIR house/absentee` there, where DIR is this folder, and write `import house/absentee`.
Inside this project that's `import absentee`, as in [example/demo.stet](example/demo.stet):

```stet
import absentee { Band, Bid, Increments, Terms, explain, settle }
import time { Timestamp }

fn main() {
  increments = Increments.new([Band { from: 0, increment: 5 }, Band { from: 100, increment: 10 }])
  outcome = settle(Terms { opening: 100, reserve: 150 }, increments, [
    Bid { bidder: "Ann", maximum: 300, placed: Timestamp.parse("2027-01-05T09:00:00Z") },
    Bid { bidder: "Bob", maximum: 180, placed: Timestamp.parse("2027-01-05T09:30:00Z") },
  ])

  // This prints: sold to Ann for 190.00 (one increment of 10.00 above the runner-up's 180.00)
  Console.print(explain(outcome))
}
```

| [absentee.stet](absentee.stet) gives | For |
|-|-|
| `settle` | One lot. Its `Outcome` is `:sold`, with the winner, the price and a reason, or `:unsold` with a reason. |
| `Terms`, `Bid`, `Increments`, `Money` | A lot's opening price and reserve, a bid, the table and an amount |
| `Increments.rounding_up()`, `Rounding` | The same table, set to round prices up in `settle`, `results` and `statement`. A sale's `rounding` is `:unchanged`, `:up_to_step` or `:up_to_maximum`. |
| `explain`, `explain_statement` | An outcome or a statement in words |
| `BidBook` | A sale of many lots: `add_lot`, `add_bid`, `add_limit`, `add_group`, `results` and `statement` |
| `Statement` | Each lot's `Fate` for one bidder, and `total_cents()`, which may be more than a `Money` can hold |
| `read_increments`, `read_lots`, `read_bids`, `read_limits`, `read_either` | The files above |

Add a bidder's bids before their limit or their groups, and give each group whole, in one call or
one file. Each call of `statement` settles the whole sale.

## What's proved, and what's only tested

### Proved

These hold for all bids, terms and tables that the library can be given, with or without rounding. A
maximum here is the one that stands after revisions. In a sale with limits or groups, a bid that has
lapsed doesn't count, and one that's cut has the cut amount as its maximum.

- Nobody is charged more than their maximum.
- A lot is sold exactly when a maximum reaches both the reserve and the opening price. It's never
  sold for less than either, or for less than a loser's maximum.
- The highest maximum wins, and equal maximums go to the earliest bid.
- The price is exactly the one described above, with the increment of the runner-up's band. The
  runner-up always has a different name from the winner.
- Rounding takes a price to the first step at or above it, or to the winner's maximum if that's
  less. It never lowers a price, takes it past the next step or moves one that's on a step, and a
  table only rounds after `rounding_up()`.
- From the same bids in force, rounding changes neither a lot's winner, its reason nor whether it's
  sold. But it uses up more of a limit, which may change a later lot.
- The reason in an `Outcome` is true, whether the lot is sold or not. So are the runner-up's maximum
  and the increment that it gives, and what it says of rounding.
- The order of a lot's bids changes neither the winner, the price nor the reason.
- A table of increments is accepted exactly when it puts every price in one band.
- A `BidBook` keeps every bid that it accepts, and settles each lot from that lot's own bids. It
  refuses a bid only if the lot isn't listed, or if the name looks like another bidder's on that
  lot, or like that of a bidder who has a limit or a group. No lot in it ever has two bidders whose
  names it finds alike.
- A `BidBook` never has two lots whose names it finds alike, and that's its only reason to refuse a
  lot.
- An accepted file adds one band, lot, bid or limit for each row below its header that isn't blank.
  Reading bids loses none of the earlier ones.
- In all five files, the values that are read from a row reach the sale unchanged.
- No cell of an accepted bids, limits or either/or file holds a line break, even in the header.
  That's why each line is one row, though the proofs count CSV rows, and only the tests count lines.
- No amount that's read from an accepted file has a letter, or more than two digits after its point.
- Every bidder's or group's name that's read from an accepted file has a character that Unicode
  counts as a letter or a number, since each is checked as it's read.
- `settle` never panics or overflows, however large the amounts.

For the limits and groups that a `BidBook` holds:

- Nobody's prices add up to more than their limit, and nobody buys two lots of one group.
- Given the lots sold before it, a bid is cut or lapses exactly as described above. With no limits
  or groups, each lot's outcome is just what `settle` gives.
- With the lots in the same order, the order of the bids, limits and groups changes no result.
- A limit, a group or a statement is only accepted for a name that has bid, and that the book finds
  like no other bidder's. A statement is refused for no other reason, and a limit only if it's the
  bidder's second. A group has at least two lots, and its bidder has bid on each.
- A `Statement` has a line for each lot that its bidder bid on, in selling order. Each gives the
  price in the results, or else truly says whether the bid was cut or lapsed, and why. Its total is
  the exact sum of their prices in the results.

A lot's `Outcome` keeps these secrets. It's proved to stay exactly the same if you change:

- a winner's maximum that's above the price, to any other that covers the price;
- a reserve that's below the price before rounding, to any other up to that;
- a reserve that was rounded up to the price, to any higher one that's still below the price;
- the losers' names, number or bids, as long as the highest losing maximum is the same. In a tie,
  the same bidder also has to win in the same way, by time or by name;
- an unsold lot's reserve or bids, as long as it stays unsold, and you don't change whether it has
  bids or whether one reaches the opening price.

A limit isn't one of those secrets. A bid that's cut to what's left of a limit can appear as the
price or as the runner-up's maximum, so a reader of all the results may work the limit out.

### Only tested

- **That lots are sold in the order they were listed.** With limits or groups, that order can decide
  who wins.
- **That reading a limits or either/or file leaves the rest of the sale as it was,** with the same
  lots and bids, and with the limits still there after the groups are read.
- **Which names look alike.** The tests cover the kinds that NOTES.md lists, which include `Ș` and
  `Ş` and a few other pairs that differ by keyboard. Other lookalikes, such as `l` and `I` or a rare
  script's letters, go unnoticed. They count as different people or lots, and so do `Ann Lee` and
  `A. Lee`. `settle`, when it's called without a `BidBook`, compares names exactly.
- **Which names are taken for a spreadsheet's shortened number or error code,** and that a name with a
  letter or a digit is otherwise accepted.
- **Turning a row's cells into names, amounts and times, and accepting a valid file.** Generated
  sales are written in many layouts, and have to read back exactly.
- **Noticing a damaged file.** Sample files with a slip at each place, or any pair of stray quotes,
  have to be refused or give the bid that's on each line. Quotes and line breaks in a column of
  notes have to be refused or change nothing. These go unnoticed: a file that's cut off between rows
  or inside its last cell, as when a reserve of `3000` becomes `30`; a slip that leaves another
  valid amount; and a damaged lot or band between two stray quotes, as described above.
- **That the either/or file adds all of its rows and nothing else.** Generated sales test that, with
  their rows shuffled. Examples test that a repeated row, or two groups that look alike, are refused.
- **That a statement names no other bidder.** In generated sales, it has to stay the same when all
  the others are renamed.
- **The wording, and the command's output and exit codes.** The proofs stop at the `Outcome` and the
  `Statement`. Examples check that a refusal gives its line and quotes no limit. For generated
  sales, the command has to print what the library says. For pairs of sales that differ only in a
  secret, it has to print the same, even in a refusal. Examples check that it rounds just when it's
  given `--round-up`. Nothing covers how long it takes.

The tests also compare whole outcomes, sales and statements with simple models, run the example sale
and the example program on this page, and call the library from another project. They run a million
bids through the built command, with a limit and a group for each of 100,000 bidders.

### Checked as it runs

Amounts are tested against their ranges when they're made, and a name from a file is tested for
being blank or holding control characters, and against the rules above for a bidder's or a group's.
A name that's passed straight to the library isn't.
