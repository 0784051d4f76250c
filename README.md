# Absentee bid resolver

This program works out who buys each item at an auction, and for how much, from bids that were left
in advance. It's a Stet library, with a small command that runs it on CSV files.

An item for sale is called a **lot**. Someone who can't attend may leave an **absentee bid** on a
lot, which is a secret **maximum**: the most that they'll pay for it. The auction house sets three
other things:

- A lot's **opening price** is where its bidding starts.
- A lot's **reserve** is the lowest price that its seller will take. A lot needn't have one.
- The **increment** is the step by which bidding goes up. A table gives one for each **band** of
  prices, such as 5 below 100 and 10 from there on.

The highest maximum wins, and equal maximums go to the earliest bid. The winner pays one increment
above the maximum of the **runner-up**, who is the next highest bidder, or pays the opening price if
nobody else bid. That price is raised to the reserve or the opening price if it's below either, but
it never goes above the winner's maximum. A lot stays unsold if no maximum reaches both the reserve
and the opening price.

## Settling a sale

Build the command, and go to the folder that has an example sale:

```sh
stet build
cd example
```

A sale needs three CSV files, which you can save from a spreadsheet. They list the increments, the
lots and the bids.

```console
$ cat increments.csv
from,increment
0,5
100,10
500,50
$ cat lots.csv
lot,opening,reserve
1,100,
2,100,
3,100,
4,50,
5,200,400
6,200,400
$ cat bids.csv
lot,bidder,maximum,placed
1,Ann,300,2027-01-05T09:00:00Z
1,Bob,180,2027-01-05T09:30:00Z
2,Ann,150,2027-01-05T09:00:00Z
2,Cy,154,2027-01-05T10:00:00Z
3,Cy,250,2027-01-05T10:00:00Z
3,Bob,250,2027-01-05T09:30:00Z
4,Bob,80,2027-01-05T09:30:00Z
4,Bob,120,2027-01-05T11:00:00Z
5,Ann,600,2027-01-05T09:00:00Z
5,Cy,250,2027-01-05T10:00:00Z
6,Cy,350,2027-01-05T10:00:00Z
```

The command prints a line for each lot, with the reason for its result.

```console
$ ../tmp/main bids.csv --lots lots.csv --increments increments.csv
Lot 1: sold to Ann for 190.00 (one increment of 10.00 above the runner-up's 180.00)
Lot 2: sold to Cy for 154.00 (their maximum, less than an increment of 10.00 above the runner-up's 150.00)
Lot 3: sold to Bob for 250.00 (the earliest of equal maximums)
Lot 4: sold to Bob for 50.00 (the opening price, as the only bidder)
Lot 5: sold to Ann for 400.00 (raised to the reserve)
Lot 6: unsold (no maximum reached the reserve)
```

On lot 1, Ann would have paid up to 300, but she only has to beat Bob's 180 by one increment. Bob
has two bids on lot 4, and the later one replaces the earlier.

If the command finds a mistake in a file, it says what's wrong and settles nothing. It can't find
them all, so read [Slips that go unnoticed](#slips-that-go-unnoticed) before you settle a real sale.

### Adding limits and either/or bids

A bidder may set a **limit**, which is the most that their prices may add up to. They may also make
an **either/or** bid, by naming a **group** of lots of which they want at most one. Each goes in an
optional file. Here Cy will spend no more than 350, and Bob wants only one of two clocks.

```console
$ cat limits.csv
bidder,limit
Cy,350
$ cat either.csv
bidder,group,lot
Bob,clocks,3
Bob,clocks,4
$ ../tmp/main bids.csv --lots lots.csv --increments increments.csv --limits limits.csv --either either.csv
Lot 1: sold to Ann for 190.00 (one increment of 10.00 above the runner-up's 180.00)
Lot 2: sold to Cy for 154.00 (their maximum, less than an increment of 10.00 above the runner-up's 150.00)
Lot 3: sold to Bob for 206.00 (one increment of 10.00 above the runner-up's 196.00)
Lot 4: unsold (no bids left in force)
Lot 5: sold to Ann for 400.00 (raised to the reserve)
Lot 6: unsold (no maximum reached the opening price)
```

Cy has 196 left after buying lot 2, so Cy's later bids are cut to that. Bob buys lot 3, so his bid
on lot 4 lapses, which means that it no longer counts.

### Printing a bidder's statement

`--statement NAME` prints one bidder's statement in place of the results, with or without the
optional files. It has a line for each lot that they bid on.

```console
$ ../tmp/main bids.csv --lots lots.csv --increments increments.csv --limits limits.csv --either either.csv --statement Cy
Lot 2: bought for 154.00
Lot 3: not bought (bid cut to 196.00 by the limit)
Lot 5: not bought (bid cut to 196.00 by the limit)
Lot 6: not bought (bid cut to 196.00 by the limit)
Total: 154.00
```

### Rounding prices up

`--round-up` takes a price that's between two bidding steps up to the higher one. It takes no value,
and goes with any other option. Here it takes Bob's 206 to 210.

```console
$ ../tmp/main bids.csv --lots lots.csv --increments increments.csv --limits limits.csv --either either.csv --statement Bob --round-up
Lot 1: not bought
Lot 3: bought for 210.00
Lot 4: not bought (lapsed, lot 3 was bought instead)
Total: 210.00
```

## The rules in detail

[NOTES.md](NOTES.md) has the edge cases that this page leaves out.

**Revised bids.** A bidder's latest maximum on a lot replaces their earlier ones, whether it's higher
or lower, and counts from the time of the revision. Repeating the same maximum keeps its first time.

**Limits and groups.** Lots are sold in their listed order, and on each, revisions are worked out
first. A bid then lapses if its bidder has bought another lot from a group that holds this one, or
has nothing left of their limit. If less is left than their maximum, the bid is cut to what's left,
and keeps its time. The lot is settled as if the bids still in force were its only ones, or is
`unsold (no bids left in force)` if they've all lapsed.

**Rounding up.** A band's steps are its start, and every whole number of its increments above that
and below the next band. So the bands `0,30` and `100,40` give 0, 30, 60, 90, 100, 140 and so on.
When a price is rounded, its reason ends with `, rounded up`. It's the rounded price that uses up a
limit and appears in a statement. Bids aren't rounded.

Rounding never charges anyone more than their maximum, or than what's left of their limit. If the
next step is above that, the price stops there, between steps, and its reason ends with
`, rounded up to their maximum`. A price that was already there stays, and is worded as usual.

## The files in detail

Each file is UTF-8 CSV with a header row. Rows and columns may come in any order. A blank row below
the header, such as `,,,`, is skipped if it has the header's number of cells and each is empty or
only spaces. Line numbers in refusals still count it.

| File | Columns | |
|-|-|-|
| Increments | `from`, `increment` | A band runs from `from` up to the next band. The lowest starts from 0. |
| Lots | `lot`, `opening`, `reserve` | An empty `reserve` means none. Lots are sold and printed in this file's order. |
| Bids | `lot`, `bidder`, `maximum`, `placed` | `placed` is a time with its zone, such as `2027-01-05T09:00:00Z` or `2027-01-05T10:00:00+01:00`. |
| Limits | `bidder`, `limit` | A limit may be 0, but not empty. Anyone unlisted has no limit. |
| Either/or | `bidder`, `group`, `lot` | Group names are each bidder's own, and a lot may be in several of their groups. |

### Amounts

Amounts are exact to two decimal places, and are written like `1500` or `1500.25`. A third digit
after the point is refused even if it's a zero, since `1.500` may have been meant as 1500. An
amount with an exponent, such as `1e3` or `1500e-3`, is refused too.

### Names

The name is a bidder's only identity, so it's safest to put a client number in `bidder`, always
written one way. Use numbers that begin with a letter, such as `C1017`, which spreadsheets leave
alone and which can't pass for an amount.

Two lots can't have names that look alike, as `12A` and `12a` do, and nor can two bidders on one
lot. NOTES.md lists the ways in which names look alike.

A name in a file can't be blank or hold control characters. An invisible direction mark counts as
one, so a pasted Hebrew or Arabic name that ends in U+200F is refused, though you'll see nothing
wrong with it. Type the name again without the mark.

A bidder's or a group's name also needs a letter or a digit, in any script, so a ditto mark or a
dash is refused. A lot's name needn't have one. Since a spreadsheet can turn two clients' numbers
into the same text, a bidder's name is refused too if the whole of it, in either case, is:

- digits, with or without a decimal point or comma and more digits, then `E+` and digits, as in
  `1.23457E+11`;
- `#N/A`, `#REF!`, `#VALUE!`, `#NAME?`, `#NUM!`, `#DIV/0!` or `#NULL!`.

### Limits and groups

So that a slip can't free someone from a limit or a group, these are refused:

- a name in the limits or either/or file that has no bid under exactly that spelling, or that looks
  like another name that has bid anywhere in the sale;
- a second limit for a bidder, or a repeated either/or row;
- an either/or row for a lot that its bidder hasn't bid on;
- a group with only one lot, or two of a bidder's groups whose names look alike.

The name after `--statement` is checked as a limit's is.

### Line breaks in cells

In the bids, limits and either/or files each row has to be on one line, and so does the header. A
cell there that holds a line break is refused, in any column, since two stray quotes could hide a
row in it.

In the lots and increments files, a quoted cell may run over several lines, in the header or below
it. It's refused if one of them could be another row: a line that has a number with no letters, and
enough commas around it to be the `opening` or the `increment`.

### Exit codes

| Code | Meaning |
|-|-|
| 0 | Every lot was settled, whether it sold or not. |
| 1 | A file's contents or a statement's name are invalid. The command says why, and settles nothing. |
| 2 | The command line is wrong, as when it gives an option twice, or a file can't be read as text. |
| 3 | Output was lost. |

## Slips that go unnoticed

Each of these can give a wrong result with no warning, so check for them yourself.

- **One person is written in two ways.** `Ann Lee` and `A. Lee` bid against each other, and a limit
  for one doesn't cover the other.
- **Two names look alike in a way that the program doesn't know,** such as `l` and `I`, or a rare
  script's letters. They count as different people or lots.
- **Two people have one name.** They're taken for one, so the later bid on a lot replaces the other's.
- **A year is mistyped.** There's no closing time, so a maximum of 1000 that's dated 2072 overrules
  its revision to 100 in 2027.
- **A slip leaves another valid amount,** such as `100` for `1000`. A client number with no letter
  is a valid amount too, so a bid whose `bidder` and `maximum` are swapped is then accepted.
- **An amount has a thousands comma.** It passes for two cells if the row's empty last cell is left
  off. Under `lot,opening,reserve,note`, the row `1,50,1,500` has a reserve of 1.
- **Something that matters is in an extra column.** An extra column is ignored, even one called
  `limit` in the bids file. Limits only come from `--limits`.
- **Bands are copied from a table that says "101 and up".** A band's steps count from its start, so
  with `0,5` and `101,10`, `--round-up` takes 190.00 to 191.00. Write `100,10` instead.
- **A file is cut off** between rows or inside its last cell, as when a reserve of `3000` becomes `30`.
- **Two stray quotes surround a lot or a band that has a slip of its own.** They can hide a row
  that's short of a cell, or whose amount is missing or has letters in it, such as `500 GBP`.

## The library

The library does no input or output. To use it in another project, run
`stet add DIR house/absentee` there, where DIR is this folder, and write `import house/absentee`.
Inside this project that's `import absentee`, as in [example/demo.stet](example/demo.stet):

```stet
import absentee { Band, Bid, Increments, Terms, explain, settle }
import time { Timestamp }

fn main() {
  increments = Increments.new([Band { from: 0, increment: 5 }, Band { from: 100, increment: 10 }])
  outcome = settle(Terms { opening: 100, reserve: 150 }, increments, [
    Bid { bidder: "Ann", maximum: 300, placed: Timestamp.parse("2027-01-05T09:00:00Z") },
    Bid { bidder: "Bob", maximum: 180, placed: Timestamp.parse("2027-01-05T09:30:00Z") },
  ])

  // This prints: sold to Ann for 190.00 (one increment of 10.00 above the runner-up's 180.00)
  Console.print(explain(outcome))
}
```

| [absentee.stet](absentee.stet) gives | For |
|-|-|
| `settle` | One lot. Its `Outcome` is `:sold`, with the winner, the price and a reason, or `:unsold` with a reason. |
| `Terms`, `Bid`, `Increments`, `Money` | A lot's opening price and reserve, a bid, the table and an amount |
| `Increments.rounding_up()`, `Rounding` | The same table, set to round prices up in `settle`, `results` and `statement`. A sale's `rounding` is `:unchanged`, `:up_to_step` or `:up_to_maximum`. |
| `explain`, `explain_statement` | An outcome or a statement in words |
| `BidBook` | A sale of many lots: `add_lot`, `add_bid`, `add_limit`, `add_group`, `results` and `statement` |
| `Statement` | Each lot's `Fate` for one bidder, and `total_cents()`, which may be more than a `Money` can hold |
| `read_increments`, `read_lots`, `read_bids`, `read_limits`, `read_either` | The files above |

Add a bidder's bids before their limit or their groups, and give each group whole, in one call or
one file. Each call of `statement` settles the whole sale.

`read_bids`, `read_limits` and `read_either` take the book, and don't give it back if they refuse
the file. So if you keep a book in case a file is refused, you pay for a copy of the whole book on
each call, which is slow over many small files.

Only the readers check that a name is fit to print, so check any that you pass in yourself. When
`settle` is called without a `BidBook`, it compares names exactly, so `Ann` can bid against `ann`.

## What's proved, and what's only tested

A proof covers every input, and a test only covers those that it tries. This table sums up the lists
below it.

| Subject | Proved | Only tested |
|-|-|-|
| One lot | The winner, the price, rounding and the reason | The wording |
| A whole sale | No bid is lost, and no limit or group is broken. | Lots are sold in their listed order. |
| Names | Those that are found alike are refused. | Which names look alike |
| Statements | They agree with the results. | They name no other bidder. |
| Files | Each row that's read reaches the sale unchanged. | Reading cells, and noticing damage |
| Secrets | An `Outcome` keeps them. | The command's output keeps them. |

### Proved

These hold for all bids, terms and tables that the library can be given, with or without rounding. A
maximum here is the one that stands after revisions. In a sale with limits or groups, a bid that has
lapsed doesn't count, and one that's cut has the cut amount as its maximum.

**One lot**

- Nobody is charged more than their maximum.
- A lot is sold exactly when a maximum reaches both the reserve and the opening price. It's never
  sold for less than either, or for less than a loser's maximum.
- The highest maximum wins, and equal maximums go to the earliest bid.
- The price is exactly the one described above, with the increment of the runner-up's band. The
  runner-up always has a different name from the winner.
- The reason in an `Outcome` is true, whether the lot is sold or not. So are the runner-up's maximum
  and the increment that it gives, and what it says of rounding.
- The order of a lot's bids changes neither the winner, the price nor the reason.
- A table of increments is accepted exactly when it puts every price in one band.
- `settle` never panics or overflows, however large the amounts.

**Rounding**

- Rounding takes a price to the first step at or above it, or to the winner's maximum if that's
  less. It never lowers a price, takes it past the next step or moves one that's on a step.
- A table only rounds after `rounding_up()`.
- From the same bids in force, rounding changes neither a lot's winner, its reason nor whether it's
  sold. But it uses up more of a limit, which may change a later lot.

**A whole sale, in a `BidBook`**

- It keeps every bid that it accepts, and settles each lot from that lot's own bids.
- Nobody's prices add up to more than their limit, and nobody buys two lots of one group.
- Given the lots sold before it, a bid is cut or lapses exactly as described above. With no limits
  or groups, each lot's outcome is just what `settle` gives.
- With the lots in the same order, the order of the bids, limits and groups changes no result.
- A group has at least two lots, and its bidder has bid on each.

**Names, in a `BidBook`**

- It never has two lots whose names it finds alike, and that's its only reason to refuse a lot.
- No lot in it has two bidders whose names it finds alike.
- It refuses a bid only if the lot isn't listed, or if the name looks like another bidder's on that
  lot, or like that of a bidder who has a limit or a group.
- A limit, a group or a statement is only accepted for a name that has bid, and that the book finds
  like no other bidder's. A statement is refused for no other reason, and a limit only if it's the
  bidder's second.

**Statements**

- A `Statement` has a line for each lot that its bidder bid on, in selling order.
- Each line gives the price in the results, or else truly says whether the bid was cut or lapsed,
  and why. The total is the exact sum of their prices in the results.

**Files**

- An accepted file adds one band, lot, bid or limit for each row below its header that isn't blank.
  Reading bids loses none of the earlier ones.
- In all five files, the values that are read from a row reach the sale unchanged.
- No cell of an accepted bids, limits or either/or file holds a line break, even in the header.
  That's why each line is one row, though the proofs count CSV rows, and only the tests count lines.
- No amount that's read from an accepted file has a letter, or more than two digits after its point.
- Every bidder's or group's name that's read from an accepted file has a character that Unicode
  counts as a letter or a number, since each is checked as it's read.

**Secrets**

A lot's `Outcome` stays exactly the same if you change:

- a winner's maximum that's above the price, to any other that covers the price;
- a reserve that's below the price before rounding, to any other up to that;
- a reserve that was rounded up to the price, to any higher one that's still below the price;
- the losers' names, number or bids, as long as the highest losing maximum is the same. In a tie,
  the same bidder also has to win in the same way, by time or by name;
- an unsold lot's reserve or bids, as long as it stays unsold, and you don't change whether it has
  bids or whether one reaches the opening price.

A limit isn't one of those secrets. A bid that's cut to what's left of a limit can appear as the
price or as the runner-up's maximum, so a reader of all the results may work the limit out.

### Only tested

- **That lots are sold in the order they were listed.** With limits or groups, that order can decide
  who wins.
- **That reading a limits or either/or file leaves the rest of the sale as it was,** with the same
  lots and bids, and with the limits still there after the groups are read.
- **Which names look alike.** The tests cover the kinds that NOTES.md lists.
- **Which names are taken for a spreadsheet's shortened number or error code,** and that a name with a
  letter or a digit is otherwise accepted.
- **Turning a row's cells into names, amounts and times, and accepting a valid file.** Generated
  sales are written in many layouts, and have to read back exactly.
- **Noticing a damaged file.** Sample files with a slip at each place, or any pair of stray quotes,
  have to be refused or give the bid that's on each line. Quotes and line breaks in a column of
  notes have to be refused or change nothing.
- **That the either/or file adds all of its rows and nothing else.** Generated sales test that, with
  their rows shuffled. Examples test that a repeated row, or two groups that look alike, are refused.
- **That a statement names no other bidder.** In generated sales, it has to stay the same when all
  the others are renamed.
- **The wording, and the command's output and exit codes.** The proofs stop at the `Outcome` and the
  `Statement`. Examples check that a refusal gives its line and quotes no limit. For generated
  sales, the command has to print what the library says. For pairs of sales that differ only in a
  secret, it has to print the same, even in a refusal. Examples check that it rounds just when it's
  given `--round-up`. Nothing covers how long it takes.

The tests also compare whole outcomes, sales and statements with simple models, run the example
commands and the example program on this page, and call the library from another project. They run a
million bids through the built command, with a limit and a group for each of 100,000 bidders.

### Checked as it runs

Amounts are tested against their ranges when they're made, and a name from a file is tested for
being blank or holding control characters, and against the rules above for a bidder's or a group's.
A name that's passed straight to the library isn't.
