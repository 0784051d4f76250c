# Reviews

## 2027-01-06, at c6ada02 (after rounding up)

**No bug found.**

### What was tried

- 12,000 random sales through the built command, with results and a statement compared word for word
  against a separate model written from the rules. They mixed revisions, ties, limits, overlapping
  groups, uneven bands, rounding, time zones, shuffled rows and columns, and the largest amounts.
- Odd amounts, times and names; files that were doubled, headerless, cut short, in other encodings,
  or reached by a link or a pipe; stray quotes; wrong and repeated options; and lost output.
- A million tied bidders with a limit each, a million revisions, a million non-ASCII names, 500,000
  lots and bands, and one lot in 500,000 groups. None took more than 3 seconds.
- The library from another project, adding lots, bids, limits and groups in an unusual order.

### Known gaps, for the owner to decide

README.md or NOTES.md names each of these, and each was seen. Unless it says otherwise, the increment
is 10, lot 1 opens at 50, and Ann bids 1000 against Bob's 183. None gives a warning.

1. **A file that's cut short is accepted.** The lot `1,50,3000`, cut to `1,50,`, sells for 193.00.
   The owner accepted that earlier, but it now reaches instructions too, against the aim of rule 16.
   A limits file that's cut after its header frees Ann from her limit. `Ann,1500` cut to `Ann,15`
   gives Bob the lot for 50.00. If she has bid on lots 1, 2 and 12, the either/or row `Ann,g,12` cut
   to `Ann,g,1` takes lot 12 out of her group, and she buys it.
2. **A second spelling gets around a limit.** With a limit of 50 for `Ann Lee`, she buys lot 1 for
   50.00, and lot 2 for 50.00 as `A. Lee`. On one lot, `Νίκος` bids against `ΝΙΚΟΣ`. In the library,
   `settle` without a `BidBook` lets `Ann` bid against `ann`.
3. **A mistyped year overrules a revision.** Ann's 1000 is dated 2072, and she lowers it to 100 in
   2027. Against Bob's 500 she's charged 510.00, since there's no closing time. And if she leaves 100
   and 1000 at the same instant, the 100 stands, and Bob's 183 wins for 110.00.
4. **A thousands comma can pass for two cells, if the row's empty last cell is left off.** Under
   `lot,opening,reserve,note`, the row `1,50,1,500` has a reserve of 1, and sells for 193.00.
5. **Two stray quotes can hide a lot or a band that has a slip of its own.** Under
   `lot,note,opening,reserve`, the rows `1,",50 GBP,5000` and `2,",20,` give lot 1 the terms of lot
   2, and it sells for 193.00. The owner accepted this rule. It also refuses some real descriptions,
   such as `Jar, 1890, chipped` with `No lid` on the next line, in that same column.
6. **`--round-up` still leaves some prices off the steps.** If Ann's maximum or limit is 195, she pays
   195.00, and a tie at 183 sells for 183.00. This is the open question in NOTES.md.
7. **A result can give away a limit.** With a limit of 195, Ann's result is `sold to Ann for 195.00
   (…, rounded up to their maximum)`, and she left 1000. A cut bid is also printed as the
   runner-up's maximum, as the limits ticket asks, so her prices plus that figure are her limit.
8. **Statements for everyone are slow.** Each one settles the whole sale. With 50,000 bids, 500
   statements took 7 seconds in the library, so all 5,000 bidders' would take over a minute.
9. **The library doesn't check a name that it's handed.** `explain` prints a line break in a bidder's
   name, which can forge a line of results. The file readers refuse such a name.

## 2027-01-06, at 943a1bf (a second look at the same code)

**One small bug: a good file is refused.** No winner or price was found that breaks the rules.

### The bug

**A heading that wraps onto a year is taken for a hidden row.** The increments file has the row
`0,10`, Ann bids 1000 against Bob's 183, and this is the lots file:

    lot,opening,reserve,"Estimate
    2027",seller,description
    1,50,,300,Cy,Jar

- **The right answer** is `Lot 1: sold to Ann for 193.00 (…)`, as it is when the heading is on one
  line. README.md lets a quoted cell run over several lines, unless one has a number with "enough
  commas around it to be the `opening`". Here `opening` is the second column, and `2027` has no comma
  before it. The same cell in the same column is accepted below the header.
- **The program** exits with 1 and settles nothing: `a quoted cell seems to hold other rows, on line
  1`. It does the same to an increments file whose third heading of four is `Revised` over `2027`.

### What was tried

- 3,732 lots and increments files with a pair of quotes at the edges of cells, in every order of
  columns. None hid a row or changed a result.
- 2,000 sales with one bad row in one of the five files, among blank rows, cells of several lines,
  mixed line endings and byte-order marks. Each refusal gave the right line and quoted no secret.
- What spreadsheets and databases export: `NULL`, `#N/A`, `1.50E+03`, times with no zone, `sep=,`, a
  row of totals and a million blank rows. Also half-hour zones, the years 1 and 9999, names in other
  scripts, names that look like options, and the results fed back in as bids.
- 16,384 columns, a description of a million lines, one group of 300,000 lots, and as many lots in a
  chain of overlapping groups. None took more than 2 seconds.
- The library from another project: going on after a refused call or file, reading a file twice, a
  group split between two files, an earlier copy of a book, and 5,000 small files of bids.

### More gaps, for the owner to decide

Each was seen, and follows from a rule in README.md or NOTES.md. The sale is the one in the first
list, and there's no warning unless it says so.

10. **A client number can pass for an amount.** README.md advises client numbers, but then a row with
    `bidder` and `maximum` swapped is accepted, which a name would prevent. Client 1017 bids 300, and
    1042's bid of 250 is written `1,250,1042,…`: the lot is `sold to 250 for 310.00`. The swapped
    limits row `400,1017` is refused, but the refusal quotes the limit: `"400" has no bid`.
11. **Two people under one name are taken for a revision.** One `J Smith` bids 1000, another later
    bids 100, and Bob wins for 110.00. The same happens if a spreadsheet has turned two long client
    numbers into `1.23457E+11`, or two failed lookups into `#N/A`.
12. **A ditto mark is accepted as a bidder,** when it's quoted as a spreadsheet saves it, `""""`. Ann
    bids 500, and raises it to 1000 under a ditto mark: the lot is `sold to " for 510.00`. A bid on
    another lot that's written that way escapes her limit.
13. **Names that differ only by keyboard bid against each other.** Bids of 500 and 1000 sell for
    510.00 under `Ștefan` and `Ştefan` (U+0218, U+015E), `Đức` and `Ðức` (U+0110, U+00D0), or one name
    with the Arabic and the Persian yeh (U+064A, U+06CC). Unlike gap 2, a clerk can hardly see these.
14. **An extra column is ignored even when it's plainly meant.** With a `limit` column in the bids
    file that gives Ann 100, she's charged 193.00. With an empty `reserve`, and 3000 under a second
    `Reserve` that ends in a no-break space, the lot sells for 193.00. A plain space there is refused.
15. **Bands copied from "0 to 100, 101 and up" round to odd prices.** With `0,5` and `101,10`, and Bob
    at 180, `--round-up` moves 190.00 to 191.00. That's the ticket's rule for steps, but not its aim.
16. **A name with an invisible direction mark stops the sale,** as a pasted Hebrew name that ends in
    U+200F does. It's refused as holding control characters, with its line, but the clerk sees none.
17. **Going on after a refused file is slow in the library.** A refusal doesn't give the book back, so
    a caller who keeps it copies it for each file, which the compiler warns of. 5,000 files of ten
    bids took 11 seconds that way, and 0.06 otherwise.
