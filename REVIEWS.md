# Reviews

## 2027-01-06, at c6ada02 (after rounding up)

**No bug found.**

### What was tried

- 12,000 random sales through the built command, with results and a statement compared word for word
  against a separate model written from the rules. They mixed revisions, ties, limits, overlapping
  groups, uneven bands, rounding, time zones, shuffled rows and columns, and the largest amounts.
- Odd amounts, times and names; files that were doubled, headerless, cut short, in other encodings,
  or reached by a link or a pipe; stray quotes; wrong and repeated options; and lost output.
- A million tied bidders with a limit each, a million revisions, a million non-ASCII names, 500,000
  lots and bands, and one lot in 500,000 groups. None took more than 3 seconds.
- The library from another project, adding lots, bids, limits and groups in an unusual order.

### Known gaps, for the owner to decide

README.md or NOTES.md names each of these, and each was seen. Unless it says otherwise, the increment
is 10, lot 1 opens at 50, and Ann bids 1000 against Bob's 183. None gives a warning.

1. **A file that's cut short is accepted.** The lot `1,50,3000`, cut to `1,50,`, sells for 193.00.
   The owner accepted that earlier, but it now reaches instructions too, against the aim of rule 16.
   A limits file that's cut after its header frees Ann from her limit. `Ann,1500` cut to `Ann,15`
   gives Bob the lot for 50.00. If she has bid on lots 1, 2 and 12, the either/or row `Ann,g,12` cut
   to `Ann,g,1` takes lot 12 out of her group, and she buys it.
2. **A second spelling gets around a limit.** With a limit of 50 for `Ann Lee`, she buys lot 1 for
   50.00, and lot 2 for 50.00 as `A. Lee`. On one lot, `Νίκος` bids against `ΝΙΚΟΣ`. In the library,
   `settle` without a `BidBook` lets `Ann` bid against `ann`.
3. **A mistyped year overrules a revision.** Ann's 1000 is dated 2072, and she lowers it to 100 in
   2027. Against Bob's 500 she's charged 510.00, since there's no closing time. And if she leaves 100
   and 1000 at the same instant, the 100 stands, and Bob's 183 wins for 110.00.
4. **A thousands comma can pass for two cells, if the row's empty last cell is left off.** Under
   `lot,opening,reserve,note`, the row `1,50,1,500` has a reserve of 1, and sells for 193.00.
5. **Two stray quotes can hide a lot or a band that has a slip of its own.** Under
   `lot,note,opening,reserve`, the rows `1,",50 GBP,5000` and `2,",20,` give lot 1 the terms of lot
   2, and it sells for 193.00. The owner accepted this rule. It also refuses some real descriptions,
   such as `Jar, 1890, chipped` with `No lid` on the next line, in that same column.
6. **`--round-up` still leaves some prices off the steps.** If Ann's maximum or limit is 195, she pays
   195.00, and a tie at 183 sells for 183.00. This is the open question in NOTES.md.
7. **A result can give away a limit.** With a limit of 195, Ann's result is `sold to Ann for 195.00
   (…, rounded up to their maximum)`, and she left 1000. A cut bid is also printed as the
   runner-up's maximum, as the limits ticket asks, so her prices plus that figure are her limit.
8. **Statements for everyone are slow.** Each one settles the whole sale. With 50,000 bids, 500
   statements took 7 seconds in the library, so all 5,000 bidders' would take over a minute.
9. **The library doesn't check a name that it's handed.** `explain` prints a line break in a bidder's
   name, which can forge a line of results. The file readers refuse such a name.
