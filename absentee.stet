// Settles auction lots from secret maximum bids, a reserve price and a table of increments.
//
// This is all that another project sees. The code and its claims are in the modules in src/.
pub module

import ./src/auction
import ./src/bid_book
import ./src/bids
import ./src/explain as words
import ./src/increments as bands
import ./src/instructions
import ./src/invalid
import ./src/ledger
import ./src/money
import ./src/sale_csv
import ./src/statement

pub type Amount = money.Amount
pub type Money = money.Money
pub type PositiveMoney = money.PositiveMoney

pub type Band = bands.Band
pub type Increments = bands.Increments
pub type TableProblem = bands.TableProblem

pub type Bid = bids.Bid
pub type Terms = auction.Terms
pub type Outcome = auction.Outcome
pub type Sale = auction.Sale
pub type PriceReason = auction.PriceReason
pub type Rounding = auction.Rounding
pub type Step = auction.Step
pub type UnsoldReason = auction.UnsoldReason

pub type BidBook = bid_book.BidBook
pub type LotResult = ledger.LotResult
pub type LotProblem = bid_book.LotProblem
pub type InstructionProblem = instructions.InstructionProblem

pub type Statement = statement.Statement
pub type StatementLine = statement.StatementLine
pub type Fate = statement.Fate
pub type Restriction = ledger.Restriction

pub type Invalid = invalid.Invalid

// Settles one lot. `all_bids` may be in any order, and include those that were later revised.
pub fn settle(terms: Terms, increments: Increments, all_bids: [Bid]) -> Outcome {
  auction.settle(terms, increments, all_bids)
}

// Puts an outcome into words, such as "unsold (no bids)".
pub fn explain(outcome: Outcome) -> Text { words.explain(outcome) }

// Puts a statement into words: a line for each lot, and then the total.
pub fn explain_statement(statement: Statement) -> Text { words.explain_statement(statement) }

// Reads CSV with the columns from and increment.
pub fn read_increments(text: Str) -> Increments fails Invalid { sale_csv.read_increments(text) }

// Reads CSV with the columns lot, opening and reserve.
pub fn read_lots(text: Str) -> BidBook fails Invalid { sale_csv.read_lots(text) }

// Reads CSV with the columns lot, bidder, maximum and placed. Returns the book with those bids
// added.
pub fn read_bids(text: Str, take book: BidBook) -> BidBook fails Invalid {
  sale_csv.read_bids(text, book)
}

// Reads CSV with the columns bidder and limit. Returns the book with those limits added.
pub fn read_limits(text: Str, take book: BidBook) -> BidBook fails Invalid {
  sale_csv.read_limits(text, book)
}

// Reads CSV with the columns bidder, group and lot. Returns the book with those groups added.
pub fn read_either(text: Str, take book: BidBook) -> BidBook fails Invalid {
  sale_csv.read_either(text, book)
}
