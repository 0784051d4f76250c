// absentee BIDS --lots FILE --increments FILE [--limits FILE] [--either FILE] [--statement NAME]
//   [--round-up]
//
// Reads the files, and prints one line for each lot, or else one bidder's statement.
import cli
import io
import system
import ./bid_book { BidBook }
import ./explain { explain, explain_statement }
import ./invalid { Invalid }
import ./sale_csv

// Settles auction lots from secret maximum bids.
data Options {
  bids: cli.File,        // CSV with the columns lot, bidder, maximum and placed
  lots: cli.File,        // CSV with the columns lot, opening and reserve
  increments: cli.File,  // CSV with the columns from and increment
  limits: cli.File?,     // CSV with the columns bidder and limit
  either: cli.File?,     // CSV with the columns bidder, group and lot
  statement: Text?,      // print this bidder's statement in place of the results
  round_up: Bool,        // round prices up to the steps of the increments table
}

Options is cli.Cli {
  bids as "BIDS",
  lots as "--lots FILE",
  increments as "--increments FILE",
  limits as "--limits FILE",
  either as "--either FILE",
  statement as "--statement NAME"
}

// `reject_repeats` doesn't cover flags. A List would count them, but then --help would say that the
// flag can be repeated.
fn is_repeated(flag: Str) -> Bool {
  args = Env.args()
  options_end = args.find_where(arg => arg == "--") else args.size
  args[..options_end].count(arg => arg == flag) > 1
}

// Reads a file and parses it. If its contents are invalid, the failure names the file.
fn load<T: Owned>(file: cli.File, parse: fn(Str) -> T fails Invalid) -> T {
  text = io.read_text(file.path())
  parse(text) catch problem { fail invalid_in(file, problem) }
}

// Does the same for a file that adds to a book. A closure for `load` would copy the whole book.
fn load_into(
  take book: BidBook,
  file: cli.File,
  parse: fn(Str, take BidBook) -> BidBook fails Invalid,
) -> BidBook {
  text = io.read_text(file.path())
  parse(text, book) catch problem { fail invalid_in(file, problem) }
}

fn invalid_in(file: cli.File, problem: Invalid) -> Invalid {
  Invalid { message: "{file.text()}: {problem}" }
}

fn report(options: Options) -> Text {
  var increments = load(options.increments, sale_csv.read_increments)
  if options.round_up { increments = increments.rounding_up() }
  lots = load(options.lots, sale_csv.read_lots)
  var book = load_into(lots, options.bids, sale_csv.read_bids)
  if options.limits is some(file) { book = load_into(book, file, sale_csv.read_limits) }
  if options.either is some(file) { book = load_into(book, file, sale_csv.read_either) }
  if options.statement is some(bidder) {
    statement = book.statement(bidder, increments) catch problem {
      fail Invalid { message: "--statement: {problem}" }
    }

    return explain_statement(statement)
  }

  book.results(increments).map(each => "Lot {each.lot}: {explain(each.outcome)}\n").join("")
}

fn report_error(exit_code: u8, message: Str) -> u8 {
  io.report(exit_code, "absentee: {system.unquoted_line(message)}")
}

fn main() -> u8 {
  options = cli.read<Options>("absentee", reject_repeats: true) catch e { return cli.report(e) }
  if is_repeated("--round-up") {
    return cli.report(cli.invalid("absentee", "--round-up was given twice"))
  }

  output = report(options) catch e {
    return match e {
      Invalid(problem) => report_error(1, problem.message)
      io.Error(problem) => report_error(2, problem.unquoted())
    }
  }

  io.write_stdout(output) catch e { return report_error(3, "the output is incomplete: {e}") }
  0
}
