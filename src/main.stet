// absentee BIDS --lots FILE --increments FILE
//
// Reads the three files, and prints one line for each lot.
import cli
import io
import system
import ./explain { explain }
import ./sale_csv { Invalid }

// Settles auction lots from secret maximum bids.
data Options {
  bids: cli.File,        // CSV with the columns lot, bidder, maximum and placed
  lots: cli.File,        // CSV with the columns lot, opening and reserve
  increments: cli.File,  // CSV with the columns from and increment
}

Options is cli.Cli {
  bids as "BIDS", lots as "--lots FILE", increments as "--increments FILE"
}

// Reads a file and parses it. If its contents are invalid, the failure names the file.
fn load<T: Owned>(file: cli.File, parse: fn(Str) -> T fails Invalid) -> T {
  text = io.read_text(file.path())
  parse(text) catch problem { fail Invalid { message: "{file.text()}: {problem}" } }
}

fn report(options: Options) -> Text {
  increments = load(options.increments, sale_csv.read_increments)
  lots = load(options.lots, sale_csv.read_lots)
  book = load(options.bids, text => sale_csv.read_bids(text, lots))
  book.results(increments).map(each => "Lot {each.lot}: {explain(each.outcome)}\n").join("")
}

fn report_error(exit_code: u8, message: Str) -> u8 {
  io.report(exit_code, "absentee: {system.unquoted_line(message)}")
}

fn main() -> u8 {
  options = cli.read<Options>("absentee", reject_repeats: true) catch e { return cli.report(e) }
  output = report(options) catch e {
    return match e {
      Invalid(problem) => report_error(1, problem.message)
      io.Error(problem) => report_error(2, problem.unquoted())
    }
  }

  io.write_stdout(output) catch e { return report_error(3, "the output is incomplete: {e}") }
  0
}
