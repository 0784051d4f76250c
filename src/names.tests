import ./sale_csv { read_bids, read_either, read_limits, read_lots }
import ./sample_files {
  bids_refusal, either_refusal, header, limits_refusal, lots, lots_refusal, noon, not_on_one_line,
}

fn in_quotes(text: Str) -> Text { "\"{text.replace("\"", "\"\"")}\"" }

// Expects each file that names bidders to refuse this one, on its line and for this reason.
fn expect_bidder_refused(name: Str, reason: Str) {
  (cell, message) = (in_quotes(name), "bidder: {reason}, on line 2")
  expect bids_refusal("{header}1,{cell},150,{noon}") == message
  expect limits_refusal("bidder,limit\n{cell},150") == message
  expect either_refusal("bidder,group,lot\n{cell},a,1\n{cell},a,2") == message
}

fn expect_bidder_accepted(name: Str) {
  cell = in_quotes(name)
  book = read_bids("{header}1,{cell},150,{noon}\n2,{cell},150,{noon}", read_lots(lots))
  limited = read_limits("bidder,limit\n{cell},150", book)
  expect read_either("bidder,group,lot\n{cell},a,1\n{cell},a,2", limited) succeeds
}

fn group_refusal(name: Str) -> Text {
  either_refusal("bidder,group,lot\nAnn,{in_quotes(name)},1\nAnn,{in_quotes(name)},2")
}

// Only a bidder's name is held to this.
fn expect_taken_for_mangled(name: Str) {
  expect_bidder_refused(name, "can't be a spreadsheet's shortened number or error code")
  expect group_refusal(name) == "accepted"
  expect lots_refusal("lot,opening,reserve\n{in_quotes(name)},100,") == "accepted"
}

// Ditto marks, dashes and other signs. Unicode counts those on the last line as letters.
const signs = "\"',.-?*=#/^~_\u{201d}\u{2033}\u{3003}\u{bb}\u{2014}\u{2026}\u{2191}\u{a3}\u{1f446}"
  + "\u{2b9}\u{2ba}\u{2bb}\u{2bc}\u{2bd}\u{2ee}\u{a78b}\u{a78c}"

// Letters and numerals of many scripts.
const letters_and_digits = "aZ7\u{eb}\u{416}\u{3a9}\u{5d0}\u{639}\u{915}\u{674e}\u{3042}\u{ae40}"
  + "\u{667}\u{96d}\u{ff17}\u{3007}\u{136f}\u{2163}\u{2460}\u{20000}"

test "a name with nothing to see is blank" {
  expect is_blank(each("", " ", "\u{a0}", "\u{200b}", "\u{3164} \u{2800}"))
  expect not is_blank(each("A", " \u{200b}李"))
}

test "a name can't be blank or forge a line of the results" {
  name = each("", "\u{a0}", "\u{200b}", "\"Ann\nLot 2\"", "\u{1b}[2J")
  reason = "can't be blank or hold control characters, on line 2"
  expect lots_refusal("lot,opening,reserve\n{name},100,") == "lot: {reason}"
  expect bids_refusal("{header}1,{name},150,{noon}")
    == if name.has('\n') { "{not_on_one_line}, on line 2" } else { "bidder: {reason}" }
}

test "a bidder's or a group's name needs a letter or a digit, and a lot's doesn't" (
  picks: List<u8>,
) {
  marks = signs.char_list()
  others = picks.first_items(4).map(pick => "{marks[pick % marks.size]}").join("")
  gap = each("", " ", "\u{301}", "\u{3164}")  // The last is a letter that can't be seen.
  for sign in marks {
    name = "{sign}{gap}{others}"
    expect_bidder_refused(name, "must have a letter or a digit")
    expect group_refusal(name) == "group: must have a letter or a digit, on line 2"
    expect lots_refusal("lot,opening,reserve\n{in_quotes(name)},100,") == "accepted"
  }

  for c in letters_and_digits.chars {
    expect_bidder_accepted("{others}{c}{others}")
    expect group_refusal("{others}{c}{others}") == "accepted"
  }
}

test "a lot with no letter or digit can be bid on, and be in a group" {
  listed = read_lots("lot,opening,reserve\n*,100,\n**,100,")
  book = read_bids("{header}*,Ann,150,{noon}\n**,Ann,150,{noon}", listed)
  expect read_either("bidder,group,lot\nAnn,a,*\nAnn,a,**", book) succeeds
}

test "a bidder is taken for a shortened number exactly when every part of the name fits one" {
  (wholes, fractions) = (["1", "012"], ["", ".5", ".23457", ",23457"])
  (markers, powers) = (["E+", "e+"], ["5", "011"])
  for whole in wholes[..] + ["", "C1", "-1"] {
    for fraction in fractions[..] + [".", ",", ".2.3", ",2.3", ".2 "] {
      for marker in markers[..] + ["E", "E-", "F+", "E++"] {
        for power in powers[..] + ["", "11A", "1.5", "1E+1"] {
          name = "{whole}{fraction}{marker}{power}"
          if wholes.has(whole)
              and fractions.has(fraction)
              and markers.has(marker)
              and powers.has(power) {
            expect_taken_for_mangled(name)
            expect_taken_for_mangled(" {name}\t")
          } else {
            expect_bidder_accepted(name)
          }
        }
      }
    }
  }
}

test "a bidder is taken for an error code only if that's the whole name" {
  code = each("#N/A", "#REF!", "#VALUE!", "#NAME?", "#NUM!", "#DIV/0!", "#NULL!")
  for at in 0..=code.size {
    expect_taken_for_mangled("{code[..at]}{code[at..].lower_ascii()}")
  }

  expect_taken_for_mangled(" {code}\t")
  expect_bidder_accepted(
    each("{code[1..]}", "{code[..code.size - 1]}", "{code} 2", "Ann {code}", "#SPILL!")
  )
}
