// What a name in a file may be. A cell is tested against its column's type as it's decoded.
import unicode
import ./lookalikes { is_double_quote_letter, is_gap, is_invisible, is_single_quote_letter }

// Names are printed in the results, where a line break could forge another lot's result.
type PrintableName = Text where is_printable(it), "can't be blank or hold control characters"

// A sign such as a ditto mark stands for another row's bidder or group, and isn't a new one.
type AlphanumericName = PrintableName where has_letter_or_digit(it), "must have a letter or a digit"

pub type Lot = PrintableName
pub type Group = AlphanumericName

// Two clients whose numbers a spreadsheet has turned into the same text would be taken for one.
pub type Bidder = AlphanumericName
  where not is_mangled_by_spreadsheet(it), "can't be a spreadsheet's shortened number or error code"

fn is_printable(name: Str) -> Bool {
  not is_blank(name) and not name.chars.any(c => c.is_unsafe_to_print())
}

fn is_blank(name: Str) -> Bool { name.chars.all(c => is_gap(c) or is_invisible(c)) }

// They may be of any script. Every numeral counts as a digit, since not all scripts count in tens.
fn has_letter_or_digit(name: Str) -> Bool { name.chars.any(c => is_letter_or_digit(c)) }

fn is_letter_or_digit(c: Char) -> Bool {
  // Unicode counts these as letters, but they look like quotation marks, or like nothing.
  if is_single_quote_letter(c) or is_double_quote_letter(c) or is_invisible(c) { return false }

  match unicode.category(c) {
    :uppercase_letter | :lowercase_letter | :titlecase_letter | :modifier_letter | :other_letter =>
      true
    :decimal_number | :letter_number | :other_number => true
    else => false
  }
}

// For claims: the name has a character that Unicode counts as a letter or a number. It lists the
// categories again on purpose, so that one slip can't change both.
pub spec fn has_alphanumeric(name: Str) -> Bool {
  name.chars.any(c => {
    unicode.category(c) is :uppercase_letter | :lowercase_letter | :titlecase_letter
      | :modifier_letter | :other_letter | :decimal_number | :letter_number | :other_number
  })
}

const error_codes: List<Str> = ["#N/A", "#REF!", "#VALUE!", "#NAME?", "#NUM!", "#DIV/0!", "#NULL!"]

// The name is what a spreadsheet writes in place of a long number or a failed lookup.
fn is_mangled_by_spreadsheet(name: Str) -> Bool {
  is_shortened_number(name) or error_codes.any(code => name.equals_no_case_ascii(code))
}

// These are like 1E+11, 1.23457E+11 and 1,23457e+11.
fn is_shortened_number(name: Str) -> Bool {
  (start, some(power)) = name.cut('+') else return false
  number = start.strip_suffix("E") else start.strip_suffix("e") else return false
  (whole, fraction) = if number.has(',') { number.cut(',') } else { number.cut('.') }
  is_digits(whole) and is_digits(power) and (fraction is not some(digits) or is_digits(digits))
}

fn is_digits(text: Str) -> Bool {
  not text.is_empty() and text.bytes.all(byte => byte.is_digit())
}
