// Finds names that name nobody.
import unicode
import ./lookalikes { is_gap, is_invisible }

pub fn is_blank(name: Str) -> Bool { name.chars.all(c => is_gap(c) or is_invisible(c)) }

// They may be of any script. Every numeral counts as a digit, since not all scripts count in tens.
pub fn has_letter_or_digit(name: Str) -> Bool { name.chars.any(c => is_letter_or_digit(c)) }

fn is_letter_or_digit(c: Char) -> Bool {
  // Unicode counts these as letters, but they look like quotation marks, or like nothing.
  if c is '\u{2b9}'..='\u{2bd}' | '\u{2ee}' | '\u{a78b}' | '\u{a78c}' or is_invisible(c) {
    return false
  }

  match unicode.category(c) {
    :uppercase_letter | :lowercase_letter | :titlecase_letter | :modifier_letter | :other_letter =>
      true
    :decimal_number | :letter_number | :other_number => true
    else => false
  }
}

const error_codes: List<Str> = ["#N/A", "#REF!", "#VALUE!", "#NAME?", "#NUM!", "#DIV/0!", "#NULL!"]

// The name is what a spreadsheet writes in place of a long number or a failed lookup.
pub fn is_rewritten(name: Str) -> Bool {
  is_shortened_number(name) or error_codes.any(code => name.equals_no_case_ascii(code))
}

// These are like 1E+11, 1.23457E+11 and 1,23457e+11.
fn is_shortened_number(name: Str) -> Bool {
  (start, some(power)) = name.cut('+') else return false
  number = start.strip_suffix("E") else start.strip_suffix("e") else return false
  (whole, fraction) = if number.has(',') { number.cut(',') } else { number.cut('.') }
  is_digits(whole) and is_digits(power) and (fraction is not some(digits) or is_digits(digits))
}

fn is_digits(text: Str) -> Bool {
  not text.is_empty() and text.bytes.all(byte => byte.is_digit())
}
