// Finds names that a reader could take for the same person's, lot's or group's.
import unicode
import ./keyboards { keyboard_twin, with_commas_below }

// Turkish pairs i with İ and ı with I, and other languages pair i with I. So all four look alike.
const dot_above: Char = '\u{307}'

pub spec fn is_lookalike(name: Text, other: Text) -> Bool {
  name != other and appearance(name) == appearance(other)
}

// Returns the same key for names that differ only in:
// - case, invisible characters, a letter's style or how an accent is encoded (`normalized`);
// - the kind or number of spaces (`is_gap`);
// - the style of an apostrophe, a quotation mark or a dash (`plain_mark`);
// - a Latin letter and its Cyrillic or Greek twin (`latin_twin`);
// - a pair of letters that differs by keyboard (keyboards.stet).
//
// Accents and word breaks still count.
pub fn appearance(name: Str) -> Text {
  // Most names need only this, which is quicker.
  if name.bytes.all(byte => ' ' <= byte <= '~' and byte != '`') and not name.contains("  ") {
    return name.trim().lower_ascii()
  }

  var key = "", is_after_space = false
  for c in normalized(name).chars {
    if is_gap(c) {
      is_after_space = true
    } else if not (c == dot_above and key.ends_with("i")) {
      if is_after_space and not key.is_empty() { key.push(' ') }
      key.push_char(plain_mark(c) else keyboard_twin(c) else latin_twin(c))
      is_after_space = false
    }
  }

  with_commas_below(key)
}

// Drops case and invisible characters. NFKD splits off the accents, and undoes styling such as
// ligatures and full-width letters.
fn normalized(name: Str) -> Text {
  var text = ""
  for c in name.chars {
    // These two come before NFKD, which would turn a lone acute into a space and an accent, and
    // can't sort accents past an invisible character.
    if is_lone_acute(c) { text.push('\'') } else if not is_invisible(c) { text.push_char(c) }
  }

  unicode.fold_full(unicode.nfkd(text))
}

// An acute accent that's on no letter has been typed for an apostrophe, as in O´Neil.
fn is_lone_acute(c: Char) -> Bool { c is '\u{b4}' | '\u{384}' | '\u{1ffd}' }

// The empty Braille pattern isn't whitespace to Unicode, but it looks like a space.
internal fn is_gap(c: Char) -> Bool { c.is_space() or c == '\u{2800}' }

internal fn is_invisible(c: Char) -> Bool { c > '\u{7f}' and unicode.is_default_ignorable(c) }

// Unicode counts these as letters, but they look like a single or a double quotation mark.
internal fn is_single_quote_letter(c: Char) -> Bool {
  c is '\u{2b9}' | '\u{2bb}'..='\u{2bd}' | '\u{a78b}' | '\u{a78c}'
}

internal fn is_double_quote_letter(c: Char) -> Bool { c is '\u{2ba}' | '\u{2ee}' }

// Gives the ASCII character for an apostrophe, a quotation mark or a dash in another style.
//
// It leaves out the two letters that look like a double quotation mark. That's a known gap, and
// closing it would refuse names that are accepted today.
fn plain_mark(c: Char) -> Char? {
  if is_single_quote_letter(c) { return '\'' }
  match c {
    '`' | '\u{2032}' | '\u{2018}'..='\u{201b}' | '\u{2039}' | '\u{203a}' => '\''
    '\u{201c}'..='\u{201f}' | '\u{ab}' | '\u{bb}' | '\u{2e42}' => '"'
    '\u{300c}'..='\u{300f}' | '\u{301d}'..='\u{301f}' => '"'
    '\u{2043}' | '\u{2053}' | '\u{2212}' => '-'
    else => if unicode.category(c) is :dash_punctuation { '-' } else { none }
  }
}

// Gives the ASCII letter for a dotless i, or for a Cyrillic or Greek letter that looks like a Latin
// one. Case has been dropped by now, so it's enough that the capitals do.
table latin_twin(c: Char) -> Char {
  '\u{430}' or '\u{3b1}'              => 'a'
  '\u{432}' or '\u{3b2}'              => 'b'
  '\u{441}'                           => 'c'
  '\u{435}' or '\u{3b5}'              => 'e'
  '\u{43d}' or '\u{3b7}'              => 'h'
  '\u{456}' or '\u{3b9}' or '\u{131}' => 'i'
  '\u{458}'                           => 'j'
  '\u{43a}' or '\u{3ba}'              => 'k'
  '\u{43c}' or '\u{3bc}'              => 'm'
  '\u{3bd}'                           => 'n'
  '\u{43e}' or '\u{3bf}'              => 'o'
  '\u{440}' or '\u{3c1}'              => 'p'
  '\u{455}'                           => 's'
  '\u{442}' or '\u{3c4}'              => 't'
  '\u{445}' or '\u{3c7}'              => 'x'
  '\u{443}' or '\u{3c5}'              => 'y'
  '\u{3b6}'                           => 'z'
  else                                => c
}
