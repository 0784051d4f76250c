// The five pairs of letters that different keyboards type for the same name. Three are whole
// letters, which are swapped one at a time, to save a second pass over the name. The other two
// differ in an accent, so they need the characters around it.
//
// Both steps expect lower case, with the accents split off.
import unicode

// Gives one letter for both of a pair.
internal table keyboard_twin(c: Char) -> Char? {
  '\u{f0}'  => '\u{111}'  // Eth and d with a stroke, whose capitals look the same.
  '\u{6cc}' => '\u{64a}'  // The Persian and the Arabic yeh.
  '\u{6a9}' => '\u{643}'  // The Persian and the Arabic kaf.
  else      => none
}

// Some Romanian keyboards put a comma below s and t, and others a cedilla.
const comma_below: Char = '\u{326}'
const cedilla: Char = '\u{327}'

fn is_hook(c: Char) -> Bool { c == comma_below or c == cedilla }

// Makes either hook on an s or a t a comma. It goes before the letter's other accents, since NFKD
// sorts the two differently.
internal fn with_commas_below(take key: Text) -> Text {
  if not key.chars.any(c => is_hook(c)) { return key }

  var text = "", accents = "", is_on_s_or_t = false
  for c in key.chars {
    if unicode.category(c) is not (:nonspacing_mark | :spacing_mark) {
      text.add(replace(edit accents, ""))
      text.push_char(c)
      is_on_s_or_t = c is 's' | 't'
    } else if is_on_s_or_t and is_hook(c) {
      text.push_char(comma_below)
    } else {
      accents.push_char(c)
    }
  }

  text + accents
}
