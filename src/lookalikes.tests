fn look_alike(a: Str, b: Str) -> Bool { appearance(a) == appearance(b) }

fn chars_with(property: Str) -> List<Char> {
  ranges = unicode.property_ranges(property) else panic("Unicode has that property")
  var chars = List<Char>()
  for range in ranges.chunks(2) {
    for code in range[0]..=range[1] {
      chars.push(Char.of(u32(code)) else panic("it's a character"))
    }
  }

  chars
}

test "case, and how an accent is encoded, make no difference" {
  expect look_alike("Zoë", each("zoë", "ZOË", "Zoe\u{308}"))
  expect look_alike("Strauß", "STRAUSS")
}

test "every character looks like its other case, and like its other encodings" {
  for code in 0..0x20000 {
    c = Char.of(u32(code)) else continue
    if unicode.name_key("{c}") != "{c}" or unicode.nfd("{c}") != "{c}" {
      expect look_alike("{c}", unicode.name_key("{c}")) and look_alike("{c}", unicode.nfd("{c}"))
    }
  }
}

test "every letter looks like its capital, in Turkish too" {
  for c in chars_with("Cased") {
    expect look_alike("{c}", unicode.upper("{c}")) and look_alike("{c}", unicode.lower("{c}"))
  }

  expect look_alike("ı", "I") and look_alike("i", "İ")
}

test "every dash and quotation mark that Unicode lists looks like a plain one" {
  for c in chars_with("Dash") { expect look_alike("a{c}b", "a-b") }
  for c in chars_with("Quotation_Mark") {
    expect look_alike("a{c}b", "a'b") or look_alike("a{c}b", "a\"b")
  }
}

test "the kind and the number of spaces make no difference" {
  space = each("  ", "\u{a0}", "\u{2009}", "\u{3000}", "\u{2800}", " \u{200b} ")
  expect look_alike("Ann Lee", each("Ann{space}Lee", "{space}Ann Lee", "Ann Lee{space}"))
}

test "an invisible character makes no difference, wherever it is" {
  invisible = each("\u{200b}", "\u{200d}", "\u{2060}", "\u{feff}", "\u{ad}", "\u{fe0f}", "\u{3164}")
  at = each(0..=6)
  expect look_alike("Zoë Li", "{"Zoe Li"[..at]}{invisible}{"Zoe Li"[at..]}".replace("e", "ë"))
}

test "the form of a letter or a mark makes no difference" {
  expect look_alike("Fifi", each("Fi\u{fb01}", "\u{ff26}\u{ff49}fi", "\u{1d405}ifi"))
  expect look_alike("O'Neil", each("O\u{2018}Neil", "O\u{2019}Neil", "O\u{2bc}Neil"))
  expect look_alike("O'Neil", "O{each("`", "´", "\u{2b9}", "\u{2bb}", "\u{2032}", "\u{a78c}")}Neil")
  expect look_alike("Lee-Ng", each("Lee\u{2011}Ng", "Lee\u{2013}Ng", "Lee\u{2212}Ng"))
}

test "a letter that looks like a single quotation mark is taken for one, but not a double one" {
  for c in "\u{2b9}\u{2bb}\u{2bc}\u{2bd}\u{a78b}\u{a78c}".chars {
    expect look_alike("a{c}b", "a'b")
  }

  for c in "\u{2ba}\u{2ee}".chars { expect not look_alike("a{c}b", "a\"b") }
}

test "Cyrillic and Greek letters are matched with the Latin ones that they look like" {
  expect look_alike("ABCEHIJKMOPSTXY", "АВСЕНІЈКМОРЅТХУ")
  expect look_alike("ABEHIKMNOPTXYZ", "ΑΒΕΗΙΚΜΝΟΡΤΧΥΖ")
  expect look_alike("Zoë", "Zo\u{451}")
}

test "a comma below an s or a t looks like a cedilla, whatever other accent the letter has" {
  letter = each("s", "T", "\u{405}")
  for accent in chars_with("Mn") + chars_with("Mc") {
    expect look_alike("{letter}\u{326}{accent}", "{letter}\u{327}{accent}")
    expect look_alike("{letter}{accent}\u{326}", "{letter}{accent}\u{327}")
  }
}

test "letters that are only near to a keyboard's twins stay apart" {
  names = [
    "st",
    "\u{219}t",
    "s\u{21b}",
    "\u{219}\u{21b}",
    "\u{219}\u{301}t",
    "\u{219}t\u{301}",
    "\u{1e63}t",
    "c\u{326}",
    "c\u{327}",
    "sc\u{326}",
    "sc\u{327}",
    "d",
    "\u{111}",
    "\u{64a}",
    "\u{649}",
    "\u{643}",
    "\u{6af}",
  ]
  expect Set.of(names.map(name => appearance(name))).size == names.size
}

test "names that a reader can tell apart stay apart" {
  names = [
    "Zoe", "Zoë", "Zoé", "Zoė", "Ali", "Alí", "Li An", "Lian", "Li-An", "1 23", "12 3", "Иван",
    "Иванна", "李", "林",
  ]
  expect Set.of(names.map(name => appearance(name))).size == names.size
}

test "a name looks like itself with more spaces or with something invisible added" (name: Text) {
  expect look_alike(name, " {name.replace(" ", "  ")}\u{200b}")
}

test "an invisible character makes no difference between any two accents" {
  accents = chars_with("Mn").first_items(112)
  for first in accents {
    for second in accents {
      expect look_alike("e{first}{second}", "e{first}\u{200b}{second}")
    }
  }
}
