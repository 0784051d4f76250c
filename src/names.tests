test "a name with nothing to see is blank" {
  expect is_blank(each("", " ", "\u{a0}", "\u{200b}", "\u{3164} \u{2800}"))
  expect not is_blank(each("A", " \u{200b}李"))
}
