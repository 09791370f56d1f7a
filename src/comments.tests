fn stripped(text: Str, kept: Str) -> Text {
  var allowed: Tally = Map()
  add_all(edit allowed, kept)
  strip(text, edit allowed)
}

test "only the allowed comments stay, each as often as it's allowed" {
  expect stripped("[1, // a\n 2 /* b */]", "") == "[1,\n 2]"
  expect stripped("[/* a */ 1, /* a */ 2]", "/* a */") == "[/* a */ 1, 2]"
  expect stripped(`["//", "\"/*"]`, "") == `["//", "\"/*"]`
}

test "a line comment that stays still ends" {
  expect stripped("[ // a\n /* b */ /* c */ 1]", "// a") == "[ // a\n  1]"
}
