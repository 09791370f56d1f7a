fn stripped(text: Str, kept: Str) -> Text {
  var allowed: Tally = Map()
  add_all(edit allowed, kept)
  strip(text, edit allowed)
}

test "only the allowed comments stay, each as often as it's allowed" {
  expect stripped("[1, // a\n 2 /* b */]", "") == "[1,\n 2]"
  expect stripped("[/* a */ 1, /* a */ 2]", "/* a */") == "[/* a */ 1, 2]"
  expect stripped(`["//", "\"/*"]`, "") == `["//", "\"/*"]`
}

test "a line comment that stays still ends" {
  expect stripped("[ // a\n /* b */ /* c */ 1]", "// a") == "[ // a\n  1]"
}

fn object(text: Str) -> Block {
  var input = scan.new(text)
  :object(block) = syntax.parse_node(edit input) else panic("each sample is an object")
  block
}

test "a comment can only go with a setting or an entry that's removed" {
  before = object(`{/* a */ "a": [1 /* one */, 2 /* end */], "b" /* b */: 0}`)
  expect are_kept(before, before) and are_kept(before, object(`{/* a */}`))
  expect are_kept(before, object(`{/* a */ "a": [2 /* end */]}`))
  expect not are_kept(
    before,
    object(
      each(
        `{}`,
        `{/* a */ "b": 1}`,
        `{/* a */ "a": [1 /* end */]}`,
        `{/* a */ "a": [2]}`,
        `{/* a */ /* a */}`,
        `{/* a */ /* new */}`,
      )
    ),
  )
}
