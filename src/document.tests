fn edited(text: Str, change: fn(edit Document) fails Malformed) -> Text {
  var document = parse(text)
  change(edit document)
  document.text()
}

fn with_entries(text: Str, entries: [Text], donor: Str) -> Text {
  edited(text, document => document.put_entries("/l", entries, parse(donor)))
}

test "nested objects are read as sections of settings" {
  expected: Settings =
    Map.of_pairs([("/a", :section), ("/a/b~1c", :single("1")), ("/l", :list(["2", `{"x":3}`]))])
  expect parse(`{"a": {"b/c": 1.0}, "l": [2, { "x": 3 }]}`).settings() == expected
}

test "only one whole object is a document" {
  expect parse(each("", "[]", "\{", `{} {}`)) fails Malformed { .. }
  expect parse([0xff]) fails Malformed { reason: "it isn't UTF-8" }
  expect parse("\u{feff}// mine\n\{}\n").text() == "\u{feff}// mine\n\{}\n"
}

test "a new setting follows the file's layout" {
  expect edited("\{\r\n\t\"a\": 1 // one\r\n}", document => document.put("/b/c", :scalar("2.0")))
    == "\{\r\n\t\"a\": 1, // one\r\n\t\"b\": \{\r\n\t\t\"c\": 2.0\r\n\t}\r\n}"
  expect edited(`{"a": 1}`, document => document.put("/b", :scalar("2"))) == `{"a": 1, "b": 2}`
}

test "the comments above a removed setting stay" {
  expect edited("\{\n  \"a\": 1,\n  // later\n  \"b\": 2}", document => document.remove(["/b"]))
    == "\{\n  \"a\": 1\n  // later\n}"
}

test "entries keep their spelling and their comments" {
  expect with_entries(`{"l": [1.0, 2]}`, ["3", "1"], `{"l":[3e0]}`) == `{"l": [3e0, 1.0]}`
  expect with_entries("\{\"l\": [\n 1, // one\n 2\n]}", ["2", "3", "1"], `{"l":[3]}`)
    == "\{\"l\": [\n 2,\n 3,\n 1 // one\n]}"
  expect with_entries("\{\"l\": [\n 1\n]}", [], `{}`) == `{"l": []}`
}

// Gives the keyed list in `text` the entries that the donor has.
fn with_keyed(text: Str, donor: Str) -> Text {
  source = parse("\{\"l\": {donor}}")
  whole = edited("\{\"l\": {text}}", document => {
    document.put_keyed("/l", source.entries_at("/l"), "id", source)
  })

  whole[6..whole.size - 1]
}

test "an edited entry of a keyed list keeps its comments and layout, and gains no comments" {
  list = "[\n  // work\n  \{ \"x\" : 1, /* keep */ \"id\": 1.0 }, // notes\n\n  \{\"id\": 2}\n]"
  expect with_keyed(list, `[{"id":1,/* new */"x":2.50},{"id":2}]`) == list.replace("1,", "2.50,")
  expect with_keyed(`[{"id": 1, /* a */ "x": 1}, 5]`, `[6, {"id": 1, "x": 2}]`)
    == `[6, {"id": 1, /* a */ "x": 2}]`
}

test "members are added and removed, and keep the comments inside them" {
  expect with_keyed(`[{"x": 1, "id": 1}]`, `[{"id": 1, "z": {"b": 1, /* new */ "a": []}, "y": 2}]`)
    == `[{"id": 1, "z": {"b": 1, "a": []}, "y": 2}]`
  list = `[{"id": 1, "at": {/* top */ "y": 5}, "marks": [/* first */ "a"]}]`
  expect with_keyed(list, `[{"id": 1, "at": {"y": 6}, "marks": ["a", "b"]}]`)
    == list.replace("5", "6").replace(`"a"`, `"a", "b"`)
}

test "of a repeated identity, only the entries that change are edited" {
  list = `[{"id": 1, /* a */ "x": 1}, {"id": 1, /* b */ "x": 2}, {"id": 1, /* c */ "x": 2}]`
  expect with_keyed(list, `[{"id": 1, "x": 1}, {"id": 1, "x": 3}, {"id": 1, "x": 2}]`)
    == list.replace(`b */ "x": 2`, `b */ "x": 3`)
}
