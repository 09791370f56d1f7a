fn edited(text: Str, change: fn(edit Document) fails Malformed) -> Text {
  var document = parse(text)
  change(edit document)
  document.text()
}

fn with_entries(text: Str, entries: [Text], donor: Str) -> Text {
  edited(text, document => document.put_entries("/l", entries, parse(donor)))
}

test "nested objects are read as sections of settings" {
  expected: Settings =
    Map.of_pairs([("/a", :section), ("/a/b~1c", :single("1")), ("/l", :list(["2", `{"x":3}`]))])
  expect parse(`{"a": {"b/c": 1.0}, "l": [2, { "x": 3 }]}`).settings() == expected
}

test "only one whole object is a document" {
  expect parse(each("", "[]", "\{", `{} {}`)) fails Malformed { .. }
  expect parse([0xff]) fails Malformed { reason: "it isn't UTF-8" }
  expect parse("\u{feff}// mine\n\{}\n").text() == "\u{feff}// mine\n\{}\n"
}

test "a new setting follows the file's layout" {
  expect edited("\{\r\n\t\"a\": 1 // one\r\n}", document => document.put("/b/c", :scalar("2.0")))
    == "\{\r\n\t\"a\": 1, // one\r\n\t\"b\": \{\r\n\t\t\"c\": 2.0\r\n\t}\r\n}"
  expect edited(`{"a": 1}`, document => document.put("/b", :scalar("2"))) == `{"a": 1, "b": 2}`
}

test "the comments above a removed setting stay" {
  expect edited("\{\n  \"a\": 1,\n  // later\n  \"b\": 2}", document => document.remove("/b"))
    == "\{\n  \"a\": 1\n  // later\n}"
}

test "entries keep their spelling and their comments" {
  expect with_entries(`{"l": [1.0, 2]}`, ["3", "1"], `{"l":[3e0]}`) == `{"l": [3e0, 1.0]}`
  expect with_entries("\{\"l\": [\n 1, // one\n 2\n]}", ["2", "3", "1"], `{"l":[3]}`)
    == "\{\"l\": [\n 2,\n 3,\n 1 // one\n]}"
  expect with_entries("\{\"l\": [\n 1\n]}", [], `{}`) == `{"l": []}`
}
