fn parse(text: Str) -> Node {
  var input = scan.new(text)
  node = parse_node(edit input)
  if not input.is_at_end() { fail input.error("expected the end") }
  node
}

const sample =
  "\{ // top\r\n \"a/b\" /* c */ : [1.0 , \"x\\\"//\", ], // r\n \"é\": \{\"n\":null} /* z */ }"

expect parse(sample).text() == sample
expect parse(sample).normal() == `{"a/b":[1,"x\"//"],"é":{"n":null}}`

test "what isn't JSON is refused" {
  text = each(
    "",
    "[1 2]",
    "[,]",
    "[01]",
    `["a]`,
    `["a\`,
    `{"a" 1}`,
    `{a: 1}`,
    `{"a":1,"\u0061":2}`,
    "[/* ]",
  )
  expect parse(text) fails scan.ParseError { .. }
}

expect parse("[".repeat(2000)) fails TooDeep {}

test "any JSON reads as the library reads it" (value: json.Sample) {
  text = json.pretty(value.tree().json())
  expect parse(text).text() == text and parse(text).normal() == json.normalize(text)
}

test "damaged text is refused, or else kept byte for byte" {
  for at in 0..sample.size {
    for byte in " \n/*\"\\,:]}1".bytes {
      var damaged = copy sample.bytes
      damaged[at] = byte
      text = damaged.utf8() else continue
      node = parse(text) catch _ { continue }
      expect node.text() == text
      expect node.normal() == json.normalize(json.make_strict(text.replace("\r", "\n"), :null))
    }
  }
}
