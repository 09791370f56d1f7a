// Reads "x=1 y=2" as two single values.
fn singles(text: Str) -> Settings {
  var settings = Map<SettingPath, Value>()
  for word in text.words() { settings[word[..1]] = :single(word[2..]) }
  settings
}

test "changes to different settings are all kept" {
  merged = merge(singles("a=1 b=1 c=1"), singles("a=2 b=1 d=1"), singles("a=1 b=2 c=1"), Map())
  expect merged == Merged { settings: singles("a=2 b=2 d=1"), held: Map() }
}

test "the file keeps its value in a clash, and the same change twice isn't one" {
  merged = merge(singles("a=1 b=1 c=1"), singles("a=2 b=2"), singles("a=3 b=2 c=2"), Map())
  expect merged.settings == singles("a=3 b=2 c=2")
  expect merged.held.keys().sorted() == ["a", "c"]
}

test "a move in one window and a resize in another aren't mixed" {
  grouping: Grouping = Map.of_pairs([("x", 0), ("w", 0)])
  merged = merge(singles("x=1 w=1"), singles("x=2 w=1"), singles("x=1 w=2"), grouping)
  expect merged.settings == singles("x=1 w=2") and merged.held.get("x") == :value
}

test "a missing list counts as empty" {
  expect merge_value(:list(["a"]), :list(["a", "b"]), none) == Outcome { value: :list(["b"]) }
  expect merge_value(:list(["a", "b"]), :list(["a"]), none) == Outcome { value: none }
  expect merge_value(none, :set(["b"]), :set(["a"])) == Outcome { value: :set(["a", "b"]) }
}

test "a clash over repeats is told from any other" {
  (base, file) = (Value.list(["a", "-", "-"]), Value.list(["a", "-"]))
  mine = each(Value.list(["-", "-"]), :single("false"))
  expect merge_value(base, mine, file) == Outcome { value: file, held: :repeats }
}

test "a list clashes with what isn't one" {
  expect merge_value(:list(["a"]), :list(["a", "b"]), :single("false"))
    == Outcome { value: :single("false"), held: :value }
}
