import ./document { Document }
import ./tests/support/commented_samples { Comment, Style, Writer }
import ./tests/support/samples { Sample }

// The file's new text, or none if it's left alone.
fn saved(base: Str, mine: Str, file: Str) -> Text? {
  rules = treatments.parse(samples.rules_text)
  combine(
    versions.parse(base, rules),
    versions.parse(mine, rules),
    versions.parse(file, rules),
    rules,
    1,
    Clashes {},
  ).rewritten?.document.text()
}

test "a new layout, spelling or order of a set isn't a change" {
  expect saved(`{"a": 1, "b": ["x", "y"]}`, `{"b":["y","\u0078"],"a":1.0}`, `{"a": 2}`) is none
}

test "only what changed is rewritten" {
  expect saved(`{"a": 1, "e": 1}`, `{"a":2.50,"e":1}`, `{"e" : 2, /* why */ "a": 1,}`)
    == `{"e" : 2, /* why */ "a": 2.50,}`
}

test "an array that's a single value keeps its comments" {
  file = "\{\"e\": [\n 1, // x\n 2 // y\n]}"
  expect saved(file, `{"e":[3,1]}`, file) == "\{\"e\": [\n 3, // x\n 1 // y\n]}"
  expect saved(file, `{"e":[0,1,2]}`, file) == "\{\"e\": [\n 0,\n 1, // x\n 2 // y\n]}"
}

test "a new entry doesn't repeat a comment, or bring back one that was deleted" {
  base = `{"l": [/* mine */ "a"]}`
  mine = `{"l": [/* mine */ "x", "a"]}`
  expect saved(base, mine, base) == `{"l": [ "x",/* mine */ "a"]}`
  expect saved(base, mine, `{"l": ["a"]}`) == `{"l": ["x", "a"]}`
}

test "an entry that's edited keeps the file's comments, and gains no others" {
  file = `{"l": [{"key": 1 /* why */}]}`
  expect saved(file, `{"l": [{"key": 2 /* why */ /* new */}]}`, file)
    == `{"l": [{"key": 2 /* why */}]}`
}

test "the end of a comment isn't copied as if it were indentation" {
  expect saved(`{"a": 1}`, `{"a": 1, "e": 2}`, "\{// page\u{c}\r\"a\": 1}")
    == "\{// page\u{c}\r\"a\": 1,\r\"e\": 2}"
}

test "a new setting is spaced as the removed ones were, and goes below their comments" {
  (file, mine, merged) = each(
    (`{"a": 1}`, `{"e": 2}`, `{ "e": 2}`),
    (`{"a": 1, "e": 1}`, `{"e": 1, "f": 2}`, `{"e": 1,"f": 2}`),
    ("\{\n\t// one\n\t\"a\": 1\n}", `{"e": 2}`, "\{\n\t// one\n\t\"e\": 2\n}"),
    (`{/* x */ "a": 1, /* y */ "e": 1}`, `{}`, "\{/* x */\n /* y */\n}"),
  )
  expect saved(file, mine, file) == merged
}

test "a set keeps the file's order, with new members last" {
  expect saved(`{"b": ["y", "z"]}`, `{"b": ["a", "z"]}`, `{"b": ["z", "y", "m"]}`)
    == `{"b": ["z", "m", "a"]}`
}

test "a removed section stays just for what another window put in it" {
  expect saved(`{"a": {"x": 1}}`, `{}`, `{"a": {"x": 1, "y": 1}}`) == `{"a": {"y": 1}}`
  expect saved(`{"a": {"x": 1}}`, `{}`, `{"a": {"x": 1}}`) == `{}`
  expect saved(`{"a": {}}`, `{}`, `{"a": {"y": 1}}`) is none
  expect saved(`{"a": {"x": 1}}`, `{"a": {"x": 1, "y": 1}}`, `{}`)
    == "\{\n  \"a\": \{\n    \"y\": 1\n  }\n}"
}

test "a change inside a section doesn't overwrite the value that replaced it" {
  expect saved(`{"a": {"x": 1}}`, `{"a": {"x": 1, "y": 1}}`, `{"a": false}`) is none
}

test "any three versions merge, with the group whole" (base: Sample, mine: Sample, file: Sample) {
  merged = saved(base.text(), mine.text(), file.text()) else return
  pairs = [merged, mine.text(), file.text()].map(text => document.parse(text)
    .settings_within(["/c/a", "/d"]))
  expect pairs[1..].has(pairs[0])
}

test "a window that's alone saves just what it has" (base: Sample, mine: Sample) {
  rules = treatments.parse(samples.rules_text)
  merged = saved(base.text(), mine.text(), base.text()) else base.text()
  expect versions.parse(merged, rules).settings == versions.parse(mine.text(), rules).settings
}

// Whether the comment's setting or entry is still there. It's none if that's left open.
fn is_lasting(comment: Comment, before: Document, after: Document) -> Bool? {
  if comment.path.is_empty() { return true }
  now = after.node_at(comment.path) else return false
  if not comment.is_inside { return true }
  if (before.node_at(comment.path), now) is not (some(:object(_)), :object(_))
      | (some(:array(_)), :array(_)) {
    return false
  }

  entry = comment.entry else return true
  (had, has) = (before.entries_at(comment.path), after.entries_at(comment.path))
  if has.count(one => one == entry) >= had.count(one => one == entry) { return true }

  // Another of the same entry may be the one that left, or a new one may have taken its place.
  if has.has(entry) or has.size == had.size { none } else { false }
}

test "a merge keeps the file's comments, except with what it removes, and adds none" (
  base: Sample?,
  mine: Sample,
  file: Sample,
  styles: List<Style>,
  has_same_comments: Bool,
) {
  var owner = Writer { author: "file", styles }
  var window = Writer { author: if has_same_comments { "file" } else { "window" }, styles }
  before = owner.file(file.members)
  after = saved(base?.text() else before, window.file(mine.members), before) else return
  expect after.count("<") == owner.comments.count(comment => after.contains(comment.text))

  (written, rewritten) = (document.parse(before), document.parse(after))
  for comment in owner.comments {
    stays = is_lasting(comment, written, rewritten) else continue
    if stays { expect after.count(comment.text) == 1 }

    // A window that has the same comment may have kept it on an entry that it edited.
    if not stays and not (has_same_comments and comment.entry is not none) {
      expect not after.contains(comment.text)
    }
  }
}

test "whatever a line comment ends with, a merge adds settings and entries beside it" {
  comment = "// note{Char(u8(each(0..128)))}".replace("\n", "").replace("\r", "")
  gap = comment + each("\n", "\r\n", "\r", " \r\t")
  file = `{@"a": {@"x": 1}, @"e": [@"x"], @"l": [@]}`.replace("@", gap)
  mine = `{"a": {"x": 1, "y": 2}, "e": ["w", "x", "y"], "l": ["z"], "new": {"n": 0}}`
  merged = saved(file, mine, file) else panic("the window changed something")
  expect document.parse(merged).settings() == document.parse(mine).settings()
  expect merged.count(comment) == 6
}
