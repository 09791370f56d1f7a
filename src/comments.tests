import random
import ./clashes { Clashes }
import ./saving
import ./taking
import ./tests/support/samples { Name }
import ./treatments
import ./versions { Version }

fn stripped(text: Str, kept: Str) -> Text {
  var allowed: Tally = Map()
  add_all(edit allowed, kept)
  strip(text, edit allowed)
}

test "only the allowed comments stay, each as often as it's allowed" {
  expect stripped("[1, // a\n 2 /* b */]", "") == "[1,\n 2]"
  expect stripped("[/* a */ 1, /* a */ 2]", "/* a */") == "[/* a */ 1, 2]"
  expect stripped(`["//", "\"/*"]`, "") == `["//", "\"/*"]`
}

test "a line comment that stays still ends" {
  expect stripped("[ // a\n /* b */ /* c */ 1]", "// a") == "[ // a\n  1]"
}

fn object(text: Str) -> Block {
  var input = scan.new(text)
  :object(block) = syntax.parse_node(edit input) else panic("each sample is an object")
  block
}

test "a comment can only go with a setting or an entry that's removed" {
  before = object(`{/* a */ "a": [1 /* one */, 2 /* end */], "b" /* b */: 0}`)
  expect are_kept(before, before) and are_kept(before, object(`{/* a */}`))
  expect are_kept(before, object(`{/* a */ "a": [2 /* end */]}`))
  expect not are_kept(
    before,
    object(
      each(
        `{}`,
        `{/* a */ "b": 1}`,
        `{/* a */ "a": [1 /* end */]}`,
        `{/* a */ "a": [2]}`,
        `{/* a */ /* a */}`,
        `{/* a */ /* new */}`,
      )
    ),
  )
}

const punctuation = ascii_set("[]\{},:")

// Puts numbered comments between any two tokens. None of the strings here has punctuation.
fn with_comments(text: Str, edit rng: random.Rng) -> Text {
  var out = ""
  for byte in text.bytes {
    if punctuation.has(byte) { add_gap(edit out, edit rng) }
    out.push_char(Char(byte))
    if punctuation.has(byte) { add_gap(edit out, edit rng) }
  }

  out
}

fn add_gap(edit out: Text, edit rng: random.Rng) {
  for _ in 0..rng.below(3) {
    gaps = [" /* <@> */", " // <@>\n", "\r\n// <@>\r", "\n  "]
    out.add(gaps[rng.below(4)].replace("@", "{out.size}"))
  }
}

// There are few names and values, so that versions often overlap.
fn any_value(edit rng: random.Rng, depth: Int) -> Text {
  match if depth == 0 { 0 } else { rng.below(4) } {
    0 => ["0", "1", `"a"`][rng.below(3)]
    1 => "\{{any_members(edit rng, depth - 1).join(",")}}"
    else => "[{List.filled_by(rng.below(4), _ => any_value(edit rng, depth - 1)).join(",")}]"
  }
}

fn any_members(edit rng: random.Rng, depth: Int) -> List<Text> {
  names = [`"a":`, `"b":`].filter(_ => rng.chance(0.8))
  names.map(name => name + any_value(edit rng, depth))
}

// Most entries of its list /l have an id, which may be repeated.
fn any_file(edit rng: random.Rng) -> Text {
  entries = List.filled_by(rng.below(4), _ => {
    if rng.chance(0.2) { return any_value(edit rng, 1) }
    "\{\"id\":{rng.below(3)},{any_members(edit rng, 2).join(",")}}"
  })

  "\{\"l\":[{entries.join(",")}],{any_members(edit rng, 2).join(",")}}"
}

// The file after the save, and after taking each of its clashes. The texts are base, mine and file.
fn saved_and_taken(rules_text: Str, texts: [Text]) -> List<Version> {
  rules = treatments.parse(rules_text)
  [base, mine, file] = texts.map(text => versions.parse(text, rules)) else panic("it has three")
  var waiting = Clashes {}
  combined = saving.combine(base, mine, file, rules, 1, waiting)
  saved = copy combined.rewritten else file
  waiting.record(1, combined, base, mine, saved, rules)
  var found: List<Version> = [copy saved]
  for clash in waiting.list {
    found.push(taking.apply(clash.offer, saved, rules) else saved)
  }

  found
}

const rule_choices = [
  `{}`,
  `{"sets": ["/l"]}`,
  `{"singles": ["/l"]}`,
  `{"keys": {"/l": "id"}}`,
  `{"keys": {"/l": "id"}, "latest": ["/l"]}`,
  `{"keys": {"/l": "id"}, "groups": {"g": ["/l"]}}`,
]

test "comments never stop a save or a take, or change what it does to the settings" (seed: u64) {
  set_time_limit(120s)
  var rng = random.new(seed)
  for _ in 0..5 {
    var plain = List.filled_by(3, _ => any_file(edit rng))
    if rng.chance(0.3) { plain[2] = plain[0] }
    var commented = plain.map(text => with_comments(text, edit rng))

    // Comments are often the same. Only their numbers have these digits.
    if rng.chance(0.5) {
      for edit text in commented {
        for digit in 3..=9 { text = text.replace("{digit}", "") }
      }
    }

    for rules in rule_choices {
      expect saved_and_taken(rules, commented).map(version => version.settings)
        == saved_and_taken(rules, plain).map(version => version.settings)
    }
  }
}

// Its comments' numbers and its one-letter strings, in the order that they're written.
fn landmarks(text: Str) -> List<Text> {
  text.split_in(ascii_set(" \r\n[]\{},:")).filter_map(word => {
    if word.starts_with("<") or (word.size == 3 and word.starts_with("\"")) {
      copy word
    } else {
      none
    }
  })
}

fn quoted(names: [Name]) -> Text { names.map(name => "\"{name.name}\"").join(",") }

test "when items are removed, the comments that stay keep their places" (
  kept: Map<Name, Bool>,
  seed: u64,
) {
  var rng = random.new(seed)
  (rules, outline) = each(
    (`{}`, `{"l":[@]}`),
    (`{"sets": ["/l"]}`, `{"l":[@]}`),
    (`{"singles": ["/l"]}`, `{"l":[@]}`),
    (`{"keys": {"/l": "id"}}`, `{"l":[{"id":1,"items":[@]}]}`),
  )
  loaded = outline.replace("@", quoted(kept.keys()))
  saved = outline.replace("@", quoted(kept.keys().filter(name => kept[name])))
  file = with_comments(loaded, edit rng)
  left = landmarks(saved_and_taken(rules, [loaded, saved, file])[0].document.text())
  expect left == landmarks(file).filter(mark => left.has(mark))
}
