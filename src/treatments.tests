import ./tests/support/samples { Sample, Teams, is_under }

fn settings_of(text: Str) -> Settings { document.parse(text).settings() }

test "an array is a list unless it's all numbers or the rules say otherwise" {
  rules = parse(`{"sets": ["/s\\"], "lists": ["/l"], "singles": ["/o"], /* a comment */ }`)
  found = rules.classify(
    settings_of(`{"s\\": [2, 1, 2], "l": [1], "o": [true], "n": [-1, 2], "t": [true]}`)
  )
  expect found.values()
    == [:set(["1", "2"]), :list(["1"]), :single("[true]"), :single("[-1,2]"), :list(["true"])]
}

test "mistakes in the rules are refused" {
  text = each(
    "",
    `{"set": []}`,
    `{"sets": ["a"]}`,
    `{"sets": ["/a~"]}`,
    `{"sets": ["/~~0"]}`,
    `{"sets": ["/a"], "lists": ["/a"]}`,
    `{"groups": {"g": ["/a"], "g": ["/b"]}}`,
    `{"keys": {"a": "id"}}`,
    `{"keys": {"/a": 1}}`,
    `{"keys": {"/a": "id", "/a": "file"}}`,
    `{"keys": {"/a": "id"}, "singles": ["/a"]}`,
    `{"latest": ["a"]}`,
    `{"latest": [""]}`,
    `{"latest": ["/a~"]}`,
    `{"latest": "/a"}`,
  )
  expect parse(text) fails Malformed { .. }
}

test "a keyed list is a list, whatever it holds, and can't be inside an array" {
  rules = parse(`{"keys": {"/l": "~/\"", "/m/0": "id"}, "lists": ["/l"]}`)
  expect rules.keying["/l"] == `~0~1\"`
  expect rules.classify(settings_of(`{"m": {"0": [1]}}`))["/m/0"] == :list(["1"])
  expect rules.check_fit(document.parse(`{"m": [[]]}`)) fails Malformed { .. }
}

test "a number in a pointer may be a name, but not a position" {
  rules = parse(`{"sets": ["/~0~1/0/words"]}`)
  rules.check_fit(document.parse(each(`{"~/": {"0": {"words": ["a"]}}}`, `{"~/": []}`)))
  expect rules.check_fit(document.parse(`{"~/": [{}]}`)) fails Malformed { .. }
}

test "a name under latest covers what's below it, and can't be inside an array" {
  rules = parse(`{"latest": ["/a/0", "/q\""], "sets": ["/q\""]}`)
  expect ["/a/0", "/a/0/b/c", `/q\"`].all(path => rules.is_latest(path))
  expect not ["/a", "/a/00", "/q"].any(path => rules.is_latest(path))
  rules.check_fit(document.parse(`{"a": {"0": 1}}`))
  expect rules.check_fit(document.parse(`{"a": [1]}`)) fails Malformed { .. }
}

test "a group covers what's below its members, and groups that overlap become one" {
  rules = parse(`{"groups": {"g": ["/a/x", "/b"], "h": ["/a"], "i": ["/c"]}}`)
  settings = settings_of(`{"a": {"x": 1, "y": 1}, "ab": 1, "b": 1, "c": 1}`)
  Groups { grouping, by_number } = rules.groups_for(settings, settings, settings)
  expect by_number[grouping["/a/y"]] == Group { name: "g + h", roots: ["/b", "/a"] }
  expect grouping["/b"] == grouping["/a/y"] and grouping["/c"] != grouping["/b"]
  expect not grouping.has("/ab")
}

test "a section that became a value is a group" {
  before = settings_of(`{"a": {"x": 1}, "b": {"x": 1}}`)
  groups = defaults().groups_for(before, settings_of(`{"a": null}`), before)
  expect groups.grouping.keys() == ["/a", "/a/x"]
}

// The roots of every part that overlaps these roots, directly or through other parts.
fn reach(take roots: List<Text>, parts: [List<Text>]) -> List<Text> {
  for _ in parts {
    for part in parts {
      if part.any(root => is_under(root, roots)) or roots.any(root => is_under(root, part)) {
        for root in part { roots.push_unique(root) }
      }
    }
  }

  roots
}

test "two settings share a group only if a chain of overlapping groups links them" (
  teams: Teams,
  files: [Sample; 3],
) {
  all = files.map(file => settings_of(file.text()))
  all_paths = Set.of(all.flat_map(settings => settings.keys()))
  var parts = teams.map(team => team.map(name => copy name.path))
  for path in all_paths {
    values = all.filter_map(settings => settings.get(path))
    if 0 < values.count(value => value is :section) < values.size { parts.push([path]) }
  }

  grouping = parse(samples.rules_with(teams)).groups_for(all[0], all[1], all[2]).grouping
  for path in all_paths {
    linked = reach(parts.filter(part => is_under(path, part)).flat_map(part => part), parts)
    for other in all_paths {
      expect (grouping.has(path) and grouping.get(other) == grouping.get(path))
        == is_under(other, linked)
    }
  }
}
