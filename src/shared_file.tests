// Sets the rules, read as plain JSON Pointers, beside what a save does to the file.
import json
import ./syntax { Node }
import ./tests/support/fake_disk { open_window }
import ./tests/support/samples { Sample }
import ./windows

with fake_disk

table RuleName | pointer: Str {
  a            | "/a"
  b            | "/b"
  a_a          | "/a/a"
  a_0          | "/a/0"
  b_1          | "/b/1"
  c_a          | "/c/a"
  c_a_0        | "/c/a/0"
}

type RuleNames = List<RuleName> where it.size <= 3

data Found { value: Text? = none, is_in_array: Bool = false }

fn look_up(node: Node, steps: [Text]) -> Found {
  [step, ..] = steps else return Found { value: node.normal() }
  match node {
    :object(block) if block.by_name.get(step) is some(at) =>
      look_up(block.items[at].node, steps[1..])
    :array(block) if not block.items.is_empty() => Found { is_in_array: true }
    else => Found {}
  }
}

fn found_at(text: Str, pointer: Str) -> Found {
  steps = pointer[1..].split('/').map(step => copy step)
  look_up(document.parse(text).node_at("/{steps[0]}") else return Found {}, steps[1..])
}

fn found_in(text: Str, names: [RuleName]) -> List<Found> {
  names.map(name => found_at(text, name.pointer))
}

fn as_json(names: [RuleName]) -> Text { json.encode(names.map(name => copy name.pointer)) }

test "whatever a group or a single names comes whole from one side, or the rules are refused" (
  group: RuleNames,
  singles: RuleNames,
  base: Sample,
  mine: Sample,
  file: Sample,
) {
  place = places.locate("s")
  io.save("s", base.text())
  window = open_window(1)
  io.save(place.copy_file(window), mine.text() + "\n")
  io.save("s", file.text())
  io.save("s.rules", "\{\"singles\": {as_json(singles)}, \"groups\": \{\"g\": {as_json(group)}}}")

  if [mine, file].any(side => found_in(side.text(), group + singles).any(one => one.is_in_array)) {
    expect windows.save(place, window) fails Unreadable { path: "/here/s.rules", .. }
    expect io.read_text("s") == file.text()
    return
  }

  windows.save(place, window)
  merged = io.read_text("s")
  expect [mine, file].any(side => found_in(side.text(), group) == found_in(merged, group))
  for single in singles {
    expect [mine, file].any(side => found_in(side.text(), [single]) == found_in(merged, [single]))
  }
}

test "in any part of the rules, a name is refused exactly if it reaches inside an array" (
  start: RuleName,
  file: Sample,
) {
  name = start.pointer + each("", "/*", "/-", "/", "/line/0")
  part = each(
    `"singles":[@]`,
    `"sets":[@]`,
    `"lists":[@]`,
    `"keys":{@:"id"}`,
    `"groups":{"g":[@]}`,
    `"latest":[@]`,
  )
  io.save("s", file.text())
  io.save("s.rules", "\{{part.replace("@", json.quote(name))}}")
  if found_at(file.text(), name).is_in_array {
    expect load(places.locate("s")) fails Unreadable { path: "/here/s.rules", .. }
  } else {
    _ = load(places.locate("s"))
  }
}
