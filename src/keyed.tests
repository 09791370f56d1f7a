// Reads `a:x=1,y=2` as {"id":"a","x":1,"y":2}, and a word with no colon as a plain string.
fn list_of(words: Str) -> List<Text> {
  words.words().map(word => {
    (id, some(rest)) = word.cut(':') else return json.quote(word)
    members = rest.split(',').filter(member => not member.is_empty())
    "\{\"id\":\"{id}\"{members.map(member => ",\"{member.replace("=", "\":")}").join("")}}"
  })
}

fn expect_merge(base: Str, mine: Str, file: Str, merged: Str, waiting: Str = "") {
  found = merge_list(list_of(base), list_of(mine), list_of(file), "id") else panic("it's repeated")
  headings = found.held.spots.map(spot => spot.identity + (spot.member else ""))
  expect found.entries == list_of(merged) and headings.join(" ") == waiting
  expect not found.held.has_order
}

test "only a string or a number is an identity, however it's spelled" {
  expect identity_of(parse(`{"x": 1, "id": "\u0061"}`), "id") == `[id="a"]`
  expect identity_of(parse(`{"a/b": -1.0}`), "a~1b") == "[a~1b=-1]"
  other = each(`"a"`, "[1]", `{}`, `{"id": null}`, `{"id": true}`, `{"id": [1]}`, `{"id": {}}`)
  expect identity_of(parse(other), "id") is none
}

test "changes to different members all count, and only one that differs waits" {
  expect_merge("a:x=1,y=1,z=1", "a:x=2,y=1", "a:x=1,y=2,z=1", "a:x=2,y=2")
  expect_merge("a:x=1,y=1,z=1", "a:x=2,y=2,z=2", "a:x=3,y=1,z=2", "a:x=3,y=2,z=2", `[id="a"]x`)
  expect_merge("a:x=[1]", "a:", "a:x=[2]", "a:x=[2]", `[id="a"]x`)
}

test "an edit is neither a move nor an addition" {
  expect_merge("a:x=1 b: c:", "a:x=2 b: c:", "c: b: a:x=1", "c: b: a:x=2")
  expect_merge("a:x=1 b:", "a:x=2 b:", "b:", "b:", `[id="a"]`)
}

test "an identity that two windows add has the members of both" {
  expect_merge("", "a:x=1,y=1", "a:x=2,z=1", "a:x=2,y=1,z=1", `[id="a"]x`)
}

test "a removal waits if the file's entry differs, and that keeps its place" {
  expect_merge("a: b:x=1 c: d:", "a: c:", "a: b:x=2 c: d:", "a: b:x=2 c:", `[id="b"]`)
  expect_merge("a:x=1", "b:x=1", "a:x=2", "a:x=2 b:x=1", `[id="a"]`)
}

test "other entries are known by their whole values, and may be repeated" {
  expect_merge("a a a:x=1", "a a a a:x=1", "a:x=2", "a a:x=2")
}

test "a repeated identity in any version leaves the list unmerged" {
  var lists = List.filled(3, list_of("a:x=1"))
  lists[each(0..3)] += list_of(each("a:x=1", "a:x=2"))
  expect merge_list(lists[0], lists[1], lists[2], "id") is none
}

test "an order can wait beside a member" {
  merged = try merge_list(list_of("a: b: c:"), list_of("b: a:x=1 c:"), list_of("a:x=2 c: b:"), "id")
  expect merged.entries == list_of("a:x=2 c: b:")
  expect merged.held.has_order and merged.held.spots.size == 1
}
