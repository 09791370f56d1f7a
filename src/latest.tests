// Saves under "latest", on a fake disk.
import io
import json
import random
import ./list_notes { WouldBringBack }
import ./places { Unreadable }
import ./settling
import ./tests/support/fake_disk { clashes_in_ledger, expect_file, place, save, start }
import ./tests/support/repeats_model { changes_a_repeat, clashes_whole }
import ./tests/support/samples { Sample, Teams, is_under }
import ./tests/support/shorthand { letters, tabs }

with fake_disk

test "a covered setting is won, and another clashes in the same save" {
  start(
    `{"latest":["/lastDir"]}`,
    `{"lastDir":"/a","lastDirs":1,"theme":"plain"}`,
    `{"lastDir":"/b","lastDirs":2,"theme":"dark"}`,
  )
  save(`{"lastDir":"/c","lastDirs":3,"theme":"plain"}`)
  expect io.read_text("s") == `{"lastDir":"/c","lastDirs":2,"theme":"dark"}`
  expect settling.report(place()) == ["/lastDirs", "  in the file: 2", "  [1] from window 1: 3"]
}

test "a removal wins and loses as any other change does" {
  start(
    `{"latest":["/find"]}`,
    `{"find":{"text":"a","wrap":1,"folder":"/a"}}`,
    `{"find":{"text":"b","wrap":2}}`,
  )
  save(`{"find":{"wrap":1,"folder":"/c"}}`)
  expect_file(`{"find":{"wrap":2,"folder":"/c"}}`)
  save(`{}`, 2)
  expect_file(`{}`)
  save(`{"find":{"wrap":3,"folder":"/c"}}`)
  expect_file(`{"find":{"wrap":3}}`)
}

test "a name inside an array is refused" {
  start(`{}`, `{"position":[0,0],"font":11}`, `{"position":[0,0],"font":11}`)
  io.save("s.rules", `{"latest":["/position/0"]}`)
  expect save(`{"position":[0,0],"font":14}`) fails Unreadable {
    reason: "/position/0 is inside an array, so name all of /position",
    ..,
  }
}

const geometry = `
  {"window": {
    "position": [1920, 0], // in pixels
    "size": [1200, 900],
    "zoom": 2
  }}
  `

test "a covered group is replaced whole, with the file's comments and layout" {
  start(
    `{"groups":{"geometry":["/window/position","/window/size"]},"latest":["/window"]}`,
    `{"window":{"position":[0,0],"size":[800,600],"zoom":1}}`,
    geometry,
  )
  save(`{"window":{"position":[3840,0],"size":[800,600],"zoom":1}}`)
  won = geometry.replace("1920", "3840").replace("1200, 900", "800, 600")
  expect io.read_text("s") == won
  save(`{"window":{"position":[0,0],"size":[800,600],"zoom":3}}`, 2)
  expect io.read_text("s") == won.replace("2", "3") and settling.count(place()) == 0
}

test "a group that's only partly covered clashes whole, even if the rest isn't set" {
  (rules, heading) = each(
    (`{"groups":{"g":["/a/x","/b"]},"latest":["/a"]}`, "g"),
    (`{"groups":{"g":["/a/x","/a/y"],"h":["/a/y","/b"]},"latest":["/a"]}`, "g + h"),
    (`{"singles":["/a"],"latest":["/a/x"]}`, "/a"),
  )
  start(rules, `{"a":{"x":0}}`, `{"a":{"x":1}}`)
  save(`{"a":{"x":2}}`)
  expect_file(`{"a":{"x":1}}`, heading)
}

test "an object and a value replace each other only if all of the object is covered" {
  (current, saved) = each((`{"a":false}`, `{"a":{"x":1,"y":0}}`), (`{"a":{"x":1}}`, `{"a":false}`))
  name = each("/a", "/a/x")
  start(`{"latest":["@"]}`.replace("@", name), `{"a":{"x":0,"y":0}}`, current)
  save(saved)
  if name == "/a" { expect_file(saved) } else { expect_file(current, "/a") }
}

const panel_rules = `{"groups":{"g":["/w","/l"]},"latest":["/w","/l"]}`

test "a group waits while it would bring back an entry, and then wins with its additions" {
  start(panel_rules, `{"w":0,"l":["a","b"]}`, `{"w":9,"l":["b","z"]}`)
  save(`{"w":1,"l":["a","b","c"]}`)
  expect_file(`{"w":9,"l":["b","z"]}`, "g")
  expect settling.accept(place(), 1, restore: false) fails WouldBringBack(_)
  save(`{"w":1,"l":["b","c","d"]}`)
  expect_file(`{"w":1,"l":["b","c","d"]}`)

  // Once an addition is in the file, the window only remembers it.
  io.save("s", `{"w":1,"l":["b","d"]}`)
  save(`{"w":2,"l":["b","c","d"]}`)
  expect_file(`{"w":1,"l":["b","d"]}`, "g")
}

test "a list or a set only replaces another value if the window added all of it" {
  rules = each(`{"latest":["/l"]}`, `{"latest":["/l"],"sets":["/l"]}`)
  start(rules, `{"l":["a"]}`, `{"l":false}`)
  save(`{"l":["a","b"]}`)
  expect_file(`{"l":false}`, "/l")
  save(`{"l":["b"]}`)
  expect_file(`{"l":["b"]}`)
}

test "an array that's a single value has no entries to bring back" {
  start(`{"latest":["/l"],"singles":["/l"]}`, `{"l":["a"]}`, `{"l":[]}`)
  save(`{"l":["a","b"]}`)
  expect_file(`{"l":["a","b"]}`)
}

test "an addition that was won doesn't count for an older clash that overlaps it" {
  start(`{"groups":{"g":["/w","/l"]}}`, `{"w":0,"l":[]}`, `{"w":9,"l":false}`)
  save(`{"w":1,"l":["c"]}`)
  io.save("s.rules", `{"latest":["/l"]}`)
  save(`{"w":1,"l":["c","d"]}`)
  expect_file(`{"w":9,"l":["c","d"]}`, "g")
  io.save("s", `{"w":9,"l":["d"]}`)
  expect settling.accept(place(), 2, restore: false) fails WouldBringBack(_)
}

test "adding the rule settles nothing, and a win leaves other windows' clashes" {
  start(`{}`, `{"lastDir":"/a","font":11}`, `{"lastDir":"/b","font":11}`)
  for number in 1..=2 { save(`{"lastDir":"/c","font":11}`, number) }
  io.save("s.rules", `{"latest":["/lastDir"]}`)
  save(`{"lastDir":"/c","font":14}`)
  expect_file(`{"lastDir":"/b","font":14}`, "/lastDir")
  expect settling.report(place())[2..] == [`  [1] from window 2 and window 1: "/c"`]
  save(`{"lastDir":"/d","font":14}`)
  expect_file(`{"lastDir":"/d","font":14}`, "/lastDir")
  expect settling.report(place())[2..] == [`  [1] from window 2: "/c"`]
}

const by_id = `{"keys":{"/l":"id"},"latest":["/l"]}`

test "a keyed list's members and removals win, but an edit brings no entry back" {
  (loaded, current, saved, merged, waiting) = each(
    ("a1 b1", "c1 a5p b4", "a9 b1 d1", "c1 a9p b4 d1", ""),
    ("", "a5p", "a9", "a9p", ""),
    ("a1 b1", "a5p b4 c1", "b1", "b4 c1", ""),
    ("a1 b1", "b4", "a9 b9", "b9", `/l[id="a"]`),
  )
  start(by_id, tabs(loaded), tabs(current))
  save(tabs(saved))
  expect_file(tabs(merged), waiting)
}

test "a member is won where it's written, and may be removed or put back" {
  start(by_id, `{"l":[{"id":1,"x":0,"y":0,"z":0}]}`, `{"l": [{"x": 5, /* why */ "id": 1, "y": 5}]}`)
  save(`{"l":[{"id":1,"x":9,"z":9}]}`)
  expect io.read_text("s") == `{"l": [{"x": 9, /* why */ "id": 1, "z": 9}]}`
}

test "a keyed list that the window removed goes with its last entry" {
  start(by_id, tabs("a1"), tabs("a5"))
  save(`{"p":1,"q":1}`)
  expect_file(`{"p":1,"q":1}`)
}

test "a member that's waiting is only won by another edit to it" {
  start(`{"keys":{"/l":"id"}}`, tabs("a1 b1 c1"), tabs("a5 b5 c5"))
  save(tabs("a9 b9"))
  io.save("s.rules", by_id)
  save(tabs("a9p b8"))
  expect_file(tabs("a5p b8 c5"), `/l[id="c"] /l[id="a"]/line`)
}

test "a keyed list in a covered group comes whole, unless an identity would return" {
  current = tabs(each("a5p b5 c1", "b5"))
  start(`{"groups":{"g":["/l"]},` + by_id[1..], tabs("a1 b1"), current)
  save(tabs("a9 b1"))
  if current == tabs("b5") { expect_file(current, "g") } else { expect_file(tabs("a9 b1")) }
}

test "a list that repeats an identity is won whole, unless that undoes what it left alone" {
  (loaded, current, saved, wins) = each(
    ("a1 b1", "a5 b1", "a9 b1 a2", true),
    ("a1 a2 b1", "a1 a5 b5", "a1", true),
    ("a1 b1", "a5p b1", "a9 b1 a2", false),
    ("a1p b1", "a5 b1", "a9p b1 a2", false),
    ("a1 b1", "a1 b5", "a9 b1 a2", false),
    ("a1 b1", "a1 b1 a2", "a9 b1", false),
    ("a1 b1", "a1", "a9 b9 a2", false),
  )
  start(by_id, tabs(loaded), tabs(current))
  save(tabs(saved))
  if wins { expect_file(tabs(saved)) } else { expect_file(tabs(current), "/l") }
}

test "another kind of value wins over a keyed list" {
  start(by_id, tabs("a1"), tabs("a5 b1"))
  save(`{"l":false}`)
  expect_file(`{"l":false}`)
}

test "the saving window's order is used, beside its members" {
  start(
    `{"keys":{"/recent":"file"},"latest":["/recent","/tabs"]}`,
    `{"recent":[{"file":"a","line":1,"pin":false},{"file":"b","line":1}],"tabs":["a","b","c"]}`,
    `{"recent":[{"file":"c","line":1},{"file":"a","line":5,"pin":true},{"file":"b","line":4}],`
      + `"tabs":["b","a","c","d"]}`,
  )
  save(
    `{"recent":[{"file":"a","line":9,"pin":false},{"file":"b","line":1},{"file":"d","line":1}],`
      + `"tabs":["a","c","b"]}`
  )
  expect_file(
    `{"recent":[{"file":"c","line":1},{"file":"a","line":9,"pin":true},{"file":"b","line":4},`
      + `{"file":"d","line":1}],"tabs":["a","c","b","d"]}`
  )
}

test "an order is won while an edit to a removed entry waits" {
  start(by_id, tabs("a1 b1 c1 d1"), tabs("b5 a1 c1"))
  save(tabs("d9 a1 c1 b1"))
  expect_file(tabs("a1 c1 b5"), `/l[id="d"]`)
}

// With all six letters, a list's repeats are only moved.
type Length = Int where 5 <= it <= 6

test "winning an order gives the same file as taking it" (seed: u64, size: Length) {
  var rng = random.new(seed)
  [loaded, current, saved] = List.filled_by(3, _ => {
    letters(rng.sample(["a", "a", "b", "c", "d", "e"], size).join(""))
  }) else panic("there are three")

  start(`{"latest":["/l"]}`, loaded, current)
  save(saved)
  if clashes_whole(loaded, saved, current) { return expect_file(current, "/l") }
  won = io.read_text("s")
  expect settling.count(place()) == 0

  io.save("s.rules", `{}`)
  io.save("s", current)
  save(saved, 2)
  if settling.count(place()) > 0 { settling.accept(place(), 1, restore: false) }
  expect io.read_text("s") == won
}

test "a waiting order is won once its own window changes the list's entries" {
  start(`{"keys":{"/l":"id"}}`, tabs("a1 b1 c1"), tabs("b1 a1 c1"))
  save(tabs("a1 c1 b1"))
  io.save("s.rules", by_id)
  save(tabs("a1 b1 c1 d1"), 2)
  save(tabs("a9 c1 b1"))
  expect_file(tabs("b1 a9 c1 d1"), "/l")
  saved = each("e1 a9 c1 b1", "c1 a9 b1", "c1 b1")
  save(tabs(saved))
  expect_file(tabs("{saved} d1"))
}

test "a waiting order that's won is over, even if it has repeats" (seed: u64, size: Length) {
  var rng = random.new(seed)
  texts = List.filled_by(4, _ => letters(rng.sample(["a", "a", "b", "b", "c", "d"], size).join("")))
  start(`{}`, texts[0], texts[1])
  save(texts[2])
  io.save("s.rules", `{"latest":["/l"]}`)
  may_wait = clashes_whole(texts[0], texts[2], texts[1])
    or clashes_whole(texts[2], texts[3], io.read_text("s"))
  save(texts[3])
  expect texts[3] == texts[2] or may_wait or settling.count(place()) == 0
}

test "a waiting list is won by its next change, unless that would bring back an entry" {
  start(`{}`, letters("a"), `{"l":false}`)
  save(letters("ab"))
  io.save("s.rules", `{"latest":["/l"]}`)
  has_entry = each(true, false)
  io.save("s", letters(if has_entry { "az" } else { "z" }))
  save(letters("abc"))
  if has_entry { expect_file(letters("abc")) } else { expect_file(letters("zc"), "/l") }
}

type Names = List<samples.SamplePath> where it.size <= 4

fn list_at(version: Version, path: SettingPath) -> List<Text> {
  if version.settings.get(path) is some(:list(found) | :set(found)) { found } else { [] }
}

// Whether the window's list has an entry more often than the file and its own additions explain.
fn remembers(base: Version, mine: Version, file: Version, path: SettingPath) -> Bool {
  list_at(mine, path).any(entry => {
    counts = [base, mine, file].map(version => version.entries_at(path).count(one => one == entry))
    min(counts[0], counts[1]) > counts[2]
  })
}

// Whether the setting clashed by itself, and over the repeats of a list.
fn is_over_repeats(subject: Group, base: Version, mine: Version, file: Version) -> Bool {
  path = subject.name
  values = [base, mine, file].map(version => copy version.settings.get(path))
  if subject.roots != [path] or values.has(:section) { return false }
  (had, wanted, current) = (list_at(base, path), list_at(mine, path), list_at(file, path))
  if values.all(value => value is none | some(:list(_))) {
    return changes_a_repeat(had, current, wanted) or changes_a_repeat(had, wanted, current)
  }

  values[2] is some(:list(_)) and changes_a_repeat(had, current, wanted)
}

// Leaves out the names that would be refused.
fn fitting(names: [samples.SamplePath], files: [Sample]) -> List<samples.SamplePath> {
  names.filter(name => not files.any(file => samples.is_inside_array(name.path, file.members)))
}

test "a save only differs from one without the rule in its covered clashes" (
  teams: Teams,
  names: Names,
  files: [Sample; 3],
) {
  var plain = samples.rules_with(teams.map(team => fitting(team, files)))
  if fitting([:a_b], files).is_empty() { plain = plain.replace(`, "/a/b"]`, "]") }
  covered = fitting(names, files).map(name => copy name.path)
  rules = treatments.parse(plain)
  [base, mine, file] =
    files.map(one => versions.parse(one.text(), rules)) else panic("it has three")
  start(plain, files[0].text(), files[2].text())
  save(files[1].text())
  var expected = versions.parse(io.read("s"), rules).settings, left = List<offers.Offer>()
  for clash in clashes_in_ledger() {
    roots = clash.offer.subject.roots
    returns_one = clash.offer.part is :value
      and mine.settings.any(
        (path, _) => is_under(path, roots) and remembers(base, mine, file, path)
      )
    if returns_one
        or is_over_repeats(clash.offer.subject, base, mine, file)
        or not roots.all(root => is_under(root, covered)) {
      left.push(clash.offer)
      continue
    }

    expected.retain((path, _) => not is_under(path, roots))
    for path, value in clash.offer.proposed(versions.parse(io.read("s"), rules), rules) {
      for parent in setting_paths.parents(path) { expected[parent] = :section }
      expected[path] = value
    }
  }

  settling.drop(place(), none)
  io.save("s", files[2].text())
  io.save("s.rules", "\{\"latest\": {json.encode(covered)}, {plain[1..]}")
  save(files[1].text(), 2)
  expect clashes_in_ledger().map(clash => clash.offer) == left

  // Unlike a take, the save may also remove a section that it has emptied.
  found = versions.parse(io.read("s"), rules).settings
  expected.retain((path, value) => {
    value is not :section
      or found.has(path)
      or mine.settings.has(path)
      or not base.settings.has(path)
  })

  expect found == expected
}
