// Which takes are refused, in the cases that generated runs seldom reach.
import io
import ./settling
import ./store
import ./taking { Refusal }
import ./tests/support/fake_disk { clashes_in_ledger, place, save, start }
import ./tests/support/shorthand { keyed_entries }

with fake_disk

const grouped = `{"groups": {"g": ["/w", "/l"]}}`

fn text_of(width: Int, list: Str) -> Text { "\{\"w\": {width}, \"l\": {list}}" }

// Windows 1 and 2 load the first list. Then the file gets the second, and another width.
fn start_list(rules: Str, loaded: Str, current: Str) {
  start(rules, text_of(0, loaded), text_of(9, current))
}

fn save_list(number: Int, list: Str, width: Int = 1) { save(text_of(width, list), number) }

fn numbers() -> List<Int> { clashes_in_ledger().map(clash => clash.number) }

// Takes a clash, and returns the entries that it was refused for.
fn refused_for(number: Int) -> Text {
  settling.accept(place(), number, restore: false) catch WouldBringBack(refusal) {
    return refusal.entries.values().flat_map(found => found).join(",")
  }

  ""
}

test "entries are counted in each version's array, whatever kind that's read as" {
  (loaded, current, saved, returning) = each(
    (`["a","a"]`, `["a"]`, `["a","a"]`, `"a"`),
    (`["a"]`, `["a"]`, `["a","a"]`, ""),
    (`["a"]`, `[]`, `["a","a"]`, `"a"`),
    (`["a","a"]`, `{}`, `["a","a"]`, `"a","a"`),
    (`false`, `null`, `["a"]`, ""),
    (`[1,2]`, `[2]`, `[1,2,"x"]`, "1"),
    (`[1,2,"x"]`, `[1,2]`, `[1,2,"x"]`, `"x"`),
    (`[1,2,"x"]`, `["x"]`, `[1,2]`, ""),
    (`[1.0,"x"]`, `["x",1e0]`, `[1,"x"]`, ""),
  )

  start_list(grouped, loaded, current)
  save_list(1, saved)
  expect refused_for(1) == returning
}

test "the rules say what's a list or a set, and repeating a set's member doesn't add it" {
  (kind, returning) = each(("sets", "1"), ("lists", "1"), ("singles", ""))
  start_list("\{\"{kind}\": [\"/l\"], {grouped[1..]}", "[1,2]", "[2]")
  save_list(1, "[1,1,2,3]")
  expect refused_for(1) == returning
}

test "a number that was added to a list of just numbers is still that window's addition" {
  start_list(grouped, "[1]", "[1]")
  save_list(1, "[1,2]")
  save_list(1, `[1,2,"x"]`)
  expect refused_for(2) == ""
}

test "a window's removal undoes its addition, and adding an entry again counts" {
  (first, returning) = each((`["a","a"]`, `"a"`), (`[]`, ""))
  start_list(grouped, `["a"]`, `[]`)
  save_list(1, first)
  save_list(1, `["a"]`)
  expect refused_for(2) == returning
}

test "an addition that was dropped or taken doesn't count in the next clash" {
  start_list(grouped, `[]`, `[]`)
  save_list(1, `["c"]`)
  match each(0..4) {
    0 => settling.drop(place(), [1])
    1 => settling.drop(place(), none)
    2 => expect refused_for(1) == ""
    else => {
      io.save("s", text_of(1, `["c"]`))
      expect settling.report(place()).is_empty()
    }
  }

  io.save("s", text_of(9, `[]`))
  save_list(1, `["c","d"]`)
  expect refused_for(2) == `"c"`
}

test "an addition that's merged doesn't count, though an earlier save is still waiting" {
  start_list(`{}`, `["a"]`, "false")
  save_list(1, `["a","c"]`, width: 0)
  io.save("s", text_of(9, `["a"]`))
  save_list(1, `["a","c","d"]`, width: 0)
  expect io.read_text("s").contains(`"d"`)
  io.save("s", text_of(9, `["a"]`))
  expect refused_for(2) == `"d"`
}

test "two windows that share a clash don't add one entry twice" {
  start_list(grouped, `["a"]`, `[]`)
  for number in 1..=2 { save_list(number, `["a","a"]`) }
  expect numbers() == [1] and refused_for(1) == `"a"`
}

test "a window's addition counts for a shared clash only while it's one of that clash's windows" {
  start_list(grouped, `[]`, `[]`)
  save_list(1, `["c"]`)
  settling.drop(place(), [1])
  for number in 1..=2 { save_list(number, `["c"]`, width: 2) }
  expect numbers() == [2]
  moves_on = each(false, true)
  if moves_on { save_list(2, `["c"]`, width: 3) }
  expect refused_for(2) == if moves_on { `"c"` } else { "" }
}

test "an addition that's in two overlapping clashes is only taken once" {
  start_list(`{}`, `[]`, "false")
  save_list(1, `["c"]`, width: 0)
  io.save("s.rules", grouped)
  save_list(1, `["c"]`)
  expect numbers() == [1, 2]
  io.save("s.rules", `{}`)
  expect refused_for(1) == ""
  io.save("s", text_of(9, `[]`))
  expect refused_for(2) == `"c"`
}

test "a take that splits a group is refused for that first, even with --restore" {
  start_list(`{}`, `["a"]`, "false")
  save_list(1, `["a","c"]`, width: 0)
  io.save("s.rules", grouped)
  expect settling.accept(place(), 1, restore: each(false, true)) fails Refusal.splits_group
}

const grouped_and_keyed = `{"groups": {"g": ["/w", "/l"]}, "keys": {"/l": "id"}}`

fn keyed_list(words: Str) -> Text { "[{keyed_entries(words)}]" }

test "a keyed list's entries come back by identity, even if its rule is newer than the clash" {
  (loaded, current, saves, returning) = each(
    ("a1 b1", "a1 b5", "a1 b1", ""),
    ("a1 b1", "b1", "a9 b1", `[id="a"]`),
    ("a1 b1", "b1", "a9 b1,a1 b1", `[id="a"]`),
    ("a1 b1", "b1", "a9 b1 c1,a8 b1 c2", `[id="a"]`),
    ("a1", "a5", "a2 c1,a3 c2", ""),
    ("a1", "", "a2,,a3", ""),
    ("a1 a2", "a1", "a1 a3", `[id="a"]`),
  )

  start_list(each(grouped, grouped_and_keyed), keyed_list(loaded), keyed_list(current))
  for saved in saves.split(',') { save_list(1, keyed_list(saved)) }
  io.save("s.rules", grouped_and_keyed)
  expect refused_for(numbers()[0]) == returning
}

test "adding an identity again counts, while another addition is waiting" {
  start_list(grouped_and_keyed, keyed_list("a1"), keyed_list(""))
  for saved in ["a2 c1", "c1", "a3 c1"] { save_list(1, keyed_list(saved)) }
  expect refused_for(3) == ""
}

test "an addition that's waiting in a whole list still counts once it's edited" {
  start_list(`{"keys": {"/l": "id"}}`, keyed_list("a1 b1"), keyed_list("b2"))
  for saved in ["a1 b1 c1 c1", "a2 b1 c1", "a3 b1 c2"] { save_list(1, keyed_list(saved), width: 0) }
  expect refused_for(3) == `[id="a"]`
}

test "an addition that was settled as a lone entry doesn't count for the whole list" {
  start_list(`{"keys": {"/l": "id"}}`, keyed_list("b1"), keyed_list("b2"))
  for saved in ["b1 c1 c1", "b1 c1", "b1 c2"] { save_list(1, keyed_list(saved), width: 0) }
  expect numbers() == [3, 4] and refused_for(4) == `[id="c"]`
  if each(false, true) {
    settling.drop(place(), [4])
  } else {
    settling.accept(place(), 4, restore: true)
  }

  io.save("s", text_of(9, keyed_list("b2")))
  expect refused_for(3) == `[id="c"]`
}

test "a record of an addition that's damaged doesn't count" {
  start_list(grouped_and_keyed, keyed_list(""), keyed_list(""))
  save_list(1, keyed_list("c1"))
  io.save(place().ledger(), io.read_text(place().ledger()).replace(`["{\"id`, `["{id`))
  expect refused_for(1) == `[id="c"]`
}

test "an edit that changed the identity under another key is still an edit" {
  start_list(grouped_and_keyed.replace("id", "line"), keyed_list("a1"), keyed_list(""))
  save_list(1, keyed_list("a2"))
  io.save("s.rules", grouped_and_keyed)
  expect refused_for(1) == `[id="a"]`
}

test "once the key is removed, an edit is an addition again" {
  start_list(grouped_and_keyed, keyed_list("a1 b1"), keyed_list("b2"))
  save_list(1, keyed_list("a2 b1 c1"))
  io.save("s.rules", grouped)
  expect refused_for(1) == `{"id":"b","line":1}`
}

test "an addition that an earlier release recorded may have been an edit" {
  start_list(grouped, keyed_list("a1"), keyed_list(""))
  save_list(1, `[{"id":"a","line":2},{"other":1}]`)
  var ledger = copy store.open(place()).ledger
  for _, edit note in ledger.clashes.notes.by_list { note.replaced = none }
  {
    var turn = store.open(place())
    turn.commit(ledger)
  }

  io.save("s.rules", grouped_and_keyed)
  if each(false, true) { save_list(1, `[{"id":"a","line":3},{"other":1},{"id":"c"}]`) }
  expect refused_for(numbers()[0]) == `[id="a"]`
}

const older_ledger = `
  {"ledger": {"last_window": 1, "clashes": {"last_number": 1, "list": [
    {"number": 1, "windows": [1], "offer": {
      "subject": {"name": "/l", "roots": ["/l"]}, "part": "value", "excerpt": "{\"l\": [\"a\", \"c\"]}"
    }}
  ]}}}
  `

test "a clash from before additions were recorded has added nothing" {
  io.save("s", `{"l": ["a"]}`)
  io.make_private_folders(place().state())
  io.save(place().ledger(), older_ledger)
  expect refused_for(1) == `"c"`
  settling.accept(place(), 1, restore: true)
  expect io.read_text("s") == `{"l": ["a", "c"]}`
}

expect "{WouldBringBack { entries: Map.of_pairs([("/a", ["1", "1"]), ("/b", ["null"])]) }}".starts_with(
  "that would bring back 1, 1 to /a and null to /b, which"
)
