// Which takes are refused, in the cases that generated runs seldom reach.
import io
import system { FakeDisk }
import ./clashes { Refusal }
import ./places { Place }
import ./processes { ProcessId }
import ./settling
import ./store
import ./windows

with Fs, Disk, FileInfo, FileControl = FakeDisk.new()

const grouped = `{"groups": {"g": ["/w", "/l"]}}`

fn place() -> Place { places.locate("s") }

fn open_window(number: Int) -> places.WindowId {
  windows.open(place(), ProcessId { pid: 1, start_time: number, boot: "" })
}

fn text_of(width: Int, list: Str) -> Text { "\{\"w\": {width}, \"l\": {list}}" }

// Windows 1 and 2 load the first list. Then the file gets the second, and another width.
fn start(rules: Str, loaded: Str, current: Str) {
  io.save("s.rules", rules)
  io.save("s", text_of(0, loaded))
  for number in 1..=2 { _ = open_window(number) }
  io.save("s", text_of(9, current))
}

fn save(number: Int, list: Str, width: Int = 1) {
  window = open_window(number)
  io.save(place().copy_file(window), text_of(width, list))
  windows.save(place(), window)
}

fn numbers() -> List<Int> {
  store.open(place()).ledger.clashes.list.map(clash => clash.number)
}

// Takes a clash, and returns the entries that it was refused for.
fn refused_for(number: Int) -> Text {
  settling.accept(place(), number, restore: false) catch WouldBringBack(refusal) {
    return refusal.entries.values().flat_map(found => found).join(",")
  }

  ""
}

test "entries are counted in each version's array, whatever kind that's read as" {
  (loaded, current, saved, returning) = each(
    (`["a","a"]`, `["a"]`, `["a","a"]`, `"a"`),
    (`["a"]`, `["a"]`, `["a","a"]`, ""),
    (`["a"]`, `[]`, `["a","a"]`, `"a"`),
    (`["a","a"]`, `{}`, `["a","a"]`, `"a","a"`),
    (`false`, `null`, `["a"]`, ""),
    (`[1,2]`, `[2]`, `[1,2,"x"]`, "1"),
    (`[1,2,"x"]`, `[1,2]`, `[1,2,"x"]`, `"x"`),
    (`[1,2,"x"]`, `["x"]`, `[1,2]`, ""),
    (`[1.0,"x"]`, `["x",1e0]`, `[1,"x"]`, ""),
  )

  start(grouped, loaded, current)
  save(1, saved)
  expect refused_for(1) == returning
}

test "the rules say what's a list or a set, and repeating a set's member doesn't add it" {
  (kind, returning) = each(("sets", "1"), ("lists", "1"), ("singles", ""))
  start("\{\"{kind}\": [\"/l\"], {grouped[1..]}", "[1,2]", "[2]")
  save(1, "[1,1,2,3]")
  expect refused_for(1) == returning
}

test "a number that was added to a list of just numbers is still that window's addition" {
  start(grouped, "[1]", "[1]")
  save(1, "[1,2]")
  save(1, `[1,2,"x"]`)
  expect refused_for(2) == ""
}

test "a window's removal undoes its addition, and adding an entry again counts" {
  (first, returning) = each((`["a","a"]`, `"a"`), (`[]`, ""))
  start(grouped, `["a"]`, `[]`)
  save(1, first)
  save(1, `["a"]`)
  expect refused_for(2) == returning
}

test "an addition that was dropped or taken doesn't count in the next clash" {
  start(grouped, `[]`, `[]`)
  save(1, `["c"]`)
  match each(0..4) {
    0 => settling.drop(place(), [1])
    1 => settling.drop(place(), none)
    2 => expect refused_for(1) == ""
    else => {
      io.save("s", text_of(1, `["c"]`))
      expect settling.report(place()).is_empty()
    }
  }

  io.save("s", text_of(9, `[]`))
  save(1, `["c","d"]`)
  expect refused_for(2) == `"c"`
}

test "an addition that's merged doesn't count, though an earlier save is still waiting" {
  start(`{}`, `["a"]`, "false")
  save(1, `["a","c"]`, width: 0)
  io.save("s", text_of(9, `["a"]`))
  save(1, `["a","c","d"]`, width: 0)
  expect io.read_text("s").contains(`"d"`)
  io.save("s", text_of(9, `["a"]`))
  expect refused_for(2) == `"d"`
}

test "two windows that share a clash don't add one entry twice" {
  start(grouped, `["a"]`, `[]`)
  for number in 1..=2 { save(number, `["a","a"]`) }
  expect numbers() == [1] and refused_for(1) == `"a"`
}

test "a window's addition counts for a shared clash only while it's one of that clash's windows" {
  start(grouped, `[]`, `[]`)
  save(1, `["c"]`)
  settling.drop(place(), [1])
  for number in 1..=2 { save(number, `["c"]`, width: 2) }
  expect numbers() == [2]
  moves_on = each(false, true)
  if moves_on { save(2, `["c"]`, width: 3) }
  expect refused_for(2) == if moves_on { `"c"` } else { "" }
}

test "an addition that's in two overlapping clashes is only taken once" {
  start(`{}`, `[]`, "false")
  save(1, `["c"]`, width: 0)
  io.save("s.rules", grouped)
  save(1, `["c"]`)
  expect numbers() == [1, 2]
  io.save("s.rules", `{}`)
  expect refused_for(1) == ""
  io.save("s", text_of(9, `[]`))
  expect refused_for(2) == `"c"`
}

test "another refusal comes first, and --restore doesn't override it" {
  start(`{}`, `["a"]`, "false")
  save(1, `["a","c"]`, width: 0)
  io.save("s.rules", grouped)
  expect settling.accept(place(), 1, restore: each(false, true)) fails Refusal.splits_group
}

const grouped_and_keyed = `{"groups": {"g": ["/w", "/l"]}, "keys": {"/l": "id"}}`

// Reads "a1 b2" as entries with those ids and lines.
fn tabs(words: Str) -> Text {
  "[{words.words().map(word => "\{\"id\":\"{word[..1]}\",\"line\":{word[1..]}}").join(",")}]"
}

test "a keyed list's entries come back by identity, even if its rule is newer than the clash" {
  (loaded, current, saves, returning) = each(
    ("a1 b1", "a1 b5", "a1 b1", ""),
    ("a1 b1", "b1", "a9 b1", `[id="a"]`),
    ("a1 b1", "b1", "a9 b1,a1 b1", `[id="a"]`),
    ("a1 b1", "b1", "a9 b1 c1,a8 b1 c2", `[id="a"]`),
    ("a1", "a5", "a2 c1,a3 c2", ""),
    ("a1", "", "a2,,a3", ""),
    ("a1 a2", "a1", "a1 a3", `[id="a"]`),
  )

  start(each(grouped, grouped_and_keyed), tabs(loaded), tabs(current))
  for saved in saves.split(',') { save(1, tabs(saved)) }
  io.save("s.rules", grouped_and_keyed)
  expect refused_for(numbers()[0]) == returning
}

test "adding an identity again counts, while another addition is waiting" {
  start(grouped_and_keyed, tabs("a1"), tabs(""))
  for saved in ["a2 c1", "c1", "a3 c1"] { save(1, tabs(saved)) }
  expect refused_for(3) == ""
}

test "an addition that's waiting in a whole list still counts once it's edited" {
  start(`{"keys": {"/l": "id"}}`, tabs("a1 b1"), tabs("b2"))
  for saved in ["a1 b1 c1 c1", "a2 b1 c1", "a3 b1 c2"] { save(1, tabs(saved), width: 0) }
  expect refused_for(3) == `[id="a"]`
}

test "an addition that was settled as a lone entry doesn't count for the whole list" {
  start(`{"keys": {"/l": "id"}}`, tabs("b1"), tabs("b2"))
  for saved in ["b1 c1 c1", "b1 c1", "b1 c2"] { save(1, tabs(saved), width: 0) }
  expect numbers() == [3, 4] and refused_for(4) == `[id="c"]`
  if each(false, true) {
    settling.drop(place(), [4])
  } else {
    settling.accept(place(), 4, restore: true)
  }

  io.save("s", text_of(9, tabs("b2")))
  expect refused_for(3) == `[id="c"]`
}

test "a record of an addition that's damaged doesn't count" {
  start(grouped_and_keyed, tabs(""), tabs(""))
  save(1, tabs("c1"))
  io.save(place().ledger(), io.read_text(place().ledger()).replace(`["{\"id`, `["{id`))
  expect refused_for(1) == `[id="c"]`
}

test "an edit that changed the identity under another key is still an edit" {
  start(grouped_and_keyed.replace("id", "line"), tabs("a1"), tabs(""))
  save(1, tabs("a2"))
  io.save("s.rules", grouped_and_keyed)
  expect refused_for(1) == `[id="a"]`
}

test "once the key is removed, an edit is an addition again" {
  start(grouped_and_keyed, tabs("a1 b1"), tabs("b2"))
  save(1, tabs("a2 b1 c1"))
  io.save("s.rules", grouped)
  expect refused_for(1) == `{"id":"b","line":1}`
}

test "an addition that an earlier release recorded may have been an edit" {
  start(grouped, tabs("a1"), tabs(""))
  save(1, `[{"id":"a","line":2},{"other":1}]`)
  var ledger = copy store.open(place()).ledger
  ledger.clashes.added.replaced.clear()
  {
    var turn = store.open(place())
    turn.commit(ledger)
  }

  io.save("s.rules", grouped_and_keyed)
  if each(false, true) { save(1, `[{"id":"a","line":3},{"other":1},{"id":"c"}]`) }
  expect refused_for(numbers()[0]) == `[id="a"]`
}

const older_ledger = `
  {"ledger": {"last_window": 1, "clashes": {"last_number": 1, "list": [
    {"number": 1, "windows": [1], "offer": {
      "subject": {"name": "/l", "roots": ["/l"]}, "part": "value", "excerpt": "{\"l\": [\"a\", \"c\"]}"
    }}
  ]}}}
  `

test "a clash from before additions were recorded has added nothing" {
  io.save("s", `{"l": ["a"]}`)
  io.make_private_folders(place().state())
  io.save(place().ledger(), older_ledger)
  expect refused_for(1) == `"c"`
  settling.accept(place(), 1, restore: true)
  expect io.read_text("s") == `{"l": ["a", "c"]}`
}

expect "{WouldBringBack { entries: Map.of_pairs([("/a", ["1", "1"]), ("/b", ["null"])]) }}".starts_with(
  "that would bring back 1, 1 to /a and null to /b, which"
)
