// Merging keyed lists, and settling the clashes on their entries and members.
import json
import server/scenarios { CommandResult, read_file, run_command, write_file }
import /src/main { expect_listed, expect_take_refused, machine, save_as, succeed, with_windows }
import ./support/shorthand { keyed_entries }

with Machine = machine()

const by_file = `{"keys": {"/recent": "file"}}`

fn recent(entries: Str) -> Text { "\{\"recent\": [{entries}]}" }

// Three windows have loaded a keyed list of these entries.
fn with_recent(entries: Str, scene: fn()) {
  with_windows(recent(entries), () => {
    write_file("s.rules", by_file)
    scene()
  })
}

fn expect_recent(entries: Str) {
  expect json.normalize(try read_file("s")) == json.normalize(recent(entries))
}

test "a keyed list's edits, moves, additions and removals all count" with scenarios {
  with_recent(`{"file":"a","line":1,"pin":false},"a",{"file":"b","line":1},{"file":"c"}`, () => {
    save_as(2, recent(`{"file":"a","line":1,"pin":true},"a",{"file":"b","line":4}`))
    save_as(
      1,
      recent(
        `{"file":"d"},{"file":"b","line":1},{"file":"a","line":9,"pin":false},"a",{"file":"c"}`
      ),
    )
    expect_recent(`{"file":"d"},{"file":"b","line":4},{"file":"a","line":9,"pin":true},"a"`)
    expect succeed("clashes s") == ""
  })
}

test "a keyed list that repeats an identity is one value" with scenarios {
  with_recent(`{"file":"a","line":1},{"file":"a","line":2},{"file":"b","line":1}`, () => {
    first = `{"file":"a","line":1},{"file":"a","line":2},{"file":"b","line":5}`
    second = `{"file":"a","line":2},{"file":"b","line":1}`
    save_as(2, recent(first))
    save_as(1, recent(second))
    expect_recent(first)
    expect succeed("clashes s").lines()
      == ["/recent", "  in the file: [{first}]", "  [1] from window 1: [{second}]"]
    _ = succeed("take s 1")
    expect_recent(second)
  })
}

test "a missing keyed list is an empty one, even beside a repeated identity" with scenarios {
  with_recent("", () => {
    save_as(1, `{}`)
    save_as(2, recent(`{"file":1},{"file":1}`))
    save_as(3, `{}`)
    expect_recent(`{"file":1},{"file":1}`)
    expect succeed("clashes s") == ""
  })
}

test "a keyed list in a group comes whole, and an edit doesn't bring an entry back" with scenarios {
  with_windows(panel(1, `{"file":"a","line":1},{"file":"b","line":1}`), () => {
    write_file("s.rules", `{"keys": {"/p/tabs": "file"}, "groups": {"panel": ["/p"]}}`)
    moved = panel(1, `{"file":"a","line":1},{"file":"b","line":5}`)
    resized = panel(2, `{"file":"a","line":1},{"file":"b","line":1}`)
    save_as(2, moved)
    save_as(1, resized)
    expect read_file("s") == moved
    _ = succeed("take s 1")
    expect read_file("s") == resized

    write_file("s", panel(2, `{"file":"b","line":1}`))
    save_as(1, panel(2, `{"file":"a","line":9},{"file":"b","line":1}`))
    expect_take_refused(2, `[file="a"] to /p/tabs`)
    expect succeed("clashes s").lines() == [
      "panel",
      `  in the file: /p/w = 2, /p/tabs = [{"file":"b","line":1}]`,
      `  [2] from window 1: /p/w = 2, /p/tabs = [{"file":"a","line":9},{"file":"b","line":1}]`,
    ]
  })
}

fn panel(width: Int, tabs: Str) -> Text { "\{\"p\":\{\"w\":{width},\"tabs\":[{tabs}]}}" }

// The take is refused even with --restore, and changes nothing.
fn expect_misfit(number: Int, reason: Str) {
  before = (read_file("s"), read_file("s.windows/ledger.json"))
  for flag in ["", " --restore"] {
    expect run_command("take s {number}{flag}")
      == CommandResult { exit_code: 1, stderr: "manywin: that can't be taken, since {reason}\n" }
  }

  expect (read_file("s"), read_file("s.windows/ledger.json")) == before
}

const commented_entries = `
    // work
    {"file": "a", "line": 1, /* keep */ "pin": false}, // notes
    { "file": "b", "line": 1 }
  `

test "only the member that clashes waits, and taking it changes nothing else" with scenarios {
  with_recent(commented_entries, () => {
    save_as(2, recent(`{"file":"a","line":5,"pin":false},{"file":"b","line":1}`))
    save_as(1, recent(`{"file":"a","line":9,"pin":true},{"file":"b","line":1}`))
    merged = commented_entries.replace("1, /*", "5, /*").replace("false", "true")
    expect read_file("s") == recent(merged)
    expect_listed([`/recent[file="a"]/line`, "  in the file: 5", "  [1] from window 1: 9"])
    save_as(2, recent(`{"file":"a","line":5,"pin":false},{"file":"b","line":3}`))
    _ = succeed("take s 1")
    expect read_file("s") == recent(merged.replace("5", "9").replace("1", "3"))
    expect_listed([])
  })
}

test "an edit to an entry that was removed waits whole, and needs --restore" with scenarios {
  with_recent(`{"file":"a","line":1},{"file":"b","line":1}`, () => {
    save_as(3, recent(`{"file":"b","line":1}`))
    save_as(1, recent(`{"file":"a","line":7},{"file":"b","line":2}`))
    save_as(2, recent(`{"file":"a","line":9},{"file":"b","line":1}`))
    expect_recent(`{"file":"b","line":2}`)
    expect_listed([
      `/recent[file="a"]`,
      "  in the file: not set",
      `  [1] from window 1: {"file":"a","line":7}`,
      `  [2] from window 2: {"file":"a","line":9}`,
    ])

    expect_take_refused(1, `[file="a"] to /recent`)
    _ = succeed("take s 1 --restore")
    expect_recent(`{"file":"b","line":2},{"file":"a","line":7}`)
    _ = succeed("take s 2")
    expect_recent(`{"file":"b","line":2},{"file":"a","line":9}`)
    expect_listed([])
  })
}

test "a removal that waits replaces that window's clashes on the entry's members" with scenarios {
  with_recent(`{"file":3,"line":1},{"file":4},{"file":5}`, () => {
    save_as(2, recent(`{"file":3,"line":5},{"file":4},{"file":5}`))
    save_as(1, recent(`{"file":3,"line":9},{"file":4},{"file":5}`))
    expect_listed(["/recent[file=3]/line", "  in the file: 5", "  [1] from window 1: 9"])
    save_as(1, recent(`{"file":4}`))
    expect_recent(`{"file":3,"line":5},{"file":4}`)
    expect_listed([
      "/recent[file=3]",
      `  in the file: {"file":3,"line":5}`,
      "  [2] from window 1: not set",
    ])

    _ = succeed("take s 2")
    expect_recent(`{"file":4}`)
    expect_listed([])
  })
}

test "two additions of one identity merge, and a member isn't taken without it" with scenarios {
  with_recent(`{"file":"a"}`, () => {
    save_as(2, recent(`{"file":"c","marks":["x"]},{"file":"a"}`))
    save_as(1, recent(`{"file":"c","marks":["y"],"pin":true},{"file":"a"}`))
    expect_recent(`{"file":"c","marks":["x"],"pin":true},{"file":"a"}`)
    (heading, waiting) = (`/recent[file="c"]/marks`, `  [1] from window 1: ["y"]`)
    expect_listed([heading, `  in the file: ["x"]`, waiting])
    save_as(2, recent(`{"file":"a"}`))
    _ = succeed("take s 2")
    expect_misfit(1, "the file no longer has its entry")
    expect_listed([heading, "  in the file: not set", waiting])
  })
}

// Window 1 has a member of "a" waiting as clash 1, and all of "b" as clash 2.
fn with_waiting_entries(scene: fn()) {
  with_recent(`{"file":"a","x/y":1},{"file":"b","x/y":1}`, () => {
    save_as(2, recent(`{"file":"a","x/y":2}`))
    save_as(1, recent(`{"file":"a"},{"file":"b","x/y":3}`))
    scene()
  })
}

test "nothing is taken for an identity that the file has twice" with scenarios {
  with_waiting_entries(() => {
    write_file("s", recent(`{"file":"a","x/y":2},{"file":"a"},{"file":"b"},{"file":"b"}`))
    for number in 1..=2 { expect_misfit(number, "the file has that identity twice") }
    expect succeed("clashes s").lines()[..3]
      == [`/recent[file="a"]/x~1y`, "  in the file: 2 and not set", "  [1] from window 1: not set"]

    write_file("s", recent(`{"file":"b"},{"file":"a","x/y":2},{"file":"b"}`))
    _ = succeed("take s 1")
    expect_recent(`{"file":"b"},{"file":"a"},{"file":"b"}`)
  })
}

test "an entry is restored to a missing list, but doesn't replace another value" with scenarios {
  with_waiting_entries(() => {
    write_file("s", each(`{"recent": false}`, `{"recent": {}}`))
    expect_misfit(2, "the list that it belongs in has become something else")
    write_file("s", `{}`)
    _ = succeed("take s 2 --restore")
    expect_recent(`{"file":"b","x/y":3}`)
  })
}

test "a window that repeats a waiting identity has its whole list wait" with scenarios {
  with_waiting_entries(() => {
    entries = `{"file":"a"},{"file":"a"},{"file":"b"},{"file":"b"}`
    save_as(1, recent(entries))
    expect_listed([
      "/recent",
      `  in the file: [{"file":"a","x/y":2}]`,
      "  [3] from window 1: [{entries}]",
    ])
  })
}

test "a damaged clash on an entry is reported" with scenarios {
  with_waiting_entries(() => {
    ledger = read_file("s.windows/ledger.json") else panic("the clashes are in the ledger")
    (whole, damaged) =
      each((`[file=\"a\"]`, "[file=1]"), (`["/recent"]`, "[]"), (`[{\"file\":\"a\"}]`, "[]"))
    write_file("s.windows/ledger.json", ledger.replace(whole, damaged))
    expect run_command("take s 1").stderr.contains("clash 1 is damaged")
  })
}

fn files(words: Str) -> Text { keyed_entries(words, "file") }

test "an order goes by identity and changes no member, even as its rule comes or goes"
    with scenarios {
  (first_rules, last_rules) = each((by_file, by_file), (`{}`, by_file), (by_file, `{}`))
  with_recent(files("a1 b1 c1"), () => {
    write_file("s.rules", first_rules)
    save_as(2, recent(files("a1 c1 b1")))
    save_as(1, recent(files("b1 a1 c1")))
    write_file("s.rules", by_file)
    save_as(2, recent(files("a2 c2 b2")))
    save_as(1, recent(files("b1 a1 c1").replace("}", `,"pin":true}`)))
    write_file("s", recent(files("a2 c2 b2")))
    write_file("s.rules", last_rules)
    expect_listed([
      "/recent",
      "  in the file: [{files("a2 c2 b2")}]",
      "  [1] as ordered by window 1: [{files("b2 a2 c2")}]",
    ])

    _ = succeed("take s 1")
    expect_recent(files("b2 a2 c2"))
  })
}

test "a member and an entry can still be listed, renewed and taken without the rule"
    with scenarios {
  with_recent(`{"file":"a","line":1},{"file":"b","line":1}`, () => {
    write_file("s", recent(`{"file":"a", /* why */ "line":2}`))
    saved = files("a3 b3")
    save_as(1, recent(saved))
    before = succeed("clashes s")
    write_file("s.rules", each(`{}`, `{"sets": ["/recent"]}`))
    save_as(1, "\{\"other\": 1, \"recent\": [{saved}]}")
    expect succeed("clashes s") == before
    _ = succeed("take s 1")
    expect_take_refused(2, `[file="b"] to /recent`)
    _ = succeed("take s 2 --restore")
    expect read_file("s")
      == `{"recent": [{"file":"a", /* why */ "line":3}, {"file":"b","line":3}], "other": 1}`
  })
}

test "a member or an entry isn't taken into a list that has joined a group" with scenarios {
  with_waiting_entries(() => {
    write_file("s.rules", each(`{"singles": ["/recent"]}`, `{"groups": {"g": ["/recent"]}}`))
    expect_misfit(each(1, 2), "it would change only part of a group")
  })
}

test "a take doesn't repeat an identity under a new key" with scenarios {
  with_recent(files("a1 b1 c3"), () => {
    save_as(2, recent(files("a2 c3")))
    save_as(1, recent(files("a3 b3 c3")))
    write_file("s.rules", `{"keys": {"/recent": "line"}}`)
    for number in 1..=2 {
      expect_misfit(number, "it would give the list one identity twice")
    }

    // The member that waits is now the identity, so taking it adds an entry.
    write_file("s", recent(files("a2")))
    expect_take_refused(1, "[line=3] to /recent")
    _ = succeed("take s 1 --restore")
    expect_recent(files("a3"))
  })
}
