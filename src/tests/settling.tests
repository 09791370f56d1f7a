// Listing, taking and dropping clashes.
import server/scenarios { check_concurrent, read_file, run_command, write_file }
import /src/main {
  copy_of, expect_listed, expect_take_refused, machine, save_as, succeed, with_windows, write_copy,
}

with Machine = machine()

fn with_clashes(scene: fn()) {
  with_windows(`{"theme": "plain", "w": {"x": 0, "size": 0}, "l": ["a", "b", "c"]}`, () => {
    write_file("s.rules", `{"groups": {"geometry": ["/w"]}}`)
    save_as(1, `{"theme": "dark", "w": {"x": 1, "size": 0}, "l": ["a", "c", "b"]}`)
    save_as(2, `{"theme": "light", "w": {"x": 0, "size": 2}, "l": ["b", "a", "c"]}`)
    save_as(3, `{"w": {"x": 0, "size": 0}, "l": ["a", "b", "c"]}`)
    scene()
  })
}

test "clashes are listed by setting, and taken or dropped by number" with scenarios {
  with_clashes(() => {
    expect run_command("close s --pid 902").stderr.starts_with("manywin: 4 clashes to settle")
    expect succeed("clashes s").lines() == [
      "/theme",
      `  in the file: "dark"`,
      `  [1] from window 2: "light"`,
      "  [4] from window 3: not set",
      "geometry",
      "  in the file: /w/x = 1, /w/size = 0",
      "  [2] from window 2: /w/x = 0, /w/size = 2",
      "/l",
      `  in the file: ["a","c","b"]`,
      `  [3] as ordered by window 2: ["b","a","c"]`,
    ]

    for command in ["take s 2", "take s 3", "drop s 1 4"] { _ = succeed(command) }
    expect read_file("s") == `{"theme": "dark", "w": {"x": 0, "size": 2}, "l": ["b", "a", "c"]}`
    expect succeed("clashes s") == ""
  })
}

test "a wrong number settles nothing" with scenarios {
  with_clashes(() => {
    before = succeed("clashes s")
    expect run_command("take s 9").exit_code == 1 and run_command("drop s 1 9").exit_code == 1
    expect run_command("drop s").exit_code == 2 and run_command("drop s 1 --all").exit_code == 2
    expect succeed("clashes s") == before
    _ = succeed("drop s --all")
    expect succeed("clashes s") == ""
  })
}

test "a damaged clash is reported, and can be dropped" with scenarios {
  with_clashes(() => {
    ledger = read_file("s.windows/ledger.json") else panic("the clashes are in the ledger")
    (whole, damaged) = each((`light\"`, "light"), (`["/theme"]`, `[""]`))
    write_file("s.windows/ledger.json", ledger.replace(whole, damaged))
    write_copy(1, `{}`)
    before = read_file("s")
    outcome = run_command(each("clashes s", "take s 2", "close s --pid 901"))
    expect outcome.exit_code == 1 and outcome.stderr.contains("ledger.json: clash 1 is damaged")
    expect read_file("s") == before and read_file(copy_of(1)) == `{}`
    _ = succeed("drop s 1 4")
    _ = succeed("take s 2")
  })
}

test "settling takes turns with a save" with scenarios {
  with_clashes(() => {
    write_copy(3, `{"new": 1, "w": {"x": 0, "size": 0}, "l": ["a", "b"]}`)
    check_concurrent("take s 3", "save s --pid 903")
  })
}

fn with_panel(scene: fn()) {
  with_windows(`{"p": {"w": 1, "tabs": ["a", "b"]}}`, () => {
    write_file("s.rules", `{"groups": {"panel": ["/p"]}}`)
    scene()
  })
}

test "an older window's group isn't taken with an entry that was removed" with scenarios {
  with_panel(() => {
    save_as(2, `{"p": {"w": 1, "tabs": ["b"]}}`)
    save_as(1, `{"p": {"w": 2, "tabs": ["a", "b"]}}`)
    expect_take_refused(1, `"a" to /p/tabs`)
    expect succeed("clashes s").lines() == [
      "panel",
      `  in the file: /p/w = 1, /p/tabs = ["b"]`,
      `  [1] from window 1: /p/w = 2, /p/tabs = ["a","b"]`,
    ]

    _ = succeed("take s 1 --restore")
    expect read_file("s") == `{"p": {"w": 2, "tabs": ["a", "b"]}}` and succeed("clashes s") == ""
  })
}

test "an addition that's still waiting is taken, even after a later save" with scenarios {
  with_panel(() => {
    save_as(2, `{"p": {"w": 5, "tabs": ["a", "b"]}}`)
    save_as(1, `{"p": {"w": 1, "tabs": ["a", "b", "c"]}}`)
    save_as(1, `{"p": {"w": 2, "tabs": ["a", "b", "c"]}}`)
    _ = succeed(each("take s 2", "take s 2 --restore"))
    expect read_file("s") == `{"p": {"w": 2, "tabs": ["a", "b", "c"]}}`
  })
}

test "an addition that was merged and then removed isn't taken" with scenarios {
  with_panel(() => {
    save_as(1, `{"p": {"w": 1, "tabs": ["a", "b", "c"]}}`)
    write_file("s", `{"p": {"w": 1, "tabs": ["a", "b"]}}`)
    save_as(1, `{"p": {"w": 2, "tabs": ["a", "b", "c"]}}`)
    expect_take_refused(1, `"c" to /p/tabs`)
  })
}

test "a list that was false for a while isn't taken with a removed entry" with scenarios {
  with_windows(`{"l": ["a", "b"]}`, () => {
    save_as(2, `{"l": false}`)
    save_as(1, `{"l": ["a", "b", "c"]}`)
    expect_take_refused(1, `"a", "b" to /l`)
    save_as(2, `{"l": ["b"]}`)
    expect_take_refused(1, `"a" to /l`)
  })
}

test "a position has no entries to bring back" with scenarios {
  with_windows(`{"at": [10, 20], "size": [800, 600]}`, () => {
    write_file("s.rules", `{"groups": {"geometry": ["/at", "/size"]}}`)
    save_as(2, `{"at": [30, 40], "size": [800, 600]}`)
    save_as(1, `{"at": [10, 20], "size": [900, 600]}`)
    _ = succeed("take s 1")
    expect read_file("s") == `{"at": [10, 20], "size": [900, 600]}`
  })
}

test "a waiting order is shown and taken without an entry that was removed" with scenarios {
  with_windows(`{"tabs": ["a", "b", "c", "d"]}`, () => {
    save_as(2, `{"tabs":["a","c","b"]}`)
    save_as(1, `{"tabs":["b","a","c","d"]}`)
    expect_listed([
      "/tabs",
      `  in the file: ["a","c","b"]`,
      `  [1] as ordered by window 1: ["b","a","c"]`,
    ])

    _ = succeed("take s 1")
    expect read_file("s") == `{"tabs": ["b", "a", "c"]}`
    expect_listed([])
  })
}

test "a drop keeps the file's value, and leaves the window's other clashes" with scenarios {
  with_windows(`{"theme": "plain", "font": 11}`, () => {
    save_as(2, `{"theme":"dark","font":12}`)
    save_as(1, `{"theme":"light","font":11}`)
    save_as(1, `{"theme":"light","font":14}`)
    expect ["1 9", "1 --all", "1"].map(words => run_command("drop s {words}").exit_code)
      == [1, 2, 0]
    expect_listed(["/font", "  in the file: 12", "  [2] from window 1: 14"])
    _ = succeed("drop s --all")
    expect_listed([])
    expect read_file("s") == `{"theme": "dark", "font": 12}`
  })
}
