// What a save or a close does to the file.
import server/scenarios {
  CommandResult, check_concurrent, read_file, remove_file, run_command, write_file,
}
import /src/main {
  boot_id, copy_of, expect_listed, machine, save_as, succeed, with_file, with_windows, write_copy,
}

with Machine = machine()

test "the last window to quit doesn't erase the rest" with scenarios {
  with_windows(`{"a": 0, "b": 0, "l": ["x"]}`, () => {
    write_copy(1, `{"a": 1, "b": 0, "l": []}`)
    write_copy(2, `{"a": 0, "b": 2, "l": ["x", "y"]}`)
    write_copy(3, `{"l":["x"],"b":0,"a":0}`)
    first = copy_of(1)
    for window in 1..=3 {
      expect run_command("close s --pid 90{window}") == CommandResult {}
    }

    expect read_file("s") == `{"a": 1, "b": 2, "l": ["y"]}`
    expect read_file(first) is none
  })
}

test "a change that was saved once isn't made again" with scenarios {
  with_file(`{"l": []}`, () => {
    _ = succeed("open s --pid 901")
    save_as(1, `{"l": ["x"]}`)
    write_file("s", `{"l": []}`)
    save_as(1, `{"l": ["x", "y"]}`)
    expect read_file("s") == `{"l": ["y"]}`
  })
}

test "a missing file is only made by a change" with scenarios {
  with_windows("", () => {
    remove_file("s")
    save_as(1, `{ }`)
    expect read_file("s") is none
    save_as(1, `{"a":1}`)
    expect read_file("s") == "\{\n  \"a\": 1\n}\n"
  })
}

test "nothing is saved or removed while a file is broken" with scenarios {
  with_windows(`{"a": 0}`, () => {
    write_copy(1, `{"a": 1}`)
    damage = [("s", `{"a"`), ("s.rules", "["), (copy_of(1), ""), ("s.windows/ledger.json", "")]
    (path, broken) = damage[each(0..4)]
    write_file(path, broken)
    before = (read_file("s"), read_file(copy_of(1)))
    outcome = run_command("close s --pid 901")
    expect outcome.exit_code == 1 and outcome.stderr.contains("/{path}: ")
    expect (read_file("s"), read_file(copy_of(1))) == before
  })
}

test "a copy that's deleted or discarded changes nothing" with scenarios {
  with_windows(`{"a": 0}`, () => {
    remove_file(copy_of(1))
    write_copy(2, `{"a": 2}`)
    _ = succeed("close s --pid 901")
    _ = succeed("discard s 2")
    expect read_file("s") == `{"a": 0}`
    expect run_command("save s --pid 902")
      == CommandResult { exit_code: 1, stderr: "manywin: process 902 has no copy of s\n" }
    expect run_command("open s --pid 999")
      == CommandResult { exit_code: 1, stderr: "manywin: process 999 isn't running\n" }
    expect run_command("open s").exit_code == 2
  })
}

test "two windows at once act as if they took turns" with scenarios {
  with_windows(`{"a": 0, "l": []}`, () => {
    write_copy(1, `{"a": 1, "l": ["x"]}`)
    write_copy(2, `{"a": 2, "l": ["y"]}`)
    check_concurrent("save s --pid 901", "close s --pid 902")
  })
}

test "the latest change wins at a save, a close or a recovery, and only once" with scenarios {
  with_windows(`{"lastDir":"/a","font":11}`, () => {
    write_file("s.rules", `{"latest":["/lastDir"]}`)
    save_as(2, `{"lastDir":"/b","font":11}`)
    save_as(1, `{"lastDir":"/c","font":11}`)
    expect read_file("s") == `{"lastDir":"/c","font":11}`
    save_as(2, `{"lastDir":"/d","font":11}`)
    save_as(1, `{"lastDir":"/c","font":14}`)
    expect read_file("s") == `{"lastDir":"/d","font":14}`

    write_copy(1, `{"lastDir":"/e","font":14}`)
    expect run_command("close s --pid 901") == CommandResult {}
    expect read_file("s") == `{"lastDir":"/e","font":14}`

    write_copy(3, `{"lastDir":"/f","font":11}`)
    write_file(boot_id, "second\n")
    expect run_command("recover s") == CommandResult {}
    expect read_file("s") == `{"lastDir":"/f","font":14}`
    expect_listed([])
  })
}

test "shuffling a set or repeating its member isn't a change to it" with scenarios {
  with_windows(`{"words": ["yak", "zoo"]}`, () => {
    write_file("s.rules", `{"sets":["/words"]}`)
    save_as(2, `{"words":["zoo","yak","moo"]}`)
    for saved in [`{"words":["ant","zoo","ant"]}`, `{"words":["zoo","ant"]}`] {
      save_as(1, saved)
      expect read_file("s") == `{"words": ["zoo", "moo", "ant"]}`
    }

    expect_listed([])
  })
}
