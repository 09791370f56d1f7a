// Reboots, kills, power cuts and failing disks.
import sim
import server/scenarios { CommandResult, check_all_or_nothing, read_file, run_command, write_file }
import /src/main {
  boot_id, copy_of, machine, save_as, succeed, with_file, with_windows, write_copy,
}

with Machine = machine()

test "after a reboot, the next window starts with what the old ones had saved" with scenarios {
  with_windows(`{"a": 0}`, () => {
    write_copy(1, `{"a"`)
    write_copy(2, `{"a": 2}`)
    _ = succeed("recover s")
    expect read_file("s") == `{"a": 0}`
    expect succeed("status s").contains("window 3 (process 903, nothing to merge)")

    // The new process even has an old one's pid and start time.
    write_file(boot_id, "second\n")
    opened = run_command("open s --pid 901")
    expect opened.exit_code == 0 and opened.stderr.starts_with("manywin: window 1 has quit, but")
    expect read_file(copy_of(4)) == `{"a": 2}` and read_file(copy_of(1)) == `{"a"`
    expect succeed("status s").starts_with("window 1 (has quit, not merged yet)")

    expect run_command("recover s").exit_code == 1
    _ = succeed("discard s 1")
    _ = succeed("recover s")
    expect succeed("status s").lines().size == 1
  })
}

test "a recovered window's clash is mentioned until it's settled" with scenarios {
  with_windows(`{"a": 0}`, () => {
    for window in 1..=2 { write_copy(window, "\{\"a\": {window}}") }
    write_file(boot_id, "second\n")
    expect run_command("recover s").stderr.starts_with("manywin: 1 clash to settle")
    write_file("s", `{"a": 2}`)
    expect succeed("clashes s") == "" and run_command("recover s") == CommandResult {}
  })
}

test "whatever fails, a command happens whole or not at all" with scenarios {
  set_time_limit(120s)
  with_windows(`{"a": 0, "l": []}`, () => {
    save_as(1, `{"a": 1, "l": []}`)
    save_as(2, `{"a": 2, "l": []}`)
    write_copy(3, `{"a": 3, "l": ["x"]}`)
    check_all_or_nothing(each("save s --pid 903", "take s 1"), reads: ["status s", "clashes s"])
  })
}

test "an interrupted close loses nothing, and brings nothing back" with scenarios {
  set_time_limit(120s)
  with_windows(`{"l": []}`, () => {
    write_copy(1, `{"l": ["x"]}`)
    _ = simulate(() => run_command("close s --pid 901"))
    was_merged = read_file("s") == `{"l": ["x"]}`
    if was_merged { write_file("s", `{"l": []}`) }
    write_file(boot_id, "second\n")
    _ = succeed("recover s")
    expect read_file("s") == if was_merged { `{"l": []}` } else { `{"l": ["x"]}` }
  })
}

test "an interrupted open can be repeated" with scenarios {
  set_time_limit(120s)
  with_file(`{"a": 0}`, () => {
    _ = simulate(() => run_command("open s --pid 901"))
    expect read_file(succeed("open s --pid 901").trim()) == `{"a": 0}`
  })
}
