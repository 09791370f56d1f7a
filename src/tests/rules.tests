// The rules file, and the rules that are refused.
import server/scenarios { CommandResult, read_file, run_command, write_file }
import /src/main { machine, save_as, succeed, with_file, with_windows, write_copy }

with Machine = machine()

test "an object that's declared a single value comes whole from one window" with scenarios {
  with_windows(`{"w": {"x": 0, "y": 0}}`, () => {
    write_file("s.rules", `{"singles": ["/w"]}`)
    save_as(1, `{"w": {"x": 1, "y": 0}}`)
    save_as(2, `{"w": {"x": 0, "y": 2}}`)
    expect read_file("s") == `{"w": {"x": 1, "y": 0}}`
    _ = succeed("take s 1")
    expect read_file("s") == `{"w": {"x": 0, "y": 2}}`
  })
}

test "a rule that can't be followed is refused, and not ignored" with scenarios {
  with_windows(`{"~at": 0, "at": [0, 0], "size": 0}`, () => {
    saved = `{"~at": 1, "at": [1, 0], "size": 0}`
    save_as(1, saved)
    write_file("s.rules", `{"groups": {"g": ["X", "/size"]}}`.replace("X", each("/at/0", "/~at")))
    write_copy(2, `{"~at": 0, "at": [0, 0], "size": 2}`)
    outcome = run_command("close s --pid 902")
    expect outcome.exit_code == 1 and outcome.stderr.contains("/s.rules: ")
    expect read_file("s") == saved
  })
}

test "a name inside an array is refused, even if it isn't a position" with scenarios {
  (rules, name) = each(
    (`{"keys":{"/recent":"file"},"latest":["/recent/line"]}`, "/recent/line"),
    (`{"latest":["/recent/*/line"]}`, "/recent/*/line"),
    (`{"groups":{"cursor":["/recent/line","/find"]}}`, "/recent/line"),
  )
  with_file(`{"recent":[{"file":"a","line":1}],"find":{"line":1}}`, () => {
    write_file("s.rules", rules)
    stderr = "manywin: /here/s.rules: {name} is inside an array, so name all of /recent\n"
    expect run_command("open s --pid 901") == CommandResult { exit_code: 1, stderr }

    write_file(
      "s.rules",
      `{"keys":{"/recent":"file"},"latest":["/recent","/find/line","/absent/line"]}`,
    )
    _ = succeed("open s --pid 901")
  })
}

test "an array isn't taken if a group has since named a place in it" with scenarios {
  with_windows(`{"at": null, "size": 0}`, () => {
    save_as(1, `{"at": false, "size": 1}`)
    save_as(2, `{"at": [2], "size": 0}`)
    write_file("s.rules", `{"groups": {"g": ["/at/0", "/size"]}}`)
    outcome = run_command(each("take s 1", "take s 1 --restore"))
    expect outcome.stderr.contains("/s.rules: /at/0 is inside an array")
    expect read_file("s") == `{"at": false, "size": 1}`
  })
}

test "a keyed list can't be a set too" with scenarios {
  with_file(`{"recent": []}`, () => {
    write_file("s.rules", `{"keys": {"/recent": "file"}, "sets": ["/recent"]}`)
    outcome = run_command("open s --pid 901")
    expect outcome.exit_code == 1 and outcome.stderr.contains("/recent is given two treatments")
  })
}
