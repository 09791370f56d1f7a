// These tests run the real main on a simulated machine, whose settings file is called s.
import json
import sim
import unix { FakeMachine, ProcessInfo }
import ./tests/support/model { Edit, Few, Model, Subject }
import ./tests/support/clash_list { Listed }
import ./tests/support/shorthand { keyed_entries }
import server/scenarios {
  CommandResult, check_all_or_nothing, check_concurrent, main_host, read_file, remove_file,
  run_command, write_file,
}

const boot_id = "/proc/sys/kernel/random/boot_id"

fn machine() -> FakeMachine {
  FakeMachine {
    processes: Map.of(
      [901, 902, 903],
      pid => (pid, ProcessInfo { name: "editor", parent: 1, memory: none, start_time: 5 }),
    ),
  }
}

with Machine = machine()

fn with_file(text: Str, scene: fn()) {
  scenarios.run(main, autostart: false, files: [("s", text), (boot_id, "first\n")], scene)
}

fn succeed(command: Str) -> Text {
  outcome = run_command(command)
  expect outcome == CommandResult { ..outcome, exit_code: 0 }
  outcome.stdout
}

// The path of the window's copy, whose folder is named for the window's number.
fn copy_of(window: Int) -> Text {
  paths = main_host().edit_disk(disk => disk.files.keys()).filter(path => {
    path.ends_with("/s")
      and path.trim_prefix("s.windows/").split_in(number_ends).first() == "{window}"
  })

  [path] = paths else panic("an open window has one copy")
  path
}

const number_ends = ascii_set("-/")

// Process 901 gets window 1, and so on.
fn with_windows(text: Str, scene: fn()) {
  with_file(text, () => {
    for window in 1..=3 {
      expect succeed("open s --pid 90{window}").ends_with("/{copy_of(window)}\n")
    }

    scene()
  })
}

fn listed_clashes() -> List<Listed> {
  clash_list.parse(succeed("clashes s").lines().map(line => copy line))
}

fn write_copy(window: Int, text: Str) { write_file(copy_of(window), text) }

fn save_as(window: Int, text: Str) {
  write_copy(window, text)
  _ = succeed("save s --pid 90{window}")
}

test "the last window to quit doesn't erase the rest" with scenarios {
  with_windows(`{"a": 0, "b": 0, "l": ["x"]}`, () => {
    write_copy(1, `{"a": 1, "b": 0, "l": []}`)
    write_copy(2, `{"a": 0, "b": 2, "l": ["x", "y"]}`)
    write_copy(3, `{"l":["x"],"b":0,"a":0}`)
    first = copy_of(1)
    for window in 1..=3 {
      expect run_command("close s --pid 90{window}") == CommandResult {}
    }

    expect read_file("s") == `{"a": 1, "b": 2, "l": ["y"]}`
    expect read_file(first) is none
  })
}

test "a change that was saved once isn't made again" with scenarios {
  with_file(`{"l": []}`, () => {
    _ = succeed("open s --pid 901")
    save_as(1, `{"l": ["x"]}`)
    write_file("s", `{"l": []}`)
    save_as(1, `{"l": ["x", "y"]}`)
    expect read_file("s") == `{"l": ["y"]}`
  })
}

test "a missing file is only made by a change" with scenarios {
  with_windows("", () => {
    remove_file("s")
    save_as(1, `{ }`)
    expect read_file("s") is none
    save_as(1, `{"a":1}`)
    expect read_file("s") == "\{\n  \"a\": 1\n}\n"
  })
}

test "nothing is saved or removed while a file is broken" with scenarios {
  with_windows(`{"a": 0}`, () => {
    write_copy(1, `{"a": 1}`)
    damage = [("s", `{"a"`), ("s.rules", "["), (copy_of(1), ""), ("s.windows/ledger.json", "")]
    (path, broken) = damage[each(0..4)]
    write_file(path, broken)
    before = (read_file("s"), read_file(copy_of(1)))
    outcome = run_command("close s --pid 901")
    expect outcome.exit_code == 1 and outcome.stderr.contains("/{path}: ")
    expect (read_file("s"), read_file(copy_of(1))) == before
  })
}

test "a copy that's deleted or discarded changes nothing" with scenarios {
  with_windows(`{"a": 0}`, () => {
    remove_file(copy_of(1))
    write_copy(2, `{"a": 2}`)
    _ = succeed("close s --pid 901")
    _ = succeed("discard s 2")
    expect read_file("s") == `{"a": 0}`
    expect run_command("save s --pid 902")
      == CommandResult { exit_code: 1, stderr: "manywin: process 902 has no copy of s\n" }
    expect run_command("open s --pid 999")
      == CommandResult { exit_code: 1, stderr: "manywin: process 999 isn't running\n" }
    expect run_command("open s").exit_code == 2
  })
}

test "an older window's save isn't merged as a new window's, once the ledger is gone"
    with scenarios {
  loaded = `{"theme": "plain", "recent": ["a", "b"]}`
  with_file(loaded, () => {
    older = succeed("open s --pid 901").trim()
    _ = succeed("open s --pid 902")
    write_copy(2, `{"theme": "dark", "recent": ["b"]}`)
    _ = succeed("close s --pid 902")
    for path in [copy_of(1), "s.windows/ledger.json"] { remove_file(path) }
    main_host().edit_disk(disk => disk.folders.retain((path, _) => not path.contains("s.windows")))

    _ = succeed("open s --pid 903")
    expect succeed("status s").starts_with("window 1 (process 903, ")
    write_file(older.trim_prefix("/here/"), loaded)
    _ = succeed("close s --pid 903")
    expect read_file("s") == `{"theme": "dark", "recent": ["b"]}`

    outcome = run_command(each("save s --pid 901", "close s --pid 901"))
    expect outcome.exit_code == 1 and outcome.stderr.contains("{older} has to be merged by hand")
    expect read_file(older) == loaded
  })
}

const untagged_ledger = `
  {"ledger": {"last_window": 1, "windows": [
    {"number": 1, "owners": [{"pid": 901, "start_time": 5, "boot": "first"}], "base": "{\"a\": 0}"}
  ]}}
  `

test "a window that was opened before there were tags still works" with scenarios {
  with_file(`{"a": 0, "b": 0}`, () => {
    write_file("s.windows/ledger.json", untagged_ledger)
    write_file("s.windows/1/s", `{"a": 1}`)
    _ = succeed("open s --pid 902")
    save_as(2, `{"a": 0, "b": 2}`)
    expect succeed("open s --pid 901") == "/here/s.windows/1/s\n"
    _ = succeed("close s --pid 901")
    expect read_file("s") == `{"a": 1, "b": 2}` and read_file("s.windows/1/s") is none
  })
}

test "an object that's declared a single value comes whole from one window" with scenarios {
  with_windows(`{"w": {"x": 0, "y": 0}}`, () => {
    write_file("s.rules", `{"singles": ["/w"]}`)
    save_as(1, `{"w": {"x": 1, "y": 0}}`)
    save_as(2, `{"w": {"x": 0, "y": 2}}`)
    expect read_file("s") == `{"w": {"x": 1, "y": 0}}`
    _ = succeed("take s 1")
    expect read_file("s") == `{"w": {"x": 0, "y": 2}}`
  })
}

test "a rule that can't be followed is refused, and not ignored" with scenarios {
  with_windows(`{"~at": 0, "at": [0, 0], "size": 0}`, () => {
    saved = `{"~at": 1, "at": [1, 0], "size": 0}`
    save_as(1, saved)
    write_file("s.rules", `{"groups": {"g": ["X", "/size"]}}`.replace("X", each("/at/0", "/~at")))
    write_copy(2, `{"~at": 0, "at": [0, 0], "size": 2}`)
    outcome = run_command("close s --pid 902")
    expect outcome.exit_code == 1 and outcome.stderr.contains("/s.rules: ")
    expect read_file("s") == saved
  })
}

test "a name inside an array is refused, even if it isn't a position" with scenarios {
  (rules, name) = each(
    (`{"keys":{"/recent":"file"},"latest":["/recent/line"]}`, "/recent/line"),
    (`{"latest":["/recent/*/line"]}`, "/recent/*/line"),
    (`{"groups":{"cursor":["/recent/line","/find"]}}`, "/recent/line"),
  )
  with_file(`{"recent":[{"file":"a","line":1}],"find":{"line":1}}`, () => {
    write_file("s.rules", rules)
    stderr = "manywin: /here/s.rules: {name} is inside an array, so name all of /recent\n"
    expect run_command("open s --pid 901") == CommandResult { exit_code: 1, stderr }

    write_file(
      "s.rules",
      `{"keys":{"/recent":"file"},"latest":["/recent","/find/line","/absent/line"]}`,
    )
    _ = succeed("open s --pid 901")
  })
}

test "an array isn't taken if a group has since named a place in it" with scenarios {
  with_windows(`{"at": null, "size": 0}`, () => {
    save_as(1, `{"at": false, "size": 1}`)
    save_as(2, `{"at": [2], "size": 0}`)
    write_file("s.rules", `{"groups": {"g": ["/at/0", "/size"]}}`)
    outcome = run_command(each("take s 1", "take s 1 --restore"))
    expect outcome.stderr.contains("/s.rules: /at/0 is inside an array")
    expect read_file("s") == `{"at": false, "size": 1}`
  })
}

test "two windows at once act as if they took turns" with scenarios {
  with_windows(`{"a": 0, "l": []}`, () => {
    write_copy(1, `{"a": 1, "l": ["x"]}`)
    write_copy(2, `{"a": 2, "l": ["y"]}`)
    check_concurrent("save s --pid 901", "close s --pid 902")
  })
}

fn with_clashes(scene: fn()) {
  with_windows(`{"theme": "plain", "w": {"x": 0, "size": 0}, "l": ["a", "b", "c"]}`, () => {
    write_file("s.rules", `{"groups": {"geometry": ["/w"]}}`)
    save_as(1, `{"theme": "dark", "w": {"x": 1, "size": 0}, "l": ["a", "c", "b"]}`)
    save_as(2, `{"theme": "light", "w": {"x": 0, "size": 2}, "l": ["b", "a", "c"]}`)
    save_as(3, `{"w": {"x": 0, "size": 0}, "l": ["a", "b", "c"]}`)
    scene()
  })
}

test "clashes are listed by setting, and taken or dropped by number" with scenarios {
  with_clashes(() => {
    expect run_command("close s --pid 902").stderr.starts_with("manywin: 4 clashes to settle")
    expect succeed("clashes s").lines() == [
      "/theme",
      `  in the file: "dark"`,
      `  [1] from window 2: "light"`,
      "  [4] from window 3: not set",
      "geometry",
      "  in the file: /w/x = 1, /w/size = 0",
      "  [2] from window 2: /w/x = 0, /w/size = 2",
      "/l",
      `  in the file: ["a","c","b"]`,
      `  [3] as ordered by window 2: ["b","a","c"]`,
    ]

    for command in ["take s 2", "take s 3", "drop s 1 4"] { _ = succeed(command) }
    expect read_file("s") == `{"theme": "dark", "w": {"x": 0, "size": 2}, "l": ["b", "a", "c"]}`
    expect succeed("clashes s") == ""
  })
}

fn with_panel(scene: fn()) {
  with_windows(`{"p": {"w": 1, "tabs": ["a", "b"]}}`, () => {
    write_file("s.rules", `{"groups": {"panel": ["/p"]}}`)
    scene()
  })
}

// `returning` is how the message names the entries.
fn expect_take_refused(number: Int, returning: Str) {
  before = (read_file("s"), read_file("s.windows/ledger.json"))
  outcome = run_command("take s {number}")
  expect outcome.exit_code == 1 and outcome.stderr.contains("would bring back {returning}, which")
  expect outcome.stderr.contains("--restore")
  expect (read_file("s"), read_file("s.windows/ledger.json")) == before
}

test "an older window's group isn't taken with an entry that was removed" with scenarios {
  with_panel(() => {
    save_as(2, `{"p": {"w": 1, "tabs": ["b"]}}`)
    save_as(1, `{"p": {"w": 2, "tabs": ["a", "b"]}}`)
    expect_take_refused(1, `"a" to /p/tabs`)
    expect succeed("clashes s").lines() == [
      "panel",
      `  in the file: /p/w = 1, /p/tabs = ["b"]`,
      `  [1] from window 1: /p/w = 2, /p/tabs = ["a","b"]`,
    ]

    _ = succeed("take s 1 --restore")
    expect read_file("s") == `{"p": {"w": 2, "tabs": ["a", "b"]}}` and succeed("clashes s") == ""
  })
}

test "an addition that's still waiting is taken, even after a later save" with scenarios {
  with_panel(() => {
    save_as(2, `{"p": {"w": 5, "tabs": ["a", "b"]}}`)
    save_as(1, `{"p": {"w": 1, "tabs": ["a", "b", "c"]}}`)
    save_as(1, `{"p": {"w": 2, "tabs": ["a", "b", "c"]}}`)
    _ = succeed(each("take s 2", "take s 2 --restore"))
    expect read_file("s") == `{"p": {"w": 2, "tabs": ["a", "b", "c"]}}`
  })
}

test "an addition that was merged and then removed isn't taken" with scenarios {
  with_panel(() => {
    save_as(1, `{"p": {"w": 1, "tabs": ["a", "b", "c"]}}`)
    write_file("s", `{"p": {"w": 1, "tabs": ["a", "b"]}}`)
    save_as(1, `{"p": {"w": 2, "tabs": ["a", "b", "c"]}}`)
    expect_take_refused(1, `"c" to /p/tabs`)
  })
}

test "a list that was false for a while isn't taken with a removed entry" with scenarios {
  with_windows(`{"l": ["a", "b"]}`, () => {
    save_as(2, `{"l": false}`)
    save_as(1, `{"l": ["a", "b", "c"]}`)
    expect_take_refused(1, `"a", "b" to /l`)
    save_as(2, `{"l": ["b"]}`)
    expect_take_refused(1, `"a" to /l`)
  })
}

test "a position has no entries to bring back" with scenarios {
  with_windows(`{"at": [10, 20], "size": [800, 600]}`, () => {
    write_file("s.rules", `{"groups": {"geometry": ["/at", "/size"]}}`)
    save_as(2, `{"at": [30, 40], "size": [800, 600]}`)
    save_as(1, `{"at": [10, 20], "size": [900, 600]}`)
    _ = succeed("take s 1")
    expect read_file("s") == `{"at": [10, 20], "size": [900, 600]}`
  })
}

test "a wrong number settles nothing" with scenarios {
  with_clashes(() => {
    before = succeed("clashes s")
    expect run_command("take s 9").exit_code == 1 and run_command("drop s 1 9").exit_code == 1
    expect run_command("drop s").exit_code == 2 and run_command("drop s 1 --all").exit_code == 2
    expect succeed("clashes s") == before
    _ = succeed("drop s --all")
    expect succeed("clashes s") == ""
  })
}

test "a damaged clash is reported, and can be dropped" with scenarios {
  with_clashes(() => {
    ledger = read_file("s.windows/ledger.json") else panic("the clashes are in the ledger")
    (whole, damaged) = each((`light\"`, "light"), (`["/theme"]`, `[""]`))
    write_file("s.windows/ledger.json", ledger.replace(whole, damaged))
    write_copy(1, `{}`)
    before = read_file("s")
    outcome = run_command(each("clashes s", "take s 2", "close s --pid 901"))
    expect outcome.exit_code == 1 and outcome.stderr.contains("ledger.json: clash 1 is damaged")
    expect read_file("s") == before and read_file(copy_of(1)) == `{}`
    _ = succeed("drop s 1 4")
    _ = succeed("take s 2")
  })
}

test "settling takes turns with a save" with scenarios {
  with_clashes(() => {
    write_copy(3, `{"new": 1, "w": {"x": 0, "size": 0}, "l": ["a", "b"]}`)
    check_concurrent("take s 3", "save s --pid 903")
  })
}

test "after a reboot, the next window starts with what the old ones had saved" with scenarios {
  with_windows(`{"a": 0}`, () => {
    write_copy(1, `{"a"`)
    write_copy(2, `{"a": 2}`)
    _ = succeed("recover s")
    expect read_file("s") == `{"a": 0}`
    expect succeed("status s").contains("window 3 (process 903, nothing to merge)")

    // The new process even has an old one's pid and start time.
    write_file(boot_id, "second\n")
    opened = run_command("open s --pid 901")
    expect opened.exit_code == 0 and opened.stderr.starts_with("manywin: window 1 has quit, but")
    expect read_file(copy_of(4)) == `{"a": 2}` and read_file(copy_of(1)) == `{"a"`
    expect succeed("status s").starts_with("window 1 (has quit, not merged yet)")

    expect run_command("recover s").exit_code == 1
    _ = succeed("discard s 1")
    _ = succeed("recover s")
    expect succeed("status s").lines().size == 1
  })
}

test "a recovered window's clash is mentioned until it's settled" with scenarios {
  with_windows(`{"a": 0}`, () => {
    for window in 1..=2 { write_copy(window, "\{\"a\": {window}}") }
    write_file(boot_id, "second\n")
    expect run_command("recover s").stderr.starts_with("manywin: 1 clash to settle")
    write_file("s", `{"a": 2}`)
    expect succeed("clashes s") == "" and run_command("recover s") == CommandResult {}
  })
}

test "whatever fails, a command happens whole or not at all" with scenarios {
  set_time_limit(120s)
  with_windows(`{"a": 0, "l": []}`, () => {
    save_as(1, `{"a": 1, "l": []}`)
    save_as(2, `{"a": 2, "l": []}`)
    write_copy(3, `{"a": 3, "l": ["x"]}`)
    check_all_or_nothing(each("save s --pid 903", "take s 1"), reads: ["status s", "clashes s"])
  })
}

test "an interrupted close loses nothing, and brings nothing back" with scenarios {
  set_time_limit(120s)
  with_windows(`{"l": []}`, () => {
    write_copy(1, `{"l": ["x"]}`)
    _ = simulate(() => run_command("close s --pid 901"))
    was_merged = read_file("s") == `{"l": ["x"]}`
    if was_merged { write_file("s", `{"l": []}`) }
    write_file(boot_id, "second\n")
    _ = succeed("recover s")
    expect read_file("s") == if was_merged { `{"l": []}` } else { `{"l": ["x"]}` }
  })
}

test "an interrupted open can be repeated" with scenarios {
  set_time_limit(120s)
  with_file(`{"a": 0}`, () => {
    _ = simulate(() => run_command("open s --pid 901"))
    expect read_file(succeed("open s --pid 901").trim()) == `{"a": 0}`
  })
}

type WindowNumber = Int where 1 <= it <= 3
type Step = add | remove(u8) | to_front(u8) | move_and_resize(Bool, Bool) | take_clashes

data Preferences is json.Json { recent: List<Text> = [], x: Int = 0, width: Int = 0 }

test "three windows never lose an entry, bring one back or mix a group" (
  steps: List<(WindowNumber, Step)>,
) with scenarios {
  set_time_limit(120s)
  start = Preferences { recent: ["a", "b", "c"] }
  with_windows(json.encode(start), () => {
    write_file("s.rules", `{"groups": {"geometry": ["/x", "/width"]}}`)
    var in_memory = List.filled(3, start)
    var wanted = Set.of(start.recent)
    var geometries = Set.of([(0, 0)])
    for at, (window, step) in steps {
      edit own = in_memory[window - 1]
      match step {
        :add => {
          own.recent.insert(0, "file {at}")
          wanted.add("file {at}")
        }
        :remove(_) | :to_front(_) if own.recent.is_empty() => {}
        :remove(index) => _ = wanted.swap_remove(own.recent.remove(Int(index) % own.recent.size))
        :to_front(index) => {
          entry = own.recent.remove(Int(index) % own.recent.size)
          own.recent.insert(0, entry)
        }
        :move_and_resize(moves, resizes) => {
          if moves { own.x = at + 1 }
          if resizes { own.width = at + 1 }
          geometries.add((own.x, own.width))
        }
        :take_clashes => for line in succeed("clashes s").lines() {
          if line.strip_prefix("  [") is some(rest)
              and succeed("clashes s").contains("  [{rest.cut(']').0}]") {
            _ = succeed("take s {rest.cut(']').0}")
          }
        }
      }

      save_as(window, json.encode(own))
      file = json.decode<Preferences>(read_file("s") else panic("the file is gone"))
      expect file.recent.sorted() == wanted.keys().sorted()
      expect geometries.has((file.x, file.width))
    }
  })
}

// It's none for an order, which the model leaves out.
fn subject_of(clash: Listed) -> Subject? {
  subject = copy Subject.all.first_where(one => one.heading == clash.heading)
  expect subject is not none and (not clash.is_order or subject == :recent)
  if clash.is_order { none } else { subject }
}

// A process, and the window that it opened last.
data Seat {
  window: Int,
  base: Text,  // It may have an empty section, which `mine` then removes by leaving it out.
  mine: model.Preferences,
  is_dead: Bool = false,
}

type Ending = unsaved | saved | closed | killed

type Event = in_window(WindowNumber, Edit, Ending) | by_hand(Edit) | settled(Few, Bool) | recovered

data Day {
  model: Model,
  seats: Map<Int, Seat> = Map(),
  last_window: Int = 0,
  // the windows that changed their list while all of it was waiting
  may_wait_in_order: Set<Int> = Set(),
}

fn shared_preferences() -> model.Preferences {
  json.decode<model.Preferences>(read_file("s") else panic("the file is gone"))
}

fn seen() -> model.Seen {
  json.decode<model.Seen>(read_file("s") else panic("the file is gone"))
}

// The real merge has just been made.
fn Day.merge(edit self, pid: Int) {
  edit seat = @seats[pid]
  base = json.decode<model.Preferences>(seat.base)
  if @model.waiting.has((seat.window, :recent)) and base.recent != seat.mine.recent {
    @may_wait_in_order.add(seat.window)
  }

  @model.save(seat.window, base, seat.mine, seen())
  seat.base = seat.mine.text()
}

// The oldest goes first. Each is saved to see the list's order after it, and that's then undone.
fn Day.merge_the_dead(edit self) {
  before = ["s", "s.windows/ledger.json"].filter_map(path => (copy path, try read_file(path)))
  for pid in @seats.keys().sorted_by(pid => @seats[pid].window) {
    if not @seats[pid].is_dead { continue }
    _ = succeed("save s --pid {pid}")
    @merge(pid)
    _ = @seats.swap_remove(pid)
  }

  for (path, text) in before { write_file(path, text) }
}

fn Day.open(edit self, pid: Int) {
  @merge_the_dead()
  @last_window += 1
  expect succeed("open s --pid {pid}").ends_with("/{copy_of(@last_window)}\n")
  base = read_file(copy_of(@last_window)) else panic("a window has a copy")
  expect base == read_file("s")
  @seats[pid] = Seat { window: @last_window, base, mine: shared_preferences() }
}

fn Day.work(edit self, pid: Int, change: Edit, ending: Ending) {
  if @seats.get(pid)?.is_dead else true { @open(pid) }
  @seats[pid].mine.apply(change)
  write_copy(@seats[pid].window, @seats[pid].mine.text())
  match ending {
    :unsaved => {}
    :saved | :closed => {
      (seat, before, had) = (copy @seats[pid], read_file("s"), shared_preferences())
      _ = succeed("{if ending is :saved { "save" } else { "close" }} s --pid {pid}")
      if json.normalize(seat.mine.text()) == json.normalize(seat.base) {
        expect read_file("s") == before
      }

      // If only one side changed the list, it has that side's order.
      loaded = json.decode<model.Preferences>(seat.base).recent
      if had.recent == loaded { expect shared_preferences().recent == seat.mine.recent }
      if seat.mine.recent == loaded { expect shared_preferences().recent == had.recent }
      @merge(pid)
      if ending is :closed { _ = @seats.swap_remove(pid) }
    }
    :killed => {
      // Another process has its pid now.
      edit process = Machine.processes[pid]
      process.start_time = process.start_time.map(time => time + 1)
      @seats[pid].is_dead = true
    }
  }
}

fn Day.live_through(edit self, event: Event) {
  match event {
    :in_window(number, change, ending) => @work(900 + number, change, ending)
    :by_hand(change) => {
      @model.file = shared_preferences()
      @model.file.apply(change)
      write_file("s", @model.file.text())
    }
    :settled(choice, takes) => {
      listed = listed_clashes()
      if listed.is_empty() { return }
      clash = listed[choice % listed.size]
      var command = "{if takes { "take" } else { "drop" }} s {clash.number}"
      if takes
          and subject_of(clash) is some(subject)
          and @model.would_bring_back(clash.windows, subject) {
        before = (read_file("s"), listed_clashes())
        expect run_command(command).exit_code == 1 and (read_file("s"), listed_clashes()) == before
        if choice == 0 { return }
        command += " --restore"
      }

      _ = succeed(command)
      if subject_of(clash) is some(subject) { @model.settle(clash.windows[0], subject, takes) }
    }
    :recovered => {
      @merge_the_dead()
      _ = succeed("recover s")
    }
  }

  @model.follow(seen())
  @model.forget_met()
  expect shared_preferences().without_order() == @model.file.without_order()
  var waiting = Set<(Int, Subject, Text)>()
  for clash in listed_clashes() {
    expect subject_of(clash) is not none
      or not @model.has_latest
      or clash.windows.all(window => @may_wait_in_order.has(window))
    subject = subject_of(clash) else continue
    for window in clash.windows { waiting.add((window, subject, clash.value)) }
  }

  expect waiting == Set.of(
    @model.waiting.map(((window, subject), mine) => (window, subject, mine.shown(subject)))
  )
}

type Events = List<Event> where it.size <= 40

test "windows that save, close, die and reopen agree with a plain model" (events: Events)
    with scenarios {
  set_time_limit(120s)
  check_day(events, has_latest: false)
}

test "they agree with it too where the latest save wins" (events: Events) with scenarios {
  set_time_limit(120s)
  check_day(events, has_latest: true)
}

fn check_day(events: Events, has_latest: Bool) {
  start = model.Preferences {
    recent: ["file 0", "file 1", "file 0", "file 2"],
    spelling: model.Spelling { language: 1, words: ["word 1", "word 0"] },
    window: model.Geometry { tabs: ["tab 0", "tab 1", "tab 0"] },
  }

  with_file(start.text(), () => {
    latest = if has_latest { model.latest_part } else { "" }
    write_file("s.rules", model.rules_text.replace(`"sets"`, latest + `"sets"`))
    var day = Day { model: Model { file: start, has_latest } }
    for pid in 901..=903 { day.open(pid) }
    for event in events { day.live_through(event) }

    // Whatever is still in a copy is merged after a reboot.
    write_file(boot_id, "second\n")
    for _, edit seat in day.seats { seat.is_dead = true }
    day.live_through(:recovered)
    for choice in 0..=3 { day.live_through(:settled(choice, true)) }
    expect succeed("status s").lines().size == 1
  })
}

const by_file = `{"keys": {"/recent": "file"}}`

fn recent(entries: Str) -> Text { "\{\"recent\": [{entries}]}" }

// Three windows have loaded a keyed list of these entries.
fn with_recent(entries: Str, scene: fn()) {
  with_windows(recent(entries), () => {
    write_file("s.rules", by_file)
    scene()
  })
}

fn expect_recent(entries: Str) {
  expect json.normalize(try read_file("s")) == json.normalize(recent(entries))
}

test "a keyed list's edits, moves, additions and removals all count" with scenarios {
  with_recent(`{"file":"a","line":1,"pin":false},"a",{"file":"b","line":1},{"file":"c"}`, () => {
    save_as(2, recent(`{"file":"a","line":1,"pin":true},"a",{"file":"b","line":4}`))
    save_as(
      1,
      recent(
        `{"file":"d"},{"file":"b","line":1},{"file":"a","line":9,"pin":false},"a",{"file":"c"}`
      ),
    )
    expect_recent(`{"file":"d"},{"file":"b","line":4},{"file":"a","line":9,"pin":true},"a"`)
    expect succeed("clashes s") == ""
  })
}

test "a keyed list that repeats an identity is one value" with scenarios {
  with_recent(`{"file":"a","line":1},{"file":"a","line":2},{"file":"b","line":1}`, () => {
    first = `{"file":"a","line":1},{"file":"a","line":2},{"file":"b","line":5}`
    second = `{"file":"a","line":2},{"file":"b","line":1}`
    save_as(2, recent(first))
    save_as(1, recent(second))
    expect_recent(first)
    expect succeed("clashes s").lines()
      == ["/recent", "  in the file: [{first}]", "  [1] from window 1: [{second}]"]
    _ = succeed("take s 1")
    expect_recent(second)
  })
}

test "a missing keyed list is an empty one, even beside a repeated identity" with scenarios {
  with_recent("", () => {
    save_as(1, `{}`)
    save_as(2, recent(`{"file":1},{"file":1}`))
    save_as(3, `{}`)
    expect_recent(`{"file":1},{"file":1}`)
    expect succeed("clashes s") == ""
  })
}

test "a keyed list can't be a set too" with scenarios {
  with_file(recent(""), () => {
    write_file("s.rules", `{"keys": {"/recent": "file"}, "sets": ["/recent"]}`)
    outcome = run_command("open s --pid 901")
    expect outcome.exit_code == 1 and outcome.stderr.contains("/recent is given two treatments")
  })
}

test "a keyed list in a group comes whole, and an edit doesn't bring an entry back" with scenarios {
  with_windows(panel(1, `{"file":"a","line":1},{"file":"b","line":1}`), () => {
    write_file("s.rules", `{"keys": {"/p/tabs": "file"}, "groups": {"panel": ["/p"]}}`)
    moved = panel(1, `{"file":"a","line":1},{"file":"b","line":5}`)
    resized = panel(2, `{"file":"a","line":1},{"file":"b","line":1}`)
    save_as(2, moved)
    save_as(1, resized)
    expect read_file("s") == moved
    _ = succeed("take s 1")
    expect read_file("s") == resized

    write_file("s", panel(2, `{"file":"b","line":1}`))
    save_as(1, panel(2, `{"file":"a","line":9},{"file":"b","line":1}`))
    expect_take_refused(2, `[file="a"] to /p/tabs`)
    expect succeed("clashes s").lines() == [
      "panel",
      `  in the file: /p/w = 2, /p/tabs = [{"file":"b","line":1}]`,
      `  [2] from window 1: /p/w = 2, /p/tabs = [{"file":"a","line":9},{"file":"b","line":1}]`,
    ]
  })
}

fn panel(width: Int, tabs: Str) -> Text { "\{\"p\":\{\"w\":{width},\"tabs\":[{tabs}]}}" }

fn expect_listed(lines: [Str]) { expect succeed("clashes s").lines() == lines }

// The take is refused even with --restore, and changes nothing.
fn expect_misfit(number: Int, reason: Str) {
  before = (read_file("s"), read_file("s.windows/ledger.json"))
  for flag in ["", " --restore"] {
    expect run_command("take s {number}{flag}")
      == CommandResult { exit_code: 1, stderr: "manywin: that can't be taken, since {reason}\n" }
  }

  expect (read_file("s"), read_file("s.windows/ledger.json")) == before
}

const commented_entries = `
    // work
    {"file": "a", "line": 1, /* keep */ "pin": false}, // notes
    { "file": "b", "line": 1 }
  `

test "only the member that clashes waits, and taking it changes nothing else" with scenarios {
  with_recent(commented_entries, () => {
    save_as(2, recent(`{"file":"a","line":5,"pin":false},{"file":"b","line":1}`))
    save_as(1, recent(`{"file":"a","line":9,"pin":true},{"file":"b","line":1}`))
    merged = commented_entries.replace("1, /*", "5, /*").replace("false", "true")
    expect read_file("s") == recent(merged)
    expect_listed([`/recent[file="a"]/line`, "  in the file: 5", "  [1] from window 1: 9"])
    save_as(2, recent(`{"file":"a","line":5,"pin":false},{"file":"b","line":3}`))
    _ = succeed("take s 1")
    expect read_file("s") == recent(merged.replace("5", "9").replace("1", "3"))
    expect_listed([])
  })
}

test "an edit to an entry that was removed waits whole, and needs --restore" with scenarios {
  with_recent(`{"file":"a","line":1},{"file":"b","line":1}`, () => {
    save_as(3, recent(`{"file":"b","line":1}`))
    save_as(1, recent(`{"file":"a","line":7},{"file":"b","line":2}`))
    save_as(2, recent(`{"file":"a","line":9},{"file":"b","line":1}`))
    expect_recent(`{"file":"b","line":2}`)
    expect_listed([
      `/recent[file="a"]`,
      "  in the file: not set",
      `  [1] from window 1: {"file":"a","line":7}`,
      `  [2] from window 2: {"file":"a","line":9}`,
    ])

    expect_take_refused(1, `[file="a"] to /recent`)
    _ = succeed("take s 1 --restore")
    expect_recent(`{"file":"b","line":2},{"file":"a","line":7}`)
    _ = succeed("take s 2")
    expect_recent(`{"file":"b","line":2},{"file":"a","line":9}`)
    expect_listed([])
  })
}

test "a removal that waits replaces that window's clashes on the entry's members" with scenarios {
  with_recent(`{"file":3,"line":1},{"file":4},{"file":5}`, () => {
    save_as(2, recent(`{"file":3,"line":5},{"file":4},{"file":5}`))
    save_as(1, recent(`{"file":3,"line":9},{"file":4},{"file":5}`))
    expect_listed(["/recent[file=3]/line", "  in the file: 5", "  [1] from window 1: 9"])
    save_as(1, recent(`{"file":4}`))
    expect_recent(`{"file":3,"line":5},{"file":4}`)
    expect_listed([
      "/recent[file=3]",
      `  in the file: {"file":3,"line":5}`,
      "  [2] from window 1: not set",
    ])

    _ = succeed("take s 2")
    expect_recent(`{"file":4}`)
    expect_listed([])
  })
}

test "two additions of one identity merge, and a member isn't taken without it" with scenarios {
  with_recent(`{"file":"a"}`, () => {
    save_as(2, recent(`{"file":"c","marks":["x"]},{"file":"a"}`))
    save_as(1, recent(`{"file":"c","marks":["y"],"pin":true},{"file":"a"}`))
    expect_recent(`{"file":"c","marks":["x"],"pin":true},{"file":"a"}`)
    (heading, waiting) = (`/recent[file="c"]/marks`, `  [1] from window 1: ["y"]`)
    expect_listed([heading, `  in the file: ["x"]`, waiting])
    save_as(2, recent(`{"file":"a"}`))
    _ = succeed("take s 2")
    expect_misfit(1, "the file no longer has its entry")
    expect_listed([heading, "  in the file: not set", waiting])
  })
}

// Window 1 has a member of "a" waiting as clash 1, and all of "b" as clash 2.
fn with_waiting_entries(scene: fn()) {
  with_recent(`{"file":"a","x/y":1},{"file":"b","x/y":1}`, () => {
    save_as(2, recent(`{"file":"a","x/y":2}`))
    save_as(1, recent(`{"file":"a"},{"file":"b","x/y":3}`))
    scene()
  })
}

test "nothing is taken for an identity that the file has twice" with scenarios {
  with_waiting_entries(() => {
    write_file("s", recent(`{"file":"a","x/y":2},{"file":"a"},{"file":"b"},{"file":"b"}`))
    for number in 1..=2 { expect_misfit(number, "the file has that identity twice") }
    expect succeed("clashes s").lines()[..3]
      == [`/recent[file="a"]/x~1y`, "  in the file: 2 and not set", "  [1] from window 1: not set"]

    write_file("s", recent(`{"file":"b"},{"file":"a","x/y":2},{"file":"b"}`))
    _ = succeed("take s 1")
    expect_recent(`{"file":"b"},{"file":"a"},{"file":"b"}`)
  })
}

test "an entry is restored to a missing list, but doesn't replace another value" with scenarios {
  with_waiting_entries(() => {
    write_file("s", each(`{"recent": false}`, `{"recent": {}}`))
    expect_misfit(2, "the list that it belongs in has become something else")
    write_file("s", `{}`)
    _ = succeed("take s 2 --restore")
    expect_recent(`{"file":"b","x/y":3}`)
  })
}

test "a window that repeats a waiting identity has its whole list wait" with scenarios {
  with_waiting_entries(() => {
    entries = `{"file":"a"},{"file":"a"},{"file":"b"},{"file":"b"}`
    save_as(1, recent(entries))
    expect_listed([
      "/recent",
      `  in the file: [{"file":"a","x/y":2}]`,
      "  [3] from window 1: [{entries}]",
    ])
  })
}

test "a damaged clash on an entry is reported" with scenarios {
  with_waiting_entries(() => {
    ledger = read_file("s.windows/ledger.json") else panic("the clashes are in the ledger")
    (whole, damaged) =
      each((`[file=\"a\"]`, "[file=1]"), (`["/recent"]`, "[]"), (`[{\"file\":\"a\"}]`, "[]"))
    write_file("s.windows/ledger.json", ledger.replace(whole, damaged))
    expect run_command("take s 1").stderr.contains("clash 1 is damaged")
  })
}

fn files(words: Str) -> Text { keyed_entries(words, "file") }

test "an order goes by identity and changes no member, even as its rule comes or goes"
    with scenarios {
  (first_rules, last_rules) = each((by_file, by_file), (`{}`, by_file), (by_file, `{}`))
  with_recent(files("a1 b1 c1"), () => {
    write_file("s.rules", first_rules)
    save_as(2, recent(files("a1 c1 b1")))
    save_as(1, recent(files("b1 a1 c1")))
    write_file("s.rules", by_file)
    save_as(2, recent(files("a2 c2 b2")))
    save_as(1, recent(files("b1 a1 c1").replace("}", `,"pin":true}`)))
    write_file("s", recent(files("a2 c2 b2")))
    write_file("s.rules", last_rules)
    expect_listed([
      "/recent",
      "  in the file: [{files("a2 c2 b2")}]",
      "  [1] as ordered by window 1: [{files("b2 a2 c2")}]",
    ])

    _ = succeed("take s 1")
    expect_recent(files("b2 a2 c2"))
  })
}

test "a member and an entry can still be listed, renewed and taken without the rule"
    with scenarios {
  with_recent(`{"file":"a","line":1},{"file":"b","line":1}`, () => {
    write_file("s", recent(`{"file":"a", /* why */ "line":2}`))
    saved = files("a3 b3")
    save_as(1, recent(saved))
    before = succeed("clashes s")
    write_file("s.rules", each(`{}`, `{"sets": ["/recent"]}`))
    save_as(1, "\{\"other\": 1, \"recent\": [{saved}]}")
    expect succeed("clashes s") == before
    _ = succeed("take s 1")
    expect_take_refused(2, `[file="b"] to /recent`)
    _ = succeed("take s 2 --restore")
    expect read_file("s")
      == `{"recent": [{"file":"a", /* why */ "line":3}, {"file":"b","line":3}], "other": 1}`
  })
}

test "a member or an entry isn't taken into a list that has joined a group" with scenarios {
  with_waiting_entries(() => {
    write_file("s.rules", each(`{"singles": ["/recent"]}`, `{"groups": {"g": ["/recent"]}}`))
    expect_misfit(each(1, 2), "it would change only part of a group")
  })
}

test "a take doesn't repeat an identity under a new key" with scenarios {
  with_recent(files("a1 b1 c3"), () => {
    save_as(2, recent(files("a2 c3")))
    save_as(1, recent(files("a3 b3 c3")))
    write_file("s.rules", `{"keys": {"/recent": "line"}}`)
    for number in 1..=2 {
      expect_misfit(number, "it would give the list one identity twice")
    }

    // The member that waits is now the identity, so taking it adds an entry.
    write_file("s", recent(files("a2")))
    expect_take_refused(1, "[line=3] to /recent")
    _ = succeed("take s 1 --restore")
    expect_recent(files("a3"))
  })
}

test "the latest change wins at a save, a close or a recovery, and only once" with scenarios {
  with_windows(`{"lastDir":"/a","font":11}`, () => {
    write_file("s.rules", `{"latest":["/lastDir"]}`)
    save_as(2, `{"lastDir":"/b","font":11}`)
    save_as(1, `{"lastDir":"/c","font":11}`)
    expect read_file("s") == `{"lastDir":"/c","font":11}`
    save_as(2, `{"lastDir":"/d","font":11}`)
    save_as(1, `{"lastDir":"/c","font":14}`)
    expect read_file("s") == `{"lastDir":"/d","font":14}`

    write_copy(1, `{"lastDir":"/e","font":14}`)
    expect run_command("close s --pid 901") == CommandResult {}
    expect read_file("s") == `{"lastDir":"/e","font":14}`

    write_copy(3, `{"lastDir":"/f","font":11}`)
    write_file(boot_id, "second\n")
    expect run_command("recover s") == CommandResult {}
    expect read_file("s") == `{"lastDir":"/f","font":14}`
    expect_listed([])
  })
}

const commented_project = `
  {"font": 11, "projects": [{"name": "web", "exclude": [
    // build output
    "dist", // safe to delete
    "logs"
  ]}]}
  `

const by_name = `{"keys": {"/projects": "name"}}`

test "a commented item is removed from an entry's array, with or without a key" with scenarios {
  with_windows(commented_project, () => {
    write_file("s.rules", each(by_name, `{}`))
    saved = commented_project.replace("11", "14").replace("  \"dist\", // safe to delete\n", "")
    save_as(1, saved)
    expect read_file("s") == saved and not saved.contains("dist")
  })
}

test "a take removes a commented item from an entry's array" with scenarios {
  loaded = commented_project.replace("[\n  // build output", "[ // skipped")
  with_windows(loaded, () => {
    write_file("s.rules", by_name)
    save_as(2, `{"font":11,"projects":[{"name":"web","exclude":["dist","logs","tmp"]}]}`)
    save_as(1, `{"font":11,"projects":[{"name":"web","exclude":["logs"]}]}`)
    _ = succeed("take s 1 --restore")
    expect read_file("s") == loaded.replace("  \"dist\", // safe to delete\n", "")
    expect_listed([])
  })
}

// Reads "a - b" as a list of those strings.
fn strings(words: Str) -> Text { json.encode(words.words().map(word => copy word)) }

fn bar(words: Str) -> Text { "\{\"bar\":{strings(words)}}" }

fn expect_bar_waiting(current: Str, number: Int, waiting: Str) {
  expect json.normalize(try read_file("s")) == bar(current)
  expect succeed("clashes s").lines()[..3] == [
    "/bar",
    "  in the file: {strings(current)}",
    "  [{number}] from window 1: {strings(waiting)}",
  ]
}

test "a list clashes whole if both sides changed it, and a repeat was added or removed"
    with scenarios {
  (loaded, first, second) = each(
    ("cut - copy - paste", "cut - copy paste", "cut copy - paste"),
    ("cut copy - paste", "cut - copy - paste", "cut copy paste"),
    ("-I a -I b", "-I b", "-I a"),
    ("-I a", "-I a -I b", "-I a -I c"),
  )
  with_windows(bar(loaded), () => {
    write_file("s.rules", each(`{}`, `{"latest": ["/bar"]}`, `{"keys": {"/bar": "id"}}`))
    save_as(2, bar(first))
    save_as(1, bar(second))
    expect_bar_waiting(first, 1, second)
    if second == "-I a" { expect_take_refused(1, `"a" to /bar`) }
    _ = succeed(if second == "-I a" { "take s 1 --restore" } else { "take s 1" })
    expect json.normalize(try read_file("s")) == bar(second)
    expect_listed([])
  })
}

test "the rest of that save is merged, as is a list whose repeats are as many as before"
    with scenarios {
  loaded = `{"bar":["cut","-","copy","-","paste"],"font":11,"menu":["a","-","b","-","c"]}`
  with_windows(loaded, () => {
    write_file("s.rules", `{"latest":["/bar"]}`)
    save_as(2, `{"bar":["cut","-","copy","paste"],"font":11,"menu":["new","a","-","b","-","c"]}`)
    save_as(1, `{"bar":["cut","copy","-","paste"],"font":14,"menu":["a","-","b","-","c","quit"]}`)
    expect read_file("s")
      == `{"bar":["cut","-","copy","paste"],"font":14,"menu":["new","a","-","b","-","c","quit"]}`
    expect_listed([
      "/bar",
      `  in the file: ["cut","-","copy","paste"]`,
      `  [1] from window 1: ["cut","copy","-","paste"]`,
    ])
  })
}

test "a list that waits for its repeats isn't won by a later save, nor is its order"
    with scenarios {
  (saved, merged) =
    each(("cut copy - paste x", "cut - copy paste x"), ("copy cut - paste", "cut - copy paste"))
  with_windows(bar("cut - copy - paste"), () => {
    write_file("s.rules", each(`{}`, `{"latest": ["/bar"]}`))
    save_as(2, bar("cut - copy paste"))
    save_as(1, bar("cut copy - paste"))
    write_file("s.rules", `{"latest": ["/bar"]}`)
    save_as(1, bar(saved))
    expect_bar_waiting(merged, 2, saved)
  })
}
