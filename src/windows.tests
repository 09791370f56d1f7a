import file_details
import json
import system { FakeDisk }
import tasks
import unix { FakeMachine, FakeProcess, ProcessInfo }

with Fs, Disk, FileInfo, FileControl = FakeDisk.new()
with Process = FakeProcess {}
with Machine = FakeMachine {}

fn process(pid: Pid) -> ProcessId { ProcessId { pid, start_time: 5, boot: "first" } }

test "a copy that the ledger has lost is reported and kept" {
  io.save("s", `{"a": 0}`)
  place = places.locate("s")
  window = open(place, process(901))
  io.save(place.copy_file(window), `{"a": 1}`)
  io.remove(place.ledger())
  expect save(place, window) fails Unreadable { .. }
  expect close(place, window) fails Unreadable { .. }
  expect io.read_text(place.copy_file(window)) == `{"a": 1}` and io.read_text("s") == `{"a": 0}`
}

test "a window that another command has closed can be closed again" {
  place = places.locate("s")
  window = open(place, process(901))
  for _ in 0..2 { close(place, window) }
  expect all(place).is_empty()
}

fn start_process(pid: Pid) -> ProcessId {
  Machine.processes[pid] = ProcessInfo { name: "editor", parent: 1, memory: none, start_time: 5 }
  process(pid)
}

test "a window that changes hands during a recovery stays open" {
  Fs.files["/proc/sys/kernel/random/boot_id"] = "first".bytes
  io.save("s", `{"a": 0}`)
  place = places.locate("s")
  io.save(place.copy_file(open(place, process(901))), `{"a": 1}`)
  window = open(place, start_process(902))

  // The dead window's merge waits for the writer. Meanwhile `run` leaves its window to an orphan.
  _ = tasks.all(
    () => {
      _writer = io.open_to_write("s")
      _ = tasks.sleep(1s)
    },
    () => { expect close_abandoned(place).is_empty() },
    () => {
      _ = tasks.sleep(550ms)
      set_keepers(place, window, start_process(903), [])
      _ = Machine.processes.swap_remove(902)
    },
  )

  expect io.read_text("s") == `{"a": 1}`
  expect all(place).map(known => known.id()) == [window] and io.exists(place.copy_file(window))
}

test "a file that has become a link isn't replaced" {
  io.save("s", `{"a": 0}`)
  place = places.locate("s")
  window = open(place, process(901))
  io.rename("s", "moved")
  file_details.make_symlink("moved", "s")
  io.save(place.copy_file(window), `{"a": 1}`)
  expect close(place, window) fails Unreadable { path: "/here/s", .. }
  expect places.is_link("s") and io.exists(place.copy_file(window))
}

test "a link to rules that aren't there isn't taken for no rules" {
  file_details.make_symlink("moved", "s.rules")
  expect open(places.locate("s"), process(901)) fails Unreadable { path: "/here/s.rules", .. }
}

test "whichever file becomes a link, a merge goes through it or is refused" {
  io.save("s", `{"x": 0, "y": 0}`)
  io.save("s.rules", `{"groups": {"g": ["/x", "/y"]}}`)
  place = places.locate("s")
  window = open(place, process(901))
  io.save(place.copy_file(window), `{"x": 1, "y": 0, "new": 1}`)
  io.save("s", `{"x": 0, "y": 2}`)

  paths = [place.file(), place.rules(), place.ledger(), place.copy_file(window)]
  (path, is_broken) = (paths[each(0..4)], each(false, true))
  io.rename(path, "moved")
  file_details.make_symlink(if is_broken { "/here/nowhere" } else { "/here/moved" }, path)

  // A link at the file's own name leads to another lock and another ledger.
  if is_broken or path.display() == "/here/s" {
    expect save(place, window) fails Unreadable { path: path.display(), .. }
    expect places.is_link(path)
    io.rename("moved", path)
    expect io.read_text("s") == `{"x": 0, "y": 2}`
    save(place, window)
  } else {
    save(place, window)
    expect places.is_link(path)
  }

  expect io.read_text("s") == `{"x": 0, "y": 2, "new": 1}`
  expect store.open(place).ledger.clashes.list.size == 1
}

type Seat = Int where 0 <= it <= 2
type Loss = ledger | everything | all_but_the_folder

type Step =
  | write(Seat)
  | save(Seat)
  | reopen(Seat, Ending)
  | open_again(Seat)
  | hand_over(Seat)
  // The first one's `run` inherits the second's process, and the next to start.
  | inherit(Seat, Seat)
  | delete(Loss)

type Ending = closed | discarded | killed
type Steps = List<Step> where it.size <= 30

// What an application knows of its window. Each write adds an entry that no other window has.
data Editor {
  window: WindowId,
  owner: ProcessId,
  entries: List<Text>,
  unmerged: List<Text> = [],
  on_disk: Text?,
  is_lost: Bool = false,  // It was opened before a deletion.
}

fn text_with(entries: [Text]) -> Text { "\{\"l\": {json.encode(entries)}}" }

fn file_entries() -> List<Text> { json.decode<Map<Text, List<Text>>>(io.read_text("s"))["l"] }

fn start_editor(place: Place, pid: Pid) -> Editor {
  window = open(place, process(pid))
  Editor { window, owner: process(pid), entries: file_entries(), on_disk: io.read_text("s") }
}

// Runs a save or a close, and returns the entries that it should have put in the file.
fn Editor.merge<E>(edit self, place: Place, command: fn() fails E | Unreadable) -> List<Text> {
  if @is_lost and @on_disk is not none {
    expect command() fails Unreadable { path: "/here/s.windows/ledger.json", .. }
    expect io.read_text(place.copy_file(@window)) == @on_disk
    return []
  }

  command()
  if @is_lost { [] } else { replace(edit @unmerged, []) }
}

test "whatever is deleted or inherited, a window only ever acts on its own copy" (steps: Steps) {
  set_time_limit(120s)
  io.save("s", text_with([]))
  place = places.locate("s")
  var editors = [1, 2, 3].map(pid => start_editor(place, pid)), merged = List<Text>()
  var paths = Set.of(editors.map(editor => place.copy_file(editor.window).display()))
  for at, step in steps {
    match step {
      :write(seat) => {
        edit editor = editors[seat]
        editor.entries.push("entry {at}")
        editor.unmerged.push("entry {at}")
        editor.on_disk = text_with(editor.entries)
        io.make_private_folders(place.copy_folder(editor.window))
        io.save(place.copy_file(editor.window), text_with(editor.entries))
      }
      :save(seat) => {
        window = editors[seat].window
        merged += editors[seat].merge(place, () => save(place, window))
      }
      :reopen(seat, ending) => {
        window = editors[seat].window
        match ending {
          :closed => merged += editors[seat].merge(place, () => close(place, window))
          :discarded => discard(place, window)
          :killed => {}
        }

        editors[seat] = start_editor(place, 100 + at)
        path = place.copy_file(editors[seat].window).display()
        expect not paths.has(path)
        paths.add(path)
      }
      :open_again(seat) => if not editors[seat].is_lost {
        expect open(place, editors[seat].owner) == editors[seat].window
      }
      :inherit(seat, other) => {
        inherited = [editors[other].owner, process(101 + at)]
        set_keepers(place, editors[seat].window, editors[seat].owner, inherited)
      }
      :hand_over(seat) => {
        editors[seat].owner = process(100 + at)
        set_keepers(place, editors[seat].window, editors[seat].owner, [])
      }
      :delete(loss) => {
        io.remove_tree(if loss is :ledger { place.ledger() } else { place.state() })
        if loss is :all_but_the_folder { io.make_private_folders(place.state()) }
        for edit editor in editors {
          editor.is_lost = true
          if loss is not :ledger { editor.on_disk = none }
        }
      }
    }

    expect file_entries().sorted() == merged.sorted()
    expect owned_by_pid(place, 101 + at) is none
    for editor in editors {
      expect read_copy(place, editor.window)?.utf8_lossy() == editor.on_disk
      expect owned_by_pid(place, editor.owner.pid)
        == if editor.is_lost { none } else { editor.window }
    }
  }
}

test "a program whose window was recovered before it started gets a new one" {
  Fs.files["/proc/sys/kernel/random/boot_id"] = "first".bytes
  io.save("s", `{"a": 0}`)
  place = places.locate("s")
  (opened, program, is_late) =
    (open_new(place, process(901)), start_process(902), each(false, true))
  if is_late { expect close_abandoned(place).is_empty() }
  window = set_program(place, opened, program)
  expect (window != opened) == is_late and owned_by_pid(place, 902) == window
  expect close_abandoned(place).is_empty()
  expect io.read_text(place.copy_file(window)) == `{"a": 0}`
}

test "a process that the program left keeps its window open, though nobody recorded it" {
  Fs.files["/proc/sys/kernel/random/boot_id"] = "first".bytes
  place = places.locate("s")
  window = set_program(place, open_new(place, process(901)), process(902))
  (ending, start_time, is_heir) = each(("", 5, true), ("", 4, false), (".old", 5, false))
  Machine.processes[903] = ProcessInfo { name: "editor", parent: 1, memory: 1, start_time }
  io.make_folders("/proc/903")
  io.save("/proc/903/environ", "A=1\0MANYWIN_FILE={place.copy_file(window).display()}{ending}\0")
  expect close_abandoned(place).is_empty() and io.exists(place.copy_file(window)) == is_heir

  _ = Machine.processes.swap_remove(903)
  expect close_abandoned(place).is_empty() and all(place).is_empty()
}
