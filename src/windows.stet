// A window is one running copy of the application, with a private copy of the settings file.
import clock
import io
import ./clashes { Clashes }
import ./places { Place, Unreadable, WindowId }
import ./processes { Pid, ProcessId }
import ./saving
import ./shared_file { take_turn }
import ./store { Store, Window }
import ./versions

// Returns the process's window, which is new unless it had one.
pub fn open(place: Place, owner: ProcessId) -> WindowId {
  take_turn(place, turn => {
    window = owned_by(turn.ledger.windows, owner) else add(edit turn, owner)
    make_copy(place, window)
    window.id()
  })
}

// Returns a new window, even if the process has one.
pub fn open_new(place: Place, owner: ProcessId) -> WindowId {
  take_turn(place, turn => {
    window = add(edit turn, owner)
    make_copy(place, window)
    window.id()
  })
}

// A process that has become a `run` may have two, and then it keeps the one that it had.
fn owned_by(windows: [Window], owner: ProcessId) -> Window? {
  copy windows.first_where(window => window.owners().has(owner))
}

// The ledger is written first, so after a crash it may have a window that has no copy yet.
fn make_copy(place: Place, window: Window) {
  if read_copy(place, window.id()) is none {
    io.make_private_folders(place.copy_folder(window.id()))
    io.save(place.copy_file(window.id()), window.base)
  } else {
    // An earlier open may have stopped before its copy reached the disk.
    io.sync(place.copy_folder(window.id()))
  }
}

fn add(edit turn: Store, opener: ProcessId) -> Window {
  base = shared_file.load(turn.place).version.document.text()
  var ledger = copy turn.ledger
  ledger.last_window += 1

  // If the ledger was deleted by hand, older windows may still be using their folders.
  in_use = Set.of(turn.place.windows_on_disk().map(id => id.number))
  while in_use.has(ledger.last_window) { ledger.last_window += 1 }

  tag = clock.random_id(Int.max_value())
  window = Window { number: ledger.last_window, tag, keepers: [opener], base }
  ledger.windows.push(window)
  turn.commit(ledger)
  window
}

// The window of the latest owner with this pid, whether or not that's still running.
pub fn owned_by_pid(place: Place, pid: Pid) -> WindowId? {
  windows = all(place)
  owners = windows.flat_map(window => window.owners())
  owned_by(windows, try owners.last_where(owner => owner.pid == pid))?.id()
}

// Unlike `owned_by`, this leaves out a window whose program the process is.
pub fn opened_by(place: Place, process: ProcessId) -> WindowId? {
  all(place).first_where(window => window.opener() == process)?.id()
}

// Merges what has changed in the window's copy since it was loaded or last saved.
pub fn save(place: Place, id: WindowId) { take_turn(place, turn => merge_copy(edit turn, id)) }

fn merge_copy(edit turn: Store, id: WindowId) {
  // The file is only replaced by what the merge made of it, so never if the window changed nothing.
  claim before Store.commit_with_file(_, _, _, text) {
    any saving.combine(_, _, _, _, _, _) returned combined {
      combined.rewritten is some(merged) and text == merged.document.text()
    }
  }

  // A save only counts once its clashes are recorded, and with the file if the merge changed that.
  claim before Store.commit_with_file(_, _, _, _) { Clashes.record returned _ }
  claim before Store.commit(_, _) {
    Clashes.record returned _
      and every saving.combine(_, _, _, _, _, _) returned combined { combined.rewritten is none }
  }

  // It only succeeds if the copy's changes were committed, or it has looked and found none.
  claim if succeeds {
    Store.commit returned _
      or Store.commit_with_file returned _
      or any read_copy(_, read) returned found {
        read == id and has_no_changes(turn.ledger.windows, id, found)
      }
  }

  place = copy turn.place
  var ledger = copy turn.ledger

  // There's no copy if another command has closed the window meanwhile.
  path = place.copy_file(id)
  bytes = read_copy(place, id) else return
  at = ledger.windows.find_where(window => window.id() == id) else fail Unreadable {
    path: place.ledger().display(),
    reason: "it has no window {id.name()}, so {path.display()} has to be merged by hand",
  }

  if bytes == ledger.windows[at].base.bytes { return }

  // If a power cut took the copy back to before this merge, that would look like another change.
  io.sync(path)
  io.sync_parent(path)

  turn.check_clashes()
  shared = shared_file.load(place, ledger.clashes)
  mine = versions.parse(bytes, shared.rules, shared.version.indexed_lists()) catch e {
    fail Unreadable { path: path.display(), reason: e.reason }
  }

  shared_file.check_rules_fit(place, shared.rules, mine)
  base = versions.parse(ledger.windows[at].base, shared.rules) catch e {
    fail Unreadable { path: place.ledger().display(), reason: e.reason }
  }

  combined = saving.combine(base, mine, shared.version, shared.rules, id.number, ledger.clashes)
  ledger.clashes.record(
    id.number,
    combined,
    base,
    mine,
    combined.rewritten else shared.version,
    shared.rules,
  )

  // The base isn't the merged file, since the application hasn't seen the others' changes.
  ledger.windows[at].base = mine.document.text()
  if combined.rewritten is some(merged) {
    turn.commit_with_file(ledger, shared.bytes, merged.document.text())
  } else {
    turn.commit(ledger)
  }
}

fn read_copy(place: Place, id: WindowId) -> List<u8>? { places.read_if_exists(place.copy_file(id)) }

spec fn has_no_changes(windows: [Window], id: WindowId, found: List<u8>?) -> Bool {
  some(bytes) = found else return true
  any window in windows { window.id() == id and bytes == window.base.bytes }
}

pub fn close(place: Place, id: WindowId) {
  take_turn(place, turn => merge_and_forget(edit turn, id))
}

fn merge_and_forget(edit turn: Store, id: WindowId) {
  // A copy that couldn't be merged is kept.
  claim before forget(_, closed) { merge_copy(_, closed) returned _ }

  merge_copy(edit turn, id)
  forget(edit turn, id)
}

// Closes the window without merging its copy.
pub fn discard(place: Place, id: WindowId) { take_turn(place, turn => forget(edit turn, id)) }

// Any other files that the application put beside its copy are left there.
fn forget(edit turn: Store, id: WindowId) {
  io.remove(turn.place.copy_file(id))
  _ = io.remove_folder_if_empty(turn.place.copy_folder(id))

  var ledger = copy turn.ledger
  ledger.windows.retain(window => window.id() != id)
  turn.commit(ledger)
}

pub fn all(place: Place) -> List<Window> {
  if not io.exists(place.state()) { return [] }
  take_turn(place, turn => copy turn.ledger.windows)
}

// The copies whose windows aren't in the ledger, as after that was deleted.
pub fn lost_copies(place: Place) -> List<Path> {
  if not io.exists(place.state()) { return [] }
  take_turn(place, turn => {
    known = Set.of(turn.ledger.windows.map(window => window.id()))
    lost = place.windows_on_disk().filter(id => not known.has(id))
    lost.map(id => place.copy_file(id)).filter(path => io.exists(path))
  })
}

fn running_keeper(place: Place, window: Window) -> Pid? {
  for keeper in reverse window.keepers {
    if keeper.is_running() { return keeper.pid }
  }

  // Once its `run` is killed, nobody records what the program leaves running.
  program = try window.program
  program.find_heir("{places.copy_variable}={place.copy_file(window.id()).display()}")
}

// Closes the windows whose processes are gone, and returns what went wrong for each that's left.
pub fn close_abandoned(place: Place) -> List<Text> {
  // A window is judged by the keepers that it has while the lock is held, since `run` changes them.
  claim before merge_copy(turn, closed) {
    any running_keeper(_, window) returned keeper {
      keeper is none and window.id() == closed and turn.ledger.windows.has(window)
    }
  }

  var problems = List<Text>()
  for window in all(place) {
    if running_keeper(place, window) is not none { continue }
    close_if_abandoned(place, window.id()) catch e {
      problems.push("window {window.number} has quit, but can't be merged: {e}")
    }
  }

  problems
}

fn close_if_abandoned(place: Place, id: WindowId) {
  take_turn(place, turn => {
    window = turn.ledger.windows.first_where(known => known.id() == id) else return
    if running_keeper(place, window) is none { merge_and_forget(edit turn, id) }
  })
}

pub fn describe(place: Place, window: Window) -> Text {
  path = place.copy_file(window.id())
  keeper = if running_keeper(place, window) is some(pid) { "process {pid}" } else { "has quit" }
  state = match read_copy(place, window.id()) {
    none => "copy missing"
    some(bytes) if bytes == window.base.bytes => "nothing to merge"
    some(_) => "not merged yet"
  }

  "window {window.number} ({keeper}, {state}): {path.display()}"
}

pub fn set_keepers(place: Place, id: WindowId, opener: ProcessId, others: [ProcessId]) {
  take_turn(place, turn => {
    var ledger = copy turn.ledger
    for edit window in ledger.windows {
      if window.id() == id { window.keepers = [copy opener] + others }
    }

    turn.commit(ledger)
  })
}

// Makes the process the window's program, and returns the window. That's a new one if a recovery
// has come first, because its `run` was killed.
pub fn set_program(place: Place, id: WindowId, program: ProcessId) -> WindowId {
  take_turn(place, turn => {
    window =
      copy turn.ledger.windows.first_where(known => known.id() == id) else add(edit turn, program)

    var ledger = copy turn.ledger
    for edit known in ledger.windows {
      if known.id() != window.id() { continue }
      known.keepers.push_unique(program)
      known.program = program
    }

    turn.commit(ledger)
    make_copy(place, window)
    window.id()
  })
}
