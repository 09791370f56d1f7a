// A window is one running copy of the application, with a private copy of the settings file.
import io
import ./clashes { Clashes }
import ./places { Place, Unreadable }
import ./processes { Pid, ProcessId }
import ./shared_file { take_turn }
import ./store { Store, Window }
import ./versions

// Returns the number of the process's window, which is new unless it had one.
pub fn open(place: Place, owner: ProcessId) -> Int {
  take_turn(place, turn => {
    window = copy turn.ledger.windows.first_where(known => known.owners.has(owner))
      else add(edit turn, owner)

    // The ledger is written first, so after a crash it may have a window that has no copy yet.
    if not io.exists(place.copy_file(window.number)) {
      io.make_private_folders(place.copy_folder(window.number))
      io.save(place.copy_file(window.number), window.base)
    } else {
      // An earlier open may have stopped before its copy reached the disk.
      io.sync(place.copy_folder(window.number))
    }

    window.number
  })
}

fn add(edit turn: Store, owner: ProcessId) -> Window {
  base = shared_file.load(turn.place).version.document.text()
  var ledger = copy turn.ledger
  ledger.last_window += 1

  // If the ledger was deleted by hand, older windows may still be using their folders.
  while io.exists(turn.place.copy_folder(ledger.last_window)) { ledger.last_window += 1 }

  window = Window { number: ledger.last_window, owners: [owner], base }
  ledger.windows.push(window)
  turn.commit(ledger)
  window
}

// The latest window of a process with this pid, whether or not that's still running.
pub fn find(place: Place, pid: Pid) -> Int? {
  all(place).last_where(window => window.owners.any(owner => owner.pid == pid))?.number
}

// Merges what has changed in the window's copy since it was loaded or last saved.
pub fn save(place: Place, number: Int) { take_turn(place, turn => merge_copy(edit turn, number)) }

fn merge_copy(edit turn: Store, number: Int) {
  // The file is only replaced by what the merge made of it, so never if the window changed nothing.
  claim before Store.commit_with_file(_, _, _, text) {
    any versions.combine(_, _, _, _) returned combined {
      combined.rewritten is some(merged) and text == merged.document.text()
    }
  }

  // A save only counts once its clashes are recorded, and with the file if the merge changed that.
  claim before Store.commit_with_file(_, _, _, _) { Clashes.record returned _ }
  claim before Store.commit(_, _) {
    Clashes.record returned _
      and every versions.combine(_, _, _, _) returned combined { combined.rewritten is none }
  }

  // It only succeeds if the copy's changes were committed, or it has looked and found none.
  claim if succeeds {
    Store.commit returned _
      or Store.commit_with_file returned _
      or any read_copy(_, read) returned found {
        read == number and has_no_changes(turn.ledger.windows, number, found)
      }
  }

  place = copy turn.place
  var ledger = copy turn.ledger

  // There's no copy if another command has closed the window meanwhile.
  path = place.copy_file(number)
  bytes = read_copy(place, number) else return
  at = ledger.windows.find_where(window => window.number == number) else fail Unreadable {
    path: place.ledger().display(),
    reason: "it has no window {number}, so {path.display()} has to be merged by hand",
  }

  if bytes == ledger.windows[at].base.bytes { return }

  // If a power cut took the copy back to before this merge, that would look like another change.
  io.sync(path)
  io.sync_parent(path)

  turn.check_clashes()
  shared = shared_file.load(place)
  mine = versions.parse(bytes, shared.rules) catch e {
    fail Unreadable { path: path.display(), reason: e.reason }
  }

  shared_file.check_rules_fit(place, shared.rules, mine)
  base = versions.parse(ledger.windows[at].base, shared.rules) catch e {
    fail Unreadable { path: place.ledger().display(), reason: e.reason }
  }

  combined = versions.combine(base, mine, shared.version, shared.rules)
  ledger.clashes.record(
    number,
    combined,
    mine,
    combined.rewritten else shared.version,
    shared.rules,
  )

  // The base isn't the merged file, since the application hasn't seen the others' changes.
  ledger.windows[at].base = mine.document.text()
  if combined.rewritten is some(merged) {
    turn.commit_with_file(ledger, shared.bytes, merged.document.text())
  } else {
    turn.commit(ledger)
  }
}

fn read_copy(place: Place, number: Int) -> List<u8>? {
  places.read_if_exists(place.copy_file(number))
}

spec fn has_no_changes(windows: [Window], number: Int, found: List<u8>?) -> Bool {
  some(bytes) = found else return true
  any window in windows { window.number == number and bytes == window.base.bytes }
}

pub fn close(place: Place, number: Int) {
  take_turn(place, turn => merge_and_forget(edit turn, number))
}

fn merge_and_forget(edit turn: Store, number: Int) {
  // A copy that couldn't be merged is kept.
  claim before forget(_, closed) { merge_copy(_, closed) returned _ }

  merge_copy(edit turn, number)
  forget(edit turn, number)
}

// Closes the window without merging its copy.
pub fn discard(place: Place, number: Int) { take_turn(place, turn => forget(edit turn, number)) }

// Any other files that the application put beside its copy are left there.
fn forget(edit turn: Store, number: Int) {
  io.remove(turn.place.copy_file(number))
  _ = io.remove_folder_if_empty(turn.place.copy_folder(number))

  var ledger = copy turn.ledger
  ledger.windows.retain(window => window.number != number)
  turn.commit(ledger)
}

pub fn all(place: Place) -> List<Window> {
  if not io.exists(place.state()) { return [] }
  take_turn(place, turn => copy turn.ledger.windows)
}

fn running_owner(window: Window) -> Pid? {
  for owner in reverse window.owners {
    if owner.is_running() { return owner.pid }
  }

  none
}

// Closes the windows whose processes are gone, and returns what went wrong for each that's left.
pub fn close_abandoned(place: Place) -> List<Text> {
  // A window is judged by the owners that it has while the lock is held, since `run` changes them.
  claim before merge_copy(turn, closed) {
    any running_owner(window) returned owner {
      owner is none and window.number == closed and turn.ledger.windows.has(window)
    }
  }

  var problems = List<Text>()
  for window in all(place) {
    if running_owner(window) is not none { continue }
    close_if_abandoned(place, window.number) catch e {
      problems.push("window {window.number} has quit, but can't be merged: {e}")
    }
  }

  problems
}

fn close_if_abandoned(place: Place, number: Int) {
  take_turn(place, turn => {
    window = turn.ledger.windows.first_where(known => known.number == number) else return
    if running_owner(window) is none { merge_and_forget(edit turn, number) }
  })
}

pub fn describe(place: Place, window: Window) -> Text {
  path = place.copy_file(window.number)
  owner = if running_owner(window) is some(pid) { "process {pid}" } else { "has quit" }
  state = match read_copy(place, window.number) {
    none => "copy missing"
    some(bytes) if bytes == window.base.bytes => "nothing to merge"
    some(_) => "not merged yet"
  }

  "window {window.number} ({owner}, {state}): {path.display()}"
}

pub fn set_owners(place: Place, number: Int, owners: [ProcessId]) {
  take_turn(place, turn => {
    var ledger = copy turn.ledger
    for edit window in ledger.windows {
      if window.number == number { window.owners = owners }
    }

    turn.commit(ledger)
  })
}
