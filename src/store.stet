// The lock, and the only code that writes the shared file or the ledger.
//
// A merge has to change both or neither. If the file had a window's changes while the ledger still
// had its old base, they'd be merged again later, and could bring back what was removed meanwhile.
// So the merged file is written as a draft, the ledger notes what it's about to become, and the
// draft is renamed into place. After a crash, whether the draft is still there tells which ledger
// is right, even if someone has edited the file since.
import io
import json { Json }
import unix
import ./clashes { Clashes }
import ./places { Place, Unreadable, WindowId }
import ./processes { ProcessId }

pub data Window {
  number: Int,
  tag: Int? = none,
  keepers: List<ProcessId>,    // It stays open while any of these runs. Its opener comes first.
  program: ProcessId? = none,  // the one that `run` started
  base: Text,                  // what it loaded or last saved
}

pub Window is Json { keepers as "owners" }

pub fn Window.id(self) -> WindowId { WindowId { number: @number, tag: @tag } }

// The process that it was made for, by `open` or by `run`.
pub fn Window.opener(self) -> ProcessId? { @keepers.first() }

// The processes whose window it is. Its other keepers are whatever its program left running, which
// may be scripts or other windows.
pub fn Window.owners(self) -> List<ProcessId> {
  @keepers.filter(keeper => keeper == @opener() or keeper == @program)
}

pub data Ledger { windows: List<Window> = [], last_window: Int = 0, clashes: Clashes = Clashes {} }

data Saved { ledger: Ledger, after_rename: Ledger? = none }

Saved is Json { is_saved = true }

// One turn at a settings file. Other commands wait until it's dropped. After any failure, drop it:
// only the next `open` can tell how far the change got.
pub type Store { pub readonly place: Place, pub readonly ledger: Ledger, _lock: io.Lock }

pub fn open(place: Place) -> Store {
  io.make_private_folders(place.state())
  lock = io.lock("{place.state()}/")
  Store { place, ledger: recover(place), _lock: lock }
}

fn recover(place: Place) -> Ledger {
  // A command that was killed may have left its ledger visible, but not yet on the disk.
  io.sync(place.state())

  saved = read_ledger(place)
  has_draft = io.exists(place.draft())
  var ledger = saved.ledger
  if saved.after_rename is some(next) {
    io.sync_parent(place.file())
    if not has_draft { ledger = next }
    write_ledger(place, Saved { ledger })
  }

  if has_draft { io.remove(place.draft()) }
  ledger
}

fn read_ledger(place: Place) -> Saved {
  bytes = places.read_if_exists(place.ledger()) else return Saved { ledger: Ledger {} }
  saved = json.decode_saved<Saved>(bytes) catch e {
    fail Unreadable { path: place.ledger().display(), reason: "{e}" }
  }

  if not saved.ledger.can_count_on() or saved.after_rename?.can_count_on() == false {
    fail Unreadable { path: place.ledger().display(), reason: "its numbering is damaged" }
  }

  saved
}

// Counting one at a time never gets this far, so only damage could make the next number overflow.
fn Ledger.can_count_on(self) -> Bool { max(@last_window, @clashes.last_number) < 1 << 62 }

fn write_ledger(place: Place, saved: Saved) { io.save(place.ledger(), json.encode(saved)) }

// Reading every offer takes time, so only the commands that use them ask. That also lets her drop a
// damaged one.
pub fn Store.check_clashes(self) {
  damaged = @ledger.clashes.list.first_where(clash => not clash.offer.is_intact()) else return
  fail Unreadable { path: @place.ledger().display(), reason: "clash {damaged.number} is damaged" }
}

pub fn Store.commit(edit self, take ledger: Ledger) {
  if ledger != @ledger { write_ledger(@place, Saved { ledger }) }
  @ledger = ledger
}

// A program that doesn't take the lock has changed the file, or is writing it. Nothing was saved.
pub data Overtaken {}

pub fn is_overtaken(place: Place, was: List<u8>?) -> Bool {
  io.is_open_for_writing(place.file()) == true or places.read_if_exists(place.file()) != was
}

// Also replaces the shared file, which had the bytes `was`, or was missing.
pub fn Store.commit_with_file(edit self, take ledger: Ledger, was: List<u8>?, text: Str) {
  (file, draft) = (@place.file(), @place.draft())

  // A rename would replace even a file that she has made read-only.
  if was is not none and FileInfo.check_access(file, :write) is :failed(reason) {
    fail io.error(file, reason)
  }

  io.stage(file, text, at: draft)
  io.sync_parent(draft)
  write_ledger(@place, Saved { ledger: @ledger, after_rename: ledger })
  if is_overtaken(@place, was) {
    _ = recover(@place)
    fail Overtaken {}
  }

  io.rename(draft, file)
  write_ledger(@place, Saved { ledger })
  @ledger = ledger
}
