// Windows on a fake disk, for tests that say `with fake_disk`. The settings file is called s.
import io
import /src/clashes { Clash }
import /src/places { Place, WindowId }
import /src/processes { ProcessId }
import /src/settling
import /src/store
import /src/windows

pub fn place() -> Place { places.locate("s") }

// Each number stands for a process, which gets the same window until that's closed.
pub fn open_window(number: Int) -> WindowId {
  windows.open(place(), ProcessId { pid: 1, start_time: number, boot: "" })
}

// Windows 1 and 2 load the first text, and then the file gets the second.
pub fn start(rules: Str, loaded: Str, current: Str) {
  io.save("s.rules", rules)
  io.save("s", loaded)
  for number in 1..=2 { _ = open_window(number) }
  io.save("s", current)
}

pub fn save(text: Str, number: Int = 1) {
  window = open_window(number)
  io.save(place().copy_file(window), text)
  windows.save(place(), window)
}

pub fn clashes_in_ledger() -> List<Clash> { copy store.open(place()).ledger.clashes.list }

// The file has this text, apart from its spaces, and the list of clashes has just these headings.
pub fn expect_file(text: Str, headings: Str = "") {
  expect io.read_text("s").words().list().join("") == text
  expect settling.report(place()).filter(line => not line.starts_with(" ")).join(" ") == headings
}
