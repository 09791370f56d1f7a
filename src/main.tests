// Runs the real main on a simulated machine, whose settings file is called s. The tests that use
// this are in tests/, by subject.
import unix { FakeMachine, ProcessInfo }
import server/scenarios { CommandResult, main_host, read_file, run_command, write_file }
import ./tests/support/clash_list { Listed }

pub const boot_id = "/proc/sys/kernel/random/boot_id"

pub fn machine() -> FakeMachine {
  FakeMachine {
    processes: Map.of(
      [901, 902, 903],
      pid => (pid, ProcessInfo { name: "editor", parent: 1, memory: none, start_time: 5 }),
    ),
  }
}

pub fn with_file(text: Str, scene: fn()) {
  scenarios.run(main, autostart: false, files: [("s", text), (boot_id, "first\n")], scene)
}

pub fn succeed(command: Str) -> Text {
  outcome = run_command(command)
  expect outcome == CommandResult { ..outcome, exit_code: 0 }
  outcome.stdout
}

// The path of the window's copy, whose folder is named for the window's number.
pub fn copy_of(window: Int) -> Text {
  paths = main_host().edit_disk(disk => disk.files.keys()).filter(path => {
    path.ends_with("/s")
      and path.trim_prefix("s.windows/").split_in(number_ends).first() == "{window}"
  })

  [path] = paths else panic("an open window has one copy")
  path
}

const number_ends = ascii_set("-/")

// Process 901 gets window 1, and so on.
pub fn with_windows(text: Str, scene: fn()) {
  with_file(text, () => {
    for window in 1..=3 {
      expect succeed("open s --pid 90{window}").ends_with("/{copy_of(window)}\n")
    }

    scene()
  })
}

pub fn listed_clashes() -> List<Listed> {
  clash_list.parse(succeed("clashes s").lines().map(line => copy line))
}

pub fn write_copy(window: Int, text: Str) { write_file(copy_of(window), text) }

pub fn save_as(window: Int, text: Str) {
  write_copy(window, text)
  _ = succeed("save s --pid 90{window}")
}

// `returning` is how the message names the entries.
pub fn expect_take_refused(number: Int, returning: Str) {
  before = (read_file("s"), read_file("s.windows/ledger.json"))
  outcome = run_command("take s {number}")
  expect outcome.exit_code == 1 and outcome.stderr.contains("would bring back {returning}, which")
  expect outcome.stderr.contains("--restore")
  expect (read_file("s"), read_file("s.windows/ledger.json")) == before
}

pub fn expect_listed(lines: [Str]) { expect succeed("clashes s").lines() == lines }
