// Tells whether the process behind a window is still running.
import io
import system
import tasks
import unix

// Linux reuses a pid, but never with the same start time during one boot.
pub data ProcessId { pid: Pid, start_time: Int?, boot: Text }

pub type Pid = Int where 0 < it < 1 << 31

// Returns none if no such process is running.
pub fn identify(pid: Pid) -> ProcessId? {
  match Machine.process(pid) {
    :ok(info) => ProcessId { pid, start_time: info.start_time, boot: this_boot() }
    :failed(:missing) => none
    :failed(reason) => fail io.error("/proc/{pid}", reason)
  }
}

fn this_boot() -> Text { io.read_text("/proc/sys/kernel/random/boot_id").trim() }

pub fn ProcessId.is_running(self) -> Bool { identify(@pid) == self }

// Finds another running process that has inherited this one's variable, which is NAME=VALUE.
pub fn ProcessId.find_heir(self, variable: Str) -> Pid? {
  if @boot != this_boot() { return none }
  wanted = system.raw_name_bytes(variable)

  // One that exits during a listing may leave a child that the listing missed, so look again.
  var seen = Set.of([Process.pid()])
  loop {
    pids = io.list_names("/proc").filter_map(name => Pid.of(try name.parse_digits(10)))
    unseen = pids.filter(pid => not seen.has(pid))
    if unseen.is_empty() { return none }
    for pid in unseen {
      if @may_precede(pid) and variables_of(pid).split(0).has(wanted) { return pid }
      seen.add(pid)
    }
  }
}

// The other process is no older, and isn't one of the kernel's, which have no memory.
fn ProcessId.may_precede(self, pid: Pid) -> Bool {
  :ok(info) = Machine.process(pid) else return false
  info.memory is not none and (info.start_time else 0) >= (@start_time else 0)
}

// It's empty for another user's process, and for one that has exited, which may read as :other.
fn variables_of(pid: Pid) -> List<u8> {
  // A process has none for a moment while it turns into another program.
  for _ in 0..10 {
    found = io.read("/proc/{pid}/environ") catch io.Error {
      reason: :denied | :missing | :other,
      ..,
    } {
      break
    }

    if not found.is_empty() { return found }
    _ = tasks.sleep(1ms)
  }

  []
}
