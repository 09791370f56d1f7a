// Tells whether the process behind a window is still running.
import io
import unix

// Linux reuses a pid, but never with the same start time during one boot.
pub data ProcessId { pid: Pid, start_time: Int?, boot: Text }

pub type Pid = Int where 0 < it < 1 << 31

// Returns none if no such process is running.
pub fn identify(pid: Pid) -> ProcessId? {
  match Machine.process(pid) {
    :ok(info) => {
      boot = io.read_text("/proc/sys/kernel/random/boot_id")
      ProcessId { pid, start_time: info.start_time, boot: boot.trim() }
    }
    :failed(:missing) => none
    :failed(reason) => fail io.error("/proc/{pid}", reason)
  }
}

pub fn ProcessId.is_running(self) -> Bool { identify(@pid) == self }
