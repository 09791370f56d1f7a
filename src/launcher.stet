// Runs an application on a window's copy, and merges each time that it saves.
import exec
import file_watch
import io
import sockets
import system
import tasks
import unix
import ./places { Place, Unreadable, WindowId }
import ./processes { Pid, ProcessId }
import ./windows

// The terminal sends SIGINT and SIGQUIT to the application itself, so those are only waited out.
const forwarded: List<unix.SignalKind> = [:term, :hup, :usr1, :usr2]
const received: List<unix.SignalKind> = forwarded + [:int, :quit, :chld]

// `run` starts its application through this program, with this as the first argument.
const this_program = "/proc/self/exe"
pub const as_program = "--as-program-of"

type Launch {
  place: Place,
  window: WindowId,
  child: exec.ChildId,
  bystanders: List<ProcessId>,  // the children that a shell left us when it became this program
  exit_code: u8? = none,
  is_asked_to_stop: Bool = false,
}

// Returns the application's exit code, or a shell's code for a program that can't be started.
pub fn run(place: Place, window: WindowId, program: Str, arguments: [Text]) -> u8 {
  sockets.receive_signals(received, signals => {
    // The watch starts first, so that no save is missed.
    var watch = start_watch(place, window)
    var launch = start(place, window, program, arguments) catch NotStarted(e) {
      exit_code = e.report(program)
      windows.close(place, window)
      return exit_code
    }

    launch.supervise(edit watch, signals)
  })
}

data NotStarted { exit_code: u8 = 126, reason: Text }

fn not_started(reason: system.FsError) -> NotStarted {
  match reason {
    :invalid => NotStarted { reason: "it isn't a program" }
    :missing => NotStarted { exit_code: 127, reason: "there's no such program" }
    else => NotStarted { reason: "{reason}" }
  }
}

fn NotStarted.report(self, program: Str) -> u8 {
  io.print_error("manywin: can't run {program}: {@reason}")
  @exit_code
}

fn start(place: Place, window: WindowId, program: Str, arguments: [Text]) -> Launch {
  // Many editors fork and let their first process exit. As a subreaper, we inherit the rest.
  if Exec.adopt_orphans() is :failed(reason) { fail NotStarted { reason: "{reason}" } }
  bystanders = identify_all(running_orphans())

  options = exec.Start {
    input: :inherit,
    output: :inherit,
    error: :inherit,
    group: :inherit,
    passes_inherited_fds: true,
  }

  // It's detached so that her editor survives if this helper is killed.
  words = [copy as_program, place.file().display(), window.name(), copy program] + arguments
  match exec.start_detached(exec.any_program(this_program, words), options) {
    :started(child) => Launch { place, window, child, bystanders }
    :not_runnable => fail not_started(:invalid)
    :failed(reason) => fail not_started(reason)
  }
}

// This runs in the child of `run`. It writes itself into the ledger, which a killed `run` couldn't
// do for it, and only then turns into the application. It returns if that can't be started.
pub fn become_program(place: Place, window: WindowId, program: Str, arguments: [Text]) -> u8 {
  path = place.copy_file(windows.set_program(place, window, this_process())).display()
  options = exec.Start {
    passes_inherited_fds: true,
    settings: [exec.any_env(places.copy_variable, path)],
  }

  command = exec.any_program(program, arguments.map(argument => with_path(argument, path)))
  not_started(exec.replace(command, options)).report(program)
}

// Braces anywhere else are left alone, since they may be part of a script or some JSON.
fn with_path(argument: Str, path: Str) -> Text {
  if argument == `{}` { return path }
  if argument.strip_suffix(`={}`) is some(option) { "{option}={path}" } else { argument }
}

expect [`{}`, `--config={}`, `[{}]`].map(word => with_path(word, "/s"))
  == ["/s", "--config=/s", `[{}]`]

fn Launch.supervise(
  edit self,
  edit watch: file_watch.TreeWatch?,
  signals: sockets.SignalQueue,
) -> u8 {
  loop {
    if @exit_code is none and Exec.has_ended(@child) { @exit_code = exit_code_of(@child) }
    orphans = running_orphans().filter(pid => not @is_bystander(pid))
    if @exit_code is some(code) {
      if orphans.is_empty() {
        windows.close(@place, @window)
        return code
      }

      // If we stop first, the window stays theirs, and a later command closes it.
      @share_window(orphans)
      if @is_asked_to_stop {
        @save()
        return code
      }
    }

    (has_saved, signal) = tasks.race(() => wait_for_save(edit watch), () => signals.next())
    if signal is some(kind) { @handle(kind) }
    if has_saved { @save() }
  }
}

fn Launch.is_bystander(self, pid: Int) -> Bool {
  @bystanders.any(known => known.pid == pid and known.is_running())
}

fn Launch.handle(edit self, signal: unix.SignalKind) {
  has_exited = @exit_code is not none
  if signal is :term | :hup or (has_exited and signal is :int | :quit) { @is_asked_to_stop = true }
  if not has_exited and forwarded.has(signal) {
    // This fails if the application has just exited, which the next round finds.
    _ = Exec.signal(@child, signal, false)
  }
}

// After a failure the changes are still in the copy, so the next save or the exit tries again.
fn Launch.save(self) {
  windows.save(@place, @window) catch e {
    is_half_written = e is Unreadable(file) and file.path == @place.copy_file(@window).display()
    if not is_half_written { io.print_error("manywin: not merged yet: {e}") }
  }
}

// Keeps other commands from closing the window under these processes, should this one be killed.
fn Launch.share_window(self, pids: [Int]) {
  windows.set_keepers(@place, @window, this_process(), identify_all(pids)) catch e {
    io.print_error("manywin: can't record who uses window {@window.number}: {e}")
  }
}

fn this_process() -> ProcessId {
  processes.identify(Process.pid()) else panic("this process is running")
}

fn identify_all(pids: [Int]) -> List<ProcessId> {
  pids.filter_map(pid => processes.identify(try Pid.of(pid)))
}

fn exit_code_of(child: exec.ChildId) -> u8 {
  match exec.wait_for_end(child) {
    :exited(code) => u8(code)
    :killed(signal) => u8(128 + signal)
    :gone | :timed_out => panic("a child that has ended is waited for once")
  }
}

// One that exits during a listing may leave a child that the listing missed, so then look again.
fn running_orphans() -> List<Int> {
  loop {
    orphans = match Exec.adopted() {
      :ok(pids) => pids
      :failed(reason) => fail io.error("/proc/self", reason)
    }

    match Exec.reap() {
      :exited(_, _) | :killed(_, _) => {}
      :none_exited | :busy => return orphans
      :failed(reason) => fail io.error("/proc/self", reason)
    }
  }
}

fn start_watch(place: Place, window: WindowId) -> file_watch.TreeWatch? {
  file_watch.watch_tree(place.copy_folder(window), []) catch e {
    report_no_watch(e)
    return none
  }
}

fn report_no_watch(problem: io.Error) {
  io.print_error("manywin: can't watch for saves, so they'll be merged at exit: {problem}")
}

// Returns true if a file in the window's folder may have been saved.
fn wait_for_save(edit watch: file_watch.TreeWatch?) -> Bool {
  some(folder) = edit watch else {
    _ = tasks.sleep(forever)
    return false
  }

  changes = folder.next() catch e {
    report_no_watch(e)
    watch = none
    return true
  }

  changes is some(found)
    and found.any(change => change.kind is :closed_after_write | :moved_here | :events_lost)
}
