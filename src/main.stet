// manywin lets several copies of an application share one settings file.
import cli
import exec
import io
import system
import unix
import ./launcher
import ./places { Place, WindowId }
import ./processes { Pid, ProcessId }
import ./settling
import ./store { Store }
import ./windows

// Only a save and a take replace the shared file, and each has a claim about what it writes.
claim never uses Store.commit_with_file except [windows.merge_copy, settling.accept]

// A copy is only removed without being merged if she asks for that.
claim never uses windows.forget except [windows.merge_and_forget, windows.discard]
claim never uses windows.discard except [discard]

// The child of `run` only turns into the application once it's in the ledger.
claim before exec.replace(_, _) { windows.set_program returned _ }

// Lets several copies of an application save one JSON settings file, by merging each one's changes.
type Action =
  // run a program on a private copy, whose path replaces {}
  | run(file: cli.File, command: cli.Rest)
  | open(file: cli.File, Owner)           // make a private copy for a process, and print its path
  | save(file: cli.File, Owner)           // merge the changes in a process's copy
  | close(file: cli.File, Owner)          // merge them, and remove the copy
  | status(file: cli.File)                // list the open windows
  | recover(file: cli.File)               // merge and close the windows whose processes are gone
  | discard(file: cli.File, window: Int)  // close a window without merging its copy
  | clashes(file: cli.File)               // list the changes that are waiting to be settled
  // put a clash's value in the file
  | accept(file: cli.File, number: Int, Taking)
  | drop(file: cli.File, Dropped)  // forget clashes, and keep what the file has

data Owner {
  pid: Pid,  // the process that uses the copy
}

data Taking {
  restore: Bool,  // take it even if that brings back entries that were removed
}

data Dropped {
  numbers: List<Int>,
  all: Bool,  // drop every clash
} where all == numbers.is_empty(), "give either the clashes' numbers or --all"

Action is cli.Cli { accept as "take" }
Dropped is cli.Cli { numbers as "NUMBER" }
Owner is cli.Cli { pid as "--pid PID" }

data Refused { message: Text }

Refused is Shown {
  fn text(self) -> Text { @message }
}

fn locate(file: cli.File) -> Place { places.locate(file.path()) }

fn identify(pid: Pid) -> ProcessId {
  processes.identify(pid) else fail Refused { message: "process {pid} isn't running" }
}

fn open(place: Place, pid: Pid) {
  owner = identify(pid)
  _ = close_abandoned(place)
  path = place.copy_file(windows.open(place, owner))
  io.write_stdout(system.raw_name_bytes("{path.display()}\n"))
}

fn run(place: Place, words: [Text]) -> u8 {
  // A program only starts on a window that was made for it.
  claim before launcher.run(_, window, _, _) {
    any windows.add(_, _) returned added { added.id() == window }
  }

  command = if words is ["--", ..] { words[1..] } else { words }
  [program, ..] = command else return cli.report(cli.invalid("manywin", "run needs a program"))
  owner = identify(Process.pid())
  _ = close_abandoned(place)

  // A script may have opened a window before it became this program. That ends with it too.
  earlier = windows.opened_by(place, owner)
  exit_code = launcher.run(place, windows.open_new(place, owner), program, command[1..])
  if earlier is some(window) { windows.close(place, window) }
  mention_clashes(place)
  exit_code
}

fn with_window<E>(file: cli.File, owner: Owner, work: fn(Place, WindowId) fails E) {
  place = locate(file)
  window = windows.owned_by_pid(place, owner.pid) else {
    // Only the ledger said whose a copy was, so any that it has lost may be this process's.
    lost = windows.lost_copies(place).map(path => "; {path.display()} has to be merged by hand")
    fail Refused { message: "process {owner.pid} has no copy of {file.text()}{lost.join("")}" }
  }

  work(place, window)
  mention_clashes(place)
}

// Returns false if a window is left. That doesn't stop a new one from opening.
fn close_abandoned(place: Place) -> Bool {
  problems = windows.close_abandoned(place)
  for problem in problems { io.print_error("manywin: {problem}") }
  problems.is_empty()
}

fn recover(place: Place) -> u8 {
  is_complete = close_abandoned(place)
  mention_clashes(place)
  if is_complete { 0 } else { 1 }
}

fn discard(place: Place, number: Int) {
  window = windows.all(place).first_where(known => known.number == number)?.id()
    else fail Refused { message: "there's no window {number}" }

  windows.discard(place, window)
}

fn print_status(place: Place) {
  if io.exists(place.rules()) { Console.print("rules: {place.rules().display()}") }
  for window in windows.all(place) { Console.print(windows.describe(place, window)) }
}

fn mention_clashes(place: Place) {
  count = settling.count(place)
  if count == 0 { return }
  io.print_error(
    "manywin: {count.with_noun("clash", "clashes")} to settle; see `manywin clashes {place.file().display()}`"
  )
}

fn perform(action: Action) -> u8 {
  match action {
    :run(file, command) => return run(locate(file), command.texts())
    :open(file, owner) => open(locate(file), owner.pid)
    :save(file, owner) => with_window(file, owner, windows.save)
    :close(file, owner) => with_window(file, owner, windows.close)
    :status(file) => print_status(locate(file))
    :recover(file) => return recover(locate(file))
    :discard(file, window) => discard(locate(file), window)
    :clashes(file) => for line in settling.report(locate(file)) { Console.print(line) }
    :accept(file, number, taking) => settling.accept(locate(file), number, taking.restore)
    :drop(file, dropped) => {
      settling.drop(locate(file), if dropped.all { none } else { dropped.numbers })
    }
  }

  0
}

fn follow_command_line() -> u8 {
  // Only `run` gives this one, so the help leaves it out.
  words = Env.args()
  if words is [flag, file, name, program, ..]
      and flag == launcher.as_program
      and places.window_named(name) is some(window) {
    arguments = words[4..].map(word => copy word[..])
    return launcher.become_program(places.locate("{file}"), window, program, arguments)
  }

  perform(cli.read<Action>("manywin") catch e { return cli.report(e) })
}

fn main() -> u8 {
  follow_command_line() catch e {
    io.print_error("manywin: {e}")
    1
  }
}
