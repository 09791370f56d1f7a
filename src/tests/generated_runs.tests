// Generated runs of three windows. A Day does each step by the real commands and in the model.
import json
import server/scenarios { read_file, run_command, write_file }
import ./support/clash_list { Listed }
import ./support/model { Edit, Few, Model, Subject }
import /src/main {
  boot_id, copy_of, listed_clashes, machine, save_as, succeed, with_file, with_windows, write_copy,
}

with Machine = machine()

type WindowNumber = Int where 1 <= it <= 3
type Step = add | remove(u8) | to_front(u8) | move_and_resize(Bool, Bool) | take_clashes

data Preferences is json.Json { recent: List<Text> = [], x: Int = 0, width: Int = 0 }

test "three windows never lose an entry, bring one back or mix a group" (
  steps: List<(WindowNumber, Step)>,
) with scenarios {
  set_time_limit(120s)
  start = Preferences { recent: ["a", "b", "c"] }
  with_windows(json.encode(start), () => {
    write_file("s.rules", `{"groups": {"geometry": ["/x", "/width"]}}`)
    var in_memory = List.filled(3, start)
    var wanted = Set.of(start.recent)
    var geometries = Set.of([(0, 0)])
    for at, (window, step) in steps {
      edit own = in_memory[window - 1]
      match step {
        :add => {
          own.recent.insert(0, "file {at}")
          wanted.add("file {at}")
        }
        :remove(_) | :to_front(_) if own.recent.is_empty() => {}
        :remove(index) => _ = wanted.swap_remove(own.recent.remove(Int(index) % own.recent.size))
        :to_front(index) => {
          entry = own.recent.remove(Int(index) % own.recent.size)
          own.recent.insert(0, entry)
        }
        :move_and_resize(moves, resizes) => {
          if moves { own.x = at + 1 }
          if resizes { own.width = at + 1 }
          geometries.add((own.x, own.width))
        }
        :take_clashes => for line in succeed("clashes s").lines() {
          if line.strip_prefix("  [") is some(rest)
              and succeed("clashes s").contains("  [{rest.cut(']').0}]") {
            _ = succeed("take s {rest.cut(']').0}")
          }
        }
      }

      save_as(window, json.encode(own))
      file = json.decode<Preferences>(read_file("s") else panic("the file is gone"))
      expect file.recent.sorted() == wanted.keys().sorted()
      expect geometries.has((file.x, file.width))
    }
  })
}

// It's none for an order, which the model leaves out.
fn subject_of(clash: Listed) -> Subject? {
  subject = copy Subject.all.first_where(one => one.heading == clash.heading)
  expect subject is not none and (not clash.is_order or subject == :recent)
  if clash.is_order { none } else { subject }
}

// A process, and the window that it opened last.
data Seat {
  window: Int,
  base: Text,  // It may have an empty section, which `mine` then removes by leaving it out.
  mine: model.Preferences,
  is_dead: Bool = false,
}

type Ending = unsaved | saved | closed | killed

type Event = in_window(WindowNumber, Edit, Ending) | by_hand(Edit) | settled(Few, Bool) | recovered

data Day {
  model: Model,
  seats: Map<Int, Seat> = Map(),
  last_window: Int = 0,
  // the windows that changed their list while all of it was waiting
  may_wait_in_order: Set<Int> = Set(),
}

fn shared_preferences() -> model.Preferences {
  json.decode<model.Preferences>(read_file("s") else panic("the file is gone"))
}

fn seen() -> model.Seen {
  json.decode<model.Seen>(read_file("s") else panic("the file is gone"))
}

// The real merge has just been made.
fn Day.merge(edit self, pid: Int) {
  edit seat = @seats[pid]
  base = json.decode<model.Preferences>(seat.base)
  if @model.waiting.has((seat.window, :recent)) and base.recent != seat.mine.recent {
    @may_wait_in_order.add(seat.window)
  }

  @model.save(seat.window, base, seat.mine, seen())
  seat.base = seat.mine.text()
}

// The oldest goes first. Each is saved to see the list's order after it, and that's then undone.
fn Day.merge_the_dead(edit self) {
  before = ["s", "s.windows/ledger.json"].filter_map(path => (copy path, try read_file(path)))
  for pid in @seats.keys().sorted_by(pid => @seats[pid].window) {
    if not @seats[pid].is_dead { continue }
    _ = succeed("save s --pid {pid}")
    @merge(pid)
    _ = @seats.swap_remove(pid)
  }

  for (path, text) in before { write_file(path, text) }
}

fn Day.open(edit self, pid: Int) {
  @merge_the_dead()
  @last_window += 1
  expect succeed("open s --pid {pid}").ends_with("/{copy_of(@last_window)}\n")
  base = read_file(copy_of(@last_window)) else panic("a window has a copy")
  expect base == read_file("s")
  @seats[pid] = Seat { window: @last_window, base, mine: shared_preferences() }
}

fn Day.work(edit self, pid: Int, change: Edit, ending: Ending) {
  if @seats.get(pid)?.is_dead else true { @open(pid) }
  @seats[pid].mine.apply(change)
  write_copy(@seats[pid].window, @seats[pid].mine.text())
  match ending {
    :unsaved => {}
    :saved | :closed => {
      (seat, before, had) = (copy @seats[pid], read_file("s"), shared_preferences())
      _ = succeed("{if ending is :saved { "save" } else { "close" }} s --pid {pid}")
      if json.normalize(seat.mine.text()) == json.normalize(seat.base) {
        expect read_file("s") == before
      }

      // If only one side changed the list, it has that side's order.
      loaded = json.decode<model.Preferences>(seat.base).recent
      if had.recent == loaded { expect shared_preferences().recent == seat.mine.recent }
      if seat.mine.recent == loaded { expect shared_preferences().recent == had.recent }
      @merge(pid)
      if ending is :closed { _ = @seats.swap_remove(pid) }
    }
    :killed => {
      // Another process has its pid now.
      edit process = Machine.processes[pid]
      process.start_time = process.start_time.map(time => time + 1)
      @seats[pid].is_dead = true
    }
  }
}

fn Day.live_through(edit self, event: Event) {
  match event {
    :in_window(number, change, ending) => @work(900 + number, change, ending)
    :by_hand(change) => {
      @model.file = shared_preferences()
      @model.file.apply(change)
      write_file("s", @model.file.text())
    }
    :settled(choice, takes) => {
      listed = listed_clashes()
      if listed.is_empty() { return }
      clash = listed[choice % listed.size]
      var command = "{if takes { "take" } else { "drop" }} s {clash.number}"
      if takes
          and subject_of(clash) is some(subject)
          and @model.would_bring_back(clash.windows, subject) {
        before = (read_file("s"), listed_clashes())
        expect run_command(command).exit_code == 1 and (read_file("s"), listed_clashes()) == before
        if choice == 0 { return }
        command += " --restore"
      }

      _ = succeed(command)
      if subject_of(clash) is some(subject) { @model.settle(clash.windows[0], subject, takes) }
    }
    :recovered => {
      @merge_the_dead()
      _ = succeed("recover s")
    }
  }

  @model.follow(seen())
  @model.forget_met()
  expect shared_preferences().without_order() == @model.file.without_order()
  var waiting = Set<(Int, Subject, Text)>()
  for clash in listed_clashes() {
    expect subject_of(clash) is not none
      or not @model.has_latest
      or clash.windows.all(window => @may_wait_in_order.has(window))
    subject = subject_of(clash) else continue
    for window in clash.windows { waiting.add((window, subject, clash.value)) }
  }

  expect waiting == Set.of(
    @model.waiting.map(((window, subject), mine) => (window, subject, mine.shown(subject)))
  )
}

type Events = List<Event> where it.size <= 40

test "windows that save, close, die and reopen agree with a plain model" (events: Events)
    with scenarios {
  set_time_limit(120s)
  check_day(events, has_latest: false)
}

test "windows agree with a plain model where the latest save wins" (events: Events) with scenarios {
  set_time_limit(120s)
  check_day(events, has_latest: true)
}

fn check_day(events: Events, has_latest: Bool) {
  start = model.Preferences {
    recent: ["file 0", "file 1", "file 0", "file 2"],
    spelling: model.Spelling { language: 1, words: ["word 1", "word 0"] },
    window: model.Geometry { tabs: ["tab 0", "tab 1", "tab 0"] },
  }

  with_file(start.text(), () => {
    latest = if has_latest { model.latest_part } else { "" }
    write_file("s.rules", model.rules_text.replace(`"sets"`, latest + `"sets"`))
    var day = Day { model: Model { file: start, has_latest } }
    for pid in 901..=903 { day.open(pid) }
    for event in events { day.live_through(event) }

    // Whatever is still in a copy is merged after a reboot.
    write_file(boot_id, "second\n")
    for _, edit seat in day.seats { seat.is_dead = true }
    day.live_through(:recovered)
    for choice in 0..=3 { day.live_through(:settled(choice, true)) }
    expect succeed("status s").lines().size == 1
  })
}
