// Follows a keyed list on a fake disk, while three windows and a person edit it and settle clashes.
import io
import random
import /src/document
import /src/list_notes { WouldBringBack }
import /src/places { Place, WindowId }
import /src/settling
import /src/taking { Refusal }
import /src/windows
import ./support/clash_list { Listed }
import ./support/fake_disk { open_window }

with fake_disk

// A tab's members are JSON, by name. Its identity is the one called id.
type Tab = Map<Text, Text>

const ids = ["1", "2", `"1"`, `"b"`]
const member_names = ["at", "pin"]
const member_values = ["0", "1", `["x"]`, `["y","x"]`, `{"y":1}`, `{"x":{},"y":2}`]

fn normal(tab: Tab) -> Text {
  "\{{tab.keys().sorted().map(name => "\"{name}\":{tab[name]}").join(",")}}"
}

fn file_text(tabs: [Tab], gap: Str) -> Text {
  "\{\"l\": [{tabs.map(tab => normal(tab).replace(",", ",{gap}")).join(",{gap}")}]}"
}

fn read_tabs(place: Place) -> List<Tab> {
  document.parse(io.read(place.file())).items_at("/l").map(item => {
    :object(block) = item.node else panic("each tab is an object")
    Map.of(block.by_name.keys(), name => (name, block.items[block.by_name[name]].node.normal()))
  })
}

fn count(tabs: [Tab], id: Str) -> Int { tabs.count(tab => tab["id"] == id) }
fn find(tabs: [Tab], id: Str) -> Tab? { copy tabs.first_where(tab => tab["id"] == id) }

fn set_member(edit tab: Tab, name: Str, value: Text?) {
  if value is some(text) { tab[name] = text } else { _ = tab.swap_remove(name) }
}

fn change(edit tabs: List<Tab>, edit rng: random.Rng, may_repeat: Bool) {
  (id, name) = (ids[rng.below(4)], member_names[rng.below(2)])
  value: Text? = if rng.chance(0.2) { none } else { member_values[rng.below(6)] }
  is_free = count(tabs, id) == 0 or (may_repeat and rng.chance(0.2))
  if tabs.is_empty() or (is_free and rng.chance(0.3)) {
    var tab: Tab = Map.of_pairs([("id", copy id)])
    set_member(edit tab, name, value)
    return tabs.insert(rng.below(tabs.size + 1), tab)
  }

  at = rng.below(tabs.size)
  match rng.below(8) {
    0 => _ = tabs.remove(at)
    1 | 2 => tabs.swap(at, rng.below(tabs.size))
    3 if is_free => tabs[at]["id"] = id
    else => set_member(edit tabs[at], name, value)
  }
}

fn listed(place: Place) -> List<Listed> { clash_list.parse(settling.report(place)) }

fn heading_of(id: Str, name: Str = "") -> Text {
  "/l[id={id}]" + if name.is_empty() { "" } else { "/{name}" }
}

// `saved` is what each window last had, by its number.
data Desk { place: Place, seats: List<WindowId> = [], saved: Map<Int, List<Tab>> = Map() }

fn Desk.new(rules: Str) -> Desk {
  var desk = Desk { place: places.locate("s") }
  io.save("s.rules", rules)
  io.save(
    "s",
    file_text(ids[..3].map(id => Map.of_pairs([("id", copy id), ("at", "0")])), " // c\n"),
  )
  for seat in 0..3 {
    window = open_window(seat)
    desk.seats.push(window)
    desk.saved[window.number] = read_tabs(desk.place)
  }

  desk
}

// Returns the window's number and what it had before.
fn Desk.save_any(edit self, edit rng: random.Rng, may_repeat: Bool) -> (Int, List<Tab>) {
  window = copy @seats[rng.below(3)]
  base = copy @saved[window.number]
  for _ in 0..=rng.below(2) { change(edit @saved[window.number], edit rng, may_repeat) }
  io.save(@place.copy_file(window), file_text(@saved[window.number], "/* window */"))
  windows.save(@place, window)
  (window.number, base)
}

fn Desk.edit_by_hand(self, edit rng: random.Rng, may_repeat: Bool) {
  var tabs = read_tabs(@place)
  change(edit tabs, edit rng, may_repeat)
  io.save("s", file_text(tabs, " // c\n"))
}

// What README.md asks of a list that repeats no identity, leaving out its order.
data Model {
  file: Map<Text, Tab>,
  is_covered: Bool = false,                 // by "latest"
  waiting: Set<(Int, Text, Text)> = Set(),  // a window, an id, and a member or "" for the entry
}

fn by_id(tabs: [Tab]) -> Map<Text, Tab> { Map.of(tabs, tab => (tab["id"], tab)) }

fn shown(tab: Tab?, name: Str) -> Text {
  found = tab else return "not set"
  if name.is_empty() { normal(found) } else { found.get(name) else "not set" }
}

fn Model.save(edit self, window: Int, base: [Tab], mine: [Tab]) {
  for id in ids {
    (had, has) = (find(base, id), find(mine, id))
    if had == has { continue }
    match (has, copy @file.get(id)) {
      (none, some(current)) if current == had or @is_covered => _ = @file.swap_remove(id)
      (some(added), none) if had is none => @file[id] = added
      (none, _) | (_, none) => @waiting.add((window, id, ""))
      (some(wanted), some(current)) => for name in member_names {
        if shown(had, name) == shown(wanted, name) { continue }
        if shown(had, name) == shown(current, name) or @is_covered {
          set_member(edit @file[id], name, wanted.get(name))
        }

        @waiting.add((window, id, name))
      }
    }

    if @waiting.has((window, id, "")) {
      for name in member_names { _ = @waiting.swap_remove((window, id, name)) }
    }
  }
}

fn Model.settle(edit self, desk: Desk, chosen: Listed, takes: Bool) {
  for (window, id, name) in @waiting.keys() {
    wanted = find(desk.saved[window], id)
    if (heading_of(id, name), shown(wanted, name)) != (chosen.heading, chosen.value) { continue }
    if takes and not name.is_empty() {
      if not @file.has(id) { return }
      set_member(edit @file[id], name, wanted?.get(name))
    } else if takes {
      if wanted is some(tab) { @file[id] = tab } else { _ = @file.swap_remove(id) }
    }

    _ = @waiting.swap_remove((window, id, name))
  }
}

test "a keyed list and its clashes agree with a plain model" (seed: u64) {
  set_time_limit(120s)
  check_with_model(seed, has_latest: false)
}

test "a keyed list and its clashes agree with a plain model while latest comes and goes" (
  seed: u64,
) {
  set_time_limit(120s)
  check_with_model(seed, has_latest: true)
}

fn covering(rules: Str, is_covered: Bool) -> Text {
  if is_covered { `{"latest": ["/l"],` + rules[1..] } else { rules }
}

fn check_with_model(seed: u64, has_latest: Bool) {
  rules = `{"keys": {"/l": "id"}}`
  var rng = random.new(seed), desk = Desk(rules)
  var model = Model { file: by_id(read_tabs(desk.place)) }
  for _ in 0..40 {
    if has_latest and rng.chance(0.2) {
      model.is_covered = not model.is_covered
      io.save("s.rules", covering(rules, model.is_covered))
    }

    match rng.below(10) {
      0 => {
        desk.edit_by_hand(edit rng, may_repeat: false)
        model.file = by_id(read_tabs(desk.place))
      }
      1 => if rng.choice(listed(desk.place)) is some(line) {
        settling.drop(desk.place, [line.number])
        model.settle(desk, line, takes: false)
      }
      2 | 3 => if rng.choice(listed(desk.place)) is some(line) {
        is_gone = ids.any(id => line.heading.starts_with(heading_of(id)) and not model.file.has(id))
        if is_gone and line.heading.ends_with("]") {
          expect settling.accept(desk.place, line.number, restore: false) fails WouldBringBack(_)
          settling.accept(desk.place, line.number, restore: true)
          expect read_tabs(desk.place).last().map(tab => normal(tab)) == line.value
        } else if is_gone {
          expect settling.accept(desk.place, line.number, restore: true) fails Refusal.entry_is_gone
        } else {
          settling.accept(desk.place, line.number, restore: false)
        }

        model.settle(desk, line, takes: true)
      }
      else => {
        (window, base) = desk.save_any(edit rng, may_repeat: false)
        model.save(window, base, desk.saved[window])
      }
    }

    tabs = read_tabs(desk.place)
    expect by_id(tabs) == model.file and tabs.size == model.file.size
    model.waiting = Set.of(model.waiting.keys().filter(((window, id, name)) => {
      shown(find(desk.saved[window], id), name) != shown(model.file.get(id), name)
    }))

    expected = model.waiting.map(((window, id, name)) => {
      (window, heading_of(id, name), shown(find(desk.saved[window], id), name))
    })

    lines = listed(desk.place).filter(line => not line.is_order)
    found = lines.flat_map(line => line.windows.map(window => (window, line.heading, line.value)))
    expect found.sorted() == expected.sorted()
  }
}

fn values_of(tabs: [Tab], id: Str, name: Str) -> List<Text> {
  tabs.filter(tab => tab["id"] == id).map(tab => shown(tab, name))
}

// One save doubles no identity, brings back no entry, and neither undoes nor loses an edit.
fn check_save(base: [Tab], mine: [Tab], before: [Tab], after: [Tab], waiting: [Text]) {
  for id in ids {
    expect count(after, id) <= max(1, max(count(before, id), count(mine, id)))
    if count(mine, id) <= count(base, id) { expect count(after, id) <= count(before, id) }

    (had, has) = (base.filter(tab => tab["id"] == id), mine.filter(tab => tab["id"] == id))
    is_waiting = ["/l", "g", heading_of(id)].any(heading => waiting.has(heading))
    if has.is_empty() and not had.is_empty() { expect count(after, id) == 0 or is_waiting }
    if has.is_empty() or (had.is_empty() and has.size > 1) { continue }
    for name in member_names {
      (loaded, wanted) = (values_of(base, id, name), values_of(mine, id, name))
      (current, now) = (values_of(before, id, name), values_of(after, id, name))
      if wanted == loaded or (had.is_empty() and wanted == ["not set"] and not current.is_empty()) {
        expect now == current
      } else {
        expect now == wanted or is_waiting or waiting.has(heading_of(id, name))
      }
    }
  }
}

// Outside a group, a list that's won whole keeps what others did and its window left alone.
fn check_whole_list(base: [Tab], mine: [Tab], before: [Tab]) {
  for id in ids {
    expect count(before, id) <= max(count(base, id), count(mine, id))
    (some(current), some(wanted)) = (find(before, id), find(mine, id)) else continue
    for name in member_names {
      expect shown(wanted, name) != shown(find(base, id), name)
        or wanted.get(name) == current.get(name)
    }
  }
}

const rule_choices = [
  `{"keys": {"/l": "id"}}`,
  `{"keys": {"/l": "id"}, "groups": {"g": ["/l"]}}`,
  `{"keys": {"/l": "at"}}`,
  `{"singles": ["/l"]}`,
  `{"sets": ["/l"]}`,
  `{}`,
]

test "whatever is repeated and however the rules change, no entry doubles or returns" (seed: u64) {
  set_time_limit(120s)
  check_with_repeats(seed, has_latest: false)
}

test "where the latest save wins, no entry doubles or returns as the rules change" (seed: u64) {
  set_time_limit(120s)
  check_with_repeats(seed, has_latest: true)
}

fn check_with_repeats(seed: u64, has_latest: Bool) {
  var rng = random.new(seed), rules = 0, desk = Desk(rule_choices[0]), added = Set<(Int, Text)>()
  var unmerged = Map<(Int, Text), Int>()  // each window's additions that may still be waiting
  for _ in 0..40 {
    is_covered = has_latest and rng.chance(0.7)
    io.save("s.rules", covering(rule_choices[rules], is_covered))
    before = read_tabs(desk.place)
    match rng.below(10) {
      0 => desk.edit_by_hand(edit rng, may_repeat: true)
      1 => rules = if rng.chance(0.5) { 0 } else { rng.below(rule_choices.size) }
      2 | 3 | 4 => if rng.choice(listed(desk.place)) is some(line) {
        (lines, restore) = (listed(desk.place), rng.chance(0.3))
        settling.accept(desk.place, line.number, restore) catch e {
          expect e is Refusal(_) | WouldBringBack(_)
          expect read_tabs(desk.place) == before and listed(desk.place) == lines
        }

        after = read_tabs(desk.place)
        if line.is_order {
          expect after.map(tab => normal(tab)).sorted() == before.map(tab => normal(tab)).sorted()
        }

        for id in ids {
          if rules > 1 or count(after, id) <= count(before, id) { continue }
          expect line.windows.all(
            window => count(after, id) <= max(1, count(desk.saved[window], id))
          )
          expect restore or line.windows.any(window => added.has((window, id)))
        }
      }
      else => {
        (window, base) = desk.save_any(edit rng, may_repeat: true)
        mine = desk.saved[window]
        added.extend(
          ids.filter(id => count(mine, id) > count(base, id)).map(id => (window, copy id))
        )
        waiting = listed(desk.place).filter(line => line.windows.has(window) and not line.is_order)
        after = read_tabs(desk.place)
        is_won_whole = is_covered and mine != base and after == mine
        if rules <= 1 and not is_won_whole {
          check_save(base, mine, before, after, waiting.map(line => line.heading))
        }

        if rules == 0 and is_won_whole { check_whole_list(base, mine, before) }
        for id in ids {
          edit due = unmerged.get_or_insert((window, copy id), 0)
          due += max(count(mine, id) - count(base, id), 0)
          gained = max(count(after, id) - count(before, id), 0)
          if rules <= 1 {
            expect gained <= due
            due -= gained
          }
        }
      }
    }

    expect not io.read_text("s").contains("window")
  }
}
