// Follows the list of clashes on a fake disk, while several windows come and go.
import random
import ./list_notes { WouldBringBack }
import ./places { Unreadable, WindowId }
import ./taking { Refusal }
import ./tests/support/fake_disk { clashes_in_ledger, open_window }
import ./tests/support/samples { Leaf, Member, Name, Sample, Teams, is_under }
import ./versions
import ./windows

with fake_disk

type Members = Map<Name, Member>

fn text_of(members: Members) -> Text { Sample { members, gap: :tight }.text() }

fn any_leaf(edit rng: random.Rng) -> Leaf {
  if rng.chance(0.5) { return :number(rng.chance(0.5)) }
  :names(rng.sample(Name.all, rng.below(5)))
}

// The list at /d only ever has its entries swapped, so that orders often clash.
fn change(edit members: Members, edit rng: random.Rng) {
  (name, inner) = (Name.all[rng.below(3)], Name.all[rng.below(2)])
  match rng.below(8) {
    0 => _ = members.swap_remove(name)
    1 | 2 => members[name] = :leaf(any_leaf(edit rng))
    3 | 4 => if edit members.get(:d) is some(:leaf(:names(names))) {
      names.swap(rng.below(4), rng.below(4))
    }
    else => {
      var section = if members.get(name) is some(:section(found)) { copy found } else { Map() }
      if rng.chance(0.2) {
        _ = section.swap_remove(inner)
      } else {
        section[inner] = any_leaf(edit rng)
      }

      members[name] = :section(section)
    }
  }
}

fn name_of(word: Str) -> Name {
  Name.from_name(word) else panic("samples have no other names")
}

fn members_of(settings: Settings) -> Members {
  var members: Members = Map()
  for path, value in settings {
    names = setting_paths.steps(path).map(step => name_of(step))
    leaf: Leaf = match value {
      :section => {
        members[names[0]] = :section(Map())
        continue
      }
      :single(text) => :number(text == "1")
      :list(found) | :set(found) => :names(found.map(entry => name_of(entry.trim_chars("\""))))
    }

    if edit members.get(names[0]) is some(:section(section)) {
      section[names[1]] = leaf
    } else {
      members[names[0]] = :leaf(leaf)
    }
  }

  members
}

// A change that a window saved and the file doesn't have: to a setting, or to the order of a pair
// of its entries.
data Debt { window: Int, path: SettingPath, pair: (Text, Text)? = none }

// An entry that a window added in a save that may still be waiting. It certainly is if the file
// lacked the entry after that save.
data Addition { window: Int, path: SettingPath, entry: Text, is_certain: Bool }

type Office {
  place: Place,
  latest: Map<Int, Settings> = Map(),  // what each window last saved, even after it has closed
  debts: Set<Debt> = Set(),
  additions: List<Addition> = [],
  shown: Map<Int, Offer> = Map(),  // what each clash's number has stood for
}

fn Office.file(self) -> Settings { shared_file.load(@place).version.settings }

fn Office.read(self, text: Str) -> Settings {
  versions.parse(text, shared_file.load(@place).rules).settings
}

fn Office.open(edit self, seat: Int) -> WindowId {
  window = open_window(seat)
  @latest[window.number] = @file()
  window
}

fn entries_in(value: Value?) -> List<Text>? {
  match value {
    none => []
    some(:list(found) | :set(found)) => found
    some(_) => none
  }
}

// The entries that `after` has and `before` lacks. No list here repeats one.
fn gained(before: Settings, after: Settings) -> List<(SettingPath, Text)> {
  after.keys().flat_map(path => {
    had = entries_in(before.get(path)) else []
    (entries_in(after.get(path)) else [])
      .filter(entry => not had.has(entry))
      .map(entry => (path, entry))
  })
}

fn is_in_order(value: Value?, pair: (Text, Text)) -> Bool? {
  :list(found) = try value else return none
  (try found.find(pair.0)) < (try found.find(pair.1))
}

fn has_entry_changes(base: Value?, mine: Value?, file: Value?) -> Bool? {
  (before, after, now) = (try entries_in(base), try entries_in(mine), try entries_in(file))
  (before + after).all(
    entry => before.has(entry) == after.has(entry) or now.has(entry) == after.has(entry)
  )
}

fn Office.save(edit self, id: WindowId, members: Members, closes: Bool) {
  window = id.number
  (base, mine, before) = (copy @latest[window], @read(text_of(members)), @file())
  io.save(@place.copy_file(id), text_of(members))
  if closes { windows.close(@place, id) } else { windows.save(@place, id) }
  @latest[window] = mine

  after = @file()
  (removed, merged, lacking) = (gained(mine, base), gained(before, after), gained(after, mine))
  @additions.retain(one => one.window != window or not removed.has((one.path, one.entry)))
  for (path, entry) in gained(base, mine) {
    if merged.has((path, entry)) { continue }
    @additions.push(Addition { window, path, entry, is_certain: lacking.has((path, entry)) })
  }

  for path in base.keys() + mine.keys() {
    (was, value) = (base.get(path), mine.get(path))
    if was == value { continue }
    is_merged_by_entry = entries_in(before.get(path)) is not none
      and has_entry_changes(was, value, after.get(path)) == true
    if not is_merged_by_entry { @debts.add(Debt { window, path }) }
    found = entries_in(value) else []
    for at, first in found {
      for second in found[at + 1..] {
        if is_in_order(was, (first, second)) == false {
          @debts.add(Debt { window, path, pair: (first, second) })
        }
      }
    }
  }
}

fn Office.is_unpaid(self, debt: Debt, file: Settings) -> Bool {
  (mine, now) = (@latest[debt.window].get(debt.path), file.get(debt.path))
  if debt.pair is some(pair) {
    return is_in_order(mine, pair) == true and is_in_order(now, pair) == false
  }

  // A removed section stays for what another window has put in it.
  now != mine and not (mine is none and now == :section)
}

fn answers(clash: Clash, debt: Debt) -> Bool {
  clash.windows.has(debt.window)
    and is_under(debt.path, clash.offer.subject.roots)
    and (clash.offer.part is :value or debt.pair is not none)
}

fn holds(clash: Clash, addition: Addition) -> Bool {
  answers(clash, Debt { window: addition.window, path: addition.path })
}

// Takes the clash, with --restore if it needs that. Returns false if it's refused for another
// reason.
fn Office.accept(self, clash: Clash) -> Bool {
  (before, waiting) = (@file(), clashes_in_ledger())
  var named = List<(SettingPath, Text)>()
  accept(@place, clash.number, restore: false) catch e {
    expect @file() == before and clashes_in_ledger() == waiting
    WouldBringBack(refusal) = e else {
      expect accept(@place, clash.number, restore: true) fails Refusal(_)
      return false
    }

    for path, returning in refusal.entries { named += returning.map(entry => (path, entry)) }
    accept(@place, clash.number, restore: true)
  }

  // Each new entry was either named in a refusal, or added by one of the clash's windows.
  new_entries = gained(before, @file())
  expect named.all(entry => new_entries.has(entry))
  for entry in new_entries {
    own = @additions.filter(one => holds(clash, one) and (one.path, one.entry) == entry)
    expect if named.has(entry) { not own.any(one => one.is_certain) } else { not own.is_empty() }
  }

  true
}

fn Office.settle(edit self, clash: Clash, takes: Bool) {
  if takes {
    if not @accept(clash) { return }
  } else {
    drop(@place, [clash.number])
  }

  expect not clashes_in_ledger().any(other => other.number == clash.number)
  @debts.retain(debt => not answers(clash, debt))
  @additions.retain(one => not holds(clash, one))
}

fn within(settings: Settings, roots: [SettingPath]) -> Settings {
  var part = copy settings
  part.retain((path, _) => is_under(path, roots))
  part
}

fn Office.check(edit self) {
  (file, waiting) = (@file(), clashes_in_ledger())
  @debts = Set.of(@debts.keys().filter(debt => @is_unpaid(debt, file)))
  for debt in @debts { expect waiting.any(clash => answers(clash, debt)) }
  @additions.retain(one => waiting.any(clash => holds(clash, one)))

  var values = Set<(List<SettingPath>, Bool, List<(SettingPath, Value)>)>()
  for clash in waiting {
    expect @shown.get_or_insert(clash.number, clash.offer) == clash.offer

    // It has its windows' latest values, and no other clash repeats them.
    roots = clash.offer.subject.roots.sorted()
    offered = within(@read(clash.offer.excerpt), roots)
    expect not clash.windows.is_empty()
    for window in clash.windows { expect within(@latest[window], roots) == offered }
    meaning = (
      roots,
      clash.offer.part is :order,
      offered.keys().sorted().map(path => (path, offered[path])),
    )
    expect not values.has(meaning)
    values.add(meaning)
  }
}

// The report has a heading for each setting or group, and a line for each value that's waiting.
fn Office.check_report(self) {
  lines = report(@place)
  (file, waiting) = (@file(), clashes_in_ledger())
  subjects = Set.of(waiting.map(clash => clash.offer.subject.roots.sorted()))
  expect lines.size == 2 * subjects.size + waiting.size
  for clash in waiting {
    expect lines.any(line => line.starts_with("  [{clash.number}] "))
    roots = clash.offer.subject.roots
    expect within(@read(clash.offer.excerpt), roots) != within(file, roots)
  }
}

// The rules name something inside one of these arrays.
fn is_misfit(members: Members, teams: Teams) -> Bool {
  named = teams.flat_map(team => team) + [samples.SamplePath.a_b]
  named.any(name => samples.is_inside_array(name.path, members))
}

// A seed chooses the steps, since it takes a long run for clashes to pile up and interfere.
test "each change is in the file or in the list of clashes, until she settles it" (
  teams: Teams,
  seed: u64,
) {
  set_time_limit(120s)
  var rng = random.new(seed), office = Office { place: places.locate("s") }
  io.save("s.rules", samples.rules_with(teams))
  io.save("s", `{"a": {"a": 0, "b": ["a"]}, "b": ["a", "b"], "c": 0, "d": ["a", "b", "c", "d"]}`)
  var seats = [0, 1, 2].map(seat => office.open(seat))
  for _ in 0..30 {
    (seat, step) = (rng.below(3), rng.below(10))
    match step {
      0 | 1 => if rng.choice(clashes_in_ledger()) is some(clash) {
        office.settle(clash, takes: step == 0)
      }
      2 => {
        var members = members_of(office.file())
        change(edit members, edit rng)
        before = io.read("s")
        io.save("s", text_of(members))
        if is_misfit(members, teams) {
          expect report(office.place) fails Unreadable { path: "/here/s.rules", .. }
          io.save("s", before)
        }

        office.check()
        office.check_report()
      }
      else => {
        var members = members_of(office.latest[seats[seat].number])
        for _ in 0..=rng.below(2) { change(edit members, edit rng) }
        if is_misfit(members, teams) {
          io.save(office.place.copy_file(seats[seat]), text_of(members))
          expect windows.close(office.place, seats[seat]) fails Unreadable {
            path: "/here/s.rules",
            ..,
          }
        } else {
          office.save(seats[seat], members, closes: step == 3)
          if step == 3 { seats[seat] = office.open(seat) }
        }
      }
    }

    office.check()
  }
}
