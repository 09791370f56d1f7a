// Lets a window win the clashes of its save that "latest" covers. That never brings back an entry
// which the window only remembered, so such a change waits as any other does.
import ./clashes { Clashes }
import ./keyed
import ./list_notes { ListNotes, times_at }
import ./merge { Grouping, Held, Merged, Settings, is_whole, times_in }
import ./offers { Part, is_reordered }
import ./repeats { clashes_over_repeats, has_recounted, is_recounted }
import ./setting_paths { SettingPath }
import ./treatments { Group, Groups, Rules, is_covered, is_in }
import ./versions { Version }

pub data Save {
  window: Int,
  base: read Version,
  mine: read Version,
  file: read Version,
  rules: read Rules,
  groups: read Groups,
  earlier_clashes: read Clashes,
}

// The settings that got the window's whole value, and the lists that got its order.
pub data Won { values: Set<SettingPath> = Set(), orders: Set<SettingPath> = Set() }

pub spec fn Won.has(self, path: SettingPath) -> Bool { @values.has(path) or @orders.has(path) }

// The window changed this setting, or another in its group.
pub spec fn is_changed(
  path: SettingPath,
  base: Version,
  mine: Version,
  grouping: Grouping,
) -> Bool {
  mine.at(path) != base.at(path) or any other, number in grouping {
    grouping.get(path) == number and mine.at(other) != base.at(other)
  }
}

// The window has the entry more often than the file does, even allowing for what it added in this
// save and in those that are waiting.
pub spec fn is_remembered(
  entry: Text,
  path: SettingPath,
  base: Version,
  mine: Version,
  file: Version,
  window: Int,
  earlier_clashes: Clashes,
) -> Bool {
  gain = times_at(mine, path, entry) - times_at(base, path, entry)
  added = max(earlier_clashes.notes.times_added(window, path, entry) + gain, 0)
  times_in(mine.at(path), entry) > times_at(file, path, entry) + added
}

// The file's list has gained or lost a repeated entry, or the window's is waiting for such a
// reason.
pub spec fn has_repeats_at_stake(
  path: SettingPath,
  base: Version,
  mine: Version,
  file: Version,
  window: Int,
  earlier_clashes: Clashes,
) -> Bool {
  earlier_clashes.notes.is_over_repeats(window, path)
    or (file.at(path) is some(:list(_)) and any entry: Text {
      is_recounted(entry, base.at(path), file.at(path), mine.at(path))
    })
}

// Puts what the window wins into the merged settings, and stops holding it.
pub fn Save.win(self, edit merged: Merged) -> Won {
  proved require every path, part in merged.held {
    @mine.at(path) != @base.at(path) and (part is :value or not @groups.grouping.has(path))
  }

  claim if @mine.settings == @base.settings { merged.settings == (old merged).settings }
  claim @may_win(result.values, (old merged).held)
  claim every path in result.orders {
    @may_reorder(path) and not is_whole((old merged).held.get(path))
  }

  claim every path: SettingPath {
    if result.has(path) and not @groups.grouping.has(path) { not @undoes_repeats(path) }
  }

  claim every path, _ in merged.held { (old merged).held.has(path) }
  claim @changes_only_wins(old merged, merged, result)

  if @rules.latest.is_empty() { return Won {} }

  values = @values_won(merged.held)

  // For the first claim: a window that changed nothing wins nothing.
  prove every path: SettingPath { @mine.settings != @base.settings or not values.has(path) }
  put_values(edit merged.settings, values, @mine.settings)
  merged.held.retain((path, _) => not values.has(path))
  orders = @orders_won(merged.held).difference(values)
  @win_spots(edit merged)
  merged.settings = offers.with_order(merged.settings, orders.keys(), @mine.settings, @rules.keying)
  release_orders(edit merged.held, orders)
  Won { values, orders }
}

// Each value that's won is the window's, and isn't held. Apart from those and the members of
// covered keyed lists, only orders change.
pub spec fn Save.changes_only_wins(self, before: Merged, after: Merged, won: Won) -> Bool {
  every path in won.values {
    after.settings.get(path) == @mine.at(path) and not after.held.has(path)
  }
    and every path: SettingPath {
      was_held = before.held.get(path)
      is_order_won = won.orders.has(path)
      won.values.has(path)
        or (was_held is some(:keyed(_)) and @rules.keying.has(path) and is_covered(path, @rules))
        or (is_reordered(before.settings.get(path), after.settings.get(path), is_order_won)
          and (after.held.get(path) == was_held or (is_order_won and not is_whole(was_held))))
    }
}

pub spec fn Save.may_win(self, values: Set<SettingPath>, held: Map<SettingPath, Held>) -> Bool {
  grouping = @groups.grouping
  every path in values {
    is_covered(path, @rules) and is_changed(path, @base, @mine, grouping)
  }
    and every path in values, other, number in grouping {
      grouping.get(path) != number or values.has(other)
    }
    and every path in values, entry: Text {
      @rules.keying.has(path)
        or not is_remembered(entry, path, @base, @mine, @file, @window, @earlier_clashes)
    }
    and every path, part in held {
      if is_whole(part) and @mine.at(path) is some(:single(_)) and is_covered(path, @rules) {
        grouping.has(path)
          or values.has(path)
          or has_repeats_at_stake(path, @base, @mine, @file, @window, @earlier_clashes)
      }
    }
}

fn Save.values_won(self, held: Map<SettingPath, Held>) -> Set<SettingPath> {
  proved require every path, _ in held { @mine.at(path) != @base.at(path) }
  claim @may_win(result, held)
  claim every path in result { @groups.grouping.has(path) or not @undoes_repeats(path) }

  clashing = @covered_values(held)
  notes = @notes_if_held(clashing)
  alone = @lone_values_won(clashing, notes)
  grouped = @grouped_values_won(clashing, notes)
  Set.of(alone + grouped)
}

fn Save.lone_values_won(
  self,
  clashing: Map<SettingPath, Held>,
  notes: ListNotes,
) -> List<SettingPath> {
  claim every path in result {
    clashing.has(path)
      and not @groups.grouping.has(path)
      and @is_fresh(path, notes)
      and not @undoes_repeats(path)
  }

  // Only a list's repeats can keep a single value from winning.
  claim every path, _ in clashing {
    if @mine.at(path) is some(:single(_)) and not @groups.grouping.has(path) {
      result.has(path) or has_repeats_at_stake(path, @base, @mine, @file, @window, @earlier_clashes)
    }
  }

  clashing.keys().filter(path => {
    not @groups.grouping.has(path)
      and not @brings_back(path, notes)
      and not @undoes_a_member(path)
      and not @waits_for_repeats(path)
  })
}

// Every setting of the groups that are won.
fn Save.grouped_values_won(
  self,
  clashing: Map<SettingPath, Held>,
  notes: ListNotes,
) -> List<SettingPath> {
  claim every path in result { is_covered(path, @rules) } by {
    covers_members(path, @groups.by_number[@groups.grouping[path]], @rules)
  }

  claim every path in result { @groups.grouping.has(path) and @is_fresh(path, notes) }

  // Each is in a group that clashed, and has the rest of that group with it.
  claim every path in result {
    any other, _ in clashing { @groups.grouping.get(other) == @groups.grouping.get(path) }
  }

  claim every path in result, other, number in @groups.grouping {
    @groups.grouping.get(path) != number or result.has(other)
  }

  numbers = @groups_won(clashing.keys(), notes)
  @groups.grouping.keys().filter(path => numbers.has(@groups.grouping[path]))
}

proof fn covers_members(path: SettingPath, group: Group, rules: Rules) {
  require is_in(path, group), every root in group.roots { is_covered(root, rules) }
  claim is_covered(path, rules)
}

// The covered settings that the window changed, and whose whole values would be left waiting.
fn Save.covered_values(self, held: Map<SettingPath, Held>) -> Map<SettingPath, Held> {
  claim every path, part in result {
    is_whole(part)
      and is_covered(path, @rules)
      and (held.has(path) or @mine.at(path) != @base.at(path))
  }

  claim every path, part in held {
    if is_whole(part) and is_covered(path, @rules) { result.has(path) }
  }

  var clashing = copy held
  for path in @changed_again(:value) {
    invariant every other, _ in clashing { held.has(other) or @mine.at(other) != @base.at(other) }
    invariant every other, part in held { not is_whole(part) or is_whole(clashing.get(other)) }

    clashing[path] = :value
  }

  clashing.retain((path, part) => part is :value | :repeats and @rules.is_latest(path))
  clashing
}

// The additions that a `take` would count, if these values were left waiting.
fn Save.notes_if_held(self, clashing: Map<SettingPath, Held>) -> ListNotes {
  claim every path: SettingPath, entry: Text {
    if @is_fresh(path, result) and not @rules.keying.has(path) {
      not is_remembered(entry, path, @base, @mine, @file, @window, @earlier_clashes)
    }
  }

  var notes = copy @earlier_clashes.notes
  notes.note_save(@window, @base, @mine, clashing, @rules.keying)
  notes
}

// A group comes whole from one window, so it's won whole or not at all.
fn Save.groups_won(self, clashing: [SettingPath], notes: ListNotes) -> Set<Int> {
  claim every number in result {
    any path in clashing { @groups.grouping.get(path) == number }
  }

  claim every number in result { @covers_group(number) and @is_all_fresh(number, notes) }
  claim every path in clashing {
    if @groups.grouping.get(path) is some(number) and @covers_group(number) {
      result.has(number) or not @is_all_fresh(number, notes)
    }
  }

  covered = @covered_groups(clashing)
  covered.difference(@groups_that_bring_back(covered, notes))
}

// The groups that these settings are in, if "latest" covers them.
fn Save.covered_groups(self, paths: [SettingPath]) -> Set<Int> {
  claim every number in result {
    @covers_group(number) and any path in paths { @groups.grouping.get(path) == number }
  }

  claim every path in paths {
    if @groups.grouping.get(path) is some(number) and @covers_group(number) { result.has(number) }
  }

  numbers = Set.of(paths.filter_map(path => @groups.grouping.get(path)))
  Set.of(numbers.keys().filter(number => @is_latest_group(number)))
}

spec fn Save.covers_group(self, number: Int) -> Bool {
  @groups.by_number.get(number) is some(group)
    and every root in group.roots { is_covered(root, @rules) }
}

fn Save.is_latest_group(self, number: Int) -> Bool {
  claim result == @covers_group(number)

  @groups.by_number[number].roots.all(root => @rules.is_latest(root))
}

spec fn Save.is_all_fresh(self, number: Int, notes: ListNotes) -> Bool {
  opaque
  every path, own in @groups.grouping { own != number or @is_fresh(path, notes) }
}

fn Save.groups_that_bring_back(self, numbers: Set<Int>, notes: ListNotes) -> Set<Int> {
  claim every number in numbers { result.has(number) != @is_all_fresh(number, notes) }

  var found = Set<Int>()
  for path, number in @groups.grouping {
    invariant every done in found { not @is_all_fresh(done, notes) }
    invariant every done, own in @groups.grouping {
      _rest.has(done) or not numbers.has(own) or found.has(own) or @is_fresh(done, notes)
    }

    if numbers.has(number) and @brings_back(path, notes) { found.add(number) }
  }

  found
}

// A `take` would let in all of the entries that the window has there.
spec fn Save.is_fresh(self, path: SettingPath, notes: ListNotes) -> Bool {
  opaque
  every entry: Text {
    notes.may_take([@window], @file, @mine, @rules.keying, path, entry)
  }
}

fn Save.brings_back(self, path: SettingPath, notes: ListNotes) -> Bool {
  claim result != @is_fresh(path, notes)
  claim if @mine.at(path) is some(:single(_)) { not result }

  not notes.returning([@window], @file, @mine, @rules.keying, path).is_empty()
}

// A keyed list clashes as one value if it repeats an identity.
fn Save.undoes_a_member(self, path: SettingPath) -> Bool {
  claim if @mine.at(path) is some(:single(_)) { not result }

  key_member = @rules.keying.get(path) else return false
  @mine.settings.get(path) is none | some(:list(_))
    and keyed.would_undo(
      @base.entries_at(path),
      @mine.entries_at(path),
      @file.entries_at(path),
      key_member,
    )
}

pub spec fn Save.undoes_repeats(self, path: SettingPath) -> Bool {
  has_recounted(@base.at(path), @file.at(path), @mine.at(path), @rules.keying.get(path))
}

// Neither such a list nor its order is won, since either could put back a repeat that was removed.
fn Save.waits_for_repeats(self, path: SettingPath) -> Bool {
  claim if @undoes_repeats(path) { result }

  @earlier_clashes.notes.is_over_repeats(@window, path)
    or clashes_over_repeats(
      @base.settings.get(path),
      @mine.settings.get(path),
      @file.settings.get(path),
      @rules.keying.get(path),
    )
}

fn put_values(edit settings: Settings, won: Set<SettingPath>, mine: Settings) {
  claim every path: SettingPath {
    settings.get(path) == if won.has(path) { mine.get(path) } else { (old settings).get(path) }
  }

  settings.retain((path, _) => mine.has(path) or not won.has(path))
  for path, value in mine {
    if won.has(path) { settings[path] = value }
  }
}

fn Save.win_spots(self, edit merged: Merged) {
  claim every path: SettingPath {
    was_held = (old merged).held.get(path)
    (was_held is some(:keyed(_)) and @rules.keying.has(path) and is_covered(path, @rules))
      or (merged.settings.get(path) == (old merged).settings.get(path)
        and merged.held.get(path) == was_held)
  }

  for path, key_member in @rules.keying {
    if @rules.is_latest(path) {
      merged.win_spots(path, key_member, @mine.settings.get(path), @file.settings.get(path))
    }
  }
}

spec fn Save.may_reorder(self, path: SettingPath) -> Bool {
  is_covered(path, @rules) and @mine.at(path) != @base.at(path) and not @groups.grouping.has(path)
}

fn Save.orders_won(self, held: Map<SettingPath, Held>) -> Set<SettingPath> {
  proved require every path, part in held {
    @mine.at(path) != @base.at(path) and (part is :value or not @groups.grouping.has(path))
  }

  claim every path in result { @may_reorder(path) and not is_whole(held.get(path)) }
  claim every path in result { not @undoes_repeats(path) }

  held_now = held.keys().filter(path => has_order(held.get(path)))
  rearranged = @changed_again(:order).filter(path => {
    held.get(path) is not some(:value | :repeats) and @is_rearranged(path)
  })

  Set.of(@winnable_orders(held_now + rearranged))
}

fn Save.winnable_orders(self, lists: [SettingPath]) -> List<SettingPath> {
  claim every path in result {
    lists.has(path) and is_covered(path, @rules) and not @undoes_repeats(path)
  }

  lists.filter(path => @rules.is_latest(path) and not @waits_for_repeats(path))
}

// An edit to an entry of a keyed list doesn't make another order.
fn Save.is_rearranged(self, path: SettingPath) -> Bool {
  keyed.names_of(@mine.entries_at(path), path, @rules.keying)
    != keyed.names_of(@base.entries_at(path), path, @rules.keying)
}

// The settings that had this part waiting, and that the window has now changed. Even if that change
// merges by itself, as one to a list may, the save would leave their clashes with its new values.
fn Save.changed_again(self, part: Part) -> List<SettingPath> {
  claim every path in result {
    @mine.at(path) != @base.at(path) and not @groups.grouping.has(path)
  }

  @earlier_clashes.list.filter_map(clash => {
    if clash.offer.part != part or not clash.windows.has(@window) { return none }
    [path] = clash.offer.subject.roots else return none
    is_changed = @mine.settings.get(path) != @base.settings.get(path)
    if is_changed and not @groups.grouping.has(path) { path } else { none }
  })
}

fn has_order(held: Held?) -> Bool {
  held == :order or (held is some(:keyed(parts)) and parts.has_order)
}

fn release_orders(edit held: Map<SettingPath, Held>, won: Set<SettingPath>) {
  claim every path: SettingPath { won.has(path) or held.get(path) == (old held).get(path) }
  claim every path, _ in held { (old held).has(path) }

  for path in won {
    if edit held.get(path) is some(:keyed(parts)) and not parts.spots.is_empty() {
      parts.has_order = false
    } else {
      _ = held.swap_remove(path)
    }
  }
}
