// Lets a window win the clashes of its save that "latest" covers. That never brings back an entry
// which the window only remembered, so such a change waits as any other does.
import ./list_notes { ListNotes, times_at }
import ./clashes { Clashes }
import ./keyed
import ./keys { Key }
import ./merge { Grouping, Held, Merged, Settings, is_whole, times_in }
import ./offers { Part, is_reordered }
import ./repeats { clashes_over_repeats, has_recounted, is_recounted }
import ./treatments { Group, Groups, Rules, is_covered, is_in }
import ./versions { Version }

pub data Save {
  window: Int,
  base: read Version,
  mine: read Version,
  file: read Version,
  rules: read Rules,
  groups: read Groups,
  waiting: read Clashes,  // from before this save
}

// The settings that got the window's whole value, and the lists that got its order.
pub data Won { values: Set<Key> = Set(), orders: Set<Key> = Set() }

pub spec fn Won.has(self, key: Key) -> Bool { @values.has(key) or @orders.has(key) }

// The window changed this setting, or another in its group.
pub spec fn is_changed(key: Key, base: Version, mine: Version, grouping: Grouping) -> Bool {
  mine.at(key) != base.at(key) or any other, number in grouping {
    grouping.get(key) == number and mine.at(other) != base.at(other)
  }
}

// The window has the entry more often than the file does, even allowing for what it added in this
// save and in those that are waiting.
pub spec fn is_remembered(
  entry: Text,
  key: Key,
  base: Version,
  mine: Version,
  file: Version,
  window: Int,
  waiting: Clashes,
) -> Bool {
  gain = times_at(mine, key, entry) - times_at(base, key, entry)
  added = max(waiting.notes.times_added(window, key, entry) + gain, 0)
  times_in(mine.at(key), entry) > times_at(file, key, entry) + added
}

// The file's list has gained or lost a repeated entry, or the window's is waiting for such a
// reason.
pub spec fn has_repeats_at_stake(
  key: Key,
  base: Version,
  mine: Version,
  file: Version,
  window: Int,
  waiting: Clashes,
) -> Bool {
  waiting.notes.is_over_repeats(window, key)
    or (file.at(key) is some(:list(_)) and any entry: Text {
      is_recounted(entry, base.at(key), file.at(key), mine.at(key))
    })
}

// Puts what the window wins into the merged settings, and stops holding it.
pub fn Save.win(self, edit merged: Merged) -> Won {
  proved require every key, part in merged.held {
    @mine.at(key) != @base.at(key) and (part is :value or not @groups.grouping.has(key))
  }

  claim if @mine.settings == @base.settings { merged.settings == (old merged).settings }
  claim @may_win(result.values, (old merged).held)
  claim every key in result.orders {
    @may_reorder(key) and not is_whole((old merged).held.get(key))
  }

  claim every key: Key {
    if result.has(key) and not @groups.grouping.has(key) { not @undoes_repeats(key) }
  }

  claim every key, _ in merged.held { (old merged).held.has(key) }
  claim every key in result.values {
    merged.settings.get(key) == @mine.at(key) and not merged.held.has(key)
  }

  // Apart from those values and the members of covered keyed lists, only orders change.
  claim every key: Key {
    was_held = (old merged).held.get(key)
    result.values.has(key)
      or (was_held is some(:keyed(_)) and @rules.keying.has(key) and is_covered(key, @rules))
      or (is_reordered(
        (old merged).settings.get(key),
        merged.settings.get(key),
        result.orders.has(key),
      )
        and (merged.held.get(key) == was_held
          or (result.orders.has(key) and not is_whole(was_held))))
  }

  if @rules.latest.is_empty() { return Won {} }

  values = @values_won(merged.held)
  prove every key: Key { @mine.settings != @base.settings or not values.has(key) }
  put_values(edit merged.settings, values, @mine.settings)
  merged.held.retain((key, _) => not values.has(key))
  orders = @orders_won(merged.held).difference(values)
  @win_spots(edit merged)
  merged.settings = offers.with_order(merged.settings, orders.keys(), @mine.settings, @rules.keying)
  release_orders(edit merged.held, orders)
  Won { values, orders }
}

spec fn Save.may_win(self, values: Set<Key>, held: Map<Key, Held>) -> Bool {
  grouping = @groups.grouping
  every key in values {
    is_covered(key, @rules) and is_changed(key, @base, @mine, grouping)
  }
    and every key in values, other, number in grouping {
      grouping.get(key) != number or values.has(other)
    }
    and every key in values, entry: Text {
      @rules.keying.has(key)
        or not is_remembered(entry, key, @base, @mine, @file, @window, @waiting)
    }
    and every key, part in held {
      if is_whole(part) and @mine.at(key) is some(:single(_)) and is_covered(key, @rules) {
        grouping.has(key)
          or values.has(key)
          or has_repeats_at_stake(key, @base, @mine, @file, @window, @waiting)
      }
    }
}

fn Save.values_won(self, held: Map<Key, Held>) -> Set<Key> {
  proved require every key, _ in held { @mine.at(key) != @base.at(key) }
  claim @may_win(result, held)
  claim every key in result { @groups.grouping.has(key) or not @undoes_repeats(key) }

  clashing = @covered_values(held)
  notes = @notes_if_held(clashing)
  numbers = @groups_won(clashing.keys(), notes)
  alone = clashing.keys().filter(key => {
    not @groups.grouping.has(key)
      and not @brings_back(key, notes)
      and not @undoes_a_member(key)
      and not @waits_for_repeats(key)
  })

  grouped = @groups.grouping.keys().filter(key => numbers.has(@groups.grouping[key]))
  prove every key in grouped { is_covered(key, @rules) } by {
    covers_members(key, @groups.by_number[@groups.grouping[key]], @rules)
  }

  prove every key in grouped { is_changed(key, @base, @mine, @groups.grouping) }
  prove every key in grouped { @is_fresh(key, notes) }
  prove every key in alone {
    @is_fresh(key, notes) and clashing.has(key) and not @groups.grouping.has(key)
  }

  values = Set.of(alone + grouped)

  prove every key, _ in clashing {
    @mine.at(key) is not some(:single(_))
      or @groups.grouping.has(key)
      or values.has(key)
      or has_repeats_at_stake(key, @base, @mine, @file, @window, @waiting)
  }

  values
}

proof fn covers_members(key: Key, group: Group, rules: Rules) {
  require is_in(key, group), every root in group.roots { is_covered(root, rules) }
  claim is_covered(key, rules)
}

// The covered settings that the window changed, and whose whole values would be left waiting.
fn Save.covered_values(self, held: Map<Key, Held>) -> Map<Key, Held> {
  claim every key, part in result {
    is_whole(part) and is_covered(key, @rules) and (held.has(key) or @mine.at(key) != @base.at(key))
  }

  claim every key, part in held {
    if is_whole(part) and is_covered(key, @rules) { result.has(key) }
  }

  var clashing = copy held
  for key in @changed_again(:value) {
    invariant every other, _ in clashing { held.has(other) or @mine.at(other) != @base.at(other) }
    invariant every other, part in held { not is_whole(part) or is_whole(clashing.get(other)) }

    clashing[key] = :value
  }

  clashing.retain((key, part) => part is :value | :repeats and @rules.is_latest(key))
  clashing
}

// The additions that a `take` would count, if these values were left waiting.
fn Save.notes_if_held(self, clashing: Map<Key, Held>) -> ListNotes {
  claim every key: Key, entry: Text {
    if @is_fresh(key, result) and not @rules.keying.has(key) {
      not is_remembered(entry, key, @base, @mine, @file, @window, @waiting)
    }
  }

  var notes = copy @waiting.notes
  notes.note_save(@window, @base, @mine, clashing, @rules.keying)
  notes
}

// A group comes whole from one window, so it's won whole or not at all.
fn Save.groups_won(self, clashing: [Key], notes: ListNotes) -> Set<Int> {
  claim every number in result {
    any key in clashing { @groups.grouping.get(key) == number }
  }

  claim every number in result { @covers_group(number) and @is_all_fresh(number, notes) }
  claim every key in clashing {
    if @groups.grouping.get(key) is some(number) and @covers_group(number) {
      result.has(number) or not @is_all_fresh(number, notes)
    }
  }

  numbers = Set.of(clashing.filter_map(key => @groups.grouping.get(key)))
  prove every key in clashing {
    if @groups.grouping.get(key) is some(number) { numbers.has(number) }
  }

  covered = Set.of(numbers.keys().filter(number => @is_latest_group(number)))
  refused = @groups_that_bring_back(covered, notes)
  prove every number in covered { refused.has(number) != @is_all_fresh(number, notes) }
  won = covered.difference(refused)
  prove every number: Int {
    won.has(number) == (covered.has(number) and not refused.has(number))
  }

  prove every number in won { @is_all_fresh(number, notes) }
  prove every number in covered { won.has(number) or not @is_all_fresh(number, notes) }
  prove every key in clashing {
    if @groups.grouping.get(key) is some(number) and @covers_group(number) { covered.has(number) }
  }

  won
}

spec fn Save.covers_group(self, number: Int) -> Bool {
  @groups.by_number.get(number) is some(group)
    and every root in group.roots { is_covered(root, @rules) }
}

fn Save.is_latest_group(self, number: Int) -> Bool {
  claim result == @covers_group(number)

  @groups.by_number[number].roots.all(root => @rules.is_latest(root))
}

spec fn Save.is_all_fresh(self, number: Int, notes: ListNotes) -> Bool {
  opaque
  every key, own in @groups.grouping { own != number or @is_fresh(key, notes) }
}

fn Save.groups_that_bring_back(self, numbers: Set<Int>, notes: ListNotes) -> Set<Int> {
  claim every number in numbers { result.has(number) != @is_all_fresh(number, notes) }

  var found = Set<Int>()
  for key, number in @groups.grouping {
    invariant every done in found { not @is_all_fresh(done, notes) }
    invariant every done, own in @groups.grouping {
      _rest.has(done) or not numbers.has(own) or found.has(own) or @is_fresh(done, notes)
    }

    if numbers.has(number) and @brings_back(key, notes) { found.add(number) }
  }

  found
}

// A `take` would let in all of the entries that the window has there.
spec fn Save.is_fresh(self, key: Key, notes: ListNotes) -> Bool {
  opaque
  every entry: Text {
    notes.may_take([@window], @file, @mine, @rules.keying, key, entry)
  }
}

fn Save.brings_back(self, key: Key, notes: ListNotes) -> Bool {
  claim result != @is_fresh(key, notes)
  claim if @mine.at(key) is some(:single(_)) { not result }

  not notes.returning([@window], @file, @mine, @rules.keying, key).is_empty()
}

// A keyed list clashes as one value if it repeats an identity.
fn Save.undoes_a_member(self, key: Key) -> Bool {
  claim if @mine.at(key) is some(:single(_)) { not result }

  by = @rules.keying.get(key) else return false
  @mine.settings.get(key) is none | some(:list(_))
    and keyed.would_undo(@base.entries_at(key), @mine.entries_at(key), @file.entries_at(key), by)
}

spec fn Save.undoes_repeats(self, key: Key) -> Bool {
  has_recounted(@base.at(key), @file.at(key), @mine.at(key), @rules.keying.get(key))
}

// Neither such a list nor its order is won, since either could put back a repeat that was removed.
fn Save.waits_for_repeats(self, key: Key) -> Bool {
  claim if @undoes_repeats(key) { result }

  @waiting.notes.is_over_repeats(@window, key)
    or clashes_over_repeats(
      @base.settings.get(key),
      @mine.settings.get(key),
      @file.settings.get(key),
      @rules.keying.get(key),
    )
}

fn put_values(edit settings: Settings, won: Set<Key>, mine: Settings) {
  claim every key: Key {
    settings.get(key) == if won.has(key) { mine.get(key) } else { (old settings).get(key) }
  }

  settings.retain((key, _) => mine.has(key) or not won.has(key))
  for key, value in mine {
    if won.has(key) { settings[key] = value }
  }
}

fn Save.win_spots(self, edit merged: Merged) {
  claim every key: Key {
    was_held = (old merged).held.get(key)
    (was_held is some(:keyed(_)) and @rules.keying.has(key) and is_covered(key, @rules))
      or (merged.settings.get(key) == (old merged).settings.get(key)
        and merged.held.get(key) == was_held)
  }

  for key, by in @rules.keying {
    if @rules.is_latest(key) {
      merged.win_spots(key, by, @mine.settings.get(key), @file.settings.get(key))
    }
  }
}

spec fn Save.may_reorder(self, key: Key) -> Bool {
  is_covered(key, @rules) and @mine.at(key) != @base.at(key) and not @groups.grouping.has(key)
}

fn Save.orders_won(self, held: Map<Key, Held>) -> Set<Key> {
  proved require every key, part in held {
    @mine.at(key) != @base.at(key) and (part is :value or not @groups.grouping.has(key))
  }

  claim every key in result { @may_reorder(key) and not is_whole(held.get(key)) }
  claim every key in result { not @undoes_repeats(key) }

  clashing = held.keys().filter(key => has_order(held.get(key))) + @changed_again(:order)
    .filter(key => held.get(key) is not some(:value | :repeats) and @is_rearranged(key))
  Set.of(clashing.filter(key => @rules.is_latest(key) and not @waits_for_repeats(key)))
}

// An edit to an entry of a keyed list doesn't make another order.
fn Save.is_rearranged(self, key: Key) -> Bool {
  keyed.names_of(@mine.entries_at(key), key, @rules.keying)
    != keyed.names_of(@base.entries_at(key), key, @rules.keying)
}

// The settings that had this part waiting, and that the window has now changed. Even if that change
// merges by itself, as one to a list may, the save would leave their clashes with its new values.
fn Save.changed_again(self, part: Part) -> List<Key> {
  claim every key in result {
    @mine.at(key) != @base.at(key) and not @groups.grouping.has(key)
  }

  @waiting.list.filter_map(clash => {
    if clash.offer.part != part or not clash.windows.has(@window) { return none }
    [key] = clash.offer.subject.roots else return none
    is_changed = @mine.settings.get(key) != @base.settings.get(key)
    if is_changed and not @groups.grouping.has(key) { key } else { none }
  })
}

fn has_order(held: Held?) -> Bool {
  held == :order or (held is some(:keyed(waiting)) and waiting.has_order)
}

fn release_orders(edit held: Map<Key, Held>, won: Set<Key>) {
  claim every key: Key { won.has(key) or held.get(key) == (old held).get(key) }
  claim every key, _ in held { (old held).has(key) }

  for key in won {
    if edit held.get(key) is some(:keyed(waiting)) and not waiting.spots.is_empty() {
      waiting.has_order = false
    } else {
      _ = held.swap_remove(key)
    }
  }
}
