// Lets a window win the clashes of its save that "latest" covers. That never brings back an entry
// which the window only remembered, so such a change waits as any other does.
import ./additions { Additions }
import ./clashes { Clashes, Part }
import ./keyed
import ./keys { Key }
import ./merge { Held, Merged, Settings }
import ./treatments { Groups, Rules }
import ./versions { Version }

pub data Save {
  window: Int,
  base: read Version,
  mine: read Version,
  file: read Version,
  rules: read Rules,
  groups: read Groups,
  waiting: read Clashes,  // from before this save
}

// The settings that got the window's whole value, and the lists that got its order.
pub data Won { values: Set<Key> = Set(), orders: Set<Key> = Set() }

// Puts what the window wins into the merged settings, and stops holding it.
pub fn Save.win(self, edit merged: Merged) -> Won {
  if @rules.latest.is_empty() { return Won {} }

  values = @values_won(merged.held)
  put_values(edit merged.settings, values, @mine.settings)
  merged.held.retain((key, _) => not values.has(key))
  for key, by in @rules.keying {
    if @rules.is_latest(key) {
      merged.win_spots(key, by, @mine.settings.get(key), @file.settings.get(key))
    }
  }

  orders = @orders_won(merged.held)
  merged.settings =
    clashes.with_order(merged.settings, orders.keys(), @mine.settings, @rules.keying)
  for key in orders { release_order(edit merged.held, key) }
  Won { values, orders }
}

fn Save.values_won(self, held: Map<Key, Held>) -> Set<Key> {
  var clashing = copy held
  for key in @changed_again(:value) { clashing[key] = :value }
  clashing.retain((key, part) => part is :value and @rules.is_latest(key))

  // These are the additions that a `take` would count, if the values were left waiting.
  var added = copy @waiting.added
  added.note(@window, @base, @mine, clashing, @rules.keying)

  var values = Set<Key>()
  for key, _ in clashing {
    if @groups.grouping.has(key) or @brings_back(key, added) or @undoes_a_member(key) { continue }
    values.add(key)
  }

  numbers = @groups_won(clashing.keys(), added)
  for key, number in @groups.grouping {
    if numbers.has(number) { values.add(key) }
  }

  values
}

// A group comes whole from one window, so it's won whole or not at all.
fn Save.groups_won(self, clashing: [Key], added: Additions) -> Set<Int> {
  var numbers = Set.of(clashing.filter_map(key => @groups.grouping.get(key)))
  numbers.retain(number => @groups.by_number[number].roots.all(root => @rules.is_latest(root)))
  for key, number in @groups.grouping {
    if numbers.has(number) and @brings_back(key, added) { _ = numbers.swap_remove(number) }
  }

  numbers
}

fn Save.brings_back(self, key: Key, added: Additions) -> Bool {
  not added.returning([@window], @file, @mine, @rules.keying, key).is_empty()
}

// A keyed list clashes as one value if it repeats an identity.
fn Save.undoes_a_member(self, key: Key) -> Bool {
  by = @rules.keying.get(key) else return false
  @mine.settings.get(key) is none | some(:list(_))
    and keyed.would_undo(@base.entries_at(key), @mine.entries_at(key), @file.entries_at(key), by)
}

fn put_values(edit settings: Settings, won: Set<Key>, mine: Settings) {
  settings.retain((key, _) => mine.has(key) or not won.has(key))
  for key, value in mine {
    if won.has(key) { settings[key] = value }
  }
}

fn Save.orders_won(self, held: Map<Key, Held>) -> Set<Key> {
  clashing = held.keys().filter(key => has_order(held.get(key)))
    + @changed_again(:order).filter(key => held.get(key) != :value and @is_rearranged(key))
  Set.of(clashing.filter(key => @rules.is_latest(key)))
}

// An edit to an entry of a keyed list doesn't make another order.
fn Save.is_rearranged(self, key: Key) -> Bool {
  keyed.names_of(@mine.entries_at(key), key, @rules.keying)
    != keyed.names_of(@base.entries_at(key), key, @rules.keying)
}

// The settings that had this part waiting, and that the window has now changed. Even if that change
// merges by itself, as one to a list may, the save would leave their clashes with its new values.
fn Save.changed_again(self, part: Part) -> List<Key> {
  @waiting.list.filter_map(clash => {
    if clash.offer.part != part or not clash.windows.has(@window) { return none }
    [key] = clash.offer.subject.roots else return none
    is_changed = @mine.settings.get(key) != @base.settings.get(key)
    if is_changed and not @groups.grouping.has(key) { key } else { none }
  })
}

fn has_order(held: Held?) -> Bool {
  held == :order or (held is some(:keyed(waiting)) and waiting.has_order)
}

fn release_order(edit held: Map<Key, Held>, key: Key) {
  if edit held.get(key) is some(:keyed(waiting)) and not waiting.spots.is_empty() {
    waiting.has_order = false
  } else {
    _ = held.swap_remove(key)
  }
}
