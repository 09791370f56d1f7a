// Tells the entries that a window added, in saves that are still waiting, from those that it only
// remembered. A waiting value has both kinds, and taking it mustn't bring back the second.
import json { Json }
import ./entries { times, without }
import ./keyed { Keying, Spot, names_of }
import ./keys { Key }
import ./merge { Held, is_whole }
import ./versions { Version }

// These have whole values whatever the rules are, since a list may gain or lose its key meanwhile.
pub data Additions {
  // For a window's number and an array, each entry as often as it was added.
  waiting: Map<(Int, Key), List<Text>> = Map(),
  replaced: Map<(Int, Key), Replaced> = Map(),  // wherever those include objects

  // The waiting lists that clashed over their repeats. A window may only remember one of those,
  // though it has no more of them than the file does.
  unclear: Set<(Int, Key)> = Set(),
}

// The objects that left an array. In a keyed list, an addition that has the identity of one of them
// was only an edit. If the list had a key then, they're only those that matter under that key.
data Replaced { objects: List<Text>, by: Text? }

pub Additions is Json { omits_defaults = true }

fn Additions.of(self, window: Int, key: Key) -> List<Text> { @waiting.get((window, key)) else [] }

// Without a record that suits this key, as from an earlier release, any addition may be an edit.
fn Additions.replaced_in(self, window: Int, key: Key, by: Text?) -> List<Text> {
  known = @replaced.get((window, key)) else return @of(window, key)
  if known.by is none or known.by == by { known.objects } else { @of(window, key) }
}

// What the window's additions are known by, leaving out its edits to a keyed list.
fn Additions.new_in(self, window: Int, key: Key, keying: Keying) -> List<Text> {
  by = keying.get(key) else return @of(window, key)
  edited = keyed.identities_of(@replaced_in(window, key, by), by)
  without(names_of(@of(window, key), key, keying), edited)
}

pub spec fn Additions.times_added(self, window: Int, key: Key, entry: Text) -> Int {
  if @waiting.get((window, key)) is some(added) { times(added, entry) } else { 0 }
}

pub spec fn times_at(version: Version, key: Key, entry: Text) -> Int {
  times(version.entries_at(key), entry)
}

// A save's additions only wait if it's held, but its removals undo earlier additions either way.
// In a keyed list, an addition that's edited goes on waiting with its new value.
pub fn Additions.note(
  edit self,
  window: Int,
  base: Version,
  mine: Version,
  held: Map<Key, Held>,
  keying: Keying,
) {
  claim every other: Int, key: Key, entry: Text {
    before = (old self).times_added(other, key, entry)
    is_keyed_merge = other == window and keying.has(key) and not is_whole(held.get(key))
    is_keyed_merge
      or @times_added(other, key, entry)
        == if other == window and mine.at(key) != base.at(key) {
          after_save(before, base, mine, key, entry, held)
        } else {
          before
        }
  }

  changed = Set.of(merge.changed_keys(base.settings, mine.settings))
  for key in changed {
    invariant every other: Int, done: Key, entry: Text {
      before = (old self).times_added(other, done, entry)
      is_done = other == window and changed.has(done) and not _rest.has(done)
      is_keyed_merge = other == window and keying.has(done) and not is_whole(held.get(done))
      is_keyed_merge
        or @times_added(other, done, entry)
          == if is_done { after_save(before, base, mine, done, entry, held) } else { before }
    }

    is_held = held.get(key) is some(:value | :repeats)
    if held.get(key) == :repeats { @unclear.add((window, key)) }
    if not is_held and not @waiting.has((window, key)) { continue }

    (had, has) = (base.entries_at(key), mine.entries_at(key))
    removed = without(had, has)
    var added = without(@of(window, key), removed)
    by = keying.get(key)
    if is_held {
      added += without(has, had)
    } else if by is some(member) {
      added += keyed.counterparts(without(has, had), without(@of(window, key), added), member)
    }

    if added.any(is_object) {
      var objects = @replaced_in(window, key, by) + without(removed, @of(window, key))
      objects.retain(is_object)

      // An identity that has left the list can be added again.
      if by is some(member) { objects = keyed.counterparts(objects, added, member) }
      @replaced[(window, key)] = Replaced { objects, by }
    } else {
      _ = @replaced.swap_remove((window, key))
    }

    if added.is_empty() {
      _ = @waiting.swap_remove((window, key))
    } else {
      @waiting[(window, key)] = added
    }
  }
}

fn is_object(entry: Text) -> Bool { entry.starts_with("\{") }

spec fn after_save(
  before: Int,
  base: Version,
  mine: Version,
  key: Key,
  entry: Text,
  held: Map<Key, Held>,
) -> Int {
  gain = times_at(mine, key, entry) - times_at(base, key, entry)
  if gain > 0 and not is_whole(held.get(key)) { before } else { max(before + gain, 0) }
}

// The windows and the roots of some waiting values.
pub type Scope = Set<(Int, Key)>

fn covers(scope: Scope, window: Int, key: Key) -> Bool {
  scope.has((window, key)) or keys.parents(key).any(parent => scope.has((window, parent)))
}

pub fn Additions.forget_inside(edit self, scope: Scope) {
  @waiting.retain(((window, key), _) => not covers(scope, window, key))
  @replaced.retain(((window, key), _) => not covers(scope, window, key))
  @unclear.retain(((window, key)) => not covers(scope, window, key))
}

// The file now has the window's whole value for these settings.
pub fn Additions.forget_won(edit self, winner: Int, won: Set<Key>) {
  @waiting.retain(((window, key), _) => window != winner or not won.has(key))
  @replaced.retain(((window, key), _) => window != winner or not won.has(key))
  @unclear.retain(((window, key)) => window != winner or not won.has(key))
}

// These entries of keyed lists were settled by themselves.
pub fn Additions.forget_entries(edit self, settled: [(Int, Key, Spot)]) {
  for (window, key, by), same in settled.group_by(((window, key, spot)) => (window, key, spot.by)) {
    edit added = @waiting.get((window, key)) else continue
    identities = Set.of(same.map(((_, _, spot)) => spot.identity))
    added.retain(entry => not identities.has(keyed.name_of(entry, by)))
  }
}

pub fn Additions.forget_outside(edit self, scope: Scope) {
  @waiting.retain(((window, key), _) => covers(scope, window, key))
  @replaced.retain(((window, key), _) => covers(scope, window, key))
  @unclear.retain(((window, key)) => covers(scope, window, key))
}

pub data WouldBringBack { entries: Map<Key, List<Text>> }

pub WouldBringBack is Shown {
  fn text(self) -> Text {
    named = @entries.map((key, returning) => "{returning.join(", ")} to {key}").join(" and ")
    "that would bring back {named}, which the file no longer has; to take it anyway, add --restore"
  }
}

// Fails if a list or a set in `taken` has an entry that the file lacks and `windows` didn't add.
pub fn Additions.check_taking(self, windows: [Int], file: Version, taken: Version, keying: Keying) {
  claim succeeds
    == every key: Key, entry: Text { @may_take(windows, file, taken, keying, key, entry) }

  var by_key = Map<Key, List<Text>>()
  changed = merge.changed_keys(file.settings, taken.settings)
  for at, key in changed {
    invariant by_key.is_empty() == every done in changed[..at], entry: Text {
      @may_take(windows, file, taken, keying, done, entry)
    }

    returning = @returning(windows, file, taken, keying, key)
    if not returning.is_empty() { by_key[key] = returning }
  }

  if not by_key.is_empty() { fail WouldBringBack { entries: by_key } }
}

pub fn Additions.returning(
  self,
  windows: [Int],
  file: Version,
  taken: Version,
  keying: Keying,
  key: Key,
) -> List<Text> {
  claim every entry: Text {
    result.has(entry) != @may_take(windows, file, taken, keying, key, entry)
  }

  some(:list(wanted) | :set(wanted)) = taken.settings.get(key) else return []
  allowed = names_of(file.entries_at(key), key, keying) + @of_any(windows, key, keying)
  without(names_of(wanted, key, keying), allowed)
}

// The file has the entry as often already, or would with the additions of one of these windows.
pub spec fn Additions.may_take(
  self,
  windows: [Int],
  file: Version,
  taken: Version,
  keying: Keying,
  key: Key,
  entry: Text,
) -> Bool {
  some(:list(wanted) | :set(wanted)) = taken.at(key) else return true
  lacking = times(names_of(wanted, key, keying), entry)
    - times(names_of(file.entries_at(key), key, keying), entry)
  lacking <= 0 or any window in windows { lacking <= @times_new(window, key, keying, entry) }
}

spec fn Additions.times_new(self, window: Int, key: Key, keying: Keying, name: Text) -> Int {
  by = keying.get(key) else return @times_added(window, key, name)
  edits = times(keyed.identities_of(@replaced_in(window, key, by), by), name)
  max(times(names_of(@of(window, key), key, keying), name) - edits, 0)
}

// As in a merge, an addition that two windows both made counts once.
fn Additions.of_any(self, windows: [Int], key: Key, keying: Keying) -> List<Text> {
  claim every window in windows, entry: Text {
    times(result, entry) >= @times_new(window, key, keying, entry)
  }

  claim every entry: Text {
    times(result, entry) == 0 or any window in windows {
      times(result, entry) == @times_new(window, key, keying, entry)
    }
  }

  var added = List<Text>()
  for window in windows { added += without(@new_in(window, key, keying), added) }
  added
}
