// Tells the entries that a window added, in saves that are still waiting, from those that it only
// remembered. A waiting value has both kinds, and taking it mustn't bring back the second.
import ./entries { times, without }
import ./keys { Key }
import ./merge { Held, times_in }
import ./versions { Version }

// For a window's number and an array, each entry as often as it was added.
pub data Additions { waiting: Map<(Int, Key), List<Text>> = Map() }

fn Additions.of(self, window: Int, key: Key) -> List<Text> { @waiting.get((window, key)) else [] }

spec fn Additions.times_added(self, window: Int, key: Key, entry: Text) -> Int {
  if @waiting.get((window, key)) is some(added) { times(added, entry) } else { 0 }
}

spec fn times_at(version: Version, key: Key, entry: Text) -> Int {
  times(version.entries_at(key), entry)
}

// A save's additions only wait if it's held, but its removals undo earlier additions either way.
pub fn Additions.note(edit self, window: Int, base: Version, mine: Version, held: Map<Key, Held>) {
  claim every other: Int, key: Key, entry: Text {
    before = (old self).times_added(other, key, entry)
    @times_added(other, key, entry)
      == if other == window and mine.at(key) != base.at(key) {
        after_save(before, base, mine, key, entry, held)
      } else {
        before
      }
  }

  changed = Set.of(merge.changed_keys(base.settings, mine.settings))
  for key in changed {
    invariant every other: Int, done: Key, entry: Text {
      before = (old self).times_added(other, done, entry)
      is_done = other == window and changed.has(done) and not _rest.has(done)
      @times_added(other, done, entry)
        == if is_done { after_save(before, base, mine, done, entry, held) } else { before }
    }

    is_held = held.get(key) == :value
    if not is_held and not @waiting.has((window, key)) { continue }

    (had, has) = (base.entries_at(key), mine.entries_at(key))
    var added = without(@of(window, key), without(had, has))
    if is_held { added += without(has, had) }
    if added.is_empty() {
      _ = @waiting.swap_remove((window, key))
    } else {
      @waiting[(window, key)] = added
    }
  }
}

spec fn after_save(
  before: Int,
  base: Version,
  mine: Version,
  key: Key,
  entry: Text,
  held: Map<Key, Held>,
) -> Int {
  gain = times_at(mine, key, entry) - times_at(base, key, entry)
  if gain > 0 and held.get(key) != :value { before } else { max(before + gain, 0) }
}

// The windows and the roots of some waiting values.
pub type Scope = Set<(Int, Key)>

fn covers(scope: Scope, window: Int, key: Key) -> Bool {
  scope.has((window, key)) or keys.parents(key).any(parent => scope.has((window, parent)))
}

pub fn Additions.forget_inside(edit self, scope: Scope) {
  @waiting.retain(((window, key), _) => not covers(scope, window, key))
}

pub fn Additions.forget_outside(edit self, scope: Scope) {
  @waiting.retain(((window, key), _) => covers(scope, window, key))
}

pub data WouldBringBack { entries: Map<Key, List<Text>> }

pub WouldBringBack is Shown {
  fn text(self) -> Text {
    named = @entries.map((key, returning) => "{returning.join(", ")} to {key}").join(" and ")
    "that would bring back {named}, which the file no longer has; to take it anyway, add --restore"
  }
}

// Fails if a list or a set in `taken` has an entry that the file lacks and `windows` didn't add.
pub fn Additions.check_taking(self, windows: [Int], file: Version, taken: Version) {
  claim succeeds == every key: Key, entry: Text { @may_take(windows, file, taken, key, entry) }

  var by_key = Map<Key, List<Text>>()
  changed = merge.changed_keys(file.settings, taken.settings)
  for at, key in changed {
    invariant by_key.is_empty()
      == every done in changed[..at], entry: Text { @may_take(windows, file, taken, done, entry) }

    returning = @returning(windows, file, taken, key)
    if not returning.is_empty() { by_key[key] = returning }
  }

  if not by_key.is_empty() { fail WouldBringBack { entries: by_key } }
}

fn Additions.returning(
  self,
  windows: [Int],
  file: Version,
  taken: Version,
  key: Key,
) -> List<Text> {
  claim every entry: Text {
    result.has(entry) != @may_take(windows, file, taken, key, entry)
  }

  some(:list(wanted) | :set(wanted)) = taken.settings.get(key) else return []
  without(wanted, file.entries_at(key) + @of_any(windows, key))
}

// The file has the entry as often already, or would with the additions of one of these windows.
spec fn Additions.may_take(
  self,
  windows: [Int],
  file: Version,
  taken: Version,
  key: Key,
  entry: Text,
) -> Bool {
  lacking = times_in(taken.at(key), entry) - times_at(file, key, entry)
  lacking <= 0 or any window in windows { lacking <= @times_added(window, key, entry) }
}

// As in a merge, an addition that two windows both made counts once.
fn Additions.of_any(self, windows: [Int], key: Key) -> List<Text> {
  claim every window in windows, entry: Text {
    times(result, entry) >= @times_added(window, key, entry)
  }

  claim every entry: Text {
    times(result, entry) == 0
      or any window in windows { times(result, entry) == @times_added(window, key, entry) }
  }

  var added = List<Text>()
  for window in windows { added += without(@of(window, key), added) }
  added
}
