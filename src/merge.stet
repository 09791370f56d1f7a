// Decides what a window's save does to the settings. Throughout the program, `base` is what the
// window loaded or last saved, `mine` is what it saves now, and `file` is what the shared file has.
import ./entries { merged_times, times }
import ./keyed { Keying }
import ./keys { Key }
import ./repeats { clashes_over_repeats, keeps_repeats }

// Each Text is JSON in its one normal spelling, so that respelling a value isn't a change.
pub type Value =
  | section  // an object, whose members are settings of their own
  | single(Text)
  | set(List<Text>)
  | list(List<Text>)

pub type Settings = Map<Key, Value>

// The number of the group that each key is in, if any.
pub type Grouping = Map<Key, Int>

// The part of a change that clashed, and is left for the user to settle.
pub type Held =
  | value    // all of it
  | repeats  // all of it, since a repeated entry was added or removed
  | order
  | keyed(keyed.Waiting)

pub spec fn is_whole(held: Held?) -> Bool { held is some(:value | :repeats) }

pub data Merged { settings: Settings, held: Map<Key, Held> }

data Outcome { value: Value?, held: Held? = none }

pub fn merge(
  base: Settings,
  mine: Settings,
  file: Settings,
  grouping: Grouping,
  keying: Keying = Map(),
) -> Merged {
  claim if mine == base { result.settings == file and result.held.is_empty() }

  // A window never undoes a setting that it didn't change, or makes a clash of it.
  claim every key: Key {
    if mine.get(key) == base.get(key) {
      result.settings.get(key) == file.get(key) and not result.held.has(key)
    }
  }

  // A group comes whole from the window or whole from the file.
  claim every a: Key, b: Key {
    if grouping.has(a) and grouping.get(b) == grouping.get(a) {
      result.settings.get(a) == file.get(a) or result.settings.get(b) == mine.get(b)
    }
  }

  // A list or a set only gains an entry that this window added. keyed.stet says so of keyed lists.
  claim every key: Key, entry: Text {
    if not keying.has(key) and times_in(mine.get(key), entry) <= times_in(base.get(key), entry) {
      times_in(result.settings.get(key), entry) <= times_in(file.get(key), entry)
    }
  }

  // It only loses an entry that this window removed.
  claim every key: Key, entry: Text {
    if not keying.has(key) and times_in(mine.get(key), entry) >= times_in(base.get(key), entry) {
      times_in(result.settings.get(key), entry) >= times_in(file.get(key), entry)
    }
  }

  // A list in which a repeated entry was added or removed is never mixed with another.
  claim every key: Key {
    keeps_repeats(
      base.get(key),
      mine.get(key),
      file.get(key),
      keying.get(key),
      result.settings.get(key),
      result.held.get(key),
    )
  }

  // A single value that someone else has set, changed or removed is never overwritten.
  claim every key: Key {
    is_single = base.get(key) is some(:single(_)) or file.get(key) is some(:single(_))
    if is_single and file.get(key) != base.get(key) { result.settings.get(key) == file.get(key) }
  }

  // Each change is made or held.
  claim every key: Key {
    mine.get(key) == base.get(key)
      or is_whole(result.held.get(key))
      or has_change(base.get(key), mine.get(key), file.get(key), result.settings.get(key))
      or is_keyed_merge(
        base.get(key),
        mine.get(key),
        file.get(key),
        keying.get(key),
        result.settings.get(key),
        result.held.get(key),
      )
  }

  // A change is only held if someone else changed that setting or its group.
  claim every key, _ in result.held {
    file.get(key) != base.get(key) or any other, group in grouping {
      grouping.get(key) == group and file.get(other) != base.get(other)
    }
  }

  // A single value that the window set is written or held, even where a keyed list was.
  claim every key: Key {
    if mine.get(key) is some(:single(_)) and mine.get(key) != base.get(key) {
      result.settings.get(key) == mine.get(key) or is_whole(result.held.get(key))
    }
  }

  // Only a list outside a group is held in part.
  claim every key, part in result.held {
    part is :value
      or (not grouping.has(key)
        and (part is :repeats or are_lists(base.get(key), mine.get(key), file.get(key))))
  }

  // A merge doesn't make a list out of anything else.
  claim every key: Key {
    if result.settings.get(key) is some(:list(_)) {
      mine.get(key) is some(:list(_)) or file.get(key) is some(:list(_))
    }
  }

  contested = changed_groups(base, file, grouping)
  changed = changed_keys(base, mine)
  var settings = copy file, held = Map<Key, Held>()
  for at, key in changed {
    invariant every done: Key {
      if changed[..at].has(done) {
        expected = outcome_at(done, base, mine, file, grouping, contested, keying)
        settings.get(done) == expected.value and held.get(done) == expected.held
      } else {
        settings.get(done) == file.get(done) and not held.has(done)
      }
    }

    invariant every done in changed[..at] {
      is_whole(held.get(done))
        or has_change(base.get(done), mine.get(done), file.get(done), settings.get(done))
        or is_keyed_merge(
          base.get(done),
          mine.get(done),
          file.get(done),
          keying.get(done),
          settings.get(done),
          held.get(done),
        )
    }

    invariant every done: Key, entry: Text {
      keying.has(done)
        or is_one_sided(base.get(done), mine.get(done), file.get(done), settings.get(done), entry)
    }

    invariant every done in changed[..at] {
      keeps_repeats(
        base.get(done),
        mine.get(done),
        file.get(done),
        keying.get(done),
        settings.get(done),
        held.get(done),
      )
    }

    outcome = outcome_at(key, base, mine, file, grouping, contested, keying)
    if outcome.value is some(value) { settings[key] = value } else { _ = settings.swap_remove(key) }
    if outcome.held is some(part) { held[key] = part }
  }

  Merged { settings, held }
}

// The keys that were removed, and then those that were added or given another value.
pub fn changed_keys<V: Equal + Copy>(before: Map<Key, V>, after: Map<Key, V>) -> List<Key> {
  claim every key: Key { result.has(key) == (after.get(key) != before.get(key)) }

  before.keys().filter(key => not after.has(key))
    + after.keys().filter(key => after.get(key) != before.get(key))
}

fn changed_groups(base: Settings, file: Settings, grouping: Grouping) -> Set<Int> {
  claim every key, group in grouping { file.get(key) == base.get(key) or result.has(group) }
  claim every found in result {
    any key, group in grouping { group == found and file.get(key) != base.get(key) }
  }

  var groups = Set<Int>()
  for key, group in grouping {
    if file.get(key) != base.get(key) { groups.add(group) }
  }

  groups
}

// What becomes of a key that the window changed. The file has changed the `contested` groups.
fn outcome_at(
  key: Key,
  base: Settings,
  mine: Settings,
  file: Settings,
  grouping: Grouping,
  contested: Set<Int>,
  keying: Keying,
) -> Outcome {
  claim every entry: Text {
    keying.has(key)
      or grouping.has(key)
      or is_one_sided(base.get(key), mine.get(key), file.get(key), result.value, entry)
  }

  claim is_whole(result.held)
    or has_change(base.get(key), mine.get(key), file.get(key), result.value)
    or is_keyed_merge(
      base.get(key),
      mine.get(key),
      file.get(key),
      keying.get(key),
      result.value,
      result.held,
    )

  claim grouping.has(key)
    or keeps_repeats(
      base.get(key),
      mine.get(key),
      file.get(key),
      keying.get(key),
      result.value,
      result.held,
    )

  group = grouping.get(key)
    else return merge_value(base.get(key), mine.get(key), file.get(key), keying.get(key))
  if contested.has(group) { return Outcome { value: file.get(key), held: :value } }
  Outcome { value: mine.get(key) }
}

fn merge_value(base: Value?, mine: Value?, file: Value?, key_member: Text? = none) -> Outcome {
  claim if file == base or file == mine { result.value == mine and result.held is none }
  claim if is_whole(result.held) {
    result.value == file
  } else {
    has_change(base, mine, file, result.value)
      or is_keyed_merge(base, mine, file, key_member, result.value, result.held)
  }

  claim keeps_repeats(base, mine, file, key_member, result.value, result.held)

  if file == base or file == mine { return Outcome { value: mine } }
  if is_set(base) and is_set(mine) and is_set(file) {
    merged = entries.merge_set(entries_of(base), entries_of(mine), entries_of(file))
    return Outcome { value: unless_removed(:set(merged), mine, file) }
  }

  is_over_repeats = clashes_over_repeats(base, mine, file, key_member)
  if is_list(base) and is_list(mine) and is_list(file) {
    if is_over_repeats { return merge_whole(base, mine, file, :repeats) }
    if key_member is some(by) { return merge_keyed(base, mine, file, by) }
    merged = entries.merge_list(entries_of(base), entries_of(mine), entries_of(file))
    return Outcome {
      value: unless_removed(:list(merged.entries), mine, file),
      held: if merged.is_clash { :order } else { none },
    }
  }

  Outcome { value: file, held: if is_over_repeats { :repeats } else { :value } }
}

fn merge_keyed(base: Value?, mine: Value?, file: Value?, by: Text) -> Outcome {
  (had, wanted, current) = (entries_of(base), entries_of(mine), entries_of(file))
  if keyed.merge_list(had, wanted, current, by) is some(merged) {
    return keyed_outcome(merged, mine, file)
  }

  merge_whole(base, mine, file, :value)  // An identity is repeated.
}

// Merges a list as one value.
fn merge_whole(base: Value?, mine: Value?, file: Value?, if_held: Held) -> Outcome {
  (had, wanted, current) = (entries_of(base), entries_of(mine), entries_of(file))
  if current == had { return Outcome { value: mine } }
  Outcome { value: file, held: if wanted == had or wanted == current { none } else { if_held } }
}

fn keyed_outcome(merged: keyed.Merged, mine: Value?, file: Value?) -> Outcome {
  Outcome {
    value: unless_removed(:list(merged.entries), mine, file),
    held: if merged.waiting == keyed.Waiting {} { none } else { :keyed(merged.waiting) },
  }
}

// Gives the window the members and the removals that are held in the keyed list at `key`.
pub fn Merged.win_spots(edit self, key: Key, by: Text, mine: Value?, file: Value?) {
  claim every other: Key {
    if other == key and (old @held).get(key) is some(:keyed(_)) {
      @held.get(key) is none | some(:keyed(_))
    } else {
      @settings.get(other) == (old @settings).get(other)
        and @held.get(other) == (old @held).get(other)
    }
  }

  some(:keyed(waiting)) = @held.get(key) else return
  if waiting.spots.is_empty() { return }

  merged = keyed.Merged { entries: entries_of(@settings.get(key)), waiting }
  outcome = keyed_outcome(keyed.win(merged, entries_of(mine), by), mine, file)
  if outcome.value is some(value) {
    @settings[key] = value
  } else {
    @settings.retain((other, _) => other != key)  // New settings are written in this order.
  }

  if outcome.held is some(part) { @held[key] = part } else { _ = @held.swap_remove(key) }
}

// The list has what merging by identity gave, and what that left waiting is held.
pub spec fn is_keyed_merge(
  base: Value?,
  mine: Value?,
  file: Value?,
  key_member: Text?,
  merged: Value?,
  held: Held?,
) -> Bool {
  some(by) = key_member else return false
  keyed.merge_list(entries_of(base), entries_of(mine), entries_of(file), by) returns _
    and keyed.merge_list(entries_of(base), entries_of(mine), entries_of(file), by) is some(found)
    and (merged == :list(found.entries) or (merged is none and found.entries.is_empty()))
    and (held == :keyed(found.waiting) or (held is none and found.waiting == keyed.Waiting {}))
}

// Many applications leave out an empty list, so a missing one counts as empty.
fn is_set(value: Value?) -> Bool { value is none | some(:set(_)) }
pub fn is_list(value: Value?) -> Bool { value is none | some(:list(_)) }

pub spec fn are_lists(base: Value?, mine: Value?, file: Value?) -> Bool {
  is_list(base) and is_list(mine) and is_list(file)
}

pub fn entries_of(value: Value?) -> List<Text> {
  if value is some(:set(found) | :list(found)) { found } else { [] }
}

fn unless_removed(take merged: Value, mine: Value?, file: Value?) -> Value? {
  if (mine is none or file is none) and entries_of(merged).is_empty() { none } else { merged }
}

pub spec fn times_in(value: Value?, entry: Text) -> Int {
  if value is some(:set(found) | :list(found)) { times(found, entry) } else { 0 }
}

// The entry only comes or goes in the file as it did in the window.
spec fn is_one_sided(
  base: Value?,
  mine: Value?,
  file: Value?,
  merged: Value?,
  entry: Text,
) -> Bool {
  own = times_in(mine, entry) - times_in(base, entry)
  made = times_in(merged, entry) - times_in(file, entry)
  (own > 0 or made <= 0) and (own < 0 or made >= 0)
}

// The merged value is the window's, or has both sides' additions and removals.
pub spec fn has_change(base: Value?, mine: Value?, file: Value?, merged: Value?) -> Bool {
  merged == mine
    or (mine is none | some(:set(_) | :list(_))
      and merged is none | some(:set(_) | :list(_))
      and has_both_changes(base, mine, file, merged))
}

spec fn has_both_changes(base: Value?, mine: Value?, file: Value?, merged: Value?) -> Bool {
  every entry: Text {
    times_in(merged, entry)
      == merged_times(times_in(base, entry), times_in(mine, entry), times_in(file, entry))
  }
}
