// Decides what a window's save does to the settings. Throughout the program, `base` is what the
// window loaded or last saved, `mine` is what it saves now, and `file` is what the shared file has.
import ./entries { merged_times, times }
import ./keyed { Keying }
import ./repeats { clashes_over_repeats, keeps_repeats }
import ./setting_paths { SettingPath }

// Each Text is JSON in its one normal spelling, so that respelling a value isn't a change.
pub type Value =
  | section  // an object, whose members are settings of their own
  | single(Text)
  | set(List<Text>)
  | list(List<Text>)

pub type Settings = Map<SettingPath, Value>

// The number of the group that each setting is in, if any.
pub type Grouping = Map<SettingPath, Int>

// The part of a change that clashed, and is left for the user to settle.
pub type Held =
  | value    // all of it
  | repeats  // all of it, since a repeated entry was added or removed
  | order
  | keyed(keyed.HeldParts)

pub spec fn is_whole(held: Held?) -> Bool { held is some(:value | :repeats) }

pub data Merged { settings: Settings, held: Map<SettingPath, Held> }

data Outcome { value: Value?, held: Held? = none }

pub fn merge(
  base: Settings,
  mine: Settings,
  file: Settings,
  grouping: Grouping,
  keying: Keying = Map(),
) -> Merged {
  claim if mine == base { result.settings == file and result.held.is_empty() }

  // A window never undoes a setting that it didn't change, or makes a clash of it.
  claim every path: SettingPath {
    if mine.get(path) == base.get(path) {
      result.settings.get(path) == file.get(path) and not result.held.has(path)
    }
  }

  // A group comes whole from the window or whole from the file.
  claim every a: SettingPath, b: SettingPath {
    if grouping.has(a) and grouping.get(b) == grouping.get(a) {
      result.settings.get(a) == file.get(a) or result.settings.get(b) == mine.get(b)
    }
  }

  // A list or a set only gains an entry that this window added. keyed.stet says so of keyed lists.
  claim every path: SettingPath, entry: Text {
    if not keying.has(path) and times_in(mine.get(path), entry) <= times_in(base.get(path), entry) {
      times_in(result.settings.get(path), entry) <= times_in(file.get(path), entry)
    }
  }

  // It only loses an entry that this window removed.
  claim every path: SettingPath, entry: Text {
    if not keying.has(path) and times_in(mine.get(path), entry) >= times_in(base.get(path), entry) {
      times_in(result.settings.get(path), entry) >= times_in(file.get(path), entry)
    }
  }

  // A list in which a repeated entry was added or removed is never mixed with another.
  claim every path: SettingPath {
    keeps_repeats(
      base.get(path),
      mine.get(path),
      file.get(path),
      keying.get(path),
      result.settings.get(path),
      result.held.get(path),
    )
  }

  // A single value that someone else has set, changed or removed is never overwritten.
  claim every path: SettingPath {
    is_single = base.get(path) is some(:single(_)) or file.get(path) is some(:single(_))
    if is_single and file.get(path) != base.get(path) {
      result.settings.get(path) == file.get(path)
    }
  }

  // Each change is made or held.
  claim every path: SettingPath {
    mine.get(path) == base.get(path)
      or is_whole(result.held.get(path))
      or has_change(base.get(path), mine.get(path), file.get(path), result.settings.get(path))
      or is_keyed_merge(
        base.get(path),
        mine.get(path),
        file.get(path),
        keying.get(path),
        result.settings.get(path),
        result.held.get(path),
      )
  }

  // A change is only held if someone else changed that setting or its group.
  claim every path, _ in result.held {
    file.get(path) != base.get(path) or any other, group in grouping {
      grouping.get(path) == group and file.get(other) != base.get(other)
    }
  }

  // A single value that the window set is written or held, even where a keyed list was.
  claim every path: SettingPath {
    if mine.get(path) is some(:single(_)) and mine.get(path) != base.get(path) {
      result.settings.get(path) == mine.get(path) or is_whole(result.held.get(path))
    }
  }

  // Only a list outside a group is held in part.
  claim every path, part in result.held {
    part is :value
      or (not grouping.has(path)
        and (part is :repeats or are_lists(base.get(path), mine.get(path), file.get(path))))
  }

  // A merge doesn't make a list out of anything else.
  claim every path: SettingPath {
    if result.settings.get(path) is some(:list(_)) {
      mine.get(path) is some(:list(_)) or file.get(path) is some(:list(_))
    }
  }

  contested = changed_groups(base, file, grouping)
  changed = changed_keys(base, mine)
  var settings = copy file, held = Map<SettingPath, Held>()
  for at, path in changed {
    invariant every done: SettingPath {
      if changed[..at].has(done) {
        expected = outcome_at(done, base, mine, file, grouping, contested, keying)
        settings.get(done) == expected.value and held.get(done) == expected.held
      } else {
        settings.get(done) == file.get(done) and not held.has(done)
      }
    }

    invariant every done in changed[..at] {
      is_whole(held.get(done))
        or has_change(base.get(done), mine.get(done), file.get(done), settings.get(done))
        or is_keyed_merge(
          base.get(done),
          mine.get(done),
          file.get(done),
          keying.get(done),
          settings.get(done),
          held.get(done),
        )
    }

    invariant every done: SettingPath, entry: Text {
      keying.has(done)
        or is_one_sided(base.get(done), mine.get(done), file.get(done), settings.get(done), entry)
    }

    invariant every done in changed[..at] {
      keeps_repeats(
        base.get(done),
        mine.get(done),
        file.get(done),
        keying.get(done),
        settings.get(done),
        held.get(done),
      )
    }

    invariant every done in changed[..at] {
      if mine.get(done) is some(:single(_)) {
        settings.get(done) == mine.get(done) or is_whole(held.get(done))
      }
    }

    outcome = outcome_at(path, base, mine, file, grouping, contested, keying)
    if outcome.value is some(value) {
      settings[path] = value
    } else {
      _ = settings.swap_remove(path)
    }

    if outcome.held is some(part) { held[path] = part }
  }

  Merged { settings, held }
}

// The paths or names that were removed, and then those that were added or given another value.
pub fn changed_keys<V: Equal + Copy>(before: Map<Text, V>, after: Map<Text, V>) -> List<Text> {
  claim every name: Text { result.has(name) == (after.get(name) != before.get(name)) }

  before.keys().filter(name => not after.has(name))
    + after.keys().filter(name => after.get(name) != before.get(name))
}

fn changed_groups(base: Settings, file: Settings, grouping: Grouping) -> Set<Int> {
  claim every path, group in grouping { file.get(path) == base.get(path) or result.has(group) }
  claim every found in result {
    any path, group in grouping { group == found and file.get(path) != base.get(path) }
  }

  var groups = Set<Int>()
  for path, group in grouping {
    if file.get(path) != base.get(path) { groups.add(group) }
  }

  groups
}

// What becomes of a setting that the window changed. The file has changed the `contested` groups.
fn outcome_at(
  path: SettingPath,
  base: Settings,
  mine: Settings,
  file: Settings,
  grouping: Grouping,
  contested: Set<Int>,
  keying: Keying,
) -> Outcome {
  claim every entry: Text {
    keying.has(path)
      or grouping.has(path)
      or is_one_sided(base.get(path), mine.get(path), file.get(path), result.value, entry)
  }

  claim is_whole(result.held)
    or has_change(base.get(path), mine.get(path), file.get(path), result.value)
    or is_keyed_merge(
      base.get(path),
      mine.get(path),
      file.get(path),
      keying.get(path),
      result.value,
      result.held,
    )

  claim grouping.has(path)
    or keeps_repeats(
      base.get(path),
      mine.get(path),
      file.get(path),
      keying.get(path),
      result.value,
      result.held,
    )

  claim if mine.get(path) is some(:single(_)) {
    result.value == mine.get(path) or is_whole(result.held)
  }

  claim if result.value is some(:list(_)) {
    mine.get(path) is some(:list(_)) or file.get(path) is some(:list(_))
  }

  group = grouping.get(path)
    else return merge_value(base.get(path), mine.get(path), file.get(path), keying.get(path))
  if contested.has(group) { return Outcome { value: file.get(path), held: :value } }
  Outcome { value: mine.get(path) }
}

fn merge_value(base: Value?, mine: Value?, file: Value?, key_member: Text? = none) -> Outcome {
  claim if file == base or file == mine { result.value == mine and result.held is none }
  claim if is_whole(result.held) {
    result.value == file
  } else {
    has_change(base, mine, file, result.value)
      or is_keyed_merge(base, mine, file, key_member, result.value, result.held)
  }

  claim keeps_repeats(base, mine, file, key_member, result.value, result.held)

  if file == base or file == mine { return Outcome { value: mine } }
  if is_set(base) and is_set(mine) and is_set(file) {
    merged = entries.merge_set(entries_of(base), entries_of(mine), entries_of(file))
    return Outcome { value: unless_removed(:set(merged), mine, file) }
  }

  is_over_repeats = clashes_over_repeats(base, mine, file, key_member)
  if is_list(base) and is_list(mine) and is_list(file) {
    if is_over_repeats { return merge_whole(base, mine, file, :repeats) }
    if key_member is some(member) { return merge_keyed(base, mine, file, member) }
    merged = entries.merge_list(entries_of(base), entries_of(mine), entries_of(file))
    return Outcome {
      value: unless_removed(:list(merged.entries), mine, file),
      held: if merged.is_clash { :order } else { none },
    }
  }

  Outcome { value: file, held: if is_over_repeats { :repeats } else { :value } }
}

fn merge_keyed(base: Value?, mine: Value?, file: Value?, key_member: Text) -> Outcome {
  (had, wanted, current) = (entries_of(base), entries_of(mine), entries_of(file))
  if keyed.merge_list(had, wanted, current, key_member) is some(merged) {
    return keyed_outcome(merged, mine, file)
  }

  merge_whole(base, mine, file, :value)  // An identity is repeated.
}

// Merges a list as one value.
fn merge_whole(base: Value?, mine: Value?, file: Value?, if_held: Held) -> Outcome {
  (had, wanted, current) = (entries_of(base), entries_of(mine), entries_of(file))
  if current == had { return Outcome { value: mine } }
  Outcome { value: file, held: if wanted == had or wanted == current { none } else { if_held } }
}

fn keyed_outcome(merged: keyed.Merged, mine: Value?, file: Value?) -> Outcome {
  Outcome {
    value: unless_removed(:list(merged.entries), mine, file),
    held: if merged.held == keyed.HeldParts {} { none } else { :keyed(merged.held) },
  }
}

// Gives the window the members and the removals that are held in the keyed list at `path`.
pub fn Merged.win_spots(
  edit self,
  path: SettingPath,
  key_member: Text,
  mine: Value?,
  file: Value?,
) {
  claim every other: SettingPath {
    if other == path and (old @held).get(path) is some(:keyed(_)) {
      @held.get(path) is none | some(:keyed(_))
    } else {
      @settings.get(other) == (old @settings).get(other)
        and @held.get(other) == (old @held).get(other)
    }
  }

  some(:keyed(parts)) = @held.get(path) else return
  if parts.spots.is_empty() { return }

  merged = keyed.Merged { entries: entries_of(@settings.get(path)), held: parts }
  outcome = keyed_outcome(keyed.win(merged, entries_of(mine), key_member), mine, file)
  if outcome.value is some(value) {
    @settings[path] = value
  } else {
    @settings.retain((other, _) => other != path)  // New settings are written in this order.
  }

  if outcome.held is some(part) { @held[path] = part } else { _ = @held.swap_remove(path) }
}

// The list has what merging by identity gave, and what that left waiting is held.
pub spec fn is_keyed_merge(
  base: Value?,
  mine: Value?,
  file: Value?,
  key_member: Text?,
  merged: Value?,
  held: Held?,
) -> Bool {
  some(member) = key_member else return false
  keyed.merge_list(entries_of(base), entries_of(mine), entries_of(file), member) returns _
    and keyed.merge_list(entries_of(base), entries_of(mine), entries_of(file), member)
      is some(found)
    and (merged == :list(found.entries) or (merged is none and found.entries.is_empty()))
    and (held == :keyed(found.held) or (held is none and found.held == keyed.HeldParts {}))
}

// Many applications leave out an empty list, so a missing one counts as empty.
fn is_set(value: Value?) -> Bool { value is none | some(:set(_)) }
pub fn is_list(value: Value?) -> Bool { value is none | some(:list(_)) }

pub spec fn are_lists(base: Value?, mine: Value?, file: Value?) -> Bool {
  is_list(base) and is_list(mine) and is_list(file)
}

pub fn entries_of(value: Value?) -> List<Text> {
  if value is some(:set(found) | :list(found)) { found } else { [] }
}

fn unless_removed(take merged: Value, mine: Value?, file: Value?) -> Value? {
  if (mine is none or file is none) and entries_of(merged).is_empty() { none } else { merged }
}

pub spec fn times_in(value: Value?, entry: Text) -> Int {
  if value is some(:set(found) | :list(found)) { times(found, entry) } else { 0 }
}

// The entry only comes or goes in the file as it did in the window.
spec fn is_one_sided(
  base: Value?,
  mine: Value?,
  file: Value?,
  merged: Value?,
  entry: Text,
) -> Bool {
  own = times_in(mine, entry) - times_in(base, entry)
  made = times_in(merged, entry) - times_in(file, entry)
  (own > 0 or made <= 0) and (own < 0 or made >= 0)
}

// The merged value is the window's, or has both sides' additions and removals.
pub spec fn has_change(base: Value?, mine: Value?, file: Value?, merged: Value?) -> Bool {
  merged == mine
    or (mine is none | some(:set(_) | :list(_))
      and merged is none | some(:set(_) | :list(_))
      and has_both_changes(base, mine, file, merged))
}

spec fn has_both_changes(base: Value?, mine: Value?, file: Value?, merged: Value?) -> Bool {
  every entry: Text {
    times_in(merged, entry)
      == merged_times(times_in(base, entry), times_in(mine, entry), times_in(file, entry))
  }
}
