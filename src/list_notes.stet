// What's known of a list while a window's value for it waits. Above all, that tells the entries
// that the window added from those that it only remembered, which a take mustn't bring back.
import json { Json }
import ./entries { times, without }
import ./keyed { Keying, Spot, names_of }
import ./merge { Held, is_whole }
import ./setting_paths { SettingPath }
import ./versions { Version }

// Each note is under a window's number and an array's path.
pub data ListNotes { by_list: Map<(Int, SettingPath), Note> = Map() }

// It has whole values whatever the rules are, since a list may gain or lose its key meanwhile.
data Note {
  added: List<Text> = [],      // each entry, as often as the waiting saves added it
  replaced: Replaced? = none,  // only kept if those include objects

  // The list clashed over its repeats. The window may only remember one of those, though it has no
  // more of them than the file does.
  is_over_repeats: Bool = false,
}

// The objects that left an array. In a keyed list, an addition that has the identity of one of them
// was only an edit. If the list had a key then, they're only those that matter under that key.
data Replaced { objects: List<Text>, key_member: Text? }

pub Replaced is Json { key_member as "by" }

const blank = Note {}

fn ListNotes.of(self, window: Int, path: SettingPath) -> read Note {
  @by_list.get((window, path)) else blank
}

pub fn ListNotes.is_over_repeats(self, window: Int, path: SettingPath) -> Bool {
  @of(window, path).is_over_repeats
}

// Without a record that suits this key, as from an earlier release, any addition may be an edit.
fn Note.replaced_under(self, key_member: Text?) -> List<Text> {
  known = @replaced else return @added
  if known.key_member is none or known.key_member == key_member { known.objects } else { @added }
}

// What the additions are known by, leaving out the edits to a keyed list.
fn Note.new_entries(self, path: SettingPath, keying: Keying) -> List<Text> {
  key_member = keying.get(path) else return @added
  without(
    names_of(@added, path, keying),
    keyed.identities_of(@replaced_under(key_member), key_member),
  )
}

pub spec fn ListNotes.times_added(self, window: Int, path: SettingPath, entry: Text) -> Int {
  if @by_list.get((window, path)) is some(note) { times(note.added, entry) } else { 0 }
}

pub spec fn times_at(version: Version, path: SettingPath, entry: Text) -> Int {
  times(version.entries_at(path), entry)
}

// A save's additions only wait if it's held, but its removals undo earlier additions either way.
// In a keyed list, an addition that's edited goes on waiting with its new value.
pub fn ListNotes.note_save(
  edit self,
  window: Int,
  base: Version,
  mine: Version,
  held: Map<SettingPath, Held>,
  keying: Keying,
) {
  claim every other: Int, path: SettingPath, entry: Text {
    before = (old self).times_added(other, path, entry)
    is_keyed_merge = other == window and keying.has(path) and not is_whole(held.get(path))
    is_keyed_merge
      or @times_added(other, path, entry)
        == if other == window and mine.at(path) != base.at(path) {
          after_save(before, base, mine, path, entry, held)
        } else {
          before
        }
  }

  changed = Set.of(merge.changed_keys(base.settings, mine.settings))
  for path in changed {
    invariant every other: Int, done: SettingPath, entry: Text {
      before = (old self).times_added(other, done, entry)
      is_done = other == window and changed.has(done) and not _rest.has(done)
      is_keyed_merge = other == window and keying.has(done) and not is_whole(held.get(done))
      is_keyed_merge
        or @times_added(other, done, entry)
          == if is_done { after_save(before, base, mine, done, entry, held) } else { before }
    }

    if held.get(path) is not some(:value | :repeats) and not @by_list.has((window, path)) {
      continue
    }

    note = @of(window, path)
      .updated(base.entries_at(path), mine.entries_at(path), held.get(path), keying.get(path))
    if note == blank {
      _ = @by_list.swap_remove((window, path))
    } else {
      @by_list[(window, path)] = note
    }
  }
}

// The note after a save that took the window's array from `had` to `has`.
fn Note.updated(self, had: [Text], has: [Text], held: Held?, key_member: Text?) -> Note {
  removed = without(had, has)
  var added = without(@added, removed)
  if held is some(:value | :repeats) {
    added += without(has, had)
  } else if key_member is some(member) {
    added += keyed.counterparts(without(has, had), without(@added, added), member)
  }

  var replaced: Replaced? = none
  if added.any(is_object) {
    var objects = @replaced_under(key_member) + without(removed, @added)
    objects.retain(is_object)

    // An identity that has left the list can be added again.
    if key_member is some(member) { objects = keyed.counterparts(objects, added, member) }
    replaced = Replaced { objects, key_member }
  }

  Note { added, replaced, is_over_repeats: @is_over_repeats or held == :repeats }
}

fn is_object(entry: Text) -> Bool { entry.starts_with("\{") }

spec fn after_save(
  before: Int,
  base: Version,
  mine: Version,
  path: SettingPath,
  entry: Text,
  held: Map<SettingPath, Held>,
) -> Int {
  gain = times_at(mine, path, entry) - times_at(base, path, entry)
  if gain > 0 and not is_whole(held.get(path)) { before } else { max(before + gain, 0) }
}

// The windows and the roots of some waiting values.
pub type Scope = Set<(Int, SettingPath)>

fn covers(scope: Scope, window: Int, path: SettingPath) -> Bool {
  scope.has((window, path))
    or setting_paths.parents(path).any(parent => scope.has((window, parent)))
}

pub fn ListNotes.forget_inside(edit self, scope: Scope) {
  @by_list.retain(((window, path), _) => not covers(scope, window, path))
}

// The file now has the window's whole value for these settings.
pub fn ListNotes.forget_won(edit self, winner: Int, won: Set<SettingPath>) {
  @by_list.retain(((window, path), _) => window != winner or not won.has(path))
}

// These entries of keyed lists were settled by themselves.
pub fn ListNotes.forget_entries(edit self, settled: [(Int, SettingPath, Spot)]) {
  for (window, path, key_member), same in settled.group_by(
    ((window, path, spot)) => (window, path, spot.key_member)
  ) {
    edit note = @by_list.get((window, path)) else continue
    identities = Set.of(same.map(((_, _, spot)) => spot.identity))
    note.added.retain(entry => not identities.has(keyed.name_of(entry, key_member)))
  }
}

pub fn ListNotes.forget_outside(edit self, scope: Scope) {
  @by_list.retain(((window, path), _) => covers(scope, window, path))
}

pub data WouldBringBack { entries: Map<SettingPath, List<Text>> }

pub WouldBringBack is Shown {
  fn text(self) -> Text {
    named = @entries.map((path, returning) => "{returning.join(", ")} to {path}").join(" and ")
    "that would bring back {named}, which the file no longer has; to take it anyway, add --restore"
  }
}

// Fails if a list or a set in `taken` has an entry that the file lacks and `windows` didn't add.
pub fn ListNotes.check_taking(self, windows: [Int], file: Version, taken: Version, keying: Keying) {
  claim succeeds
    == every path: SettingPath, entry: Text { @may_take(windows, file, taken, keying, path, entry) }

  var by_path = Map<SettingPath, List<Text>>()
  changed = merge.changed_keys(file.settings, taken.settings)
  for at, path in changed {
    invariant by_path.is_empty() == every done in changed[..at], entry: Text {
      @may_take(windows, file, taken, keying, done, entry)
    }

    returning = @returning(windows, file, taken, keying, path)
    if not returning.is_empty() { by_path[path] = returning }
  }

  if not by_path.is_empty() { fail WouldBringBack { entries: by_path } }
}

pub fn ListNotes.returning(
  self,
  windows: [Int],
  file: Version,
  taken: Version,
  keying: Keying,
  path: SettingPath,
) -> List<Text> {
  claim every entry: Text {
    result.has(entry) != @may_take(windows, file, taken, keying, path, entry)
  }

  some(:list(wanted) | :set(wanted)) = taken.settings.get(path) else return []
  allowed = names_of(file.entries_at(path), path, keying) + @added_by_any(windows, path, keying)
  without(names_of(wanted, path, keying), allowed)
}

// The file has the entry as often already, or would with the additions of one of these windows.
pub spec fn ListNotes.may_take(
  self,
  windows: [Int],
  file: Version,
  taken: Version,
  keying: Keying,
  path: SettingPath,
  entry: Text,
) -> Bool {
  some(:list(wanted) | :set(wanted)) = taken.at(path) else return true
  lacking = times(names_of(wanted, path, keying), entry)
    - times(names_of(file.entries_at(path), path, keying), entry)
  lacking <= 0 or any window in windows { lacking <= @times_new(window, path, keying, entry) }
}

spec fn ListNotes.times_new(
  self,
  window: Int,
  path: SettingPath,
  keying: Keying,
  name: Text,
) -> Int {
  key_member = keying.get(path) else return @times_added(window, path, name)
  edits = times(keyed.identities_of(@of(window, path).replaced_under(key_member), key_member), name)
  max(times(names_of(@of(window, path).added, path, keying), name) - edits, 0)
}

// As in a merge, an addition that two windows both made counts once.
fn ListNotes.added_by_any(self, windows: [Int], path: SettingPath, keying: Keying) -> List<Text> {
  claim every window in windows, entry: Text {
    times(result, entry) >= @times_new(window, path, keying, entry)
  }

  claim every entry: Text {
    times(result, entry) == 0 or any window in windows {
      times(result, entry) == @times_new(window, path, keying, entry)
    }
  }

  var added = List<Text>()
  for window in windows {
    added += without(@of(window, path).new_entries(path, keying), added)
  }

  added
}

// The ledger has a table for each field of a note, under the names that earlier releases read.
data Tables {
  waiting: Map<(Int, SettingPath), Note> = Map(),
  replaced: Map<(Int, SettingPath), Replaced> = Map(),
  unclear: Set<(Int, SettingPath)> = Set(),
}

pub Tables is Json { omits_defaults = true }

// The first table only spells `added`. It holds whole notes so that reading needn't build it again.
pub Note is StandIn {
  fn stand_in(self) -> List<Text> { copy @added }
  fn from_stand_in(take added: List<Text>) -> Note? { Note { added } }
}

pub ListNotes is StandIn {
  fn stand_in(self) -> Tables {
    var tables = Tables {}
    tables.waiting.reserve(@by_list.size)
    for list, note in @by_list {
      if not note.added.is_empty() { tables.waiting[list] = Note { added: note.added } }
      if note.replaced is some(replaced) { tables.replaced[list] = replaced }
      if note.is_over_repeats { tables.unclear.add(list) }
    }

    tables
  }

  fn from_stand_in(take tables: Tables) -> ListNotes? {
    var by_list = take tables.waiting
    for list, replaced in take tables.replaced {
      by_list.get_or_insert(list, blank).replaced = replaced
    }

    for list in tables.unclear { by_list.get_or_insert(list, blank).is_over_repeats = true }
    ListNotes { by_list }
  }
}
