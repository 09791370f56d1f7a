// Tells the entries that a window added, in saves that are still waiting, from those that it only
// remembered. A waiting value has both kinds, and taking it mustn't bring back the second.
import ./entries { without }
import ./keys { Key }
import ./merge { Held }
import ./versions { Version }

// For a window's number and an array, each entry as often as it was added.
pub data Additions { waiting: Map<(Int, Key), List<Text>> = Map() }

fn Additions.of(self, window: Int, key: Key) -> List<Text> { @waiting.get((window, key)) else [] }

// A save's additions only wait if it's held, but its removals undo earlier additions either way.
pub fn Additions.note(edit self, window: Int, base: Version, mine: Version, held: Map<Key, Held>) {
  for key in merge.changed_keys(base.settings, mine.settings) {
    is_held = held.get(key) == :value
    if not is_held and not @waiting.has((window, key)) { continue }

    (had, has) = (base.entries_at(key), mine.entries_at(key))
    var added = without(@of(window, key), without(had, has))
    if is_held { added += without(has, had) }
    if added.is_empty() {
      _ = @waiting.swap_remove((window, key))
    } else {
      @waiting[(window, key)] = added
    }
  }
}

// The windows and the roots of some waiting values.
pub type Scope = Set<(Int, Key)>

fn covers(scope: Scope, window: Int, key: Key) -> Bool {
  scope.has((window, key)) or keys.parents(key).any(parent => scope.has((window, parent)))
}

pub fn Additions.forget_inside(edit self, scope: Scope) {
  @waiting.retain(((window, key), _) => not covers(scope, window, key))
}

pub fn Additions.forget_outside(edit self, scope: Scope) {
  @waiting.retain(((window, key), _) => covers(scope, window, key))
}

pub data WouldBringBack { entries: Map<Key, List<Text>> }

pub WouldBringBack is Shown {
  fn text(self) -> Text {
    named = @entries.map((key, returning) => "{returning.join(", ")} to {key}").join(" and ")
    "that would bring back {named}, which the file no longer has; to take it anyway, add --restore"
  }
}

// Fails if a list or a set in `taken` has an entry that the file lacks and `windows` didn't add.
pub fn Additions.check_taking(self, windows: [Int], file: Version, taken: Version) {
  var by_key = Map<Key, List<Text>>()
  for key in merge.changed_keys(file.settings, taken.settings) {
    some(:list(wanted) | :set(wanted)) = taken.settings.get(key) else continue
    returning = without(wanted, file.entries_at(key) + @of_any(windows, key))
    if not returning.is_empty() { by_key[key] = returning }
  }

  if not by_key.is_empty() { fail WouldBringBack { entries: by_key } }
}

// As in a merge, an addition that two windows both made counts once.
fn Additions.of_any(self, windows: [Int], key: Key) -> List<Text> {
  var added = List<Text>()
  for window in windows { added += without(@of(window, key), added) }
  added
}
