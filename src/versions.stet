// One version of the settings file, and how its text is edited to have other settings.
import ./document { Document }
import ./entries
import ./keyed { KeyedList, Keying, Spot }
import ./merge { Settings, Value, times_in }
import ./setting_paths { SettingPath, is_below }
import ./syntax { Block, Node }
import ./treatments { Rules }

// It's kept both as it's written and as what it means.
pub data Version {
  document: Document,
  settings: Settings,
  indexes: Map<KeyedList, Index>,  // so as not to search those lists
}

// Where the entries with each identity are.
type Index = Map<Text, List<Size>>

fn index_of(written: Document, path: SettingPath, key_member: Text) -> Index {
  var index: Index = Map()
  for at, item in written.items_at(path) {
    if keyed.identity_of(item.node, key_member) is some(identity) {
      index.get_or_insert(identity, []).push(at)
    }
  }

  index
}

// Where the list at `path` has the spot's identity.
pub fn Version.positions(self, path: SettingPath, spot: Spot) -> List<Size> {
  if @indexes.get((path, spot.key_member)) is some(index) {
    return index.get(spot.identity) else []
  }

  index_of(@document, path, spot.key_member).get(spot.identity) else []
}

// Those entries, without the members that the spot isn't about.
pub fn Version.entries_for(self, path: SettingPath, spot: Spot) -> List<Node> {
  @positions(path, spot).map(at => spot.cut_from(@document.items_at(path)[at].node))
}

// It indexes the lists in which waiting entries will be looked up.
pub fn parse(bytes: [u8], rules: Rules, to_index: [KeyedList] = []) -> Version {
  claim if succeeds { rules.has_classified(result.settings) }

  written = document.parse(bytes)
  indexes = Map.of(to_index, list => (list, index_of(written, list.0, list.1)))
  Version { settings: rules.classify(written.settings()), document: written, indexes }
}

pub fn Version.indexed_lists(self) -> List<KeyedList> { @indexes.keys() }

pub spec fn Version.at(self, path: SettingPath) -> Value? { @settings.get(path) }

// What the array there holds, even if it's a single value, as a list of just numbers is. A set has
// each member once.
pub fn Version.entries_at(self, path: SettingPath) -> List<Text> {
  claim every entry: Text {
    @at(path) is some(:single(_)) or entries.times(result, entry) == times_in(@at(path), entry)
  }

  value = @settings.get(path) else return []
  match value {
    :list(found) | :set(found) => found
    :single(_) => @document.entries_at(path)
    :section => []
  }
}

// The file's settings once a rewrite is saved.
pub spec fn settings_after(file: Version, rewritten: Version?) -> Settings {
  if rewritten is some(version) { version.settings } else { file.settings }
}

// The setting has this value. In place of none, it may be a section that other settings are in.
pub spec fn stands(settings: Settings, path: SettingPath, value: Value?) -> Bool {
  settings.get(path) == value
    or (value is none and settings.get(path) == :section and has_members(settings, path))
}

spec fn has_members(settings: Settings, section: SettingPath) -> Bool {
  any path, _ in settings { is_below(path, section) }
}

// The same, except that a list may be read back as something else, as one of just numbers is.
pub spec fn is_written(settings: Settings, path: SettingPath, value: Value?, rules: Rules) -> Bool {
  if value is some(:list(_)) {
    rules.reads_as(path, value, settings.get(path))
  } else {
    stands(settings, path, value)
  }
}

// Edits the text until it has the target's settings, with new values spelled as `donor` spells
// them. Returns none if it has them already.
pub fn Version.rewrite(
  self,
  target: Settings,
  donor: Document,
  rules: Rules,
  keying: Keying,
) -> Version? {
  proved require rules.has_classified(@settings)
  claim if target == @settings { result is none }
  claim every path: SettingPath {
    is_written(settings_after(self, result), path, target.get(path), rules)
  }

  claim rules.has_classified(settings_after(self, result))

  if target == @settings { return none }
  complete = with_sections(target)
  changed = merge.changed_keys(@settings, complete)
  if changed.is_empty() { return none }

  var edited = copy @document
  removed = changed.filter(path => not complete.has(path))
  for path in reverse removed { edited.close_up_after(path) }

  // A section comes before its members.
  for path in changed {
    match complete.get(path) else continue {
      :section => edited.put(path, :object(Block {}))
      :single(_) => edited.put_whole(path, donor)
      :list(entries) => match keying.get(path) {
        some(key_member) => edited.put_keyed(path, entries, key_member, donor)
        none => edited.put_entries(path, entries, donor)
      }
      :set(members) => {
        wanted = Set.of(members)
        in_written_order = Set.of(edited.entries_at(path) + donor.entries_at(path)).keys()
        edited.put_entries(path, in_written_order.filter(entry => wanted.has(entry)), donor)
      }
    }
  }

  edited.remove(removed)

  // Editing text isn't proved, so what's about to be saved is read back first.
  text = edited.text()
  reread = parse(text, rules, @indexed_lists()) catch e {
    panic("the merged text is broken: {e.reason}")
  }

  if reread.document.text() != text { panic("the merged text isn't written as it was read") }
  if reread.settings != rules.classify(complete) { panic("the merged text has other settings") }
  if not reread.document.has_comments_of(@document) { panic("the merged text has other comments") }
  reread
}

// A section that one window removed has to stay if another window has put something in it.
fn with_sections(settings: Settings) -> Settings {
  claim every path: SettingPath { stands(result, path, settings.get(path)) }

  var complete: Settings = Map()
  for path, value in settings {
    invariant every done, wanted in settings { _rest.has(done) or complete.get(done) == wanted }
    invariant every added, found in complete { is_due(settings, added, found) }

    spec earlier = complete
    for parent in setting_paths.parents(path) {
      invariant every done: SettingPath {
        if earlier.has(done) { complete.has(done) }
      }

      invariant every added, found in complete { is_due(settings, added, found) }

      if settings.get(parent) is not none | some(:section) { panic("a setting is inside a value") }
      complete[parent] = :section
    }

    complete[path] = value
  }

  complete
}

spec fn is_due(settings: Settings, path: SettingPath, value: Value) -> Bool {
  settings.get(path) == value
    or (value is :section and not settings.has(path) and has_members(settings, path))
}
