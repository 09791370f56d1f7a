// Carries a merge of settings back into the text of the shared file.
import ./clashes { Clashes }
import ./document { Document }
import ./entries { merged_times }
import ./keyed { KeyedList, Keying, Spot }
import ./setting_paths { SettingPath, is_at_or_below, is_below }
import ./latest { Save, Won, has_repeats_at_stake, is_changed, is_remembered }
import ./merge { Held, Settings, Value, is_keyed_merge, is_whole, times_in }
import ./offers
import ./repeats { has_recounted }
import ./syntax { Block, Node }
import ./treatments { Groups, Rules, is_covered, is_in, is_number, is_reshaped }

// One version of the settings file, both as it's written and as what it means.
pub data Version {
  document: Document,
  settings: Settings,
  indexes: Map<KeyedList, Index>,  // so as not to search those lists
}

// Where the entries with each identity are.
type Index = Map<Text, List<Size>>

fn index_of(written: Document, path: SettingPath, key_member: Text) -> Index {
  var index: Index = Map()
  for at, item in written.items_at(path) {
    if keyed.identity_of(item.node, key_member) is some(identity) {
      index.get_or_insert(identity, []).push(at)
    }
  }

  index
}

// Where the list at `path` has the spot's identity.
pub fn Version.positions(self, path: SettingPath, spot: Spot) -> List<Size> {
  if @indexes.get((path, spot.key_member)) is some(index) {
    return index.get(spot.identity) else []
  }

  index_of(@document, path, spot.key_member).get(spot.identity) else []
}

// Those entries, without the members that the spot isn't about.
pub fn Version.entries_for(self, path: SettingPath, spot: Spot) -> List<Node> {
  @positions(path, spot).map(at => spot.cut_from(@document.items_at(path)[at].node))
}

// It indexes the lists in which waiting entries will be looked up.
pub fn parse(bytes: [u8], rules: Rules, to_index: [KeyedList] = []) -> Version {
  claim if succeeds { rules.has_classified(result.settings) }

  written = document.parse(bytes)
  indexes = Map.of(to_index, list => (list, index_of(written, list.0, list.1)))
  Version { settings: rules.classify(written.settings()), document: written, indexes }
}

pub fn Version.indexed_lists(self) -> List<KeyedList> { @indexes.keys() }

pub data Combined {
  rewritten: Version?,  // none if the file is to be left as it is
  held: Map<SettingPath, Held>,
  won: Won,
  groups: Groups,
}

pub fn combine(
  base: Version,
  mine: Version,
  file: Version,
  rules: Rules,
  window: Int,
  earlier_clashes: Clashes,
) -> Combined {
  proved require rules.has_classified(mine.settings), rules.has_classified(file.settings)
  claim if mine.settings == base.settings { result.rewritten is none and result.held.is_empty() }

  // A window only wins a setting that's covered, and only if it changed that or its group.
  claim every path: SettingPath {
    if result.won.has(path) {
      is_covered(path, rules) and is_changed(path, base, mine, result.groups.grouping)
    }
  }

  // It then has its value in the file, and nothing held.
  claim every path in result.won.values {
    stands(settings_after(file, result.rewritten), path, mine.at(path))
      and not result.held.has(path)
  }

  // That value has no entry that the window only remembered.
  claim every path in result.won.values, entry: Text {
    rules.keying.has(path)
      or not is_remembered(entry, path, base, mine, file, window, earlier_clashes)
  }

  // Outside a group, a covered single value that the window set reaches the file, unless it would
  // replace a list's repeats.
  claim every path: SettingPath {
    is_set = mine.at(path) is some(:single(_)) and mine.at(path) != base.at(path)
    if is_set and is_covered(path, rules) and not result.groups.grouping.has(path) {
      stands(settings_after(file, result.rewritten), path, mine.at(path))
        or has_repeats_at_stake(path, base, mine, file, window, earlier_clashes)
    }
  }

  // A window never undoes a setting that it didn't change or win, or makes a clash of it.
  claim every path: SettingPath {
    if mine.at(path) == base.at(path) and not result.won.values.has(path) {
      stands(settings_after(file, result.rewritten), path, file.at(path))
        and not result.held.has(path)
    }
  }

  // A single value that someone else has set, changed or removed is only overwritten by a win.
  claim every path: SettingPath {
    is_single = base.at(path) is some(:single(_)) or file.at(path) is some(:single(_))
    if is_single and file.at(path) != base.at(path) and not result.won.has(path) {
      stands(settings_after(file, result.rewritten), path, file.at(path))
    }
  }

  // Each group in the rules comes whole from the window or whole from the file.
  claim every group in rules.groups, a: SettingPath, b: SettingPath {
    after = settings_after(file, result.rewritten)
    if is_in(a, group) and is_in(b, group) {
      stands(after, a, file.at(a)) or stands(after, b, mine.at(b))
    }
  }

  // A list or a set that isn't won whole only gains an entry that this save added. keyed.stet says
  // so of keyed lists.
  claim every path: SettingPath, entry: Text {
    now = settings_after(file, result.rewritten).get(path)
    if not rules.keying.has(path)
        and not result.won.values.has(path)
        and times_in(mine.at(path), entry) <= times_in(base.at(path), entry) {
      times_in(now, entry) <= times_in(file.at(path), entry)
    }
  }

  // It only loses an entry that this window removed.
  claim every path: SettingPath, entry: Text {
    now = settings_after(file, result.rewritten).get(path)
    if not rules.keying.has(path)
        and not result.won.values.has(path)
        and times_in(mine.at(path), entry) >= times_in(base.at(path), entry) {
      times_in(now, entry) >= times_in(file.at(path), entry) or is_uncounted(now, entry)
    }
  }

  // Outside a group, no save undoes the adding or removing of a repeated entry, even by a win.
  claim every path: SettingPath {
    if has_recounted(base.at(path), file.at(path), mine.at(path), rules.keying.get(path))
        and not result.groups.grouping.has(path) {
      stands(settings_after(file, result.rewritten), path, file.at(path))
    }
  }

  // Each change is made or held. keyed.stet says what a win then does to a keyed list.
  claim every path: SettingPath {
    after = settings_after(file, result.rewritten)
    mine.at(path) == base.at(path)
      or is_whole(result.held.get(path))
      or stands(after, path, mine.at(path))
      or has_entry_changes(base.at(path), mine.at(path), file.at(path), after.get(path))
      or (result.won.orders.has(path) and has_entries_of(mine.at(path), after.get(path)))
      or (rules.keying.has(path) and is_covered(path, rules))
      or any merged: Value? {
        is_keyed_merge(
          base.at(path),
          mine.at(path),
          file.at(path),
          rules.keying.get(path),
          merged,
          result.held.get(path),
        ) and is_written(after, path, merged, rules)
      }
  }

  // A change is only held if someone else changed that setting, or it's in a group that they
  // changed.
  claim every path, _ in result.held {
    grouping = result.groups.grouping
    file.at(path) != base.at(path) or any other, number in grouping {
      grouping.get(path) == number and file.at(other) != base.at(other)
    }
  }

  claim every path, _ in result.groups.grouping {
    any group in rules.groups { is_in(path, group) } or any root: SettingPath {
      is_at_or_below(path, root) and is_reshaped(root, base.settings, mine.settings, file.settings)
    }
  }

  groups = rules.groups_for(base.settings, mine.settings, file.settings)
  var merged =
    merge.merge(base.settings, mine.settings, file.settings, groups.grouping, rules.keying)
  spec plain = merged
  won = Save { window, base, mine, file, rules, groups, earlier_clashes }.win(edit merged)
  prove every path, _ in groups.grouping {
    won.values.has(path) or merged.settings.get(path) == plain.settings.get(path)
  }

  prove every a, number in groups.grouping, b: SettingPath {
    if groups.grouping.get(b) == number {
      merged.settings.get(a) == file.at(a) or merged.settings.get(b) == mine.at(b)
    }
  }

  prove every path: SettingPath {
    won.values.has(path)
      or rules.keying.has(path)
      or offers.is_reordered(plain.settings.get(path), merged.settings.get(path), true)
  }

  prove every path: SettingPath, entry: Text {
    won.values.has(path)
      or rules.keying.has(path)
      or times_in(merged.settings.get(path), entry) == times_in(plain.settings.get(path), entry)
  }

  prove every path: SettingPath {
    if has_recounted(base.at(path), file.at(path), mine.at(path), rules.keying.get(path))
        and not groups.grouping.has(path) {
      merged.settings.get(path) == file.at(path)
    }
  }

  rewritten = file.rewrite(merged.settings, mine.document, rules, rules.keying)
  spec written = settings_after(file, rewritten)
  prove every path: SettingPath {
    if not won.values.has(path) and not rules.keying.has(path) {
      has_entries_of(plain.settings.get(path), written.get(path))
    }
  } by {
    keeps_entries(path, merged.settings.get(path), written, mine, file, rules)
  }

  prove every path: SettingPath {
    won.has(path)
      or (rules.keying.has(path) and is_covered(path, rules))
      or (merged.settings.get(path) == plain.settings.get(path)
        and merged.held.get(path) == plain.held.get(path))
  }

  Combined { rewritten, held: merged.held, won, groups }
}

// A list is only read back as something else if it's left with just numbers.
proof fn keeps_entries(
  path: SettingPath,
  value: Value?,
  written: Settings,
  mine: Version,
  file: Version,
  rules: Rules,
) {
  require rules.has_classified(mine.settings), rules.has_classified(file.settings)
  require is_written(written, path, value, rules)
  require if value is some(:list(_)) {
    mine.at(path) is some(:list(_)) or file.at(path) is some(:list(_))
  }

  claim has_entries_of(value, written.get(path))
}

pub spec fn Version.at(self, path: SettingPath) -> Value? { @settings.get(path) }

// What the array there holds, even if it's a single value, as a list of just numbers is. A set has
// each member once.
pub fn Version.entries_at(self, path: SettingPath) -> List<Text> {
  claim every entry: Text {
    @at(path) is some(:single(_)) or entries.times(result, entry) == times_in(@at(path), entry)
  }

  value = @settings.get(path) else return []
  match value {
    :list(found) | :set(found) => found
    :single(_) => @document.entries_at(path)
    :section => []
  }
}

// A list that's left with just numbers is read back as a single value, which has no entries.
spec fn is_uncounted(value: Value?, entry: Text) -> Bool {
  value is some(:single(_)) and is_number(entry)
}

// The window has a list or a set, and the file now has both sides' additions and removals.
spec fn has_entry_changes(base: Value?, mine: Value?, file: Value?, now: Value?) -> Bool {
  mine is none | some(:set(_) | :list(_)) and every entry: Text {
    is_uncounted(now, entry)
      or times_in(now, entry)
        == merged_times(times_in(base, entry), times_in(mine, entry), times_in(file, entry))
  }
}

spec fn has_entries_of(mine: Value?, now: Value?) -> Bool {
  every entry: Text {
    is_uncounted(now, entry) or times_in(now, entry) == times_in(mine, entry)
  }
}

// The file's settings once a rewrite is saved.
pub spec fn settings_after(file: Version, rewritten: Version?) -> Settings {
  if rewritten is some(version) { version.settings } else { file.settings }
}

// The setting has this value. In place of none, it may be a section that other settings are in.
pub spec fn stands(settings: Settings, path: SettingPath, value: Value?) -> Bool {
  settings.get(path) == value
    or (value is none and settings.get(path) == :section and has_members(settings, path))
}

spec fn has_members(settings: Settings, section: SettingPath) -> Bool {
  any path, _ in settings { is_below(path, section) }
}

// The same, except that a list may be read back as something else, as one of just numbers is.
pub spec fn is_written(settings: Settings, path: SettingPath, value: Value?, rules: Rules) -> Bool {
  if value is some(:list(_)) {
    rules.reads_as(path, value, settings.get(path))
  } else {
    stands(settings, path, value)
  }
}

// Edits the text until it has the target's settings, with new values spelled as `donor` spells
// them. Returns none if it has them already.
pub fn Version.rewrite(
  self,
  target: Settings,
  donor: Document,
  rules: Rules,
  keying: Keying,
) -> Version? {
  proved require rules.has_classified(@settings)
  claim if target == @settings { result is none }
  claim every path: SettingPath {
    is_written(settings_after(self, result), path, target.get(path), rules)
  }

  claim rules.has_classified(settings_after(self, result))

  if target == @settings { return none }
  complete = with_sections(target)
  changed = merge.changed_keys(@settings, complete)
  if changed.is_empty() { return none }

  var edited = copy @document
  removed = changed.filter(path => not complete.has(path))
  for path in reverse removed { edited.close_up_after(path) }

  // A section comes before its members.
  for path in changed {
    match complete.get(path) else continue {
      :section => edited.put(path, :object(Block {}))
      :single(_) => edited.put_whole(path, donor)
      :list(entries) => match keying.get(path) {
        some(key_member) => edited.put_keyed(path, entries, key_member, donor)
        none => edited.put_entries(path, entries, donor)
      }
      :set(members) => {
        wanted = Set.of(members)
        in_written_order = Set.of(edited.entries_at(path) + donor.entries_at(path)).keys()
        edited.put_entries(path, in_written_order.filter(entry => wanted.has(entry)), donor)
      }
    }
  }

  edited.remove(removed)

  // Editing text isn't proved, so what's about to be saved is read back first.
  text = edited.text()
  reread = parse(text, rules, @indexed_lists()) catch e {
    panic("the merged text is broken: {e.reason}")
  }

  if reread.document.text() != text { panic("the merged text isn't written as it was read") }
  if reread.settings != rules.classify(complete) { panic("the merged text has other settings") }
  if not reread.document.has_comments_of(@document) { panic("the merged text has other comments") }
  reread
}

// A section that one window removed has to stay if another window has put something in it.
fn with_sections(settings: Settings) -> Settings {
  claim every path: SettingPath { stands(result, path, settings.get(path)) }

  var complete: Settings = Map()
  for path, value in settings {
    invariant every done, wanted in settings { _rest.has(done) or complete.get(done) == wanted }
    invariant every added, found in complete { is_due(settings, added, found) }

    spec earlier = complete
    for parent in setting_paths.parents(path) {
      invariant every done: SettingPath {
        if earlier.has(done) { complete.has(done) }
      }

      invariant every added, found in complete { is_due(settings, added, found) }

      if settings.get(parent) is not none | some(:section) { panic("a setting is inside a value") }
      complete[parent] = :section
    }

    complete[path] = value
  }

  complete
}

spec fn is_due(settings: Settings, path: SettingPath, value: Value) -> Bool {
  settings.get(path) == value
    or (value is :section and not settings.has(path) and has_members(settings, path))
}
