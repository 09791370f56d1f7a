// Carries a merge of settings back into the text of the shared file.
import ./clashes { Clashes }
import ./document { Document }
import ./entries { merged_times }
import ./keyed { Keying, Spot }
import ./keys { Key, is_at_or_below, is_below }
import ./latest { Save, Won, has_repeats_at_stake, is_changed, is_remembered }
import ./merge { Held, Settings, Value, is_keyed_merge, is_whole, times_in }
import ./offers
import ./repeats { has_recounted }
import ./syntax { Block, Node }
import ./treatments { Groups, Rules, is_covered, is_in, is_number, is_reshaped }

// One version of the settings file, both as it's written and as what it means.
pub data Version {
  document: Document,
  settings: Settings,
  indexes: Map<(Key, Text), Index> = Map(),  // for a list and its key, so as not to search it
}

// Where the entries with each identity are.
type Index = Map<Text, List<Size>>

fn index_of(written: Document, key: Key, by: Text) -> Index {
  var index: Index = Map()
  for at, item in written.items_at(key) {
    if keyed.identity_of(item.node, by) is some(identity) {
      index.get_or_insert(identity, []).push(at)
    }
  }

  index
}

// Where the list at `key` has the spot's identity.
pub fn Version.positions(self, key: Key, spot: Spot) -> List<Size> {
  if @indexes.get((key, spot.by)) is some(index) { return index.get(spot.identity) else [] }
  index_of(@document, key, spot.by).get(spot.identity) else []
}

// Those entries, without the members that the spot isn't about.
pub fn Version.entries_for(self, key: Key, spot: Spot) -> List<Node> {
  @positions(key, spot).map(at => spot.cut_from(@document.items_at(key)[at].node))
}

pub fn parse(bytes: [u8], rules: Rules) -> Version {
  claim if succeeds { rules.has_classified(result.settings) }

  written = document.parse(bytes)
  indexes = Map.of(rules.looked_up.keys(), ((key, by)) => ((key, by), index_of(written, key, by)))
  Version { settings: rules.classify(written.settings()), document: written, indexes }
}

pub data Combined {
  rewritten: Version?,  // none if the file is to be left as it is
  held: Map<Key, Held>,
  won: Won,
  groups: Groups,
}

pub fn combine(
  base: Version,
  mine: Version,
  file: Version,
  rules: Rules,
  window: Int,
  waiting: Clashes,
) -> Combined {
  proved require rules.has_classified(mine.settings), rules.has_classified(file.settings)
  claim if mine.settings == base.settings { result.rewritten is none and result.held.is_empty() }

  // A window only wins a setting that's covered, and only if it changed that or its group.
  claim every key: Key {
    if result.won.has(key) {
      is_covered(key, rules) and is_changed(key, base, mine, result.groups.grouping)
    }
  }

  // It then has its value in the file, and nothing held.
  claim every key in result.won.values {
    stands(settings_after(file, result.rewritten), key, mine.at(key)) and not result.held.has(key)
  }

  // That value has no entry that the window only remembered.
  claim every key in result.won.values, entry: Text {
    rules.keying.has(key) or not is_remembered(entry, key, base, mine, file, window, waiting)
  }

  // Outside a group, a covered single value that the window set reaches the file, unless it would
  // replace a list's repeats.
  claim every key: Key {
    is_set = mine.at(key) is some(:single(_)) and mine.at(key) != base.at(key)
    if is_set and is_covered(key, rules) and not result.groups.grouping.has(key) {
      stands(settings_after(file, result.rewritten), key, mine.at(key))
        or has_repeats_at_stake(key, base, mine, file, window, waiting)
    }
  }

  // A window never undoes a setting that it didn't change or win, or makes a clash of it.
  claim every key: Key {
    if mine.at(key) == base.at(key) and not result.won.values.has(key) {
      stands(settings_after(file, result.rewritten), key, file.at(key)) and not result.held.has(key)
    }
  }

  // A single value that someone else has set, changed or removed is only overwritten by a win.
  claim every key: Key {
    is_single = base.at(key) is some(:single(_)) or file.at(key) is some(:single(_))
    if is_single and file.at(key) != base.at(key) and not result.won.has(key) {
      stands(settings_after(file, result.rewritten), key, file.at(key))
    }
  }

  // Each group in the rules comes whole from the window or whole from the file.
  claim every group in rules.groups, a: Key, b: Key {
    after = settings_after(file, result.rewritten)
    if is_in(a, group) and is_in(b, group) {
      stands(after, a, file.at(a)) or stands(after, b, mine.at(b))
    }
  }

  // A list or a set that isn't won whole only gains an entry that this save added. keyed.stet says
  // so of keyed lists.
  claim every key: Key, entry: Text {
    now = settings_after(file, result.rewritten).get(key)
    if not rules.keying.has(key)
        and not result.won.values.has(key)
        and times_in(mine.at(key), entry) <= times_in(base.at(key), entry) {
      times_in(now, entry) <= times_in(file.at(key), entry)
    }
  }

  // It only loses an entry that this window removed.
  claim every key: Key, entry: Text {
    now = settings_after(file, result.rewritten).get(key)
    if not rules.keying.has(key)
        and not result.won.values.has(key)
        and times_in(mine.at(key), entry) >= times_in(base.at(key), entry) {
      times_in(now, entry) >= times_in(file.at(key), entry) or is_uncounted(now, entry)
    }
  }

  // Outside a group, no save undoes the adding or removing of a repeated entry, even by a win.
  claim every key: Key {
    if has_recounted(base.at(key), file.at(key), mine.at(key), rules.keying.get(key))
        and not result.groups.grouping.has(key) {
      stands(settings_after(file, result.rewritten), key, file.at(key))
    }
  }

  // Each change is made or held. keyed.stet says what a win then does to a keyed list.
  claim every key: Key {
    after = settings_after(file, result.rewritten)
    mine.at(key) == base.at(key)
      or is_whole(result.held.get(key))
      or stands(after, key, mine.at(key))
      or has_entry_changes(base.at(key), mine.at(key), file.at(key), after.get(key))
      or (result.won.orders.has(key) and has_entries_of(mine.at(key), after.get(key)))
      or (rules.keying.has(key) and is_covered(key, rules))
      or any merged: Value? {
        is_keyed_merge(
          base.at(key),
          mine.at(key),
          file.at(key),
          rules.keying.get(key),
          merged,
          result.held.get(key),
        ) and is_written(after, key, merged, rules)
      }
  }

  // A change is only held if someone else changed that setting, or it's in a group that they
  // changed.
  claim every key, _ in result.held {
    grouping = result.groups.grouping
    file.at(key) != base.at(key) or any other, number in grouping {
      grouping.get(key) == number and file.at(other) != base.at(other)
    }
  }

  claim every key, _ in result.groups.grouping {
    any group in rules.groups { is_in(key, group) } or any root: Key {
      is_at_or_below(key, root) and is_reshaped(root, base.settings, mine.settings, file.settings)
    }
  }

  groups = rules.groups_for(base.settings, mine.settings, file.settings)
  var merged =
    merge.merge(base.settings, mine.settings, file.settings, groups.grouping, rules.keying)
  spec plain = merged
  won = Save { window, base, mine, file, rules, groups, waiting }.win(edit merged)
  prove every key, _ in groups.grouping {
    won.values.has(key) or merged.settings.get(key) == plain.settings.get(key)
  }

  prove every a, number in groups.grouping, b: Key {
    if groups.grouping.get(b) == number {
      merged.settings.get(a) == file.at(a) or merged.settings.get(b) == mine.at(b)
    }
  }

  prove every key: Key {
    won.values.has(key)
      or rules.keying.has(key)
      or offers.is_reordered(plain.settings.get(key), merged.settings.get(key), true)
  }

  prove every key: Key, entry: Text {
    won.values.has(key)
      or rules.keying.has(key)
      or times_in(merged.settings.get(key), entry) == times_in(plain.settings.get(key), entry)
  }

  prove every key: Key {
    if has_recounted(base.at(key), file.at(key), mine.at(key), rules.keying.get(key))
        and not groups.grouping.has(key) {
      merged.settings.get(key) == file.at(key)
    }
  }

  rewritten = file.rewrite(merged.settings, mine.document, rules, rules.keying)
  spec written = settings_after(file, rewritten)
  prove every key: Key {
    if not won.values.has(key) and not rules.keying.has(key) {
      has_entries_of(plain.settings.get(key), written.get(key))
    }
  } by {
    keeps_entries(key, merged.settings.get(key), written, mine, file, rules)
  }

  prove every key: Key {
    won.has(key)
      or (rules.keying.has(key) and is_covered(key, rules))
      or (merged.settings.get(key) == plain.settings.get(key)
        and merged.held.get(key) == plain.held.get(key))
  }

  Combined { rewritten, held: merged.held, won, groups }
}

// A list is only read back as something else if it's left with just numbers.
proof fn keeps_entries(
  key: Key,
  value: Value?,
  written: Settings,
  mine: Version,
  file: Version,
  rules: Rules,
) {
  require rules.has_classified(mine.settings), rules.has_classified(file.settings)
  require is_written(written, key, value, rules)
  require if value is some(:list(_)) {
    mine.at(key) is some(:list(_)) or file.at(key) is some(:list(_))
  }

  claim has_entries_of(value, written.get(key))
}

pub spec fn Version.at(self, key: Key) -> Value? { @settings.get(key) }

// What the array there holds, even if it's a single value, as a list of just numbers is. A set has
// each member once.
pub fn Version.entries_at(self, key: Key) -> List<Text> {
  claim every entry: Text {
    @at(key) is some(:single(_)) or entries.times(result, entry) == times_in(@at(key), entry)
  }

  value = @settings.get(key) else return []
  match value {
    :list(found) | :set(found) => found
    :single(_) => @document.entries_at(key)
    :section => []
  }
}

// A list that's left with just numbers is read back as a single value, which has no entries.
spec fn is_uncounted(value: Value?, entry: Text) -> Bool {
  value is some(:single(_)) and is_number(entry)
}

// The window has a list or a set, and the file now has both sides' additions and removals.
spec fn has_entry_changes(base: Value?, mine: Value?, file: Value?, now: Value?) -> Bool {
  mine is none | some(:set(_) | :list(_)) and every entry: Text {
    is_uncounted(now, entry)
      or times_in(now, entry)
        == merged_times(times_in(base, entry), times_in(mine, entry), times_in(file, entry))
  }
}

spec fn has_entries_of(mine: Value?, now: Value?) -> Bool {
  every entry: Text {
    is_uncounted(now, entry) or times_in(now, entry) == times_in(mine, entry)
  }
}

// The file's settings once a rewrite is saved.
pub spec fn settings_after(file: Version, rewritten: Version?) -> Settings {
  if rewritten is some(version) { version.settings } else { file.settings }
}

// The setting has this value. In place of none, it may be a section that other settings are in.
pub spec fn stands(settings: Settings, key: Key, value: Value?) -> Bool {
  settings.get(key) == value
    or (value is none and settings.get(key) == :section and has_members(settings, key))
}

spec fn has_members(settings: Settings, section: Key) -> Bool {
  any key, _ in settings { is_below(key, section) }
}

// The same, except that a list may be read back as something else, as one of just numbers is.
pub spec fn is_written(settings: Settings, key: Key, value: Value?, rules: Rules) -> Bool {
  if value is some(:list(_)) {
    rules.reads_as(key, value, settings.get(key))
  } else {
    stands(settings, key, value)
  }
}

// Edits the text until it has the target's settings, with new values spelled as `donor` spells
// them. Returns none if it has them already.
pub fn Version.rewrite(
  self,
  target: Settings,
  donor: Document,
  rules: Rules,
  keying: Keying,
) -> Version? {
  proved require rules.has_classified(@settings)
  claim if target == @settings { result is none }
  claim every key: Key {
    is_written(settings_after(self, result), key, target.get(key), rules)
  }

  claim rules.has_classified(settings_after(self, result))

  if target == @settings { return none }
  complete = with_sections(target)
  changed = merge.changed_keys(@settings, complete)
  if changed.is_empty() { return none }

  // A section comes before its members, so removals go backward and additions forward.
  var edited = copy @document
  for key in reverse changed {
    if not complete.has(key) { edited.remove(key) }
  }

  for key in changed {
    match complete.get(key) else continue {
      :section => edited.put(key, :object(Block {}))
      :single(_) => edited.put_whole(key, donor)
      :list(entries) => match keying.get(key) {
        some(by) => edited.put_keyed(key, entries, by, donor)
        none => edited.put_entries(key, entries, donor)
      }
      :set(members) => {
        wanted = Set.of(members)
        in_written_order = Set.of(edited.entries_at(key) + donor.entries_at(key)).keys()
        edited.put_entries(key, in_written_order.filter(entry => wanted.has(entry)), donor)
      }
    }
  }

  // Editing text isn't proved, so what's about to be saved is read back first.
  text = edited.text()
  reread = parse(text, rules) catch e { panic("the merged text is broken: {e.reason}") }
  if reread.document.text() != text { panic("the merged text isn't written as it was read") }
  if reread.settings != rules.classify(complete) { panic("the merged text has other settings") }
  if not reread.document.has_comments_of(@document) { panic("the merged text has other comments") }
  reread
}

// A section that one window removed has to stay if another window has put something in it.
fn with_sections(settings: Settings) -> Settings {
  claim every key: Key { stands(result, key, settings.get(key)) }

  var complete: Settings = Map()
  for key, value in settings {
    invariant every done, wanted in settings { _rest.has(done) or complete.get(done) == wanted }
    invariant every added, found in complete { is_due(settings, added, found) }

    spec earlier = complete
    for parent in keys.parents(key) {
      invariant every done: Key {
        if earlier.has(done) { complete.has(done) }
      }

      invariant every added, found in complete { is_due(settings, added, found) }

      if settings.get(parent) is not none | some(:section) { panic("a setting is inside a value") }
      complete[parent] = :section
    }

    complete[key] = value
  }

  complete
}

spec fn is_due(settings: Settings, key: Key, value: Value) -> Bool {
  settings.get(key) == value
    or (value is :section and not settings.has(key) and has_members(settings, key))
}
