// One window's save: its changes are merged, it wins what "latest" covers, and the file's text is
// edited to match. What a save promises is spelled out below `combine`.
part proofs/saving

import ./clashes { Clashes }
import ./entries { merged_times }
import ./latest { Save, Won, has_repeats_at_stake, is_changed, is_remembered }
import ./merge { Held, Merged, Settings, Value, is_keyed_merge, is_whole, times_in }
import ./repeats { has_recounted, keeps_repeats }
import ./setting_paths { SettingPath, is_at_or_below }
import ./treatments { Groups, Rules, is_covered, is_in, is_number, is_reshaped }
import ./versions { Version, is_written, settings_after, stands }

pub data Combined {
  rewritten: Version?,  // none if the file is to be left as it is
  held: Map<SettingPath, Held>,
  won: Won,
  groups: Groups,
}

pub fn combine(
  base: Version,
  mine: Version,
  file: Version,
  rules: Rules,
  window: Int,
  earlier_clashes: Clashes,
) -> Combined {
  proved require rules.has_classified(mine.settings), rules.has_classified(file.settings)
  claim if mine.settings == base.settings { result.rewritten is none and result.held.is_empty() }

  // What the save leaves alone.
  claim result.undoes_nothing(base, mine, file)
  claim result.overwrites_no_single_value(base, file)
  claim result.keeps_groups_whole(mine, file, rules)
  claim result.only_gains_additions(base, mine, file, rules)
  claim result.only_loses_removals(base, mine, file, rules)
  claim result.undoes_no_repeats(base, mine, file, rules)

  // What becomes of the window's changes.
  claim result.makes_or_holds_each_change(base, mine, file, rules)
  claim result.only_holds_clashes(base, file)
  claim result.only_groups_for_a_reason(base, mine, file, rules)

  // What it wins by "latest".
  claim result.only_wins_covered_changes(base, mine, rules)
  claim result.writes_what_it_wins(mine, file)
  claim result.wins_nothing_remembered(base, mine, file, rules, window, earlier_clashes)
  claim result.wins_covered_single_values(base, mine, file, rules, window, earlier_clashes)

  groups = rules.groups_for(base.settings, mine.settings, file.settings)
  save = Save { window, base, mine, file, rules, groups, earlier_clashes }
  var merged =
    merge.merge(base.settings, mine.settings, file.settings, groups.grouping, rules.keying)
  spec plain = merged
  won = save.win(edit merged)
  rewritten = file.rewrite(merged.settings, mine.document, rules, rules.keying)

  // These carry the plain merge's claims past what was won. Each says which claim it serves.
  proof {
    wins_keep_groups_whole(save, plain, merged, won)
    wins_undo_no_repeats(save, plain, merged, won)
    wins_leave_other_changes(save, plain, merged, won)
    wins_keep_gains_and_losses(save, plain, merged, won, settings_after(file, rewritten))
  }

  Combined { rewritten, held: merged.held, won, groups }
}

// A window never undoes a setting that it didn't change or win, or makes a clash of it.
spec fn Combined.undoes_nothing(self, base: Version, mine: Version, file: Version) -> Bool {
  every path: SettingPath {
    if mine.at(path) == base.at(path) and not @won.values.has(path) {
      stands(settings_after(file, @rewritten), path, file.at(path)) and not @held.has(path)
    }
  }
}

// A single value that someone else has set, changed or removed is only overwritten by a win.
spec fn Combined.overwrites_no_single_value(self, base: Version, file: Version) -> Bool {
  every path: SettingPath {
    is_single = base.at(path) is some(:single(_)) or file.at(path) is some(:single(_))
    if is_single and file.at(path) != base.at(path) and not @won.has(path) {
      stands(settings_after(file, @rewritten), path, file.at(path))
    }
  }
}

// Each group in the rules comes whole from the window or whole from the file.
spec fn Combined.keeps_groups_whole(self, mine: Version, file: Version, rules: Rules) -> Bool {
  every group in rules.groups, a: SettingPath, b: SettingPath {
    after = settings_after(file, @rewritten)
    if is_in(a, group) and is_in(b, group) {
      stands(after, a, file.at(a)) or stands(after, b, mine.at(b))
    }
  }
}

// A list or a set that isn't won whole only gains an entry that this save added. keyed.stet says
// so of keyed lists.
spec fn Combined.only_gains_additions(
  self,
  base: Version,
  mine: Version,
  file: Version,
  rules: Rules,
) -> Bool {
  every path: SettingPath, entry: Text {
    now = settings_after(file, @rewritten).get(path)
    if not rules.keying.has(path)
        and not @won.values.has(path)
        and times_in(mine.at(path), entry) <= times_in(base.at(path), entry) {
      times_in(now, entry) <= times_in(file.at(path), entry)
    }
  }
}

// Such a list or set only loses an entry that this window removed.
spec fn Combined.only_loses_removals(
  self,
  base: Version,
  mine: Version,
  file: Version,
  rules: Rules,
) -> Bool {
  every path: SettingPath, entry: Text {
    now = settings_after(file, @rewritten).get(path)
    if not rules.keying.has(path)
        and not @won.values.has(path)
        and times_in(mine.at(path), entry) >= times_in(base.at(path), entry) {
      times_in(now, entry) >= times_in(file.at(path), entry) or is_uncounted(now, entry)
    }
  }
}

// Outside a group, no save undoes the adding or removing of a repeated entry, even by a win.
spec fn Combined.undoes_no_repeats(
  self,
  base: Version,
  mine: Version,
  file: Version,
  rules: Rules,
) -> Bool {
  every path: SettingPath {
    if has_recounted(base.at(path), file.at(path), mine.at(path), rules.keying.get(path))
        and not @groups.grouping.has(path) {
      stands(settings_after(file, @rewritten), path, file.at(path))
    }
  }
}

// Each change is made or held. keyed.stet says what a win then does to a keyed list.
spec fn Combined.makes_or_holds_each_change(
  self,
  base: Version,
  mine: Version,
  file: Version,
  rules: Rules,
) -> Bool {
  every path: SettingPath {
    after = settings_after(file, @rewritten)
    mine.at(path) == base.at(path)
      or is_whole(@held.get(path))
      or stands(after, path, mine.at(path))
      or has_entry_changes(base.at(path), mine.at(path), file.at(path), after.get(path))
      or (@won.orders.has(path) and has_entries_of(mine.at(path), after.get(path)))
      or (rules.keying.has(path) and is_covered(path, rules))
      or any merged: Value? {
        is_keyed_merge(
          base.at(path),
          mine.at(path),
          file.at(path),
          rules.keying.get(path),
          merged,
          @held.get(path),
        ) and is_written(after, path, merged, rules)
      }
  }
}

// A change is only held if someone else changed that setting, or it's in a group that they
// changed.
spec fn Combined.only_holds_clashes(self, base: Version, file: Version) -> Bool {
  every path, _ in @held {
    grouping = @groups.grouping
    file.at(path) != base.at(path) or any other, number in grouping {
      grouping.get(path) == number and file.at(other) != base.at(other)
    }
  }
}

// A setting is only in a group if the rules say so, or if it's at or below one that's an object in
// one version and a value in another.
spec fn Combined.only_groups_for_a_reason(
  self,
  base: Version,
  mine: Version,
  file: Version,
  rules: Rules,
) -> Bool {
  every path, _ in @groups.grouping {
    any group in rules.groups { is_in(path, group) } or any root: SettingPath {
      is_at_or_below(path, root) and is_reshaped(root, base.settings, mine.settings, file.settings)
    }
  }
}

// A window only wins a setting that's covered, and only if it changed that or its group.
spec fn Combined.only_wins_covered_changes(
  self,
  base: Version,
  mine: Version,
  rules: Rules,
) -> Bool {
  every path: SettingPath {
    if @won.has(path) {
      is_covered(path, rules) and is_changed(path, base, mine, @groups.grouping)
    }
  }
}

// The file gets each value that the window wins, and none of it is held.
spec fn Combined.writes_what_it_wins(self, mine: Version, file: Version) -> Bool {
  every path in @won.values {
    stands(settings_after(file, @rewritten), path, mine.at(path)) and not @held.has(path)
  }
}

// A value that's won has no entry that the window only remembered.
spec fn Combined.wins_nothing_remembered(
  self,
  base: Version,
  mine: Version,
  file: Version,
  rules: Rules,
  window: Int,
  earlier_clashes: Clashes,
) -> Bool {
  every path in @won.values, entry: Text {
    rules.keying.has(path)
      or not is_remembered(entry, path, base, mine, file, window, earlier_clashes)
  }
}

// Outside a group, a covered single value that the window set reaches the file, unless it would
// replace a list's repeats.
spec fn Combined.wins_covered_single_values(
  self,
  base: Version,
  mine: Version,
  file: Version,
  rules: Rules,
  window: Int,
  earlier_clashes: Clashes,
) -> Bool {
  every path: SettingPath {
    is_set = mine.at(path) is some(:single(_)) and mine.at(path) != base.at(path)
    if is_set and is_covered(path, rules) and not @groups.grouping.has(path) {
      stands(settings_after(file, @rewritten), path, mine.at(path))
        or has_repeats_at_stake(path, base, mine, file, window, earlier_clashes)
    }
  }
}

// A list that's left with just numbers is read back as a single value, which has no entries.
spec fn is_uncounted(value: Value?, entry: Text) -> Bool {
  value is some(:single(_)) and is_number(entry)
}

// The window has a list or a set, and the file now has both sides' additions and removals.
spec fn has_entry_changes(base: Value?, mine: Value?, file: Value?, now: Value?) -> Bool {
  mine is none | some(:set(_) | :list(_)) and every entry: Text {
    is_uncounted(now, entry)
      or times_in(now, entry)
        == merged_times(times_in(base, entry), times_in(mine, entry), times_in(file, entry))
  }
}

spec fn has_entries_of(mine: Value?, now: Value?) -> Bool {
  every entry: Text {
    is_uncounted(now, entry) or times_in(now, entry) == times_in(mine, entry)
  }
}
