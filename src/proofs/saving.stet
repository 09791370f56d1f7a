// `plain` is the merge before anything is won, and `merged` is the same afterward.
part of saving

// For `keeps_groups_whole`.
proof fn wins_keep_groups_whole(save: Save, plain: Merged, merged: Merged, won: Won) {
  require save.may_win(won.values, plain.held), save.changes_only_wins(plain, merged, won)
  require every path in won.orders { not save.groups.grouping.has(path) }
  require every path, part in plain.held { part is :value or not save.groups.grouping.has(path) }
  require has_whole_groups(plain.settings, save)
  claim has_whole_groups(merged.settings, save)

  prove every path, _ in save.groups.grouping {
    won.values.has(path) or merged.settings.get(path) == plain.settings.get(path)
  }
}

spec fn has_whole_groups(settings: Settings, save: Save) -> Bool {
  every a, number in save.groups.grouping, b: SettingPath {
    if save.groups.grouping.get(b) == number {
      settings.get(a) == save.file.at(a) or settings.get(b) == save.mine.at(b)
    }
  }
}

// For `undoes_no_repeats`.
proof fn wins_undo_no_repeats(save: Save, plain: Merged, merged: Merged, won: Won) {
  require save.changes_only_wins(plain, merged, won)
  require every path: SettingPath {
    if save.undoes_repeats(path) and not save.groups.grouping.has(path) {
      not won.has(path)
        and plain.settings.get(path) == save.file.at(path)
        and plain.held.get(path) is not some(:keyed(_))
    }
  }

  claim every path: SettingPath {
    if save.undoes_repeats(path) and not save.groups.grouping.has(path) {
      merged.settings.get(path) == save.file.at(path)
    }
  }
}

// For `makes_or_holds_each_change`.
proof fn wins_leave_other_changes(save: Save, plain: Merged, merged: Merged, won: Won) {
  require save.changes_only_wins(plain, merged, won)
  claim every path: SettingPath {
    won.has(path)
      or (save.rules.keying.has(path) and is_covered(path, save.rules))
      or (merged.settings.get(path) == plain.settings.get(path)
        and merged.held.get(path) == plain.held.get(path))
  }
}

// For `only_gains_additions` and `only_loses_removals`. `written` is what the new text reads as.
proof fn wins_keep_gains_and_losses(
  save: Save,
  plain: Merged,
  merged: Merged,
  won: Won,
  written: Settings,
) {
  require save.rules.has_classified(save.mine.settings),
    save.rules.has_classified(save.file.settings)
  require save.changes_only_wins(plain, merged, won)
  require every path: SettingPath {
    is_written(written, path, merged.settings.get(path), save.rules)
  }

  require every path: SettingPath {
    if plain.settings.get(path) is some(:list(_)) {
      save.mine.at(path) is some(:list(_)) or save.file.at(path) is some(:list(_))
    }
  }

  claim every path: SettingPath {
    if not won.values.has(path) and not save.rules.keying.has(path) {
      has_entries_of(plain.settings.get(path), written.get(path))
    }
  }
}
