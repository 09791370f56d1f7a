// Puts what an offer holds into the file, or refuses to if it no longer fits there.
part proofs/taking

import ./entries { times, without }
import ./keyed { Spot }
import ./merge { Settings }
import ./offers { Offer, has_same_entries, is_reordered }
import ./setting_paths { SettingPath }
import ./syntax { Node }
import ./treatments { Group, Rules, is_in }
import ./versions { Version, settings_after, stands }

pub table Refusal | message: Str {
  splits_group    | "it would change only part of a group"
  section_is_gone | "the section that it belongs in has become a value"
  list_is_gone    | "the list that it belongs in has become something else"
  entry_is_gone   | "the file no longer has its entry"
  is_ambiguous    | "the file has that identity twice"
  makes_a_repeat  | "it would give the list one identity twice"
}

pub Refusal is Shown {
  fn text(self) -> Text { "that can't be taken, since {@message}" }
}

// Returns the file with the offer taken, or none if that changes nothing.
pub fn apply(offer: Offer, file: Version, rules: Rules) -> Version? {
  proved require rules.has_classified(file.settings)

  // Every other setting is left alone.
  claim if succeeds {
    every path: SettingPath {
      is_in(path, offer.subject) or stands(settings_after(file, result), path, file.at(path))
    }
  }

  // She gets all of the value that the list of clashes shows.
  claim if succeeds and offer.part is :value {
    every path: SettingPath {
      if is_in(path, offer.subject) {
        stands(settings_after(file, result), path, offer.proposed(file, rules).get(path))
      }
    }
  }

  // Taking an order changes nothing but the order of a list, so no entry leaves or comes back.
  claim if succeeds and offer.part is :order {
    every path: SettingPath {
      after = settings_after(file, result)
      stands(after, path, file.at(path)) or has_same_entries(file.at(path), after.get(path))
    }
  }

  // Each group in the rules stays as it is, or comes whole from the offer.
  claim if succeeds {
    every group in rules.groups, a: SettingPath, b: SettingPath {
      after = settings_after(file, result)
      if is_in(a, group) and is_in(b, group) {
        stands(after, a, file.at(a)) or stands(after, b, offer.wanted(rules).get(b))
      }
    }
  }

  target = match offer.part {
    :value => with_values(file.settings, offer.subject, offer.wanted(rules))
    :order => offers.with_order(
      file.settings,
      offer.subject.roots,
      offer.wanted(rules),
      offer.keying(rules),
    )
    :entry(spot) => with_spot(file, offer.subject.roots[0], spot, offer.entry(), rules)
  }

  proof if offer.part is :order { lists_stay_lists(rules, file.settings, target) }
  replaced = if offer.part is :value { offer.subject } else { none }
  check_groups(rules.groups, replaced, merge.changed_keys(file.settings, target))
  file.rewrite(target, offer.written(), rules, offer.keying_for_edit(rules))
}

fn with_values(take settings: Settings, subject: Group, wanted: Settings) -> Settings {
  proved require every path, _ in wanted { is_in(path, subject) }
  claim if succeeds {
    every path: SettingPath {
      result.get(path)
        == if is_in(path, subject) { wanted.get(path) } else { (old settings).get(path) }
    }
  }

  settings.retain((path, _) => not subject.covers(path))
  for path, value in wanted {
    check_sections(settings, path)
    settings[path] = value
  }

  settings
}

fn check_sections(settings: Settings, path: SettingPath) {
  if setting_paths.parents(path).any(parent => settings.get(parent) is not none | some(:section)) {
    fail Refusal.section_is_gone
  }
}

fn with_spot(
  file: Version,
  path: SettingPath,
  spot: Spot,
  wanted: Node?,
  rules: Rules,
) -> Settings {
  var settings = copy file.settings
  (had, list) = (file.document.entries_at(path), with_taken(file, path, spot, wanted))
  if list != had {
    check_sections(settings, path)
    if rules.keying.get(path) is some(key_member) {
      check_repeats(keyed.identities_of(had, key_member), keyed.identities_of(list, key_member))
    }

    settings[path] = :list(list)
  }

  settings
}

// The file's list, once the spot is as it is in `wanted`, the window's entry.
fn with_taken(file: Version, path: SettingPath, spot: Spot, wanted: Node?) -> List<Text> {
  if file.document.node_at(path) is some(:scalar(_) | :object(_)) { fail Refusal.list_is_gone }
  var list = file.document.entries_at(path)
  match (file.positions(path, spot), wanted) {
    ([], _) if spot.member is not none => fail Refusal.entry_is_gone
    ([], none) => {}
    ([], some(entry)) => list.push(entry.normal())
    ([at], none) => _ = list.remove(at)
    ([at], some(entry)) => list[at] = spot.put_into(list[at], entry)
    else => fail Refusal.is_ambiguous
  }

  list
}

// Under a key that's newer than the clash, another entry may have the identity that a take gives.
fn check_repeats(before: [Text], after: [Text]) {
  claim succeeds
    == every identity: Text { times(after, identity) <= max(times(before, identity), 1) }

  for identity in without(after, before) {
    if after.count(other => other == identity) > 1 { fail Refusal.makes_a_repeat }
  }
}

// A change may only touch the groups that it replaces whole. An order replaces none, since it would
// mix the file's entries with the window's arrangement of them.
fn check_groups(groups: [Group], replaced: Group?, changed: [SettingPath]) {
  claim if succeeds {
    every group in groups, path in changed, other: SettingPath {
      if is_in(path, group) and is_in(other, group) {
        replaced is some(subject) and is_in(other, subject)
      }
    }
  }

  for group in groups {
    is_whole = replaced is some(subject) and group.roots.all(root => subject.covers(root))
    if not is_whole and changed.any(path => group.covers(path)) { fail Refusal.splits_group }
  }
}
