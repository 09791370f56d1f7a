// Carries a merge of settings back into the text of the shared file.
import ./document { Document }
import ./keys { Key }
import ./merge { Held, Settings }
import ./syntax { Block }
import ./treatments { Groups, Rules }

// One version of the settings file, both as it's written and as what it means.
pub data Version { document: Document, settings: Settings }

pub fn parse(bytes: [u8], rules: Rules) -> Version {
  written = document.parse(bytes)
  Version { settings: rules.classify(written.settings()), document: written }
}

pub data Combined {
  rewritten: Version?,  // none if the file is to be left as it is
  held: Map<Key, Held>,
  groups: Groups,
}

pub fn combine(base: Version, mine: Version, file: Version, rules: Rules) -> Combined {
  claim if mine.settings == base.settings { result.rewritten is none }

  groups = rules.groups_for(base.settings, mine.settings, file.settings)
  merged = merge.merge(base.settings, mine.settings, file.settings, groups.grouping)
  Combined {
    rewritten: file.rewrite(merged.settings, mine.document, rules),
    held: merged.held,
    groups,
  }
}

// Edits the text until it has the target's settings, with new values spelled as `donor` spells
// them. Returns none if it has them already.
pub fn Version.rewrite(self, target: Settings, donor: Document, rules: Rules) -> Version? {
  claim if target == @settings { result is none }

  if target == @settings { return none }
  complete = with_sections(target)
  changed = merge.changed_keys(@settings, complete)
  if changed.is_empty() { return none }

  // A section comes before its members, so removals go backward and additions forward.
  var edited = copy @document
  for key in reverse changed {
    if not complete.has(key) { edited.remove(key) }
  }

  for key in changed {
    match complete.get(key) else continue {
      :section => edited.put(key, :object(Block {}))
      :single(_) => edited.put_whole(key, donor)
      :list(entries) => edited.put_entries(key, entries, donor)
      :set(members) => {
        wanted = Set.of(members)
        in_written_order = Set.of(edited.entries_at(key) + donor.entries_at(key)).keys()
        edited.put_entries(key, in_written_order.filter(entry => wanted.has(entry)), donor)
      }
    }
  }

  // Editing text isn't proved, so what's about to be saved is read back first.
  reread = parse(edited.text(), rules) catch e { panic("the merged text is broken: {e.reason}") }
  if reread.settings != rules.classify(complete) { panic("the merged text has other settings") }
  if not reread.document.has_comments_of(@document) { panic("the merged text has other comments") }
  reread
}

// A section that one window removed has to stay if another window has put something in it.
fn with_sections(settings: Settings) -> Settings {
  var complete: Settings = Map()
  for key, value in settings {
    for parent in keys.parents(key) {
      if settings.get(parent) is not none | some(:section) { panic("a setting is inside a value") }
      complete[parent] = :section
    }

    complete[key] = value
  }

  complete
}
