// The list of changes that couldn't be merged, and wait for the user to take or drop them.
import ./document
import ./entries
import ./keys { Key }
import ./merge { Settings, Value }
import ./treatments { Group, Rules }
import ./versions { Combined, Version }

// What a window wanted for one setting or one group.
pub data Offer {
  subject: Group,
  part: merge.Held,
  excerpt: Text,  // a settings file with just the subject's values
}

// A number is never reused, so one that she has read can't come to mean another value.
pub data Clash { number: Int, windows: List<Int>, offer: Offer }

pub data Clashes { list: List<Clash> = [], last_number: Int = 0 }

pub table Refusal | message: Str {
  splits_group    | "it would change only part of a group"
  section_is_gone | "the section that it belongs in has become a value"
}

pub Refusal is Shown {
  fn text(self) -> Text { "that can't be taken, since {@message}" }
}

// Adds what a window's save left held. The window's earlier offers move on to its latest values,
// and windows that want the same thing share one entry.
pub fn Clashes.record(
  edit self,
  window: Int,
  combined: Combined,
  mine: Version,
  file: Version,
  rules: Rules,
) {
  var subjects = Set<(Group, merge.Held)>(), by_meaning = Map<Meaning, Size>()
  for at, edit clash in @list {
    by_meaning[clash.offer.meaning(rules)] = at
    if clash.windows.has(window) { subjects.add((clash.offer.subject, clash.offer.part)) }
    clash.windows.retain(other => other != window)
  }

  for key, part in combined.held {
    subject = combined.groups.grouping.get(key).map(number => combined.groups.by_number[number])
    subjects.add((subject else Group { name: key, roots: [key] }, part))
  }

  for (subject, part) in subjects {
    offer = Offer { subject, part, excerpt: excerpt(mine, subject.roots) }
    meaning = offer.meaning(rules)
    if by_meaning.get(meaning) is some(at) {
      @list[at].windows.push_unique(window)
    } else if not offer.is_met(file, rules) {
      @last_number += 1
      by_meaning[meaning] = @list.size
      @list.push(Clash { number: @last_number, windows: [window], offer })
    }
  }

  @list.retain(clash => not clash.windows.is_empty())
  @forget_met(file, rules)
}

// A clash is over once the file has what it offers.
pub fn Clashes.forget_met(edit self, file: Version, rules: Rules) {
  @list.retain(clash => not clash.offer.is_met(file, rules))
}

fn excerpt(version: Version, roots: [Key]) -> Text {
  var part = document.empty()
  for root in roots {
    if version.document.node_at(root) is some(node) { part.put(root, node) }
  }

  part.text()
}

// Whether an offer that was read from the ledger can be used. The other methods rely on it.
pub fn Offer.is_intact(self) -> Bool {
  _ = document.parse(@excerpt) catch _ { return false }
  @subject.roots.all(root => root.starts_with("/"))
}

fn Offer.version(self, rules: Rules) -> Version {
  versions.parse(@excerpt, rules) catch e { panic("a clash's excerpt is broken: {e.reason}") }
}

// An offer without its spelling or its subject's name, which can differ from one merge to the next.
data Meaning { roots: List<Key>, part: merge.Held, values: List<(Key, Value)> }

fn Offer.meaning(self, rules: Rules) -> Meaning {
  settings = @version(rules).settings
  values = settings.keys().sorted().map(key => (key, settings[key]))
  Meaning { roots: @subject.roots.sorted(), part: @part, values }
}

// What the file has for the subject.
pub fn Offer.current(self, file: Version, rules: Rules) -> Settings {
  rules.classify(file.document.settings_within(@subject.roots))
}

// The subject's settings as the window had them.
fn Offer.wanted(self, rules: Rules) -> Settings { @current(@version(rules), rules) }

// What the file would have for the subject if the offer were taken.
pub fn Offer.proposed(self, file: Version, rules: Rules) -> Settings {
  match @part {
    :value => @wanted(rules)
    :order => with_order(@current(file, rules), @subject.roots, @wanted(rules))
  }
}

// Only the lists that clashed are reordered, and not those in a section that has replaced one.
fn with_order(take settings: Settings, lists: [Key], wanted: Settings) -> Settings {
  for key in lists {
    if settings.get(key) is some(:list(found)) and wanted.get(key) is some(:list(preferred)) {
      settings[key] = :list(entries.reorder(preferred, found))
    }
  }

  settings
}

fn with_values(take settings: Settings, subject: Group, wanted: Settings) -> Settings {
  settings.retain((key, _) => not subject.covers(key))
  for key, value in wanted {
    if keys.parents(key).any(parent => settings.get(parent) is not none | some(:section)) {
      fail Refusal.section_is_gone
    }

    settings[key] = value
  }

  settings
}

fn Offer.is_met(self, file: Version, rules: Rules) -> Bool {
  @proposed(file, rules) == @current(file, rules)
}

// Returns the file with the offer taken, or none if that changes nothing.
pub fn Offer.apply(self, file: Version, rules: Rules) -> Version? {
  proved require rules.has_classified(file.settings)

  target = match @part {
    :value => with_values(file.settings, @subject, @wanted(rules))
    :order => with_order(file.settings, @subject.roots, @wanted(rules))
  }

  changed = merge.changed_keys(file.settings, target)
  for group in rules.groups {
    // An order alone would mix the file's entries with the window's arrangement of them.
    is_whole = @part is :value and group.roots.all(root => @subject.covers(root))
    if not is_whole and changed.any(key => group.covers(key)) { fail Refusal.splits_group }
  }

  file.rewrite(target, @version(rules).document, rules)
}
