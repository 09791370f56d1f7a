// The rules file, which says how settings are treated where their JSON doesn't show it.
import graph
import json { Json }
import ./document { Malformed }
import ./keys { Key }
import ./merge { Grouping, Settings }

type Pointer = Text where it.starts_with("/"), "has to start with a slash, as in /window/width"

data RulesFile is Json {
  singles: List<Pointer> = [],
  sets: List<Pointer> = [],
  lists: List<Pointer> = [],
  groups: Map<Text, List<Pointer>> = Map(),
}

type Treatment = single | set | list

// The settings at and below `roots`, which change together.
pub data Group { name: Text, roots: List<Key> }

pub type Rules { arrays: Map<Key, Treatment>, pub readonly groups: List<Group> }

pub fn defaults() -> Rules { Rules { arrays: Map(), groups: [] } }

pub fn parse(bytes: [u8]) -> Rules {
  written = json.decode_strict<RulesFile>(json.make_strict(bytes, :null)) catch e {
    fail Malformed { reason: "{e}" }
  }

  var rules = defaults()
  rules.declare(written.singles, :single)
  rules.declare(written.sets, :set)
  rules.declare(written.lists, :list)
  for name, pointers in written.groups {
    rules.groups.push(Group { name, roots: pointers.map(pointer => key_for(pointer)) })
  }

  rules
}

fn Rules.declare(edit self, pointers: [Pointer], treatment: Treatment) {
  for pointer in pointers {
    key = key_for(pointer)
    if @arrays.get_or_insert(key, treatment) != treatment {
      fail Malformed { reason: "{key} is given two treatments" }
    }
  }
}

// A key spells its names as JSON does, so a backslash or a quote in one is escaped.
fn key_for(pointer: Str) -> Key {
  quoted = json.normalize(json.quote(pointer)) catch _ { panic("a quoted string is JSON") }
  quoted[1..quoted.size - 1]
}

// Turns the lists that are really sets or single values into those.
pub fn Rules.classify(self, take settings: Settings) -> Settings {
  for key, edit value in settings {
    :list(entries) = value else continue
    match @arrays.get(key) else usual_treatment(entries) {
      :single => value = :single("[{entries.join(",")}]")
      :set => value = :set(Set.of(entries).keys().sorted())
      :list => {}
    }
  }

  settings
}

// An array of numbers is usually a position or a color, which merging by entry would ruin.
fn usual_treatment(entries: [Text]) -> Treatment {
  is_numbers = not entries.is_empty() and entries.all(entry => entry[0] is '0'..='9' | '-')
  if is_numbers { :single } else { :list }
}

pub data Groups { grouping: Grouping, by_number: Map<Int, Group> }

// The groups for one merge. Beside the declared ones, a setting that's a section in one version and
// a value in another is a group with all that's in it. Groups that overlap become one.
pub fn Rules.groups_for(self, base: Settings, mine: Settings, file: Settings) -> Groups {
  all_keys = Set.of(base.keys() + mine.keys() + file.keys())
  var parts = copy @groups
  for key in all_keys {
    values = [base.get(key), mine.get(key), file.get(key)]
    if values.any(value => value is some(:section))
        and values.any(value => value is some(:single(_) | :set(_) | :list(_))) {
      parts.push(Group { name: key, roots: [key] })
    }
  }

  var owners = Map<Key, Size>(), joined = graph.UnionFind.new()
  for number, part in parts {
    for root in part.roots { owners[root] = number }
  }

  for number, part in parts {
    for root in part.roots {
      _ = joined.union(number, outermost_owner(owners, root) else panic("each root has an owner"))
    }
  }

  var groups = Groups { grouping: Map(), by_number: Map() }
  for number, part in parts {
    edit group = groups.by_number.get_or_insert(joined.find(number), Group { name: "", roots: [] })
    group.name.add(if group.name.is_empty() { part.name } else { " + {part.name}" })
    for root in part.roots {
      if not keys.parents(root).any(parent => owners.has(parent)) { group.roots.push_unique(root) }
    }
  }

  for key in all_keys {
    if outermost_owner(owners, key) is some(number) { groups.grouping[key] = joined.find(number) }
  }

  groups
}

fn outermost_owner(owners: Map<Key, Size>, key: Key) -> Size? {
  for parent in keys.parents(key) {
    if owners.get(parent) is some(number) { return number }
  }

  owners.get(key)
}
