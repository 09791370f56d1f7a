// The rules file, which says how settings are treated where their JSON doesn't show it.
import graph
import json { Json }
import ./document { Document, Malformed }
import ./keyed { Keying }
import ./merge { Grouping, Settings, Value }
import ./setting_paths { SettingPath, is_at_or_below, is_below }

type Pointer = Text
  where it.starts_with("/"), "has to start with a slash, as in /window/width",
    it.count("~") == it.count("~0") + it.count("~1"), "has to spell a ~ in a name as ~0"

data RulesFile is Json {
  singles: List<Pointer> = [],
  sets: List<Pointer> = [],
  lists: List<Pointer> = [],
  keys: Map<Pointer, Text> = Map(),
  groups: Map<Text, List<Pointer>> = Map(),
  latest: List<Pointer> = [],
}

type Treatment = single | set | list

// The settings at and below `roots`, which change together.
pub data Group { name: Text, roots: List<SettingPath> }

pub spec fn is_in(path: SettingPath, group: Group) -> Bool {
  any root in group.roots { is_at_or_below(path, root) }
}

pub fn Group.covers(self, path: SettingPath) -> Bool {
  claim result == is_in(path, self)

  @roots.any(root => setting_paths.is_within(path, root))
}

pub type Rules {
  arrays: Map<SettingPath, Treatment>,
  pub readonly keying: Keying,
  pub readonly groups: List<Group>,
  pub readonly latest: Set<SettingPath> = Set(),  // The latest save wins at and below these.
}

pub fn defaults() -> Rules { Rules { arrays: Map(), keying: Map(), groups: [] } }

pub fn parse(bytes: [u8]) -> Rules {
  written = json.decode_strict<RulesFile>(json.make_strict(bytes, :null)) catch e {
    fail Malformed { reason: "{e}" }
  }

  var rules = defaults()
  rules.latest.extend(written.latest.map(pointer => path_for(pointer)))
  rules.declare(written.singles, :single)
  rules.declare(written.sets, :set)
  rules.declare(written.lists + written.keys.keys(), :list)
  for pointer, member in written.keys {
    rules.keying[path_for(pointer)] = path_for(member).replace("~", "~0").replace("/", "~1")
  }

  for name, pointers in written.groups {
    rules.groups.push(Group { name, roots: pointers.map(pointer => path_for(pointer)) })
  }

  // A single value may be an object, whose members then change together as a group's do.
  for path in written.singles.map(pointer => path_for(pointer)) {
    if not rules.groups.any(group => group.covers(path)) {
      rules.groups.push(Group { name: path, roots: [path] })
    }
  }

  rules
}

fn Rules.declare(edit self, pointers: [Pointer], treatment: Treatment) {
  for pointer in pointers {
    path = path_for(pointer)
    if @arrays.get_or_insert(path, treatment) != treatment {
      fail Malformed { reason: "{path} is given two treatments" }
    }
  }
}

// A path spells its names as JSON does, so a backslash or a quote in one is escaped.
fn path_for(pointer: Str) -> SettingPath {
  quoted = json.normalize(json.quote(pointer)) catch _ { panic("a quoted string is JSON") }
  quoted[1..quoted.size - 1]
}

// An array's entries aren't settings, so a rule about one would do nothing. Only a file can show
// whether the /a in /a/b is an array.
pub fn Rules.check_fit(self, written: Document) {
  for path in @arrays.keys() + @groups.flat_map(group => group.roots) + @latest.keys() {
    for parent in setting_paths.parents(path) {
      if not written.entries_at(parent).is_empty() {
        fail Malformed { reason: "{path} is inside an array, so name all of {parent}" }
      }
    }
  }
}

pub spec fn is_covered(path: SettingPath, rules: Rules) -> Bool {
  any name in rules.latest { is_at_or_below(path, name) }
}

pub fn Rules.is_latest(self, path: SettingPath) -> Bool {
  claim result == is_covered(path, self)

  @latest.has(path) or setting_paths.parents(path).any(parent => @latest.has(parent))
}

// Turns the lists that are really sets or single values into those.
pub fn Rules.classify(self, take settings: Settings) -> Settings {
  claim every path: SettingPath { @reads_as(path, (old settings).get(path), result.get(path)) }
  claim @has_classified(result)

  for path, edit value in settings {
    :list(entries) = value else continue
    match @treatment(path, entries) {
      :single => value = :single("[{entries.join(",")}]")
      :set => value = :set(Set.of(entries).keys().sorted())
      :list => {}
    }
  }

  settings
}

pub spec fn Rules.reads_as(self, path: SettingPath, written: Value?, read: Value?) -> Bool {
  some(:list(entries)) = written else return read == written
  match @treatment(path, entries) {
    :single => read is some(:single(_))
    :set => read is some(:set(_))
    :list => read == written
  }
}

// Each list that's left is really a list.
pub spec fn Rules.has_classified(self, settings: Settings) -> Bool {
  every path, value in settings {
    if value is :list(entries) { @treatment(path, entries) is :list }
  }
}

// An array of numbers is usually a position or a color, which merging by entry would ruin.
fn Rules.treatment(self, path: SettingPath, entries: [Text]) -> Treatment {
  if @arrays.get(path) is some(declared) { return declared }
  if not entries.is_empty() and entries.all(entry => is_number(entry)) { :single } else { :list }
}

pub fn is_number(entry: Text) -> Bool { entry.get(0) is some('0'..='9' | '-') }

pub type Groups { pub readonly grouping: Grouping, pub readonly by_number: Map<Int, Group> }
  // The group that a clash is listed under covers the setting that clashed.
  claim every path, number in @grouping {
    @by_number.get(number) is some(group) and is_in(path, group)
  }

// The setting's group, or else the setting by itself.
pub fn Groups.subject_of(self, path: SettingPath) -> Group {
  claim is_in(path, result)

  number = @grouping.get(path) else return Group { name: path, roots: [path] }
  @by_number[number]
}

// The setting is a section in one version and a value in another.
pub spec fn is_reshaped(path: SettingPath, base: Settings, mine: Settings, file: Settings) -> Bool {
  (base.get(path) == :section or mine.get(path) == :section or file.get(path) == :section)
    and (is_value(base.get(path)) or is_value(mine.get(path)) or is_value(file.get(path)))
}

spec fn is_value(value: Value?) -> Bool { value is not none | some(:section) }

// The groups for one merge. Beside the declared ones, a setting that's a section in one version and
// a value in another is a group with all that's in it. Groups that overlap become one.
pub fn Rules.groups_for(self, base: Settings, mine: Settings, file: Settings) -> Groups {
  // All of a declared group's settings get one number.
  claim every group in @groups, a: SettingPath, b: SettingPath {
    if is_in(a, group)
        and (base.has(a) or mine.has(a) or file.has(a))
        and is_in(b, group)
        and (base.has(b) or mine.has(b) or file.has(b)) {
      result.grouping.has(a) and result.grouping.get(b) == result.grouping.get(a)
    }
  }

  // No setting is put in a group without a reason.
  claim every path, _ in result.grouping {
    any group in @groups { is_in(path, group) } or any root: SettingPath {
      is_at_or_below(path, root) and is_reshaped(root, base, mine, file)
    }
  }

  all_paths = Set.of(base.keys() + mine.keys() + file.keys())
  parts = @groups + reshaped(all_paths, base, mine, file)
  join(parts, all_paths)
}

fn reshaped(
  all_paths: Set<SettingPath>,
  base: Settings,
  mine: Settings,
  file: Settings,
) -> List<Group> {
  claim every part in result, root in part.roots { is_reshaped(root, base, mine, file) }

  var parts = List<Group>()
  for path in all_paths {
    values = [base.get(path), mine.get(path), file.get(path)]
    if values.any(value => value is some(:section))
        and values.any(value => value is some(:single(_) | :set(_) | :list(_))) {
      parts.push(Group { name: path, roots: [path] })
    }
  }

  parts
}

// For each root, the position of a part that has it.
type Owners = Map<SettingPath, Size>

spec fn are_owners(owners: Owners, parts: [Group]) -> Bool {
  every root, at in owners { at < parts.size and parts[at].roots.has(root) }
    and every part in parts, root in part.roots { owners.has(root) }
}

fn join(parts: [Group], all_paths: Set<SettingPath>) -> Groups {
  claim every part in parts, a in all_paths, b in all_paths {
    if is_in(a, part) and is_in(b, part) {
      result.grouping.has(a) and result.grouping.get(b) == result.grouping.get(a)
    }
  }

  claim every path, _ in result.grouping {
    any part in parts { is_in(path, part) }
  }

  owners = owners_of(parts)
  numbers = numbers_of(parts, owners)
  by_number = joined_groups(parts, owners, numbers)
  grouping = grouping_of(all_paths, owners, numbers)

  // A path has the same outermost root as any root that it's below.
  prove every at, part in parts, path in all_paths {
    if is_in(path, part) { grouping.get(path) == numbers[at] }
  }

  Groups { grouping, by_number }
}

fn owners_of(parts: [Group]) -> Owners {
  claim are_owners(result, parts)

  var owners: Owners = Map()
  for at, part in parts {
    invariant every root, owner in owners { owner < parts.size and parts[owner].roots.has(root) }
    invariant every done in parts[..at], root in done.roots { owners.has(root) }

    for nth, root in part.roots {
      invariant every known in part.roots[..nth] { owners.has(known) }

      owners[root] = at
    }
  }

  owners
}

// Numbers the parts, so that those that overlap have the same number.
fn numbers_of(parts: [Group], owners: Owners) -> List<Size> {
  proved require are_owners(owners, parts)
  claim result.size == parts.size
  claim every at, part in parts, root in part.roots {
    any top, owner in owners {
      is_outermost(top, root, owners) and result[owner] == result[at]
    }
  }

  var joined = graph.UnionFind.new()
  for at, part in parts {
    for root in part.roots {
      invariant every done in 0..at, known in parts[done].roots {
        is_joined(joined, done, known, owners)
      }

      top = outermost_root(owners, root) else panic("each root has an owner")
      _ = joined.union(at, owners[top])
    }
  }

  joined.labels(parts.size)
}

spec fn is_joined(joined: graph.UnionFind, at: Int, root: SettingPath, owners: Owners) -> Bool {
  any top, owner in owners {
    is_outermost(top, root, owners) and joined.smallest_in_set(owner) == joined.smallest_in_set(at)
  }
}

fn joined_groups(parts: [Group], owners: Owners, numbers: [Size]) -> Map<Int, Group> {
  require numbers.size == parts.size
  claim every at, part in parts, root in part.roots {
    if is_outermost(root, root, owners) { has_root(result, numbers[at], root) }
  }

  var by_number = Map<Int, Group>()
  for at, part in parts {
    invariant every done in 0..at, root in parts[done].roots {
      if is_outermost(root, root, owners) { has_root(by_number, numbers[done], root) }
    }

    edit group = by_number.get_or_insert(numbers[at], Group { name: "", roots: [] })
    group.name.add(if group.name.is_empty() { part.name } else { " + {part.name}" })
    add_outermost(edit group.roots, part.roots, owners)
  }

  by_number
}

fn add_outermost(edit known: List<SettingPath>, roots: [SettingPath], owners: Owners) {
  claim every root in old known { known.has(root) }
  claim every root in roots {
    if is_outermost(root, root, owners) { known.has(root) }
  }

  for next in roots {
    if outermost_root(owners, next) == next { known.push_unique(next) }
  }
}

spec fn has_root(by_number: Map<Int, Group>, number: Int, root: SettingPath) -> Bool {
  by_number.get(number) is some(group) and group.roots.has(root)
}

fn grouping_of(all_paths: Set<SettingPath>, owners: Owners, numbers: [Size]) -> Grouping {
  proved require every _, owner in owners { owner < numbers.size }
  claim every path in all_paths, top, owner in owners {
    if is_outermost(top, path, owners) { result.get(path) == numbers[owner] }
  }

  claim every path, number in result {
    any top, owner in owners { is_outermost(top, path, owners) and number == numbers[owner] }
  }

  var grouping: Grouping = Map()
  for path in all_paths {
    if outermost_root(owners, path) is some(top) { grouping[path] = numbers[owners[top]] }
  }

  grouping
}

// Of the roots that the path is at or below, `top` is the shortest.
spec fn is_outermost(top: SettingPath, path: SettingPath, owners: Owners) -> Bool {
  owners.has(top) and is_at_or_below(path, top) and every other: SettingPath {
    if is_below(top, other) { not owners.has(other) }
  }
}

fn outermost_root(owners: Owners, path: SettingPath) -> SettingPath? {
  claim every top: SettingPath { (result == top) == is_outermost(top, path, owners) }

  sections = setting_paths.parents(path)
  for parent in sections {
    if owners.has(parent) { return parent }
  }

  if owners.has(path) { path } else { none }
}
