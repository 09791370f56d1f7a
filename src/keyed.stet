// A keyed list knows its entries by one of their members. Throughout the program, `key_member` is
// that member's name, spelled as a step of a path.
import json { Json }
import scan
import ./entries { merged_times, times, without }
import ./merge { changed_keys }
import ./setting_paths { SettingPath }
import ./syntax { Block, Node }

// The member that each keyed list goes by.
pub type Keying = Map<SettingPath, Text>

// A list's path, with a key that it has or had.
pub type KeyedList = (SettingPath, Text)

// An identity is spelled as in a heading: [file="a.txt"]. That isn't JSON, so it can't be mistaken
// for an entry that's known by its whole value.
pub fn identity_of(entry: Node, key_member: Text) -> Text? {
  :object(block) = entry else return none
  value = block.items[try block.by_name.get(key_member)].node
  :scalar(spelling) = value else return none
  if spelling.get(0) is some('"' | '0'..='9' | '-') {
    "[{key_member}={value.normal()}]"
  } else {
    none
  }
}

// Some entries come from the ledger, where damage may have left one that isn't JSON.
fn identity_in(entry: Str, key_member: Text) -> Text? {
  var input = scan.new(entry)
  identity_of(syntax.parse_node(edit input) catch _ { return none }, key_member)
}

// What an entry is known by: its identity, or else its whole value.
pub fn name_of(entry: Text, key_member: Text) -> Text { identity_in(entry, key_member) else entry }

// The same for each entry of the array at `path`, which needn't be a keyed list.
pub fn names_of(list: [Text], path: SettingPath, keying: Keying) -> List<Text> {
  claim keying.has(path) or result == list

  key_member = keying.get(path) else return copy list
  list.map(entry => name_of(entry, key_member))
}

pub fn identities_of(list: [Text], key_member: Text) -> List<Text> {
  list.filter_map(entry => identity_in(entry, key_member))
}

// For each of `others` in turn, the next entry of `list` that's known by the same name, if any.
pub fn counterparts(list: [Text], others: [Text], key_member: Text) -> List<Text> {
  var unused = list.reversed().group_by(entry => name_of(entry, key_member)), found = List<Text>()
  for other in others {
    edit same = unused.get(name_of(other, key_member)) else continue
    found.push(same.pop() else continue)
  }

  found
}

pub fn parse(entry: Str) -> Node {
  var input = scan.new(entry)
  syntax.parse_node(edit input) catch _ { panic("an entry is JSON") }
}

// Each value is JSON in its normal spelling, as a whole entry is.
type Members = Map<Text, Text>

type ByIdentity = Map<Text, Members>

fn members_of(entry: Node) -> Members {
  :object(block) = entry else panic("only an object has an identity")
  Map.of_pairs(block.by_name.map((name, at) => (name, block.items[at].node.normal())))
}

fn entry_of(members: Members) -> Text {
  written = members.map((name, value) => syntax.label_for(name) + value).join(",")
  json.normalize("\{{written}}") catch e { panic("an entry's members aren't JSON: {e}") }
}

// A list that has no identity twice, taken apart.
data Split { names: List<Text>, by_identity: ByIdentity }

spec fn Split.lists_once(self, identity: Text) -> Bool {
  times(@names, identity) == if @by_identity.has(identity) { 1 } else { 0 }
}

fn split(list: [Text], key_member: Text) -> Split? {
  var parts = Split { names: [], by_identity: Map() }
  for entry in list {
    node = parse(entry)
    if identity_of(node, key_member) is some(identity) {
      if parts.by_identity.has(identity) { return none }
      parts.by_identity[identity] = members_of(node)
      parts.names.push(identity)
    } else {
      parts.names.push(entry)
    }
  }

  parts
}

fn Split.joined(self) -> List<Text> {
  @names.map(name => if @by_identity.get(name) is some(members) { entry_of(members) } else { name })
}

// An entry of a keyed list, or one of its members.
pub data Spot { key_member: Text, identity: Text, member: Text? = none }

pub Spot is Json { key_member as "by" }

pub fn Spot.entry(self) -> Spot { Spot { ..self, member: none } }

pub fn Spot.value_in(self, entry: Node) -> Text? {
  members_of(entry).get(@member else return entry.normal())
}

// Returns the entry with what `source` has at this spot.
pub fn Spot.put_into(self, entry: Text, source: Node) -> Text {
  name = @member else return source.normal()
  var members = members_of(parse(entry))
  if @value_in(source) is some(value) {
    members[name] = value
  } else {
    _ = members.swap_remove(name)
  }

  entry_of(members)
}

// As much of the entry as it takes to tell its identity and its value at this spot.
pub fn Spot.cut_from(self, entry: Node) -> Node {
  (some(member), :object(block)) = (@member, entry) else return entry
  var part = Block {}
  for name in [@key_member, member] {
    at = block.by_name.get(name) else continue
    part.by_name[name] = part.items.size
    part.items.push(block.items[at])
  }

  :object(part)
}

// The parts of a window's change to a keyed list that clashed.
pub data HeldParts { spots: List<Spot> = [], has_order: Bool = false }

pub data Merged { entries: List<Text>, held: HeldParts }

// Returns none if a version has one identity twice.
pub fn merge_list(base: [Text], mine: [Text], file: [Text], key_member: Text) -> Merged? {
  (merged, held) = merge_split(
    try split(base, key_member),
    try split(mine, key_member),
    try split(file, key_member),
    key_member,
  )
  Merged { entries: merged.joined(), held }
}

fn merge_split(base: Split, mine: Split, file: Split, key_member: Text) -> (Split, HeldParts) {
  // An identity is listed once if its entry is kept, and otherwise not at all.
  claim every identity: Text {
    if base.lists_once(identity) and mine.lists_once(identity) and file.lists_once(identity) {
      result.0.lists_once(identity)
    }
  }

  // Any other entry is counted as in an ordered list.
  claim every name: Text {
    base.by_identity.has(name)
      or times(result.0.names, name)
        == merged_times(times(base.names, name), times(mine.names, name), times(file.names, name))
  }

  claim is_merge(
    base.by_identity, mine.by_identity, file.by_identity, result.0.by_identity, result.1.spots,
    key_member,
  )

  (by_identity, spots) =
    merge_entries(base.by_identity, mine.by_identity, file.by_identity, key_member)

  // An entry whose removal waits keeps its place, as it would if the file had added it.
  staying =
    base.by_identity.keys().filter(one => by_identity.has(one) and not mine.by_identity.has(one))
  merged = entries.merge_list(without(base.names, staying), mine.names, file.names)
  (Split { names: merged.entries, by_identity }, HeldParts { spots, has_order: merged.is_clash })
}

spec fn is_merge(
  base: ByIdentity,
  mine: ByIdentity,
  file: ByIdentity,
  merged: ByIdentity,
  spots: [Spot],
  key_member: Text,
) -> Bool {
  every identity: Text {
    undoes_nothing(base.get(identity), mine.get(identity), file.get(identity), merged.get(identity))
  }
    and every identity: Text, name: Text {
      // Each addition, edit and removal is made, or else it waits.
      not is_unmade(name, base.get(identity), mine.get(identity), merged.get(identity))
        or spots.has(Spot { key_member, identity })
        or spots.has(Spot { key_member, identity, member: name })
    }
    and every spot in spots {
      // Nothing waits unless both sides changed that entry.
      had = base.get(spot.identity)
      mine.get(spot.identity) != had and file.get(spot.identity) != had
    }
}

spec fn undoes_nothing(base: Members?, mine: Members?, file: Members?, merged: Members?) -> Bool {
  // An entry only arrives if this window added it, so an edit never brings one back. It only leaves
  // if this window removed it, and nobody else had edited it.
  is_kept = if file is none {
    mine is not none and base is none
  } else {
    mine is not none or file != base
  }

  // A member only changes if this window changed it, and nobody else had.
  (merged is not none) == is_kept and every name: Text {
    (had, current) = (member_in(base, name), member_in(file, name))
    member_in(merged, name) == current
      or (current == had and member_in(merged, name) == member_in(mine, name))
  }
}

spec fn is_unmade(name: Text, base: Members?, mine: Members?, merged: Members?) -> Bool {
  member_in(mine, name) != member_in(base, name)
    and member_in(mine, name) != member_in(merged, name)
}

spec fn member_in(entry: Members?, name: Text) -> Text? { (try entry).get(name) }

fn merge_entries(
  base: ByIdentity,
  mine: ByIdentity,
  file: ByIdentity,
  key_member: Text,
) -> (ByIdentity, List<Spot>) {
  claim is_merge(base, mine, file, result.0, result.1, key_member)

  var merged = copy file, spots = List<Spot>()
  changed = changed_keys(base, mine)
  for at, identity in changed {
    invariant every done: Text {
      if changed[..at].has(done) {
        undoes_nothing(base.get(done), mine.get(done), file.get(done), merged.get(done))
      } else {
        identical(merged.get(done), file.get(done))
      }
    }

    invariant every done in changed[..at], name: Text {
      not is_unmade(name, base.get(done), mine.get(done), merged.get(done))
        or spots.has(Spot { key_member, identity: done })
        or spots.has(Spot { key_member, identity: done, member: name })
    }

    invariant every spot in spots {
      changed.has(spot.identity) and file.get(spot.identity) != base.get(spot.identity)
    }

    outcome = merge_entry(base.get(identity), mine.get(identity), file.get(identity))
    spots += outcome.held.map(member => Spot { key_member, identity, member })
    if outcome.entry is some(members) {
      merged[identity] = members
    } else {
      _ = merged.swap_remove(identity)
    }
  }

  (merged, spots)
}

data Outcome {
  entry: Members?,
  held: List<Text?> = [],  // the members that wait, or none for the whole entry
}

// What becomes of an entry that the window added, edited or removed.
fn merge_entry(base: Members?, mine: Members?, file: Members?) -> Outcome {
  claim undoes_nothing(base, mine, file, result.entry)
  claim result.held.is_empty() or file != base
  claim every name: Text {
    not is_unmade(name, base, mine, result.entry) or result.held.has(none) or result.held.has(name)
  }

  if mine is some(wanted) and file is some(current) {
    return merge_members(base else Map(), wanted, current)
  }

  if file == base or file == mine { return Outcome { entry: mine } }
  Outcome { entry: file, held: [none] }
}

fn merge_members(base: Members, mine: Members, file: Members) -> Outcome {
  claim result.entry is some(merged) and every name: Text {
    merged.get(name)
      == if file.get(name) == base.get(name) { mine.get(name) } else { file.get(name) }
  }

  // Only a member that two windows changed differently waits.
  claim every name: Text {
    result.held.has(name) or not is_clash(name, base, mine, file)
  }

  claim every held in result.held { held is some(name) and is_clash(name, base, mine, file) }

  var members = copy file, held = List<Text?>()
  changed = changed_keys(base, mine)
  for at, name in changed {
    invariant every done: Text {
      is_made = changed[..at].has(done) and file.get(done) == base.get(done)
      members.get(done) == if is_made { mine.get(done) } else { file.get(done) }
    }

    invariant every done: Text {
      held.has(done) == (changed[..at].has(done) and is_clash(done, base, mine, file))
    }

    if file.get(name) == mine.get(name) { continue }
    if file.get(name) != base.get(name) {
      held.push(name)
    } else if mine.get(name) is some(value) {
      members[name] = value
    } else {
      _ = members.swap_remove(name)
    }
  }

  Outcome { entry: members, held }
}

spec fn is_clash(name: Text, base: Members, mine: Members, file: Members) -> Bool {
  (had, wanted, current) = (base.get(name), mine.get(name), file.get(name))
  wanted != had and current != had and current != wanted
}

// Gives the window the members and the removals that its merge left waiting.
pub fn win(merged: Merged, mine: [Text], key_member: Text) -> Merged {
  var parts = split(merged.entries, key_member) else panic("a merge by identity repeats none")
  wanted = split(mine, key_member) else panic("a list that repeats an identity isn't merged by it")
  spots = win_spots(edit parts.by_identity, wanted.by_identity, merged.held.spots)
  gone = merged.held.spots.map(spot => spot.identity).filter(one => not parts.by_identity.has(one))
  parts.names = without(parts.names, gone)
  Merged { entries: parts.joined(), held: HeldParts { ..merged.held, spots } }
}

// Returns those that still wait, which are the edits to entries that were removed.
fn win_spots(edit merged: ByIdentity, mine: ByIdentity, spots: [Spot]) -> List<Spot> {
  claim every identity: Text { is_win(identity, old merged, mine, merged, spots) }

  // Each spot gets what the window has, or is an edit that goes on waiting.
  claim every spot in spots {
    if spot.member is none and mine.has(spot.identity) {
      result.has(spot)
    } else {
      has_spot(merged, mine, spot)
    }
  }

  claim every spot in result {
    spots.has(spot) and spot.member is none and mine.has(spot.identity)
  }

  var left = List<Spot>()
  for spot in spots {
    if not win_spot(edit merged, mine, spot) { left.push(spot) }
  }

  left
}

// No entry arrives. An entry only leaves, and a member only changes, if it was waiting.
spec fn is_win(
  identity: Text,
  before: ByIdentity,
  mine: ByIdentity,
  after: ByIdentity,
  spots: [Spot],
) -> Bool {
  if not after.has(identity) {
    return not before.has(identity)
      or (not mine.has(identity) and any spot in spots { spot.identity == identity })
  }

  before.has(identity) and every name: Text {
    member_in(after.get(identity), name) == member_in(before.get(identity), name)
      or any spot in spots { spot.identity == identity and spot.member == name }
  }
}

spec fn has_spot(merged: ByIdentity, mine: ByIdentity, spot: Spot) -> Bool {
  name = spot.member else return merged.has(spot.identity) == mine.has(spot.identity)
  member_in(merged.get(spot.identity), name) == member_in(mine.get(spot.identity), name)
}

fn win_spot(edit merged: ByIdentity, mine: ByIdentity, spot: Spot) -> Bool {
  wanted = mine.get(spot.identity) else {
    _ = merged.swap_remove(spot.identity)
    return true
  }

  name = spot.member else return false
  edit members = merged[spot.identity]
  if wanted.get(name) is some(value) {
    members[name] = value
  } else {
    _ = members.swap_remove(name)
  }

  true
}

// Whether putting the window's whole list in place of the file's would undo a member that the
// window didn't change, or drop an entry that it never had.
pub fn would_undo(base: [Text], mine: [Text], file: [Text], key_member: Text) -> Bool {
  (in_base, in_mine) = (occurrences(base, key_member), occurrences(mine, key_member))
  occurrences(file, key_member).any((one, current) => {
    wanted = in_mine.get(one) else return not in_base.has(one)
    had = in_base.get(one) else Map()
    changed_keys(current, wanted).any(name => wanted.get(name) == had.get(name))
  })
}

// Repeats are told apart by counting them from the front. An entry with no identity has no members.
fn occurrences(list: [Text], key_member: Text) -> Map<(Text, Int), Members> {
  var seen = Map<Text, Int>(), found = Map<(Text, Int), Members>()
  for entry in list {
    name = name_of(entry, key_member)
    seen.increment(name)
    found[(name, seen[name])] = if name == entry { Map() } else { members_of(parse(entry)) }
  }

  found
}
