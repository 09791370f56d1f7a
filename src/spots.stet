// Shows and takes a waiting change to one entry of a keyed list, or to one of its members.
import ./clashes { Refusal }
import ./entries { times, without }
import ./keyed { Spot }
import ./keys { Key }
import ./merge { Settings }
import ./syntax { Node }
import ./versions { Version }

pub fn heading(key: Key, spot: Spot) -> Text {
  key + spot.identity + (spot.member.map(name => "/{name}") else "")
}

// What these entries have at the spot, as a setting that's named by its heading.
pub fn as_setting(key: Key, spot: Spot, found: [Node]) -> Settings {
  values = found.map(entry => spot.value_in(entry))
  if values is [] | [none] { return Map() }
  Map.of_pairs([(heading(key, spot), :single(values.map(one => one else "not set").join(" and ")))])
}

// The file's list, once the spot is as it is in `wanted`, the window's entry.
pub fn with_taken(file: Version, key: Key, spot: Spot, wanted: Node?) -> List<Text> {
  if file.document.node_at(key) is some(:scalar(_) | :object(_)) { fail Refusal.list_is_gone }
  var list = file.document.entries_at(key)
  match (file.positions(key, spot), wanted) {
    ([], _) if spot.member is not none => fail Refusal.entry_is_gone
    ([], none) => {}
    ([], some(entry)) => list.push(entry.normal())
    ([at], none) => _ = list.remove(at)
    ([at], some(entry)) => list[at] = spot.put_into(list[at], entry)
    else => fail Refusal.is_ambiguous
  }

  list
}

// Under a key that's newer than the clash, another entry may have the identity that a take gives.
pub fn check_repeats(before: [Text], after: [Text]) {
  claim succeeds
    == every identity: Text { times(after, identity) <= max(times(before, identity), 1) }

  for identity in without(after, before) {
    if after.count(other => other == identity) > 1 { fail Refusal.makes_a_repeat }
  }
}
