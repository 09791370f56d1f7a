// Shows a waiting change to one entry of a keyed list, or to one of its members.
import ./keyed { Spot }
import ./keys { Key }
import ./merge { Settings }
import ./syntax { Node }

pub fn heading(key: Key, spot: Spot) -> Text {
  key + spot.identity + (spot.member.map(name => "/{name}") else "")
}

// What these entries have at the spot, as a setting that's named by its heading.
pub fn as_setting(key: Key, spot: Spot, found: [Node]) -> Settings {
  values = found.map(entry => spot.value_in(entry))
  if values is [] | [none] { return Map() }
  Map.of_pairs([(heading(key, spot), :single(values.map(one => one else "not set").join(" and ")))])
}
