// An offer is a window's side of a clash. This says what one means, against the file as it is now.
import json { Json }
import ./document { Document }
import ./entries
import ./keyed { Keying, Spot }
import ./merge { Settings, Value, times_in }
import ./setting_paths { SettingPath }
import ./syntax { Block, Item, Node }
import ./treatments { Group, Rules, is_in }
import ./versions { Version }

// How much of its subject an offer is for. Only a value's subject can be more than one list.
pub type Part = value | order | entry(Spot)

// What a window wanted for one setting or one group.
pub type Offer {
  pub readonly subject: Group,
  pub readonly part: Part,
  pub readonly excerpt: Text,  // a settings file with just the subject's values
  order_key: Text? = none,     // Read this through `own_keying`.
}

pub Offer is Json { order_key as "key_member" }

pub fn offer_of(version: Version, subject: Group, part: Part, rules: Rules) -> Offer {
  order_key = if part is :order and subject.roots is [path] { rules.keying.get(path) } else { none }
  Offer { subject, part, excerpt: excerpt(version, subject.roots, part), order_key }
}

fn excerpt(version: Version, roots: [SettingPath], part: Part) -> Text {
  var written = document.empty()
  for root in roots {
    if part is :entry(spot) {
      items = version.entries_for(root, spot).map(node => Item { node })
      written.put(root, :array(Block { items }))
    } else if version.document.node_at(root) is some(node) {
      written.put(root, node)
    }
  }

  written.text()
}

// Whether an offer that was read from the ledger can be used. The other methods rely on it.
pub fn Offer.is_intact(self) -> Bool {
  written = document.parse(@excerpt) catch _ { return false }
  if not @subject.roots.all(root => root.starts_with("/")) { return false }
  :entry(spot) = @part else return true
  [path] = @subject.roots else return false
  match written.items_at(path) {
    [] => spot.member is none
    [item] => keyed.identity_of(item.node, spot.key_member) == spot.identity
    else => false
  }
}

pub fn Offer.written(self) -> Document {
  document.parse(@excerpt) catch e { panic("a clash's excerpt is broken: {e.reason}") }
}

// The window's entry, if the offer is for one or for its member.
pub fn Offer.entry(self) -> Node? { @written().items_at(@subject.roots[0]).first()?.node }

// The key that its list had when it clashed, if any. An entry's is part of the name of its spot.
fn Offer.own_keying(self) -> Keying {
  key_member = if @part is :entry(spot) { spot.key_member } else { @order_key }
  (some(member), [path]) = (key_member, @subject.roots) else return Map()
  Map.of_pairs([(path, member)])
}

// What tells entries apart, to order or count them. A list that has lost its key goes by the
// offer's.
pub fn Offer.keying(self, rules: Rules) -> Keying {
  var keying = copy rules.keying
  for path, key_member in @own_keying() { _ = keying.get_or_insert(path, key_member) }
  keying
}

// The same, to edit the file's text. An entry is edited under the key that it's found by, even if
// its list has another now.
pub fn Offer.keying_for_edit(self, rules: Rules) -> Keying {
  if @part is :entry(_) { @own_keying() } else { @keying(rules) }
}

pub fn Offer.heading(self) -> Text {
  if @part is :entry(spot) { heading_of(@subject.roots[0], spot) } else { @subject.name }
}

// An offer without its spelling or its subject's name, which can differ from one merge to the next.
pub data Meaning { roots: List<SettingPath>, part: Part, values: List<(SettingPath, Value)> }

pub fn Offer.meaning(self, rules: Rules) -> Meaning {
  var settings = rules.classify(@written().settings())

  // An edit isn't a move, so it doesn't make another order.
  if @part is :order {
    for path, edit value in settings {
      if value is :list(found) { value = :list(keyed.names_of(found, path, @keying(rules))) }
    }
  }

  values = settings.keys().sorted().map(path => (path, settings[path]))
  Meaning { roots: @subject.roots.sorted(), part: @part, values }
}

// What the file has for the subject.
pub fn Offer.current(self, file: Version, rules: Rules) -> Settings {
  :entry(spot) = @part else return rules.classify(file.document.settings_within(@subject.roots))
  as_setting(@subject.roots[0], spot, file.entries_for(@subject.roots[0], spot))
}

// The subject's settings as the window had them.
pub fn Offer.wanted(self, rules: Rules) -> Settings {
  claim rules.has_classified(result)
  claim every path, _ in result { is_in(path, @subject) }

  rules.classify(@written().settings_within(@subject.roots))
}

// What the file would have for the subject if the offer were taken.
pub fn Offer.proposed(self, file: Version, rules: Rules) -> Settings {
  match @part {
    :value => @wanted(rules)
    :order => with_order(@current(file, rules), @subject.roots, @wanted(rules), @keying(rules))
    :entry(spot) =>
      as_setting(@subject.roots[0], spot, if @entry() is some(entry) { [entry] } else { [] })
  }
}

pub fn Offer.is_met(self, file: Version, rules: Rules) -> Bool {
  @proposed(file, rules) == @current(file, rules)
}

// Only the lists that clashed are reordered, and not those in a section that has replaced one.
pub fn with_order(
  take settings: Settings,
  lists: [SettingPath],
  wanted: Settings,
  keying: Keying,
) -> Settings {
  claim every other: SettingPath {
    is_reordered((old settings).get(other), result.get(other), lists.has(other))
  }

  for path in lists {
    if settings.get(path) is some(:list(found)) and wanted.get(path) is some(:list(preferred)) {
      own = if keying.get(path) is some(key_member) {
        keyed.counterparts(found, preferred, key_member)
      } else {
        preferred
      }

      settings[path] = :list(entries.reorder(own, found))
    }
  }

  settings
}

pub spec fn is_reordered(before: Value?, after: Value?, may_differ: Bool) -> Bool {
  after == before or (may_differ and has_same_entries(before, after))
}

pub spec fn has_same_entries(before: Value?, after: Value?) -> Bool {
  before is some(:list(_))
    and after is some(:list(_))
    and every entry: Text { times_in(after, entry) == times_in(before, entry) }
}

fn heading_of(path: SettingPath, spot: Spot) -> Text {
  path + spot.identity + (spot.member.map(name => "/{name}") else "")
}

// What these entries have at the spot, as a setting that's named by its heading.
fn as_setting(path: SettingPath, spot: Spot, found: [Node]) -> Settings {
  values = found.map(entry => spot.value_in(entry))
  if values is [] | [none] { return Map() }
  Map.of_pairs([
    (heading_of(path, spot), :single(values.map(one => one else "not set").join(" and "))),
  ])
}
