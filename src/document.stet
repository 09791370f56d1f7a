// A settings file as it's written, which can be read as settings and edited one setting at a time.
import scan
import ./comments
import ./entries { without }
import ./keyed
import ./merge { Settings }
import ./setting_paths { SettingPath, is_at_or_below }
import ./syntax { Block, Item, Node }

pub type Document { lead: Text, root: Block, closing: Text, layout: Layout }

// How to lay out the members of an object that has none to imitate.
data Layout { line_end: Text, indent: Text }

pub data Malformed { reason: Text }

pub fn parse(bytes: [u8]) -> Document {
  text = bytes.utf8() else fail Malformed { reason: "it isn't UTF-8" }
  parse_text(text) catch e {
    fail Malformed {
      reason: match e {
        scan.ParseError(at) => "line {at.line}, column {at.column}: {at.message}"
        TooDeep(_) => "it's nested too deeply"
      },
    }
  }
}

pub const empty_text = "\{}\n"

pub fn empty() -> Document {
  parse(empty_text) catch _ { panic("an empty object is JSON") }
}

fn parse_text(text: Str) -> Document {
  var input = scan.new(text)
  _ = input.eat("\u{feff}")
  _ = syntax.parse_gap(edit input)
  lead = copy input.text_since(0)
  :object(root) =
    syntax.parse_node(edit input) else fail input.error_at(lead.size, "expected an object")

  closing = syntax.parse_gap(edit input)
  if not input.is_at_end() { fail input.error("expected the end of the file") }

  layout = Layout {
    line_end: if text.contains("\r\n") { "\r\n" } else { "\n" },
    indent: indent_of(root) else "  ",
  }

  Document { lead, root, closing, layout }
}

fn indent_of(block: Block) -> Text? {
  gap = spacing(try block.items.first())
  gap.cut('\n').1
}

pub fn Document.text(self) -> Text { @lead + @root.object_text() + @closing }

pub fn Document.has_comments_of(self, earlier: Document) -> Bool {
  @lead == earlier.lead and @closing == earlier.closing and comments.are_kept(earlier.root, @root)
}

// Every array is read as a list here, and treatments.stet then says what it really is.
pub fn Document.settings(self) -> Settings {
  var settings: Settings = Map()
  for name, at in @root.by_name { add_settings(edit settings, "/{name}", @root.items[at].node) }
  settings
}

// Just the settings at these paths and below them.
pub fn Document.settings_within(self, roots: [SettingPath]) -> Settings {
  claim every path, _ in result {
    any root in roots { is_at_or_below(path, root) }
  }

  var settings: Settings = Map()
  for root in roots {
    if @node_at(root) is some(node) { add_settings(edit settings, root, node) }
  }

  settings
}

fn add_settings(edit settings: Settings, path: SettingPath, node: Node) {
  claim every added, _ in settings {
    (old settings).has(added) or path.is_empty() or is_at_or_below(added, path)
  }

  match node {
    :scalar(_) => settings[path] = :single(node.normal())
    :array(block) => settings[path] = :list(block.items.map(item => item.node.normal()))
    :object(block) => {
      settings[path] = :section
      for name, at in block.by_name {
        add_settings(edit settings, "{path}/{name}", block.items[at].node)
      }
    }
  }
}

pub fn Document.node_at(self, path: SettingPath) -> Node? { find(@root, setting_paths.steps(path)) }

fn find(block: Block, steps: [Text]) -> read Node? {
  from block

  node = block.items[try block.by_name.get(steps[0])].node
  if steps.size == 1 { return node }
  :object(inner) = node else return none
  find(inner, steps[1..])
}

fn Document.array_at(self, path: SettingPath) -> Block {
  if @node_at(path) is some(:array(block)) { block } else { Block {} }
}

// It's empty if the setting isn't an array.
pub fn Document.items_at(self, path: SettingPath) -> [Item] {
  from self

  if find(@root, setting_paths.steps(path)) is some(:array(block)) { block.items } else { [] }
}

// The entries in the order that they're written. It's empty if the setting isn't an array.
pub fn Document.entries_at(self, path: SettingPath) -> List<Text> {
  @items_at(path).map(item => item.node.normal())
}

// Any sections that are missing on the way to the path are added.
pub fn Document.put(edit self, path: SettingPath, take node: Node) {
  put_below(edit @root, setting_paths.steps(path), node, @layout.indent, @layout.line_end)
}

// `margin` starts a line at the depth of the block's own braces.
fn put_below(edit block: Block, steps: [Text], take node: Node, indent: Str, margin: Str) {
  name = steps[0]
  if not block.by_name.has(name) {
    if block.items.is_empty() and block.closing.is_blank() { block.closing = margin }
    lead = later_spacing(block) else margin + indent
    block.by_name[name] = block.items.size
    block.items.push(Item { lead, label: syntax.label_for(name), node: :object(Block {}) })
  }

  edit member = block.items[block.by_name[name]]
  if steps.size == 1 {
    member.node = node
    return
  }

  :object(inner) = edit member.node else panic("a setting is only put inside a section")
  put_below(edit inner, steps[1..], node, indent, margin + indent)
}

// Gives the setting the value that it has in `donor`.
pub fn Document.put_whole(edit self, path: SettingPath, donor: Document) {
  node = donor.node_at(path) else panic("a new value is the donor's")
  :array(donated) = node else return @put(path, node)
  var own = @array_at(path)
  has_same_places = own.items.size == donated.items.size
    and (own.items + donated.items).all(item => item.node is :scalar(_))
  if not has_same_places { return @put_entries(path, donor.entries_at(path), donor) }

  // In a position or a color, a comment is about the place and not the number that's in it.
  for at, edit item in own.items {
    if item.node.normal() != donated.items[at].node.normal() { item.node = donated.items[at].node }
  }

  @put(path, :array(own))
}

// Makes the setting an array of these entries, each spelled as it is here or else in `donor`.
pub fn Document.put_entries(edit self, path: SettingPath, entries: [Text], donor: Document) {
  (own, donated) = (@array_at(path), donor.array_at(path))
  sources = sources_of(entries, own.items, donated.items)
  var moves: Moves = Map()
  for at, source in sources {
    if source is :own(origin) { moves[origin] = at }
  }

  // Editing an entry removes it and adds another, which may keep the first one's comments.
  var freed: comments.Tally = Map()
  for at, item in own.items {
    if not moves.has(at) { comments.add_attached(edit freed, item) }
  }

  var items = List<Item>()
  for source in sources {
    items.push(match source {
      :own(at) => own.items[at]
      :donated(at) => comments.strip_item(donated.items[at], edit freed)
    })
  }

  has_style = not own.items.is_empty() or not own.closing.is_blank()
  style = if has_style { own } else { donated }
  closing = if has_style { own.closing } else { comments.strip(donated.closing, edit freed) }
  var array = Block { items, closing, has_last_comma: style.has_last_comma }
  space_like(edit array, style)
  put_comments(edit array, comments_left(own.items, moves))
  if array.items.is_empty() and array.closing.is_blank() { array.closing = "" }
  @put(path, :array(array))
}

// Where an entry's item is, in the document's own array or in the donor's.
type Source = own(Size) | donated(Size)

// Each item is used once. The own ones go first, and repeats go from the front.
fn sources_of(entries: [Text], own: [Item], donated: [Item]) -> List<Source> {
  var unused = Map<Text, List<Source>>()
  for at, item in reverse donated {
    unused.get_or_insert(item.node.normal(), []).push(:donated(at))
  }

  for at, item in reverse own { unused.get_or_insert(item.node.normal(), []).push(:own(at)) }
  entries.map(entry => unused[entry].pop() else panic("each entry is in one of the arrays"))
}

// Spaces the items as `style` does, except for those with a comment before them.
fn space_like(edit array: Block, style: Block) {
  first = spacing(style.items.first() else return)
  later = later_spacing(style) else return
  for at, edit item in array.items {
    if item.lead.is_blank() {
      item.lead = if at == 0 { first } else { later }
    }
  }
}

// Where each item of a block that's kept is now, by the position that it had.
type Moves = Map<Size, Size>

// The comments above a removed item may be about something else, so they stay. They follow the last
// item before them that's kept, or else come first. Each is listed by the position after it.
fn comments_left(earlier: [Item], moves: Moves) -> Map<Size, Text> {
  var left = Map<Size, Text>(), next = 0
  for origin, item in earlier {
    if moves.get(origin) is some(at) {
      next = at + 1
    } else if not item.lead.is_blank() {
      syntax.add_below(edit left.get_or_insert(next, ""), item.lead.trim_end())
    }
  }

  left
}

fn put_comments(edit block: Block, take left: Map<Size, Text>) {
  for at, edit text in left {
    edit gap = if at < block.items.size { block.items[at].lead } else { block.closing }
    syntax.add_below(edit text, gap)
    gap = text
  }
}

// As `put_entries`, but an entry that only changes its members is edited where it's written. Each
// new member is one that `donor` has for that identity.
pub fn Document.put_keyed(
  edit self,
  path: SettingPath,
  entries: [Text],
  key_member: Text,
  donor: Document,
) {
  var own = @array_at(path), arriving = Map<Text, List<Text>>(), leaving = Map<Text, Int>()
  had = own.items.map(item => item.node.normal())
  for entry in without(had, entries) { leaving.increment(entry) }
  for entry in reverse without(entries, had) {
    arriving.get_or_insert(keyed.name_of(entry, key_member), []).push(entry)
  }

  // If the donor repeats an identity, only the whole value tells which of them is meant.
  donated = donor.array_at(path).items
  var sources = Map<Text, Size>()
  for at, item in donated {
    sources[item.node.normal()] = at
    if keyed.identity_of(item.node, key_member) is some(identity) { sources[identity] = at }
  }

  for at, edit item in own.items {
    edit left = leaving.get(had[at]) else continue
    identity = keyed.identity_of(item.node, key_member) else continue
    edit successors = arriving.get(identity) else continue
    if left == 0 { continue }
    wanted = successors.pop() else continue
    left -= 1
    source = donated[sources.get(wanted) else sources[identity]].node
    item.node = with_members(item.node, keyed.parse(wanted), source)
  }

  is_done =
    @node_at(path) is some(:array(_)) and own.items.map(item => item.node.normal()) == entries
  @put(path, :array(own))
  if not is_done { @put_entries(path, entries, donor) }
}

// Edits an entry as a small file of its own, so that it keeps its comments and layout.
fn with_members(entry: Node, wanted: Node, source: Node) -> Node {
  (before, donor) = (of_entry(entry), of_entry(source))
  (had, has) = (before.settings(), of_entry(wanted).settings())
  var edited = copy before
  for path, _ in donor.settings() {
    value = has.get(path) else continue
    if had.get(path) == value { continue }
    if value is :section {
      edited.put(path, :object(Block {}))
    } else {
      edited.put_whole(path, donor)
    }
  }

  // This comes second, since a new member copies the spacing that a removal may close up.
  removed = had.keys().filter(path => not has.has(path))
  for path in reverse removed { edited.close_up_after(path) }
  edited.remove(removed)

  if not edited.has_comments_of(before) { panic("an edited entry has other comments") }
  :object(edited.root)
}

fn of_entry(entry: Node) -> Document {
  :object(root) = entry else panic("only an object has an identity")
  Document { lead: "", root, closing: "", layout: Layout { line_end: "", indent: "" } }
}

// The space before an item, without its comments and blank lines.
fn spacing(item: Item) -> Text {
  gap = syntax.trailing_space(item.lead)
  (before, some(indent)) = gap.cut_last('\n') else return gap
  if before.ends_with("\r") { "\r\n{indent}" } else { "\n{indent}" }
}

// The space that suits an item after the block's first.
fn later_spacing(block: Block) -> Text? {
  gap = spacing(try block.items.last())
  if block.items.size == 1 and gap.is_empty() { " " } else { gap }
}

// Call this on each setting that's to be removed, from the last to the first. On one line, the next
// member then closes up to the brace as this one did.
pub fn Document.close_up_after(edit self, path: SettingPath) {
  steps = setting_paths.steps(path)
  edit_section(edit @root, steps[..steps.size - 1], block => {
    at = block.by_name[steps[steps.size - 1]]
    if block.items[at].lead.is_empty()
        and edit block.items.get(at + 1) is some(next)
        and next.lead == " " {
      next.lead = ""
    }
  })
}

// This is an edit's last step, since a new member copies the spacing of those that were there. It
// takes all of the paths at once, so that it only goes through each object once.
pub fn Document.remove(edit self, paths: [SettingPath]) {
  var by_section = Map<SettingPath, Set<Text>>()
  for path in paths {
    (section, some(name)) = path.cut_last('/') else panic("a path starts with a slash")
    by_section.get_or_insert(section, Set()).add(name)
  }

  for section, names in by_section {
    steps = if section.is_empty() { [] } else { setting_paths.steps(section) }
    edit_section(edit @root, steps, block => remove_members(edit block, names))
  }
}

fn remove_members(edit block: Block, names: Set<Text>) {
  block.by_name.retain((name, _) => not names.has(name))
  var moves: Moves = Map()
  for at, origin in block.by_name.values().sorted() { moves[origin] = at }
  for _, edit at in block.by_name { at = moves[at] }

  earlier = replace(edit block.items, [])
  left = comments_left(earlier, moves)
  for origin, item in take earlier {
    if moves.has(origin) { block.items.push(item) }
  }

  put_comments(edit block, left)
}

// It does nothing if the section has gone, or has become a value.
fn edit_section(edit block: Block, steps: [Text], change: fn(edit Block)) {
  [name, ..] = steps else return change(edit block)
  at = block.by_name.get(name) else return
  if edit block.items[at].node is :object(inner) { edit_section(edit inner, steps[1..], change) }
}
