// Finds the comments in JSON, keeps a window's out of the shared file, and checks that the shared
// file's own have survived an edit.
import scan
import ./syntax { Block, Item }

// How many times each comment is written.
pub type Tally = Map<Text, Int>

const string_or_comment = ascii_set("\"/")

// Skips past the next comment, and returns where it starts. The text has been parsed before.
fn skip_next(edit input: scan.Scanner) -> Size? {
  loop {
    _ = input.eat_until_one_of(string_or_comment)
    if input.is_at_end() { return none }
    start = input.offset()
    if syntax.skip_string(edit input) { continue }
    is_comment = syntax.skip_comment(edit input) catch _ { false }
    if not is_comment { panic("outside a string, a slash starts a whole comment") }
    return start
  }
}

pub fn add_all(edit tally: Tally, text: Str) {
  var input = scan.new(text)
  while skip_next(edit input) is some(start) { tally.increment(input.text_since(start).trim_end()) }
}

// The comments that go where the item goes, which are all but those above it.
pub fn add_attached(edit tally: Tally, item: Item) {
  add_all(edit tally, item.label + item.node.text() + item.before_comma + item.remark)
}

// Takes the comments out of the text, except as many of each as `allowed` still has.
pub fn strip(text: Str, edit allowed: Tally) -> Text {
  var input = scan.new(text), out = "", done = 0, is_line_open = false
  while skip_next(edit input) is some(start) {
    (before, comment) = (text[done..start], input.text_since(start))
    done = input.offset()
    if edit allowed.get(comment.trim_end()) is some(left) and left > 0 {
      left -= 1
      out.add(before + comment)
      is_line_open = comment.starts_with("//")
    } else {
      // The space after a line comment is what ends it.
      out.add(if is_line_open and before.is_blank() { before } else { before.trim_end() })
      is_line_open = false
    }
  }

  out + text[done..]
}

// The item as a window wrote it, but with no comments except the `allowed` ones.
pub fn strip_item(item: Item, edit allowed: Tally) -> Item {
  lead = strip(item.lead, edit allowed)
  text = strip(item.node.text(), edit allowed)
  var input = scan.new(text)
  Item {
    lead,
    node: syntax.parse_node(edit input) catch _ { panic("JSON is still JSON without comments") },
    before_comma: strip(item.before_comma, edit allowed),
    remark: strip(item.remark, edit allowed),
  }
}

// Whether an edit added no comment, and lost none but those that go with what it removed.
pub fn are_kept(before: Block, after: Block) -> Bool {
  var had: Tally = Map(), has: Tally = Map(), lasting: Tally = Map()
  add_all(edit had, before.object_text())
  add_all(edit has, after.object_text())
  if not had.is_empty() { add_lasting(edit lasting, before, after) }
  includes(had, has) and includes(has, lasting)
}

fn includes(whole: Tally, part: Tally) -> Bool {
  part.all((comment, count) => count <= (whole.get(comment) else 0))
}

fn add_lasting(edit lasting: Tally, before: Block, after: Block) {
  add_loose(edit lasting, before)
  for name, at in before.by_name {
    now_at = after.by_name.get(name) else continue
    member = before.items[at]
    add_all(edit lasting, member.label + member.before_comma + member.remark)
    match (member.node, after.items[now_at].node) {
      (:object(had), :object(has)) => add_lasting(edit lasting, had, has)
      (:array(had), :array(has)) => add_lasting_of_array(edit lasting, had, has)
      else => {}
    }
  }
}

fn add_lasting_of_array(edit lasting: Tally, before: Block, after: Block) {
  add_loose(edit lasting, before)
  var gained = Map<Text, Int>()
  for item in after.items { gained.increment(item.node.normal()) }
  for item in before.items { gained.get_or_insert(item.node.normal(), 0) -= 1 }
  for item in before.items {
    if gained[item.node.normal()] >= 0 { add_attached(edit lasting, item) }
  }
}

// The comments that stay as long as the block does, whichever of its items are removed.
fn add_loose(edit tally: Tally, block: Block) {
  for item in block.items { add_all(edit tally, item.lead) }
  add_all(edit tally, block.closing)
}
