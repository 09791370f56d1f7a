// Reads and writes JSON with comments. The tree keeps every byte, so that a merge can change one
// setting and leave the rest of a hand-written file alone.
import json
import scan

pub type Node = scalar(Text) | array(Block) | object(Block)

// What's between a pair of brackets or braces.
pub data Block {
  items: List<Item> = [],
  by_name: Map<Text, Size> = Map(),  // where each member of an object is in `items`
  has_last_comma: Bool = false,
  closing: Text = "",  // the space and comments before the closing bracket
}

pub data Item {
  lead: Text = "",   // the space and comments before it
  label: Text = "",  // a member's name and colon, as they're written
  node: Node,
  before_comma: Text = "",
  remark: Text = "",  // a comment that ends its line
}

const spaces = ascii_set(" \t\r\n")
const indentation = ascii_set(" \t")
const line_ends = ascii_set("\r\n")
const string_stops = ascii_set("\"\\")
const word_bytes = ascii_set_where(c => c is 'a'..='z' | 'A'..='Z' | '0'..='9' | '+' | '-' | '.')

pub fn parse_node(edit input: scan.Scanner) -> Node {
  max_depth 1000

  if input.eat("\{") { return :object(parse_block(edit input, is_object: true)) }
  if input.eat("[") { return :array(parse_block(edit input, is_object: false)) }

  start = input.offset()
  _ = parse_scalar(edit input)
  :scalar(input.text_since(start))
}

fn parse_block(edit input: scan.Scanner, is_object: Bool) -> Block {
  closer = if is_object { "}" } else { "]" }
  var block = Block {}, lead = parse_gap(edit input)
  while not input.eat(closer) {
    if not block.items.is_empty() and not block.has_last_comma {
      fail input.error("expected a comma or {closer}")
    }

    start = input.offset()
    if is_object {
      name = parse_label(edit input)
      if block.by_name.has(name) { fail input.error_at(start, "this name is given twice") }
      block.by_name[name] = block.items.size
    }

    label = copy input.text_since(start)
    var item = Item { lead, label, node: parse_node(edit input) }
    var ahead = copy input
    gap = parse_gap(edit ahead)
    block.has_last_comma = ahead.eat(",")
    if block.has_last_comma { (input, item.before_comma) = (ahead, gap) }
    item.remark = parse_remark(edit input)
    block.items.push(item)
    lead = parse_gap(edit input)
  }

  block.closing = lead
  block
}

// Returns the name as one step of a path. As in a JSON Pointer, ~ becomes ~0 and / becomes ~1.
fn parse_label(edit input: scan.Scanner) -> Text {
  if input.peek_byte() != '"' { fail input.error("expected a name in quotes") }
  quoted = parse_scalar(edit input)
  _ = parse_gap(edit input)
  if not input.eat(":") { fail input.error("expected a colon") }
  _ = parse_gap(edit input)
  quoted[1..quoted.size - 1].replace("~", "~0").replace("/", "~1")
}

pub fn label_for(step: Str) -> Text { "\"{step.replace("~1", "/").replace("~0", "~")}\": " }

// Returns the value's normal spelling.
fn parse_scalar(edit input: scan.Scanner) -> Text {
  start = input.offset()
  if not skip_string(edit input) { input.skip_while(word_bytes) }
  json.normalize(input.text_since(start)) catch _ {
    fail input.error_at(start, "expected a JSON value")
  }
}

pub fn skip_string(edit input: scan.Scanner) -> Bool {
  if not input.eat("\"") { return false }
  loop {
    _ = input.eat_until_one_of(string_stops)
    if input.next() != '\\' { return true }
    _ = input.next()
  }
}

// Reads any space and comments.
pub fn parse_gap(edit input: scan.Scanner) -> Text {
  start = input.offset()
  input.skip_while(spaces)
  while skip_comment(edit input) { input.skip_while(spaces) }
  input.text_since(start)
}

// `trim_end` knows more kinds of space than JSON does, and a line comment may end with those.
pub fn trailing_space(gap: Str) -> Str {
  last = gap.bytes.find_last_where(byte => not spaces.has(byte)) else return gap
  gap[last + 1..]
}

fn parse_remark(edit input: scan.Scanner) -> Text {
  var ahead = copy input
  ahead.skip_while(indentation)
  while skip_comment(edit ahead) { ahead.skip_while(indentation) }
  remark = copy ahead.text_since(input.offset())
  if remark.is_blank() or ahead.peek_byte() is not some('\r' | '\n') { return "" }
  input = ahead
  remark
}

pub fn skip_comment(edit input: scan.Scanner) -> Bool {
  if input.eat("//") {
    _ = input.eat_until_one_of(line_ends)
    return true
  }

  if not input.eat("/*") { return false }
  _ = input.eat_until_text("*/")
  if not input.eat("*/") { fail input.error("a comment isn't closed") }
  true
}

pub fn Node.text(self) -> Text {
  var out = ""
  @write(edit out)
  out
}

fn Node.write(self, edit out: Text) {
  match self {
    :scalar(text) => out.add(text)
    :array(block) => block.write(edit out, "[", "]")
    :object(block) => block.write(edit out, "\{", "}")
  }
}

pub fn Block.object_text(self) -> Text {
  var out = ""
  @write(edit out, "\{", "}")
  out
}

fn Block.write(self, edit out: Text, opener: Str, closer: Str) {
  out.add(opener)
  var is_after_comment = false
  for at, item in @items {
    write_gap(edit out, item.lead, is_after_comment)
    out.add(item.label)
    item.node.write(edit out)
    out.add(item.before_comma)
    if at < @items.size - 1 or @has_last_comma { out.add(",") }
    out.add(item.remark)
    is_after_comment = not item.remark.is_empty()
  }

  write_gap(edit out, @closing, is_after_comment)
  out.add(closer)
}

// Adds a gap on a line below any comments that are there already.
pub fn add_below(edit comments: Text, gap: Str) {
  write_gap(edit comments, gap, not comments.is_empty())
}

// Once items have moved, a line comment could swallow what follows it.
fn write_gap(edit out: Text, gap: Str, is_after_comment: Bool) {
  if is_after_comment and gap.get(0) is not some('\r' | '\n') { out.add("\n") }
  out.add(gap)
}

// Two values are the same exactly if their normal spellings are.
pub fn Node.normal(self) -> Text {
  json.normalize(@strict()) catch e { panic("a parsed value isn't JSON: {e}") }
}

fn Node.strict(self) -> Text {
  match self {
    :scalar(text) => text
    :array(block) => "[{block.items.map(item => item.node.strict()).join(",")}]"
    :object(block) => {
      members = block.by_name.map((name, at) => label_for(name) + block.items[at].node.strict())
      "\{{members.join(",")}}"
    }
  }
}
