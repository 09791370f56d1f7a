// Generated settings files with comments in every place that can have one.
import ../../setting_paths { SettingPath }
import ./samples { Leaf, Member, Name }

pub type Style = bare | block | line

// A comment belongs to the setting at `path`, or to one of its entries. One that's `is_inside` the
// setting's brackets or braces belongs to those.
pub data Comment { text: Text, path: SettingPath, is_inside: Bool = false, entry: Text? = none }

// Each comment's text is the author's name and a number. The styles are used in turn.
pub data Writer { author: Text, styles: List<Style>, places: Int = 0, comments: List<Comment> = [] }

pub fn Writer.file(edit self, members: Map<Name, Member>) -> Text {
  whole = Comment { text: "", path: "", is_inside: true }
  lead = @loose(whole)
  body = @object("", members)
  lead + body + @loose(whole)
}

fn Writer.object(edit self, path: SettingPath, members: Map<Name, Member>) -> Text {
  inside = Comment { text: "", path, is_inside: true }
  var out = "\{"
  for at, name in members.keys() {
    owner = Comment { text: "", path: "{path}/{name.name}" }
    out.add(@loose(inside))
    out.add("\"{name.name}\"")
    out.add(@loose(owner))
    out.add(":")
    out.add(match members[name] {
      :leaf(leaf) => @leaf(owner.path, leaf)
      :section(inner) => @object(owner.path, Map.of(inner.keys(), one => (one, :leaf(inner[one]))))
    })

    out.add(@ending(owner, is_last: at == members.size - 1))
  }

  out + @loose(inside) + "}"
}

fn Writer.leaf(edit self, path: SettingPath, leaf: Leaf) -> Text {
  entries = match leaf {
    :number(is_one) => return samples.digit(is_one)
    :names(names) => names.map(name => "\"{name.name}\"")
    :numbers(bits) => bits.map(samples.digit)
  }

  inside = Comment { text: "", path, is_inside: true }
  var out = "["
  for at, entry in entries {
    out.add(@loose(inside))
    out.add(entry)
    out.add(@ending(Comment { ..inside, entry }, is_last: at == entries.size - 1))
  }

  out + @loose(inside) + "]"
}

// An item's comma, with a comment before it and another that ends the line.
fn Writer.ending(edit self, owner: Comment, is_last: Bool) -> Text {
  comma = if is_last { "" } else { @loose(owner) + "," }
  (_, remark) = @next(owner) else return comma
  "{comma} {remark}\n"
}

fn Writer.loose(edit self, owner: Comment) -> Text {
  (style, text) = @next(owner) else return ""
  if style is :line { "\n{text}\n" } else { text }
}

fn Writer.next(edit self, owner: Comment) -> (Style, Text)? {
  @places += 1
  style = if @styles.is_empty() { Style.line } else { @styles[@places % @styles.size] }
  text = "<{@author} {@places}>"
  if style is :bare { return none }
  @comments.push(Comment { ..owner, text })
  (style, if style is :line { "// {text}" } else { "/* {text} */" })
}
