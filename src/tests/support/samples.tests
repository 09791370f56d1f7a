// Generated settings files. They use few names and entries, so that versions often overlap.

pub const rules_text = `{"sets": ["/b", "/a/b"], "groups": {"pair": ["/c/a", "/d"]}}`

pub type Name = a | b | c | d
pub type Leaf = number(Bool) | names(List<Name>) | numbers(List<Bool>)
pub type Member = leaf(Leaf) | section(Map<Name, Leaf>)

pub table Gap   | text: Str {
  tight         | ""
  lines         | "\n  "
  line_comment  | " // note\r\n"
  block_comment | "/* a\n */ "
}

pub data Sample { members: Map<Name, Member>, gap: Gap }

pub fn Sample.text(self) -> Text {
  object_text(@members, @gap, member => match member {
    :leaf(leaf) => leaf_text(leaf, @gap)
    :section(inner) => object_text(inner, @gap, leaf => leaf_text(leaf, @gap))
  })
}

fn object_text<T>(members: Map<Name, T>, gap: Gap, text_of: fn(T) -> Text) -> Text {
  "\{{spaced(members.map((name, value) => "\"{name.name}\":{text_of(value)}"), gap)}}"
}

fn leaf_text(leaf: Leaf, gap: Gap) -> Text {
  match leaf {
    :number(is_one) => digit(is_one)
    :names(names) => "[{spaced(names.map(name => "\"{name.name}\""), gap)}]"
    :numbers(bits) => "[{spaced(bits.map(digit), gap)}]"
  }
}

pub fn digit(is_one: Bool) -> Text {
  if is_one { "1" } else { "0" }
}

fn spaced(items: [Text], gap: Gap) -> Text { gap.text + items.join(",{gap.text}") + gap.text }

// The settings that generated rules may name.
pub table SamplePath | path: Str {
  a                  | "/a"
  b                  | "/b"
  c                  | "/c"
  a_a                | "/a/a"
  a_b                | "/a/b"
  c_a                | "/c/a"
}

// Generated groups, which may overlap, nest, or hold a list, a set or a section.
pub type Teams = List<List<SamplePath>> where it.size <= 3

pub fn rules_with(teams: Teams) -> Text {
  var groups = List<Text>()
  for number, team in teams {
    groups.push("\"g{number}\": [{team.map(name => "\"{name.path}\"").join(",")}]")
  }

  "\{\"sets\": [\"/b\", \"/a/b\"], \"groups\": \{{groups.join(",")}}}"
}

// This is the tests' own, so that it doesn't share a mistake with setting_paths.stet.
pub fn is_under(path: Str, roots: [Text]) -> Bool {
  roots.any(root => "{path}/".starts_with("{root}/"))
}

// The rules are refused if they have such a name. No sample's pointer has more than two steps.
pub fn is_inside_array(path: Str, members: Map<Name, Member>) -> Bool {
  members.any((name, member) => {
    is_filled = member is :leaf(:names([_, ..]) | :numbers([_, ..]))
    is_filled and path.starts_with("/{name.name}/")
  })
}
