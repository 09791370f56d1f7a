// A key is a setting's place, written as a JSON Pointer is: /window/width.

pub type Key = Text

pub fn steps(key: Str) -> List<Text> { key[1..].split('/').map(step => copy step) }

// The keys of the sections around a setting, outermost first.
pub fn parents(key: Str) -> List<Key> {
  var found = List<Key>()
  for at in 1..key.size {
    if key[at] == '/' { found.push(key[..at]) }
  }

  found
}

pub fn is_within(key: Str, root: Str) -> Bool { key == root or key.starts_with("{root}/") }

expect steps("/a/b") == ["a", "b"] and steps("/") == [""]
expect parents("/a/b/c") == ["/a", "/a/b"] and parents("//a") == ["/"]
expect is_within("/a/b", "/a") and is_within("/a", "/a") and not is_within("/ab", "/a")
