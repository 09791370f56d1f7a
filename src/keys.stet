// A key is a setting's place, written as a JSON Pointer is: /window/width.

pub type Key = Text

pub fn steps(key: Str) -> List<Text> { key[1..].split('/').map(step => copy step) }

// Whether the setting at `key` is in the section at `section`, at any depth.
pub spec fn is_below(key: Key, section: Key) -> Bool {
  0 < section.size < key.size
    and key[section.size] == '/'
    and key.bytes[..section.size] == section.bytes
}

pub spec fn is_at_or_below(key: Key, root: Key) -> Bool { key == root or is_below(key, root) }

// The keys of the sections around a setting, outermost first.
pub fn parents(key: Key) -> List<Key> {
  claim every section: Key { result.has(section) == is_below(key, section) }
  claim every i in 0..result.size, j in 0..i { result[j].size < result[i].size }

  var found = List<Key>()
  for at in 1..key.size {
    if key[at] == '/' { found.push(key[..at]) }
  }

  found
}

pub fn is_within(key: Key, root: Key) -> Bool {
  claim result == is_at_or_below(key, root)

  key == root or (not root.is_empty() and key.get(root.size) == '/' and key.starts_with(root))
}

expect steps("/a/b") == ["a", "b"] and steps("/") == [""]
expect parents("/a/b/c") == ["/a", "/a/b"] and parents("//a") == ["/"]
expect is_within("/a/b", "/a") and is_within("/a", "/a") and not is_within("/ab", "/a")
