// A setting's path is written as a JSON Pointer is: /window/width.

pub type SettingPath = Text

pub fn steps(path: Str) -> List<Text> { path[1..].split('/').map(step => copy step) }

// Whether the setting at `path` is in the section at `section`, at any depth.
pub spec fn is_below(path: SettingPath, section: SettingPath) -> Bool {
  0 < section.size < path.size
    and path[section.size] == '/'
    and path.bytes[..section.size] == section.bytes
}

pub spec fn is_at_or_below(path: SettingPath, root: SettingPath) -> Bool {
  path == root or is_below(path, root)
}

// The paths of the sections around a setting, outermost first.
pub fn parents(path: SettingPath) -> List<SettingPath> {
  claim every section: SettingPath { result.has(section) == is_below(path, section) }
  claim every i in 0..result.size, j in 0..i { result[j].size < result[i].size }

  var found = List<SettingPath>()
  for at in 1..path.size {
    if path[at] == '/' { found.push(path[..at]) }
  }

  found
}

pub fn is_within(path: SettingPath, root: SettingPath) -> Bool {
  claim result == is_at_or_below(path, root)

  path == root or (not root.is_empty() and path.get(root.size) == '/' and path.starts_with(root))
}

expect steps("/a/b") == ["a", "b"] and steps("/") == [""]
expect parents("/a/b/c") == ["/a", "/a/b"] and parents("//a") == ["/"]
expect is_within("/a/b", "/a") and is_within("/a", "/a") and not is_within("/ab", "/a")
