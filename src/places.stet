// Where a settings file is, and what's kept beside it.
import file_details
import io
import system

// Links are resolved, so every name for one file leads to the same lock and the same ledger.
pub type Place { folder: Text, name: Text }

pub fn locate(given: Path) -> Place {
  if io.stat(given) is some(found) and found.kind is not :file {
    fail io.error(given, if found.kind is :folder { :is_folder } else { :not_file })
  }

  target = file_details.resolve_link(given).display()
  start = target.find_last('/').map(slash => slash + 1) else 0
  folder = io.real_path(system.any_path(if start == 0 { "." } else { target[..start] }))
  Place { folder: folder.trim_suffix("/"), name: target[start..] }
}

// The path is the user's own, with its links resolved, so no file's contents can choose it.
fn Place.beside(self, name: Str) -> Path { system.any_path("{@folder}/{name}") }

pub fn Place.file(self) -> Path { @beside(@name) }
pub fn Place.rules(self) -> Path { @beside("{@name}.rules") }
pub fn Place.draft(self) -> Path { @beside(".{@name}.manywin-draft") }
pub fn Place.state(self) -> Path { @beside("{@name}.windows") }
pub fn Place.ledger(self) -> Path { @beside("{@name}.windows/ledger.json") }
pub fn Place.copy_folder(self, window: Int) -> Path { @beside("{@name}.windows/{window}") }
pub fn Place.copy_file(self, window: Int) -> Path { @beside("{@name}.windows/{window}/{@name}") }

// A file has something in it that can't be used.
pub data Unreadable { path: Text, reason: Text }

pub Unreadable is Shown {
  fn text(self) -> Text { "{@path}: {@reason}" }
}

pub fn read_if_exists(path: Path) -> List<u8>? {
  io.read(path) catch io.Error { reason: :missing, .. } {
    if is_link(path) {
      fail Unreadable { path: path.display(), reason: "it's a broken link" }
    }

    return none
  }
}

pub fn is_link(path: Path) -> Bool { file_details.metadata(path, false)?.kind == :link }
