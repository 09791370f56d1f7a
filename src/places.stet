// Where a settings file is, and what's kept beside it.
import file_details
import io
import system

// Links are resolved, so every name for one file leads to the same lock and the same ledger.
pub type Place { folder: Text, name: Text }

pub fn locate(given: Path) -> Place {
  check_kind(given)
  target = file_details.resolve_link(given).display()
  start = target.find_last('/').map(slash => slash + 1) else 0
  folder = io.real_path(system.any_path(if start == 0 { "." } else { target[..start] }))
  Place { folder: folder.trim_suffix("/"), name: target[start..] }
}

// Reading a pipe or a device could wait forever.
fn check_kind(path: Path) {
  if io.stat(path) is some(found) and found.kind is not :file {
    fail io.error(path, if found.kind is :folder { :is_folder } else { :not_file })
  }
}

// The path is the user's own, with its links resolved, so no file's contents can choose it.
fn Place.beside(self, name: Str) -> Path { system.any_path("{@folder}/{name}") }

pub fn Place.file(self) -> Path { @beside(@name) }
pub fn Place.rules(self) -> Path { @beside("{@name}.rules") }
pub fn Place.draft(self) -> Path { @beside(".{@name}.manywin-draft") }
pub fn Place.state(self) -> Path { @beside("{@name}.windows") }
pub fn Place.ledger(self) -> Path { @beside("{@name}.windows/ledger.json") }

// Numbers start again if the ledger is deleted, so a random tag tells a window from an older one
// with its number. A window has no tag if a release from before tags opened it.
pub data WindowId { number: Int, tag: Int? }

// This is also the name of its folder.
pub fn WindowId.name(self) -> Text {
  if @tag is some(tag) { "{@number}-{tag.hex(16)}" } else { "{@number}" }
}

pub fn window_named(name: Str) -> WindowId? {
  (number, tag) = name.cut('-')
  window = WindowId { number: try number.parse_digits(10), tag: tag?.parse_digits(16) }
  if window.name() == name { window } else { none }
}

pub fn Place.copy_folder(self, window: WindowId) -> Path {
  @beside("{@name}.windows/{window.name()}")
}

pub fn Place.copy_file(self, window: WindowId) -> Path {
  @beside("{@name}.windows/{window.name()}/{@name}")
}

// The variable in which `run` gives its program that path.
pub const copy_variable = "MANYWIN_FILE"

// The windows that have a folder, whether or not the ledger has them.
pub fn Place.windows_on_disk(self) -> List<WindowId> {
  io.list_names(@state()).filter_map(name => window_named(name))
}

// A file has something in it that can't be used.
pub data Unreadable { path: Text, reason: Text }

pub Unreadable is Shown {
  fn text(self) -> Text { "{@path}: {@reason}" }
}

pub fn read_if_exists(path: Path) -> List<u8>? {
  check_kind(path)
  io.read(path) catch io.Error { reason: :missing, .. } {
    if is_link(path) {
      fail Unreadable { path: path.display(), reason: "it's a broken link" }
    }

    return none
  }
}

pub fn is_link(path: Path) -> Bool { file_details.metadata(path, false)?.kind == :link }
