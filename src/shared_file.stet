// Reads the shared file and its rules, which people and other programs may edit at any time.
import io
import tasks
import ./clashes { Clashes }
import ./document
import ./places { Place, Unreadable }
import ./store { Overtaken, Store }
import ./treatments { Rules }
import ./versions { Version }

pub data SharedFile { bytes: List<u8>?, version: Version, rules: Rules }

// A missing or blank file has no settings. It's indexed for its keyed lists, and for those
// that the `unsettled` clashes are about.
pub fn load(place: Place, unsettled: Clashes = Clashes {}) -> SharedFile {
  // Its target has its own lock, ledger and rules, and a merge here would replace the link.
  if places.is_link(place.file()) {
    fail Unreadable { path: place.file().display(), reason: "it has been replaced by a link" }
  }

  rules = load_rules(place)
  keyed_now = rules.keying.map((path, key_member) => (path, key_member))
  to_index = Set.of(keyed_now + unsettled.keyed_lists()).keys()
  bytes = places.read_if_exists(place.file())
  if bytes is some(written) and not written.trim().is_empty() {
    version = versions.parse(written, rules, to_index) catch e {
      check_is_finished(place, bytes)
      fail Unreadable { path: place.file().display(), reason: e.reason }
    }

    check_rules_fit(place, rules, version)
    return SharedFile { bytes, version, rules }
  }

  check_is_finished(place, bytes)
  version = versions.parse(document.empty_text, rules, to_index) catch _ {
    panic("an empty object is JSON")
  }

  SharedFile { bytes, version, rules }
}

// A file looks blank or broken for a moment while another program rewrites it in place.
fn check_is_finished(place: Place, bytes: List<u8>?) {
  if store.is_overtaken(place, bytes) { fail Overtaken {} }
}

fn load_rules(place: Place) -> Rules {
  bytes = places.read_if_exists(place.rules()) else return treatments.defaults()
  treatments.parse(bytes) catch e {
    fail Unreadable { path: place.rules().display(), reason: e.reason }
  }
}

pub fn check_rules_fit(place: Place, rules: Rules, version: Version) {
  rules.check_fit(version.document) catch e {
    fail Unreadable { path: place.rules().display(), reason: e.reason }
  }
}

// Does the work under the lock, and starts it again if a program that ignores the lock gets in its
// way.
pub fn take_turn<T: Owned, E>(place: Place, work: fn(edit Store) -> T fails E | Overtaken) -> T {
  for _ in 0..30 {
    {
      var turn = store.open(place)
      return work(edit turn)
    } catch Overtaken {} {}

    if tasks.sleep(100ms) is not :woke { break }
  }

  fail io.error(place.file(), :busy)
}
