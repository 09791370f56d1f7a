// Shows the list of clashes, and carries out what the user decides about them.
import io
import printf
import ./clashes { Clash, Clashes }
import ./keyed { Spot }
import ./list_notes { ListNotes }
import ./merge { Settings, Value }
import ./offers { Offer }
import ./places { Place }
import ./setting_paths { SettingPath }
import ./shared_file { SharedFile, take_turn }
import ./store { Store }
import ./taking

pub data NoSuchClash { number: Int }

pub NoSuchClash is Shown {
  fn text(self) -> Text {
    "there's no clash {@number}; it may have been settled or replaced"
  }
}

// A heading for each setting or group, with the file's value and then each value that's waiting.
pub fn report(place: Place) -> List<Text> {
  if not io.exists(place.state()) { return [] }
  take_turn(place, turn => {
    turn.check_clashes()
    shared = shared_file.load(place, turn.ledger.clashes)

    // She may have settled some by editing the file.
    var ledger = copy turn.ledger
    ledger.clashes.forget_met(shared.version, shared.rules)
    turn.commit(ledger)

    var lines = List<Text>()
    for _, rivals in turn.ledger.clashes.list.group_by(clash => place_of(clash.offer)) {
      heading = rivals[0].offer.heading()
      current = rivals[0].offer.current(shared.version, shared.rules)
      lines.push(heading)
      lines.push("  in the file: {describe(current, heading)}")
      for clash in rivals { lines.push(describe_clash(clash, heading, shared)) }
    }

    lines.map(line => printf.replace_control_chars(line))
  })
}

// The offers for one place share a heading.
fn place_of(offer: Offer) -> (List<SettingPath>, Spot?) {
  (offer.subject.roots.sorted(), if offer.part is :entry(spot) { spot } else { none })
}

fn describe_clash(clash: Clash, heading: Str, shared: SharedFile) -> Text {
  windows = clash.windows.map(number => "window {number}").join(" and ")
  source = if clash.offer.part is :order { "as ordered by" } else { "from" }
  proposed = clash.offer.proposed(shared.version, shared.rules)
  "  [{clash.number}] {source} {windows}: {describe(proposed, heading)}"
}

fn describe(settings: Settings, heading: Str) -> Text {
  if settings.is_empty() { return "not set" }
  filled_sections = Set.of(settings.keys().flat_map(path => setting_paths.parents(path)))
  parts = settings.filter_map((path, value) => {
    if filled_sections.has(path) { return none }
    if path == heading { as_json(value) } else { "{path} = {as_json(value)}" }
  })

  parts.join(", ")
}

fn as_json(value: Value) -> Text {
  match value {
    :section => `{}`
    :single(text) => text
    :set(entries) | :list(entries) => "[{entries.join(",")}]"
  }
}

pub fn count(place: Place) -> Int {
  if not io.exists(place.state()) { return 0 }
  take_turn(place, turn => turn.ledger.clashes.list.size)
}

// Puts the clash's value in the file. Only with `restore` may that bring back a removed entry.
pub fn accept(place: Place, number: Int, restore: Bool) {
  if not io.exists(place.state()) { fail NoSuchClash { number } }
  take_turn(place, turn => {
    claim before Store.commit_with_file(_, _, _, text) {
      any taking.apply(_, _, _) returned taken {
        taken is some(version) and text == version.document.text()
      }
    }

    // Without --restore, what's written was checked against the additions of this clash's windows.
    claim before Store.commit_with_file(store, _, _, text) {
      restore
        or any ListNotes.check_taking(notes, windows, _, taken, _) returned _ {
          text == taken.document.text()
            and notes == store.ledger.clashes.notes
            and store.ledger.clashes.list.any(
              clash => clash.number == number
                and if clash.offer.part is :entry(_) {
                  windows.is_empty()
                } else {
                  clash.windows == windows
                }
            )
        }
    }

    turn.check_clashes()
    var ledger = copy turn.ledger
    clash = remove(edit ledger.clashes, [number])[0]
    shared = shared_file.load(place, turn.ledger.clashes)
    settled =
      taking.apply(clash.offer, shared.version, shared.rules) else return turn.commit(ledger)
    shared_file.check_rules_fit(place, shared.rules, settled)

    // This comes last, so that she's only told of --restore where it would work.
    if not restore {
      turn.ledger.clashes.notes.check_taking(
        clash.adders(),
        shared.version,
        settled,
        clash.offer.keying(shared.rules),
      )
    }

    ledger.clashes.forget_met(settled, shared.rules)
    turn.commit_with_file(ledger, shared.bytes, settled.document.text())
  })
}

// Keeps the file's values. With none, it drops every clash.
pub fn drop(place: Place, numbers: List<Int>?) {
  if not io.exists(place.state()) { fail NoSuchClash { number: numbers?.first() else return } }

  take_turn(place, turn => {
    var ledger = copy turn.ledger
    if numbers is some(chosen) {
      _ = remove(edit ledger.clashes, Set.of(chosen).keys())
    } else {
      ledger.clashes.list.clear()
      ledger.clashes.notes = ListNotes {}
    }

    turn.commit(ledger)
  })
}

// Their additions stop waiting too, even where another clash of the same window overlaps them.
fn remove(edit unsettled: Clashes, numbers: [Int]) -> List<Clash> {
  var removed = List<Clash>()
  for number in numbers {
    at = unsettled.list.find_where(clash => clash.number == number) else fail NoSuchClash { number }
    removed.push(unsettled.list.remove(at))
  }

  unsettled.notes.forget_inside(clashes.scope_of(removed))
  unsettled.notes.forget_entries(removed.flat_map(clash => clash.whole_entries()))
  removed
}
