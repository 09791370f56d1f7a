import ./merge { Settings }
import ./taking { Refusal }
import ./tests/support/samples { Sample, Teams, is_under }

data Desk { file: Version, rules: Rules, clashes: Clashes = Clashes {} }

fn Desk.new(file: Str) -> Desk {
  rules = treatments.parse(samples.rules_text)
  Desk { file: versions.parse(file, rules), rules }
}

fn Desk.save(edit self, window: Int, base: Str, saved: Str) {
  (loaded, mine) = (versions.parse(base, @rules), versions.parse(saved, @rules))
  combined = saving.combine(loaded, mine, @file, @rules, window, @clashes)
  if combined.rewritten is some(file) { @file = file }
  @clashes.record(window, combined, loaded, mine, @file, @rules)
}

fn Desk.numbers(self) -> List<Int> { @clashes.list.map(clash => clash.number) }

fn Desk.with_first_taken(self) -> Text? {
  taking.apply(@clashes.list[0].offer, @file, @rules)?.document.text()
}

test "a window's later value replaces its earlier one, and agreeing ends the clash" {
  var desk = Desk(`{"e": 1}`)
  desk.save(7, `{"e": 0}`, `{"e": 2}`)
  desk.save(7, `{"e": 2}`, `{"e": 2, "f": 0}`)
  expect desk.numbers() == [1]
  desk.save(7, `{"e": 2}`, `{"e": 3}`)
  expect desk.numbers() == [2] and desk.with_first_taken() == `{"e": 3, "f": 0}`
  desk.save(8, `{"e": 1}`, `{"e": 3}`)
  expect desk.numbers().is_empty()
}

test "two windows share an entry, which stays when one of them moves on" {
  var desk = Desk(`{"e": 1}`)
  desk.save(7, `{"e": 0}`, `{"e": 2}`)
  desk.save(8, `{"e": 0}`, `{"e": 2.0}`)
  expect desk.numbers() == [1]
  desk.save(7, `{"e": 2}`, `{"e": 1}`)
  expect desk.clashes.list.map(clash => clash.windows) == [[8]]
}

test "a group is listed once, even when one of its parts has become a section" {
  var desk = Desk(`{"d": 1}`)
  desk.save(7, `{"d": 0}`, `{"d": 2}`)
  desk.save(7, `{"d": 2}`, `{"d": {"x": 2}}`)
  expect desk.numbers() == [2]
}

test "taking a group takes all of it" {
  var desk = Desk(`{"c": {"a": 0, "x": 1}, "d": 1}`)
  desk.save(7, `{"c": {"a": 0}}`, `{"c": {"a": 2}}`)
  expect desk.with_first_taken() == `{"c": {"a": 2, "x": 1}}`
}

test "the same change to a group isn't a clash" {
  var desk = Desk(`{"d": 1}`)
  desk.save(7, `{"d": 0}`, `{"d": 1}`)
  expect desk.clashes == Clashes {}
}

test "taking an order doesn't bring back an entry that was removed since" {
  var desk = Desk(`{"l": ["a", "c", "b"]}`)
  desk.save(7, `{"l": ["a", "b", "c"]}`, `{"l": ["b", "a", "c"]}`)
  desk.save(8, `{"l": ["a", "c", "b"]}`, `{"l": ["a", "b", "x"]}`)
  expect desk.with_first_taken() == `{"l": ["b", "a", "x"]}`
}

test "a value can be taken where a group's section would be" {
  var desk = Desk(`{"c": [0]}`)
  desk.save(7, `{}`, `{"c": []}`)
  expect desk.with_first_taken() == `{"c": []}`
}

test "an offer that no longer fits is refused" {
  var desk = Desk(`{"e": {"x": 1}}`)
  desk.save(7, `{"e": {"x": 0}}`, `{"e": {"x": 2}}`)
  desk.save(8, `{"e": {"x": 1}}`, `{"e": false}`)
  expect desk.with_first_taken() fails Refusal.section_is_gone
  desk.save(8, `{"e": false}`, `{"e": {"x": 1}}`)
  desk.rules = treatments.parse(`{"groups": {"g": ["/e/x", "/e/y"]}}`)
  expect desk.with_first_taken() fails Refusal.splits_group
}

test "taking every clash gives each single value that the window changed" (
  base: Sample,
  mine: Sample,
  file: Sample,
) {
  var desk = Desk(file.text())
  desk.save(7, base.text(), mine.text())
  for clash in desk.clashes.list {
    desk.file =
      taking.apply(clash.offer, desk.file, desk.rules) else panic("a listed clash changes the file")
  }

  (before, after) =
    (versions.parse(base.text(), desk.rules), versions.parse(mine.text(), desk.rules))
  for path, value in after.settings {
    if value is :single(_) and before.settings.get(path) != value {
      expect desk.file.settings.get(path) == value
    }
  }

  for path, value in before.settings {
    if value is :single(_) and not after.settings.has(path) {
      expect not desk.file.settings.has(path)
    }
  }
}

test "an order isn't taken into a list that has since joined a group" {
  var desk = Desk(`{"l": ["a", "c", "b", "x"]}`)
  desk.save(7, `{"l": ["a", "b", "c"]}`, `{"l": ["b", "a", "c"]}`)
  desk.rules = treatments.parse(`{"groups": {"g": ["/l"]}}`)
  expect desk.with_first_taken() fails Refusal.splits_group
}

test "a clash of orders is over once its list has become a section" {
  var desk = Desk(`{"l": ["a", "c", "b"]}`)
  desk.save(7, `{"l": ["a", "b", "c"]}`, `{"l": ["b", "a", "c"]}`)
  desk.file = versions.parse(`{"l": {"m": ["x", "y"]}}`, desk.rules)
  desk.save(7, `{"l": ["b", "a", "c"]}`, `{"l": {"m": ["y", "x"]}}`)
  expect desk.clashes.list.map(clash => clash.offer.part) == [:value]
}

fn part_of(version: Version, is_wanted: fn(SettingPath) -> Bool) -> Settings {
  var part = copy version.settings
  part.retain((path, _) => is_wanted(path))
  part
}

fn with_sorted_lists(take settings: Settings) -> Settings {
  for _, edit value in settings {
    if edit value is :list(found) { found.sort() }
  }

  settings
}

// Checks what taking the offer does to the file. `mine` is the last save of the offer's window.
fn Desk.check_taking(self, offer: Offer, mine: Version, may_be_stale: Bool) {
  roots = offer.subject.roots
  taken = (taking.apply(offer, @file, @rules) else @file) catch refusal {
    expect may_be_stale
    expect match refusal {
      :splits_group => @rules.groups.any(group => {
        group.roots.any(root => is_under(root, roots) or roots.any(own => is_under(own, [root])))
          and (offer.part is :order or not group.roots.all(root => is_under(root, roots)))
      })
      :section_is_gone => @file.settings.any((path, value) => {
        value is not :section and roots.any(root => root != path and is_under(root, [path]))
      })
      else => false  // The rest are about keyed lists.
    }

    return
  }

  // Every other setting is left alone. A section is only made for a setting that needs it.
  inside = part_of(taken, path => is_under(path, roots))
  expect part_of(@file, path => not is_under(path, roots)) == part_of(taken, path => {
    not is_under(path, roots)
      and (@file.settings.has(path) or not inside.any((inner, _) => is_under(inner, [path])))
  })

  // She gets what the list of clashes showed her.
  expect inside == offer.proposed(@file, @rules)
  match offer.part {
    :value => expect inside == part_of(mine, path => is_under(path, roots))
    :order => expect with_sorted_lists(taken.settings) == with_sorted_lists(@file.settings)
    :entry(_) => panic("these rules have no keys")
  }

  for group in @rules.groups {
    wholes = [@file, mine].map(version => part_of(version, path => is_under(path, group.roots)))
    expect wholes.has(part_of(taken, path => is_under(path, group.roots)))
  }
}

// What may happen between a clash and its taking.
type Event = saved_again(Sample) | replaced_by_hand(Sample) | regrouped(Teams)
type Events = List<Event> where it.size <= 4

test "taking a clash keeps each group whole, and leaves every other setting alone" (
  teams: Teams,
  base: Sample,
  mine: Sample,
  file: Sample,
  events: Events,
) {
  rules = treatments.parse(samples.rules_with(teams))
  var desk = Desk { file: versions.parse(file.text(), rules), rules }, saved = mine.text()
  desk.save(7, base.text(), saved)
  for clash in desk.clashes.list {
    desk.check_taking(clash.offer, versions.parse(saved, desk.rules), may_be_stale: false)
  }

  for event in events {
    match event {
      :saved_again(next) => desk.save(7, replace(edit saved, next.text()), next.text())
      :replaced_by_hand(next) => desk.file = versions.parse(next.text(), desk.rules)
      :regrouped(next) => desk.rules = treatments.parse(samples.rules_with(next))
    }

    for clash in desk.clashes.list {
      desk.check_taking(clash.offer, versions.parse(saved, desk.rules), may_be_stale: true)
    }
  }
}

// Generated files seldom have three orders of one list, so these are written out.
test "taking an order changes nothing else, in a group or out of one" (teams: Teams) {
  var desk = Desk(`{"a": {"a": ["a", "c", "b", "x"], "c": ["y", "z"]}, "c": 1}`)
  saved = `{"a": {"a": ["b", "a", "c", "gone"], "c": ["z", "y"]}, "c": 0}`
  desk.save(7, `{"a": {"a": ["a", "b", "c", "gone"], "c": ["z", "y"]}, "c": 0}`, saved)
  desk.rules = treatments.parse(samples.rules_with(teams))
  [clash] = desk.clashes.list else panic("only the order clashes")
  desk.check_taking(clash.offer, versions.parse(saved, desk.rules), not teams.is_empty())
}
