import ./samples { Sample }

data Desk { file: Version, rules: Rules, clashes: Clashes = Clashes {} }

fn Desk.new(file: Str) -> Desk {
  rules = treatments.parse(samples.rules_text)
  Desk { file: versions.parse(file, rules), rules }
}

fn Desk.save(edit self, window: Int, base: Str, saved: Str) {
  mine = versions.parse(saved, @rules)
  combined = versions.combine(versions.parse(base, @rules), mine, @file, @rules)
  if combined.rewritten is some(file) { @file = file }
  @clashes.record(window, combined, mine, @file, @rules)
}

fn Desk.numbers(self) -> List<Int> { @clashes.list.map(clash => clash.number) }

fn Desk.with_first_taken(self) -> Text? {
  @clashes.list[0].offer.apply(@file, @rules)?.document.text()
}

test "a window's later value replaces its earlier one, and agreeing ends the clash" {
  var desk = Desk(`{"e": 1}`)
  desk.save(7, `{"e": 0}`, `{"e": 2}`)
  desk.save(7, `{"e": 2}`, `{"e": 2, "f": 0}`)
  expect desk.numbers() == [1]
  desk.save(7, `{"e": 2}`, `{"e": 3}`)
  expect desk.numbers() == [2] and desk.with_first_taken() == `{"e": 3, "f": 0}`
  desk.save(8, `{"e": 1}`, `{"e": 3}`)
  expect desk.numbers().is_empty()
}

test "two windows share an entry, which stays when one of them moves on" {
  var desk = Desk(`{"e": 1}`)
  desk.save(7, `{"e": 0}`, `{"e": 2}`)
  desk.save(8, `{"e": 0}`, `{"e": 2.0}`)
  expect desk.numbers() == [1]
  desk.save(7, `{"e": 2}`, `{"e": 1}`)
  expect desk.clashes.list.map(clash => clash.windows) == [[8]]
}

test "taking a group takes all of it" {
  var desk = Desk(`{"c": {"a": 0, "x": 1}, "d": 1}`)
  desk.save(7, `{"c": {"a": 0}}`, `{"c": {"a": 2}}`)
  expect desk.with_first_taken() == `{"c": {"a": 2, "x": 1}}`
}

test "the same change to a group isn't a clash" {
  var desk = Desk(`{"d": 1}`)
  desk.save(7, `{"d": 0}`, `{"d": 1}`)
  expect desk.clashes == Clashes {}
}

test "taking an order doesn't bring back an entry that was removed since" {
  var desk = Desk(`{"l": ["a", "c", "b"]}`)
  desk.save(7, `{"l": ["a", "b", "c"]}`, `{"l": ["b", "a", "c"]}`)
  desk.save(8, `{"l": ["a", "c", "b"]}`, `{"l": ["a", "b", "x"]}`)
  expect desk.with_first_taken() == `{"l": ["b", "a", "x"]}`
}

test "a value can be taken where a group's section would be" {
  var desk = Desk(`{"c": [0]}`)
  desk.save(7, `{}`, `{"c": []}`)
  expect desk.with_first_taken() == `{"c": []}`
}

test "an offer that no longer fits is refused" {
  var desk = Desk(`{"e": {"x": 1}}`)
  desk.save(7, `{"e": {"x": 0}}`, `{"e": {"x": 2}}`)
  desk.save(8, `{"e": {"x": 1}}`, `{"e": false}`)
  expect desk.with_first_taken() fails Refusal.section_is_gone
  desk.save(8, `{"e": false}`, `{"e": {"x": 1}}`)
  desk.rules = treatments.parse(`{"groups": {"g": ["/e/x", "/e/y"]}}`)
  expect desk.with_first_taken() fails Refusal.splits_group
}

test "taking every clash gives each single value that the window changed" (
  base: Sample,
  mine: Sample,
  file: Sample,
) {
  var desk = Desk(file.text())
  desk.save(7, base.text(), mine.text())
  for clash in desk.clashes.list {
    desk.file =
      clash.offer.apply(desk.file, desk.rules) else panic("a listed clash changes the file")
  }

  (before, after) =
    (versions.parse(base.text(), desk.rules), versions.parse(mine.text(), desk.rules))
  for key, value in after.settings {
    if value is :single(_) and before.settings.get(key) != value {
      expect desk.file.settings.get(key) == value
    }
  }

  for key, value in before.settings {
    if value is :single(_) and not after.settings.has(key) {
      expect not desk.file.settings.has(key)
    }
  }
}
