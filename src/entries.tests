fn letters(word: Str) -> List<Text> { word.char_list().map(letter => "{letter}") }

// Each letter is an entry, and a clash of orders adds a "!".
fn merged(base: Str, mine: Str, file: Str) -> Text {
  outcome = merge_list(letters(base), letters(mine), letters(file))
  outcome.entries.join("") + if outcome.is_clash { "!" } else { "" }
}

test "both sides' additions stay by their neighbors" {
  expect merged("ab", "xab", "yab") == "xyab"
  expect merged("ab", "abx", "aby") == "abyx"
  expect merged("abc", "axbc", "abyc") == "axbyc"
  expect merged("a", "axy", "ay") == "axy"
  expect merged("", "x", "y") == "yx"
}

test "an entry added at the start comes first, even if the rest were cleared" {
  expect merged("ab", "xab", "y") == "xy"
  expect merged("ab", "abx", "y") == "yx"
}

test "a removed entry stays out, even if the window moved it or added beside it" {
  expect merged("abc", "abxc", "ac") == "axc"
  expect merged("abc", "bac", "ac") == "ac"
  expect merged("abc", "abcx", "") == "x"
  expect merged("aba", "abax", "ab") == "abx"
}

test "moves combine unless no order honors both" {
  expect merged("abc", "cab", "abcx") == "cabx"
  expect merged("abcd", "bacd", "abdc") == "badc"
  expect merged("abc", "bac", "cab") == "cba"
  expect merged("abc", "bacx", "acb") == "acbx!"
}

test "an old order brings nothing back" {
  expect reorder(letters("bac"), letters("xcb")) == letters("xbc")
}

expect merge_set(letters("abc"), letters("bcd"), letters("abe")) == letters("bde")

type Letter = a | b | c | d

test "if only one side changed, the list is that side's" (
  before: List<Letter>,
  after: List<Letter>,
) {
  (base, changed) = (before.map(one => one.name).join(""), after.map(one => one.name).join(""))
  expect merged(base, changed, base) == changed
  expect merged(base, base, changed) == changed
  expect merged(base, changed, changed) == changed
}

fn some_of(word: Str) -> Text { letters(word).filter(_ => each(true, false)).join("") }

test "whatever either side removes, the later window's new first and last entries are outermost" {
  (first, own, last) = (some_of("x"), some_of("abc"), some_of("z"))
  (before, theirs, after) = (some_of("p"), some_of("abc"), some_of("q"))
  inner = before + letters(theirs).filter(letter => own.contains(letter)).join("") + after

  // A window that kept no entry doesn't show which end it added to.
  expected = if own.is_empty() { inner + first + last } else { first + inner + last }
  expect merged("abc", first + own + last, before + theirs + after) == expected
}

fn orders_of(word: Str) -> List<Text> {
  if word.is_empty() { return [""] }
  letters(word).flat_map(first => orders_of(word.replace(first, "")).map(rest => first + rest))
}

fn is_swapped(word: Str, pair: Str) -> Bool {
  word.find_or_end(pair[0]) > word.find_or_end(pair[1])
}

test "every two orders of four entries merge as a search of all orders says" {
  orders = orders_of("abcd")
  for mine in orders {
    for file in orders {
      honoring = orders.first_where(word => ["ab", "ac", "ad", "bc", "bd", "cd"].all(pair => {
        is_swapped(word, pair) == (is_swapped(mine, pair) or is_swapped(file, pair))
      }))

      expect merged("abcd", mine, file) == (honoring else "{file}!")
    }
  }
}
