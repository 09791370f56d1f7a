// Lists in which a repeated entry was added or removed.
import io
import json
import random
import server/scenarios { read_file, write_file }
import /src/main { expect_listed, expect_take_refused, machine, save_as, succeed, with_windows }
import /src/settling
import ./support/fake_disk { clashes_in_ledger, expect_file, place, save, start }
import ./support/repeats_model { changes_a_repeat, entries_in }
import ./support/shorthand { file_of, letters, tabs }

with Machine = machine()

// Reads "a - b" as a list of those strings.
fn strings(words: Str) -> Text { json.encode(words.words().map(word => copy word)) }

fn bar(words: Str) -> Text { "\{\"bar\":{strings(words)}}" }

fn expect_bar_waiting(current: Str, number: Int, waiting: Str) {
  expect json.normalize(try read_file("s")) == bar(current)
  expect succeed("clashes s").lines()[..3] == [
    "/bar",
    "  in the file: {strings(current)}",
    "  [{number}] from window 1: {strings(waiting)}",
  ]
}

test "a list clashes whole if both sides changed it, and a repeat was added or removed"
    with scenarios {
  (loaded, first, second) = each(
    ("cut - copy - paste", "cut - copy paste", "cut copy - paste"),
    ("cut copy - paste", "cut - copy - paste", "cut copy paste"),
    ("-I a -I b", "-I b", "-I a"),
    ("-I a", "-I a -I b", "-I a -I c"),
  )
  with_windows(bar(loaded), () => {
    write_file("s.rules", each(`{}`, `{"latest": ["/bar"]}`, `{"keys": {"/bar": "id"}}`))
    save_as(2, bar(first))
    save_as(1, bar(second))
    expect_bar_waiting(first, 1, second)
    if second == "-I a" { expect_take_refused(1, `"a" to /bar`) }
    _ = succeed(if second == "-I a" { "take s 1 --restore" } else { "take s 1" })
    expect json.normalize(try read_file("s")) == bar(second)
    expect_listed([])
  })
}

test "beside a clash over repeats, the rest of a save is merged, even another list's repeats"
    with scenarios {
  loaded = `{"bar":["cut","-","copy","-","paste"],"font":11,"menu":["a","-","b","-","c"]}`
  with_windows(loaded, () => {
    write_file("s.rules", `{"latest":["/bar"]}`)
    save_as(2, `{"bar":["cut","-","copy","paste"],"font":11,"menu":["new","a","-","b","-","c"]}`)
    save_as(1, `{"bar":["cut","copy","-","paste"],"font":14,"menu":["a","-","b","-","c","quit"]}`)
    expect read_file("s")
      == `{"bar":["cut","-","copy","paste"],"font":14,"menu":["new","a","-","b","-","c","quit"]}`
    expect_listed([
      "/bar",
      `  in the file: ["cut","-","copy","paste"]`,
      `  [1] from window 1: ["cut","copy","-","paste"]`,
    ])
  })
}

test "a list that waits for its repeats isn't won by a later save, nor is its order"
    with scenarios {
  (saved, merged) =
    each(("cut copy - paste x", "cut - copy paste x"), ("copy cut - paste", "cut - copy paste"))
  with_windows(bar("cut - copy - paste"), () => {
    write_file("s.rules", each(`{}`, `{"latest": ["/bar"]}`))
    save_as(2, bar("cut - copy paste"))
    save_as(1, bar("cut copy - paste"))
    write_file("s.rules", `{"latest": ["/bar"]}`)
    save_as(1, bar(saved))
    expect_bar_waiting(merged, 2, saved)
  })
}

const by_id = `{"keys":{"/l":"id"},"latest":["/l"]}`

test "another kind of value doesn't win over a repeat that the file has gained or lost"
    with fake_disk {
  (current, wins) = each(("a--", false), ("a", false), ("a-b-", true))
  start(`{"latest":["/l"]}`, letters(if current == "a--" { "a-" } else { "a--" }), letters(current))
  save(`{"l":false}`)
  if wins { expect_file(`{"l":false}`) } else { expect_file(letters(current), "/l") }
}

test "once a clash over repeats is dropped, its window wins that list's order again"
    with fake_disk {
  start(`{"latest":["/l"]}`, letters("a-b-c"), letters("a-bc"))
  save(letters("ab-c"))
  settling.drop(place(), if each(false, true) { none } else { [1] })
  save(letters("ba-c"))
  expect_file(letters("ba-c"))
}

test "a keyed list's members wait with its separators, even beside a repeated identity"
    with fake_disk {
  bars = [tabs("a1"), tabs("a5"), tabs(each("a9", "a9 a2"))].map(text => text.replace("]", `,"-"]`))
  start(by_id, bars[0].replace("[", `["-",`), bars[1])
  save(bars[2])
  expect_file(bars[1], "/l")
}

// Mostly separators and other plain entries. Under a key, the objects have identities.
fn any_bar(edit rng: random.Rng) -> List<Text> {
  rng.sample([`"-"`, `"-"`, `"-"`, `"a"`, `"a"`, `"b"`, `{"id":1}`, `{"id":2}`], rng.below(7))
}

fn bar_text(bar: [Text]) -> Text { file_of(bar.join(",")) }

fn file_bar() -> List<Text> { entries_in(io.read_text("s")) }

fn is_waiting_whole(window: Int, bar: [Text]) -> Bool {
  clashes_in_ledger().any(clash => {
    clash.windows.has(window)
      and clash.offer.part is :value
      and entries_in(clash.offer.excerpt) == bar
  })
}

test "adding or removing a repeat is in the file or waiting, and no later save undoes it" (
  seed: u64,
) with fake_disk {
  set_time_limit(120s)
  var rng = random.new(seed)
  loaded = any_bar(edit rng)
  start(`{}`, bar_text(loaded), bar_text(loaded))
  var saved = List.filled(2, loaded)
  for step in 0..12 {
    io.save("s.rules", [`{}`, `{"latest":["/l"]}`, `{"keys":{"/l":"id"}}`, by_id][rng.below(4)])
    seat = rng.below(2)
    (base, before) = (copy saved[seat], file_bar())
    (was_waiting, only_adds) = (is_waiting_whole(seat + 1, base), rng.chance(0.4))
    mine = if only_adds { base + ["\"new {step}\""] } else { any_bar(edit rng) }
    saved[seat] = mine
    save(bar_text(mine), seat + 1)

    (after, is_waiting) = (file_bar(), is_waiting_whole(seat + 1, mine))
    if changes_a_repeat(base, before, mine) { expect after == before }
    if changes_a_repeat(base, mine, before) { expect after == mine or is_waiting }

    // A list that waits goes on waiting, and no other does.
    if was_waiting and only_adds {
      expect is_waiting and after.filter(entry => entry != mine.last()) == before
    }

    if is_waiting and not was_waiting {
      expect before != base
      expect changes_a_repeat(base, before, mine) or changes_a_repeat(base, mine, before)
    }

    if rng.chance(0.2) { settling.drop(place(), none) }
  }
}

test "a value that isn't a list waits for one list's repeats, and wins another" with scenarios {
  with_windows(`{"bar": ["cut", "-", "copy", "-", "paste"], "menu": ["a", "b"]}`, () => {
    write_file("s.rules", `{"latest":["/bar","/menu"]}`)
    save_as(2, `{"bar":["cut","-","copy","paste"],"menu":["a"]}`)
    save_as(1, `{"bar":false,"menu":false}`)
    expect read_file("s") == `{"bar": ["cut", "-", "copy", "paste"], "menu": false}`
    expect_listed([
      "/bar",
      `  in the file: ["cut","-","copy","paste"]`,
      "  [1] from window 1: false",
    ])
  })
}
