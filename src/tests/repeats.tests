// Lists in which a repeated entry was added or removed.
import json
import server/scenarios { read_file, write_file }
import /src/main { expect_listed, expect_take_refused, machine, save_as, succeed, with_windows }

with Machine = machine()

// Reads "a - b" as a list of those strings.
fn strings(words: Str) -> Text { json.encode(words.words().map(word => copy word)) }

fn bar(words: Str) -> Text { "\{\"bar\":{strings(words)}}" }

fn expect_bar_waiting(current: Str, number: Int, waiting: Str) {
  expect json.normalize(try read_file("s")) == bar(current)
  expect succeed("clashes s").lines()[..3] == [
    "/bar",
    "  in the file: {strings(current)}",
    "  [{number}] from window 1: {strings(waiting)}",
  ]
}

test "a list clashes whole if both sides changed it, and a repeat was added or removed"
    with scenarios {
  (loaded, first, second) = each(
    ("cut - copy - paste", "cut - copy paste", "cut copy - paste"),
    ("cut copy - paste", "cut - copy - paste", "cut copy paste"),
    ("-I a -I b", "-I b", "-I a"),
    ("-I a", "-I a -I b", "-I a -I c"),
  )
  with_windows(bar(loaded), () => {
    write_file("s.rules", each(`{}`, `{"latest": ["/bar"]}`, `{"keys": {"/bar": "id"}}`))
    save_as(2, bar(first))
    save_as(1, bar(second))
    expect_bar_waiting(first, 1, second)
    if second == "-I a" { expect_take_refused(1, `"a" to /bar`) }
    _ = succeed(if second == "-I a" { "take s 1 --restore" } else { "take s 1" })
    expect json.normalize(try read_file("s")) == bar(second)
    expect_listed([])
  })
}

test "beside a clash over repeats, the rest of a save is merged, even another list's repeats"
    with scenarios {
  loaded = `{"bar":["cut","-","copy","-","paste"],"font":11,"menu":["a","-","b","-","c"]}`
  with_windows(loaded, () => {
    write_file("s.rules", `{"latest":["/bar"]}`)
    save_as(2, `{"bar":["cut","-","copy","paste"],"font":11,"menu":["new","a","-","b","-","c"]}`)
    save_as(1, `{"bar":["cut","copy","-","paste"],"font":14,"menu":["a","-","b","-","c","quit"]}`)
    expect read_file("s")
      == `{"bar":["cut","-","copy","paste"],"font":14,"menu":["new","a","-","b","-","c","quit"]}`
    expect_listed([
      "/bar",
      `  in the file: ["cut","-","copy","paste"]`,
      `  [1] from window 1: ["cut","copy","-","paste"]`,
    ])
  })
}

test "a list that waits for its repeats isn't won by a later save, nor is its order"
    with scenarios {
  (saved, merged) =
    each(("cut copy - paste x", "cut - copy paste x"), ("copy cut - paste", "cut - copy paste"))
  with_windows(bar("cut - copy - paste"), () => {
    write_file("s.rules", each(`{}`, `{"latest": ["/bar"]}`))
    save_as(2, bar("cut - copy paste"))
    save_as(1, bar("cut copy - paste"))
    write_file("s.rules", `{"latest": ["/bar"]}`)
    save_as(1, bar(saved))
    expect_bar_waiting(merged, 2, saved)
  })
}
