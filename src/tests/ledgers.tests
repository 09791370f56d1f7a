// Ledgers that were deleted, or written by an earlier release.
import json
import server/scenarios { main_host, read_file, remove_file, run_command, write_file }
import /src/main { copy_of, expect_listed, machine, save_as, succeed, with_file, write_copy }

with Machine = machine()

test "an older window's save isn't merged as a new window's, once the ledger is gone"
    with scenarios {
  loaded = `{"theme": "plain", "recent": ["a", "b"]}`
  with_file(loaded, () => {
    older = succeed("open s --pid 901").trim()
    _ = succeed("open s --pid 902")
    write_copy(2, `{"theme": "dark", "recent": ["b"]}`)
    _ = succeed("close s --pid 902")
    for path in [copy_of(1), "s.windows/ledger.json"] { remove_file(path) }
    main_host().edit_disk(disk => disk.folders.retain((path, _) => not path.contains("s.windows")))

    _ = succeed("open s --pid 903")
    expect succeed("status s").starts_with("window 1 (process 903, ")
    write_file(older.trim_prefix("/here/"), loaded)
    _ = succeed("close s --pid 903")
    expect read_file("s") == `{"theme": "dark", "recent": ["b"]}`

    outcome = run_command(each("save s --pid 901", "close s --pid 901"))
    expect outcome.exit_code == 1 and outcome.stderr.contains("{older} has to be merged by hand")
    expect read_file(older) == loaded
  })
}

const untagged_ledger = `
  {"ledger": {"last_window": 1, "windows": [
    {"number": 1, "owners": [{"pid": 901, "start_time": 5, "boot": "first"}], "base": "{\"a\": 0}"}
  ]}}
  `

test "a window that was opened before there were tags still works" with scenarios {
  with_file(`{"a": 0, "b": 0}`, () => {
    write_file("s.windows/ledger.json", untagged_ledger)
    write_file("s.windows/1/s", `{"a": 1}`)
    _ = succeed("open s --pid 902")
    save_as(2, `{"a": 0, "b": 2}`)
    expect succeed("open s --pid 901") == "/here/s.windows/1/s\n"
    _ = succeed("close s --pid 901")
    expect read_file("s") == `{"a": 1, "b": 2}` and read_file("s.windows/1/s") is none
  })
}

// Window 1 has a group waiting, in which it added the tab c, and a list that clashed over its
// repeats.
const ledger_with_repeats = `
  {"ledger":{
    "windows":[{
      "number":1,"tag":3343685852568352752,
      "owners":[{"pid":901,"start_time":5,"boot":"an earlier boot"}],
      "base":"{\"p\":{\"w\":0,\"tabs\":[{\"id\":\"a\"},{\"id\":\"c\"}]},\"bar\":[\"cut\",\"copy\",\"-\",\"paste\"]}"
    }],
    "last_window":1,
    "clashes":{
      "list":[
        {"number":1,"windows":[1],"offer":{
          "subject":{"name":"panel","roots":["/p"]},"part":"value",
          "excerpt":"{\n  \"p\": {\"w\":0,\"tabs\":[{\"id\":\"a\"},{\"id\":\"c\"}]}\n}\n"
        }},
        {"number":2,"windows":[1],"offer":{
          "subject":{"name":"/bar","roots":["/bar"]},"part":"value",
          "excerpt":"{\n  \"bar\": [\"cut\",\"copy\",\"-\",\"paste\"]\n}\n"
        }}
      ],
      "last_number":2,
      "added":{
        "waiting":[[[1,"/p/tabs"],["{\"id\":\"c\"}"]]],
        "replaced":[[[1,"/p/tabs"],{"objects":[],"by":"id"}]],
        "unclear":[[1,"/bar"]]
      }
    }
  }}
  `

test "a ledger keeps its waiting additions, and its clash over repeats" with scenarios {
  with_file(`{"p":{"w":5,"tabs":[{"id":"a"}]},"bar":["cut","-","copy","paste"]}`, () => {
    write_file("s.rules", `{"groups":{"panel":["/p"]},"keys":{"/p/tabs":"id"},"latest":["/bar"]}`)
    write_file("s.windows/ledger.json", ledger_with_repeats)
    panel = `"p":{"w":0,"tabs":[{"id":"a"},{"id":"c"}]}`
    write_file(
      "s.windows/1-2e6728913ad5f7f0/s",
      `{@,"bar":["cut","copy","-","paste","x"]}`.replace("@", panel),
    )
    _ = succeed("recover s")
    expect read_file("s")
      == `{"p":{"w":5,"tabs":[{"id":"a"}]},"bar":["cut","-","copy","paste","x"]}`
    expect_listed([
      "panel",
      `  in the file: /p/w = 5, /p/tabs = [{"id":"a"}]`,
      `  [1] from window 1: /p/w = 0, /p/tabs = [{"id":"a"},{"id":"c"}]`,
      "/bar",
      `  in the file: ["cut","-","copy","paste","x"]`,
      `  [3] from window 1: ["cut","copy","-","paste","x"]`,
    ])

    _ = succeed("take s 1")
    expect json.normalize(try read_file("s"))
      == json.normalize(`{@,"bar":["cut","-","copy","paste","x"]}`.replace("@", panel))
  })
}
