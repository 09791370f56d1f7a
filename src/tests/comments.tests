// Comments in an array inside an entry.
import server/scenarios { read_file, write_file }
import /src/main { expect_listed, machine, save_as, succeed, with_windows }

with Machine = machine()

const commented_project = `
  {"font": 11, "projects": [{"name": "web", "exclude": [
    // build output
    "dist", // safe to delete
    "logs"
  ]}]}
  `

const by_name = `{"keys": {"/projects": "name"}}`

test "a commented item is removed from an entry's array, with or without a key" with scenarios {
  with_windows(commented_project, () => {
    write_file("s.rules", each(by_name, `{}`))
    saved = commented_project.replace("11", "14").replace("  \"dist\", // safe to delete\n", "")
    save_as(1, saved)
    expect read_file("s") == saved and not saved.contains("dist")
  })
}

test "a take removes a commented item from an entry's array" with scenarios {
  loaded = commented_project.replace("[\n  // build output", "[ // skipped")
  with_windows(loaded, () => {
    write_file("s.rules", by_name)
    save_as(2, `{"font":11,"projects":[{"name":"web","exclude":["dist","logs","tmp"]}]}`)
    save_as(1, `{"font":11,"projects":[{"name":"web","exclude":["logs"]}]}`)
    _ = succeed("take s 1 --restore")
    expect read_file("s") == loaded.replace("  \"dist\", // safe to delete\n", "")
    expect_listed([])
  })
}
