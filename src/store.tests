import system { FakeDisk }

with Fs, Disk, FileInfo, FileControl = FakeDisk.new()

const next = Ledger { last_window: 1 }

fn replace_file(place: Place) {
  var turn = open(place)
  turn.commit_with_file(next, copy "old".bytes, "new")
}

test "whenever the power fails, the file and the ledger change together" {
  io.save("s", "old")
  place = places.locate("s")
  changes = each(0..=30)
  Disk.power_loss_after = changes
  has_finished = {
    replace_file(place)
    true
  } catch _ {
    false
  }

  Disk.restart(each(0..8))
  is_new = io.read_text("s") == "new"
  expect is_new or (io.read_text("s") == "old" and not has_finished)
  expect has_finished or changes < 30

  io.save("s", "edited by hand")
  expect (open(place).ledger == next) == is_new
  expect io.read_text("s") == "edited by hand" and not io.exists(place.draft())
}

test "an edit that didn't take the lock isn't overwritten" {
  io.save("s", "edited by hand")
  place = places.locate("s")
  expect replace_file(place) fails Overtaken {}
  expect open(place).ledger == Ledger {} and io.read_text("s") == "edited by hand"
}

test "a damaged ledger isn't taken for an empty one" {
  Fs.files["s.windows/ledger.json"] = []
  expect open(places.locate("s")) fails Unreadable { .. }
}

test "a ledger whose next number would overflow is refused" {
  Fs.files["s.windows/ledger.json"] = each(
    `{"ledger": {"last_window": 9223372036854775807}}`,
    `{"ledger": {}, "after_rename": {"clashes": {"last_number": 9223372036854775807}}}`,
  ).bytes
  expect open(places.locate("s")) fails Unreadable { reason: "its numbering is damaged", .. }
}

// It has every field that a release has written.
const full_ledger = `
  {"ledger":{
    "windows":[{
      "number":1,"tag":7,
      "owners":[{"pid":1,"start_time":5,"boot":"b"},{"pid":2,"start_time":6,"boot":"b"}],
      "program":{"pid":2,"start_time":6,"boot":"b"},
      "base":"{}"
    },{"number":2,"owners":[],"base":"{}"}],
    "last_window":2,
    "clashes":{
      "list":[
        {"number":1,"windows":[1],"offer":{
          "subject":{"name":"/l","roots":["/l"]},"part":"order","excerpt":"{}","key_member":"id"
        }},
        {"number":2,"windows":[1,2],"offer":{
          "subject":{"name":"/l","roots":["/l"]},
          "part":{"entry":{"by":"id","identity":"[id=1]","member":"x"}},
          "excerpt":"{}"
        }}
      ],
      "last_number":2,
      "added":{
        "waiting":[[[1,"/l"],["1"]],[[2,"/l"],["{}"]]],
        "replaced":[[[2,"/l"],{"objects":["{}"],"by":"id"}]],
        "unclear":[[1,"/l"],[1,"/m"]]
      }
    }
  }}
  `

test "a ledger is written as earlier releases spell it, so a `run` of theirs can still read it" {
  Fs.files["s.windows/ledger.json"] = full_ledger.bytes
  place = places.locate("s")
  write_ledger(place, read_ledger(place))
  expect io.read_text(place.ledger()) == full_ledger.words().list().join("")
}
