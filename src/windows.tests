import system { FakeDisk }

with Fs, Disk, FileInfo, FileControl = FakeDisk.new()

fn process(pid: Pid) -> ProcessId { ProcessId { pid, start_time: 5, boot: "first" } }

test "a copy that the ledger has lost is reported and kept" {
  io.save("s", `{"a": 0}`)
  place = places.locate("s")
  number = open(place, process(901))
  io.save(place.copy_file(number), `{"a": 1}`)
  io.remove(place.ledger())
  expect save(place, number) fails Unreadable { .. }
  expect close(place, number) fails Unreadable { .. }
  expect io.read_text(place.copy_file(number)) == `{"a": 1}` and io.read_text("s") == `{"a": 0}`
}

test "a window that another command has closed can be closed again" {
  place = places.locate("s")
  number = open(place, process(901))
  for _ in 0..2 { close(place, number) }
  expect all(place).is_empty()
}
