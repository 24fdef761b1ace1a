import system { FakeDisk }

with Fs, Disk, FileInfo, FileControl = FakeDisk.new()

fn record_of(lines: List<Text>) -> Record { Record { seed: 2, lines, fingerprint: 7 } }

fn saved(lines: List<Text>) -> SaveFile {
  var file = SaveFile.open("bath.save")
  file.keep(record_of(lines))
  file
}

fn lines_on_disk() -> List<Text>? { SaveFile.open("bath.save").record?.lines }

test "a record is read back as it was kept" (record: Record) {
  var file = SaveFile.open("bath.save")
  expect file.record is none
  file.keep(record)
  expect SaveFile.open("bath.save").record == record
}

test "a file that's empty, cut short, added to or changed in any bit is refused" {
  whole = encode(record_of(["blib", "", "буль"]))
  var spoilt: List<List<u8>> = [whole + [0], whole + whole, copy "soap\nmilk\n".bytes]
  for at in 0..whole.size {
    spoilt.push(copy whole[..at])
    for bit in 0..8 {
      var flipped = copy whole
      flipped[at] ^= u8(1 << bit)
      spoilt.push(flipped)
    }
  }

  for contents in spoilt {
    Fs.files["bath.save"] = contents
    expect SaveFile.open("bath.save") fails Problem.not_a_game
  }
}

test "a file that has become something else is never saved over" {
  var file = saved(["blib"])
  other = each("", "soap\nmilk\n", mark)
  Fs.files["bath.save"] = other.bytes
  expect file.keep(record_of(["blib", "zing"])) fails Problem.taken_over
  expect file.keep(record_of(["blib"])) fails Problem.not_a_game
  expect Fs.files["bath.save"] == other.bytes
}

test "nor is one that has been made since it was found to be missing" {
  var file = SaveFile.open("bath.save")
  other = each(copy "soap\n".bytes, encode(record_of(["zing"])))
  Fs.files["bath.save"] = other
  expect file.keep(record_of([])) fails Problem.taken_over
  expect Fs.files["bath.save"] == other
}

test "a sitting that another has played on from can say goodbye, but can't add a line" {
  var stale = saved(["blib"])
  _ = saved(["blib", "zing"])
  stale.keep(record_of(["blib"]))
  expect stale.keep(record_of(["blib", "glug"])) fails Problem.taken_over
  expect lines_on_disk() == ["blib", "zing"]
}

test "it can't say that its game is saved if the file now has another" {
  var stale = saved(["blib"])
  other = each(record_of([]), record_of(["zing"]), Record { ..record_of(["blib"]), seed: 3 })
  Fs.files["bath.save"] = encode(other)
  expect stale.keep(record_of(["blib"])) fails Problem.taken_over
}

test "a file that has been removed is made again" {
  var file = saved(["blib"])
  io.remove("bath.save")
  lines: List<Text> = each(["blib"], ["blib", "zing"])
  file.keep(record_of(lines))
  expect lines_on_disk() == lines
}

test "on a full disk the last save stays, and is enough for a goodbye" {
  var file = saved(["blib"])
  Fs.free_bytes = 0
  expect file.keep(record_of(["blib", "zing"])) fails Problem.unwritable(:full)
  file.keep(record_of(["blib"]))
  expect lines_on_disk() == ["blib"]
}

test "a file that can't be read isn't taken to be missing" {
  _ = saved(["blib"])
  Fs.denied = ["bath.save"]
  expect SaveFile.open("bath.save") fails Problem.unreadable(:denied)
}
