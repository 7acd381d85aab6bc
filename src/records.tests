import ./fixtures { disk_with_drives }

with Fs, Disk, FileInfo, FileControl = disk_with_drives()

fn record_of(card: Str, clips: [(Str, Int)]) -> Record {
  var record = Record { cards: [card] }
  for (path, size) in clips {
    record.clips[path] = Digest { size, sample: 7, sha256: "ab" }
  }

  record
}

test "any record reads back" (record: Record) { expect decode(record.encode()) == record }

test "a record is saved in the form that later releases have to read" {
  expect record_of("A", [("DCIM/1.mov", 3)]).encode().lines()[0]
    == `{"cards":["A"],"clips":{"DCIM/1.mov":{"size":3,"sample":7,"sha256":"ab"}}}`
}

test "a record is damaged if any byte is wrong, missing or extra" {
  saved = record_of("A", [("1.mov", 3)]).encode().into_bytes()
  for at in 0..saved.size {
    var flipped = copy saved
    flipped[at] ^= 1
    expect decode(flipped) fails BadRecord.damaged
    expect decode(saved[..at]) fails BadRecord.damaged
  }

  expect decode(concat([saved, "\n"])) fails BadRecord.damaged
}

test "adding to a record keeps its cards and its entries as they were" {
  red = io.Folder.open_to_edit("red")
  expect read_record(red, "A") is none
  add_to_record(red, "A", record_of("Z", []))
  add_to_record(red, "A", record_of("A", [("1.mov", 1), ("2.mov", 2)]))
  add_to_record(red, "A", record_of("a", [("2.mov", 9), ("3.mov", 3)]))
  add_to_record(red, "A", record_of("B", []))
  all_three = record_of("A", [("1.mov", 1), ("2.mov", 2), ("3.mov", 3)])
  expect read_record(red, "A") == Record { ..all_three, cards: ["A", "B"] }
}

test "a bad record is never replaced" {
  red = io.Folder.open_to_edit("red")
  Fs.files["red/A/.lastcopy.record"] = "junk".bytes
  expect add_to_record(red, "A", record_of("A", [("1.mov", 1)])) fails io.Error { .. }
  expect red.read_text("A/.lastcopy.record") == "junk"
}
