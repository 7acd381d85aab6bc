import ./digests { Digester }
import ./fixtures { SoundDrives, disk_with_drives, label_for, labeled }
import ./records { Record }
import ./uncached { Uncached }

with Fs, Disk, FileInfo, FileControl = disk_with_drives(), Uncached = SoundDrives {}

// The two takes have the same size and sample, so only their checksums tell them apart.
table Version | ending: Str {
  absent      | ""
  first       | "1"
  second      | "2"
}

fn Version.footage(self) -> Text { "x".repeat(9_000) + @ending }

fn Version.digest(self) -> Digest {
  var digester = Digester(@footage().size)
  digester.add(@footage())
  digester.finish()
}

fn fit_of(card: Place, red: Place) -> Map<Text, Standing>? {
  var reader = Reader(card, 1s)
  load = Load.of_card(card, scans.scan(card, []).clips)
  (try contents_of(red, "A", [])).fit(load, edit reader, 1s)
}

test "a folder fits just if nothing clashes, and it's within the load or includes all of it" {
  (card, red) = (labeled("card", label_for("A", "Cam")), labeled("red", label_for("Red", "Ann")))
  var in_load = Set<Text>(), in_folder = Set<Text>(), has_clash = false
  for path in ["1.mov", "2.mov"] {
    (shot, held, recorded) = (each(Version.all), each(Version.all), each(Version.all))
    if shot is not :absent {
      Fs.files["card/{path}"] = shot.footage().into_bytes()
      in_load.add("{path} {shot}")
    }

    if held is not :absent { Fs.files["red/A/{path}"] = held.footage().into_bytes() }
    if recorded is not :absent {
      clips = Map.of_pairs([("{path}", recorded.digest())])
      records.add_to_record(red.folder, "A", Record { cards: ["A"], clips })
    }

    for version in [held, recorded] {
      if version is :absent { continue }
      in_folder.add("{path} {version}")
      if shot is not :absent and version != shot { has_clash = true }
    }
  }

  expect (fit_of(card, red) is not none)
    == (not has_clash and (in_load.has_all(in_folder) or in_folder.has_all(in_load)))
}

test "a clip that can't be compared lets no new clip into its folder" {
  (card, red) = (labeled("card", label_for("A", "Cam")), labeled("red", label_for("Red", "Ann")))
  for path in ["card/1.mov", "red/A/1.mov"] { Fs.files[path] = "one".bytes }
  _writer = io.open_to_write(each("card/1.mov", "red/A/1.mov"))
  expect (try fit_of(card, red))["1.mov"]
    is :unconfirmed(:source(:unfinished) | :target(:unfinished))

  Fs.files["card/2.mov"] = "two".bytes
  expect fit_of(card, red) is none
}

test "a folder that may hide another load takes no new clip" {
  (card, red) = (labeled("card", label_for("A", "Cam")), labeled("red", label_for("Red", "Ann")))
  Fs.files["card/1.mov"] = "one".bytes
  io.make_folders("red/A/inner")
  expect fit_of(card, red) is not none

  if each(false, true) {
    records.add_to_record(red.folder, "A/inner", Record { cards: ["B"] })
  } else {
    file_details.chmod("red/A/inner", 0)
  }

  expect fit_of(card, red) is none
}

test "a clip is found under the spelling that its drive gives it, if the drive ignores case" {
  (card, red) = (labeled("card", label_for("A", "Cam")), labeled("red", label_for("Red", "Ann")))
  ignores_case = each(false, true)
  Fs.ignores_case = ignores_case
  for path in ["card/DCIM/C1.MOV", "red/A/dcim/c1.mov"] { Fs.files[path] = "one".bytes }
  expect fit_of(card, red).map(fit => fit["DCIM/C1.MOV"] is :held)
    == if ignores_case { true } else { none }
}

test "a new folder is judged with no read, whose failure would pass for a bad record" {
  red = labeled("red", label_for("Red", "Ann"))
  reads = Fs.read.calls.size
  expect contents_of(red, "A", []) is not none and Fs.read.calls.size == reads
}
