// Every command passes over the litter that laptops leave.
import sim
import server/scenarios {
  CommandResult, read_file, read_file_bytes, remove_file, run_command, write_file,
}
import ../digests { Digest }
import ../uncached { Uncached }
import ./helpers/crews { with_checked_crew, with_crew, with_pooled_crew }
import ./helpers/footage { add_to_record, paths_in, recorded_in, sha_of, shoot }
import ./helpers/machine { FakeDrives, all_files, put, remove_tree }
import ./helpers/runs {
  all_is_well, at_each_file_operation, expect_lines, expect_refusal, expect_success,
}

with Uncached = FakeDrives {}

const card_litter: [(Str, Str)] = [
  (".DS_Store", "view 1\n"),
  ("DCIM/._1.mov", "tags\n"),
  ("DCIM/THUMBS.DB", "thumbs\n"),
  (".fseventsd/fseventsd-uuid", "mount 1\n"),
  (".Spotlight-V100/VolumeConfiguration.plist", "index\n"),
  (".Trashes/501/.DS_Store", "view 2\n"),
  ("$RECYCLE.BIN/desktop.ini", "icon\n"),
  ("System Volume Information/IndexerVolumeGuid", "guid\n"),
]

test "litter isn't copied, counted or cleared, and sends no load to another folder" with scenarios {
  with_pooled_crew(() => {
    shoot([("DCIM/1.mov", "take one\n"), (".cam.ini", "25p\n")])
    for (path, contents) in card_litter { write_file("card/{path}", contents) }
    expect_lines("copy card red", 0, [
      "copied card/.cam.ini to red/A/.cam.ini",
      "copied card/DCIM/1.mov to red/A/DCIM/1.mov",
      "2 clips copied, 0 already there, 0 not copied.",
    ])

    write_file("card/DCIM/2.mov", "take two\n")
    write_file("card/.fseventsd/fseventsd-uuid", "mount 2\n")
    write_file("red/A/.DS_Store", "view 3\n")
    write_file("red/A/DCIM/desktop.ini", "icon\n")
    write_file("red/.fseventsd/fseventsd-uuid", "mount 3\n")
    expect_lines("copy card red", 0, [
      "copied card/DCIM/2.mov to red/A/DCIM/2.mov",
      "1 clip copied, 2 already there, 0 not copied.",
    ])

    expect_lines("copy red blue", 0, [
      "copied red/A/.cam.ini to blue/A/.cam.ini",
      "copied red/A/DCIM/1.mov to blue/A/DCIM/1.mov",
      "copied red/A/DCIM/2.mov to blue/A/DCIM/2.mov",
      "3 clips copied, 0 already there, 0 not copied.",
    ])

    expect_lines("status card red blue", 0, [
      "card (card A, kept by Cam):",
      "card is safe to reuse: 3 clips verified.",
    ])

    var left = all_files()
    expect_lines("clear card red blue", 0, [
      "card (card A, kept by Cam):",
      "  removed .cam.ini: verified on Red (Ann), Blue (Bo)",
      "  removed DCIM/1.mov: verified on Red (Ann), Blue (Bo)",
      "  removed DCIM/2.mov: verified on Red (Ann), Blue (Bo)",
      "card is safe to reuse: it has no clips.",
    ])

    for path in recorded_in("red/A") { _ = left.swap_remove("card/{path}") }
    expect all_files() == left
    expect_refusal("copy card red .DS_Store", "no clip")
  })
}

test "a card with litter's name isn't copied into litter" with scenarios {
  with_crew(() => {
    expect_success(["label card --drive 'System Volume Information' --keeper Cam --card"])
    put("1.mov", "one", ["card"])
    expect_success(["copy card red", "copy red blue", "status card red blue"])
    expect paths_in("red") == ["System Volume Information.2/1.mov"]
  })
}

test "litter that goes at any point of a copy sends no load to another folder" with scenarios {
  path = each("red/A/.DS_Store", "red/A/.fseventsd", "card/._1.mov")
  with_checked_crew(() => {
    write_file("card/2.mov", "two")
    record = read_file("red/A/.lastcopy.record") else panic("the first copy left a record")
    at_each_file_operation(pause => {
      write_file(if path.ends_with(".fseventsd") { "{path}/0001" } else { copy path }, "litter")
      (result, removed) = pause.run("copy card red", 1s, _ => remove_tree(path))
      expect result == CommandResult {
        stdout: "copied card/2.mov to red/A/2.mov\n1 clip copied, 1 already there, 0 not copied.\n",
      }

      if removed is none { return :done }
      remove_file("red/A/2.mov")
      write_file("red/A/.lastcopy.record", record)
      :next
    })
  })
}

test "litter in a clip's place is left alone, and sends no load to another folder" with scenarios {
  (clip, in_the_way) = each((".Trashes", ".Trashes/501/x"), ("._old/takes/2.mov", "._old"))
  with_checked_crew(() => {
    write_file("card/{clip}", "two")
    write_file("red/A/{in_the_way}", "litter")
    expect_lines("copy card red", 1, [
      "not copied card/{clip}: its copy in red has a laptop's litter in its place",
      "0 clips copied, 1 already there, 1 not copied.",
    ])

    expect read_file("red/A/{in_the_way}") == "litter"
    remove_tree("red/A/{in_the_way.cut('/').0}")
    expect_success(["copy card red"])
    expect read_file("red/A/{clip}") == "two"
  })
}

test "a killed copier's leftover isn't taken for litter, even if its name begins with ._"
    with scenarios {
  with_crew(() => {
    write_file("card/_DSC0001.MOV", "one")
    var has_left_one = false
    at_each_file_operation(pause => {
      remove_tree("red/A")
      write_file("red/A/._DSC0001.MOV", "tags")
      (_, killed) = pause.run("copy card red", 1s, caller => sim.kill(caller))
      if killed is none { return :done }
      if all_files().any((path, _) => path.starts_with("red/A/._DSC0001.MOV.")) {
        has_left_one = true
        expect run_command("clear red").stdout.contains("is an unfinished copy")
      }

      expect_success(["copy card red"])
      expect paths_in("red") == ["A/_DSC0001.MOV"] and read_file("red/A/._DSC0001.MOV") == "tags"
      :next
    })

    expect has_left_one
  })
}

// Saved when lastcopy still took litter for clips, for a card with 1.mov and two pieces of litter.
const littered_record = concat([
  `{"cards":["A"],"clips":{".DS_Store":{"size":7,"sample":11340789799774066982,"sha256":"c5c507cd680ce9c3b89b761a5fa5af0a7ee292eece71e205a22eaf589fcc6dfb"},`,
  `".fseventsd/fseventsd-uuid":{"size":8,"sample":12038741821780249316,"sha256":"caeaffaf0ee8d95e541396526d4469c5ae1d9d3543ca760e8b3929c0209cc5a8"},`,
  `"1.mov":{"size":9,"sample":8951227479874479963,"sha256":"83ce8fcad0675bdf6f2f2796b14c933f686d0a665fc1d7c3dffb124064afbb88"}}}`,
  "\n276c06a7954ca9c6db1d8a6740717dedab5ac0b1a5c2b9bc20e019f586c9ba32\n",
])

test "litter in an old record is passed over, and stays there" with scenarios {
  with_pooled_crew(() => {
    for drive in ["red", "blue"] { write_file("{drive}/A/.lastcopy.record", littered_record) }
    put("1.mov", "take one\n", ["red/A", "blue/A"])
    write_file("red/A/.DS_Store", "view 9\n")
    write_file("red/A/.fseventsd/fseventsd-uuid", "mount 1\n")
    write_file("blue/.DS_Store", "view 4\n")
    write_file("blue/Thumbs.db.mov", "a test shot\n")
    expect_lines("check red blue", 0, [
      "red/A: 1 clip, 0 missing, 0 damaged, 0 short",
      "blue/A: 1 clip, 0 missing, 0 damaged, 0 short",
      "blue: 1 file in no record",
      all_is_well,
    ])

    shoot([("1.mov", "take one\n"), ("2.mov", "take two\n")])
    write_file("card/.fseventsd/fseventsd-uuid", "mount 5\n")
    expect_lines("copy card red", 0, [
      "copied card/2.mov to red/A/2.mov",
      "1 clip copied, 1 already there, 0 not copied.",
    ])

    expect recorded_in("red/A") == [".DS_Store", ".fseventsd/fseventsd-uuid", "1.mov", "2.mov"]
  })
}

test "a drive passes on an old record without its litter" with scenarios {
  with_crew(() => {
    write_file("red/A/.lastcopy.record", littered_record)
    write_file("red/A/1.mov", "take one\n")
    write_file("red/A/.DS_Store", "view 1\n")
    expect_lines("copy red blue", 0, [
      "copied red/A/1.mov to blue/A/1.mov",
      "1 clip copied, 0 already there, 0 not copied.",
    ])

    expect recorded_in("blue/A") == ["1.mov"]
    expect_lines("copy blue red", 0, ["0 clips copied, 1 already there, 0 not copied."])
    expect read_file_bytes("red/A/.lastcopy.record") == littered_record
  })
}

// Adds an entry to a folder's record, as lastcopy did when it still took litter for clips.
fn record_litter(folder: Str, path: Str) {
  clips = Map.of_pairs([("{path}", Digest { size: 6, sample: 7, sha256: sha_of("litter") })])
  add_to_record(folder, clips)
}

test "a record of nothing but litter counts as a blank one, and keeps its entries" with scenarios {
  with_crew(() => {
    for folder in ["red/A", "green/A", "green/0"] { record_litter(folder, ".DS_Store") }
    expect_refusal("check red green", "no record")

    // A copier was killed in red/A.
    write_file("red/A/2.mov", "pm")
    shoot([("1.mov", "am")])
    expect_success(["copy card green", "copy red green"])
    expect paths_in("green") == ["A.2/2.mov", "A/1.mov"]
    expect recorded_in("green/A") == [".DS_Store", "1.mov"]
  })
}
