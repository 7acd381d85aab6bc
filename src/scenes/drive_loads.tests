// `copy` from one drive to another: its loads go first, and then its loose files.
import server/scenarios { main_host, read_file, run_command, write_file }
import ../uncached { Uncached }
import ./helpers/crews { with_crew, with_pooled_crew }
import ./helpers/footage {
  add_to_record, evening, footage_in, morning, paths_in, record_in, recorded_in, shoot,
}
import ./helpers/machine { FakeDrives, deny_only, make_folder, mount, move }
import ./helpers/runs { all_is_not_well, expect_lines, expect_success }

with Uncached = FakeDrives {}

test "a drive's loads go first, each to a folder of its own and with its record" with scenarios {
  with_crew(() => {
    shoot(morning)
    expect_success(["copy card red"])
    shoot(evening)
    expect_success(["copy card red", "copy card blue 1.mov"])
    write_file("red/0 notes", "wrap at six")
    expect_lines("copy red blue", 0, [
      "copied red/A/1.mov to blue/A.2/1.mov",
      "copied red/A/2.mov to blue/A.2/2.mov",
      "copied red/A/cam.ini to blue/A.2/cam.ini",
      "copied red/A.2/3.mov to blue/A/3.mov",
      "copied red/A.2/cam.ini to blue/A/cam.ini",
      "copied red/0 notes to blue/0 notes",
      "6 clips copied, 1 already there, 0 not copied.",
    ])

    expect record_in("blue/A.2") == record_in("red/A")
    expect_lines("copy red blue", 0, ["0 clips copied, 7 already there, 0 not copied."])

    // Only a load that has a clip to copy goes.
    expect_success(["copy red green A.2/3.mov"])
    expect paths_in("green") == ["A.2/3.mov"] and record_in("green/A") is none
    expect record_in("green/A.2") == record_in("red/A.2")
  })
}

test "a clip that no longer matches its record is copied, but not into its load" with scenarios {
  (rot, is_there) = (each("am tw0\n", "am"), each(false, true))
  with_crew(() => {
    shoot(morning)
    expect_success(["copy card red", if is_there { "copy card blue" } else { "copy card green" }])
    write_file("red/A/2.mov", rot)
    result = run_command("copy red blue")
    expect result.exit_code == 0
    expect result.stdout.contains("copied red/A/2.mov to blue/Red.2/A/2.mov\n")
    expect result.stdout.contains(if is_there { ", 2 already there" } else { "3 clips copied" })
    expect read_file("blue/A/2.mov") == if is_there { "am two\n" } else { none }
    expect record_in("blue/A") == record_in("red/A")
  })
}

test "a drive's load goes around a file, a mount or a load above its folder" with scenarios {
  obstacle = each("none", "file", "mount", "load")
  with_crew(() => {
    shoot(morning)
    expect_success(["copy card red", "copy card green"])
    make_folder("red/day")
    move("red/A", "red/day/am")
    match obstacle {
      "file" => write_file("blue/day", "")
      "mount" => mount("blue/day")
      "load" => {
        shoot(evening)
        expect_success(["copy card blue"])
        move("blue/A", "blue/day")
      }
      else => write_file("blue/day/am/notes", "")
    }

    expect_success(["copy red blue"])
    folder = if obstacle == "none" { "blue/day/am.2" } else { "blue/Red.2/day/am" }
    expect footage_in(folder) == footage_in("green/A") and record_in(folder) == record_in("green/A")
  })
}

test "what a killed copier left stays apart from other loads on the next drive" with scenarios {
  with_crew(() => {
    for (drive, name) in [("red", "1.mov"), ("green", "2.mov")] {
      add_to_record("{drive}/A", Map())
      write_file("{drive}/A/{name}", "take")
      expect_success(["copy {drive} blue"])
    }

    expect paths_in("blue") == ["A.2/2.mov", "A/1.mov"] and recorded_in("blue/A").is_empty()
  })
}

test "the clips beside a bad record go as other files, and an unreadable one is reported"
    with scenarios {
  is_unreadable = each(false, true)
  with_crew(() => {
    shoot(morning)
    expect_success(["copy card red"])
    write_file("red/A/.lastcopy.record", "junk")
    if is_unreadable { deny_only(["red/A/.lastcopy.record"]) }

    result = run_command("copy red blue")
    expect result.exit_code == if is_unreadable { 1 } else { 0 }
    expect result.stdout.count("not copied red/A/.lastcopy.record") == result.exit_code
    expect footage_in("blue/A") == footage_in("card") and record_in("blue/A") is none
  })
}

test "a drive's other files are never added to a recorded folder, but may be there already"
    with scenarios {
  with_crew(() => {
    shoot(morning)
    expect_success(["copy card blue 1.mov"])
    for (path, contents) in morning[..2] { write_file("red/A/{path}", contents) }
    write_file("red/A/sound/1.wav", "room tone")
    write_file("red/B/1.mov", "one")
    expect_lines("copy red blue", 0, [
      "copied red/A/2.mov to blue/Red.2/A/2.mov",
      "copied red/A/sound/1.wav to blue/Red.2/A/sound/1.wav",
      "copied red/B/1.mov to blue/B/1.mov",
      "3 clips copied, 1 already there, 0 not copied.",
    ])

    expect not main_host().edit_disk(disk => disk.is_folder("blue/A/sound"))
  })
}

test "copy passes on a damaged clip, a blank record and a bad one, and only check tells"
    with scenarios {
  with_pooled_crew(() => {
    shoot([("1.mov", "am\n")])
    expect_success(["copy card red"])
    write_file("red/A/1.mov", "aM\n")
    add_to_record("red/B", Map())
    write_file("red/B/2.mov", "pm\n")
    write_file("blue/B/3.mov", "eve\n")
    write_file("red/C/.lastcopy.record", "junk\n")
    write_file("red/C/4.mov", "four\n")
    expect_lines("copy red blue", 0, [
      "copied red/B/2.mov to blue/B.2/2.mov",
      "copied red/A/1.mov to blue/Red.2/A/1.mov",
      "copied red/C/4.mov to blue/C/4.mov",
      "3 clips copied, 0 already there, 0 not copied.",
    ])

    expect_lines("check red blue", 1, [
      "red/A: 1 clip, 0 missing, 1 damaged, 1 short",
      "  damaged 1.mov",
      "  short 1.mov: verified on no drive, but needs 2 drives and 2 keepers",
      "red/C: bad record",
      "red: 2 files in no record",
      "blue/A: 1 clip, 1 missing, 0 damaged, 1 short",
      "  short 1.mov: verified on no drive, but needs 2 drives and 2 keepers",
      "blue: 4 files in no record",
      all_is_not_well,
    ])
  })
}
