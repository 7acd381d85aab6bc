// Each load of a card gets one folder, and a record.
import server/scenarios { main_host, read_file, remove_file, run_command, write_file }
import ../uncached { Uncached }
import ./helpers/crews { with_crew }
import ./helpers/footage { evening, footage_in, morning, paths_in, recorded_in, shoot }
import ./helpers/machine { FakeDrives, copy_onto, deny_only, make_folder, move }
import ./helpers/runs { expect_lines, expect_success }

with Uncached = FakeDrives {}

test "each load of a card gets a folder, and a record of all its clips" with scenarios {
  with_crew(() => {
    expect_lines("copy card red", 0, ["0 clips copied, 0 already there, 0 not copied."])
    expect not main_host().edit_disk(disk => disk.is_folder("red/A"))

    shoot(morning)
    expect_success(["copy card red 2.mov"])
    expect paths_in("red") == ["A/2.mov"] and recorded_in("red/A") == paths_in("card")

    // Only the record shows that A is another load's.
    shoot([("1.mov", "pm one\n"), ("2.mov", "am two\n"), ("cam.ini", "25p\n")])
    expect_success(["copy card red"])
    expect paths_in("red/A") == ["2.mov"] and footage_in("red/A.2") == footage_in("card")
  })
}

test "a topped-up or partly cleared card goes on in its folder, wherever that is" with scenarios {
  folder = each("red/A", "red/day 1/morning")
  with_crew(() => {
    shoot(morning)
    expect_success(["copy card red"])
    make_folder("red/day 1")
    if folder != "red/A" { move("red/A", folder) }

    write_file("card/4.mov", "four")
    expect_lines("copy card red", 0, [
      "copied card/4.mov to {folder}/4.mov",
      "1 clip copied, 3 already there, 0 not copied.",
    ])

    remove_file("card/1.mov")
    expect_lines("copy card red", 0, ["0 clips copied, 3 already there, 0 not copied."])
    expect recorded_in(folder) == ["1.mov", "2.mov", "4.mov", "cam.ini"]
  })
}

test "a card whose index changed is copied whole again" with scenarios {
  with_crew(() => {
    shoot(morning)
    expect_success(["copy card red"])
    write_file("card/cam.ini", "50p\n")
    expect_success(["copy card red"])
    expect footage_in("red/A.2") == footage_in("card")
  })
}

test "clearing a drive leaves its records, which still keep other loads out" with scenarios {
  with_crew(() => {
    shoot(morning)
    expect_success(["copy card red", "copy card green", "copy card blue", "clear red green blue"])
    expect paths_in("red").is_empty() and recorded_in("red/A") == paths_in("card")
    shoot(evening)
    expect_success(["copy card red"])
    expect paths_in("red") == ["A.2/1.mov", "A.2/3.mov", "A.2/cam.ini"]
  })
}

test "a folder with a bad record fits no load, and keeps its record" with scenarios {
  with_crew(() => {
    shoot(morning)
    expect_success(["copy card red"])
    write_file("red/A/.lastcopy.record", "junk")
    expect_success(["copy card red"])
    expect footage_in("red/A.2") == footage_in("card")
    expect read_file("red/A/.lastcopy.record") == "junk"
  })
}

test "a clip that can't be read is left out of the record, until it can be" with scenarios {
  with_crew(() => {
    shoot(morning)
    deny_only(["card/2.mov"])
    expect run_command("copy card red").exit_code == 1
    expect recorded_in("red/A") == ["1.mov", "cam.ini"]
    deny_only([])
    expect_success(["copy card red"])
    expect recorded_in("red/A") == paths_in("card")
  })
}

test "a first copy compares none of the card with an earlier load of the same names and sizes"
    with scenarios {
  gone = each("red/A/1.mov", "red/A/.lastcopy.record")
  with_crew(() => {
    shoot([("1.mov", "am one")])
    expect_success(["copy card red"])
    remove_file(gone)
    shoot([("1.mov", "pm one")])
    expect_success(["copy card red"])
    expect read_file("red/A.2/1.mov") == "pm one" and Uncached.read.calls.is_empty()
  })
}

test "a record at the top of a drive doesn't keep everything else off it" with scenarios {
  with_crew(() => {
    shoot(morning)
    expect_success(["copy card red"])
    copy_onto("red/A", "blue")
    write_file("green/notes", "wrap at six")
    shoot(evening)
    expect_success(["copy card blue", "copy green blue"])
    expect footage_in("blue/A") == footage_in("card") and paths_in("blue/Green.2") == ["notes"]
  })
}
