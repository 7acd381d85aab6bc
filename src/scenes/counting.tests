// Which copies count toward a clip's rule.
import server/scenarios { read_file, read_file_bytes, run_command, write_file }
import ../main { with_machine }
import ../uncached { Uncached }
import ./helpers/crews { add_drive, add_to_pool, with_crew }
import ./helpers/footage { Holding, footage_of }
import ./helpers/machine { FakeDrives, all_files, link, make_folder, put }
import ./helpers/runs { expect_success }

with Uncached = FakeDrives {}

test "status and clear pass a clip just when two keepers hold good copies" with scenarios {
  (red, green, blue) = (each(Holding.all), each(Holding.all), each(Holding.all))
  with_crew(() => {
    put("1.mov", "take", ["card"])
    for (drive, holding) in [("red", red), ("green", green), ("blue", blue)] {
      if holding is not :nothing { put("1.mov", holding.contents, [drive]) }
    }

    is_safe = (red is :good or green is :good) and blue is :good
    before = all_files()
    expect (run_command("status card red green blue").exit_code == 0) == is_safe
    expect all_files() == before
    expect (run_command("clear card red green blue").exit_code == 0) == is_safe
    expect (read_file("card/1.mov") is none) == is_safe
  })
}

test "a damaged copy is named, and another is used if there is one" with scenarios {
  with_crew(() => {
    put("1.mov", "one", ["card", "green", "blue"])
    put("1.mov", "onf", ["red"])
    expect run_command("status card red blue").stdout.contains("red/1.mov has different bytes")
    expect_success(["status card red green blue"])
  })
}

test "a file that differed from one clip still counts for another, if all its bytes match"
    with scenarios {
  wrong_at = each(0, 6_000, 10_000, 19_999)
  with_crew(() => {
    frame = footage_of(20_000)
    var other = copy frame
    other[wrong_at] = 255
    for folder in ["card/1", "card/3"] { write_file("{folder}/frame.dng", other) }
    for folder in ["card/2", "red", "blue"] { write_file("{folder}/frame.dng", frame) }

    expect run_command("clear card red blue").stdout.count("has different bytes") == 4
    expect read_file_bytes("card/2/frame.dng") is none
    for folder in ["card/1", "card/3"] { expect read_file_bytes("{folder}/frame.dng") == other }
  })
}

test "two copies on one drive count once" with scenarios {
  with_crew(() => {
    put("1.mov", "one", ["card", "red", "red/again"])
    result = run_command("status card red blue")
    expect result.exit_code == 1
    expect result.stdout.contains("red/again/1.mov isn't an independent copy")
  })
}

test "a keeper counts once, however their name is spelled" with scenarios {
  with_crew(() => {
    expect_success(["label red --drive Red --keeper Åsa"])
    spelling = each("ÅSA", " Åsa ", "A\u{30a}sa")
    expect_success(["label blue --drive Blue --keeper '{spelling}'"])
    put("1.mov", "one", ["card", "red", "blue"])
    expect run_command("clear card red blue").exit_code == 1
    expect read_file("card/1.mov") == "one"
  })
}

test "two partitions count as one drive, however its name is spelled" with scenarios {
  spelling = each("RÖD", " Röd ", "Ro\u{308}d")
  with_machine(() => {
    add_drive("card", "--drive A --keeper Cam --card --keepers 1")
    add_drive("first", "--drive Röd --keeper Ann --keepers 1")
    add_drive("second", "--drive '{spelling}' --keeper Ann --keepers 1")
    put("1.mov", "one", ["card", "first", "second"])
    expect run_command("clear card first second").exit_code == 1
    expect read_file("card/1.mov") == "one"
  })
}

test "two cards don't vouch for each other" with scenarios {
  with_crew(() => {
    add_drive("twin", "--drive B --keeper Di --card")
    put("1.mov", "one", ["card", "twin", "red"])
    expect run_command("status card twin red").stdout.count("is NOT safe to reuse") == 2
  })
}

test "a folder doesn't vouch for itself" with scenarios {
  with_crew(() => {
    expect_success(["label red --drive Red --keeper Ann --copies 1"])
    put("1.mov", "one", ["red", "red/again"])
    expect run_command("clear red red ./red").exit_code == 1
    expect read_file("red/1.mov") == "one" and read_file("red/again/1.mov") == "one"
  })
}

test "outside a pool, a copy that has a second name still counts once" with scenarios {
  with_crew(() => {
    put("1.mov", "one", ["card", "red", "blue"])
    link("red/1.mov", "red/selects/1.mov")
    expect run_command("clear card red").exit_code == 1
    expect_success(["clear card red blue"])
  })
}

test "a hard link in a pool is neither counted nor taken for a copy that's there" with scenarios {
  with_crew(() => {
    add_to_pool("red", "--drive Red --keeper Ann")
    for (drive, keeper) in [("left", "Ann"), ("right", "Bo")] {
      make_folder("red/{drive}/A")
      add_to_pool("red/{drive}", "--drive {drive} --keeper {keeper}")
    }

    put("1.mov", "one", ["card", "red/left/A"])
    link("red/left/A/1.mov", "red/right/A/1.mov")
    expect run_command("clear card red/left red/right").exit_code == 1
    expect run_command("copy card red/right").stdout.contains("to red/right/A.2/1.mov")

    // The linked file may be on either drive, so the left one needs a copy of its own too.
    expect run_command("clear card red/left red/right").exit_code == 1
    expect run_command("copy card red/left").stdout.contains("to red/left/A.2/1.mov")
    expect_success(["clear card red/left red/right"])
  })
}

test "a hard link in a pool doesn't count, even if the file it leads to isn't counted"
    with scenarios {
  with_crew(() => {
    add_to_pool("left", "--drive Left --keeper Ann")
    add_to_pool("right", "--drive Right --keeper Bo")
    put("1.mov", "one", ["card", "left", "left/again"])
    link("left/again/1.mov", "right/1.mov")
    result = run_command("clear card left right")
    expect read_file("card/1.mov") == "one" and result.exit_code == 1
    expect result.stdout.contains("right/1.mov isn't an independent copy")
  })
}

table PoolDrive | keeper: Str {
  left          | "Ann"
  middle        | "Ann"
  right         | "Bo"
}

test "a clip only goes once its bytes were written on two keepers' drives, whatever links there are"
    with scenarios {
  // Each file is written on its drive, if it's its own origin, or else is a link to an earlier one.
  files = List.filled_by(3, at => (each(PoolDrive.all), each(0..=at)))
  with_crew(() => {
    for drive in PoolDrive.all {
      add_to_pool(drive.name, "--drive {drive.name} --keeper {drive.keeper}")
    }

    put("1.mov", "one", ["card"])
    var paths = List<Text>(), keepers = Set<Text>()
    for at, (drive, origin) in files {
      path = "{drive.name}/{at}/1.mov"
      if origin < at {
        link(paths[origin], path)
      } else {
        write_file(path, "one")
        keepers.add(drive.keeper)
      }

      paths.push(path)
    }

    is_cleared = run_command("clear card left middle right").exit_code == 0
    expect is_cleared == (read_file("card/1.mov") is none)
    expect not is_cleared or keepers.size == 2

    // The links don't stand in the way of real copies either.
    expect_success(["copy card left", "copy card right", "clear card left middle right"])
  })
}
