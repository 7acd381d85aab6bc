// `check`: what it counts, and when it fails.
import server/scenarios { remove_file, run_command, write_file }
import ../uncached { Uncached }
import ./helpers/crews { add_to_pool, copy_label, with_checked_crew, with_crew, with_pooled_crew }
import ./helpers/footage { Holding, add_to_record, evening, morning, shoot }
import ./helpers/machine {
  FakeDrives, all_files, copy_onto, deny_only, link, make_folder, move, put, set_mode,
}
import ./helpers/runs {
  all_is_not_well, all_is_well, expect_lines, expect_refusal, expect_success, fail_each_call,
}

with Uncached = FakeDrives {}

test "over a day, check counts each load's missing, damaged and short clips" with scenarios {
  with_pooled_crew(() => {
    for card in ["am", "pm"] { add_to_pool(card, "--drive A --keeper Cam --card") }
    shoot(morning, "am")
    shoot(evening, "pm")
    write_file("red/A/1.mov", "am one\n")
    expect_lines("copy am red", 0, [
      "copied am/2.mov to red/A/2.mov",
      "copied am/cam.ini to red/A/cam.ini",
      "2 clips copied, 1 already there, 0 not copied.",
    ])

    expect_lines("copy pm red", 0, [
      "copied pm/1.mov to red/A.2/1.mov",
      "copied pm/3.mov to red/A.2/3.mov",
      "copied pm/cam.ini to red/A.2/cam.ini",
      "3 clips copied, 0 already there, 0 not copied.",
    ])

    expect_lines("copy pm blue 1.mov", 0, [
      "copied pm/1.mov to blue/A/1.mov",
      "1 clip copied, 0 already there, 0 not copied.",
    ])

    expect_lines("check red blue", 1, [
      "red/A: 3 clips, 0 missing, 0 damaged, 3 short",
      "  short 1.mov: verified on Red (Ann), but needs 2 drives and 2 keepers",
      "  short 2.mov: verified on Red (Ann), but needs 2 drives and 2 keepers",
      "  short cam.ini: verified on Red (Ann), but needs 2 drives and 2 keepers",
      "red/A.2: 3 clips, 0 missing, 0 damaged, 2 short",
      "  short 3.mov: verified on Red (Ann), but needs 2 drives and 2 keepers",
      "  short cam.ini: verified on Red (Ann), but needs 2 drives and 2 keepers",
      "blue/A: 3 clips, 2 missing, 0 damaged, 2 short",
      "  short 3.mov: verified on Red (Ann), but needs 2 drives and 2 keepers",
      "  short cam.ini: verified on Red (Ann), but needs 2 drives and 2 keepers",
      "NOT every clip is known to have enough copies.",
    ])

    expect_lines("copy red blue", 0, [
      "copied red/A/1.mov to blue/A.2/1.mov",
      "copied red/A/2.mov to blue/A.2/2.mov",
      "copied red/A/cam.ini to blue/A.2/cam.ini",
      "copied red/A.2/3.mov to blue/A/3.mov",
      "copied red/A.2/cam.ini to blue/A/cam.ini",
      "5 clips copied, 1 already there, 0 not copied.",
    ])

    write_file("red/notes.txt", "wrap at six\n")
    expect_lines("check red blue", 0, [
      "red/A: 3 clips, 0 missing, 0 damaged, 0 short",
      "red/A.2: 3 clips, 0 missing, 0 damaged, 0 short",
      "red: 1 file in no record",
      "blue/A: 3 clips, 0 missing, 0 damaged, 0 short",
      "blue/A.2: 3 clips, 0 missing, 0 damaged, 0 short",
      "Every recorded clip has enough copies.",
    ])

    write_file("blue/A/3.mov", "pm thr33\n")
    write_file("red/A/2.mov", "am tw0\n")
    write_file("blue/A.2/2.mov", "am tw0\n")
    expect_lines("check blue red", 1, [
      "blue/A: 3 clips, 0 missing, 1 damaged, 1 short",
      "  damaged 3.mov",
      "  short 3.mov: verified on Red (Ann), but needs 2 drives and 2 keepers",
      "blue/A.2: 3 clips, 0 missing, 1 damaged, 1 short",
      "  damaged 2.mov",
      "  short 2.mov: verified on no drive, but needs 2 drives and 2 keepers",
      "red/A: 3 clips, 0 missing, 1 damaged, 1 short",
      "  damaged 2.mov",
      "  short 2.mov: verified on no drive, but needs 2 drives and 2 keepers",
      "red/A.2: 3 clips, 0 missing, 0 damaged, 1 short",
      "  short 3.mov: verified on Red (Ann), but needs 2 drives and 2 keepers",
      "red: 1 file in no record",
      "NOT every clip is known to have enough copies.",
    ])

    write_file("card/.lastcopy.json", "junk\n")
    expect_refusal("label card --drive A --keeper Cam --pooled", "--not-card")
  })
}

test "check passes just when two keepers hold good copies, and changes nothing" with scenarios {
  (red, green, blue) = (each(Holding.all), each(Holding.all), each(Holding.all))
  with_crew(() => {
    put("1.mov", "take", ["card"])
    expect_success(["copy card red"])
    remove_file("red/A/1.mov")
    for (folder, holding) in [("red/A", red), ("green/any", green), ("blue", blue)] {
      if holding is not :nothing { put("1.mov", holding.contents, [folder]) }
    }

    is_safe = (red is :good or green is :good) and blue is :good
    (missing, damaged) = (red is :nothing, red is :damaged | :cut_short)
    counts = [missing, damaged, not is_safe].map(is_so => if is_so { 1 } else { 0 })
    before = all_files()
    result = run_command("check card red green blue")
    expect result.exit_code == counts[2] and all_files() == before
    expect result.stdout.lines()[0]
      == "red/A: 1 clip, {counts[0]} missing, {counts[1]} damaged, {counts[2]} short"
    expect result.stdout.lines().last() == if is_safe { all_is_well } else { all_is_not_well }
  })
}

test "check refuses what status does, and drives with no record" with scenarios {
  with_checked_crew(() => {
    write_file("stray/1.mov", "take")
    expect_refusal("check red blue stray", "stray has no label")
    copy_label("card", "card/DCIM")
    expect_refusal("check red blue card/DCIM", "top folder")

    copy_onto("red/A", "card/A")
    add_to_record("green/A", Map())
    expect_refusal("check card green", "no record")
    deny_only(["red/A"])
    expect_refusal("check red", "no record on those drives, and red/A can't be read")
  })
}

test "check fails for a bad record or an unreadable folder, and names it" with scenarios {
  with_checked_crew(() => {
    write_file("red/A.2/.lastcopy.record{each("", "/1.mov")}", "junk")
    write_file("red/A.2/2.mov", "two")
    result = run_command("check red blue")
    expect result.exit_code == 1 and result.stdout.lines()[1] == "red/A.2: bad record"

    deny_only(["red/A.2"])
    expect_lines("check red blue", 1, [
      "red/A: 1 clip, 0 missing, 0 damaged, 0 short",
      "red/A.2 can't be read: access is denied",
      "blue/A: 1 clip, 0 missing, 0 damaged, 0 short",
      all_is_not_well,
    ])
  })
}

test "check counts no hard link in a pool and no second copy on a drive, and reads each file once"
    with scenarios {
  with_crew(() => {
    add_to_pool("left", "--drive Left --keeper Ann")
    add_to_pool("right", "--drive Right --keeper Bo")
    put("1.mov", "take", ["card"])
    expect_success(["copy card left"])
    copy_onto("left/A", "left/again")
    link("left/again/1.mov", "right/1.mov")
    result = run_command("check left right ./left")
    expect result.exit_code == 1 and result.stdout.count("verified on Left (Ann), but") == 2
    expect Uncached.read.calls.size == 2
  })
}

test "whichever call fails, check doesn't pass a clip that's short" with scenarios {
  with_checked_crew(() => {
    shoot([("DCIM/2.mov", "two")])
    expect_success(["copy card red"])
    calls = fail_each_call("check red blue", result => {
      expect result.exit_code is 1 | 2 and not result.stdout.contains(all_is_well)
    })

    expect calls > 30
  })
}

test "check fails for a recorded load that it leaves alone, and names it" with scenarios {
  with_pooled_crew(() => {
    shoot([("1.mov", "am\n")])
    expect_success(["copy card red"])
    shoot([("2.mov", "pm\n")])
    expect_success(["copy card red", "copy red blue A.2/2.mov"])
    copy_label("card", "red/A")
    expect_lines("check red blue", 1, [
      "red/A.2: 1 clip, 0 missing, 0 damaged, 0 short",
      "red/A isn't checked: it has a label of its own",
      "blue/A.2: 1 clip, 0 missing, 0 damaged, 0 short",
      all_is_not_well,
    ])

    remove_file("red/A/.lastcopy.record")
    expect_lines("check red blue", 0, [
      "red/A.2: 1 clip, 0 missing, 0 damaged, 0 short",
      "blue/A.2: 1 clip, 0 missing, 0 damaged, 0 short",
      all_is_well,
    ])
  })
}

test "check lists the folders that it leaves alone among those that it can't read" with scenarios {
  with_crew(() => {
    for folder in ["red/A", "red/C"] { put(".lastcopy.json", "junk", [folder]) }
    for folder in ["red/A/old", "red/B", "red/C/secret"] { put(".lastcopy.record", "", [folder]) }
    deny_only(["red/B", "red/C/secret"])
    reasons = [
      "red/A isn't checked: it has a label of its own",
      "red/B can't be read: access is denied",
      "red/C isn't checked: it has a label of its own",
    ]

    expect_refusal("check red blue", "no record on those drives, and {reasons.join(", and ")}\n")

    put("1.mov", "one", ["card"])
    expect_success(["copy card green", "copy card blue"])
    result = run_command("check red green blue")
    expect result.exit_code == 1 and result.stdout.lines()[..3] == reasons
  })
}

// The label on a folder above a load, and whether the command names that folder too.
table Sign    | options: Str                          | is_named: Bool {
  nothing     | ""                                    | false
  same_drive  | "--drive Red --keeper Ann"            | false
  other_rule  | "--drive Red --keeper Ann --copies 3" | false
  other_drive | "--drive Gold --keeper Di"            | false
  named_drive | "--drive Teal --keeper Ed"            | true
  card        | "--drive B --keeper Cam --card"       | false
  named_card  | "--drive B --keeper Cam --card"       | true
  damaged     | ""                                    | false
}

test "check never passes a clip that's short, whatever labels are above its record" with scenarios {
  (outer, inner, is_readable) = (each(Sign.all), each(Sign.all), each(true, false))
  with_pooled_crew(() => {
    shoot([("1.mov", "am")])
    expect_success(["copy card red"])
    make_folder("red/day/take")
    move("red/A", "red/day/take/am")
    shoot([("2.mov", "pm")])
    expect_success(["copy card red", "copy card blue"])

    var command = "check red blue"
    for (folder, sign) in [("red/day", outer), ("red/day/take", inner)] {
      if sign.options != "" { add_to_pool(folder, sign.options) }
      if sign is :damaged { write_file("{folder}/.lastcopy.json", "junk") }
      if sign.is_named and outer is not :damaged { command += " {folder}" }
    }

    if not is_readable { set_mode("red/day/take/am", 0) }

    result = run_command(command)
    expect result.exit_code == 1 and result.stdout.contains("\nred/day")
    if not is_readable { return }

    // With its copies, the load passes just if it was checked.
    put("1.mov", "am", ["red", "blue"])
    is_checked = [outer, inner].all(sign => sign is :nothing | :named_drive | :same_drive)
      and not (outer is :named_drive and inner is :same_drive)
    expect run_command(command).exit_code == if is_checked { 0 } else { 1 }
  })
}
