// `clear`, with one cleaner at a time.
import server/scenarios { check_all_or_nothing, main_host, read_file, run_command }
import ../uncached { Uncached }
import ./helpers/crews { holders, with_crew }
import ./helpers/machine { FakeDrives, put }
import ./helpers/runs { expect_lines, expect_refusal, expect_success }

with Uncached = FakeDrives {}

test "clearing removes the clips that qualify, and keeps the rest" with scenarios {
  with_crew(() => {
    put("1.mov", "one", ["card", "red", "blue"])
    put("2.mov", "two", ["card", "red"])
    expect_lines("clear card red blue", 1, [
      "card (card A, kept by Cam):",
      "  removed 1.mov: verified on Red (Ann), Blue (Bo)",
      "  keep 2.mov: verified on Red (Ann), but needs 2 drives and 2 keepers",
      "    copy it to blue",
      "  Still to do: copy 1 clip (3 B) to blue (drive Blue, kept by Bo).",
      "card is NOT safe to reuse: 1 file to keep.",
    ])

    expect read_file("card/1.mov") is none and read_file("card/2.mov") == "two"
    expect_success(["copy card blue"])
    expect run_command("clear card red blue").stdout.ends_with("safe to reuse: it has no clips.\n")
    expect read_file("card/2.mov") is none and read_file("card/.lastcopy.json") is not none
  })
}

test "a drive is cleared only down to the rule" with scenarios {
  with_crew(() => {
    put("1.mov", "one", ["card", "red", "green", "blue"])
    expect run_command("clear blue card red green").exit_code == 1
    expect run_command("clear red card green blue").stdout
      .ends_with("red is clear: it has no clips.\n")
    expect run_command("clear green card red blue").exit_code == 1
    expect holders("1.mov", "one") == ["green", "blue"]
  })
}

test "a weaker rule on one label removes nothing" with scenarios {
  with_crew(() => {
    put("1.mov", "one", ["red", "blue"])
    expect_success(["label red --drive Red --keeper Ann --copies 1"])
    expect_refusal("clear red blue", "red and blue have different rules")
  })
}

test "whatever fails, clearing can be run again" with scenarios {
  with_crew(() => {
    put("DCIM/1.mov", "one", ["card", "red", "blue"])

    // A second run can't sync a removal that it never saw. A power cut may then bring the clip
    // back, which loses nothing.
    check_all_or_nothing("clear card red blue", second_run_lasts: false)
  })
}

test "it works on disks as plain as a card's, but not on one without locks" with scenarios {
  with_crew(() => {
    main_host().edit_disk(disk => {
      (disk.supports_links, disk.can_sync_folders, disk.fixed_mode) = (false, false, 0o755)
    })

    put("DCIM/1.mov", "one", ["card"])
    expect_success(["copy card red", "copy card blue", "status card red blue"])

    main_host().edit_disk(disk => disk.has_flock = false)
    expect_refusal("clear card red blue", "card")
    expect read_file("card/DCIM/1.mov") == "one"
  })
}
