// `status`: its verdict, its advice, and how much work it takes.
import server/scenarios { main_host, run_command, write_file }
import ../uncached { Uncached }
import ./helpers/crews { add_drive, add_to_pool, with_crew, with_pooled_crew }
import ./helpers/machine { FakeDrives, put }
import ./helpers/runs { expect_lines, expect_refusal, expect_success }

with Uncached = FakeDrives {}

test "a card is safe only when every clip on it qualifies" with scenarios {
  with_crew(() => {
    put("1.mov", "one", ["card", "red/day 1", "blue"])
    put("2.mov", "two", ["card", "red", "green"])
    expect_lines("status card red green blue", 1, [
      "card (card A, kept by Cam):",
      "  keep 2.mov: verified on Red (Ann), Green (Ann), but needs 2 drives and 2 keepers",
      "    copy it to blue",
      "  Still to do: copy 1 clip (3 B) to blue (drive Blue, kept by Bo).",
      "card is NOT safe to reuse: 1 file to keep.",
    ])

    put("2.mov", "two", ["blue"])
    expect_lines("status card red green blue", 0, [
      "card (card A, kept by Cam):",
      "card is safe to reuse: 2 clips verified.",
    ])
  })
}

test "a report needs a card, and a label on every folder" with scenarios {
  with_crew(() => {
    write_file("stray/1.mov", "one")
    expect_refusal("status red blue", "none of those folders is labeled as a card")
    expect_refusal("status card stray", "stray has no label")
  })
}

test "a file's name can't add a line to the report" with scenarios {
  with_crew(() => {
    write_file("card/x\ncard is safe to reuse", "one")
    expect not run_command("status card").stdout.contains("\ncard is safe")
  })
}

test "making the copies that a report asks for frees the cards" with scenarios {
  with_crew(() => {
    add_drive("second", "--drive B --keeper Di --card")
    put("1.mov", "one", ["card"])
    put("2.mov", "two", ["card", "blue"])
    put("3.mov", "three", ["second", "red", "blue"])
    expect_lines("status card second red green blue", 1, [
      "card (card A, kept by Cam):",
      "  keep 1.mov: verified on no other drive, but needs 2 drives and 2 keepers",
      "    copy it to red and blue",
      "  keep 2.mov: verified on Blue (Bo), but needs 2 drives and 2 keepers",
      "    copy it to red",
      "  Still to do: copy 2 clips (6 B) to red (drive Red, kept by Ann).",
      "  Still to do: copy 1 clip (3 B) to blue (drive Blue, kept by Bo).",
      "card is NOT safe to reuse: 2 files to keep.",
      "second (card B, kept by Di):",
      "second is safe to reuse: 1 clip verified.",
    ])

    expect_success(["copy card red", "copy card blue 1.mov", "status card second red green blue"])
  })
}

test "a report says when the drives at hand aren't enough" with scenarios {
  with_crew(() => {
    put("1.mov", "x".repeat(5_000), ["card", "red"])
    expect run_command("status card red green").stdout
      .contains("copy it to 1 more drive, with 1 new keeper\n")
    main_host().edit_disk(disk => disk.free_bytes = 100)
    expect run_command("status card red blue").stdout
      .contains("Still to do: find more drives with room for 1 clip (5.0 kB).")
  })
}

// Each take has one frame, with the same name and size as all the others.
fn put_takes(day: Str, count: Int, folders: [Str], header: Str = "") {
  for number in 0..count {
    put("{day}/{number}/frame.dng", header + "{day} {number.zero_pad(3)} ".repeat(1_000), folders)
  }
}

// The disk counts down to a failure that the command never gets to.
fn count_file_calls(command: Str, exit_code: Int) -> Int {
  far_off = 1_000_000
  main_host().edit_disk(disk => disk.failing_calls = [far_off])
  expect run_command(command).exit_code == exit_code
  far_off - main_host().edit_disk(disk => replace(edit disk.failing_calls, [])[0])
}

test "a report on new frames doesn't open every earlier take for each of them" with scenarios {
  with_crew(() => {
    put_takes("mon", 40, ["red", "blue"])
    put_takes("tue", 40, ["card"])
    expect count_file_calls("status card red blue", 1) < 200 * 120  // for 120 files
  })
}

test "twice the takes are about twice the work, however many of their copies exist" with scenarios {
  (command, copy_count) = (each("status card red blue", "clear card red blue"), each(0..=2))
  header = "h".repeat(each(0, 5_000))
  folders: List<Str> = ["card", "red", "blue"]
  var counts = List<Int>()
  with_crew(() => {
    for count in [12, 24] {
      put_takes("mon", count, ["red", "blue"], header)
      put_takes("tue", count, folders[..1 + copy_count], header)
      counts.push(count_file_calls(command, if copy_count == 2 { 0 } else { 1 }))
    }
  })

  expect 10 * counts[1] <= 22 * counts[0]
}

test "a report names each file that didn't count, and goes on to the next card" with scenarios {
  with_pooled_crew(() => {
    add_to_pool("twin", "--drive B --keeper Di --card")
    add_to_pool("green", "--drive Green --keeper Ann")
    put("1.mov", "am\n", ["card", "red/A", "red/again"])
    put("1.mov", "aM\n", ["green/A"])
    expect_lines("status card twin red green", 1, [
      "card (card A, kept by Cam):",
      "  keep 1.mov: verified on Red (Ann), but needs 2 drives and 2 keepers",
      "    green/A/1.mov has different bytes",
      "    red/again/1.mov isn't an independent copy",
      "    copy it to 1 more drive, with 1 new keeper",
      "  Still to do: find more drives with room for 1 clip (3 B).",
      "card is NOT safe to reuse: 1 file to keep.",
      "twin (card B, kept by Di):",
      "twin is safe to reuse: it has no clips.",
    ])
  })
}
