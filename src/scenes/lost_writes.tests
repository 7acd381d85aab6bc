// A copy only counts by what its drive holds, and not by what Linux has in memory.
import io
import server/scenarios { main_host, read_file, read_file_bytes, run_command, write_file }
import ../uncached { Uncached }
import ./helpers/crews { holders, with_checked_crew, with_crew }
import ./helpers/footage { footage_of }
import ./helpers/machine { FakeDrives, deny_only, in_machine, put }
import ./helpers/runs { expect_lines, expect_success }

with Uncached = FakeDrives {}

test "copies that were only in memory survive a power cut once the card is called safe"
    with scenarios {
  with_crew(() => {
    put("1.mov", "one", ["card"])
    main_host().run_function(
      () => for drive in ["red", "blue"] {
        io.make_folders("./{drive}/day/one", durable: false)
        io.save("./{drive}/day/one/1.mov", "one", durable: false)
      }
    )

    expect_success([each("status card red blue", "clear card red blue")])
    main_host().edit_disk(disk => disk.restart(0))
    expect holders("day/one/1.mov", "one") == ["red", "blue"]
  })
}

test "a copy whose writes were lost doesn't count, then, next time or once it's unplugged"
    with scenarios {
  with_crew(() => {
    put("1.mov", "one", ["card", "blue"])
    main_host().run_function(() => io.save("red/1.mov", "one", durable: false))
    main_host().edit_disk(disk => disk.failing_syncs = 1)
    expect run_command("clear card red blue").stdout.contains(
      "red/1.mov couldn't be synced: the system reported an error. Unplug its drive before"
    )

    expect run_command("clear card red blue").exit_code == 1
    main_host().edit_disk(disk => disk.drop_cache())
    expect run_command("clear card red blue").exit_code == 1
    expect read_file("card/1.mov") == "one"
  })
}

// Writes the file, but its drive keeps a wrong byte at this position. Linux still has the right one
// in memory, and has already reported the loss.
fn write_with_loss(path: Str, footage: [u8], lost_at: Size) {
  var on_drive = copy footage
  on_drive[lost_at] = ~footage[lost_at]
  write_file(path, on_drive)
  file = main_host().run_function(() => io.open_to_write(in_machine(path)))
  main_host().edit_disk(disk => disk.failing_syncs = 1)
  main_host().run_function(() => {
    file.write_at(0, footage)
    expect file.sync() fails io.Error { .. }
  })
}

test "files are judged by what their drives hold, whichever lost a write, however often we ask"
    with scenarios {
  paths: List<Text> = ["card/1.mov", "red/A/1.mov", "green/A/1.mov", "blue/A/1.mov"]
  (spoiled, lost_at, footage) = (each(paths), each(0, 4_096, 9_999), footage_of(10_000))
  with_crew(() => {
    for path in paths { write_file(path, footage) }
    write_with_loss(spoiled, footage, lost_at)

    // Ann has a second drive, and Bo doesn't.
    is_safe = spoiled.starts_with("red") or spoiled.starts_with("green")
    for command in ["status", "status", "clear", "clear"] {
      expect read_file_bytes(spoiled) == footage
      expect run_command("{command} card red green blue").exit_code == if is_safe { 0 } else { 1 }
    }

    expect (read_file_bytes("card/1.mov") is none) == is_safe
  })
}

test "a copy isn't already there if its drive, or the clip's, lost a write" with scenarios {
  paths: List<Text> = ["card/1.mov", "red/A/1.mov"]
  (spoiled, lost_at, footage) = (each(paths), each(0, 4_096, 9_999), footage_of(10_000))
  with_crew(() => {
    for path in paths { write_file(path, footage) }
    write_with_loss(spoiled, footage, lost_at)
    expect_lines("copy card red", 0, [
      "copied card/1.mov to red/A.2/1.mov",
      "1 clip copied, 0 already there, 0 not copied.",
    ])
  })
}

test "nothing counts on a file that Linux won't read from its drive, and the report says why"
    with scenarios {
  command = each("status card red blue", "clear card red blue", "copy card red")
  with_crew(() => {
    put("1.mov", "one", ["card", "red/A", "blue"])
    Uncached.refused = [each("card/1.mov", "red/A/1.mov")]
    result = run_command(command)
    expect result.exit_code == 1 and read_file("card/1.mov") == "one"
    expect result.stdout.contains("can't be read from its drive: Linux says no\n")
  })
}

// Why a copy doesn't count, though Linux's cache has the right bytes.
type Trouble = lost_write | refused | denied | being_written | locked

test "check takes a copy for damaged unless its drive gives it back" with scenarios {
  trouble = each(Trouble.all)
  with_checked_crew(() => {
    var open_files = List<io.File>()
    match trouble {
      :lost_write => write_with_loss("red/A/1.mov", "take", 3)
      :refused => Uncached.refused = ["red/A/1.mov"]
      :denied => deny_only(["red/A/1.mov"])
      :being_written => {
        open_files.push(main_host().run_function(() => io.open_to_write("red/A/1.mov")))
      }
      :locked => {
        open_files.push(
          main_host().run_function(() => io.Folder.open_to_edit("red").open("A/1.mov"))
        )
        main_host().run_function(() => open_files[0].lock())
      }
    }

    result = run_command("--wait 1s check red blue")
    expect result.exit_code == 1
      and result.stdout.lines()[..3] == [
        "red/A: 1 clip, 0 missing, 1 damaged, 1 short",
        "  damaged 1.mov",
        "  short 1.mov: verified on Blue (Bo), but needs 2 drives and 2 keepers",
      ]
  })
}
