// Another program changes, adds or moves a file while a command is running.
import io
import server/scenarios { main_host, read_file, read_file_bytes, remove_file, write_file }
import ../fixtures { Meddling }
import ../pins
import ../uncached { Uncached }
import ./helpers/crews { with_checked_crew, with_crew }
import ./helpers/footage { footage_of }
import ./helpers/machine { FakeDrives, in_machine, make_folder, move, put, wipe }
import ./helpers/runs { at_each_file_operation, expect_lines }

with Uncached = FakeDrives {}

fn meddle(meddling: Meddling, path: Str) {
  main_host().run_function(() => meddling.apply(in_machine(path)))
}

test "a clip stays if it or a copy changes at any point before the last read" with scenarios {
  (meddling, folder) = (each(Meddling.all), each("card", "red", "blue"))
  with_crew(() => {
    at_each_file_operation(pause => {
      put("1.mov", "one", ["card", "red", "blue"])
      last_read = Uncached.read.calls.size + 3
      (result, has_meddled) = pause.run("clear card red blue", 1m, _ => {
        is_in_time = Uncached.read.calls.size < last_read
        if is_in_time { meddle(meddling, "{folder}/1.mov") }

        is_in_time
      })

      if has_meddled != true { return :done }
      expect not result.stdout.contains("removed")
      if folder != "card" or meddling is not :removes {
        expect result.exit_code == 1 and read_file("card/1.mov") is not none
      }

      :next
    })
  })
}

// The writes, syncs and removals so far.
fn disk_changes() -> Int { main_host().edit_disk(disk => disk.changes_tried) }

test "a clip that's recorded during a check keeps the card from being safe" with scenarios {
  command = each("status card red blue", "clear card red blue")
  with_crew(() => {
    at_each_file_operation(pause => {
      put("1.mov", "one", ["card", "red", "blue"])
      idle = disk_changes()
      (result, was_in_time) = pause.run(command, 1m, _ => {
        is_in_time = disk_changes() == idle  // No copy has been synced yet.
        write_file("card/2.mov", "two")
        is_in_time
      })

      if was_in_time != true { return :done }
      expect result.exit_code == 1
      expect result.stdout.ends_with("card is NOT safe to reuse: 1 file to keep.\n")
      expect read_file("card/2.mov") == "two"
      remove_file("card/2.mov")
      :next
    })
  })
}

test "an uncopied clip keeps its card from being safe, whenever it's moved to another folder"
    with scenarios {
  command = each("status card red blue", "clear card red blue")
  (from, to) = each(
    ("DCIM/", ""),
    ("", "DCIM/"),
    ("DCIM/", "MISC/"),
    ("MISC/", "DCIM/"),
    ("DCIM/", ".Trashes/"),
    (".Trashes/", "DCIM/"),
  )

  with_crew(() => {
    make_folder("card/.Trashes")
    at_each_file_operation(pause => {
      for folder in ["DCIM", "MISC"] { put("{folder}/notes", "two", ["card", "red", "blue"]) }
      write_file("card/{from}1.mov", "one")
      (result, moved) = pause.run(command, 1m, _ => move("card/{from}1.mov", "card/{to}1.mov"))
      expect result.exit_code == 1 and not result.stdout.contains("is safe to reuse")
      if moved is none { return :done }
      remove_file("card/{to}1.mov")
      :next
    })
  })
}

// This counts a copy that hasn't got its name yet too.
fn footage_bytes_on(drive: Str) -> Int {
  main_host().edit_disk(disk => {
    var total = 0
    for path, bytes in disk.files {
      if path.starts_with("{drive}/") and path.contains(".mov") { total += bytes.size }
    }

    total
  })
}

test "a clip that changes before its last piece is written leaves no stale or mixed copy"
    with scenarios {
  (meddling, footage) = (each(Meddling.all), footage_of(pins.piece_size + 10))
  with_crew(() => {
    var was_caught_halfway = false
    at_each_file_operation(pause => {
      write_file("card/1.mov", footage)
      (result, written) = pause.run("copy card red", 1m, _ => {
        so_far = footage_bytes_on("red")
        if so_far < footage.size { meddle(meddling, "card/1.mov") }
        so_far
      })

      if written == footage.size { return :done }
      if written == pins.piece_size { was_caught_halfway = true }
      if read_file_bytes("red/A/1.mov") is some(copied) {
        expect result.exit_code == 0 and copied == read_file_bytes("card/1.mov")
        remove_file("red/A/1.mov")
      } else if meddling is not :removes {
        expect result.exit_code == 1 and result.stdout.starts_with("not copied card/1.mov: it ")
      }

      expect footage_bytes_on("red") == 0
      wipe("red/A")  // or its record would send the next copy to A.2
      :next
    })

    expect was_caught_halfway
  })
}

test "a clip that's still being recorded isn't copied" with scenarios {
  with_crew(() => {
    write_file("card/1.mov", "on")
    _camera = main_host().run_function(() => io.open_to_write("card/1.mov"))
    expect_lines("--wait 1s copy card red", 1, [
      "not copied card/1.mov: it is still being written",
      "0 clips copied, 0 already there, 1 not copied.",
    ])

    expect footage_bytes_on("red") == 0
  })
}

test "check fails if a copy changes at any point before the last read" with scenarios {
  (meddling, folder) = (each(Meddling.all), each("red", "blue"))
  with_checked_crew(() => {
    at_each_file_operation(pause => {
      put("A/1.mov", "take", ["red", "blue"])
      last_read = Uncached.read.calls.size + 2
      (result, has_meddled) = pause.run("check red blue", 1m, _ => {
        is_in_time = Uncached.read.calls.size < last_read
        if is_in_time { meddle(meddling, "{folder}/A/1.mov") }

        is_in_time
      })

      if has_meddled != true { return :done }
      expect result.exit_code == 1
      :next
    })
  })
}
