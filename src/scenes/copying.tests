// `copy`: where a clip goes, and that its copy is whole.
import server/scenarios {
  CommandResult, check_all_or_nothing, read_file, read_file_bytes, run_command, write_file,
}
import ../pins
import ../uncached { Uncached }
import ./helpers/crews { add_drive, with_crew }
import ./helpers/footage { footage_of }
import ./helpers/machine { FakeDrives }
import ./helpers/runs { expect_refusal, expect_success }

with Uncached = FakeDrives {}

test "a card is copied into a folder of its name, and only once" with scenarios {
  with_crew(() => {
    write_file("card/DCIM/1.mov", "one")
    expect run_command("copy card red").stdout == """
      copied card/DCIM/1.mov to red/A/DCIM/1.mov
      1 clip copied, 0 already there, 0 not copied.

      """
    expect run_command("copy card red")
      == CommandResult { stdout: "0 clips copied, 1 already there, 0 not copied.\n" }
    expect_success(["copy red blue"])
    expect read_file("blue/A/DCIM/1.mov") == "one"
  })
}

test "a copy has exactly the clip's bytes, wherever its last piece ends" with scenarios {
  piece = pins.piece_size
  footage = footage_of(each(0, 1, piece - 1, piece, piece + 1, 2 * piece + 1))
  with_crew(() => {
    write_file("card/1.mov", footage)
    expect_success(["copy card red"])
    expect read_file_bytes("red/A/1.mov") == footage
  })
}

test "a name that the camera used again doesn't replace the earlier clip" with scenarios {
  with_crew(() => {
    for take_name in ["one", "two", "six", "two"] {
      write_file("card/1.mov", take_name)
      expect_success(["copy card red"])
    }

    expect read_file("red/A/1.mov") == "one" and read_file("red/A.2/1.mov") == "two"
    expect read_file("red/A.3/1.mov") == "six" and read_file("red/A.4/1.mov") is none
  })
}

test "a copy goes around a file or a folder that's in its way" with scenarios {
  with_crew(() => {
    write_file("card/DCIM/1.mov", "one")
    write_file(each("red/A", "red/A/DCIM", "red/A/DCIM/1.mov/notes"), "in the way")
    expect_success(["copy card red"])
    expect read_file("red/A.2/DCIM/1.mov") == "one"
  })
}

test "only the clips that are named are copied" with scenarios {
  with_crew(() => {
    for name in ["1.mov", "2.mov"] { write_file("card/{name}", name) }
    expect_refusal("copy card red 2.mov 3.mov", "card has no clip 3.mov")
    expect_success(["copy card red 2.mov"])
    expect read_file("red/A/1.mov") is none and read_file("red/A/2.mov") == "2.mov"
  })
}

test "a copy that wouldn't count is refused" with scenarios {
  with_crew(() => {
    add_drive("partition", "--drive red --keeper Ann")
    expect_refusal("copy red card", "card is a card")
    expect_refusal("copy red red", "same folder")
    expect_refusal("copy red partition", "one drive")
  })
}

test "whatever fails, a copy is whole or absent" with scenarios {
  with_crew(() => {
    write_file("card/DCIM/1.mov", "x".repeat(5_000))
    check_all_or_nothing("copy card red", ignored_files: ["red/A/.lastcopy.record"])
  })
}
