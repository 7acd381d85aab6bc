// These tests run the real main on a simulated machine.
import server/scenarios {
  CommandResult, check_all_or_nothing, main_host, read_file, run_command, write_file,
}

// Each folder is a mount of its own.
fn add_drive(folder: Str, options: Str) {
  main_host().edit_disk(disk => {
    disk.folders[folder] = true
    disk.mount(folder)
  })

  expect run_command("label {folder} {options}").exit_code == 0
}

// Runs a test on a machine with an empty card, and three empty drives. Ann keeps two of them.
fn with_crew(scene: fn()) {
  scenarios.run(main, autostart: false, () => {
    add_drive("card", "--drive A --keeper Cam --card")
    add_drive("red", "--drive Red --keeper Ann")
    add_drive("green", "--drive Green --keeper Ann")
    add_drive("blue", "--drive Blue --keeper Bo")
    scene()
  })
}

fn expect_refusal(command: Str, words: Str) {
  result = run_command(command)
  expect result.exit_code == 2 and result.stdout == ""
  expect result.stderr.contains(words)
}

test "a label records the drive, the keeper and the rule" with scenarios {
  with_crew(() => {
    expect run_command("label red --drive Red --keeper Di --copies 3") == CommandResult {
      stdout: "red is drive Red, kept by Di. A clip needs 3 drives and 2 keepers.\n",
    }

    expect (try read_file("red/.lastcopy.json")).trim()
      == `{"drive":"Red","keeper":"Di","is_card":false,"is_pooled":false,"rule":{"drives":3,"keepers":2}}`
    expect run_command("label card --drive A --keeper Cam --card --copies 1").stdout
      == "card is card A, kept by Cam. A clip needs 1 drive and 1 keeper.\n"
  })
}

test "a label that makes no sense is refused" with scenarios {
  with_crew(() => {
    expect_refusal("label red --drive Red --keeper Ann --copies 0", "--copies")
    expect_refusal("label red --drive Red --keeper Ann --keepers 3", "more than --copies")
    expect_refusal("label red --drive a/b --keeper Ann", "slash")
    expect_refusal("label red --drive .. --keeper Ann", "dot")
    expect_refusal("label unplugged --drive Red --keeper Ann", "no such file or folder")
  })
}

test "whatever fails, a label is the old one or the new one" with scenarios {
  with_crew(() => check_all_or_nothing("label red --drive Red --keeper Di"))
}

test "a card is copied into a folder of its name, and only once" with scenarios {
  with_crew(() => {
    write_file("card/DCIM/1.mov", "one")
    expect run_command("copy card red").stdout == """
      copied card/DCIM/1.mov to red/A/DCIM/1.mov
      1 clip copied, 0 already there, 0 not copied.

      """
    expect run_command("copy card red")
      == CommandResult { stdout: "0 clips copied, 1 already there, 0 not copied.\n" }
    expect run_command("copy red blue").exit_code == 0
    expect read_file("blue/A/DCIM/1.mov") == "one"
  })
}

test "a name that the camera used again doesn't replace the earlier clip" with scenarios {
  with_crew(() => {
    for take_name in ["one", "two", "six", "two"] {
      write_file("card/1.mov", take_name)
      expect run_command("copy card red").exit_code == 0
    }

    expect read_file("red/A/1.mov") == "one" and read_file("red/A.2/1.mov") == "two"
    expect read_file("red/A.3/1.mov") == "six" and read_file("red/A.4/1.mov") is none
  })
}

test "a copy goes around a file or a folder that's in its way" with scenarios {
  with_crew(() => {
    write_file("card/DCIM/1.mov", "one")
    write_file(each("red/A", "red/A/DCIM", "red/A/DCIM/1.mov/notes"), "in the way")
    expect run_command("copy card red").exit_code == 0
    expect read_file("red/A.2/DCIM/1.mov") == "one"
  })
}

test "only the clips that are named are copied" with scenarios {
  with_crew(() => {
    for name in ["1.mov", "2.mov"] { write_file("card/{name}", name) }
    expect_refusal("copy card red 2.mov 3.mov", "card has no clip 3.mov")
    expect run_command("copy card red 2.mov").exit_code == 0
    expect read_file("red/A/1.mov") is none and read_file("red/A/2.mov") == "2.mov"
  })
}

test "a copy that wouldn't count is refused" with scenarios {
  with_crew(() => {
    add_drive("partition", "--drive red --keeper Ann")
    expect_refusal("copy red card", "card is a card")
    expect_refusal("copy red red", "same folder")
    expect_refusal("copy red partition", "one drive")
  })
}

test "a full drive is reported, and gets no part of the clip" with scenarios {
  with_crew(() => {
    write_file("card/1.mov", "x".repeat(10_000))
    main_host().edit_disk(disk => disk.free_bytes = 5_000)
    result = run_command("copy card red")
    expect result.exit_code == 1
    expect result.stdout.starts_with("not copied card/1.mov: its copy in red can't be used: ")
    expect main_host().edit_disk(disk => disk.files.count((path, _) => path.contains("1.mov"))) == 1
  })
}

test "whatever fails, a copy is whole or absent" with scenarios {
  with_crew(() => {
    write_file("card/DCIM/1.mov", "x".repeat(5_000))
    check_all_or_nothing("copy card red")
  })
}
