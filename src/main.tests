// These tests run the real main on a simulated machine.
import server/scenarios { CommandResult, check_all_or_nothing, main_host, read_file, run_command }

// Each folder is a mount of its own.
fn add_drive(folder: Str, options: Str) {
  main_host().edit_disk(disk => {
    disk.folders[folder] = true
    disk.mount(folder)
  })

  expect run_command("label {folder} {options}").exit_code == 0
}

// Runs a test on a machine with an empty card, and three empty drives. Ann keeps two of them.
fn with_crew(scene: fn()) {
  scenarios.run(main, autostart: false, () => {
    add_drive("card", "--drive A --keeper Cam --card")
    add_drive("red", "--drive Red --keeper Ann")
    add_drive("green", "--drive Green --keeper Ann")
    add_drive("blue", "--drive Blue --keeper Bo")
    scene()
  })
}

fn expect_refusal(command: Str, words: Str) {
  result = run_command(command)
  expect result.exit_code == 2 and result.stdout == ""
  expect result.stderr.contains(words)
}

test "a label records the drive, the keeper and the rule" with scenarios {
  with_crew(() => {
    expect run_command("label red --drive Red --keeper Di --copies 3") == CommandResult {
      stdout: "red is drive Red, kept by Di. A clip needs 3 drives and 2 keepers.\n",
    }

    expect (try read_file("red/.lastcopy.json")).trim()
      == `{"drive":"Red","keeper":"Di","is_card":false,"is_pooled":false,"rule":{"drives":3,"keepers":2}}`
    expect run_command("label card --drive A --keeper Cam --card --copies 1").stdout
      == "card is card A, kept by Cam. A clip needs 1 drive and 1 keeper.\n"
  })
}

test "a label that makes no sense is refused" with scenarios {
  with_crew(() => {
    expect_refusal("label red --drive Red --keeper Ann --copies 0", "--copies")
    expect_refusal("label red --drive Red --keeper Ann --keepers 3", "more than --copies")
    expect_refusal("label red --drive a/b --keeper Ann", "slash")
    expect_refusal("label red --drive .. --keeper Ann", "dot")
    expect_refusal("label unplugged --drive Red --keeper Ann", "no such file or folder")
  })
}

test "whatever fails, a label is the old one or the new one" with scenarios {
  with_crew(() => check_all_or_nothing("label red --drive Red --keeper Di"))
}
