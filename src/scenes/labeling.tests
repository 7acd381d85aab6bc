// `label`: what it saves, what it refuses, and that a card doesn't become a drive by mistake.
import io
import server/scenarios {
  CommandResult, check_all_or_nothing, main_host, read_file, remove_file, run_command, write_file,
}
import ../main { with_machine }
import ../uncached { Uncached }
import ./helpers/crews { card_option, with_crew, write_old_label }
import ./helpers/machine { FakeDrives, all_files, put, wipe }
import ./helpers/runs { expect_lines, expect_refusal, expect_success, fail_each_call }

with Uncached = FakeDrives {}

test "a label records the drive, the keeper and the rule" with scenarios {
  with_crew(() => {
    expect run_command("label red --drive Red --keeper Di --copies 3") == CommandResult {
      stdout: "red is drive Red, kept by Di. A clip needs 3 drives and 2 keepers.\n",
    }

    expect (try read_file("red/.lastcopy.json")).trim()
      == `{"drive":"Red","keeper":"Di","is_card":false,"is_pooled":false,"rule":{"drives":3,"keepers":2}}`

    // A release that named marks differently would refuse every folder that this one has labeled.
    expect read_file("red/.lastcopy.drive-d65faf97c9a554aa") == ""
    expect run_command("label card --drive A --keeper Cam --card --copies 1").stdout
      == "card is card A, kept by Cam. A clip needs 1 drive and 1 keeper.\n"
  })
}

test "a label that makes no sense is refused" with scenarios {
  with_crew(() => {
    expect_refusal("label red --drive Red --keeper Ann --copies 0", "--copies")
    expect_refusal("label red --drive Red --keeper Ann --keepers 3", "more than --copies")
    expect_refusal("label red --drive a/b --keeper Ann", "slash")
    expect_refusal("label red --drive .. --keeper Ann", "dot")
    expect_refusal("label unplugged --drive Red --keeper Ann", "no such file or folder")
  })
}

test "whatever fails, a label is the old one or the new one" with scenarios {
  is_old = each(false, true)
  with_crew(() => {
    if is_old {
      wipe("red")
      write_old_label("red", "Red", "Ann", is_card: false)
    }

    put("1.mov", "one", ["card"])  // so that the advice shows red's label
    check_all_or_nothing("label red --drive Red --keeper Di", reads: ["status card red"])
  })
}

test "a folder that was just made survives a power cut once it's labeled" with scenarios {
  with_crew(() => {
    main_host().run_function(() => io.make_folders("red/shoot", durable: false))
    expect_success(["label red/shoot --drive Red --keeper Ann"])
    main_host().edit_disk(disk => disk.restart(0))
    expect read_file("red/shoot/.lastcopy.json") is not none
  })
}

test "a card only becomes a drive on purpose, even if its label has no mark" with scenarios {
  with_machine(() => {
    write_old_label("card", "A", "Cam", is_card: true, is_pooled: true)
    write_old_label("twin", "B", "Cam", is_card: true, is_pooled: true)
    write_old_label("red", "Red", "Ann", is_card: false, is_pooled: true)
    put("1.mov", "take one\n", ["card", "twin", "red/A"])

    relabel = "label twin --drive B --keeper Di --pooled"
    for option in ["--card", "--not-card"] { expect_refusal(relabel, option) }
    expect run_command("clear card red twin").exit_code == 1
    expect_lines("{relabel} --card", 0, [
      "twin is card B, kept by Di. A clip needs 2 drives and 2 keepers.",
    ])

    expect_refusal("{relabel} --card --not-card", "--not-card")
    expect_lines("{relabel} --not-card", 0, [
      "twin is drive B, kept by Di. A clip needs 2 drives and 2 keepers.",
    ])

    expect_lines("clear card red twin", 0, [
      "card (card A, kept by Cam):",
      "  removed 1.mov: verified on Red (Ann), B (Di)",
      "card is safe to reuse: it has no clips.",
    ])
  })
}

test "no other options make a drive of a folder with a card's label, even a copied one"
    with scenarios {
  folder = each("card", "red", "red/A")
  names = each("--drive A --keeper Cam", "--drive Red --keeper Ann")
  options = each("", "--pooled", "--copies 1")
  with_crew(() => {
    saved = read_file("card/.lastcopy.json") else panic("the crew's card is labeled")
    write_file("{folder}/.lastcopy.json", saved)
    expect_refusal("label {folder} {names} {options}", "--not-card")
  })
}

test "whichever call fails, forgetting --card leaves a card as it was" with scenarios {
  with_crew(() => {
    before = all_files()
    calls = fail_each_call("label card --drive A --keeper Di", result => {
      expect result.exit_code == 2 and all_files() == before
    })

    expect calls > 3
  })
}

test "--not-card is harmless elsewhere, and isn't needed to replace a drive's damaged label"
    with scenarios {
  with_crew(() => {
    write_file("red/footage/1.mov", "take one\n")
    for _ in 0..2 {
      expect_lines("label red/footage --drive Red --keeper Ann --not-card", 0, [
        "red/footage is drive Red, kept by Ann. A clip needs 2 drives and 2 keepers.",
      ])
    }

    write_file("blue/.lastcopy.json", each("", "\{}"))
    expect_success(["label blue --drive Gold --keeper Di"])
    expect run_command("clear blue").stdout.starts_with("blue (drive Gold, kept by Di)")
  })
}

test "a card's mark calls for --card or --not-card, whatever became of its label" with scenarios {
  (is_missing, is_card) = (each(false, true), each(false, true))
  with_crew(() => {
    write_file("card/.lastcopy.json", each("", "\{}", "junk\n"))
    if is_missing { remove_file("card/.lastcopy.json") }
    relabel = "label card --drive Gold --keeper Di"
    expect_refusal(relabel, "--not-card")
    expect_success(["{relabel} {card_option(is_card)}"])
    expect run_command("clear card").stdout.starts_with("card (card Gold") == is_card
  })
}
