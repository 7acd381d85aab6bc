// A label that was copied onto a folder isn't believed, and its mark is how that's known.
import server/scenarios { check_all_or_nothing, read_file, run_command }
import ../main { with_machine }
import ../uncached { Uncached }
import ./helpers/crews { card_option, with_crew, with_pooled_crew, write_old_label }
import ./helpers/machine { FakeDrives, copy_onto, put, wipe }
import ./helpers/runs { expect_refusal, expect_success }

with Uncached = FakeDrives {}

test "a label that was copied over a drive's own isn't believed" with scenarios {
  with_crew(() => {
    expect_success(["label green --drive Green --keeper Bo"])
    put("1.mov", "one", ["card", "red/A", "green/A"])
    copy_onto("red", "blue")
    expect_refusal("clear card blue green", "label it again")
  })
}

// Does what `rsync -a --delete from/ to/` does.
fn clone(from: Str, to: Str) {
  wipe(to)
  copy_onto(from, to)
}

// What a folder has been through, before it was last labeled.
type Past = nothing | old_label | overwritten | cloned

test "whatever is copied onto a labeled folder, it's refused until it's labeled again"
    with scenarios {
  (past, is_card) = (each(Past.all), each(false, true))
  (is_source_card, is_source_old) = (each(false, true), each(false, true))
  relabel = "label blue --drive Blue --keeper Bo"
  with_crew(() => {
    if is_source_old {
      wipe("red")
      write_old_label("red", "Red", "Ann", is_source_card)
    } else {
      expect_success(["label red --drive Red --keeper Ann {card_option(is_source_card)}"])
    }

    match past {
      :nothing => {}
      :old_label => {
        wipe("blue")
        write_old_label("blue", "Blue", "Bo", is_card)
      }
      :overwritten => copy_onto("red", "blue")
      :cloned => clone("red", "blue")
    }

    expect_success(["{relabel} {card_option(is_card)}"])
    put("1.mov", "one", ["card", "red", "green"])
    copy_onto("red", "blue")
    for command in [
      "copy card blue",
      "copy blue green",
      "status card blue green",
      "clear card green blue",
      "clear blue red green",
    ] {
      expect_refusal(
        command,
        "blue has had another drive or card copied onto it, so label it again",
      )
    }

    // Whichever of the two was a card, it takes the user's word to say what the folder is.
    if is_card or is_source_card { expect_refusal(relabel, "--not-card") }
    option = if is_card or is_source_card { card_option(is_card) } else { "" }
    expect_success(["{relabel} {option}"])
    expect run_command("clear card green blue").exit_code == if is_card { 1 } else { 0 }
  })
}

test "whatever fails while a copied label is mended, it's never believed" with scenarios {
  with_crew(() => {
    copy_onto("red", "blue")
    put("1.mov", "one", ["card"])
    check_all_or_nothing("label blue --drive Blue --keeper Bo", reads: ["status card blue"])
  })
}

test "whatever fails while a drive is labeled again, a later copy onto it is noticed"
    with scenarios {
  with_crew(() => {
    _ = simulate(() => run_command("label blue --drive Blue --keeper Di"))
    write_old_label("blue", "Red", "Ann", is_card: false)  // so only blue's own mark can tell

    // A late power cut may undo the labeling's last rename meanwhile, so the files can change.
    result = run_command("status card blue")
    expect result.exit_code == 2 and result.stdout == ""
    expect result.stderr.contains("label it again")
  })
}

test "a label holds when its drive has another path, device and inodes" with scenarios {
  with_crew(() => {
    put("1.mov", "one", ["card", "red", "blue"])
    clone("red", "green")
    expect run_command("clear card green blue").stdout.contains("removed 1.mov: verified on Red")
  })
}

test "labels with no mark work in every command" with scenarios {
  with_machine(() => {
    write_old_label("card", "A", "Cam", is_card: true, is_pooled: true)
    write_old_label("red", "Red", "Ann", is_card: false, is_pooled: true)
    write_old_label("blue", "Blue", "Bo", is_card: false, is_pooled: true)
    put("1.mov", "one", ["card"])
    expect_success(["copy card red", "copy red blue", "status card red blue", "check red blue"])
    expect_success(["clear card red blue"])
    expect read_file("card/1.mov") is none and read_file("blue/A/1.mov") == "one"
  })
}

test "a label with no mark is believed above a folder, and below one" with scenarios {
  with_pooled_crew(() => {
    write_old_label("gold", "Gold", "Ann", is_card: false)
    write_old_label("gold/footage", "Gold", "Ann", is_card: false)
    write_old_label("gold/backup", "Blue", "Bo", is_card: false)
    expect_success(["clear gold/footage"])
    expect_refusal("clear gold/backup", "is inside /here/gold, which is drive Gold")

    write_old_label("red/twin", "B", "Di", is_card: true, is_pooled: true)
    expect run_command("clear red").stdout.contains("keep red/twin: it has a label of its own")
  })
}
