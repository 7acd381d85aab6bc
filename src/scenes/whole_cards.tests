// A card is only labeled or called safe as a whole.
import file_details
import server/scenarios { main_host, read_file, run_command, write_file }
import ../uncached { Uncached }
import ./helpers/crews { pool_option, with_crew, write_old_label }
import ./helpers/machine { FakeDrives, deny_only, mount, put, wipe }
import ./helpers/runs { expect_refusal, expect_success, fail_each_call }

with Uncached = FakeDrives {}

test "part of a card can't be labeled as the card, and isn't called safe" with scenarios {
  with_crew(() => {
    wipe("card")
    put("DCIM/1.mov", "take one\n", ["card", "red", "blue"])
    write_file("card/PRIVATE/2.mov", "take two\n")
    expect_refusal("label card/DCIM --drive A --keeper Cam --card", "top folder")

    write_old_label("card/DCIM", "A", "Cam", is_card: true)
    expect_refusal("status card/DCIM", "top folder")
    expect_refusal("status card/DCIM red blue", "top folder")
  })
}

// Ways to name some or all of a card. "bound" is a bind mount of a card's DCIM.
table CardPath | path: Str           | is_whole: Bool {
  top          | "NO NAME"           | true
  roundabout   | "./NO NAME/DCIM/.." | true
  link_to_top  | "whole"             | true
  subfolder    | "NO NAME/DCIM"      | false
  deeper       | "NO NAME/DCIM/100/" | false
  link_to_part | "part"              | false
  bind_mount   | "bound"             | false
}

test "an unpooled card is only labeled or judged as a whole, however it's named" with scenarios {
  (card, is_pooled) = (each(CardPath.all), each(false, true))
  with_crew(() => {
    mount("NO NAME")
    mount("bound", root: "/DCIM")
    put("100/1.mov", "one", ["NO NAME/DCIM", "bound"])
    main_host().run_function(() => {
      file_details.make_symlink("NO NAME", "whole")
      file_details.make_symlink("NO NAME/DCIM", "part")
    })

    is_allowed = card.is_whole or is_pooled
    path = "'{card.path}'"
    label = "label {path} --drive B --keeper Di --card {pool_option(is_pooled)}"
    if is_allowed {
      expect_success([label])
    } else {
      expect_refusal(label, "top folder")
      for folder in ["NO NAME/DCIM", "NO NAME/DCIM/100", "bound"] {
        write_old_label(folder, "B", "Di", is_card: true)
      }
    }

    for drive in ["red", "blue"] { expect_success(["copy {path} {drive}"]) }
    for command in ["status card red blue {path}", "clear card {path}", "clear {path} red blue"] {
      if is_allowed { expect_success([command]) } else { expect_refusal(command, "top folder") }
    }
  })
}

test "an empty card is safe, unless part of it can't be read" with scenarios {
  with_crew(() => {
    expect run_command("status card").stdout.ends_with("card is safe to reuse: it has no clips.\n")
    write_file("card/DCIM/1.mov", "one")
    deny_only(["card/DCIM"])
    expect run_command("status card").stdout.ends_with("NOT safe to reuse: 1 file to keep.\n")
  })
}

test "whichever call fails, a card with an uncopied clip isn't called safe" with scenarios {
  command = each("status card red blue", "clear card red blue")
  with_crew(() => {
    put("DCIM/2.mov", "two", ["card", "red"])
    put("DCIM/1.mov", "one", ["card", "red", "blue"])
    calls = fail_each_call(command, result => {
      expect result.exit_code is 1 | 2 and not result.stdout.contains("is safe to reuse")
      expect read_file("card/DCIM/2.mov") == "two"
      put("DCIM/1.mov", "one", ["card", "red", "blue"])  // for the next run to remove
    })

    expect calls > 30
  })
}
