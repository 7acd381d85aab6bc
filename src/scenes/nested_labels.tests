// A labeled folder inside another: which label counts, and when the command is refused.
import file_details
import io
import server/scenarios { main_host, read_file, run_command, write_file }
import ../uncached { Uncached }
import ./helpers/crews {
  add_to_pool, commands_with, copy_label, pool_option, with_checked_crew, with_crew,
  with_pooled_crew,
}
import ./helpers/machine { FakeDrives, copy_onto, make_folder, mount, put, set_mode }
import ./helpers/runs { expect_lines, expect_refusal, expect_success }

with Uncached = FakeDrives {}

test "a card that's copied into a subfolder brings its clips and nothing else" with scenarios {
  with_crew(() => {
    put("1.mov", "one", ["card", "green", "blue"])
    copy_onto("card", "red/A")
    expect run_command("status card red blue").stdout.ends_with(": 1 clip verified.\n")
    expect run_command("clear red green blue").stdout.ends_with("red is clear: it has no clips.\n")
  })
}

test "a card that's inside a pooled drive's folder doesn't count as that drive" with scenarios {
  with_crew(() => {
    add_to_pool("left", "--drive Left --keeper Ann")
    add_to_pool("left/twin", "--drive B --keeper Di --card")
    put("1.mov", "one", ["card", "left/twin", "blue"])
    result = run_command("clear card left blue")
    expect read_file("card/1.mov") == "one" and result.exit_code == 1
  })
}

test "leaving a labeled subfolder out of a command never frees a clip" with scenarios {
  inner = each("red/inner", "red/day/inner")
  identity = each(
    "--drive Red --keeper Ann",
    "--drive Gold --keeper Ann",
    "--drive Gold --keeper Bo",
    "--drive Blue --keeper Bo",
    "--drive B --keeper Di --card",
  )

  (outer_flag, inner_flag) = (each("", "--pooled"), each("", "--pooled"))
  with_crew(() => {
    put("1.mov", "one", ["card", inner, "blue"])
    expect_success(["label red --drive Red --keeper Ann {outer_flag}"])
    if identity.ends_with("--card") and inner_flag == "" {
      copy_label("card", inner)  // `label` refuses to put an unpooled card's there.
    } else {
      expect_success(["label {inner} {identity} {inner_flag}"])
    }

    told = run_command("status card red blue {inner}").exit_code
    untold = run_command("status card red blue").exit_code
    if told == 1 { expect untold == 1 }

    // A label that can't be true where it is came along with a copy, which counts for its host.
    if told == 2 { expect untold == 0 }
  })
}

test "the advice still frees a card after the rule changes, beside a copy with the old label"
    with scenarios {
  with_crew(() => {
    put("1.mov", "one", ["card", "red/A", "blue"])
    main_host().run_function(() => io.copy_file("card/.lastcopy.json", "red/A/.lastcopy.json"))
    expect_success([
      "label card --drive A --keeper Cam --card --keepers 1",
      "label red --drive Red --keeper Ann --keepers 1",
      "label blue --drive Blue --keeper Bo --keepers 1",
    ])

    expect run_command("status card red blue").stdout.contains("copy it to red\n")
    expect_success(["copy card red", "status card red blue"])
  })
}

// What may be odd about a folder on the way to a copy.
type Oddity = nothing | other_rule | damaged_label | other_drive | card | mount | other_case

test "whatever is odd about a drive's folders, a clip that copy has delivered counts"
    with scenarios {
  (oddity, folder, is_there) = (each(Oddity.all), each("left/A", "left/A/DCIM"), each(false, true))
  with_crew(() => {
    add_to_pool("left", "--drive Left --keeper Ann")
    put("DCIM/C1.MOV", "one", ["card", "blue"])
    make_folder(folder)
    match oddity {
      :nothing => {}
      :other_rule => add_to_pool(folder, "--drive Left --keeper Ann --copies 3")
      :damaged_label => write_file("{folder}/.lastcopy.json", "")
      :other_drive => add_to_pool(folder, "--drive Right --keeper Bo")
      :card => add_to_pool(folder, "--drive B --keeper Di --card")
      :mount => mount(folder)
      :other_case => main_host().edit_disk(disk => disk.ignores_case = true)
    }

    name = if oddity is :other_case { "c1.mov" } else { "C1.MOV" }
    if is_there { write_file("left/A/DCIM/{name}", "one") }
    expect_success(["copy card left", "status card left blue"])
    expect run_command("copy card left").stdout
      == "0 clips copied, 1 already there, 0 not copied.\n"
  })
}

test "a drive's backup doesn't pass for the drive, unless both labels are pooled" with scenarios {
  with_pooled_crew(() => {
    expect_success(["label red --drive Red --keeper Ann"])
    add_to_pool("green", "--drive Green --keeper Ann")
    copy_onto("blue", "red/old/blue")
    put("1.mov", "am\n", ["card", "green/A", "red/old/blue/A"])
    expect_refusal("clear card red/old/blue green", "red/old/blue is inside /here/red,")

    add_to_pool("red", "--drive Red --keeper Ann")
    expect_lines("status card red/old/blue green", 0, [
      "card (card A, kept by Cam):",
      "card is safe to reuse: 1 clip verified.",
    ])
  })
}

// What the folder gold says of itself, when a folder inside it says that it's Bo's drive Blue.
table Host    | options: Str                          | is_same: Bool {
  same        | "--drive BLUE --keeper bo"            | true
  other_rule  | "--drive Blue --keeper Bo --copies 3" | true
  other_drive | "--drive Gold --keeper Bo"            | false
  other_bag   | "--drive Blue --keeper Ann"           | false
  card        | "--drive B --keeper Di --card"        | false
}

// Ways to name gold/day 1/old/blue. "bound" is a bind mount of it, and "bound_above" of its parent.
const inner_names: [Str] = [
  "'gold/day 1/old/blue'",
  "'/here/gold/day 1/old/blue/A/../'",
  "shortcut",
  "bound",
  "bound_above/blue",
]

// The simulated disk has no bind mounts, so these are lookalikes that Linux's list calls so.
fn with_inner_drive(is_pooled: Bool, scene: fn()) {
  with_checked_crew(() => {
    for folder in ["gold/day 1/old/blue", "bound", "bound_above/blue"] {
      copy_onto("blue/A", "{folder}/A")
      expect_success(["label '{folder}' --drive Blue --keeper Bo {pool_option(is_pooled)}"])
    }

    main_host().run_function(() => file_details.make_symlink("gold/day 1/old/blue", "shortcut"))
    binds = [
      `8 1 8:1 /here/gold/day\0401/old/blue /here/bound rw - ext4 /dev/root rw`,
      `9 1 8:1 /here/gold/day\0401/old /here/bound_above rw - ext4 /dev/root rw`,
    ]

    listed = read_file("/proc/self/mountinfo") else panic("the crew's drives are mounted")
    write_file("/proc/self/mountinfo", listed + binds.join("\n"))
    scene()
  })
}

fn expect_inside_gold(name: Str, is_refused: Bool) {
  for command in commands_with(name) {
    if is_refused {
      expect_refusal(command, "is inside /here/gold,")
    } else {
      // Ann keeps both red and green, so Bo's drive is never clear.
      expect run_command(command).exit_code == if command.ends_with("red green") { 1 } else { 0 }
    }
  }
}

test "outside a pool, no command takes a folder for another drive or keeper than it's inside"
    with scenarios {
  (host, name) = (each(Host.all), each(inner_names))
  (is_outer_pooled, is_inner_pooled) = (each(false, true), each(false, true))
  with_inner_drive(is_inner_pooled, () => {
    if host is :card and not is_outer_pooled {
      copy_label("card", "gold")  // `label` refuses to put an unpooled card's there.
    } else {
      expect_success(["label gold {host.options} {pool_option(is_outer_pooled)}"])
    }

    // A nearer label that agrees makes no difference.
    expect_success(["label 'gold/day 1' --drive Blue --keeper Bo {pool_option(is_inner_pooled)}"])
    expect_inside_gold(name, not host.is_same and not (is_outer_pooled and is_inner_pooled))
  })
}

type Damage = junk | emptied | overwritten | unreadable

test "a folder is refused inside one whose label can't be believed, unless that's another device"
    with scenarios {
  (damage, is_pooled, is_mounted) = (each(Damage.all), each(false, true), each(false, true))
  with_inner_drive(is_pooled, () => {
    expect_success(["label gold --drive Gold --keeper Ann --pooled"])
    match damage {
      :junk => write_file("gold/.lastcopy.json", "junk\n")
      :emptied => write_file("gold/.lastcopy.json", "")
      :overwritten => copy_onto("blue", "gold")
      :unreadable => set_mode("gold/.lastcopy.json", 0)
    }

    if is_mounted { mount("gold/day 1") }
    expect_inside_gold("shortcut", not is_mounted)
  })
}

test "a folder above that may not be listed is judged by its label, if it has one" with scenarios {
  (drive, is_refused) = each(("", false), ("Blue", false), ("Gold", true))
  with_inner_drive(false, () => {
    if drive != "" { expect_success(["label gold --drive {drive} --keeper Bo"]) }
    set_mode("gold", 0o111)
    expect_inside_gold("shortcut", is_refused)
  })
}

// Gives the folder red's label, beside a mark that stands for another.
fn mismark(folder: Str) {
  add_to_pool(folder, "--drive Gold --keeper Di")
  saved = read_file("red/.lastcopy.json") else panic("the crew's drives are labeled")
  write_file("{folder}/.lastcopy.json", saved)
}

test "a subfolder's marks only matter once it's named, but its rule and any damage always do"
    with scenarios {
  with_pooled_crew(() => {
    add_to_pool("green", "--drive Green --keeper Cy")
    mismark("red/A")
    add_to_pool("red/B", "--drive Red --keeper Ann --copies 3")
    write_file("red/C/.lastcopy.json", "junk\n")
    put("1.mov", "am\n", ["red/A", "red/B", "red/C", "blue/A", "green/A"])
    expect_lines("clear red blue green", 1, [
      "red (drive Red, kept by Ann):",
      "  removed A/1.mov: verified on Blue (Bo), Green (Cy)",
      "  keep red/B: it has a label of its own",
      "  keep red/C: it has a label of its own",
      "red is NOT clear: 2 files to keep.",
    ])

    expect_refusal("clear red/A blue green", "label it again")
  })
}

test "a label above a folder is damaged if its mark doesn't match, even if the two agree"
    with scenarios {
  with_pooled_crew(() => {
    put("1.mov", "am\n", ["card"])
    mismark("gold")
    copy_label("red", "gold/footage")
    expect_refusal("copy card gold/footage", "whose label is damaged")
  })
}
