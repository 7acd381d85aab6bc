// Nothing is copied into a drive's trash, and nothing there counts.
import file_details
import io
import server/scenarios { main_host, read_file, run_command, write_file }
import ../uncached { Uncached }
import ./helpers/crews {
  Bin, Drive, commands_with, copy_label, with_checked_crew, with_crew, with_pooled_crew,
}
import ./helpers/footage { footage_in }
import ./helpers/machine { FakeDrives, deny_only, make_folder, move, put, remove_tree }
import ./helpers/runs { all_is_not_well, expect_lines, expect_refusal, expect_success }

with Uncached = FakeDrives {}

test "a copy in a drive's trash doesn't count" with scenarios {
  trash = each(".Trashes/501", "$RECYCLE.BIN")
  with_checked_crew(() => {
    make_folder("red/{trash}")
    move("red/A", "red/{trash}/A")
    expect run_command("clear card red blue").exit_code == 1 and read_file("card/1.mov") == "take"
    expect_lines("check red blue", 1, [
      "blue/A: 1 clip, 0 missing, 0 damaged, 1 short",
      "  short 1.mov: verified on Blue (Bo), but needs 2 drives and 2 keepers",
      all_is_not_well,
    ])
  })
}

test "a drive's trash doesn't keep it from being clear, even if it can't be read" with scenarios {
  with_crew(() => {
    put(".Trashes/501/1.mov", "one", ["red"])
    if each(false, true) { deny_only(["red/.Trashes"]) }

    expect_success(["clear red green blue"])
    expect read_file("red/.Trashes/501/1.mov") == "one"
  })
}

test "a drive's Linux trash takes no new clips, and its copies don't count" with scenarios {
  with_pooled_crew(() => {
    write_file("card/1.mov", "am\n")
    expect_success(["copy card red"])
    make_folder("red/.Trash-1000/files")
    move("red/A", "red/.Trash-1000/files/A")
    write_file("blue/.Trash/1000/files/A/1.mov", "am\n")
    put("2.mov", "pm\n", ["card", "blue/.Trash-1000/files/A"])
    expect_lines("copy card red", 0, [
      "copied card/1.mov to red/A/1.mov",
      "copied card/2.mov to red/A/2.mov",
      "2 clips copied, 0 already there, 0 not copied.",
    ])

    expect_lines("clear card red blue", 1, [
      "card (card A, kept by Cam):",
      "  keep 1.mov: verified on Red (Ann), but needs 2 drives and 2 keepers",
      "    copy it to blue",
      "  keep 2.mov: verified on Red (Ann), but needs 2 drives and 2 keepers",
      "    copy it to blue",
      "  Still to do: copy 2 clips (6 B) to blue (drive Blue, kept by Bo).",
      "card is NOT safe to reuse: 2 files to keep.",
    ])
  })
}

type Errand =
  | shoot
  | copy_card(Drive)
  | copy_drive(to: Drive)
  | throw_away(Drive, Bin, is_deep: Bool)

type Errands = List<Errand> where it.size <= 8

test "whatever was thrown away, emptying the trash loses no copy that was made or counted" (
  errands: Errands,
) with scenarios {
  with_checked_crew(() => {
    var bins = Set<Text>()
    for turn, errand in errands + [Errand.shoot, :copy_card(:red), :copy_card(:blue)] {
      thrown_away = bins.map(bin => footage_in(bin))
      match errand {
        :shoot => write_file("card/take {turn}.mov", "take {turn}")
        :copy_card(to) => expect_success(["copy card {to.name}"])
        :copy_drive(to) => expect_success(["copy {Drive.all[1 - Int(to)].name} {to.name}"])
        :throw_away(on, bin, is_deep) => {
          trash = "{on.name}/{if is_deep { "day 1/" } else { "" }}{bin.trash}"
          make_folder("{on.name}/A")
          make_folder("{trash}/{bin.inside}")
          move("{on.name}/A", "{trash}/{bin.inside}/A {turn}")
          bins.add(trash)
          continue
        }
      }

      expect bins.map(bin => footage_in(bin)) == thrown_away
    }

    // Each command says the same once the trash is emptied.
    commands: List<Text> = ["status card red blue", "check red blue"]
    verdicts = commands.map(command => run_command(command))
    for bin in bins { remove_tree(bin) }

    expect commands.map(command => run_command(command)) == verdicts
    expect verdicts.all(verdict => verdict.exit_code == 0)
  })
}

test "a labeled folder that was thrown away takes no copies and counts for none, even if it's named"
    with scenarios {
  (bin, name) = (each(Bin.all), each("", "shortcut"))
  thrown = "blue/{bin.trash}/{bin.inside}/footage"
  drive = if name.is_empty() { "'{thrown}'" } else { name }
  with_checked_crew(() => {
    make_folder(thrown)
    move("blue/A", "{thrown}/A")
    copy_label("blue", thrown)
    main_host().run_function(() => {
      file_details.make_symlink_below(io.Folder.open_to_edit("."), "shortcut", thrown)
    })

    for command in commands_with(drive) {
      // It's always worth rescuing what's there.
      if command == "copy {drive} green" { continue }
      expect_refusal(command, "is in a drive's trash")
    }

    expect_success(["copy {drive} green"])
    expect read_file("green/A/1.mov") == "take"
  })
}
