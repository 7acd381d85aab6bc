// A take in a card's trash holds the card back until it has its copies.
import server/scenarios { remove_file, run_command, write_file }
import ../paths
import ../scans
import ../uncached { Uncached }
import ./helpers/crews { Bin, add_to_pool, with_checked_crew, with_crew, with_pooled_crew }
import ./helpers/machine { FakeDrives, all_files, deny_only, put, set_mode }
import ./helpers/runs { expect_lines, expect_success }

with Uncached = FakeDrives {}

test "a take in a card's trash is passed over, but the card isn't safe while it lacks copies"
    with scenarios {
  command = each("status card red blue", "clear card red blue")
  path = each(".Trashes/501/2.mov", "$RECYCLE.BIN/S-1-5-21/$R0A1B2C.mov", ".trashes/.Trashes/2.mov")
  with_crew(() => {
    write_file("card/{path}", "two")
    write_file("card/$RECYCLE.BIN/S-1-5-21/$I0A1B2C.mov", "where it was")
    expect_lines("copy card red", 0, ["0 clips copied, 0 already there, 0 not copied."])
    put(paths.file_name(path), "two", ["red", "blue/.Trashes"])
    expect_lines(command, 1, [
      "card (card A, kept by Cam):",
      "  keep {path}: it's in the trash, and may be footage that lacks copies",
      "    put it back and copy it, or empty the trash",
      "card is NOT safe to reuse: 1 file to keep.",
    ])

    put(paths.file_name(path), "two", ["blue"])
    before = all_files()
    expect_lines(command, 0, [
      "card (card A, kept by Cam):",
      "card is safe to reuse: it has no clips.",
    ])

    expect all_files() == before
  })
}

test "in a card's Linux trash, the take holds it back and the laptop's notes don't" with scenarios {
  with_pooled_crew(() => {
    write_file("card/.Trash-1000/files/0.mov", "only\n")
    write_file("card/.Trash-1000/info/0.mov.trashinfo", "[Trash Info]\n")
    write_file("card/.Trash-1000/directorysizes", "\n")
    expect_lines("status card red blue", 1, [
      "card (card A, kept by Cam):",
      "  keep .Trash-1000/files/0.mov: it's in the trash, and may be footage that lacks copies",
      "    put it back and copy it, or empty the trash",
      "card is NOT safe to reuse: 1 file to keep.",
    ])
  })
}

test "neither a label nor a name like Windows's hides a trashed take" with scenarios {
  with_pooled_crew(() => {
    add_to_pool("card/.Trashes/501/B", "--drive B --keeper Cam --card")
    write_file("card/.Trashes/501/B/9.mov", "nine\n")
    write_file("card/.Trashes/501/$Intro.mov", "intro\n")
    write_file("card/$RECYCLE.BIN/S-1/$RAB12CD/$Interview.mov", "talk\n")
    write_file("card/$RECYCLE.BIN/S-1/$IAB12CD", "index\n")
    write_file("card/$RECYCLE.BIN/$IEF34GH.mov", "index\n")
    expect_lines(each("status card red blue", "clear card red blue"), 1, [
      "card (card A, kept by Cam):",
      "  keep $RECYCLE.BIN/S-1/$RAB12CD/$Interview.mov: it's in the trash, and may be footage that lacks copies",
      "    put it back and copy it, or empty the trash",
      "  keep .Trashes/501/$Intro.mov: it's in the trash, and may be footage that lacks copies",
      "    put it back and copy it, or empty the trash",
      "  keep .Trashes/501/B/9.mov: it's in the trash, and may be footage that lacks copies",
      "    put it back and copy it, or empty the trash",
      "card is NOT safe to reuse: 3 files to keep.",
    ])
  })
}

test "a part of a card's trash that can't be read holds the card back, but not a copy of it"
    with scenarios {
  folder = each("card/.Trashes/501", "card/.Trashes")
  with_checked_crew(() => {
    write_file("card/.Trashes/501/2.mov", "two")
    if each(false, true) { deny_only([folder]) } else { set_mode(folder, 0) }

    expect_lines("copy card red", 0, ["0 clips copied, 1 already there, 0 not copied."])
    remove_file("card/1.mov")
    expect_lines(each("status card red blue", "clear card red blue"), 1, [
      "card (card A, kept by Cam):",
      "  keep {folder}: it can't be read: access is denied",
      "card is NOT safe to reuse: 1 file to keep.",
    ])
  })
}

// Folders that may be in a card's trash, and what may be odd about each.
table Nook | text: Str {
  user     | "501"
  account  | "S-1-5-21"
  renamed  | "$RAB12CD"
  windows  | "$Recycle.Bin"
  linux    | ".Trash-7"
  tagged   | "._old"
  label    | ".lastcopy.json"
}

type Cover = nothing | other_card | other_rule | damaged_label | unreadable

table Discard | text: Str {
  footage     | "9.mov"
  dollar      | "$Intro.mov"
  info        | "9.mov.trashinfo"
  sizes       | "directorysizes"
}

type Nooks = List<(Nook, Cover)> where it.size <= 3

// Whether the file is a laptop's note of what was thrown away, with none of the program's code.
// `folders` begins with the trash.
fn is_laptops_own(folders: [Text], file: Discard) -> Bool {
  upward = folders.reversed().map(folder => folder.upper_ascii())
  match file {
    :footage => false
    :dollar => upward.get(if upward[0].starts_with("S-") { 1 } else { 0 }) == "$RECYCLE.BIN"
    :info | :sizes => folders.any(folder => folder.lower_ascii().cut('-').0 == ".trash")
  }
}

test "a card is safe only if all of its trash was seen, and has nothing but the laptop's own" (
  bin: Bin,
  nooks: Nooks,
  file: Discard,
) with scenarios {
  with_pooled_crew(() => {
    var folders: List<Text> = [bin.trash], unreadable: Text? = none
    for (nook, _) in nooks { folders.push(nook.text) }
    path = "{folders.join("/")}/{file.text}"
    write_file("card/{path}", "only")
    for at, (_, cover) in reverse nooks {
      folder = "card/{folders[..at + 2].join("/")}"
      if nooks.get(at + 1) is some((:label, _)) and cover is not :unreadable { continue }
      match cover {
        :nothing => {}
        :other_card => add_to_pool(folder, "--drive B --keeper Cam --card")
        :other_rule => expect_success(["label '{folder}' --drive C --keeper Di --copies 3"])
        :damaged_label => write_file("{folder}/.lastcopy.json", "junk")
        :unreadable => {
          set_mode(folder, 0)
          unreadable = folder
        }
      }
    }

    culprit = unreadable else if is_laptops_own(folders, file) { none } else { some(path) }
    for command in ["status card red blue", "clear card red blue"] {
      result = run_command(command)
      kept = result.stdout.lines().filter_map(line => (try line.strip_prefix("  keep ")).cut(':').0)
      expect kept.first() == culprit and kept.size <= 1
      expect result.exit_code == kept.size
    }
  })
}

test "clear leaves a trashed take that has its copies, and the next report judges it again"
    with scenarios {
  with_pooled_crew(() => {
    put("1.mov", "am\n", ["card", "red/A", "blue/A"])
    put("2.mov", "pm\n", ["card/.Trashes/501", "red/A", "blue/A"])
    expect_lines("clear card red blue", 0, [
      "card (card A, kept by Cam):",
      "  removed 1.mov: verified on Red (Ann), Blue (Bo)",
      "card is safe to reuse: it has no clips.",
    ])

    expect_lines("status card red", 1, [
      "card (card A, kept by Cam):",
      "  keep .Trashes/501/2.mov: it's in the trash, and may be footage that lacks copies",
      "    put it back and copy it, or empty the trash",
      "card is NOT safe to reuse: 1 file to keep.",
    ])
  })
}
