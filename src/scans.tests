import ./fixtures { disk_with_drives, label_for, labeled }
import ./labeling
import ./labels { Label }
import ./safety { Rule }

with Fs, Disk, FileInfo, FileControl = disk_with_drives()

fn clips_in(place: Place) -> List<Text> { scan(place, []).clips.map(clip => clip.path) }

test "every regular file but the label and litter is a clip" {
  red = labeled("red", label_for("Red", "Ann"))
  io.make_folders("red/DCIM/100")
  for path in ["z.mov", "DCIM/100/a.mov", ".hidden"] { red.folder.save(path, "x") }
  expect clips_in(red) == [".hidden", "DCIM/100/a.mov", "z.mov"]
  expect scan(red, []).obstacles.is_empty()
}

test "a record isn't a clip, and its folder is listed" {
  red = labeled("red", label_for("Red", "Ann"))
  for folder in ["day/B/", "A.2/", "A/", ""] { Fs.files["red/{folder}.lastcopy.record"] = [] }
  expect scan(red, []) == Inventory { recorded: ["", "A", "A.2", "day/B"] }
}

test "whatever can't be accounted for is an obstacle" {
  red = labeled("red", label_for("Red", "Ann"))
  Fs.files["red/.a.mov.af63da4c8601e926.saving~"] = []
  Fs.files["red/mount/a.mov"] = []
  Fs.files["red/secret/a.mov"] = []
  file_details.make_symlink("../blue", "red/link")
  Fs.mount("red/mount")
  file_details.chmod("red/secret", 0)

  expect scan(red, []) == Inventory {
    obstacles: [
      Obstacle { path: ".a.mov.af63da4c8601e926.saving~", kind: :unfinished },
      Obstacle { path: "link", kind: :not_a_file },
      Obstacle { path: "mount", kind: :mounted },
      Obstacle { path: "secret", kind: :unreadable(:denied) },
    ],
  }
}

test "litter is passed over at any depth and in any case, even if it can't be read" {
  red = labeled("red", label_for("Red", "Ann"))
  path = each(
    ".DS_Store",
    "Thumbs.db",
    "desktop.ini",
    "._1.mov",
    "._",
    ".fseventsd/0001",
    ".Spotlight-V100/Store-V2/store.db",
    ".Trashes/501/A/1.mov",
    ".Trashes/501/A/.lastcopy.record",
    "$RECYCLE.BIN/S-1-5-21/$R0A1B2C.mov",
    ".Trash/1000/files/1.mov",
    ".Trash-1000/files/A/.lastcopy.record",
    "System Volume Information/IndexerVolumeGuid",
  )

  spelled = each(copy path, path.upper_ascii(), path.lower_ascii())
  folder = each("red", "red/A/DCIM")
  Fs.files["{folder}/{spelled}"] = []
  if each(false, true) { Fs.denied = ["{folder}/{spelled.cut('/').0}"] }
  expect scan(red, []) == Inventory {}
  expect litter.covers(spelled) and litter.covers("A/DCIM/{spelled}")
}

test "what only looks like litter is a clip" {
  red = labeled("red", label_for("Red", "Ann"))
  path = each(
    "Thumbs.db.mov",
    "my desktop.ini",
    "Thumbs.db ",
    "des\u{212a}top.ini",
    "_1.mov",
    "a._1.mov",
    ".fseventsd",
    ".Trashes 2/1.mov",
    ".Trash-1000",
    ".Trash-/1.mov",
    ".Trash-1000.2/1.mov",
    ".Trash-1-2/1.mov",
    ".Trashes-1/1.mov",
    "1.mov.trashinfo",
    "directorysizes",
    "Thumbs.db/1.mov",
    "._old/1.mov",
  )

  Fs.files["red/{path}"] = []
  expect clips_in(red) == [path] and not litter.covers(path)
}

test "an unfinished copy, a link or a mount is an obstacle, even with litter's name" {
  red = labeled("red", label_for("Red", "Ann"))
  Fs.files["red/._DSC0001.MOV.af63da4c8601e926.saving~"] = []
  file_details.make_symlink("../blue", "red/._link")
  Fs.files["red/.Trashes/a.mov"] = []
  Fs.mount("red/.Trashes")
  expect scan(red, []).obstacles.map(obstacle => obstacle.kind)
    == [:mounted, :unfinished, :not_a_file]
}

test "a label that came with a copied card is ignored, but one that's in use isn't" {
  red = labeled("red", label_for("Red", "Ann"))
  Fs.files["red/A/a.mov"] = "x".bytes
  labeling.save_label("red/A", label_for("A", "Cam"), 0s)
  expect clips_in(red) == ["A/a.mov"]

  inner = labeled("red/A", label_for("Red", "Ann"))
  expect scan(red, [inner]) == Inventory { obstacles: [Obstacle { path: "A", kind: :labeled }] }
}

test "a folder with another rule is left alone" {
  red = labeled("red", label_for("Red", "Ann"))
  rule = each(Rule { drives: 3, keepers: 2 }, Rule { drives: 2, keepers: 1 })
  _ = labeled("red/A", Label { ..label_for("Red", "Ann"), rule })
  io.save("red/A/a.mov", "x")
  expect scan(red, []) == Inventory { obstacles: [Obstacle { path: "A", kind: :labeled }] }
}

test "a folder with a damaged label is left alone" {
  red = labeled("red", label_for("Red", "Ann"))
  io.make_folders("red/A")
  io.save("red/A/.lastcopy.json", each("", "\{}"))
  io.save("red/A/a.mov", "x")
  expect scan(red, []) == Inventory { obstacles: [Obstacle { path: "A", kind: :labeled }] }
}

// The last two only look like a label and an unfinished copy.
table Part | text: Str {
  plain    | "DCIM"
  hidden   | ".Trashes"
  spaced   | "take 1"
  backup   | ".lastcopy.json.bak"
  saving   | "a.saving"
}

type Depth = List<Part> where it.size <= 6

test "a listing has every file of any tree" (files: List<(Depth, Part)>) {
  red = labeled("red", label_for("Red", "Ann"))
  paths =
    files.map(((folders, name)) => folders.map(part => "{part.text} folder/").join("") + name.text)
  for path in paths { Fs.files["red/{path}"] = [] }
  expect clips_in(red) == Set.of(paths).keys().sorted()
  expect scan(red, []).obstacles.is_empty()
}

test "in a card's trash, only what can't be read is an obstacle, even with litter's name" {
  card = labeled("card", Label { ..label_for("A", "Cam"), is_card: true })
  for path in ["._old/1.mov", ".a.mov.af63da4c8601e926.saving~"] {
    Fs.files["card/.Trashes/{path}"] = []
  }

  file_details.make_symlink("../../blue", "card/.Trashes/link")
  Fs.denied = ["card/.Trashes/._old"]
  unread: List<Obstacle> = [Obstacle { path: ".Trashes/._old", kind: :unreadable(:denied) }]
  expect scan(card, []) == Inventory { trash: Trash { unread } }
}
