// The labeled cards and drives that a scene starts with.
import server/scenarios { read_file, write_file }
import ../../main { with_machine }
import ./machine { all_files, make_folder, mount, put }
import ./runs { expect_success }

// Each folder is a mount of its own.
pub fn add_drive(folder: Str, options: Str) {
  mount(folder)
  expect_success(["label {folder} {options}"])
}

// Labels a folder as one of the drives or cards of a pool, which all show up as one device.
pub fn add_to_pool(folder: Str, options: Str) {
  make_folder(folder)
  expect_success(["label '{folder}' {options} --pooled"])
}

// Runs a test on a machine with an empty card, and three empty drives. Ann keeps two of them.
pub fn with_crew(scene: fn()) {
  with_machine(() => {
    add_drive("card", "--drive A --keeper Cam --card")
    add_drive("red", "--drive Red --keeper Ann")
    add_drive("green", "--drive Green --keeper Ann")
    add_drive("blue", "--drive Blue --keeper Bo")
    scene()
  })
}

// Runs a test on a machine whose one device is a pool, with an empty card and two empty drives.
pub fn with_pooled_crew(scene: fn()) {
  with_machine(() => {
    add_to_pool("card", "--drive A --keeper Cam --card")
    add_to_pool("red", "--drive Red --keeper Ann")
    add_to_pool("blue", "--drive Blue --keeper Bo")
    scene()
  })
}

// The card's one clip, 1.mov, has been copied to red and blue.
pub fn with_checked_crew(scene: fn()) {
  with_crew(() => {
    put("1.mov", "take", ["card"])
    expect_success(["copy card red", "copy card blue"])
    scene()
  })
}

// Copies a folder's label and its mark, as `cp -r` does along with the clips.
pub fn copy_label(from: Str, to: Str) {
  for path, contents in all_files() {
    if path.strip_prefix("{from}/.lastcopy.") is some(rest) {
      write_file("{to}/.lastcopy.{rest}", contents)
    }
  }
}

// Writes a label with no mark, as lastcopy did before there were marks. Back then, part of a card
// could be labeled as a card too.
pub fn write_old_label(
  folder: Str,
  drive: Str,
  keeper: Str,
  is_card: Bool,
  is_pooled: Bool = false,
) {
  names = `"drive":"` + drive + `","keeper":"` + keeper + `"`
  flags = `"is_card":` + "{is_card}" + `,"is_pooled":` + "{is_pooled}"
  rule = `"rule":{"drives":2,"keepers":2}`
  write_file("{folder}/.lastcopy.json", "\{{names},{flags},{rule}}\n")
}

pub fn card_option(is_card: Bool) -> Str {
  if is_card { "--card" } else { "--not-card" }
}

pub fn pool_option(is_pooled: Bool) -> Str {
  if is_pooled { "--pooled" } else { "" }
}

// The two drives that a generated day copies to.
pub type Drive = red | blue

// The drives of the crew that have this clip.
pub fn holders(path: Str, contents: Str) -> List<Text> {
  drives: List<Text> = ["red", "green", "blue"]
  drives.filter(drive => read_file("{drive}/{path}") == contents)
}

// A command for each way in which a drive can be named.
pub fn commands_with(drive: Str) -> List<Text> {
  [
    "copy card {drive}",
    "copy {drive} green",
    "status card red {drive}",
    "check red {drive}",
    "clear card red {drive}",
    "clear {drive} red green",
  ]
}

// Where each system puts what's thrown away on a drive.
pub table Bin  | trash: Str          | inside: Str {
  mac          | ".Trashes"          | "501"
  windows      | "$RECYCLE.BIN"      | "S-1-5-21"
  linux        | ".Trash-1000"       | "files"
  linux_root   | ".Trash-0"          | "files"
  linux_large  | ".trash-4294967294" | "files"
  linux_shared | ".Trash"            | "1000/files"
}
