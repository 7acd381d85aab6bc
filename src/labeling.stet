// Gives a folder a label and its mark, in place of any that it had.
import io
import json
import ./label_files { LabelFile }
import ./labels { Label }
import ./marks { Mark }
import ./refusals { Refusal }

// Waits for the commands that are using the folder to end. A card only becomes a drive if the user
// has said that it `is_not_card`.
pub fn save_label(path: Path, label: Label, wait: Duration, is_not_card: Bool = false) {
  // This is the only save that may replace a file, and it only names the label.
  claim before io.Folder.save(_, name, _, _) { name == labels.file_name }

  // Every other name that it touches is one of ours too.
  claim before io.Folder.open_to_write(_, name, _, _, _) { name.starts_with(marks.prefix) }
  claim before io.Folder.remove(_, name, _) { name.starts_with(marks.prefix) }
  claim before io.Folder.rename(_, from, to, _, _) {
    from.starts_with(marks.prefix) and to.starts_with(marks.prefix)
  }

  claim never uses files except [
    files.read,
    io.Folder.open_to_edit,
    io.Folder.lock,
    io.make_folders,
    io.Folder.save,
    io.Folder.open_to_write,
    io.Folder.remove,
    io.Folder.rename,
  ]

  folder = io.Folder.open_to_edit(path)
  refusals.refuse_part_of_card(folder, label)
  _lock = folder.lock(wait)

  may_replace_card = label.is_card or is_not_card
  present = marks.list(folder)
  previous = label_files.read_file(folder) catch e {
    // An unreadable label may be a card's.
    if e is io.Error(error) and not may_replace_card {
      fail ask_if_card(folder, "has a label that can't be read: {error.reason}")
    }

    none
  }

  if not may_replace_card {
    if previous is some(found) and found.label.is_card {
      fail ask_if_card(folder, "has a card's label")
    }

    // A card's mark outlasts a label that's damaged, deleted or replaced by a drive's.
    if present.any(mark => mark.is_of_card()) { fail ask_if_card(folder, "has a card's mark") }
  }

  // It exists, but this makes its name durable, and every copy relies on that.
  io.make_folders(path)
  replace_label(folder, previous, present, label)
}

fn ask_if_card(folder: io.Folder, reason: Str) -> Refusal {
  choice = "Give --card if it's a card, or --not-card to make it a drive"
  Refusal { message: "{folder.name} {reason}. {choice}" }
}

// A label and its mark can't change in one step, so meanwhile the mark stands for both labels.
// Wherever this stops, a folder that had a good label has one, and one that had a mark has one.
fn replace_label(folder: io.Folder, previous: LabelFile?, present: [Mark], label: Label) {
  saved = "{json.encode(label)}\n"
  fingerprint = marks.fingerprint_of(label, saved)
  final = Mark([fingerprint])

  var interim = final
  if previous is some(found) and marks.allow(present, found.fingerprint) {
    interim = Mark([found.fingerprint, fingerprint])
    if present is [own] { folder.rename(own.name, interim.name) }
  }

  if not folder.exists(interim.name) { _ = folder.open_to_write(interim.name) }
  folder.save(labels.file_name, saved)
  for mark in present {
    if mark.name != interim.name { folder.remove(mark.name) }
  }

  folder.rename(interim.name, final.name)
}
