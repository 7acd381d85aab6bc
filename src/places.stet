// Labeled folders.
import file_details
import io
import json
import ./labels { Label }
import ./safety { Location }

// An open folder. Its label can't be changed until this is dropped.
pub type Place {
  pub readonly folder: io.Folder,
  pub readonly label: Label,
  pub readonly location: Location,  // of the folder itself
  lock: io.Lock,
}

// A reason not to start a command.
pub data Refusal { message: Text }

pub fn Place.open(take folder: io.Folder, wait: Duration) -> Place {
  lock = folder.lock(wait, shared: true)
  saved = folder.read(labels.file_name) catch io.Error { reason: :missing, .. } {
    fail Refusal { message: "{folder.name} has no label. Is it plugged in?" }
  }

  label = json.decode_saved<Label>(saved) catch e {
    fail Refusal { message: "{folder.name} has a damaged label: {e}" }
  }

  metadata = file_details.metadata_of(folder)

  // A folder's count of links is about its subfolders, and a new copy in it would have one.
  location = label.locate(metadata.device, metadata.inode, links: 1)
  Place { folder, label, location, lock }
}

pub fn Place.describe(self) -> Text { "{@folder.name} ({@label.describe()})" }

// Returns the free bytes on the folder's disk, if it says.
pub fn Place.room(self) -> Int? {
  if Disk.free_space(@folder.handle) is :ok(bytes) { bytes } else { none }
}

// Adds a place to a command's list, unless it's there already under any name.
pub fn include(edit places: List<Place>, take place: Place) {
  // A place is only added if its label agrees with each of the others.
  claim if places.size > old places.size {
    every other in old places {
      labels.conflict(
        other.label,
        other.location.device,
        old place.label,
        old place.location.device,
      ) is none
    }
  }

  here = place.location
  for other in places {
    there = other.location
    if here.device == there.device and here.inode == there.inode { return }
    if labels.conflict(other.label, there.device, place.label, here.device) is some(conflict) {
      fail Refusal { message: "{other.folder.name} and {place.folder.name} {conflict.explanation}" }
    }
  }

  places.push(place)
}

// Waits for the commands that are using the folder to end. A card only becomes a drive if the user
// has said that it `is_not_card`.
pub fn save_label(path: Path, label: Label, wait: Duration, is_not_card: Bool = false) {
  // This is the only save that may replace a file, and it only names the label.
  claim before io.Folder.save(_, name, _, _) { name == labels.file_name }
  claim never uses files except [
    files.read,
    io.Folder.open_to_edit,
    io.Folder.lock,
    io.make_folders,
    io.Folder.save,
  ]

  folder = io.Folder.open_to_edit(path)
  _lock = folder.lock(wait)
  if not label.is_card and not is_not_card { refuse_if_card(folder) }

  // It exists, but this makes its name durable, and every copy relies on that.
  io.make_folders(path)
  folder.save(labels.file_name, "{json.encode(label)}\n")
}

fn refuse_if_card(folder: io.Folder) {
  choice = "Give --card if it's a card, or --not-card to make it a drive"
  saved = folder.read(labels.file_name) catch e {
    if e.reason is :missing { return }
    fail Refusal { message: "{folder.name} has a label that can't be read: {e.reason}. {choice}" }
  }

  // A damaged label may be replaced by any other.
  label = json.decode_saved<Label>(saved) catch _ { return }
  if label.is_card {
    fail Refusal { message: "{folder.name} has a card's label. {choice}" }
  }
}
