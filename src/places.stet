// Labeled folders.
import file_details
import io
import json
import unicode
import unix { Metadata }
import ./label_files { Damage, LabelFile }
import ./labels { Label }
import ./litter
import ./marks { Mark }
import ./mounts { Outer }
import ./safety { Location, Tally }

// An open folder. Its label can't be changed until this is dropped.
pub type Place {
  pub readonly folder: io.Folder,
  pub readonly label: Label,
  pub readonly location: Location,  // of the folder itself
  is_in_trash: Bool,
  lock: io.Lock,
}

// A reason not to start a command.
pub data Refusal { message: Text }

pub fn Place.open(take folder: io.Folder, wait: Duration) -> Place {
  // A label is only believed if every mark that was found beside it stands for it.
  claim if succeeds {
    any label_files.read_file returned found {
      found is some(file) and file.label == result.label and any marks.list returned present {
        every mark in present { mark.stands_for(file.fingerprint) }
      }
    }
  }

  // Outside a pool, it's never taken for another drive or keeper than a folder that it lies in.
  claim if succeeds {
    any mounts.folders_around returned around {
      every outer in around { was_found_to_agree(result.label, outer) }
    }
  }

  lock = folder.lock(wait, shared: true)
  found = label_files.read_named(folder) catch Damage(damage) { fail for_damage(folder, damage) }
  label = found else fail Refusal { message: "{folder.name} has no label. Is it plugged in?" }

  around = mounts.folders_around(folder)
  for done, outer in around {
    invariant every at in 0..done { was_found_to_agree(label, around[at]) }

    refuse_if_at_odds(folder, label, outer)
  }

  metadata = file_details.metadata_of(folder)

  // A folder's count of links is about its subfolders, and a new copy in it would have one.
  location = label.locate(metadata.device, metadata.inode, links: 1)
  is_in_trash = around.any(outer => litter.is_trash_name(outer.entry))
  Place { folder, label, location, is_in_trash, lock }
}

fn for_damage(folder: io.Folder, damage: Damage) -> Refusal {
  problem = match damage {
    :garbled(reason) => "has a damaged label: {reason}"
    :mismarked => "has had another drive or card copied onto it, so label it again"
  }

  Refusal { message: "{folder.name} {problem}" }
}

spec fn was_found_to_agree(label: Label, outer: Outer) -> Bool {
  any label_files.read_outer(read_from) returned found {
    identical(read_from, outer) and if found is some(host) { is_part_of(label, host) }
  }
}

spec fn is_part_of(inner: Label, outer: Label) -> Bool {
  (inner.is_pooled and outer.is_pooled)
    or (unicode.name_key(inner.drive) == unicode.name_key(outer.drive)
      and unicode.name_key(inner.keeper) == unicode.name_key(outer.keeper))
}

// `cp -r` takes a drive's label along, and its backup on another drive mustn't pass for it.
fn refuse_if_at_odds(folder: io.Folder, label: Label, outer: Outer) {
  claim if succeeds { was_found_to_agree(label, outer) }

  inside = "{folder.name} is inside {outer.name}"
  found = label_files.read_outer(outer) catch e {
    fail match e {
      Damage(_) => Refusal { message: "{inside}, whose label is damaged" }
      io.Error(error) => Refusal { message: "{inside}, whose label can't be read: {error.reason}" }
    }
  }

  if found is some(host) and not labels.may_lie_inside(label, host) {
    fail Refusal { message: "{inside}, which is {host.describe()}" }
  }
}

pub fn Place.is_at(self, folder: Metadata) -> Bool {
  @location.device == folder.device and @location.inode == folder.inode
}

pub fn Place.describe(self) -> Text { "{@folder.name} ({@label.describe()})" }

// Names the drives that hold a tally's copies, with their keepers. It's none if there are no
// copies.
pub fn name_drives(all: [Place], tally: Tally) -> Text? {
  if tally.copies.is_empty() { return none }
  names = tally.copies.map(counted => {
    holder = all.first_where(place => place.location.drive == counted.drive)
      else panic("every copy was found in one of the places")
    "{holder.label.drive} ({holder.label.keeper})"
  })

  names.join(", ")
}

// Returns the free bytes on the folder's disk, if it says.
pub fn Place.room(self) -> Int? {
  if Disk.free_space(@folder.handle) is :ok(bytes) { bytes } else { none }
}

// A format wipes all of a card, so a verdict has to cover it all. In a pool, only the label says
// where a card begins.
pub fn refuse_part_of_card(folder: io.Folder, label: Label) {
  if label.is_card and not label.is_pooled and not mounts.is_top(folder) {
    fail Refusal {
      message: "{folder.name} isn't the top of a card, so label the card's top folder",
    }
  }
}

// A labeled folder can be thrown away whole, and emptying the trash would lose its copies.
pub fn refuse_trashed_drive(place: Place) {
  if place.is_in_trash and not place.label.is_card {
    fail Refusal { message: "{place.folder.name} is in a drive's trash, so put it back first" }
  }
}

// Adds a place to a command's list, unless it's there already under any name.
pub fn include(edit places: List<Place>, take place: Place) {
  // A place is only added if its label agrees with each of the others.
  claim if places.size > old places.size {
    every other in old places {
      labels.conflict(
        other.label,
        other.location.device,
        old place.label,
        old place.location.device,
      ) is none
    }
  }

  here = place.location
  for other in places {
    there = other.location
    if here.device == there.device and here.inode == there.inode { return }
    if labels.conflict(other.label, there.device, place.label, here.device) is some(conflict) {
      fail Refusal { message: "{other.folder.name} and {place.folder.name} {conflict.explanation}" }
    }
  }

  places.push(place)
}

// Waits for the commands that are using the folder to end. A card only becomes a drive if the user
// has said that it `is_not_card`.
pub fn save_label(path: Path, label: Label, wait: Duration, is_not_card: Bool = false) {
  // This is the only save that may replace a file, and it only names the label.
  claim before io.Folder.save(_, name, _, _) { name == labels.file_name }

  // Every other name that it touches is one of ours too.
  claim before io.Folder.open_to_write(_, name, _, _, _) { name.starts_with(marks.prefix) }
  claim before io.Folder.remove(_, name, _) { name.starts_with(marks.prefix) }
  claim before io.Folder.rename(_, from, to, _, _) {
    from.starts_with(marks.prefix) and to.starts_with(marks.prefix)
  }

  claim never uses files except [
    files.read,
    io.Folder.open_to_edit,
    io.Folder.lock,
    io.make_folders,
    io.Folder.save,
    io.Folder.open_to_write,
    io.Folder.remove,
    io.Folder.rename,
  ]

  folder = io.Folder.open_to_edit(path)
  refuse_part_of_card(folder, label)
  _lock = folder.lock(wait)

  may_replace_card = label.is_card or is_not_card
  present = marks.list(folder)
  previous = label_files.read_file(folder) catch e {
    // An unreadable label may be a card's.
    if e is io.Error(error) and not may_replace_card {
      fail ask_if_card(folder, "has a label that can't be read: {error.reason}")
    }

    none
  }

  if not may_replace_card {
    if previous is some(found) and found.label.is_card {
      fail ask_if_card(folder, "has a card's label")
    }

    // A card's mark outlasts a label that's damaged, deleted or replaced by a drive's.
    if present.any(mark => mark.is_of_card()) { fail ask_if_card(folder, "has a card's mark") }
  }

  // It exists, but this makes its name durable, and every copy relies on that.
  io.make_folders(path)
  replace_label(folder, previous, present, label)
}

fn ask_if_card(folder: io.Folder, reason: Str) -> Refusal {
  choice = "Give --card if it's a card, or --not-card to make it a drive"
  Refusal { message: "{folder.name} {reason}. {choice}" }
}

// A label and its mark can't change in one step, so meanwhile the mark stands for both labels.
// Wherever this stops, a folder that had a good label has one, and one that had a mark has one.
fn replace_label(folder: io.Folder, previous: LabelFile?, present: [Mark], label: Label) {
  saved = "{json.encode(label)}\n"
  fingerprint = marks.fingerprint_of(label, saved)
  final = Mark([fingerprint])

  var interim = final
  if previous is some(found) and marks.allow(present, found.fingerprint) {
    interim = Mark([found.fingerprint, fingerprint])
    if present is [own] { folder.rename(own.name, interim.name) }
  }

  if not folder.exists(interim.name) { _ = folder.open_to_write(interim.name) }
  folder.save(labels.file_name, saved)
  for mark in present {
    if mark.name != interim.name { folder.remove(mark.name) }
  }

  folder.rename(interim.name, final.name)
}
