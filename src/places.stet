// Opens the labeled folders that a command names.
import file_details
import io
import unix { Metadata }
import ./label_files { Damage }
import ./labels { Label }
import ./litter
import ./marks
import ./mounts
import ./refusals { was_found_to_agree }
import ./safety { Location }

// An open folder. Its label can't be changed until this is dropped.
pub type Place {
  pub readonly folder: io.Folder,
  pub readonly label: Label,
  pub readonly location: Location,  // of the folder itself
  pub readonly is_in_trash: Bool,
  lock: io.Lock,
}

pub fn Place.open(take folder: io.Folder, wait: Duration) -> Place {
  // A label is only believed if every mark that was found beside it stands for it.
  claim if succeeds {
    any label_files.read_file returned found {
      found is some(file) and file.label == result.label and any marks.list returned present {
        every mark in present { mark.stands_for(file.fingerprint) }
      }
    }
  }

  // Outside a pool, it's never taken for another drive or keeper than a folder that it lies in.
  claim if succeeds {
    any mounts.folders_around returned around {
      every outer in around { was_found_to_agree(result.label, outer) }
    }
  }

  lock = folder.lock(wait, shared: true)
  found = label_files.read_named(folder) catch Damage(damage) {
    fail refusals.for_damage(folder, damage)
  }

  label = found else fail refusals.for_no_label(folder)

  around = mounts.folders_around(folder)
  for done, outer in around {
    invariant every at in 0..done { was_found_to_agree(label, around[at]) }

    refusals.refuse_if_at_odds(folder, label, outer)
  }

  metadata = file_details.metadata_of(folder)

  // A folder's count of links is about its subfolders, and a new copy in it would have one.
  location = label.locate(metadata.device, metadata.inode, links: 1)
  is_in_trash = around.any(outer => litter.is_trash_name(outer.entry))
  Place { folder, label, location, is_in_trash, lock }
}

pub fn Place.is_at(self, folder: Metadata) -> Bool {
  @location.device == folder.device and @location.inode == folder.inode
}

pub fn Place.describe(self) -> Text { "{@folder.name} ({@label.describe()})" }

// Returns the free bytes on the folder's disk, if it says.
pub fn Place.room(self) -> Int? {
  if Disk.free_space(@folder.handle) is :ok(bytes) { bytes } else { none }
}

// Adds a place to a command's list, unless it's there already under any name.
pub fn include(edit places: List<Place>, take place: Place) {
  // A place is only added if its label agrees with each of the others.
  claim if places.size > old places.size {
    every other in old places {
      labels.conflict(
        other.label,
        other.location.device,
        old place.label,
        old place.location.device,
      ) is none
    }
  }

  here = place.location
  for other in places {
    there = other.location
    if here.device == there.device and here.inode == there.inode { return }
    if labels.conflict(other.label, there.device, place.label, here.device) is some(conflict) {
      fail refusals.for_conflict(other, place, conflict)
    }
  }

  places.push(place)
}
