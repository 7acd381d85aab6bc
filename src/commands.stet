// What each command does and prints. Each returns whether all went as the user hoped.
import io
import ./audits { Catalog }
import ./checks
import ./copier
import ./labeling
import ./labels { Label }
import ./loads
import ./pins
import ./places { Place }
import ./output { say }
import ./records
import ./refusals { Refusal }
import ./reviews { Review }
import ./scans
import ./transfers

pub fn label_folder(path: Path, label: Label, wait: Duration, is_not_card: Bool) -> Bool {
  labeling.save_label(path, label, wait, is_not_card)
  say("{path.display()} is {label.describe()}. A clip needs {label.rule.describe()}.")
  true
}

// Copies the clips in `only`, or all of them if it's empty.
pub fn copy_clips(from: Path, to: Path, only: [Text], wait: Duration) -> Bool {
  // Copying removes no clip and changes no label.
  claim never uses files except [
    files.read,
    io.Folder.open_to_edit,
    io.Folder.lock,
    io.Folder.make_folders,
    pins.verify,
    pins.measure,
    copier.copy_loose_file,
    copier.copy_part,
    records.add_to_record,
  ]

  var all = List<Place>()
  places.include(edit all, Place.open(io.Folder.open_to_read(from), wait))
  places.include(edit all, Place.open(io.Folder.open_to_edit(to), wait))
  [source, target] = all else fail Refusal { message: "those are the same folder" }
  if target.label.is_card {
    fail Refusal { message: "{target.folder.name} is a card, so a copy there wouldn't count" }
  }

  refusals.refuse_trashed_drive(target)
  if source.location.drive == target.location.drive {
    fail Refusal { message: "both folders are on one drive, so a copy wouldn't count" }
  }

  var inventory = scans.scan(source, all)
  found = loads.find_loads(source, edit inventory)
  wanted = if only.is_empty() { copy inventory } else { select(inventory, only, source) }
  transfers.carry(source, target, all, wanted, found, wait)
}

fn select(inventory: scans.Inventory, paths: [Text], source: Place) -> scans.Inventory {
  known = Set.of(inventory.clips.map(clip => copy clip.path))
  if paths.first_where(path => not known.has(path)) is some(unknown) {
    fail Refusal { message: "{source.folder.name} has no clip {unknown}" }
  }

  wanted = Set.of(paths)
  scans.Inventory { clips: inventory.clips.filter(clip => wanted.has(clip.path)) }
}

pub fn report_cards(folders: [Path], wait: Duration) -> Bool {
  // A report only reads, locks and syncs.
  claim pins.Verified.remove_clip never called
  claim never uses files except [files.read, io.Folder.lock, pins.verify, pins.Verified.remove_clip]

  // One card that isn't safe decides the exit code.
  claim if succeeds { result == (Review.go_through never returned false) }

  all = open_all_for_review(folders, wait)
  if not all.any(place => place.label.is_card) {
    fail Refusal { message: "none of those folders is labeled as a card" }
  }

  var review = Review(all, Catalog.of(all, all), wait), are_all_safe = true
  for place in all {
    if place.label.is_card and not review.go_through(place, :checking) { are_all_safe = false }
  }

  are_all_safe
}

pub fn check_records(folders: [Path], wait: Duration) -> Bool {
  // A check only reads, locks and syncs.
  claim never uses files except [files.read, io.Folder.lock, pins.measure]

  checks.check_drives(open_all_for_review(folders, wait), wait)
}

pub fn clear_folder(folder: Path, others: [Path], wait: Duration) -> Bool {
  cleared = open_for_review(io.Folder.open_to_edit(folder), wait)
  all = open_all_for_review(others, wait, opened: [cleared])
  var review = Review(all, Catalog.of(all[1..], all), wait)
  review.go_through(all[0], :removing)
}

// Opens these folders to read, and lists them after any that are `opened` already.
fn open_all_for_review(
  folders: [Path],
  wait: Duration,
  take opened: List<Place> = [],
) -> List<Place> {
  for path in folders {
    places.include(edit opened, open_for_review(io.Folder.open_to_read(path), wait))
  }

  opened
}

// `copy` doesn't use this, since it's always worth rescuing part of a card, or what's in a trash.
fn open_for_review(take folder: io.Folder, wait: Duration) -> Place {
  place = Place.open(folder, wait)
  refusals.refuse_part_of_card(place.folder, place.label)
  refusals.refuse_trashed_drive(place)
  place
}
