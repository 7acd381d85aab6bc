// What one name in a labeled folder turns out to be.
import file_details
import file_trees
import io
import system { FsError }
import unix { Metadata }
import ./litter
import ./marks { Mark }
import ./paths
import ./places { Place }
import ./records
import ./safety { Location }

// Tells whether a file has changed. It leaves out the inode, which a FAT card doesn't keep.
pub data Stamp { size: Int, modified: system.FileTime, changed: system.FileTime }

pub fn Stamp.of(metadata: Metadata) -> Stamp {
  // A program can keep a file's size and put back its modification time, but not the time of its
  // last change.
  claim result.size == metadata.size
  claim result.modified == metadata.modified and result.changed == metadata.changed

  Stamp { size: metadata.size, modified: metadata.modified, changed: metadata.changed }
}

// `path` is below the labeled folder.
pub data Clip { path: Text, stamp: Stamp, device: Int, inode: Int, links: Int }

pub fn Clip.locate(self, place: Place) -> Location { place.label.locate(@device, @inode, @links) }

// Something that isn't a clip, but may be or hide footage.
pub data Obstacle { path: Text, kind: ObstacleKind }

pub fn Obstacle.of(path: Str, error: io.Error) -> Obstacle {
  Obstacle { path, kind: :unreadable(error.reason) }
}

// Whether it couldn't be looked into. An unfinished copy hides nothing, and may be renamed as it's
// listed.
pub fn Obstacle.is_unreadable(self) -> Bool {
  @kind is :unreadable(_) and not file_trees.is_unfinished(paths.file_name(@path))
}

pub type ObstacleKind = unfinished | not_a_file | mounted | labeled | unreadable(FsError)

pub fn ObstacleKind.describe(self) -> Text {
  match self {
    :unfinished => "is an unfinished copy"
    :not_a_file => "isn't a regular file"
    :mounted => "is on another device"
    :labeled => "has a label of its own"
    :unreadable(reason) => "can't be read: {reason}"
  }
}

pub type Entry =
  | file(Clip)  // a clip, unless it's a label, a mark or a record
  | folder(Metadata)
  | litter
  | trash  // a card's, since a drive's is just litter
  | obstacle(ObstacleKind)

pub fn examine(place: Place, path: Str) -> Entry {
  // A damaged card can list a name that it then can't find, so that isn't passed over.
  metadata =
    file_details.metadata_in(place.folder, path) else fail place.folder.error(path, :missing)
  (name, device, inode) = (paths.file_name(path), metadata.device, metadata.inode)

  if metadata.kind is :folder {
    if device != place.location.device { return :obstacle(:mounted) }
    if is_cards_trash(place, name) { return :trash }
    return if litter.is_folder_name(name) { :litter } else { :folder(metadata) }
  }

  if metadata.kind is not :file { return :obstacle(:not_a_file) }
  if file_trees.is_unfinished(name) { return :obstacle(:unfinished) }
  if litter.is_file_name(name) { return :litter }
  :file(Clip { path, stamp: Stamp.of(metadata), device, inode, links: metadata.links })
}

pub fn is_cards_trash(place: Place, name: Str) -> Bool {
  place.label.is_card and litter.is_trash_name(name)
}

// This goes by the name alone, for what couldn't be examined. A laptop may remove its litter at any
// time, such as just after it was listed.
pub fn may_be_litter(place: Place, name: Str) -> Bool {
  (litter.is_file_name(name) or litter.is_folder_name(name)) and not is_cards_trash(place, name)
}

pub fn is_record_or_mark(name: Str) -> Bool {
  name == records.file_name or Mark.from_name(name) is not none
}
