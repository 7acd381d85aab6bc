// Lists the clips in a labeled folder, and whatever else is there but litter.
import file_details
import file_trees
import io
import json
import system { FsError }
import unicode
import unix { Metadata }
import ./labels { Label }
import ./litter
import ./marks { Mark }
import ./places { Place }
import ./records
import ./safety { Location }

// Tells whether a file has changed. It leaves out the inode, which a FAT card doesn't keep.
pub data Stamp { size: Int, modified: system.FileTime, changed: system.FileTime }

pub fn Stamp.of(metadata: Metadata) -> Stamp {
  // A program can keep a file's size and put back its modification time, but not the time of its
  // last change.
  claim result.size == metadata.size
  claim result.modified == metadata.modified and result.changed == metadata.changed

  Stamp { size: metadata.size, modified: metadata.modified, changed: metadata.changed }
}

// `path` is below the labeled folder.
pub data Clip { path: Text, stamp: Stamp, device: Int, inode: Int, links: Int }

pub fn Clip.locate(self, place: Place) -> Location { place.label.locate(@device, @inode, @links) }

// Something that isn't a clip, but may be or hide footage.
pub data Obstacle { path: Text, kind: ObstacleKind }

pub type ObstacleKind = unfinished | not_a_file | mounted | labeled | unreadable(FsError)

pub fn ObstacleKind.describe(self) -> Text {
  match self {
    :unfinished => "is an unfinished copy"
    :not_a_file => "isn't a regular file"
    :mounted => "is on another device"
    :labeled => "has a label of its own"
    :unreadable(reason) => "can't be read: {reason}"
  }
}

pub data Inventory {
  clips: List<Clip> = [],
  obstacles: List<Obstacle> = [],
  recorded: List<Text> = [],  // the folders that have a record, good or bad
  trashed: List<Clip> = [],   // what people threw in a card's trash, and a format would lose
}

// What couldn't be looked into. An unfinished copy hides nothing, and may be renamed as it's
// listed.
pub fn Inventory.unreadable(self) -> List<Obstacle> {
  @obstacles.filter(obstacle => {
    obstacle.kind is :unreadable(_) and not file_trees.is_unfinished(file_name(obstacle.path))
  })
}

// Returns what's in a place, in order of path. It stays out of any of `all` that are inside it.
pub fn scan(place: Place, all: [Place]) -> Inventory { scan_below(place, "", all) }

// Its paths begin with `folder`.
pub fn scan_below(place: Place, folder: Str, all: [Place]) -> Inventory {
  var found = Inventory {}, folders: List<Text> = [folder]
  while folders.pop() is some(parent) {
    names = place.folder.list_names(parent) catch e {
      found.obstacles.push(Obstacle { path: parent, kind: :unreadable(e.reason) })
      continue
    }

    for name in names {
      if name == labels.file_name { continue }
      is_record = name == records.file_name
      if is_record { found.recorded.push(parent) }

      path = records.join(parent, name)
      entry = examine(place, path, all) catch e {
        // A laptop may have removed its litter since it was listed.
        if litter.is_file_name(name) or litter.is_folder_name(name) { continue }
        Entry.obstacle(:unreadable(e.reason))
      }

      match take entry {
        :clip(clip) => if not is_record and Mark.from_name(name) is none { found.clips.push(clip) }
        :folder => folders.push(path)
        :litter => {}
        :trash => if place.label.is_card { found.trashed.append(list_trash(place, path, all)) }
        :obstacle(kind) => found.obstacles.push(Obstacle { path, kind })
      }
    }
  }

  found.clips.sort_by(clip => clip.path[..])
  found.obstacles.sort_by(obstacle => obstacle.path[..])
  found.recorded.sort()
  found.trashed.sort_by(clip => clip.path[..])
  found
}

// A laptop may keep others out of its trash, so what can't be seen there is no obstacle.
fn list_trash(place: Place, folder: Str, all: [Place]) -> List<Clip> {
  inside = scan_below(place, folder, all)
  inside.clips.filter(clip => not litter.is_trash_index(clip.path)) + inside.trashed
}

// Whether `scan` would get as far as a file at this path, once any missing folders were made.
pub fn would_reach(place: Place, path: Str) -> Bool {
  (parent, some(_)) = path.cut_last('/') else return true
  if litter.is_folder_name(file_name(parent)) or not would_reach(place, parent) { return false }
  entry = examine(place, parent, []) catch io.Error { reason: :missing, .. } { return true }
  entry is :folder
}

// Whether litter has this path, or that of a folder above it.
pub fn is_taken_by_litter(place: Place, path: Str) -> Bool {
  if path.cut_last('/') is (parent, some(_)) and is_taken_by_litter(place, parent) { return true }
  entry = examine(place, path, []) catch io.Error { reason: :missing | :not_folder | :link, .. } {
    return false
  }

  entry is :litter | :trash
}

type Entry = clip(Clip) | folder | litter | trash | obstacle(ObstacleKind)

fn examine(place: Place, path: Str, all: [Place]) -> Entry {
  // A damaged card can list a name that it then can't find, so that isn't passed over.
  metadata =
    file_details.metadata_in(place.folder, path) else fail place.folder.error(path, :missing)
  (device, inode) = (metadata.device, metadata.inode)

  if metadata.kind is :folder {
    if device != place.location.device { return :obstacle(:mounted) }
    if litter.is_trash_name(file_name(path)) { return :trash }
    if litter.is_folder_name(file_name(path)) { return :litter }
    is_named = all.any(other => other.location.device == device and other.location.inode == inode)
    if is_named or has_own_label(place, path, metadata) { return :obstacle(:labeled) }
    return :folder
  }

  if metadata.kind is not :file { return :obstacle(:not_a_file) }
  if file_trees.is_unfinished(file_name(path)) { return :obstacle(:unfinished) }
  if litter.is_file_name(file_name(path)) { return :litter }
  :clip(Clip { path, stamp: Stamp.of(metadata), device, inode, links: metadata.links })
}

// `cp -r` takes a card's label along with its clips, so a label with the same rule is ignored,
// unless the folder could really be another drive or card of the same pool.
fn has_own_label(place: Place, path: Str, metadata: Metadata) -> Bool {
  saved = place.folder.read("{path}/{labels.file_name}") catch io.Error { reason: :missing, .. } {
    return false
  }

  label = json.decode_saved<Label>(saved) catch _ { return true }
  location = label.locate(metadata.device, metadata.inode, links: 1)
  label.rule != place.label.rule or safety.are_independent(location, place.location)
}

pub fn file_name(path: Str) -> Str {
  (before, after) = path.cut_last('/')
  after else before
}

pub fn is_below(path: Str, folder: Str) -> Bool {
  folder.is_empty() or path.starts_with("{folder}/")
}

// A place's clips, by path.
pub type Listing { place: read Place, pub readonly clips: Map<Text, Clip>, by_key: Map<Text, Text> }

pub fn Listing.new(place: Place, clips: [Clip]) -> Listing {
  from place

  by_key = Map.of(clips, clip => (unicode.name_key(clip.path), copy clip.path))
  Listing { place, clips: Map.of(clips, clip => (copy clip.path, copy clip)), by_key }
}

// A drive that ignores case may list a clip under another spelling than the one that it was given.
pub fn Listing.find(self, path: Str) -> read Clip? {
  if @clips.has(path) { return @clips.get(path) }
  clip = try @clips.get(try @by_key.get(unicode.name_key(path)))
  found = file_details.metadata_in(@place.folder, path) catch _ { return none }
  if found?.inode == clip.inode { clip } else { none }
}
