// Lists the clips in a labeled folder, and whatever else is there but litter.
import file_details
import file_trees
import io
import system { FsError }
import unicode
import unix { Metadata }
import ./label_files
import ./labels
import ./litter
import ./marks { Mark }
import ./paths
import ./places { Place }
import ./records
import ./safety { Location }

// Tells whether a file has changed. It leaves out the inode, which a FAT card doesn't keep.
pub data Stamp { size: Int, modified: system.FileTime, changed: system.FileTime }

pub fn Stamp.of(metadata: Metadata) -> Stamp {
  // A program can keep a file's size and put back its modification time, but not the time of its
  // last change.
  claim result.size == metadata.size
  claim result.modified == metadata.modified and result.changed == metadata.changed

  Stamp { size: metadata.size, modified: metadata.modified, changed: metadata.changed }
}

// `path` is below the labeled folder.
pub data Clip { path: Text, stamp: Stamp, device: Int, inode: Int, links: Int }

pub fn Clip.locate(self, place: Place) -> Location { place.label.locate(@device, @inode, @links) }

// Something that isn't a clip, but may be or hide footage.
pub data Obstacle { path: Text, kind: ObstacleKind }

// Whether it couldn't be looked into. An unfinished copy hides nothing, and may be renamed as it's
// listed.
pub fn Obstacle.is_unreadable(self) -> Bool {
  @kind is :unreadable(_) and not file_trees.is_unfinished(paths.file_name(@path))
}

pub type ObstacleKind = unfinished | not_a_file | mounted | labeled | unreadable(FsError)

pub fn ObstacleKind.describe(self) -> Text {
  match self {
    :unfinished => "is an unfinished copy"
    :not_a_file => "isn't a regular file"
    :mounted => "is on another device"
    :labeled => "has a label of its own"
    :unreadable(reason) => "can't be read: {reason}"
  }
}

pub data Inventory {
  clips: List<Clip> = [],
  obstacles: List<Obstacle> = [],
  recorded: List<Text> = [],  // the folders that have a record, good or bad
  trashed: List<Clip> = [],  // what people threw in a card's trash, and a format would lose
  unread_trash: List<Obstacle> = [],  // the parts of that trash that may hide more
}

// Returns what's in a place, in order of path. It stays out of any of `all` that are inside it.
pub fn scan(place: Place, all: [Place]) -> Inventory { scan_below(place, "", all) }

// Its paths begin with `folder`.
pub fn scan_below(place: Place, folder: Str, all: [Place]) -> Inventory {
  walk(place, folder, all, is_search: false)
}

// Like `scan_below`, but no label keeps it out, and its obstacles are all that it couldn't read.
pub fn search(place: Place, folder: Str) -> Inventory {
  var found = walk(place, folder, [], is_search: true)
  found.obstacles.retain(obstacle => obstacle.kind is :unreadable(_))
  found
}

fn walk(place: Place, folder: Str, all: [Place], is_search: Bool) -> Inventory {
  var found = Inventory {}, folders: List<Text> = [folder]
  while folders.pop() is some(parent) {
    names = place.folder.list_names(parent) catch e {
      found.obstacles.push(Obstacle { path: parent, kind: :unreadable(e.reason) })
      continue
    }

    for name in names {
      if name == labels.file_name and not is_search { continue }
      if name == records.file_name { found.recorded.push(parent) }

      path = paths.join(parent, name)
      entry = examine(place, path, all, is_search) catch e {
        if place.label.is_card and litter.is_trash_name(name) {
          found.unread_trash.push(Obstacle { path, kind: :unreadable(e.reason) })
          continue
        }

        // A laptop may have removed its litter since it was listed.
        may_be_litter = litter.is_file_name(name) or litter.is_folder_name(name)
        if may_be_litter and (not is_search or e.reason is :missing) { continue }
        Entry.obstacle(:unreadable(e.reason))
      }

      match take entry {
        :clip(clip) => if not is_ours(name) { found.clips.push(clip) }
        :folder => folders.push(path)
        :litter => {}
        :trash => if place.label.is_card { found.add_trash(search(place, path)) }
        :obstacle(kind) => found.obstacles.push(Obstacle { path, kind })
      }
    }
  }

  found.clips.sort_by(clip => clip.path[..])
  found.obstacles.sort_by(obstacle => obstacle.path[..])
  found.recorded.sort()
  found.trashed.sort_by(clip => clip.path[..])
  found.unread_trash.sort_by(obstacle => obstacle.path[..])
  found
}

fn is_ours(name: Str) -> Bool {
  name == labels.file_name or name == records.file_name or Mark.from_name(name) is not none
}

fn Inventory.add_trash(edit self, inside: Inventory) {
  @trashed += inside.clips.filter(clip => not litter.is_trash_index(clip.path)) + inside.trashed
  @unread_trash += inside.obstacles + inside.unread_trash
}

// Whether `scan` would get as far as a file at this path, once any missing folders were made.
pub fn would_reach(place: Place, path: Str) -> Bool {
  parent = paths.parent(path) else return true
  if litter.is_folder_name(paths.file_name(parent)) or not would_reach(place, parent) {
    return false
  }

  entry = examine(place, parent, []) catch io.Error { reason: :missing, .. } { return true }
  entry is :folder
}

// Whether litter has this path, or that of a folder above it.
pub fn is_taken_by_litter(place: Place, path: Str) -> Bool {
  if paths.parent(path) is some(parent) and is_taken_by_litter(place, parent) { return true }
  entry = examine(place, path, []) catch io.Error { reason: :missing | :not_folder | :link, .. } {
    return false
  }

  entry is :litter | :trash
}

type Entry = clip(Clip) | folder | litter | trash | obstacle(ObstacleKind)

fn examine(place: Place, path: Str, all: [Place], is_search: Bool = false) -> Entry {
  // A damaged card can list a name that it then can't find, so that isn't passed over.
  metadata =
    file_details.metadata_in(place.folder, path) else fail place.folder.error(path, :missing)
  (device, inode) = (metadata.device, metadata.inode)

  if metadata.kind is :folder {
    if device != place.location.device { return :obstacle(:mounted) }
    if litter.is_trash_name(paths.file_name(path)) { return :trash }
    if litter.is_folder_name(paths.file_name(path)) { return :litter }
    if is_search { return :folder }
    is_named = all.any(other => other.is_at(metadata))
    if is_named or has_own_label(place, path, metadata) { return :obstacle(:labeled) }
    return :folder
  }

  if metadata.kind is not :file { return :obstacle(:not_a_file) }
  if file_trees.is_unfinished(paths.file_name(path)) { return :obstacle(:unfinished) }
  if litter.is_file_name(paths.file_name(path)) { return :litter }
  :clip(Clip { path, stamp: Stamp.of(metadata), device, inode, links: metadata.links })
}

// `cp -r` takes a card's label along with its clips, so a label with the same rule is ignored,
// unless the folder could really be another drive or card of the same pool.
fn has_own_label(place: Place, path: Str, metadata: Metadata) -> Bool {
  found = label_files.read_inner(place.folder, path) catch label_files.Damage(_) { return true }
  label = found else return false
  location = label.locate(metadata.device, metadata.inode, links: 1)
  label.rule != place.label.rule or safety.are_independent(location, place.location)
}

// A place's clips, by path.
pub type Listing { place: read Place, pub readonly clips: Map<Text, Clip>, by_key: Map<Text, Text> }

pub fn Listing.new(place: Place, clips: [Clip]) -> Listing {
  from place

  by_key = Map.of(clips, clip => (unicode.name_key(clip.path), copy clip.path))
  Listing { place, clips: Map.of(clips, clip => (copy clip.path, copy clip)), by_key }
}

// A drive that ignores case may list a clip under another spelling than the one that it was given.
pub fn Listing.find(self, path: Str) -> read Clip? {
  if @clips.has(path) { return @clips.get(path) }
  clip = try @clips.get(try @by_key.get(unicode.name_key(path)))
  found = file_details.metadata_in(@place.folder, path) catch _ { return none }
  if found?.inode == clip.inode { clip } else { none }
}
