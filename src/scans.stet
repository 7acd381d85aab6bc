// Lists the clips in a labeled folder, and whatever else is there but litter.
import file_details
import io
import unicode
import unix { Metadata }
import ./entries { Clip, Entry, Obstacle }
import ./label_files
import ./labels
import ./litter
import ./paths
import ./places { Place }
import ./records
import ./safety
import ./searches { Trash }

pub data Inventory {
  clips: List<Clip> = [],
  obstacles: List<Obstacle> = [],
  recorded: List<Text> = [],  // the folders that have a record, good or bad
  trash: Trash = Trash {},    // It's empty unless this is a card.
}

// Returns what's in a place, in order of path. It stays out of any of `all` that are inside it.
pub fn scan(place: Place, all: [Place]) -> Inventory { scan_below(place, "", all) }

// Its paths begin with `folder`.
pub fn scan_below(place: Place, folder: Str, all: [Place]) -> Inventory {
  var found = Inventory {}, folders: List<Text> = [folder]
  while folders.pop() is some(parent) {
    names = place.folder.list_names(parent) catch e {
      found.obstacles.push(Obstacle.of(parent, e))
      continue
    }

    for name in names {
      if name == labels.file_name { continue }  // It was read on the way into this folder.
      if name == records.file_name { found.recorded.push(parent) }

      path = paths.join(parent, name)
      entry = look_at(place, path, all) catch e {
        if entries.is_cards_trash(place, name) {
          found.trash.unread.push(Obstacle.of(path, e))
        } else if not entries.may_be_litter(place, name) {
          found.obstacles.push(Obstacle.of(path, e))
        }

        continue
      }

      match take entry {
        :file(clip) => if not entries.is_record_or_mark(name) { found.clips.push(clip) }
        :folder(_) => folders.push(path)
        :litter => {}
        :trash => found.trash.add_folder(place, path)
        :obstacle(kind) => found.obstacles.push(Obstacle { path, kind })
      }
    }
  }

  found.clips.sort_by(clip => clip.path[..])
  found.obstacles.sort_by(obstacle => obstacle.path[..])
  found.recorded.sort()
  found.trash.takes.sort_by(file => file.path[..])
  found.trash.unread.sort_by(obstacle => obstacle.path[..])
  found
}

// Whether `scan` would get as far as a file at this path, once any missing folders were made.
pub fn would_reach(place: Place, path: Str) -> Bool {
  parent = paths.parent(path) else return true
  if litter.is_folder_name(paths.file_name(parent)) or not would_reach(place, parent) {
    return false
  }

  entry = look_at(place, parent, []) catch io.Error { reason: :missing, .. } { return true }
  entry is :folder(_)
}

// Whether litter has this path, or that of a folder above it.
pub fn is_taken_by_litter(place: Place, path: Str) -> Bool {
  if paths.parent(path) is some(parent) and is_taken_by_litter(place, parent) { return true }
  entry = look_at(place, path, []) catch io.Error { reason: :missing | :not_folder | :link, .. } {
    return false
  }

  entry is :litter | :trash
}

// To a listing, a folder is an obstacle if it's one of `all`, or has a label of its own.
fn look_at(place: Place, path: Str, all: [Place]) -> Entry {
  entry = entries.examine(place, path)
  if entry is :folder(metadata) {
    is_named = all.any(other => other.is_at(metadata))
    if is_named or has_own_label(place, path, metadata) { return :obstacle(:labeled) }
  }

  entry
}

// `cp -r` takes a card's label along with its clips, so a label with the same rule is ignored,
// unless the folder could really be another drive or card of the same pool.
fn has_own_label(place: Place, path: Str, metadata: Metadata) -> Bool {
  found = label_files.read_inner(place.folder, path) catch label_files.Damage(_) { return true }
  label = found else return false
  location = label.locate(metadata.device, metadata.inode, links: 1)
  label.rule != place.label.rule or safety.are_independent(location, place.location)
}

// A place's clips, by path.
pub type Listing { place: read Place, pub readonly clips: Map<Text, Clip>, by_key: Map<Text, Text> }

pub fn Listing.new(place: Place, clips: [Clip]) -> Listing {
  from place

  by_key = Map.of(clips, clip => (unicode.name_key(clip.path), copy clip.path))
  Listing { place, clips: Map.of(clips, clip => (copy clip.path, copy clip)), by_key }
}

// A drive that ignores case may list a clip under another spelling than the one that it was given.
pub fn Listing.find(self, path: Str) -> read Clip? {
  if @clips.has(path) { return @clips.get(path) }
  clip = try @clips.get(try @by_key.get(unicode.name_key(path)))
  found = file_details.metadata_in(@place.folder, path) catch _ { return none }
  if found?.inode == clip.inode { clip } else { none }
}
