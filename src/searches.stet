// Looks through a folder that a listing stays out of, for anything that mustn't be overlooked.
//
// Unlike a listing, a search goes past any label, and doesn't take what it can't read for litter.
// What it finds is never copied, removed or counted as a copy.
import ./entries { Clip, Obstacle }
import ./labels
import ./litter
import ./paths
import ./places { Place }
import ./records

data Search { files: List<Clip> = [], has_record: Bool = false, unread: List<Obstacle> = [] }

fn search(place: Place, folder: Str) -> Search {
  var found = Search {}, folders: List<Text> = [folder]
  while folders.pop() is some(parent) {
    names = place.folder.list_names(parent) catch e {
      found.unread.push(Obstacle.of(parent, e))
      continue
    }

    for name in names {
      if name == records.file_name { found.has_record = true }

      path = paths.join(parent, name)
      entry = entries.examine(place, path) catch e {
        was_swept = e.reason is :missing and entries.may_be_litter(place, name)
        if not was_swept { found.unread.push(Obstacle.of(path, e)) }
        continue
      }

      match take entry {
        :file(file) => found.files.push(file)
        :folder(_) | :trash => folders.push(path)
        :litter | :obstacle(_) => {}
      }
    }
  }

  found
}

// Whether a drive's folder has a record at any depth, or a part that couldn't be read.
pub fn may_hold_record(place: Place, folder: Str) -> Bool {
  found = search(place, folder)
  found.has_record or not found.unread.is_empty()
}

// What a format would lose with a card's trash.
pub data Trash {
  takes: List<Clip> = [],       // what people threw away
  unread: List<Obstacle> = [],  // the parts that may hide more
}

// Adds what's in one of the card's trash folders.
pub fn Trash.add_folder(edit self, card: Place, folder: Str) {
  found = search(card, folder)
  @takes += found.files.filter(file => is_take(file.path))
  @unread += found.unread
}

fn is_take(path: Str) -> Bool {
  name = paths.file_name(path)
  is_ours = name == labels.file_name or entries.is_record_or_mark(name)
  not is_ours and not litter.is_trash_index(path)
}
