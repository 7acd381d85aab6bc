// Chooses the folder for a load, and keeps other copiers out of it.
//
// A load's copier holds an exclusive flock on the folder from before it judges it until the record
// is saved. So wherever it's killed, the next one finds part of just one load there. Whoever adds
// anything else holds a shared flock on each folder above it.
import file_details
import io
import unicode
import ./fits { Contents, Standing, contents_of }
import ./litter
import ./loads { Load, Reader }
import ./paths
import ./places { Place }
import ./records { Cards }
import ./scans

// How often a copier that's waiting for a folder looks to see if another load has taken it.
const second_look = 5s

// A folder that fits a load, and is locked until this is dropped.
pub type Berth {
  pub readonly folder: Text,
  pub readonly standings: Map<Text, Standing>,
  lock: io.Lock,
  way: List<io.Lock> = [],
}

// The folders of the drive that's being copied to.
pub type Shelf {
  place: read Place,
  all: [Place],
  wait: Duration,
  cards: Map<Text, Cards>,             // of each recorded folder
  seen: Map<Text, Contents?> = Map(),  // so that each load of a drive doesn't list them all again
}

pub fn Shelf.new(place: Place, all: [Place], wait: Duration) -> Shelf {
  var cards = Map<Text, Cards>()
  for folder in scans.scan(place, all).recorded {
    // The top has every other folder in it, and is locked by each command that's using the drive.
    if folder.is_empty() { continue }
    found = records.read_without_litter(place.folder, folder) catch _ { continue }
    if found is some(record) and not record.is_blank() { cards[folder] = record.cards }
  }

  Shelf { place, all, wait, cards }
}

// Takes the first folder that fits and has this card's record, or else the first of HOME, HOME.2
// and so on that fits. It only fails if a folder can't be used.
pub fn Shelf.find_berth(edit self, load: Load, edit reader: Reader) -> Berth {
  known = @cards.filter_map((folder, cards) => {
    if load.cards.any(card => records.is_named(cards, card)) { copy folder } else { none }
  })

  for folder in known.sorted() {
    if @try_folder(folder, load, edit reader) is some(berth) { return berth }
  }

  (home, way) = @find_home(load, reader.source)
  var number = 1
  loop {
    folder = if number == 1 { copy home } else { "{home}.{number}" }
    if take @try_folder(folder, load, edit reader) is some(berth) { return Berth { ..berth, way } }
    number += 1
  }
}

// If the folder above a drive's load can't take it, no number at the end of its name would help.
fn Shelf.find_home(self, load: Load, source: Place) -> (Text, List<io.Lock>) {
  var attempt = 1
  loop {
    home = destination(source, load.home, attempt)
    if scans.would_reach(@place, home) and take open_way_to(@place, home, @wait) is some(way) {
      return (home, way)
    }

    attempt += 1
  }
}

// Something else may be in the way of a source's path, so it has a series of paths to try.
pub fn destination(source: Place, path: Str, attempt: Int) -> Text {
  if attempt == 1 { copy path } else { "{source.label.drive}.{attempt}/{path}" }
}

fn Shelf.try_folder(edit self, folder: Str, load: Load, edit reader: Reader) -> Berth? {
  // The folder is judged by what's in it after it was locked.
  claim before Contents.fit(judged, _, _, _) {
    io.Folder.lock(_, _, shared: false) returned _ and after io.Folder.lock returned _ {
      any contents_of(_, path, _) returned found {
        path == folder and found is some(contents) and identical(contents, judged)
      }
    }
  }

  if not @seen.has(folder) { @seen[folder] = first_look(@place, folder, @all) }
  if not (try @seen[folder]).may_fit(load, edit reader) { return none }
  lock = try lock_while(@place, folder, false, @wait, () => {
    contents_of(@place, folder, @all) is some(contents) and contents.may_fit(load, edit reader)
  })

  standings = try (try contents_of(@place, folder, @all)).fit(load, edit reader, @wait)

  _ = @seen.swap_remove(folder)
  for card in load.cards { @cards.get_or_insert(folder, load.cards).push_unique(card) }
  Berth { folder, standings, lock }
}

// Returns none if the name can take no load. If nothing has that name, the trouble is higher up and
// every later name would share it, so that's a failure.
fn first_look(place: Place, folder: Str, all: [Place]) -> Contents? {
  found = contents_of(place, folder, all) catch e {
    if e.reason is :denied and is_taken(place, folder) { return none }
    fail e
  }

  if found is none and not is_taken(place, folder) { fail place.folder.error(folder, :changed) }
  found
}

// It goes by a listing, since a drive that refuses to look at one name may refuse them all.
fn is_taken(place: Place, folder: Str) -> Bool {
  name = paths.file_name(folder)
  parent = paths.parent(folder) else ""
  litter.is_folder_name(name)
    or place.folder.list_names(parent)
      .any(listed => unicode.name_key(listed) == unicode.name_key(name))
}

// Makes and locks the folders above a path, so that none becomes a load's until these are dropped.
// It's none if one is a load's already.
pub fn open_way_to(place: Place, path: Str, wait: Duration) -> List<io.Lock>? {
  parent = paths.parent(path) else return []
  var locks = try open_way_to(place, parent, wait)
  if has_record(place, parent) { return none }
  locks.push(try lock_while(place, parent, true, wait, () => not has_record(place, parent)))
  if has_record(place, parent) { none } else { locks }
}

pub fn has_record(place: Place, folder: Str) -> Bool {
  file_details.metadata_in(place.folder, paths.join(folder, records.file_name)) is not none
}

// Makes a folder and locks it. It's none if, during the wait, the folder stops being of use.
fn lock_while(
  place: Place,
  folder: Str,
  is_shared: Bool,
  wait: Duration,
  is_of_use: fn() -> Bool fails io.Error,
) -> io.Lock? {
  // Whatever is saved in the folder makes it durable.
  place.folder.make_folders(folder, durable: false)
  opened = place.folder.subfolder(folder)
  var patience = wait
  loop {
    turn = min(patience, second_look)
    patience -= turn
    return opened.lock(turn, shared: is_shared) catch e {
      if e.reason is not :busy { fail e }
      if not is_of_use() { return none }
      if patience <= 0s { fail e }
      continue
    }
  }
}
