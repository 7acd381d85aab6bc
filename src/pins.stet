// Locks a clip together with its copies, and compares their bytes.
//
// Whoever relies on a file holds a shared flock on it, and whoever removes one holds an exclusive
// flock. So a copy that has been verified stays until its `Verified` is dropped.
import codec
import file_details
import glue
import io
import sha256
import system { FsError }
import unix { Metadata }
import ./digests { Digest, Digester }
import ./entries { Stamp }
import ./paths
import ./places { Place }
import ./safety { Location, Tally }
import ./uncached { Source, Stale, Uncached }

// A name below a labeled folder.
pub data Spot { place: read Place, path: Str }

pub fn Spot.name(self) -> Text { @place.folder.name_of(@path) }

// Why a file can't be relied on.
pub type Flaw =
  | gone
  | busy
  | unfinished
  | changed
  | different
  | dependent
  | obstructed
  | failed(FsError)
  | unsynced(FsError)
  | unread(Text)
  | unremovable(FsError)

pub fn Flaw.of(error: io.Error) -> Flaw {
  match error.reason {
    :missing => :gone
    :busy => :busy
    else => :failed(error.reason)
  }
}

pub fn Flaw.describe(self) -> Text {
  match self {
    :gone => "has gone"
    :busy => "is in use by someone else"
    :unfinished => "is still being written"
    :changed => "changed while it was being read"
    :different => "has different bytes"
    :dependent => "isn't an independent copy"
    :obstructed => "has a laptop's litter in its place"
    :failed(reason) => "can't be used: {reason}"
    :unsynced(reason) => "couldn't be synced: {reason}. Unplug its drive before you check it again"
    :unread(reason) => "can't be read from its drive: {reason}"
    :unremovable(reason) => "couldn't be removed: {reason}"
  }
}

// The flaw of one of the spots that were to be verified. The clip is at 0.
pub data Setback { at: Size, flaw: Flaw }

pub fn Setback.is_of_clip(self) -> Bool { @at == 0 }

pub type Pin {
  pub readonly spot: Spot,
  file: io.File,
  pub readonly metadata: Metadata,  // as it was when the file was opened
  pub readonly location: Location,
}
  // The rule is applied to what the file's own label and Linux say about it.
  claim @location == @spot.place.label.locate(@metadata.device, @metadata.inode, @metadata.links)

fn Pin.open(spot: Spot) -> Pin {
  claim if succeeds {
    any io.Folder.open(folder, path) returned opened {
      is_at(spot, folder, path) and identical(opened, result.file)
    }
  }

  claim if succeeds {
    any file_details.metadata_of<io.File>(opened) returned found {
      identical(opened, result.file) and found == result.metadata
    }
  }

  file = spot.place.folder.open(spot.path)
  metadata = file_details.metadata_of(file)
  location = spot.place.label.locate(metadata.device, metadata.inode, metadata.links)
  Pin { spot, file, metadata, location }
}

// Linux may answer this from memory, so it's only for copying.
pub fn Pin.read(self, offset: Int, count: Int) -> List<u8> {
  claim if succeeds {
    any io.File.read_exact(file, at, size) returned found {
      identical(file, @file) and at == offset and size == count and found == result
    }
  }

  @file.read_exact(offset, count) else fail Flaw.changed
}

fn Pin.read_from_drive(self, offset: Size, count: Size) -> List<u8> {
  claim if succeeds { has_piece(self, offset, count, result) }

  source = Source {
    folder: system.raw_name_bytes(@spot.place.folder.name),
    path: system.raw_name_bytes(@spot.path),
    device: @metadata.device,
    inode: @metadata.inode,
  }

  Uncached.read(source, offset, count) catch e {
    match e {
      Stale(:gone) => fail Flaw.gone
      Stale(:changed) => fail Flaw.changed
      glue.LibraryError(error) => fail Flaw.unread(error.message)
    }
  }
}

// Fails unless the name still leads to this very file, unchanged and finished. A lock doesn't show
// that, since it may be granted on a file that another cleaner has just removed.
pub fn Pin.confirm(self) {
  claim if succeeds { is_confirmed(self) }

  folder = @spot.place.folder
  if folder.is_open_for_writing(@spot.path) == true { fail Flaw.unfinished }
  now = file_details.metadata_in(folder, @spot.path) else fail Flaw.gone
  if not now.is_same_file(@metadata) or Stamp.of(now) != Stamp.of(@metadata) { fail Flaw.changed }
}

// Linux didn't say that the file is open for writing, and its name led to it as it was when opened.
pub spec fn is_confirmed(pin: Pin) -> Bool {
  is_finished = any io.Folder.is_open_for_writing(folder, path) returned is_open {
    is_at(pin.spot, folder, path) and is_open != true
  }

  is_intact = any file_details.metadata_in(folder, path) returned found {
    is_at(pin.spot, folder, path) and found is some(now) and is_untouched(pin.metadata, now)
  }

  is_finished and is_intact
}

spec fn is_at(spot: Spot, folder: io.Folder, path: Str) -> Bool {
  identical(folder, spot.place.folder) and path == spot.path
}

// This doesn't use a Stamp, so that a slip there can't weaken it.
spec fn is_untouched(then: Metadata, now: Metadata) -> Bool {
  (now.device, now.inode, now.size) == (then.device, then.inode, then.size)
    and now.modified == then.modified
    and now.changed == then.changed
}

// A copy that another program made may be only in memory, so sync it and each name that leads to
// it.
fn Pin.make_durable(self) {
  claim if succeeds { is_synced(self) }

  // Linux reports lost writes just once. A later comparison finds lost bytes, but not a lost entry
  // in the file system's own tables, so this is the only chance to warn of that.
  @file.sync() catch e { fail Flaw.unsynced(e.reason) }
  folder = @spot.place.folder
  var below = @spot.path
  while paths.parent(below) is some(parent) {
    folder.sync(parent)
    below = parent
  }

  folder.sync()
}

spec fn is_synced(pin: Pin) -> Bool {
  any io.File.sync(file) returned _ { identical(file, pin.file) }
}

// Runs a step on the spot at this position, which gets the blame if it fails.
fn blaming<T: Owned>(at: Size, step: fn() -> T fails io.Error | Flaw) -> T {
  step() catch e {
    match e {
      io.Error(error) => fail Setback { at, flaw: Flaw.of(error) }
      Flaw(flaw) => fail Setback { at, flaw }
    }
  }
}

pub type Purpose = checking | removing

// A clip and independent copies of it, which are all locked, finished and on their disks.
pub type Verified {
  pub readonly pins: List<Pin>,  // the clip, and then its copies
  pub readonly tally: Tally,
  pub readonly purpose: Purpose,
}
  // The files that count toward the rule are the very ones that are pinned.
  claim @pins.size == @tally.copies.size + 1 and @pins[0].location == @tally.clip
  claim every at in 1..@pins.size { @pins[at].location == @tally.copies[at - 1] }

pub fn Verified.clip(self) -> read Pin { @pins[0] }

pub fn Verified.qualifies(self) -> Bool {
  // The rule is the one on the clip's own folder, and the clip isn't one of its own copies.
  spec rule = @pins[0].spot.place.label.rule
  claim result == (@pins.size - 1 >= rule.drives and @tally.keepers.size >= rule.keepers)

  @tally.meets(@clip().spot.place.label.rule)
}

// Removes the clip. Its copies stay pinned until the removal is on the disk.
pub fn Verified.remove_clip(self) {
  proved require @purpose is :removing and @qualifies()

  // It removes the clip's name and no other, waits for the disk, and lets go of no lock.
  claim before io.Folder.remove(folder, path, durable) {
    is_at(@pins[0].spot, folder, path) and durable
  }

  claim if succeeds { io.Folder.remove returned _ }
  claim never uses files except [io.Folder.remove]

  spot = @clip().spot
  spot.place.folder.remove(spot.path)
}

// Verifies that the spots after the first are copies of it. It waits up to `wait` for each lock.
pub fn verify(spots: [Spot], purpose: Purpose, wait: Duration) -> Verified {
  require not spots.is_empty()
  claim if succeeds { result.purpose == purpose }
  claim if succeeds {
    result.pins.size == spots.size
      and every at in 0..spots.size { identical(result.pins[at].spot, spots[at]) }
  }

  claim never uses files except [files.read, io.File.lock, io.File.sync, io.Folder.sync, Uncached]

  // Every file is locked before the comparison, just once, and is still locked afterward.
  claim before compare_all(compared) { are_locked(compared, purpose) }
  claim if succeeds { are_locked(result.pins, purpose) }
  claim if succeeds { io.File.lock.calls.size == result.pins.size }

  // Every copy's bytes have been synced, and before the comparison, so it sees what the drive kept.
  claim before compare_all(compared) {
    every at in 1..compared.size { is_synced(compared[at]) }
  }

  claim if succeeds {
    every at in 1..result.pins.size { is_synced(result.pins[at]) }
  }

  // All the files are compared, and each is checked again after that and after the last sync.
  claim if succeeds {
    any compare_all(compared) returned _ { identical(compared, result.pins) }
  }

  claim if succeeds {
    after compare_all(_) returned _ { are_confirmed(result.pins) }
  }

  claim if succeeds {
    after Pin.make_durable(_) returned _ { are_confirmed(result.pins) }
  }

  var pins = List<Pin>()
  for at, spot in spots {
    pins.push(Pin.open(spot) catch e { fail Setback { at, flaw: Flaw.of(e) } })
  }

  // This comes before the locks, so that a hard link doesn't have us wait for ourselves.
  var tally = Tally(pins[0].location)
  for at in 1..pins.size {
    if not tally.add(pins[at].location) { fail Setback { at, flaw: :dependent } }
  }

  lock_all(pins, purpose, wait)
  confirm_all(pins)
  for at in 1..pins.size { blaming(at, () => pins[at].make_durable()) }

  compare_all(pins)
  confirm_all(pins)
  Verified { pins, tally, purpose }
}

pub spec fn came_from_verify(verified: Verified) -> Bool {
  any verify returned made { identical(made, verified) }
}

// Reads a file from its drive with the locks and checks of `verify`, and fails with a Flaw unless
// it stays as it was `listed`. One that's to count as a copy is synced first.
pub fn measure(spot: Spot, listed: Stamp, is_copy: Bool, wait: Duration) -> Digest {
  claim never uses files except [files.read, verify, io.File.sync, io.Folder.sync, Uncached]

  // The answer is the digest of this very file.
  claim if succeeds {
    any Pin.digest(pin) returned digest { identical(pin.spot, spot) and digest == result }
  }

  spots = [spot]
  {
    pinned = verify(spots, :checking, wait)
    blaming(0, () => pinned.clip().measure(listed, is_copy))
  } catch setback {
    fail setback.flaw
  }
}

fn Pin.measure(self, listed: Stamp, is_copy: Bool) -> Digest {
  // A copy is synced before it's read, and any file is checked again afterward.
  claim before Pin.digest(_) { not is_copy or is_synced(self) }
  claim if succeeds {
    after Pin.digest(_) returned _ { is_confirmed(self) }
  }

  if Stamp.of(@metadata) != listed { fail Flaw.changed }
  if is_copy { @make_durable() }
  digest = @digest()
  @confirm()
  digest
}

fn Pin.digest(self) -> Digest {
  // Nothing is read through Linux's cache.
  claim never uses files except [Uncached]

  // If the file doesn't change meanwhile, this is the SHA-256 of all that its drive holds of it.
  claim if succeeds {
    every contents: List<u8> {
      if drive_holds(self, contents) { result.sha256 == codec.hex(sha256.sha256(contents)) }
    }
  }

  size = @metadata.size
  var digester = Digester(size), offset = 0
  while offset < size {
    invariant every contents: List<u8> {
      if drive_holds(self, contents) { digester.has_input(contents[..offset]) }
    }

    count = min(size - offset, piece_size)
    digester.add(@read_from_drive(offset, count))
    offset += count
  }

  digester.finish()
}

// Everyone takes their locks in the same order, so two cleaners can't each wait for the other.
fn lock_all(pins: [Pin], purpose: Purpose, wait: Duration) {
  claim if succeeds { are_locked(pins, purpose) }

  // Locking a file again would change the kind of its lock.
  claim if succeeds { io.File.lock.calls.size == pins.size }

  var order = List.filled_by(pins.size, at => at)
  order.sort_by(at => (pins[at].location.device, pins[at].location.inode))
  for done, at in order {
    invariant every k in 0..done {
      is_locked(pins[order[k]], is_exclusive: order[k] == 0 and purpose is :removing)
    }

    blaming(at, () => pins[at].file.lock(wait, shared: at > 0 or purpose is :checking))
  }
}

// The clip has an exclusive lock if it's to be removed, and every other file has a shared one.
spec fn are_locked(pins: [Pin], purpose: Purpose) -> Bool {
  every at in 0..pins.size {
    is_locked(pins[at], is_exclusive: at == 0 and purpose is :removing)
  }
}

spec fn is_locked(pin: Pin, is_exclusive: Bool) -> Bool {
  any io.File.lock(file, _, shared) returned _ {
    identical(file, pin.file) and shared != is_exclusive
  }
}

// The clip comes last, so that the least time passes between its check and its removal.
fn confirm_all(pins: [Pin]) {
  claim if succeeds { are_confirmed(pins) }

  for at, pin in reverse pins { blaming(at, () => pin.confirm()) }
}

spec fn are_confirmed(pins: [Pin]) -> Bool {
  every at in 0..pins.size { is_confirmed(pins[at]) }
}

// The first piece is small, because another take with the same name and size differs at once.
const first_piece_size = 4096
pub const piece_size = 256 * 1024

// Reads the clip just once, however many copies there are, since cards are slow.
fn compare_all(pins: [Pin]) {
  require not pins.is_empty()

  // Nothing is written meanwhile, and nothing is read through Linux's cache.
  claim never uses files except [Uncached]

  // If no file changes meanwhile, each copy's drive gives back exactly what the clip's does.
  claim if succeeds {
    every at in 1..pins.size {
      every clip: List<u8> {
        every other: List<u8> {
          if drive_holds(pins[0], clip) and drive_holds(pins[at], other) { clip == other }
        }
      }
    }
  }

  if pins.size == 1 { return }

  size = pins[0].metadata.size
  for at in 1..pins.size {
    if pins[at].metadata.size != size { fail Setback { at, flaw: :different } }
  }

  var offset = 0
  while offset < size {
    invariant every k in 1..pins.size { start_alike(pins[0], pins[k], offset) }

    // A drive is read in whole blocks, so the later pieces end where a block does.
    wanted = if offset == 0 { first_piece_size } else { piece_size - offset % piece_size }
    count = min(size - offset, wanted)
    expected = blaming(0, () => pins[0].read_from_drive(offset, count))
    for at in 1..pins.size {
      invariant every k in 0..at { has_piece(pins[k], offset, count, expected) }

      found = blaming(at, () => pins[at].read_from_drive(offset, count))
      if found != expected { fail Setback { at, flaw: :different } }
    }

    offset += count
  }
}

// Whether `contents` has the file's size, and agrees with all that its drive has given back.
spec fn drive_holds(pin: Pin, contents: [u8]) -> Bool {
  contents.size == pin.metadata.size
    and every Uncached.read(source, offset, count) returned piece {
      if source.device == pin.metadata.device and source.inode == pin.metadata.inode {
        offset + count <= contents.size and contents[offset..offset + count] == piece
      }
    }
}

spec fn has_piece(pin: Pin, offset: Int, count: Int, piece: [u8]) -> Bool {
  every contents: List<u8> {
    if drive_holds(pin, contents) {
      0 <= offset <= offset + count <= contents.size and contents[offset..offset + count] == piece
    }
  }
}

spec fn start_alike(a: Pin, b: Pin, size: Int) -> Bool {
  every first: List<u8> {
    every second: List<u8> {
      if drive_holds(a, first) and drive_holds(b, second) {
        0 <= size <= min(first.size, second.size) and first[..size] == second[..size]
      }
    }
  }
}
