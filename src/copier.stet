// Copies a clip to a drive. It never replaces a file, and the copy only gets its name once it's
// whole and on the disk.
import file_changes { PendingFile, SaveOptions }
import file_details
import io
import system
import tasks
import ./digests { Digest, Digester }
import ./entries { Stamp }
import ./paths
import ./pins { Flaw, Pin, Setback, Spot }
import ./places { Place }
import ./scans
import ./shelves

pub data Delivery { path: Text, is_new: Bool }

// What makes a file part of a load: it's as it was listed, and has any digest that was recorded.
pub data Terms { stamp: Stamp, digest: Digest? }

// Copies a load's clip to the place that's been found for it, and returns the copy's digest.
// In a failure, the source is at 0 and the target at 1.
pub fn deliver_part(source: Spot, target: Spot, terms: Terms, wait: Duration) -> Digest {
  digest = write(source, target, wait, terms) catch io.Error(e) {
    fail Setback { at: 1, flaw: Flaw.of(e) }
  }

  digest else panic("a copy with terms has a digest")
}

// Copies a file that's in no load. It fails as `deliver_part` does.
pub fn deliver(source: Spot, target: Place, wait: Duration) -> Delivery {
  var attempt = 1
  loop {
    path = shelves.destination(source.place, source.path, attempt)
    match fill_patiently(source, Spot { place: target, path }, wait) {
      :copied => return Delivery { path, is_new: true }
      :already_there => return Delivery { path, is_new: false }
      :taken => attempt += 1
    }
  }
}

type Filling = copied | already_there | taken

// Another copier may be writing this very clip, so wait to see what it leaves.
fn fill_patiently(source: Spot, target: Spot, wait: Duration) -> Filling {
  started = Clock.monotonic()
  loop {
    return fill(source, target, wait) catch Setback(setback) {
      is_occupied = setback.at == 1 and setback.flaw is :busy | :unfinished | :failed(:exists)
      if not is_occupied or Clock.monotonic() - started >= wait { fail setback }
      if tasks.sleep(50ms) is not :woke { fail setback }
      continue
    }
  }
}

fn fill(source: Spot, target: Spot, wait: Duration) -> Filling {
  if not is_reachable(target) { return :taken }

  found = file_details.metadata_in(target.place.folder, target.path) catch e {
    return blocked(target, e)
  }

  existing = found else return add(source, target, wait) catch io.Error(e) { blocked(target, e) }

  if existing.kind is not :file { return :taken }

  _ = pins.verify([source, target], :checking, wait) catch Setback {
    at: 1,
    flaw: :different | :dependent,
  } {
    return :taken
  }

  :already_there
}

// Nothing is added to a recorded folder. If that's the drive's top, a new folder is the best there
// is.
fn add(source: Spot, target: Spot, wait: Duration) -> Filling {
  if target.path == source.path and shelves.has_record(target.place, "") { return :taken }
  _way = shelves.open_way_to(target.place, target.path, wait) else return :taken
  _ = write(source, target, wait, none)
  :copied
}

// A copy that no listing finds would never count.
fn is_reachable(target: Spot) -> Bool {
  pins.blaming(1, () => scans.would_reach(target.place, target.path))
}

// A name is taken if a file or a link stands where one of its folders would go. That has to be
// seen, since a failing drive may give the same error for every name.
fn blocked(target: Spot, error: io.Error) -> Filling {
  if error.reason is :not_folder | :link and not is_reachable(target) { return :taken }
  fail Setback { at: 1, flaw: Flaw.of(error) }
}

// A failure of the source is a Setback, and one of the target is an io.Error. Only a load's clip,
// which has terms, gets a digest.
fn write(source: Spot, target: Spot, wait: Duration, terms: Terms?) -> Digest? {
  // The copy may not replace anything, and only gets its name after it was filled from the source
  // without a failure.
  claim before file_changes.with_uncommitted_file_in(_, _, how, _) { how.overwrite is :nothing }
  claim before PendingFile.commit(draft) {
    any fill_draft(filled, pin, _) returned _ {
      identical(filled, draft) and identical(pin.spot, source)
    }
  }

  // A clip that has been recorded only gets its name if its digest is the recorded one.
  claim before PendingFile.commit(_) {
    if terms is some(agreed) and agreed.digest is some(recorded) {
      any fill_draft returned digest { digest == recorded }
    }
  }

  claim if succeeds { PendingFile.commit returned _ }
  claim never uses files except [
    files.read,
    pins.verify,
    io.Folder.make_folders,
    file_changes.with_uncommitted_file_in,
    fill_draft,
    PendingFile.commit,
  ]

  spots = [source]
  pinned = pins.verify(spots, :checking, wait)
  if terms is some(agreed) and Stamp.of(pinned.clip().metadata) != agreed.stamp {
    fail Setback { at: 0, flaw: :changed }
  }

  folder = target.place.folder
  if paths.parent(target.path) is some(parent) { folder.make_folders(parent) }

  options = SaveOptions { mode: 0o666, overwrite: :nothing }
  file_changes.with_uncommitted_file_in(folder, target.path, options, draft => {
    digest = fill_draft(draft, pinned.clip(), terms is not none) catch system.FsError(reason) {
      fail folder.error(target.path, reason)
    }

    if terms is some(agreed) and agreed.digest is not none and digest != agreed.digest {
      fail Setback { at: 0, flaw: :different }
    }

    draft.commit()
    digest
  })
}

fn fill_draft(draft: PendingFile, source: Pin, needs_digest: Bool) -> Digest? {
  // Each piece goes where it was in the clip, and no byte is left out.
  claim before system.OpenFile.write_at(file, at, bytes) {
    identical(file.id(), draft.file)
      and any Pin.read(pin, offset, _) returned piece {
        identical(pin, source) and offset == at and piece == bytes
      }
  }

  claim if succeeds { is_written_up_to(source.metadata.size) }

  // The clip is still as it was when it was opened, after the last of it has been read.
  claim if succeeds { pins.is_confirmed(source) }
  claim if succeeds {
    after Pin.read(_, _, _) returned _ { pins.is_confirmed(source) }
  }

  claim never uses files except [files.read, system.OpenFile.write_at, FileControl.set_times_in]

  size = source.metadata.size
  var digester = Digester(size)
  for offset in 0..size by pins.piece_size {
    invariant is_written_up_to(offset)

    piece = pins.blaming(0, () => source.read(offset, min(size - offset, pins.piece_size)))
    draft.file.write_at(offset, piece)
    if needs_digest { digester.add(piece) }
  }

  pins.blaming(0, () => source.confirm())

  // Editors sort by the time of recording, but a disk that won't take it still holds a good copy.
  times = source.metadata
  if FileControl.set_times_in(draft.file, [], times.modified, times.accessed) is :failed(reason) {
    if reason is not :denied | :unsupported { fail reason }
  }

  if needs_digest { digester.finish() } else { none }
}

spec fn is_written_up_to(size: Int) -> Bool {
  every position in 0..size {
    any system.OpenFile.write_at(_, at, bytes) returned _ { at <= position < at + bytes.size }
  }
}
