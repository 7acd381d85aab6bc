// Copies a clip to a given name on a drive. It never replaces a file, and the copy only gets its
// name once it's whole and on the disk.
import file_changes { PendingFile, SaveOptions }
import io
import system
import ./digests { Digest, Digester }
import ./entries { Stamp }
import ./paths
import ./pins { Flaw, Pin, Spot, Verified }

// Why a clip wasn't copied, and whether the trouble is with the clip or with where it was going.
pub type CopyError = source(Flaw) | target(Flaw)

pub fn CopyError.of_target(error: io.Error) -> CopyError { :target(Flaw.of(error)) }

// Copies a file that's in no load.
pub fn copy_loose_file(source: Spot, target: Spot, wait: Duration) {
  // The copy only gets its name after it was filled from the source without a failure.
  claim before PendingFile.commit(draft) { was_filled(draft, source) }
  claim if succeeds { PendingFile.commit returned _ }
  claim never uses files except [
    files.read,
    pins.verify,
    io.Folder.make_folders,
    file_changes.with_uncommitted_file_in,
    fill_draft,
    PendingFile.commit,
  ]

  spots = [source]
  pinned = pin_source(spots, wait)
  write(target, draft => fill_draft(draft, pinned.clip(), _ => {}))
}

// Copies a load's clip, and returns its digest. The clip is only part of the load if it's as it was
// `listed`, and has any digest that was `recorded`.
pub fn copy_part(
  source: Spot,
  target: Spot,
  listed: Stamp,
  recorded: Digest?,
  wait: Duration,
) -> Digest {
  // The copy only gets its name after it was filled from the source without a failure, and only if
  // its digest is the recorded one.
  claim before PendingFile.commit(draft) { was_filled(draft, source) }
  claim before PendingFile.commit(_) {
    if recorded is some(expected) {
      any fill_and_digest returned digest { digest == expected }
    }
  }

  claim if succeeds { PendingFile.commit returned _ }
  claim never uses files except [
    files.read,
    pins.verify,
    io.Folder.make_folders,
    file_changes.with_uncommitted_file_in,
    fill_draft,
    PendingFile.commit,
  ]

  spots = [source]
  pinned = pin_source(spots, wait)
  if Stamp.of(pinned.clip().metadata) != listed { fail CopyError.source(:changed) }

  write(target, draft => {
    digest = fill_and_digest(draft, pinned.clip())
    if recorded is some(expected) and digest != expected { fail CopyError.source(:different) }
    digest
  })
}

spec fn was_filled(draft: PendingFile, source: Spot) -> Bool {
  any fill_draft(filled, pin, _) returned _ {
    identical(filled, draft) and identical(pin.spot, source)
  }
}

fn pin_source(spots: [Spot; 1], wait: Duration) -> Verified {
  pins.verify(spots, :checking, wait) catch setback { fail CopyError.source(setback.flaw) }
}

// Has `fill` fill a new file, which gets the target's name unless that fails.
fn write<T: Owned>(target: Spot, fill: fn(PendingFile) -> T fails CopyError | system.FsError) -> T {
  // It may not replace anything.
  claim before file_changes.with_uncommitted_file_in(_, _, how, _) { how.overwrite is :nothing }

  folder = target.place.folder
  options = SaveOptions { mode: 0o666, overwrite: :nothing }
  {
    if paths.parent(target.path) is some(parent) { folder.make_folders(parent) }
    file_changes.with_uncommitted_file_in(folder, target.path, options, draft => {
      outcome = fill(draft)
      draft.commit()
      outcome
    })
  } catch e {
    fail match e {
      CopyError(error) => error
      io.Error(error) => CopyError.of_target(error)
      system.FsError(reason) => CopyError.of_target(folder.error(target.path, reason))
    }
  }
}

fn fill_and_digest(draft: PendingFile, source: Pin) -> Digest {
  var digester = Digester(source.metadata.size)
  fill_draft(draft, source, piece => digester.add(piece))
  digester.finish()
}

// `on_piece` is shown each piece in order, once it has been written.
fn fill_draft(draft: PendingFile, source: Pin, on_piece: fn([u8])) {
  // Each piece goes where it was in the clip, and no byte is left out.
  claim before system.OpenFile.write_at(file, at, bytes) {
    identical(file.id(), draft.file)
      and any Pin.read(pin, offset, _) returned piece {
        identical(pin, source) and offset == at and piece == bytes
      }
  }

  claim if succeeds { is_written_up_to(source.metadata.size) }

  // The clip is still as it was when it was opened, after the last of it has been read.
  claim if succeeds { pins.is_confirmed(source) }
  claim if succeeds {
    after Pin.read(_, _, _) returned _ { pins.is_confirmed(source) }
  }

  claim never uses files except [files.read, system.OpenFile.write_at, FileControl.set_times_in]

  size = source.metadata.size
  for offset in 0..size by pins.piece_size {
    invariant is_written_up_to(offset)

    piece = blaming_source(() => source.read(offset, min(size - offset, pins.piece_size)))
    draft.file.write_at(offset, piece)
    on_piece(piece)
  }

  blaming_source(() => source.confirm())

  // Editors sort by the time of recording, but a disk that won't take it still holds a good copy.
  times = source.metadata
  if FileControl.set_times_in(draft.file, [], times.modified, times.accessed) is :failed(reason) {
    if reason is not :denied | :unsupported { fail reason }
  }
}

spec fn is_written_up_to(size: Int) -> Bool {
  every position in 0..size {
    any system.OpenFile.write_at(_, at, bytes) returned _ { at <= position < at + bytes.size }
  }
}

fn blaming_source<T: Owned>(step: fn() -> T fails io.Error | Flaw) -> T {
  step() catch e {
    match e {
      io.Error(error) => fail CopyError.source(Flaw.of(error))
      Flaw(flaw) => fail CopyError.source(flaw)
    }
  }
}
