// Carries out one `copy`: first each load, and then the loose files, which are in no load.
import ./copier { CopyError }
import ./entries { Clip }
import ./fits { Standing }
import ./loads { Load, Part, Reader }
import ./loose_files
import ./paths
import ./pins { Flaw, Spot }
import ./places { Place }
import ./progress { Progress }
import ./records { Record }
import ./scans { Inventory }
import ./shelves { Berth, Shelf }

type Transfer {
  source: read Place,
  target: read Place,
  wait: Duration,
  reader: Reader,
  progress: Progress,
}

// Copies the `wanted` clips, and returns whether nothing was left. `found` is the source's loads.
pub fn carry(
  source: Place,
  target: Place,
  all: [Place],
  wanted: Inventory,
  take found: List<Load>,
  wait: Duration,
) -> Bool {
  var transfer = Transfer {
    source,
    target,
    wait,
    reader: Reader(source, wait),
    progress: Progress(source, target, wanted.clips),
  }

  found.retain(load => transfer.wants(load))
  if not found.is_empty() {
    var shelf = Shelf(target, all, wait)
    for load in found { transfer.carry_load(load, edit shelf) }
  }

  for clip in wanted.clips {
    if transfer.progress.is_pending(clip) { transfer.carry_loose_file(clip) }
  }

  for obstacle in wanted.obstacles { transfer.progress.note_obstacle(obstacle) }
  transfer.progress.sum_up()
}

fn Transfer.wants(self, load: Load) -> Bool {
  load.parts.any((_, part) => @pending_file(part) is not none)
}

fn Transfer.pending_file(self, part: Part) -> Clip? {
  file = try part.file
  if @progress.is_pending(file) { file } else { none }
}

// Copies the load's wanted clips into one folder, and records all of the load there.
fn Transfer.carry_load(edit self, load: Load, edit shelf: Shelf) {
  berth = @prepare(load, edit shelf) catch e { return @give_up(load, CopyError.of_target(e)) }
  errors = @carry_parts(load, berth)
  if load.origin is :card {
    @record_card(load, berth, errors) catch e {
      @progress.note_unsaved_record(berth.folder, Flaw.of(e))
    }
  }
}

// A folder has a record before it gets a clip, so that nothing else is ever added to it. A card's
// has to be blank at first, or the card would be read twice.
fn Transfer.prepare(edit self, load: Load, edit shelf: Shelf) -> Berth {
  berth = shelf.find_berth(load, edit @reader)
  if load.origin is :record {
    @save_record(load, berth)
  } else if berth.standings.any((_, standing) => standing is :lacking(_)) {
    @reserve(load, berth)
  }

  berth
}

fn Transfer.give_up(edit self, load: Load, error: CopyError) {
  for _, part in load.parts {
    if @pending_file(part) is some(file) { @progress.note_failure(file, error) }
  }
}

// Returns the error of each part that wasn't copied, by its path in the load.
fn Transfer.carry_parts(edit self, load: Load, berth: Berth) -> Map<Text, CopyError> {
  var errors = Map<Text, CopyError>()
  for path, part in load.parts {
    file = @pending_file(part) else continue
    @carry_part(part, file, paths.join(berth.folder, path), berth.standings[path]) catch error {
      if not has_left_its_load(load, error) { @progress.note_failure(file, error) }
      errors[path] = error
    }
  }

  errors
}

// A drive's file that no longer matches its record stays pending, and so goes as a loose file.
fn has_left_its_load(load: Load, error: CopyError) -> Bool {
  load.origin is :record and error is :source(:different)
}

fn Transfer.carry_part(edit self, part: Part, file: Clip, to: Str, standing: Standing) {
  match standing {
    :held => {
      found = @reader.measure(part) catch flaw { fail CopyError.source(flaw) }
      if part.recorded is some(digest) and found != digest { fail CopyError.source(:different) }
      @progress.note_present(file)
    }
    :lacking(recorded) => {
      (source, target) =
        (Spot { place: @source, path: file.path }, Spot { place: @target, path: to })
      expected = recorded else part.recorded
      digest = copier.copy_part(source, target, file.stamp, expected, @wait) catch error {
        if error is :source(flaw) { @reader.note_flaw(file, flaw) }
        fail error
      }

      @reader.note_digest(file, digest)
      @progress.note_copied(file, to)
    }
    :unreachable(error) | :unconfirmed(error) => fail error
  }
}

// The record needs the rest of the card read, which can take an hour. So if the folder wouldn't
// take a clip, first see whether it takes a blank record.
fn Transfer.record_card(edit self, load: Load, berth: Berth, errors: Map<Text, CopyError>) {
  has_refused_a_clip = errors.any((path, error) => {
    error is :target(_) and berth.standings[path] is not :unconfirmed(_)
  })

  if has_refused_a_clip { @reserve(load, berth) }
  @save_record(load, berth)
}

// Makes sure that the folder has a record, if only a blank one.
fn Transfer.reserve(self, load: Load, berth: Berth) {
  records.add_to_record(@target.folder, berth.folder, Record { cards: load.cards })
}

// Of a card, this only has to read the clips that weren't copied or compared.
fn Transfer.save_record(edit self, load: Load, berth: Berth) {
  var record = Record { cards: load.cards }
  for path, part in load.parts {
    if berth.standings[path] is :unconfirmed(_) { continue }
    record.clips[path] = @reader.digest_of(part) catch _ { continue }
  }

  if not record.is_blank() { records.add_to_record(@target.folder, berth.folder, record) }
}

fn Transfer.carry_loose_file(edit self, clip: Clip) {
  spot = Spot { place: @source, path: clip.path }
  delivery = loose_files.deliver(spot, @target, @wait) catch error {
    return @progress.note_failure(clip, error)
  }

  if delivery.is_new {
    @progress.note_copied(clip, delivery.path)
  } else {
    @progress.note_present(clip)
  }
}
