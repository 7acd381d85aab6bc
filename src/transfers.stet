// Carries out one `copy`, and tells the user about each clip.
import ./copier { CopyError }
import ./entries { Clip }
import ./fits { Standing }
import ./loads { Load, Part, Reader }
import ./loose_files
import ./output { count_clips, say }
import ./paths
import ./pins { Flaw, Spot }
import ./places { Place }
import ./records { Record }
import ./scans { Inventory }
import ./shelves { Berth, Shelf }

pub type Transfer {
  source: read Place,
  target: read Place,
  wanted: read Inventory,
  wait: Duration,
  reader: Reader,
  pending: Set<Text>,  // the wanted clips that haven't been reported yet
  copied: Int = 0,
  present: Int = 0,
  left: Int = 0,
}

pub fn Transfer.new(source: Place, target: Place, wanted: Inventory, wait: Duration) -> Transfer {
  pending = Set.of(wanted.clips.map(clip => copy clip.path))
  Transfer { source, target, wanted, wait, reader: Reader(source, wait), pending }
}

pub fn Transfer.wants(self, load: Load) -> Bool {
  load.parts.any((_, part) => @pending_file(part) is not none)
}

// Copies the load's wanted clips into one folder, and records all of the load there. A file that no
// longer matches its record is left for `finish`.
pub fn Transfer.carry(edit self, load: Load, edit shelf: Shelf) {
  berth = @prepare(load, edit shelf) catch e {
    for _, part in load.parts {
      if @pending_file(part) is some(file) { @note_failure(file, CopyError.of_target(e)) }
    }

    return
  }

  var is_target_in_doubt = false
  for path, part in load.parts {
    file = @pending_file(part) else continue
    standing = berth.standings[path]
    @deliver(part, file, paths.join(berth.folder, path), standing) catch error {
      if error is :target(_) and standing is not :unconfirmed(_) { is_target_in_doubt = true }
      has_gone_bad = load.origin is :record and error is :source(:different)
      if not has_gone_bad { @note_failure(file, error) }
    }
  }

  if load.origin is not :card { return }
  {
    // The record needs the rest of the card read, which can take an hour, so try the folder first.
    if is_target_in_doubt { @reserve(load, berth) }
    @save_record(load, berth)
  } catch e {
    culprit = "its record in {@target.folder.name_of(berth.folder)}"
    say("not copied {@source.folder.name}: {culprit} {Flaw.of(e).describe()}")
    @left += 1
  }
}

fn Transfer.pending_file(self, part: Part) -> Clip? {
  file = try part.file
  if @pending.has(file.path) { file } else { none }
}

// A folder has a record before it gets a clip, so that nothing else is ever added to it. A card's
// has to be blank at first, or the card would be read twice.
fn Transfer.prepare(edit self, load: Load, edit shelf: Shelf) -> Berth {
  berth = shelf.find_berth(load, edit @reader)
  if load.origin is :record {
    @save_record(load, berth)
  } else if berth.standings.any((_, standing) => standing is :lacking(_)) {
    @reserve(load, berth)
  }

  berth
}

// Makes sure that the folder has a record, if only a blank one.
fn Transfer.reserve(self, load: Load, berth: Berth) {
  records.add_to_record(@target.folder, berth.folder, Record { cards: load.cards })
}

fn Transfer.deliver(edit self, part: Part, file: Clip, to: Str, standing: Standing) {
  match standing {
    :held => {
      found = @reader.measure(part) catch flaw { fail CopyError.source(flaw) }
      if part.recorded is some(digest) and found != digest { fail CopyError.source(:different) }

      @note_present(file)
    }
    :lacking(recorded) => {
      (source, target) =
        (Spot { place: @source, path: file.path }, Spot { place: @target, path: to })
      expected = recorded else part.recorded
      digest = copier.copy_part(source, target, file.stamp, expected, @wait) catch error {
        if error is :source(flaw) { @reader.note_flaw(file, flaw) }
        fail error
      }

      @reader.note_digest(file, digest)
      @note_copied(file, to)
    }
    :unreachable(error) | :unconfirmed(error) => fail error
  }
}

// Of a card, this only has to read the clips that weren't copied or compared.
fn Transfer.save_record(edit self, load: Load, berth: Berth) {
  var record = Record { cards: load.cards }
  for path, part in load.parts {
    if berth.standings[path] is :unconfirmed(_) { continue }
    record.clips[path] = @reader.digest_of(part) catch _ { continue }
  }

  if not record.is_blank() { records.add_to_record(@target.folder, berth.folder, record) }
}

// Copies the files that went with no load, and returns whether everything was copied.
pub fn Transfer.finish(edit self) -> Bool {
  for clip in @wanted.clips {
    if not @pending.has(clip.path) { continue }
    spot = Spot { place: @source, path: clip.path }
    delivery = loose_files.deliver(spot, @target, @wait) catch error {
      @note_failure(clip, error)
      continue
    }

    if delivery.is_new { @note_copied(clip, delivery.path) } else { @note_present(clip) }
  }

  for obstacle in @wanted.obstacles {
    say("not copied {@source.folder.name_of(obstacle.path)}: it {obstacle.kind.describe()}")
    @left += 1
  }

  say("{count_clips(@copied)} copied, {@present} already there, {@left} not copied.")
  @left == 0
}

fn Transfer.note_copied(edit self, clip: Clip, to: Str) {
  say("copied {@source.folder.name_of(clip.path)} to {@target.folder.name_of(to)}")
  _ = @pending.swap_remove(clip.path)
  @copied += 1
}

fn Transfer.note_present(edit self, clip: Clip) {
  _ = @pending.swap_remove(clip.path)
  @present += 1
}

fn Transfer.note_failure(edit self, clip: Clip, error: CopyError) {
  reason = match error {
    :source(flaw) => "it {flaw.describe()}"
    :target(flaw) => "its copy in {@target.folder.name} {flaw.describe()}"
  }

  say("not copied {@source.folder.name_of(clip.path)}: {reason}")
  _ = @pending.swap_remove(clip.path)
  @left += 1
}
