// A load is all the clips that were on a card together.
import ./digests { Digest }
import ./entries { Clip, Obstacle }
import ./paths
import ./pins { Flaw, Spot }
import ./places { Place }
import ./records { Cards, Record }
import ./samples
import ./scans { Inventory, Listing }

// One clip of a load, as a file in the source, as an entry in the source's record, or both.
pub data Part { size: Int, file: Clip?, recorded: Digest? = none }

// What says that the parts belong together. A blank record is left by a copy that didn't finish, so
// its folder may have only some of the load.
pub type Origin = card | record | blank_record

// `parts` is in order of path, below the load's folder. `home` is the first folder to try.
pub data Load { origin: Origin, cards: Cards, home: Text, parts: Map<Text, Part> }

pub fn Load.of_card(card: Place, clips: [Clip]) -> Load {
  name = card.label.drive
  Load { origin: :card, cards: [name], home: name, parts: parts_below("", clips) }
}

fn Load.of_folder(folder: Str, record: Record, clips: [Clip], listing: Listing) -> Load {
  home = if folder.is_empty() { copy record.cards[0] } else { copy folder }
  if record.is_blank() {
    return Load {
      origin: :blank_record,
      cards: record.cards,
      home,
      parts: parts_below(folder, clips),
    }
  }

  var parts = Map<Text, Part>()
  for path in record.clips.keys().sorted() {
    digest = record.clips[path]
    file = listing.find(paths.join(folder, path))
    parts[path] = Part { size: digest.size, file: file.map(clip => copy clip), recorded: digest }
  }

  Load { origin: :record, cards: record.cards, home, parts }
}

fn parts_below(folder: Str, clips: [Clip]) -> Map<Text, Part> {
  var parts = Map<Text, Part>()
  prefix = paths.join(folder, "")
  for clip in clips {
    parts[clip.path.strip_prefix(prefix) else continue] = Part { size: clip.stamp.size, file: clip }
  }

  parts
}

// Returns a card's load, or a drive's in order of folder. A record that Linux can't read is added
// to the obstacles.
pub fn find_loads(source: Place, edit inventory: Inventory) -> List<Load> {
  if source.label.is_card { return [Load.of_card(source, inventory.clips)] }

  var loads = List<Load>()
  listing = Listing(source, inventory.clips)
  for folder in inventory.recorded {
    found = records.read_without_litter(source.folder, folder) catch bad {
      if bad is :unreadable(reason) {
        path = paths.join(folder, records.file_name)
        inventory.obstacles.push_unique(Obstacle { path, kind: :unreadable(reason) })
      }

      continue
    }

    if found is some(record) {
      loads.push(Load.of_folder(folder, record, inventory.clips, listing))
    }
  }

  loads
}

// Remembers what has been read of the source's files, since cards are slow.
pub type Reader {
  pub readonly source: read Place,
  wait: Duration,
  digests: Map<Text, Digest> = Map(),
  flaws: Map<Text, Flaw> = Map(),
  samples: Map<Text, u64?> = Map(),
}

pub fn Reader.new(source: Place, wait: Duration) -> Reader { Reader { source, wait } }

// What the part's file holds now. It fails with a Flaw.
pub fn Reader.measure(edit self, part: Part) -> Digest {
  file = part.file else fail Flaw.gone
  if @digests.get(file.path) is some(digest) { return digest }
  if @flaws.get(file.path) is some(flaw) { fail flaw }

  spot = Spot { place: @source, path: file.path }
  digest = pins.measure(spot, file.stamp, is_copy: false, wait: @wait) catch flaw {
    @flaws[file.path] = flaw
    fail flaw
  }

  @digests[file.path] = digest
  digest
}

// Copying a file reads it too.
pub fn Reader.note_digest(edit self, file: Clip, digest: Digest) { @digests[file.path] = digest }

pub fn Reader.note_flaw(edit self, file: Clip, flaw: Flaw) { @flaws[file.path] = flaw }

// What the load has at the part's path. A drive's file may since have gone bad.
pub fn Reader.digest_of(edit self, part: Part) -> Digest { part.recorded else @measure(part) }

pub fn Reader.sample_of(edit self, part: Part) -> u64? {
  if part.recorded is some(digest) { return digest.sample }
  file = try part.file
  spot = Spot { place: @source, path: file.path }
  @samples.get_or_insert_by(file.path, () => samples.sample_of(spot))
}
