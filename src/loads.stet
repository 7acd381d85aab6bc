// A load is all the clips that were on a card together.
import ./digests { Digest }
import ./pins { Flaw, Spot }
import ./places { Place }
import ./records { Cards }
import ./samples
import ./scans { Clip }

// One clip of a load, as a file in the source, as an entry in the source's record, or both.
pub data Part { size: Int, file: Clip?, recorded: Digest? = none }

// `parts` is in order of path, below the load's folder. `home` is the first folder to try.
pub data Load { cards: Cards, home: Text, parts: Map<Text, Part> }

pub fn Load.of_card(card: Place, clips: [Clip]) -> Load {
  parts = Map.of(clips, clip => (copy clip.path, Part { size: clip.stamp.size, file: clip }))
  Load { cards: [card.label.drive], home: card.label.drive, parts }
}

// Remembers what has been read of the source's files, since cards are slow.
pub type Reader {
  pub readonly source: read Place,
  wait: Duration,
  digests: Map<Text, Digest> = Map(),
  flaws: Map<Text, Flaw> = Map(),
  samples: Map<Text, u64?> = Map(),
}

pub fn Reader.new(source: Place, wait: Duration) -> Reader { Reader { source, wait } }

// What the part's file holds now. It fails with a Flaw.
pub fn Reader.measure(edit self, part: Part) -> Digest {
  file = part.file else fail Flaw.gone
  if @digests.get(file.path) is some(digest) { return digest }
  if @flaws.get(file.path) is some(flaw) { fail flaw }

  spot = Spot { place: @source, path: file.path }
  digest = pins.measure(spot, file.stamp, is_copy: false, wait: @wait) catch flaw {
    @flaws[file.path] = flaw
    fail flaw
  }

  @digests[file.path] = digest
  digest
}

// Copying a file reads it too.
pub fn Reader.note_digest(edit self, file: Clip, digest: Digest) { @digests[file.path] = digest }

pub fn Reader.note_flaw(edit self, file: Clip, flaw: Flaw) { @flaws[file.path] = flaw }

// What the load has at the part's path. A drive's file may since have gone bad.
pub fn Reader.digest_of(edit self, part: Part) -> Digest { part.recorded else @measure(part) }

pub fn Reader.sample_of(edit self, part: Part) -> u64? {
  if part.recorded is some(digest) { return digest.sample }
  file = try part.file
  spot = Spot { place: @source, path: file.path }
  @samples.get_or_insert_by(file.path, () => samples.sample_of(spot))
}
