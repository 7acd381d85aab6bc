// Reads each file that may be a copy of a recorded clip, just once, and counts a clip's copies.
import file_details
import ./audits { key_of }
import ./digests { Digest }
import ./entries { Clip, Stamp }
import ./paths
import ./pins { Flaw, Spot }
import ./places { Place }
import ./safety { Location, Rule, Tally }

// A file, and what its drive gave back.
pub data Witness { path: Text, location: Location, digest: Digest }

pub type Reading = read_as(Digest) | failed(Flaw)

// A drive's readings, by path.
pub type Readings = Map<Text, Reading>

// Reads each of the clips that has a `wanted` name and size. `linked` lets the other names of a
// hard-linked file share its reading.
pub fn read_drive(
  place: Place,
  clips: [Clip],
  wanted: Set<(Text, Int)>,
  edit linked: Map<(Int, Int), Reading>,
  wait: Duration,
) -> Readings {
  var readings: Readings = Map()
  for clip in clips {
    if not wanted.has(key_of(clip.path, clip.stamp.size)) { continue }
    file = (clip.device, clip.inode)
    reading = linked.get(file) else read_clip(place, clip, wait)
    readings[clip.path] = reading
    if clip.links > 1 { linked[file] = reading }
  }

  readings
}

fn read_clip(place: Place, clip: Clip, wait: Duration) -> Reading {
  spot = Spot { place, path: clip.path }
  :read_as(pins.measure(spot, clip.stamp, is_copy: true, wait: wait) catch flaw {
    return :failed(flaw)
  })
}

// The files that were read, by name and checksum.
pub type Census { witnesses: Map<(Text, Text), List<Witness>> = Map() }

pub fn Census.new() -> Census { Census {} }

// Call this once every drive has been read. That can take hours, so a file only counts if it's
// still as it was, and its reading says so otherwise.
pub fn Census.add(edit self, place: Place, clips: [Clip], edit readings: Readings) {
  for clip in clips {
    some(:read_as(digest)) = readings.get(clip.path) else continue
    if flaw_since_listing(place, clip) is some(flaw) {
      readings[clip.path] = :failed(flaw)
    } else {
      witness = Witness { path: clip.path, location: clip.locate(place), digest }
      @witnesses.get_or_insert(index_of(clip.path, digest), []).push(witness)
    }
  }
}

fn flaw_since_listing(place: Place, clip: Clip) -> Flaw? {
  found = file_details.metadata_in(place.folder, clip.path) catch e { return Flaw.of(e) }
  now = found else return :gone
  if Stamp.of(now) == clip.stamp { none } else { :changed }
}

fn index_of(path: Str, digest: Digest) -> (Text, Text) {
  (key_of(path, digest.size).0, copy digest.sha256)
}

// Chooses the copies that `status` would, if the clip were at this path on a card.
pub fn Census.count_copies(self, path: Str, digest: Digest, rule: Rule) -> Tally {
  // Only a file that was read as having the recorded size and checksum counts.
  claim every counted in result.copies {
    @witnesses.get(index_of(path, digest)) is some(alike)
      and any witness in alike { witness.location == counted and witness.digest == digest }
  }

  var tally = Tally(safety.nowhere())
  alike = @witnesses.get(index_of(path, digest)) else return tally
  var offers = alike.filter(witness => witness.digest == digest)
  offers.sort_by_int(witness => -paths.shared_ending(witness.path, path))
  _ = tally.choose(rule, offers.map(witness => copy witness.location))
  tally
}
