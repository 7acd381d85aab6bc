// Whether a folder on a drive fits a load.
//
// It does if the clips that it holds or records are all in the load, or include all of it, and
// nothing else has a clip's place. Litter has no say.
import file_details
import io
import ./copier { CopyError }
import ./digests { Digest }
import ./entries { Clip }
import ./loads { Load, Part, Reader }
import ./paths { is_below, join }
import ./pins { Spot }
import ./places { Place }
import ./records
import ./safety { Tally }
import ./samples { sample_of }
import ./scans { Inventory, Listing }

// What a folder holds and records.
pub type Contents {
  place: read Place,
  folder: Text,
  held: Listing,
  recorded: Map<Text, Digest>,
  inner_loads: List<Text>,  // the folders below it that have records of their own
  has_unreadable: Bool,
}

// Returns none if the folder fits no load. One that isn't there yet is empty.
pub fn contents_of(place: Place, folder: Str, all: [Place]) -> Contents? {
  // A copy that no listing finds would never count.
  if not scans.would_reach(place, join(folder, records.file_name)) { return none }

  var found = Inventory {}
  if place.folder.exists(folder) { found = scans.scan_below(place, folder, all) }
  if found.obstacles is [first, ..] and first.path == folder and first.kind is :unreadable(reason) {
    fail place.folder.error(folder, reason)
  }

  // On a failing drive, even a record that isn't there can't be read, and no folder would fit.
  var recorded = Map<Text, Digest>()
  if found.recorded.has(folder) {
    record = records.read_without_litter(place.folder, folder) catch _ { return none }
    recorded = record?.clips else Map()
  }

  Contents {
    place,
    folder,
    held: Listing(place, found.clips),
    recorded,
    inner_loads: found.recorded.filter(inner => inner != folder),
    has_unreadable: found.obstacles.any(obstacle => obstacle.is_unreadable()),
  }
}

fn Contents.copy_of(self, path: Str) -> read Clip? { @held.find(join(@folder, path)) }

// This and `is_within` go by paths alone.
fn Contents.includes(self, load: Load) -> Bool {
  load.parts.all((path, _) => @recorded.has(path) or @copy_of(path) is not none)
}

fn Contents.is_within(self, load: Load) -> Bool {
  if @has_unreadable or not @inner_loads.is_empty() { return false }
  if not @recorded.all((path, _) => load.parts.has(path)) { return false }
  shared = Set.of(load.parts.filter_map((path, _) => @copy_of(path).map(clip => copy clip.path)))
  shared.size == @held.clips.size
}

// Rules out most folders by paths, sizes and samples, so that a card needn't be read twice.
pub fn Contents.may_fit(self, load: Load, edit reader: Reader) -> Bool {
  for path, part in load.parts {
    entry = @recorded.get(path) else continue
    if entry.size != part.size or are_unlike(entry.sample, reader.sample_of(part)) { return false }
  }

  if not @includes(load) and not @is_within(load) { return false }
  for path, part in load.parts {
    held = @copy_of(path) else continue
    if held.stamp.size != part.size { return false }
    if @recorded.has(path) { continue }
    sample = sample_of(Spot { place: @place, path: held.path })
    if are_unlike(sample, reader.sample_of(part)) { return false }
  }

  true
}

fn are_unlike(a: u64?, b: u64?) -> Bool { a is not none and b is not none and a != b }

// How a folder stands with one part of a load.
pub type Standing =
  | held
  | lacking(recorded: Digest?)
  | unreachable(CopyError)  // its place couldn't be looked at, or litter has it
  | unconfirmed(CopyError)  // the folder holds or records that path, but they couldn't be compared

// Returns a standing for each part, or none if the folder doesn't fit.
pub fn Contents.fit(self, load: Load, edit reader: Reader, wait: Duration) -> Map<Text, Standing>? {
  if not @may_fit(load, edit reader) { return none }

  // Small files come first, since a camera's index often differs where its clips don't.
  var paths = load.parts.keys(), standings = Map<Text, Standing>()
  paths.sort_by_int(path => load.parts[path].size)
  for path in paths {
    standings[path] = try @standing(path, load.parts[path], edit reader, wait)
  }

  // What wasn't compared may be from another load, so the folder mustn't gain any path.
  if standings.any((_, standing) => standing is :unconfirmed(_)) and not @includes(load) {
    return none
  }

  standings
}

// Returns none if something else has the part's place.
fn Contents.standing(
  self,
  path: Str,
  part: Part,
  edit reader: Reader,
  wait: Duration,
) -> Standing? {
  (entry, file) = (@recorded.get(path), @copy_of(path))
  if entry is not none or file is not none {
    // A card is slow to read, and that's no use once the folder is out of reach.
    _ = @place.folder.exists(@folder) catch e { return :unconfirmed(CopyError.of_target(e)) }

    digest = reader.digest_of(part) catch flaw { return :unconfirmed(:source(flaw)) }
    if entry is not none and entry != digest { return none }
    if file is some(held) {
      if not @is_independent(held, reader.source, part) { return none }
      spot = Spot { place: @place, path: held.path }
      found = pins.measure(spot, held.stamp, is_copy: true, wait: wait) catch flaw {
        return :unconfirmed(:target(flaw))
      }

      return if found == digest { :held } else { none }
    }
  }

  {
    if @is_free(path) { return :lacking(entry) }
    if not scans.is_taken_by_litter(@place, join(@folder, path)) { return none }
  } catch e {
    return :unreachable(CopyError.of_target(e))
  }

  // Litter can't be replaced, and going around it would copy the whole load again.
  :unreachable(:target(:obstructed))
}

fn Contents.is_independent(self, held: Clip, source: Place, part: Part) -> Bool {
  original = if part.file is some(file) { file.locate(source) } else { source.location }
  Tally(original).accepts(held.locate(@place))
}

fn Contents.is_free(self, path: Str) -> Bool {
  whole = join(@folder, path)
  not @inner_loads.any(inner => is_below(whole, inner))
    and scans.would_reach(@place, whole)
    and file_details.metadata_in(@place.folder, whole) is none
}
