// Tells files of one size apart cheaply. A sample only ever rules a copy out, and never in.
import xxh
import ./pins { Spot }

// Records hold samples, so a change to how they're taken would keep every folder from fitting.
pub const bytes_per_offset = 4096

// The start and the middle of a file, since two frames may have one header or one picture.
pub fn offsets(size: Int) -> [Int; 2] { [0, size / 2] }

// It's none if the file can't be read, which is left for `pins.verify` to report.
pub fn sample_of(spot: Spot) -> u64? {
  {
    file = spot.place.folder.open(spot.path)
    size = file.size()
    var hash = xxh.Xxh64.new()
    for offset in offsets(size) {
      hash.add(try file.read_exact(offset, min(size - offset, bytes_per_offset)))
    }

    hash.digest()
  } catch _ {
    return none
  }
}
