// Tells files of one size apart cheaply. A sample only ever rules a copy out, and never in.
import xxh
import ./pins { Spot }

const piece_size = 4096

// Hashes the start and the middle of a file, since two frames may have one header or one picture.
// It's none if the file can't be read, which is left for `pins.verify` to report.
pub fn sample_of(spot: Spot) -> u64? {
  {
    file = spot.place.folder.open(spot.path)
    size = file.size()
    var hash = xxh.Xxh64.new()
    for offset in [0, size / 2] {
      hash.add(try file.read_exact(offset, min(size - offset, piece_size)))
    }

    hash.digest()
  } catch _ {
    return none
  }
}
