// Reads a file from its drive, and not from what Linux remembers of it. Stet has no call for that,
// so uncached.c answers this port.
import glue

// `path` is below `folder`, and has to lead to the file that has this device and inode.
pub data Source { folder: List<u8>, path: List<u8>, device: Int, inode: Int }

// The name leads to nothing, or else to another file or one that's too short.
pub type Stale = gone | changed

pub port Uncached {
  // Returns exactly `count` bytes. A LibraryError says why Linux refused.
  // A file system that lives in memory has no drive, so that's read as usual.
  read(source: Source, offset: Size, count: Size) readonly -> List<u8>
    fails Stale | glue.LibraryError
}
