// Reads a folder's label. How much is asked of it depends on why it's read:
//
//   The folder is             Read by      Its marks have to match   If it may not be searched
//   named in the command      read_named   yes                       that's an io.Error
//   above a named one         read_outer   if it can be listed       it has no label
//   below a named one         read_inner   no                        that's an io.Error
//
// Each returns none if the folder has no label, and fails with a Damage if it has a bad one.
import file_details
import io
import json
import ./labels { Label }
import ./marks { Mark }
import ./mounts { Outer }
import ./paths

pub type Damage =
  | garbled(reason: Text)  // the file isn't a label
  | mismarked              // it's a label, but the marks beside it are another's

pub data LabelFile { label: Label, fingerprint: Text }

fn decode(saved: [u8]) -> LabelFile {
  label = json.decode_saved<Label>(saved) catch e { fail Damage.garbled("{e}") }
  fingerprint = marks.fingerprint_of(label, saved)
  LabelFile { label, fingerprint }
}

// Reads the label of the folder at `path`, with no look at its marks.
pub fn read_file(top: io.Folder, path: Str = "") -> LabelFile? {
  saved = top.read(paths.join(path, labels.file_name)) catch io.Error { reason: :missing, .. } {
    return none
  }

  decode(saved)
}

// Copies are counted by this label, so it has to be the folder's own.
pub fn read_named(folder: io.Folder) -> Label? {
  found = try read_file(folder)
  if not marks.allow(marks.list(folder), found.fingerprint) { fail Damage.mismarked }
  found.label
}

// This label vouches for the named folder, so it has to be the folder's own too. But the user may
// have no right to list the folder, or even to search it, as with someone else's home folder.
pub fn read_outer(outer: Outer) -> Label? {
  file: Path = "{outer.path}/{labels.file_name}"
  seen = file_details.metadata(file, follow: false) catch io.Error { reason: :denied, .. } { none }
  if seen is none { return none }

  found = decode(io.read(file))
  names = io.list_names(outer.path) catch io.Error { reason: :denied, .. } { [] }
  present = names.filter_map(name => Mark.from_name(name))
  if not marks.allow(present, found.fingerprint) { fail Damage.mismarked }
  found.label
}

// This label only decides whether a listing stays out. No copy is counted by it, so it doesn't
// matter whose it is.
pub fn read_inner(top: io.Folder, path: Str) -> Label? { (try read_file(top, path)).label }
