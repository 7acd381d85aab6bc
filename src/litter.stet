// The names of the housekeeping that Mac, Windows and Linux laptops leave on cards and drives.
import file_trees
import ./paths

const file_names: [Str] = [".DS_Store", "Thumbs.db", "desktop.ini"]

const folder_names: [Str] = [".fseventsd", ".Spotlight-V100", "System Volume Information"]
const trash_names: [Str] = [".Trashes", "$RECYCLE.BIN"]

pub fn is_file_name(name: Str) -> Bool {
  // The unfinished copy of a clip such as _DSC0001.MOV begins with "._" too, and that's ours.
  is_among(file_names, name) or (name.starts_with("._") and not file_trees.is_unfinished(name))
}

pub fn is_folder_name(name: Str) -> Bool { is_among(folder_names, name) or is_trash_name(name) }

// These folders also hold whatever people have thrown away, which may be footage.
pub fn is_trash_name(name: Str) -> Bool { is_among(trash_names, name) or is_linux_trash_name(name) }

// Linux has one trash that all users share, or one for each user's number.
fn is_linux_trash_name(name: Str) -> Bool {
  (stem, user) = name.cut('-')
  if not is_among([".Trash"], stem) { return false }
  digits = user else return true
  not digits.is_empty() and digits.bytes.all(byte => byte.is_digit())
}

// Whether a file in a trash is the laptop's own note of what was thrown away.
pub fn is_trash_index(path: Str) -> Bool {
  folders = paths.parent(path) else return false
  name = paths.file_name(path)
  is_windows_index(folders, name) or is_linux_index(folders, name)
}

// Windows renames what's thrown away to $R…, and notes where it came from in $I… beside it.
// That's at the top of the bin, or of a user's folder there. Deeper down, files keep their names.
fn is_windows_index(folders: Str, name: Str) -> Bool {
  upward = folders.split('/').list().reversed()
  bin = upward.get(if upward[0].starts_with("S-") { 1 } else { 0 }) else return false
  name.starts_with("$I") and is_among(["$RECYCLE.BIN"], bin)
}

fn is_linux_index(folders: Str, name: Str) -> Bool {
  lower = name.lower_ascii()
  (lower.ends_with(".trashinfo") or lower == "directorysizes")
    and folders.split('/').any(folder => is_linux_trash_name(folder))
}

// Whether a file at this path, below a labeled folder or a load's, is litter or is inside some.
pub fn covers(path: Str) -> Bool {
  if is_file_name(paths.file_name(path)) { return true }
  folders = paths.parent(path) else return false
  folders.split('/').any(folder => is_folder_name(folder))
}

fn is_among(names: [Str], name: Str) -> Bool {
  names.any(known => name.bytes.equals_no_case_ascii(known))
}
