// Paths as text, with slashes between their names. The top of a labeled folder is "".

pub fn join(folder: Str, path: Str) -> Text {
  if folder.is_empty() { copy path } else { "{folder}/{path}" }
}

pub fn file_name(path: Str) -> Str {
  (before, after) = path.cut_last('/')
  after else before
}

// It's none for a name at the top.
pub fn parent(path: Str) -> Str? {
  (folder, some(_)) = path.cut_last('/') else return none
  folder
}

pub fn is_below(path: Str, folder: Str) -> Bool {
  folder.is_empty() or path.starts_with("{folder}/")
}

// How many bytes the two paths have in common at their ends.
pub fn shared_ending(a: Str, b: Str) -> Int {
  var size = 0
  while size < min(a.size, b.size) and a[a.size - 1 - size] == b[b.size - 1 - size] { size += 1 }
  size
}
