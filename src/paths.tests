test "a path is its parent and its name, at any depth" {
  (folder, name) = (each("", "A", "day 1/A"), each("1.mov", ".hidden"))
  path = join(folder, name)
  expect file_name(path) == name and (parent(path) else "") == folder
  expect is_below(path, folder)
}

expect parent("1.mov") is none
expect not is_below("A", "A") and not is_below("A.2/1.mov", "A")
expect shared_ending("red/A/1.mov", "A/1.mov") == 7 and shared_ending("1.mov", "") == 0
