// Tells where a folder really is: whether it's the top of a file system, and what it lies in.
import file_details
import io
import system
import unix { FileInfo }
import ./paths

const list_path: Path = "/proc/self/mountinfo"

// Whether a whole file system is mounted at this folder. A bind mount of a subfolder isn't one.
pub fn is_top(folder: io.Folder) -> Bool {
  lists_as_top(io.read(list_path), real_path_of(folder), mount_id_of(folder))
}

fn lists_as_top(mountinfo: [u8], path: Str, mount_id: Int?) -> Bool {
  holder_of(parse(mountinfo), path, mount_id) is some(mount)
    and mount.point == path
    and mount.root.is_empty()
}

// A folder that another lies in. `name` is its full path, `path` is a way to reach it, and `entry`
// is the name in it that leads to the inner folder.
pub data Outer { name: Text, path: Path, entry: Text }

// The folders that this one lies in on its own device, nearest first, and then those that a bind
// mount hides. It leaves out any that the user has no way to reach.
pub fn folders_around(folder: io.Folder) -> List<Outer> {
  device = file_details.metadata_of(folder).device
  path = real_path_of(folder)
  var found = List<Outer>(), way_up = copy folder.name
  for (name, entry) in steps_up_from(path) {
    // The working folder may be below one that can't be searched, which blocks a full path.
    way_up += "/.."
    found.push(Outer { name, path: reach([way_up, name], device) else continue, entry })
  }

  mountinfo = io.read(list_path) catch io.Error { reason: :missing, .. } { return found }
  for other in other_paths(parse(mountinfo), path, mount_id_of(folder)) {
    for (name, entry) in steps_up_from(other) {
      found.push(Outer { name, path: reach([name], device) else continue, entry })
    }
  }

  found
}

// Returns none if the folder is on another device, or none of the ways leads to it.
fn reach(ways: [Str], device: Int) -> Path? {
  for way in ways {
    path = system.any_path(way)
    found = file_details.metadata(path, follow: true) catch io.Error { reason: :denied, .. } {
      continue
    }

    return if found?.device == device { path } else { none }
  }

  none
}

// Each folder above the path, with the name that the path has in it.
fn steps_up_from(path: Str) -> List<(Text, Text)> {
  var steps = List<(Text, Text)>(), below = path
  while paths.parent(below) is some(parent) {
    steps.push((if parent.is_empty() { "/" } else { parent }, paths.file_name(below)))
    below = parent
  }

  steps
}

// Here and in a Mount, no path ends with a slash, so "/" is "".
fn real_path_of(folder: io.Folder) -> Text {
  match FileInfo.real_path_of(folder.handle) {
    :ok(found) => found.trim_suffix("/")
    :failed(reason) => fail folder.error("", reason)
  }
}

// Linux before 5.8 doesn't say which mount a folder is in.
fn mount_id_of(folder: io.Folder) -> Int? {
  match FileInfo.id_of(folder.handle) {
    :ok(identity) => identity.mount
    :unsupported => none
    :failed(reason) => fail folder.error("", reason)
  }
}

// The device's folder `root` shows at `point`.
data Mount { id: Int?, device: Text, root: Text, point: Text }

fn parse(mountinfo: [u8]) -> List<Mount> {
  system.decode_file_name(mountinfo).split('\n').filter_map(line => {
    [id, _, device, root, point, ..] = line.split(' ').list() else return none
    Mount { id: id.to_int(), device, root: parse_path(root), point: parse_path(point) }
  })
}

fn parse_path(listed: Str) -> Text {
  path = listed.trim_suffix("/")
  path.replace(`\040`, " ").replace(`\011`, "\t").replace(`\012`, "\n").replace(`\134`, `\`)
}

// The list also has mounts that others have covered since, so without an id the last one decides.
fn holder_of(mounts: [Mount], path: Str, mount_id: Int?) -> Mount? {
  var above = mounts.filter(mount => {
    (mount_id is none or mount.id == mount_id) and rest_of(path, mount.point) is not none
  })

  above.sort_by_int(mount => mount.point.size)
  above.pop()
}

// Where else the folder at this path shows, since its device may have several mounts.
fn other_paths(mounts: [Mount], path: Str, mount_id: Int?) -> List<Text> {
  holder = holder_of(mounts, path, mount_id) else return []
  on_device = holder.root + path[holder.point.size..]
  mounts.filter_map(mount => {
    if mount.device != holder.device or mount == holder { return none }
    mount.point + try rest_of(on_device, mount.root)
  })
}

// Returns none unless the path is the folder's, or is below it.
fn rest_of(path: Str, folder: Str) -> Str? {
  rest = try path.strip_prefix(folder)
  if rest.is_empty() or rest.starts_with("/") { rest } else { none }
}
