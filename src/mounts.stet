// Tells the top of a file system from a folder inside one.
import io
import system
import unix { FileInfo }

// Whether a whole file system is mounted at this folder. A bind mount of a subfolder isn't one.
pub fn is_top(folder: io.Folder) -> Bool {
  path = match FileInfo.real_path_of(folder.handle) {
    :ok(found) => system.raw_name_bytes(found)
    :failed(reason) => fail folder.error("", reason)
  }

  mount_id: Int? = match FileInfo.id_of(folder.handle) {
    :ok(identity) => identity.mount
    :unsupported => none
    :failed(reason) => fail folder.error("", reason)
  }

  lists_as_top(io.read("/proc/self/mountinfo"), path, mount_id)
}

// The list also has mounts that others have covered since. Linux before 5.8 doesn't say which mount
// a folder is in, and then the last one at its path decides.
fn lists_as_top(mountinfo: [u8], path: [u8], mount_id: Int?) -> Bool {
  escaped =
    path.replace(`\`, `\134`).replace(" ", `\040`).replace("\t", `\011`).replace("\n", `\012`)
  for line in reverse mountinfo.split('\n').list() {
    [id, _, _, root, point, ..] = line.split(' ').list() else continue
    if point == escaped and (mount_id is none or id.to_int() == mount_id) { return root == "/" }
  }

  false
}
