// The simulated machine's drives and files, as programs other than ours would use them.
import file_details
import glue
import io
import sim
import server/scenarios { main_host, read_file, remove_file, write_file }
import ../../fixtures { path_of, read_simulated }
import ../../uncached { Source, Stale, Uncached }

// Gives back what the simulated drives hold, and leaves the machine's cache as it is.
pub shared type FakeDrives { pub refused: List<Text> = [] }

pub FakeDrives is Uncached {
  fn read(self, source: Source, offset: Size, count: Size) -> List<u8> {
    if @refused.has(path_of(source)) or sim.should_fail("read from the drive") {
      fail glue.LibraryError { message: "Linux says no" }
    }

    if sim.should_fail("find the file on the drive") { fail Stale.changed }
    cached = read_simulated(source, offset, count)
    main_host().edit_disk(disk => {
      if not disk.has_lost_writes() { return copy cached }
      var replugged = copy disk
      replugged.drop_cache()
      copy replugged.files[path_of(source)][offset..offset + count]
    })
  }
}

// Mounts a new device's folder `root` at `folder`, and lists that as Linux would.
pub fn mount(folder: Str, root: Str = "/") {
  main_host().edit_disk(disk => {
    disk.folders[folder] = true
    disk.mount(folder)
  })

  listed = read_file("/proc/self/mountinfo") else "1 1 8:1 / / rw - ext4 /dev/root rw\n"
  (id, point) = (listed.count("\n") + 1, folder.replace(" ", `\040`))
  write_file("/proc/self/mountinfo", "{listed}{id} 1 8:{id} {root} /here/{point} rw - exfat x rw\n")
}

pub fn in_machine(path: Str) -> Path {
  top: Path = "."
  top.inside(path) else panic("a test's paths stay in its working folder")
}

pub fn all_files() -> Map<Text, List<u8>> { main_host().edit_disk(disk => copy disk.files) }

// Puts a clip in each of the folders, as a program other than ours would.
pub fn put(path: Str, contents: Str, folders: [Str]) {
  for folder in folders { write_file("{folder}/{path}", contents) }
}

pub fn make_folder(path: Str) {
  main_host().run_function(() => io.make_folders(in_machine(path)))
}

pub fn move(from: Str, to: Str) {
  main_host().run_function(() => io.rename(in_machine(from), in_machine(to)))
}

pub fn link(from: Str, to: Str) {
  main_host().run_function(() => {
    io.make_folders(in_machine(to.cut_last('/').0))
    file_details.make_hard_link(in_machine(from), in_machine(to))
  })
}

pub fn remove_tree(path: Str) {
  main_host().run_function(() => io.remove_tree(in_machine(path)))
}

// Removes every file below a folder, its label too.
pub fn wipe(folder: Str) {
  for path, _ in all_files() {
    if path.starts_with("{folder}/") { remove_file(path) }
  }
}

// Does what `cp -a from/. to/` does.
pub fn copy_onto(from: Str, to: Str) {
  for path, contents in all_files() {
    if path.strip_prefix("{from}/") is some(below) { write_file("{to}/{below}", contents) }
  }
}

pub fn set_mode(path: Str, mode: Int) {
  main_host().run_function(() => file_details.chmod(in_machine(path), mode))
}

// From now on, any use of these paths is denied, and of no others.
pub fn deny_only(take paths: List<Text>) { main_host().edit_disk(disk => disk.denied = paths) }
