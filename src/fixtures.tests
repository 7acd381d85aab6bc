// Helpers for the tests of the modules that use the disk.
import file_details
import glue
import io
import system { FakeDisk }
import tasks
import ./labeling
import ./labels { Label }
import ./places { Place }
import ./safety { Rule }
import ./uncached { Source, Stale, Uncached }

// Each folder is a mount of its own.
pub fn disk_with_drives() -> FakeDisk {
  var disk = FakeDisk.new()
  for folder in ["card", "red", "blue", "green", "gold"] {
    disk.folders[folder] = true
    disk.mount(folder)
  }

  disk.write_file("/proc/self/mountinfo", "2 1 8:2 / /here/card rw - exfat x rw\n")
  disk
}

pub fn path_of(source: Source) -> Text {
  system.decode_file_name(concat([source.folder, "/", source.path]))
}

// Does on the simulated disk what uncached.c does on a real one, but knows nothing of lost writes.
pub fn read_simulated(source: Source, offset: Size, count: Size) -> List<u8> {
  {
    file = io.open(system.any_path(path_of(source)))
    found = file_details.metadata_of(file)
    if (found.device, found.inode) != (source.device, source.inode) { fail Stale.changed }
    file.read_exact(offset, count) else fail Stale.changed
  } catch io.Error(e) {
    if e.reason is :missing { fail Stale.gone }
    fail glue.LibraryError { message: "{e.reason}" }
  }
}

pub data SoundDrives {}

pub SoundDrives is Uncached {
  fn read(self, source: Source, offset: Size, count: Size) -> List<u8> {
    read_simulated(source, offset, count)
  }
}

pub fn label_for(drive: Str, keeper: Str) -> Label {
  Label { drive, keeper, is_card: false, is_pooled: false, rule: Rule { drives: 2, keepers: 2 } }
}

pub fn labeled(path: Path, label: Label) -> Place {
  io.make_folders(path)
  labeling.save_label(path, label, 0s)
  Place.open(io.Folder.open_to_edit(path), 0s)
}

// What a program that ignores our locks may do to a file. Each of these changes its bytes.
pub type Meddling = removes | replaces | overwrites | overwrites_and_backdates | appends | truncates

pub fn Meddling.apply(self, path: Path) {
  _ = tasks.sleep(1s)  // so that the file gets a later time
  was = file_details.metadata(path, follow: false) else panic("there's a file to meddle with")
  other_bytes = "?".repeat(was.size)
  match self {
    :removes => io.remove(path)
    :replaces => io.save(path, other_bytes)
    :overwrites => io.open_to_write(path).write_at(0, other_bytes)
    :overwrites_and_backdates => {
      io.open_to_write(path).write_at(0, other_bytes)
      file_details.set_times(path, was.modified, was.accessed)
    }
    :appends => io.open_to_write(path).add("?")
    :truncates => io.open_to_write(path).resize(was.size - 1)
  }
}
