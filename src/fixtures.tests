// Helpers for the tests of the modules that use the disk.
import io
import system { FakeDisk }
import ./labels { Label }
import ./places { Place }
import ./safety { Rule }

// Each folder is a mount of its own.
pub fn disk_with_drives() -> FakeDisk {
  var disk = FakeDisk.new()
  for folder in ["card", "red", "blue", "green", "gold"] {
    disk.folders[folder] = true
    disk.mount(folder)
  }

  disk
}

pub fn label_for(drive: Str, keeper: Str) -> Label {
  Label { drive, keeper, is_card: false, is_pooled: false, rule: Rule { drives: 2, keepers: 2 } }
}

pub fn labeled(path: Path, label: Label) -> Place {
  io.make_folders(path)
  places.save_label(path, label, 0s)
  Place.open(io.Folder.open_to_edit(path), 0s)
}
