// Labeled folders.
import io
import json
import ./labels { Label }

// A command holds a shared lock on each folder that it uses, so this waits for those to end.
pub fn save_label(path: Path, label: Label, wait: Duration) {
  folder = io.Folder.open_to_edit(path)
  _lock = folder.lock(wait)
  folder.save(labels.file_name, "{json.encode(label)}\n")
}
