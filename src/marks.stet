// Ties a label to its folder, by an empty file beside it that's named after it: its mark.
//
// Copying another drive onto the folder replaces the label, since all labels have one name, but
// leaves the folder's own mark, which then doesn't match. Unlike an inode or a device number, a
// name is the same on every mount and every computer.
import io
import xxh
import ./labels { Label }

pub const prefix = ".lastcopy."
const hash_digits = 16

// Stands for one label. It goes by the saved bytes, which a later release can't spell differently.
pub fn fingerprint_of(label: Label, saved: [u8]) -> Text {
  "{if label.is_card { "card" } else { "drive" }}-{xxh.xxh64(saved).hex(hash_digits)}"
}

fn is_fingerprint(text: Str) -> Bool {
  ("card" | "drive", some(hash)) = text.cut('-') else return false
  hash.size == hash_digits and hash.bytes.all(digit => digit is '0'..='9' | 'a'..='f')
}

// Its name has one fingerprint, or two while one label is being replaced by another.
pub type Mark { pub readonly name: Text } where name.starts_with(prefix)

pub fn Mark.new(fingerprints: [Text]) -> Mark { Mark { name: prefix + fingerprints.join(".") } }

pub fn Mark.from_name(name: Str) -> Mark? {
  rest = try name.strip_prefix(prefix)
  if rest.split('.').all(part => is_fingerprint(part)) { Mark { name } } else { none }
}

pub fn Mark.stands_for(self, fingerprint: Str) -> Bool { @name.contains(fingerprint) }

pub fn Mark.is_of_card(self) -> Bool { @name.contains(".card-") }

pub fn list(folder: io.Folder) -> List<Mark> {
  folder.list_names().filter_map(name => Mark.from_name(name))
}

// Whether a folder with these marks may have this label. Labels from the first release have none.
pub fn allow(marks: [Mark], fingerprint: Str) -> Bool {
  // Whatever marks a copy adds, the folder's own still rules out every label but its own.
  claim if result {
    every mark in marks { mark.stands_for(fingerprint) }
  }

  match marks {
    [] => true
    [only] => only.stands_for(fingerprint)
    else => false
  }
}
