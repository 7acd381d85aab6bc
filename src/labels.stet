// What a folder's label says, and whether two labels can both be true.
import json { Json }
import unicode
import ./safety { Location, Rule }

pub const file_name = ".lastcopy.json"

// A drive's name is also the name of the folder that its clips are copied into.
pub type Name = Text where is_name(it), "can't be blank, start with a dot or contain a slash"

fn is_name(text: Str) -> Bool {
  not text.is_blank()
    and not text.starts_with(".")
    and text.chars.all(char => char != '/' and not char.is_unsafe_to_print())
}

pub data Label { drive: Name, keeper: Name, is_card: Bool, is_pooled: Bool, rule: Rule }
pub Label is Json { is_saved = true }

pub fn Label.locate(self, device: Int, inode: Int, links: Int) -> Location {
  claim result.drive == unicode.name_key(@drive) and result.keeper == unicode.name_key(@keeper)
  claim result.is_card == @is_card and result.is_pooled == @is_pooled
  claim result.device == device and result.inode == inode
  claim result.is_hard_linked == (links > 1)

  Location {
    drive: unicode.name_key(@drive),
    keeper: unicode.name_key(@keeper),
    is_card: @is_card,
    is_pooled: @is_pooled,
    device,
    inode,
    is_hard_linked: links > 1,
  }
}

pub fn Label.describe(self) -> Text {
  "{if @is_card { "card" } else { "drive" }} {@drive}, kept by {@keeper}"
}

pub table Conflict | explanation: Str {
  rules            | "have different rules"
  keepers          | "are on one drive, but have different keepers"
  kinds            | "are on one drive, but only one of them is a card"
  devices          | "are labeled as separate drives, but Linux has them on one device (see --pooled)"
}

// Returns why two folders' labels can't both be true, if they can't.
pub fn conflict(a: Label, a_device: Int, b: Label, b_device: Int) -> Conflict? {
  // A cleaner with a weaker rule could otherwise remove a copy that another's rule relies on.
  claim if a.rule != b.rule { result is not none }

  // A drive has one keeper and is a card or not, and a device is one drive unless it's a pool.
  claim if result is none {
    if unicode.name_key(a.drive) == unicode.name_key(b.drive) {
      unicode.name_key(a.keeper) == unicode.name_key(b.keeper) and a.is_card == b.is_card
    } else {
      a_device != b_device or (a.is_pooled and b.is_pooled)
    }
  }

  if a.rule != b.rule { return :rules }
  if unicode.name_key(a.drive) != unicode.name_key(b.drive) {
    return if a_device == b_device and not (a.is_pooled and b.is_pooled) { :devices } else { none }
  }

  if unicode.name_key(a.keeper) != unicode.name_key(b.keeper) { return :keepers }
  if a.is_card != b.is_card { :kinds } else { none }
}

// Whether a label can be true of a folder that lies inside one with the other, on the same device.
pub fn may_lie_inside(inner: Label, outer: Label) -> Bool {
  is_same_drive = unicode.name_key(inner.drive) == unicode.name_key(outer.drive)
  is_same_keeper = unicode.name_key(inner.keeper) == unicode.name_key(outer.keeper)
  (is_same_drive and is_same_keeper) or (inner.is_pooled and outer.is_pooled)
}
