// What a folder's label says, and whether two labels can both be true.
import json { Json }
import unicode
import ./safety { Location, Rule }

pub const file_name = ".lastcopy.json"

// A drive's name is also the name of the folder that its clips are copied into.
pub type Name = Text where is_name(it), "can't be blank, start with a dot or contain a slash"

fn is_name(text: Str) -> Bool {
  not text.is_blank()
    and not text.starts_with(".")
    and text.chars.all(char => char != '/' and not char.is_unsafe_to_print())
}

pub data Label { drive: Name, keeper: Name, is_card: Bool, is_pooled: Bool, rule: Rule }
pub Label is Json { is_saved = true }

pub fn Label.locate(self, device: Int, inode: Int) -> Location {
  Location {
    drive: unicode.name_key(@drive),
    keeper: unicode.name_key(@keeper),
    is_card: @is_card,
    is_pooled: @is_pooled,
    device,
    inode,
  }
}

pub fn Label.describe(self) -> Text {
  "{if @is_card { "card" } else { "drive" }} {@drive}, kept by {@keeper}"
}
