import json
import ./fixtures { disk_with_drives, label_for, labeled }
import ./labeling { save_label }
import ./refusals { Refusal }
import ./safety { Rule }

with Fs, Disk, FileInfo, FileControl = disk_with_drives()

// Returns the refusal to use this folder beside one on Ann's drive Red, or "" if there's none.
fn refusal_beside_red(path: Path, label: Label) -> Text {
  var all = List<Place>()
  include(edit all, labeled("red/a", label_for("Red", "Ann")))
  include(edit all, labeled(path, label)) catch Refusal(refusal) { return refusal.message }
  ""
}

test "labels that agree are accepted, however their names are spelled" {
  expect refusal_beside_red("blue", label_for("Blue", "Bo")) == ""
  expect refusal_beside_red("red/b", label_for("RED ", "ann")) == ""
}

test "labels that can't both be true are refused" {
  expect refusal_beside_red("red/b", label_for("Red", "Bo"))
    == "red/a and red/b are on one drive, but have different keepers"
  expect refusal_beside_red("red/b", label_for("Blue", "Bo")).contains("one device")
  expect refusal_beside_red("red/b", Label { ..label_for("Blue", "Bo"), is_pooled: true })
    .contains("one device")
  expect refusal_beside_red("card", Label { ..label_for("Red", "Ann"), is_card: true })
    .contains("only one of them is a card")
  weaker = Label { ..label_for("Blue", "Bo"), rule: Rule { drives: 1, keepers: 1 } }
  expect refusal_beside_red("blue", weaker).contains("different rules")
}

test "a label has to agree with every earlier one, in a pool too" {
  var all = List<Place>()
  include(edit all, labeled("blue", label_for("Blue", "Bo")))
  include(edit all, labeled("red/a", Label { ..label_for("Red", "Ann"), is_pooled: true }))
  include(edit all, labeled("red/b", Label { ..label_for("Green", "Di"), is_pooled: true }))
  expect include(edit all, labeled("red/c", Label {
    ..label_for("Red", "Bo"),
    is_pooled: true,
  })) fails Refusal { message: "red/a and red/c are on one drive, but have different keepers" }
}

test "a folder that's named twice is used once" {
  var all = List<Place>()
  include(edit all, labeled("red", label_for("Red", "Ann")))
  include(edit all, Place.open(io.Folder.open_to_read("blue/../red"), 0s))
  expect all.size == 1
}

test "a missing or damaged label is refused" {
  expect Place.open(io.Folder.open_to_read("red"), 0s) fails Refusal {
    message: "red has no label. Is it plugged in?",
  }

  no_copies = json.encode(label_for("Red", "Ann")).replace("2", "0")
  io.save("red/.lastcopy.json", each("", "\{}", no_copies))
  expect Place.open(io.Folder.open_to_read("red"), 0s) fails Refusal { .. }
}

test "a label can't change while its folder is in use" {
  _red = labeled("red", label_for("Red", "Ann"))
  expect save_label("red", label_for("Red", "Bo"), 1s) fails io.Error { reason: :busy, .. }
}
