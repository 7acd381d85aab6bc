// Why a command won't use a labeled folder, in the words that the user gets.
import io
import unicode
import ./label_files { Damage }
import ./labels { Conflict, Label }
import ./mounts { Outer }
import ./places { Place }

// A reason not to start a command.
pub data Refusal { message: Text }

pub fn for_no_label(folder: io.Folder) -> Refusal {
  Refusal { message: "{folder.name} has no label. Is it plugged in?" }
}

pub fn for_damage(folder: io.Folder, damage: Damage) -> Refusal {
  problem = match damage {
    :garbled(reason) => "has a damaged label: {reason}"
    :mismarked => "has had another drive or card copied onto it, so label it again"
  }

  Refusal { message: "{folder.name} {problem}" }
}

pub fn for_conflict(first: Place, second: Place, conflict: Conflict) -> Refusal {
  Refusal { message: "{first.folder.name} and {second.folder.name} {conflict.explanation}" }
}

pub spec fn was_found_to_agree(label: Label, outer: Outer) -> Bool {
  any label_files.read_outer(read_from) returned found {
    identical(read_from, outer) and if found is some(host) { is_part_of(label, host) }
  }
}

spec fn is_part_of(inner: Label, outer: Label) -> Bool {
  (inner.is_pooled and outer.is_pooled)
    or (unicode.name_key(inner.drive) == unicode.name_key(outer.drive)
      and unicode.name_key(inner.keeper) == unicode.name_key(outer.keeper))
}

// `cp -r` takes a drive's label along, and its backup on another drive mustn't pass for it.
pub fn refuse_if_at_odds(folder: io.Folder, label: Label, outer: Outer) {
  claim if succeeds { was_found_to_agree(label, outer) }

  inside = "{folder.name} is inside {outer.name}"
  found = label_files.read_outer(outer) catch e {
    fail match e {
      Damage(_) => Refusal { message: "{inside}, whose label is damaged" }
      io.Error(error) => Refusal { message: "{inside}, whose label can't be read: {error.reason}" }
    }
  }

  if found is some(host) and not labels.may_lie_inside(label, host) {
    fail Refusal { message: "{inside}, which is {host.describe()}" }
  }
}

// A format wipes all of a card, so a verdict has to cover it all. In a pool, only the label says
// where a card begins.
pub fn refuse_part_of_card(folder: io.Folder, label: Label) {
  if label.is_card and not label.is_pooled and not mounts.is_top(folder) {
    fail Refusal {
      message: "{folder.name} isn't the top of a card, so label the card's top folder",
    }
  }
}

// A labeled folder can be thrown away whole, and emptying the trash would lose its copies.
pub fn refuse_trashed_drive(place: Place) {
  if place.is_in_trash and not place.label.is_card {
    fail Refusal { message: "{place.folder.name} is in a drive's trash, so put it back first" }
  }
}
