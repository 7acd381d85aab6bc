// What each command does and prints. Each returns whether all went as the user hoped.
import io
import printf
import ./copier
import ./labels { Label }
import ./pins { Spot }
import ./places { Place, Refusal }
import ./scans

// File names may hold anything, so no line reaches the terminal as it is.
fn say(line: Str) { Console.print(printf.replace_control_chars(line)) }

fn count_clips(count: Int) -> Text { count.with_noun("clip", "clips") }

pub fn label_folder(path: Path, label: Label, wait: Duration) -> Bool {
  places.save_label(path, label, wait)
  say("{path.display()} is {label.describe()}. A clip needs {label.rule.describe()}.")
  true
}

// Copies the clips in `only`, or all of them if it's empty.
pub fn copy_clips(from: Path, to: Path, only: [Text], wait: Duration) -> Bool {
  var all = List<Place>()
  places.include(edit all, Place.open(io.Folder.open_to_read(from), wait))
  places.include(edit all, Place.open(io.Folder.open_to_edit(to), wait))
  [source, target] = all else fail Refusal { message: "those are the same folder" }
  if target.label.is_card {
    fail Refusal { message: "{target.folder.name} is a card, so a copy there wouldn't count" }
  }

  if source.location.drive == target.location.drive {
    fail Refusal { message: "both folders are on one drive, so a copy wouldn't count" }
  }

  var inventory = scans.scan(source, all)
  if not only.is_empty() { inventory = select(inventory, only, source) }

  var copied = 0, present = 0, left = inventory.obstacles.size
  for clip in inventory.clips {
    spot = Spot { place: source, path: clip.path }
    delivery = copier.deliver(spot, target, wait) catch setback {
      culprit = if setback.at == 0 { "it" } else { "its copy in {target.folder.name}" }
      say("not copied {spot.name()}: {culprit} {setback.flaw.describe()}")
      left += 1
      continue
    }

    if delivery.is_new {
      say("copied {spot.name()} to {target.folder.name_of(delivery.path)}")
      copied += 1
    } else {
      present += 1
    }
  }

  for obstacle in inventory.obstacles {
    say("not copied {source.folder.name_of(obstacle.path)}: it {obstacle.kind.describe()}")
  }

  say("{count_clips(copied)} copied, {present} already there, {left} not copied.")
  left == 0
}

fn select(inventory: scans.Inventory, paths: [Text], source: Place) -> scans.Inventory {
  known = Set.of(inventory.clips.map(clip => copy clip.path))
  if paths.first_where(path => not known.has(path)) is some(unknown) {
    fail Refusal { message: "{source.folder.name} has no clip {unknown}" }
  }

  wanted = Set.of(paths)
  scans.Inventory { clips: inventory.clips.filter(clip => wanted.has(clip.path)) }
}
