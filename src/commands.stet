// What each command does and prints. Each returns whether all went as the user hoped.
import io
import printf
import ./audits { Audit, Catalog, Finding }
import ./copier
import ./labels { Label }
import ./pins { Purpose, Spot }
import ./places { Place, Refusal }
import ./safety { Tally }
import ./scans

// File names may hold anything, so no line reaches the terminal as it is.
fn say(line: Str) { Console.print(printf.replace_control_chars(line)) }

fn count_clips(count: Int) -> Text { count.with_noun("clip", "clips") }

pub fn label_folder(path: Path, label: Label, wait: Duration) -> Bool {
  places.save_label(path, label, wait)
  say("{path.display()} is {label.describe()}. A clip needs {label.rule.describe()}.")
  true
}

// Copies the clips in `only`, or all of them if it's empty.
pub fn copy_clips(from: Path, to: Path, only: [Text], wait: Duration) -> Bool {
  var all = List<Place>()
  places.include(edit all, Place.open(io.Folder.open_to_read(from), wait))
  places.include(edit all, Place.open(io.Folder.open_to_edit(to), wait))
  [source, target] = all else fail Refusal { message: "those are the same folder" }
  if target.label.is_card {
    fail Refusal { message: "{target.folder.name} is a card, so a copy there wouldn't count" }
  }

  if source.location.drive == target.location.drive {
    fail Refusal { message: "both folders are on one drive, so a copy wouldn't count" }
  }

  var inventory = scans.scan(source, all)
  if not only.is_empty() { inventory = select(inventory, only, source) }

  var copied = 0, present = 0, left = inventory.obstacles.size
  for clip in inventory.clips {
    spot = Spot { place: source, path: clip.path }
    delivery = copier.deliver(spot, target, wait) catch setback {
      culprit = if setback.at == 0 { "it" } else { "its copy in {target.folder.name}" }
      say("not copied {spot.name()}: {culprit} {setback.flaw.describe()}")
      left += 1
      continue
    }

    if delivery.is_new {
      say("copied {spot.name()} to {target.folder.name_of(delivery.path)}")
      copied += 1
    } else {
      present += 1
    }
  }

  for obstacle in inventory.obstacles {
    say("not copied {source.folder.name_of(obstacle.path)}: it {obstacle.kind.describe()}")
  }

  say("{count_clips(copied)} copied, {present} already there, {left} not copied.")
  left == 0
}

fn select(inventory: scans.Inventory, paths: [Text], source: Place) -> scans.Inventory {
  known = Set.of(inventory.clips.map(clip => copy clip.path))
  if paths.first_where(path => not known.has(path)) is some(unknown) {
    fail Refusal { message: "{source.folder.name} has no clip {unknown}" }
  }

  wanted = Set.of(paths)
  scans.Inventory { clips: inventory.clips.filter(clip => wanted.has(clip.path)) }
}

pub fn report_cards(folders: [Path], wait: Duration) -> Bool {
  var all = List<Place>()
  for path in folders {
    places.include(edit all, Place.open(io.Folder.open_to_read(path), wait))
  }

  if not all.any(place => place.label.is_card) {
    fail Refusal { message: "none of those folders is labeled as a card" }
  }

  catalog = Catalog.of(all, all)
  var are_all_safe = true
  for place in all {
    if place.label.is_card and not review(place, all, catalog, :checking, wait) {
      are_all_safe = false
    }
  }

  are_all_safe
}

pub fn clear_folder(folder: Path, others: [Path], wait: Duration) -> Bool {
  var all = List<Place>()
  places.include(edit all, Place.open(io.Folder.open_to_edit(folder), wait))
  for path in others {
    places.include(edit all, Place.open(io.Folder.open_to_read(path), wait))
  }

  review(all[0], all, Catalog.of(all[1..], all), :removing, wait)
}

// Goes through a folder's clips, and returns whether it's clear.
fn review(place: Place, all: [Place], catalog: Catalog, purpose: Purpose, wait: Duration) -> Bool {
  say("{place.describe()}:")
  var audit = Audit(place, purpose, wait), kept = Set<Text>()
  for clip in scans.scan(place, all).clips {
    finding = audit.assess(clip, catalog) catch flaw {
      if flaw is not :gone {
        say("  keep {clip.path}: it {flaw.describe()}")
        kept.add(clip.path)
      }

      continue
    }

    if not finding.qualifies {
      explain_shortfall(clip.path, finding, place, all)
      kept.add(clip.path)
    } else if purpose is :removing {
      say("  removed {clip.path}: verified on {name_drives(finding.tally, all)}")
    }
  }

  latest = scans.scan(place, all)
  unsafe_clips = latest.clips.filter(clip => not audit.covers(clip))
  for clip in unsafe_clips {
    if not kept.has(clip.path) {
      say("  keep {clip.path}: it arrived or changed during the check")
    }
  }

  for obstacle in latest.obstacles {
    say("  keep {place.folder.name_of(obstacle.path)}: it {obstacle.kind.describe()}")
  }

  // A drive may hold other folders, so only a card is ever called safe to reuse.
  goal = if place.label.is_card { "safe to reuse" } else { "clear" }
  if audit.is_clear(latest) {
    announce_clear(place, goal, latest.clips.size)
    return true
  }

  left = unsafe_clips.size + latest.obstacles.size
  say("{place.folder.name} is NOT {goal}: {left.with_noun("file", "files")} to keep.")
  false
}

fn announce_clear(place: Place, goal: Str, clip_count: Int) {
  reason = if clip_count == 0 { "it has no clips" } else { "{count_clips(clip_count)} verified" }
  say("{place.folder.name} is {goal}: {reason}.")
}

const most_doubts_shown = 5

fn explain_shortfall(path: Str, finding: Finding, place: Place, all: [Place]) {
  needed = place.label.rule.describe()
  say("  keep {path}: verified on {name_drives(finding.tally, all)}, but needs {needed}")
  for doubt in finding.doubts.first_items(most_doubts_shown) {
    say("    {doubt.name} {doubt.flaw.describe()}")
  }

  hidden = finding.doubts.size - most_doubts_shown
  if hidden > 0 { say("    and {hidden} more of that name didn't count") }
}

fn name_drives(tally: Tally, all: [Place]) -> Text {
  if tally.copies.is_empty() { return "no other drive" }
  names = tally.copies.map(counted => {
    holder = all.first_where(place => place.location.drive == counted.drive)
      else panic("every copy was found in one of the places")
    "{holder.label.drive} ({holder.label.keeper})"
  })

  names.join(", ")
}
