// Judges the records on some drives for `check`, and tells the user about them.
import file_details
import ./audits { key_of }
import ./censuses { Census, Reading, Readings }
import ./digests { Digest }
import ./entries { Obstacle }
import ./output { count_clips, say }
import ./paths
import ./places { Place }
import ./records { Record }
import ./refusals { Refusal }
import ./safety { Rule }
import ./scans { Inventory, Listing }
import ./searches

type Drive {
  place: read Place,
  inventory: Inventory,
  records: Map<Text, Record?>,  // in order of folder, and none for a bad one
  unchecked: List<Obstacle>,    // what may hide other records
  readings: Readings = Map(),
}

fn Drive.new(place: Place, all: [Place]) -> Drive {
  from place

  inventory = scans.scan(place, all)
  var found = Map<Text, Record?>()
  for folder in inventory.recorded {
    saved = records.read_without_litter(place.folder, folder) catch _ {
      found[folder] = none
      continue
    }

    if saved is some(record) and not record.is_blank() { found[folder] = record }
  }

  unchecked = inventory.obstacles.filter(obstacle => may_hide_record(place, obstacle, all))
  Drive { place, inventory, records: found, unchecked }
}

fn may_hide_record(place: Place, obstacle: Obstacle, all: [Place]) -> Bool {
  if obstacle.kind is not :labeled { return obstacle.is_unreadable() }

  // A drive that's named too gets its own turn, but a card doesn't.
  metadata = file_details.metadata_in(place.folder, obstacle.path) catch _ { return true }
  if metadata is some(folder)
      and all.any(other => other.is_at(folder) and not other.label.is_card) {
    return false
  }

  searches.may_hold_record(place, obstacle.path)
}

// Returns whether every recorded clip is known to have enough copies.
pub fn check_drives(all: [Place], wait: Duration) -> Bool {
  claim if succeeds and result { Drive.judge never returned false }

  var drives = List<Drive>()
  for place in all {
    if not place.label.is_card { drives.push(Drive(place, all)) }
  }

  if drives.all(drive => drive.records.is_empty()) {
    reasons = drives.flat_map(drive => drive.name_unchecked())
    fail Refusal { message: (["there's no record on those drives"] + reasons).join(", and ") }
  }

  census = take_census(edit drives, wait)
  var is_sound = true
  for drive in drives {
    if not drive.judge(census, all) { is_sound = false }
  }

  if is_sound {
    say("Every recorded clip has enough copies.")
  } else {
    say("NOT every clip is known to have enough copies.")
  }

  is_sound
}

fn take_census(edit drives: [Drive], wait: Duration) -> Census {
  var wanted = Set<(Text, Int)>()
  for drive in drives {
    for _, record in drive.records {
      for path, digest in (record else continue).clips { wanted.add(key_of(path, digest.size)) }
    }
  }

  var linked = Map<(Int, Int), Reading>(), census = Census()
  for edit drive in drives {
    drive.readings =
      censuses.read_drive(drive.place, drive.inventory.clips, wanted, edit linked, wait)
  }

  for edit drive in drives {
    census.add(drive.place, drive.inventory.clips, edit drive.readings)
  }

  census
}

fn Drive.name_unchecked(self) -> List<Text> {
  @unchecked.map(obstacle => {
    (name, reason) = (@place.folder.name_of(obstacle.path), obstacle.kind.describe())
    if obstacle.kind is :labeled { "{name} isn't checked: it {reason}" } else { "{name} {reason}" }
  })
}

fn Drive.judge(self, census: Census, all: [Place]) -> Bool {
  // A drive only passes if each of its records is good, and has been judged and has passed.
  claim if result {
    every _, saved in @records {
      saved is some(record)
        and any Drive.judge_record(_, _, judged, _, _, _) returned true { judged == record }
    }
  }

  // Nor does it pass if it may have other records.
  claim if result { @unchecked.size == 0 }

  listing = Listing(@place, @inventory.clips)
  var is_sound = true, recorded = Set<Text>()
  for folder, saved in @records {
    record = saved else {
      say("{@place.folder.name_of(folder)}: bad record")
      is_sound = false
      continue
    }

    if not @judge_record(folder, record, listing, census, all) { is_sound = false }
    for path, _ in record.clips {
      if listing.find(paths.join(folder, path)) is some(clip) { recorded.add(clip.path) }
    }
  }

  others = listing.clips.size - recorded.size
  if others > 0 {
    say("{@place.folder.name}: {others.with_noun("file", "files")} in no record")
  }

  for line in @name_unchecked() { say(line) }
  is_sound and @unchecked.is_empty()
}

// Returns whether none of the record's clips is short.
fn Drive.judge_record(
  self,
  folder: Str,
  record: Record,
  listing: Listing,
  census: Census,
  all: [Place],
) -> Bool {
  claim if result {
    every path, digest in record.clips { was_found_enough(path, digest, @place.label.rule) }
  }

  rule = @place.label.rule
  var missing = 0, damaged = 0, short = 0, lines = List<Text>()
  sorted = record.clips.keys().sorted()
  for done, path in sorted {
    invariant short >= 0
    invariant if short == 0 {
      every at in 0..done { was_found_enough(sorted[at], record.clips[sorted[at]], rule) }
    }

    digest = record.clips[path]
    match @state_of(paths.join(folder, path), digest, listing) {
      :intact => {}
      :missing => missing += 1
      :damaged => {
        damaged += 1
        lines.push("  damaged {path}")
      }
    }

    tally = census.count_copies(path, digest, rule)
    if not tally.meets(rule) {
      short += 1
      holders = output.name_drives(all, tally) else "no drive"
      lines.push("  short {path}: verified on {holders}, but needs {rule.describe()}")
    }
  }

  counts = "{count_clips(record.clips.size)}, {missing} missing, {damaged} damaged, {short} short"
  say("{@place.folder.name_of(folder)}: {counts}")
  for line in lines { say(line) }
  short == 0
}

spec fn was_found_enough(path: Str, digest: Digest, rule: Rule) -> Bool {
  any Census.count_copies(_, counted, sought, _) returned tally {
    (counted == path and sought == digest)
      and tally.copies.size >= rule.drives
      and tally.keepers.size >= rule.keepers
  }
}

type State = intact | missing | damaged

fn Drive.state_of(self, path: Str, digest: Digest, listing: Listing) -> State {
  clip = listing.find(path) else {
    is_hidden = @inventory.obstacles.any(obstacle => {
      obstacle.kind is :unreadable(_)
        and (path == obstacle.path or paths.is_below(path, obstacle.path))
    })

    return if is_hidden { :damaged } else { :missing }
  }

  match @readings.get(clip.path) {
    some(:read_as(found)) => if found == digest { :intact } else { :damaged }
    some(:failed(:gone)) => :missing
    some(:failed(_)) => :damaged
    none => :damaged  // It has the wrong size, so it wasn't read.
  }
}
