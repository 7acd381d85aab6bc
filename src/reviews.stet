// Goes through a folder's clips for `status` or `clear`, and tells the user about them.
import printf
import ./advice { Advice, Destination }
import ./audits { Audit, Catalog, Finding }
import ./entries { Clip }
import ./litter
import ./output { count_clips, say }
import ./pins { Purpose }
import ./places { Place }
import ./safety { Tally }
import ./scans

const most_doubts_shown = 5

// `destinations` has one item for each of `all`.
pub type Review { all: [Place], catalog: Catalog, destinations: List<Destination>, wait: Duration }

pub fn Review.new(all: [Place], take catalog: Catalog, wait: Duration) -> Review {
  destinations = all.map(place => Destination { location: place.location, room: place.room() })
  Review { all, catalog, destinations, wait }
}

// Returns whether the folder is clear.
pub fn Review.go_through(edit self, place: Place, purpose: Purpose) -> Bool {
  claim before pins.Verified.remove_clip(_) { purpose is :removing }
  claim before pins.Verified.remove_clip(verified) { pins.came_from_verify(verified) }

  // A folder is only announced as clear, or reported so, if its audit says that it is.
  claim before announce_clear(_, _, _) { last Audit.is_clear returned true }
  claim if succeeds and result { last Audit.is_clear returned true }

  // A clip that has to be kept rules that out, whatever a later listing shows.
  claim before announce_clear(_, _, _) { has_nothing_to_keep() }
  claim if succeeds and result { has_nothing_to_keep() }

  // The verdict rests on a listing of this folder that's made after the last clip was assessed.
  claim before Audit.is_clear(_, latest) {
    was_listed(place, latest)
      and (after Audit.assess returned _ { was_listed(place, latest) })
      and (after Audit.assess failed _ { was_listed(place, latest) })
  }

  say("{place.describe()}:")
  var audit = Audit(place, purpose, @wait), kept = Set<Text>(), chores = Chores(@all.size)
  first = scans.scan(place, @all)
  for clip in first.clips + first.trash.takes {
    invariant if kept.size == 0 { has_nothing_to_keep() }

    finding = audit.assess(clip, @catalog) catch flaw {
      if flaw is not :gone {
        say("  keep {clip.path}: it {flaw.describe()}")
        kept.add(clip.path)
      }

      continue
    }

    if litter.covers(clip.path) {
      if finding.qualifies { continue }
      say("  keep {clip.path}: it's in the trash, and may be footage that lacks copies")
      say("    put it back and copy it, or empty the trash")
      kept.add(clip.path)
    } else if not finding.qualifies {
      remedy = advice.advise(edit @destinations, place.label.rule, finding.tally, clip.stamp.size)
      @explain_shortfall(place, clip, finding, remedy)
      chores.add(remedy, clip.stamp.size)
      kept.add(clip.path)
    } else if purpose is :removing {
      say("  removed {clip.path}: verified on {@name_drives(finding.tally)}")
    }
  }

  latest = scans.scan(place, @all)
  for clip in latest.clips + latest.trash.takes {
    if not audit.covers(clip) and kept.add(clip.path) {
      say("  keep {clip.path}: it arrived or changed during the check")
    }
  }

  obstacles = latest.obstacles + latest.trash.unread
  for obstacle in obstacles {
    say("  keep {place.folder.name_of(obstacle.path)}: it {obstacle.kind.describe()}")
  }

  // A drive may hold other folders, so only a card is ever called safe to reuse.
  goal = if place.label.is_card { "safe to reuse" } else { "clear" }

  // Folders are listed one at a time, so a clip that's moved meanwhile may be in none of them.
  if kept.is_empty() and audit.is_clear(latest) {
    announce_clear(place, goal, latest.clips.size)
    return true
  }

  chores.list(@all)
  left = kept.size + obstacles.size
  say("{place.folder.name} is NOT {goal}: {left.with_noun("file", "files")} to keep.")
  false
}

// Every clip that was assessed either qualified or had gone.
spec fn has_nothing_to_keep() -> Bool {
  all_qualified = every Audit.assess returned finding { finding.qualifies }
  rest_had_gone = every Audit.assess failed flaw { flaw is :gone }
  all_qualified and rest_had_gone
}

spec fn was_listed(place: Place, inventory: scans.Inventory) -> Bool {
  any scans.scan(scanned, _) returned found { identical(scanned, place) and found == inventory }
}

fn announce_clear(place: Place, goal: Str, clip_count: Int) {
  reason = if clip_count == 0 { "it has no clips" } else { "{count_clips(clip_count)} verified" }
  say("{place.folder.name} is {goal}: {reason}.")
}

fn Review.explain_shortfall(self, place: Place, clip: Clip, finding: Finding, remedy: Advice) {
  needed = place.label.rule.describe()
  say("  keep {clip.path}: verified on {@name_drives(finding.tally)}, but needs {needed}")
  for doubt in finding.doubts.first_items(most_doubts_shown) {
    say("    {doubt.name} {doubt.flaw.describe()}")
  }

  hidden = finding.doubts.size - most_doubts_shown
  if hidden > 0 { say("    and {hidden} more of that name didn't count") }

  var targets = remedy.targets.map(at => copy @all[at].folder.name)
  if remedy.more_drives > 0 {
    var more = remedy.more_drives.with_noun("more drive", "more drives")
    if remedy.more_keepers > 0 {
      more += ", with {remedy.more_keepers.with_noun("new keeper", "new keepers")}"
    }

    targets.push(more)
  }

  say("    copy it to {targets.join(" and ")}")
}

fn Review.name_drives(self, tally: Tally) -> Text {
  output.name_drives(@all, tally) else "no other drive"
}

type Amount { clips: Int = 0, bytes: Int = 0 }

fn Amount.add(edit self, size: Int) {
  @clips += 1
  @bytes = @bytes.saturating_add(size)  // A damaged disk can report any size.
}

fn Amount.describe(self) -> Text {
  "{count_clips(@clips)} ({printf.format_size(@bytes, :decimal)})"
}

// The copies that would free one folder: an amount for each place, and what they can't take.
type Chores { by_place: List<Amount>, elsewhere: Amount }

fn Chores.new(place_count: Size) -> Chores {
  Chores { by_place: List.filled(place_count, Amount {}), elsewhere: Amount {} }
}

fn Chores.add(edit self, remedy: Advice, size: Int) {
  for at in remedy.targets { @by_place[at].add(size) }
  if remedy.more_drives > 0 { @elsewhere.add(size) }
}

fn Chores.list(self, all: [Place]) {
  for at, amount in @by_place {
    if amount.clips > 0 {
      say("  Still to do: copy {amount.describe()} to {all[at].describe()}.")
    }
  }

  if @elsewhere.clips > 0 {
    say("  Still to do: find more drives with room for {@elsewhere.describe()}.")
  }
}
