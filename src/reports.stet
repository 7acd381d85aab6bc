// What `status` and `clear` print about one folder, line by line as they go through it.
import printf
import ./advice { Advice }
import ./audits { Finding }
import ./entries { Clip, Obstacle }
import ./output { count_clips, say }
import ./pins { Flaw }
import ./places { Place }
import ./safety { Tally }

const most_doubts_shown = 5

pub type Report { place: read Place, all: [Place], chores: Chores }

pub fn Report.new(place: Place, all: [Place]) -> Report {
  Report { place, all, chores: Chores(all.size) }
}

pub fn Report.announce_folder(self) { say("{@place.describe()}:") }

pub fn Report.note_removed(self, clip: Clip, tally: Tally) {
  say("  removed {clip.path}: verified on {@name_drives(tally)}")
}

pub fn Report.note_flawed(self, clip: Clip, flaw: Flaw) {
  say("  keep {clip.path}: it {flaw.describe()}")
}

pub fn Report.note_trashed(self, clip: Clip) {
  say("  keep {clip.path}: it's in the trash, and may be footage that lacks copies")
  say("    put it back and copy it, or empty the trash")
}

pub fn Report.note_unchecked(self, clip: Clip) {
  say("  keep {clip.path}: it arrived or changed during the check")
}

// The remedy is also added to what's listed as still to do.
pub fn Report.note_short(edit self, clip: Clip, finding: Finding, remedy: Advice) {
  needed = @place.label.rule.describe()
  say("  keep {clip.path}: verified on {@name_drives(finding.tally)}, but needs {needed}")
  for doubt in finding.doubts.first_items(most_doubts_shown) {
    say("    {doubt.name} {doubt.flaw.describe()}")
  }

  hidden = finding.doubts.size - most_doubts_shown
  if hidden > 0 { say("    and {hidden} more of that name didn't count") }

  var targets = remedy.targets.map(at => copy @all[at].folder.name)
  if remedy.more_drives > 0 {
    var more = remedy.more_drives.with_noun("more drive", "more drives")
    if remedy.more_keepers > 0 {
      more += ", with {remedy.more_keepers.with_noun("new keeper", "new keepers")}"
    }

    targets.push(more)
  }

  say("    copy it to {targets.join(" and ")}")
  @chores.add(remedy, clip.stamp.size)
}

pub fn Report.announce_clear(self, clip_count: Int) {
  reason = if clip_count == 0 { "it has no clips" } else { "{count_clips(clip_count)} verified" }
  say("{@place.folder.name} is {@goal()}: {reason}.")
}

pub fn Report.announce_not_clear(self, kept_count: Int, obstacles: [Obstacle]) {
  for obstacle in obstacles {
    say("  keep {@place.folder.name_of(obstacle.path)}: it {obstacle.kind.describe()}")
  }

  @chores.list(@all)
  left = kept_count + obstacles.size
  say("{@place.folder.name} is NOT {@goal()}: {left.with_noun("file", "files")} to keep.")
}

// A drive may hold other folders, so only a card is ever called safe to reuse.
fn Report.goal(self) -> Str {
  if @place.label.is_card { "safe to reuse" } else { "clear" }
}

fn Report.name_drives(self, tally: Tally) -> Text {
  output.name_drives(@all, tally) else "no other drive"
}

type Amount { clips: Int = 0, bytes: Int = 0 }

fn Amount.add(edit self, size: Int) {
  @clips += 1
  @bytes = @bytes.saturating_add(size)  // A damaged disk can report any size.
}

fn Amount.describe(self) -> Text {
  "{count_clips(@clips)} ({printf.format_size(@bytes, :decimal)})"
}

// The copies that would free one folder: an amount for each place, and what they can't take.
type Chores { by_place: List<Amount>, elsewhere: Amount }

fn Chores.new(place_count: Size) -> Chores {
  Chores { by_place: List.filled(place_count, Amount {}), elsewhere: Amount {} }
}

fn Chores.add(edit self, remedy: Advice, size: Int) {
  for at in remedy.targets { @by_place[at].add(size) }
  if remedy.more_drives > 0 { @elsewhere.add(size) }
}

fn Chores.list(self, all: [Place]) {
  for at, amount in @by_place {
    if amount.clips > 0 {
      say("  Still to do: copy {amount.describe()} to {all[at].describe()}.")
    }
  }

  if @elsewhere.clips > 0 {
    say("  Still to do: find more drives with room for {@elsewhere.describe()}.")
  }
}
