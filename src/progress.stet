// What `copy` prints about each clip, and its count of them.
import ./copier { CopyError }
import ./entries { Clip, Obstacle }
import ./output { count_clips, say }
import ./pins { Flaw }
import ./places { Place }

pub type Progress {
  source: read Place,
  target: read Place,
  pending: Set<Text>,  // the wanted clips that haven't been noted yet
  copied: Int = 0,
  present: Int = 0,
  left: Int = 0,
}

pub fn Progress.new(source: Place, target: Place, wanted: [Clip]) -> Progress {
  Progress { source, target, pending: Set.of(wanted.map(clip => copy clip.path)) }
}

pub fn Progress.is_pending(self, clip: Clip) -> Bool { @pending.has(clip.path) }

pub fn Progress.note_copied(edit self, clip: Clip, to: Str) {
  say("copied {@source.folder.name_of(clip.path)} to {@target.folder.name_of(to)}")
  _ = @pending.swap_remove(clip.path)
  @copied += 1
}

pub fn Progress.note_present(edit self, clip: Clip) {
  _ = @pending.swap_remove(clip.path)
  @present += 1
}

pub fn Progress.note_failure(edit self, clip: Clip, error: CopyError) {
  reason = match error {
    :source(flaw) => "it {flaw.describe()}"
    :target(flaw) => "its copy in {@target.folder.name} {flaw.describe()}"
  }

  @note_left(@source.folder.name_of(clip.path), reason)
  _ = @pending.swap_remove(clip.path)
}

pub fn Progress.note_unsaved_record(edit self, folder: Str, flaw: Flaw) {
  reason = "its record in {@target.folder.name_of(folder)} {flaw.describe()}"
  @note_left(@source.folder.name, reason)
}

pub fn Progress.note_obstacle(edit self, obstacle: Obstacle) {
  @note_left(@source.folder.name_of(obstacle.path), "it {obstacle.kind.describe()}")
}

fn Progress.note_left(edit self, name: Str, reason: Str) {
  say("not copied {name}: {reason}")
  @left += 1
}

// Returns whether everything was copied.
pub fn Progress.sum_up(self) -> Bool {
  say("{count_clips(@copied)} copied, {@present} already there, {@left} not copied.")
  @left == 0
}
