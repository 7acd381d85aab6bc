// Finds a clip's copies, verifies enough of them, and keeps track of the clips that qualified.
import unicode
import ./entries { Clip, Stamp }
import ./litter
import ./paths
import ./pins { Flaw, Purpose, Spot, Verified }
import ./places { Place }
import ./safety { Location, Tally }
import ./samples { sample_of }
import ./scans { Inventory }

// A file with a clip's name and size, which may turn out to be a copy of it. No two in a catalog
// have the same number.
data Candidate { number: Int, place: read Place, path: Text, location: Location }

fn Candidate.spot(self) -> Spot { Spot { place: @place, path: @path } }

// The files on the drives, by name and size, so that a copy is found in whatever folder it's in.
pub type Catalog { files: Map<(Text, Int), List<Candidate>> }

pub fn Catalog.of(holders: [Place], all: [Place]) -> Catalog {
  var files = Map<(Text, Int), List<Candidate>>(), number = 0
  for place in holders {
    if place.label.is_card { continue }
    for clip in scans.scan(place, all).clips {
      candidate = Candidate { number, place, path: clip.path, location: clip.locate(place) }
      files.get_or_insert(key_of(clip.path, clip.stamp.size), []).push(candidate)
      number += 1
    }
  }

  Catalog { files }
}

// Many drives ignore case, so a copy there may be listed under another spelling of its name.
pub fn key_of(path: Str, size: Int) -> (Text, Int) {
  (unicode.name_key(paths.file_name(path)), size)
}

// The frames of every take may have the same names and size, so the most alike paths come first.
fn Catalog.candidates(self, clip: Clip) -> List<read Candidate> {
  var found = List<read Candidate>()
  for candidate in @files.get(key_of(clip.path, clip.stamp.size)) else return found {
    found.push(candidate)
  }

  found.sort_by_int(candidate => -paths.shared_ending(candidate.path, clip.path))
  found
}

// A file that looked like a copy, and didn't count.
pub data Doubt { name: Text, flaw: Flaw }

pub data Finding { qualifies: Bool, tally: Tally, doubts: List<Doubt> }

// The check of one folder.
pub type Audit {
  place: read Place,
  wait: Duration,
  qualified: Map<Text, Stamp> = Map(),
  samples: Map<Int, u64> = Map(),  // of the candidates that differed from some clip, by number
}

pub fn Audit.new(place: Place, wait: Duration) -> Audit { Audit { place, wait } }

// Verifies as many copies as the rule asks for, or as there are. If one has a flaw, it lets go of
// them all and chooses again. It removes a clip that qualifies if that's the purpose, and
// fails only with a flaw of the clip itself.
pub fn Audit.assess(edit self, clip: Clip, catalog: Catalog, purpose: Purpose) -> Finding {
  require purpose is :checking or not litter.covers(clip.path)
  claim before Verified.remove_clip(_) { purpose is :removing }
  claim before Verified.remove_clip(_) { not litter.covers(clip.path) }
  claim before Verified.remove_clip(verified) { pins.came_from_verify(verified) }

  // No other clip is removed, or noted as safe, and this one only as it was when it was verified.
  claim before Verified.remove_clip(verified) { is_about(verified, old @place, clip) }
  claim every path: Text {
    if @qualified.get(path) is some(stamp) and (old @qualified).get(path) != stamp {
      path == clip.path and any pins.verify returned verified {
        is_about(verified, old @place, clip)
          and verified.qualifies()
          and stamp == Stamp.of(verified.pins[0].metadata)
      }
    }
  }

  spot = Spot { place: @place, path: clip.path }
  var candidates = catalog.candidates(clip)
  var doubts = rule_out(edit candidates, spot, @samples)
  var offers = candidates.map(candidate => copy candidate.location)
  loop {
    var hoped = Tally(clip.locate(@place))
    chosen = hoped.choose(@place.label.rule, offers)
    var spots: List<Spot> = [spot]
    for at in chosen { spots.push(candidates[at].spot()) }

    verified = pins.verify(spots, purpose, @wait) catch setback {
      if setback.is_of_clip() { fail setback.flaw }
      doubts.push(Doubt { name: spots[setback.at].name(), flaw: setback.flaw })
      flawed = candidates.remove(chosen[setback.at - 1])
      _ = offers.remove(chosen[setback.at - 1])
      if setback.flaw is :different and sample_of(flawed.spot()) is some(sample) {
        @samples[flawed.number] = sample
      }

      continue
    }

    for at, candidate in candidates {
      if not chosen.has(at) and not hoped.accepts(candidate.location) {
        doubts.push(Doubt { name: candidate.spot().name(), flaw: :dependent })
      }
    }

    qualifies = verified.qualifies()
    if qualifies {
      match purpose {
        :checking => note_qualified(edit @qualified, verified)
        :removing => verified.remove_clip() catch e { fail Flaw.unremovable(e.reason) }
      }
    }

    return Finding { qualifies, tally: verified.tally, doubts }
  }
}

// Drops the candidates whose samples differ from the clip's. Otherwise each frame of a new take
// would be compared with that frame of every other take.
fn rule_out(
  edit candidates: List<read Candidate>,
  clip: Spot,
  samples: Map<Int, u64>,
) -> List<Doubt> {
  var doubts = List<Doubt>()
  if not candidates.any(candidate => samples.has(candidate.number)) { return doubts }
  own = sample_of(clip) else return doubts
  candidates.retain(candidate => {
    differs = samples.get(candidate.number) is some(sample) and sample != own
    if differs {
      doubts.push(Doubt { name: candidate.spot().name(), flaw: :different })
    }

    not differs
  })

  doubts
}

spec fn is_about(verified: Verified, place: Place, clip: Clip) -> Bool {
  spot = verified.pins[0].spot
  identical(spot.place, place) and spot.path == clip.path
}

fn note_qualified(edit qualified: Map<Text, Stamp>, verified: Verified) {
  proved require verified.qualifies()

  qualified[verified.clip().spot.path] = Stamp.of(verified.clip().metadata)
}

pub fn Audit.covers(self, clip: Clip) -> Bool { @qualified.get(clip.path) == clip.stamp }

// `latest` has to be listed after the clips were assessed, so that a new one isn't missed.
pub fn Audit.is_clear(self, latest: Inventory) -> Bool {
  // A folder is clear if it holds nothing but clips that qualified, and haven't changed since.
  claim result
    == (latest.obstacles.size == 0
      and latest.trash.unread.size == 0
      and every clip in latest.clips { @qualified.get(clip.path) == clip.stamp }
      and every clip in latest.trash.takes { @qualified.get(clip.path) == clip.stamp })

  latest.obstacles.is_empty()
    and latest.trash.unread.is_empty()
    and latest.clips.all(clip => @covers(clip))
    and latest.trash.takes.all(clip => @covers(clip))
}
