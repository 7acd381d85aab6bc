// Goes through a folder's clips for `status` or `clear`, and decides whether it's clear.
import ./advice { Advice, Destination }
import ./audits { Audit, Catalog, Finding }
import ./entries { Clip }
import ./pins { Flaw, Purpose }
import ./places { Place }
import ./reports { Report }
import ./safety { Tally }
import ./scans

// `destinations` has one item for each of `all`.
pub type Review { all: [Place], catalog: Catalog, destinations: List<Destination>, wait: Duration }

pub fn Review.new(all: [Place], take catalog: Catalog, wait: Duration) -> Review {
  destinations = all.map(place => Destination { location: place.location, room: place.room() })
  Review { all, catalog, destinations, wait }
}

// Returns whether the folder is clear.
pub fn Review.go_through(edit self, place: Place, purpose: Purpose) -> Bool {
  claim before pins.Verified.remove_clip(_) { purpose is :removing }
  claim before pins.Verified.remove_clip(verified) { pins.came_from_verify(verified) }

  // A folder is only announced as clear, or reported so, if its audit says that it is.
  claim before Report.announce_clear(_, _) { last Audit.is_clear returned true }
  claim if succeeds and result { last Audit.is_clear returned true }

  // A clip that has to be kept rules that out, whatever a later listing shows.
  claim before Report.announce_clear(_, _) { has_nothing_to_keep() }
  claim if succeeds and result { has_nothing_to_keep() }

  // The verdict rests on a listing of this folder that's made after the last clip was assessed.
  claim before Audit.is_clear(_, latest) {
    was_listed(place, latest)
      and (after Audit.assess returned _ { was_listed(place, latest) })
      and (after Audit.assess failed _ { was_listed(place, latest) })
  }

  var audit = Audit(place, @wait), report = Report(place, @all), kept = Set<Text>()
  report.announce_folder()

  first = scans.scan(place, @all)
  for clip in first.clips {
    invariant if kept.size == 0 { has_nothing_to_keep() }

    verdict = judge(edit audit, clip, @catalog, purpose)
    if verdict.has_to_stay() { kept.add(clip.path) }
    match verdict {
      :qualified(tally) => if purpose is :removing { report.note_removed(clip, tally) }
      :short(finding) => report.note_short(clip, finding, @advise(place, clip, finding))
      :flawed(flaw) => report.note_flawed(clip, flaw)
      :gone => {}
    }
  }

  // What's in the trash needs copies too, but is never removed, and `copy` won't take it.
  for trashed in first.trash.takes {
    invariant if kept.size == 0 { has_nothing_to_keep() }

    verdict = judge(edit audit, trashed, @catalog, :checking)
    if verdict.has_to_stay() { kept.add(trashed.path) }
    match verdict {
      :short(_) => report.note_trashed(trashed)
      :flawed(flaw) => report.note_flawed(trashed, flaw)
      :qualified(_) | :gone => {}
    }
  }

  latest = scans.scan(place, @all)
  for clip in latest.clips + latest.trash.takes {
    if not audit.covers(clip) and kept.add(clip.path) { report.note_unchecked(clip) }
  }

  // Folders are listed one at a time, so a clip that's moved meanwhile may be in none of them.
  if kept.is_empty() and audit.is_clear(latest) {
    report.announce_clear(latest.clips.size)
    return true
  }

  report.announce_not_clear(kept.size, latest.obstacles + latest.trash.unread)
  false
}

type Verdict = qualified(Tally) | short(Finding) | flawed(Flaw) | gone

fn Verdict.has_to_stay(self) -> Bool { self is :short(_) | :flawed(_) }

// A clip that qualifies has been removed by the time this returns, if that's the purpose.
fn judge(edit audit: Audit, clip: Clip, catalog: Catalog, purpose: Purpose) -> Verdict {
  finding = audit.assess(clip, catalog, purpose) catch flaw {
    return if flaw is :gone { :gone } else { :flawed(flaw) }
  }

  if finding.qualifies { :qualified(finding.tally) } else { :short(finding) }
}

fn Review.advise(edit self, place: Place, clip: Clip, finding: Finding) -> Advice {
  advice.advise(edit @destinations, place.label.rule, finding.tally, clip.stamp.size)
}

// Every clip that was assessed either qualified or had gone.
spec fn has_nothing_to_keep() -> Bool {
  all_qualified = every Audit.assess returned finding { finding.qualifies }
  rest_had_gone = every Audit.assess failed flaw { flaw is :gone }
  all_qualified and rest_had_gone
}

spec fn was_listed(place: Place, inventory: scans.Inventory) -> Bool {
  any scans.scan(scanned, _) returned found { identical(scanned, place) and found == inventory }
}
