// Finds a name on the target for a file that's in no load, and copies the file there.
import file_details
import io
import tasks
import ./copier { CopyError }
import ./pins { Flaw, Spot }
import ./places { Place }
import ./scans
import ./shelves

pub data Delivery { path: Text, is_new: Bool }

// Fails with a CopyError.
pub fn deliver(source: Spot, target: Place, wait: Duration) -> Delivery {
  var attempt = 1
  loop {
    path = shelves.destination(source.place, source.path, attempt)
    match fill_patiently(source, Spot { place: target, path }, wait) {
      :copied => return Delivery { path, is_new: true }
      :already_there => return Delivery { path, is_new: false }
      :taken => attempt += 1
    }
  }
}

type Filling = copied | already_there | taken

// Another copier may be writing this very clip, so wait to see what it leaves.
fn fill_patiently(source: Spot, target: Spot, wait: Duration) -> Filling {
  started = Clock.monotonic()
  loop {
    return fill(source, target, wait) catch CopyError(error) {
      is_occupied = error is :target(:busy | :unfinished | :failed(:exists))
      if not is_occupied or Clock.monotonic() - started >= wait { fail error }
      if tasks.sleep(50ms) is not :woke { fail error }
      continue
    }
  }
}

fn fill(source: Spot, target: Spot, wait: Duration) -> Filling {
  if not is_reachable(target) { return :taken }

  found = file_details.metadata_in(target.place.folder, target.path) catch e {
    return blocked(target, Flaw.of(e))
  }

  existing = found else return add(source, target, wait) catch e {
    match e {
      io.Error(error) => blocked(target, Flaw.of(error))
      CopyError(:target(flaw)) => blocked(target, flaw)
      CopyError(:source(flaw)) => fail CopyError.source(flaw)
    }
  }

  if existing.kind is :file and is_copy(source, target, wait) { :already_there } else { :taken }
}

// Nothing is added to a recorded folder. If that's the drive's top, a new folder is the best there
// is.
fn add(source: Spot, target: Spot, wait: Duration) -> Filling {
  if target.path == source.path and shelves.has_record(target.place, "") { return :taken }
  _way = shelves.open_way_to(target.place, target.path, wait) else return :taken
  copier.copy_loose_file(source, target, wait)
  :copied
}

fn is_copy(source: Spot, target: Spot, wait: Duration) -> Bool {
  _ = pins.verify([source, target], :checking, wait) catch setback {
    if setback.is_of_clip() { fail CopyError.source(setback.flaw) }
    if setback.flaw is :different | :dependent { return false }
    fail CopyError.target(setback.flaw)
  }

  true
}

// A copy that no listing finds would never count.
fn is_reachable(target: Spot) -> Bool {
  scans.would_reach(target.place, target.path) catch e { fail CopyError.of_target(e) }
}

// A name is taken if a file or a link stands where one of its folders would go. That has to be
// seen, since a failing drive may give the same error for every name.
fn blocked(target: Spot, flaw: Flaw) -> Filling {
  if flaw is :failed(:not_folder | :link) and not is_reachable(target) { return :taken }
  fail CopyError.target(flaw)
}
