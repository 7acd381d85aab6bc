import io
import tasks
import ./fixtures { Meddling, SoundDrives, disk_with_drives, label_for, labeled }
import ./uncached { Uncached }

with Fs, Disk, FileInfo, FileControl = disk_with_drives(), Uncached = SoundDrives {}

// The card comes first, and each of the three holds a.mov.
fn crew() -> List<Place> {
  for folder in ["card", "red", "blue"] { io.save("./{folder}/a.mov", "take") }
  [
    labeled("card", label_for("A", "Cam")),
    labeled("red", label_for("Red", "Ann")),
    labeled("blue", label_for("Blue", "Bo")),
  ]
}

test "a clip that arrives or changes after the check keeps the card from being clear" {
  all = crew()
  var audit = Audit(all[0], 1s)
  expect not audit.is_clear(scans.scan(all[0], all))
  clip = scans.scan(all[0], all).clips[0]
  expect audit.assess(clip, Catalog.of(all[1..], all), :checking).qualifies
  expect audit.is_clear(scans.scan(all[0], all))

  _ = tasks.sleep(1s)
  io.save(each("card/a.mov", "card/b.mov"), "tale")
  expect not audit.is_clear(scans.scan(all[0], all))
}

test "a clip that's changed in place after the check keeps the card from being clear" {
  all = crew()
  var audit = Audit(all[0], 1s)
  clip = scans.scan(all[0], all).clips[0]
  expect audit.assess(clip, Catalog.of(all[1..], all), :checking).qualifies

  meddling = each(Meddling.all)
  meddling.apply("card/a.mov")
  expect audit.is_clear(scans.scan(all[0], all)) == (meddling is :removes)
}

test "a copy that's lost while we wait for its lock doesn't count" (meddling: Meddling) {
  all = crew()
  catalog = Catalog.of(all[1..], all)
  clip = scans.scan(all[0], all).clips[0]
  other = all[2].folder.open("a.mov")
  other.lock()

  var audit = Audit(all[0], 1m)
  (finding, _) = tasks.all(
    () => audit.assess(clip, catalog, :removing),
    () => {
      meddling.apply("blue/a.mov")
      other.unlock()
    },
  )

  expect finding.doubts.map(doubt => copy doubt.name) == ["blue/a.mov"]
  expect not finding.qualifies and io.exists("card/a.mov")
}
