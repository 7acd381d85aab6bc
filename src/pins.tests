import ./fixtures { Meddling, SoundDrives, disk_with_drives, label_for, labeled }
import ./labels { Label }
import ./samples { sample_of }

with Fs, Disk, FileInfo, FileControl = disk_with_drives(), Uncached = SoundDrives {}

type Crew { card: Place, red: Place, blue: Place }

// Each of the three holds these bytes as a.mov.
fn crew_with(contents: [u8]) -> Crew {
  for folder in ["card", "red", "blue"] { io.save("./{folder}/a.mov", contents) }
  Crew {
    card: labeled("card", Label { ..label_for("A", "Cam"), is_card: true }),
    red: labeled("red", label_for("Red", "Ann")),
    blue: labeled("blue", label_for("Blue", "Bo")),
  }
}

fn clip_in(place: Place) -> Spot { Spot { place, path: "a.mov" } }

fn Crew.check(self) -> Tally {
  verify([clip_in(@card), clip_in(@red), clip_in(@blue)], :checking, 1s).tally
}

test "equal copies are verified, even of an empty clip" {
  crew = crew_with(List.filled(each(0, 1, 4096, 4097), u8(7)))
  expect crew.check().keepers == ["ann", "bo"]
}

test "one wrong byte is found, in any piece" {
  var contents = List.filled(piece_size + 10, u8(7))
  crew = crew_with(contents)
  contents[each(0, 4095, 4096, piece_size - 1, piece_size, piece_size + 9)] = 8
  io.save("blue/a.mov", contents)
  expect crew.check() fails Setback { at: 2, flaw: :different }
}

test "a copy that's shorter or longer is different" {
  crew = crew_with("take")
  io.save("red/a.mov", each("", "tak", "take 2"))
  expect crew.check() fails Setback { at: 1, flaw: :different }
}

test "a file that's open for writing is unfinished, though its bytes match" {
  crew = crew_with("take")
  _writer = io.open_to_write("red/a.mov")
  expect crew.check() fails Setback { at: 1, flaw: :unfinished }
}

test "a copy that can't be synced doesn't count" {
  crew = crew_with("take")
  Fs.failing_syncs = 1
  expect crew.check() fails Setback { at: 1, flaw: :unsynced(:other) }
}

test "a second name for a file isn't a copy of it" {
  crew = crew_with("take")
  file_details.make_hard_link("red/a.mov", "red/b.mov")
  expect verify(
    [clip_in(crew.red), Spot { place: crew.red, path: "b.mov" }],
    :removing,
    1s,
  ) fails Setback { at: 1, flaw: :dependent }
}

test "a pinned copy can be checked by others, but not taken for removal" {
  crew = crew_with("take")
  spots = [clip_in(crew.card), clip_in(crew.red), clip_in(crew.blue)]
  held = verify(spots, :removing, 1s)
  _ = verify([clip_in(crew.red), clip_in(crew.blue)], :checking, 1s)
  expect verify([clip_in(crew.red)], :removing, 1s) fails Setback { at: 0, flaw: :busy }
  expect crew.check() fails Setback { at: 0, flaw: :busy }

  _ = take held
  _ = verify([clip_in(crew.red)], :removing, 1s)
}

const drives: List<Text> = ["card", "red", "blue", "green", "gold"]

// The first `count` of the drives, each of which holds a.mov and has its own keeper.
fn holders(count: Size) -> List<Place> {
  drives.first_items(count).map(drive => {
    io.save("./{drive}/a.mov", "take")
    labeled("./{drive}", label_for(drive, drive))
  })
}

type Hold = free | shared | exclusive

// Finds out how a.mov is locked, by trying to lock it as another program would.
fn hold_on(place: Place) -> Hold {
  file = place.folder.open("a.mov")
  file.lock(0s, shared: true) catch io.Error { reason: :busy, .. } { return :exclusive }
  file.lock(0s) catch io.Error { reason: :busy, .. } { return :shared }
  :free
}

test "every file stays locked until it's let go, and only a clip that's to be removed exclusively" {
  (all, purpose) = (holders(each(1..=drives.size)), each(Purpose.all))
  held = verify(all.map(place => clip_in(place)), purpose, 1s)
  expect hold_on(all[0]) == if purpose is :removing { Hold.exclusive } else { :shared }
  for place in all[1..] { expect hold_on(place) == :shared }

  _ = take held
  for place in all { expect hold_on(place) == :free }
}

test "no file that someone else is removing counts, and giving up frees the others" {
  (all, taken) = (holders(drives.size), each(0..drives.size))
  other = all[taken].folder.open("a.mov")
  other.lock()
  expect verify(all.map(place => clip_in(place)), each(Purpose.all), 1s) fails Setback {
    at: taken,
    flaw: :busy,
  }

  other.unlock()
  for place in all { expect hold_on(place) == :free }
}

test "a pin notices any change to its file" {
  (all, meddling) = (holders(1), each(Meddling.all))
  pin = Pin.open(clip_in(all[0]))
  pin.confirm()
  meddling.apply("card/a.mov")
  expected: Flaw = if meddling is :removes { :gone } else { :changed }
  expect blaming(0, () => pin.confirm()) fails Setback { at: 0, flaw: expected }
}

test "a pin notices another file under its name, even with the same size and times" {
  all = holders(1)
  for take_name in ["one", "two"] { Fs.files["card/{take_name}/a.mov"] = copy take_name.bytes }
  pin = Pin.open(Spot { place: all[0], path: "one/a.mov" })
  io.rename("card/one", "card/old")
  io.rename("card/two", "card/one")
  expect Stamp.of(Pin.open(pin.spot).metadata) == Stamp.of(pin.metadata)
  expect pin.confirm() fails Flaw.changed
}

test "a wrong byte or an unfinished file is found, however many copies come before it" {
  (all, at) = (holders(drives.size), each(1..drives.size))
  spots = all.map(place => clip_in(place))
  writer = io.open_to_write("./{drives[at]}/a.mov")
  writer.write_at(3, "?")
  expect verify(spots, :removing, 1s) fails Setback { at, flaw: :unfinished }
  writer.close()
  expect verify(spots, :removing, 1s) fails Setback { at, flaw: :different }
}

fn stamp_of(spot: Spot) -> Stamp { Stamp.of(Pin.open(spot).metadata) }

test "a file's digest has its sample, and shows one wrong byte at its end" {
  var contents = List.filled_by(each(1, 4_097, 3 * piece_size + 1), at => u8(at % 251))
  crew = crew_with(contents)
  contents[contents.size - 1] = 255
  io.save("blue/a.mov", contents)

  spots = [clip_in(crew.card), clip_in(crew.red), clip_in(crew.blue)]
  digests = spots.map(spot => measure(spot, stamp_of(spot), is_copy: true, wait: 1s))
  expect digests[0] == digests[1] and digests[0].sha256 != digests[2].sha256
  for at, spot in spots { expect digests[at].sample == sample_of(spot) }
}

test "a file that has changed since it was listed has no digest" {
  (all, meddling) = (holders(1), each(Meddling.all))
  spot = clip_in(all[0])
  listed = stamp_of(spot)
  meddling.apply("card/a.mov")
  expected: Flaw = if meddling is :removes { :gone } else { :changed }
  expect measure(spot, listed, is_copy: false, wait: 1s) fails expected
}
