const rule = Rule { drives: 2, keepers: 2 }

fn on(drive: Str, keeper: Str, device: Int) -> Location {
  Location { drive, keeper, is_card: false, is_pooled: false, device, inode: 1 }
}

test "room on a drive is promised only once, whichever folder it's in" {
  var destinations: List<Destination> = [
    Destination { location: on("red", "ann", 1), room: 10 },
    Destination { location: on("red", "ann", 1), room: 10 },
    Destination { location: on("green", "ann", 2), room: 6 },
    Destination { location: on("blue", "bo", 3), room: none },
  ]

  lone = Tally(on("card", "cam", 0))
  expect advise(edit destinations, rule, lone, 6).targets == [0, 3]
  expect advise(edit destinations, rule, lone, 6).targets == [2, 3]
  expect advise(edit destinations, rule, lone, 6)
    == Advice { targets: [3], more_drives: 1, more_keepers: 1 }
}

type Few = Int where 1 <= it <= 4

test "the advice asks for the fewest copies that meet the rule" (
  has_copy: [Bool; 4],
  keeper_of: [Few; 4],
  a: Few,
  b: Few,
) {
  wanted = Rule { drives: max(a, b), keepers: min(a, b) }
  drives = List.filled_by(4, at => on("drive {at}", "keeper {keeper_of[at]}", at + 1))
  held = drives.filter(drive => has_copy[drive.device - 1])
  var tally = Tally(on("card", "cam", 0))
  _ = tally.choose(wanted, held)
  var destinations = drives.map(location => Destination { location, room: none })
  remedy = advise(edit destinations, wanted, tally, 1)

  // Try every set of drives to copy to.
  var fewest: Int? = none
  for set in 0..16 {
    added = drives.filter(drive => (set >> (drive.device - 1)) % 2 == 1)
    if is_enough(held + added, wanted) { fewest = min(fewest else 4, added.size) }
  }

  expect (remedy.more_drives == 0) == (fewest is not none)
  if fewest is some(count) {
    expect remedy.targets.size == count
    expect is_enough(held + remedy.targets.map(at => drives[at]), wanted)
  }
}

fn is_enough(holders: [Location], wanted: Rule) -> Bool {
  Set.of(holders.map(holder => holder.device)).size >= wanted.drives
    and Set.of(holders.map(holder => holder.keeper)).size >= wanted.keepers
}
