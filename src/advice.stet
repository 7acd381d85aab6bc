// Works out which further copies would let a clip go.
import ./safety { Location, Rule, Tally }

// A folder that could take copies. `room` is in bytes, and none if its disk doesn't say.
pub data Destination { location: Location, room: Int? }

// `targets` are positions of destinations. The counts are what's still lacking after those copies.
pub data Advice { targets: List<Size>, more_drives: Int, more_keepers: Int }

// Chooses the fewest copies, preferring the first destinations that have room, and sets that room
// aside so that it isn't promised to the next clip too.
pub fn advise(
  edit destinations: [Destination],
  rule: Rule,
  take tally: Tally,
  size: Int,
) -> Advice {
  var roomy = List<Size>()
  for at, destination in destinations {
    if (destination.room else size) >= size { roomy.push(at) }
  }

  offers = roomy.map(at => copy destinations[at].location)
  (had_drives, had_keepers) = (tally.copies.size, tally.keepers.size)
  chosen = tally.choose(rule, offers)

  // Each keeper who's yet to be found will bring a drive, which saves a copy to one that's here.
  more_keepers = max(rule.keepers - tally.keepers.size, 0)
  useful = max(tally.keepers.size - had_keepers, rule.drives - more_keepers - had_drives)
  targets = chosen.first_items(useful).map(at => roomy[at]).sorted()

  drives = targets.map(at => copy destinations[at].location.drive)
  for edit destination in destinations {
    if drives.has(destination.location.drive) {
      destination.room = destination.room.map(room => room - size)
    }
  }

  more_drives = max(rule.drives - had_drives - targets.size, more_keepers)
  Advice { targets, more_drives, more_keepers }
}
