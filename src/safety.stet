// The rule about separate drives and keepers. Nothing here touches a disk.

// How many other drives have to hold a clip before it may go, and among how many people.
pub data Rule { drives: Int, keepers: Int }
  where 1 <= keepers <= drives, "a rule needs at least one keeper, and a drive for each keeper"

pub fn Rule.describe(self) -> Text {
  "{@drives.with_noun("drive", "drives")} and {@keepers.with_noun("keeper", "keepers")}"
}

// Where one file is, according to its folder's label and to Linux. Names are `unicode.name_key`s.
pub data Location {
  drive: Text,
  keeper: Text,
  is_card: Bool,
  is_pooled: Bool,  // the label says that several drives show up as this one device
  device: Int,
  inode: Int,
  is_hard_linked: Bool = false,  // the file has another name somewhere
}

// Stands for a clip that only a record tells of, so that a copy on any drive may count. No drive
// has that name or device.
pub fn nowhere() -> Location {
  Location { drive: "/", keeper: "/", is_card: true, is_pooled: false, device: -1, inode: -1 }
}

// Whether one of the two files can be lost with its drive while the other survives.
pub fn are_independent(a: Location, b: Location) -> Bool {
  claim result == are_apart(a, b)

  if a.drive == b.drive { return false }
  a.device != b.device or (a.is_pooled and b.is_pooled and a.inode != b.inode)
}

pub spec fn are_apart(a: Location, b: Location) -> Bool {
  is_hard_link = a.device == b.device and a.inode == b.inode
  shares_device = a.device == b.device and not (a.is_pooled and b.is_pooled)
  not (is_hard_link or shares_device or a.drive == b.drive)
}

// The copies that count toward one clip's rule.
pub type Tally {
  pub readonly clip: Location,
  pub readonly copies: List<Location> = [],
  pub readonly keepers: List<Text> = [],
}
  // No copy that counts is on a card, or is a hard link to the clip, or shares its drive.
  claim every counted in @copies { not counted.is_card and are_apart(counted, @clip) }
  // In a pool, none is a hard link at all, even to a file that isn't counted.
  claim every counted in @copies { not (counted.is_pooled and counted.is_hard_linked) }
  // No two of them are hard links to one file, or share a drive.
  claim every i in 0..@copies.size {
    every j in 0..i { are_apart(@copies[i], @copies[j]) }
  }
  // Each keeper counts once, and only if they keep one of the copies.
  claim @keepers.all_distinct(keeper => keeper)
  claim every keeper in @keepers { @copies.any(counted => counted.keeper == keeper) }
  claim every counted in @copies { @keepers.has(counted.keeper) }

pub fn Tally.new(clip: Location) -> Tally { Tally { clip } }

pub fn Tally.accepts(self, other: Location) -> Bool {
  // In a pool, a file with several names is on the drive of just one, and nothing says which.
  if other.is_pooled and other.is_hard_linked { return false }

  not other.is_card
    and are_independent(other, @clip)
    and @copies.all(counted => are_independent(other, counted))
}

// Counts the copy if it's independent of the rest, and returns whether it did.
pub fn Tally.add(edit self, other: Location) -> Bool {
  claim result
    == (not other.is_card
      and not (other.is_pooled and other.is_hard_linked)
      and are_apart(other, old @clip)
      and every counted in old @copies { are_apart(other, counted) })
  claim @clip == old @clip
  claim @copies == if result { old @copies + [other] } else { old @copies }

  if not @accepts(other) { return false }
  @copies.push(other)
  if not @keepers.has(other.keeper) { @keepers.push(other.keeper) }
  true
}

pub fn Tally.meets(self, rule: Rule) -> Bool {
  @copies.size >= rule.drives and @keepers.size >= rule.keepers
}

// Counts as few of the offers as will meet the rule, or as bring it closer if it can't be met, and
// returns their positions. It prefers those that come first, and lists new keepers before the rest.
pub fn Tally.choose(edit self, rule: Rule, offers: [Location]) -> List<Size> {
  claim every counted in @copies { (old @copies).has(counted) or offers.has(counted) }

  var chosen = List<Size>()

  // New keepers come first, because each of them brings a new drive too.
  for at, offer in offers {
    if @keepers.size >= rule.keepers { break }
    if not @keepers.has(offer.keeper) and @add(offer) { chosen.push(at) }
  }

  for at, offer in offers {
    if @copies.size >= rule.drives { break }
    if @add(offer) { chosen.push(at) }
  }

  chosen
}

// Under a rule of two drives or more, a clip that may go would outlive the loss of any one drive.
pub proof fn survives_a_lost_drive(tally: Tally, rule: Rule, lost: Text) {
  require rule.drives >= 2, tally.meets(rule)
  claim any counted in tally.copies { counted.drive != lost }
}

// Under a rule of two keepers or more, it would outlive the loss of all that one person takes home.
pub proof fn survives_a_lost_bag(tally: Tally, rule: Rule, unlucky: Text) {
  require rule.keepers >= 2, tally.meets(rule)
  claim any counted in tally.copies { counted.keeper != unlucky }
}

// Under any rule, it would outlive the wiping of its own drive and of every card.
pub proof fn is_never_the_last_copy(tally: Tally, rule: Rule) {
  require tally.meets(rule)
  claim any counted in tally.copies { not counted.is_card and counted.drive != tally.clip.drive }
}
