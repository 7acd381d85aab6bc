const two_and_two = Rule { drives: 2, keepers: 2 }

fn on(drive: Str, keeper: Str, device: Int) -> Location {
  Location { drive, keeper, is_card: false, is_pooled: false, device, inode: 1 }
}

fn pooled(drive: Str, keeper: Str, inode: Int) -> Location {
  Location { ..on(drive, keeper, 9), is_pooled: true, inode }
}

fn is_enough(offers: [Location], rule: Rule = two_and_two) -> Bool {
  var tally = Tally(on("card", "cam", 0))
  _ = tally.choose(rule, offers)
  tally.meets(rule)
}

test "two drives with two keepers are enough, and one isn't" {
  expect is_enough([on("red", "ann", 1), on("blue", "bo", 2)])
  expect not is_enough([on("red", "ann", 1)])
  expect not is_enough([])
}

test "two drives in one bag have one keeper" {
  offers = [on("red", "ann", 1), on("blue", "ann", 2)]
  expect not is_enough(offers)
  expect is_enough(offers, Rule { drives: 2, keepers: 1 })
}

test "copies on one drive count once, whether the labels or Linux say so" {
  expect not is_enough([on("red", "ann", 1), on("red", "bo", 2)])
  expect not is_enough([on("red", "ann", 1), Location { ..on("blue", "bo", 1), inode: 2 }])
}

test "drives in a pool count separately, but hard links there don't" {
  expect is_enough([pooled("red", "ann", 1), pooled("blue", "bo", 2)])
  expect not is_enough([pooled("red", "ann", 1), pooled("blue", "bo", 1)])
  expect not is_enough([pooled("red", "ann", 2), on("blue", "bo", 9)])
}

test "a copy on a card, or on the clip's own drive, doesn't count" {
  expect not is_enough([on("red", "ann", 1), Location { ..on("b", "bo", 2), is_card: true }])
  expect not is_enough([on("red", "ann", 1), on("card", "bo", 2)])
}

type Few = Int where 1 <= it <= 4

test "the choice meets any rule that can be met, with no copy to spare" (
  drives: List<Few>,
  keeper_of: [Few; 4],
  a: Few,
  b: Few,
) {
  rule = Rule { drives: max(a, b), keepers: min(a, b) }
  offers = drives.map(drive => on("drive {drive}", "keeper {keeper_of[drive - 1]}", drive))
  var tally = Tally(on("card", "cam", 0))
  chosen = tally.choose(rule, offers)

  keepers = Set.of(offers.map(offer => offer.keeper))
  expect tally.meets(rule) == (Set.of(drives).size >= rule.drives and keepers.size >= rule.keepers)
  expect chosen.map(at => offers[at]) == tally.copies
  if tally.meets(rule) { expect chosen.size == rule.drives }
}
