test "only a name that's made of fingerprints is a mark" {
  for rest in ["card-0123456789abcdef", "drive-0123456789abcdef.card-0000000000000000"] {
    expect Mark.from_name(prefix + rest) is not none
  }

  for rest in ["", "json", "card-1", "take-0123456789abcdef", "card-0123456789abcdef.mov"] {
    expect Mark.from_name(prefix + rest) is none
  }
}

test "a label's mark is found again, and says whether it's a card" (label: Label, saved: List<u8>) {
  fingerprint = fingerprint_of(label, saved)
  mark = Mark([fingerprint])
  expect Mark.from_name(mark.name) == mark
  expect allow([mark], fingerprint) and mark.is_of_card() == label.is_card
}
