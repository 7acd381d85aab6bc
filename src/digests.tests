test "a digest has the size and the SHA-256 that other tools give" {
  var digester = Digester(3)
  for piece in ["a", "", "bc"] { digester.add(piece) }
  digest = digester.finish()
  expect digest.size == 3
  expect digest.sha256 == "ba7816bf8f01cfea414140de5dae2223b00361a396177a9cb410ff61f20015ad"
}

test "a digest doesn't depend on where the pieces end" {
  footage = List.filled_by(each(0, 1, 4_096, 4_097, 8_191, 20_000), at => u8(at % 251))
  var whole = Digester(footage.size), pieced = Digester(footage.size)
  whole.add(footage)
  for piece in footage.chunks(each(7, 4_095, 4_096, 10_001)) { pieced.add(piece) }
  expect pieced.finish() == whole.finish()
}
