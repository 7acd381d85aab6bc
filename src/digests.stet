// What a record says of a clip's bytes.
import codec
import sha256 { Sha256 }
import xxh
import ./samples

// `sample` is what `samples.sample_of` gives. It rules out another take of the same size without
// reading it all, even if the recorded clip is no longer there to compare with.
pub data Digest { size: Int, sample: u64, sha256: Text }

// Works out a file's digest as its pieces go by, so that the file needn't be read again.
pub type Digester { size: Int, hash: Sha256, sampled: [List<u8>; 2] }

pub fn Digester.new(size: Int) -> Digester {
  Digester { size, hash: Sha256.new(), sampled: [[], []] }
}

pub spec fn Digester.has_input(self, input: [u8]) -> Bool { @hash.has_input(input) }

// The pieces have to come in order.
pub fn Digester.add(edit self, piece: [u8]) {
  claim every input: List<u8> {
    if (old self).has_input(input) { @has_input(input + piece) }
  }

  done = @hash.size()
  for at, start in samples.offsets(@size) {
    from = max(start - done, 0)
    to = min(start + samples.bytes_per_offset - done, piece.size)
    if from < to { @sampled[at].extend(piece[from..to]) }
  }

  @hash.add(piece)
}

pub fn Digester.finish(self) -> Digest {
  claim every input: List<u8> {
    if @has_input(input) { result.sha256 == codec.hex(sha256.sha256(input)) }
  }

  sample = xxh.xxh64(@sampled[0] + @sampled[1])
  Digest { size: @hash.size(), sample, sha256: codec.hex(@hash.digest()) }
}
