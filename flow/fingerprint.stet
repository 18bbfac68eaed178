// Hashes code and the places of its counters. Saved counts have the result, so it mustn't change.
// It leaves out line numbers, so that a new comment doesn't spoil old counts. It has the counted
// edges, so that a version of this package that picks another tree won't misread them.
import bytes
import sha256 { Sha256 }
import ../machine/code { Code }
import ./counts { Fingerprint }
import ./plan { Plan }

// Encoding this many instructions at a time keeps their bytes in the cache.
const batch_size = 1024

// The slow part of a fingerprint, which doesn't have to wait for the counters to be placed.
pub fn hash_code(code: Code) -> Sha256 {
  var hash = Sha256.new()
  hash.add(bytes.encode(code.routines))

  // This is the same as adding `bytes.encode(code.instructions)`.
  hash.add(list_header(code.instructions.size))
  for batch in code.instructions.chunks(batch_size) {
    hash.add(bytes.encode(batch)[list_header(batch.size).size..])
  }

  hash
}

pub fn fingerprint_of(code_hash: Sha256, plan: Plan) -> Fingerprint {
  code_hash.digest_with(bytes.encode(plan.counted_edges()))
}

// A list starts as its size would as a number, but with another kind in the top three bits.
fn list_header(size: Size) -> List<u8> {
  var header = bytes.encode(size)
  header[0] |= 3 << 5
  header
}
