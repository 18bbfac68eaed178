import random
import ../machine/assembler { assemble }
import ../tests/samples
import ./plan { few_counters, make_plan }

fn expect_plain_fingerprint(source: Str) {
  code = assemble(source)
  plan = make_plan(code, few_counters)
  whole = bytes.encode(code.routines)
    + bytes.encode(code.instructions)
    + bytes.encode(plan.counted_edges())
  expect fingerprint_of(hash_code(code), plan) == sha256.sha256(whole)
}

test "a fingerprint is the hash of the routines, the instructions and the counted edges" (
  seed: u64,
) {
  var rng = random.new(seed)
  expect_plain_fingerprint(samples.random_source(edit rng))
}

test "that holds where a list's header grows, and where a batch ends" {
  expect_plain_fingerprint("")
  size = each(1, 23, 24, 255, 256, batch_size, batch_size + 1, 65_535, 65_536)
  expect_plain_fingerprint("routine f\n" + "halt\n".repeat(size))
}
