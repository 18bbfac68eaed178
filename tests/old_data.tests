// What the first version of the package saved. Users have such bytes in their files, so the same
// code has to keep its fingerprint, and its counters have to keep their edges.
import codec
import coverage { Counts, Machine, Program }
import random
import sha256
import ./samples

const source = """
  routine main
  again:
    call step
    r1 = r1 + 1
    if r1 < 300 goto again
    return
  routine step
    r2 = r2 * 6364136223846793005
    if r1 != 299 goto fine
    halt
  fine:
    return
  """

const saved = "83d103cea3f7fee9032b0100002b0164000106015820f997f66d9e73f0a7"
  + "174e6496a021f0024a23af9d8e5fef644d3d9a006cd3af6ce5669720"

test "counts that the first version saved still open, and are saved the same way" {
  old_bytes = codec.from_hex(saved) else panic("this is hex")
  program = Program(source)
  var machine = Machine {}
  expect codec.hex(program.run("main", edit machine).counts.to_bytes()) == saved
  expect program.report(Counts.from_bytes(old_bytes)).lines.map(line => line.count)
    == [300, 299, 299, 0, 300, 300, 1, 299]
}

test "random programs have the fingerprints that the first version gave them" {
  var rng = random.new(7), hash = sha256.Sha256.new()
  for _ in 0..300 {
    hash.add(Program(samples.random_source(edit rng)).empty_counts().fingerprint)
  }

  expect codec.hex(hash.digest())
    == "c00d2f510109589be8f8ae4e4d8a10b8fe0a1fe77b738535ebe5c62c56529fb0"
}
