// A user's tool that merges two files of saved counts, and can't panic.
must not panic

import local/coverage { Counts }
import io

fn main() {
  var total = Counts.from_bytes(io.read("first.counts"))
  total.merge(Counts.from_bytes(io.read("second.counts")))
  io.save("total.counts", total.to_bytes())
}
