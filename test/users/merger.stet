// A user's program that only merges saved counts, and relies on the proof that this can't panic.
import coverage { Counts, CountsError }

fn merge_saved(first: [u8], second: [u8]) -> List<u8> fails CountsError {
  claim never panics

  var total = Counts.from_bytes(first)
  total.merge(Counts.from_bytes(second))
  total.to_bytes()
}

fn main() {
  _ = merge_saved("not", "counts") catch error { Console.print("{error}") }
}
