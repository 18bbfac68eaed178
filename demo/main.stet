// Runs three tests of a binary search, merges their counts, and prints the source with the count of
// each line. One test halts in the middle of a call.
import coverage { Machine, Program, Report }

const source = """
  # Sets r0 to the address of r1 in the first r2 words of memory, or to -1.
  routine search
    call check_size
    r3 = 0
  again:
    if r3 >= r2 goto missing
    r0 = r3 + r2
    r0 = r0 >> 1
    r4 = [r0]
    if r4 == r1 goto found
    if r4 > r1 goto lower
    r3 = r0 + 1
    goto again
  lower:
    r2 = r0
    goto again
  missing:
    r0 = -1
  found:
    return

  routine check_size
    if r2 >= 0 goto fine
    halt
  fine:
    return
  """

fn main() {
  program = Program(source)
  var total = program.empty_counts()
  for (wanted, size) in [(13, 7), (17, 7), (5, -1)] {
    var machine = Machine { memory: [2, 3, 5, 7, 11, 13, 17] }
    machine.registers[1] = wanted
    machine.registers[2] = size
    run = program.run("search", edit machine)
    total.merge(run.counts)
    ending = if run.outcome == :returned {
      "at {machine.registers[0]}"
    } else {
      "{run.outcome.name} at lines {run.stopped_at}"
    }

    Console.print("search for {wanted} in {size} words: {ending}")
  }

  Console.print("\n{program.counter_count()} counters for {program.edge_count()} edges\n")
  print_listing(program.report(total))
}

fn print_listing(report: Report) {
  counts = Map.of(report.lines, each => (each.line, each.count))
  for index, text in source.lines() {
    line = index + 1
    count: Text = if counts.get(line) is some(times) { "{times}" } else { "" }
    Console.print("{count.pad_start(3)} | {"{line}".pad_start(2)} {text}".trim_end())
  }

  Console.print("")
  for untaken in report.untaken_branches() {
    way = if untaken.direction == :jump { "jumped" } else { "fell through" }
    Console.print("line {untaken.line} never {way}")
  }
}
