// Times short runs that skip most of one large routine, each of which returns its own counts to be
// merged. An argument sets another number of `if`s.
import coverage { Counts, Machine, Program }

// Short batches of each kind take turns, and only the quickest counts, in case the machine is busy.
const batch_count = 2000
const batch_size = 50

// The first version took about three times as long in `large` as runs of `small` take today.
const most_slowdown = 3

// Both routines jump straight to their `return`.
fn source_of(if_count: Int) -> Text {
  var source = "routine large\nif r0 == 0 goto done\n"
  for n in 0..if_count { source.add("if r1 == {n} goto l{n}\nr2 = r2 + 1\nl{n}:\n") }
  source.add("done:\nreturn\nroutine small\nif r0 == 0 goto done\nr2 = r2 + 1\ndone:\nreturn\n")
  for name in ["large", "small"] {
    source.add("routine call_{name}\ncall {name}\ncall {name}\nreturn\n")
  }

  source
}

fn time_batch(program: Program, routine: Str, edit total: Counts) -> Duration {
  start = Clock.monotonic()
  for _ in 0..batch_size {
    var machine = Machine {}
    total.merge(program.run(routine, edit machine).counts)
  }

  Clock.monotonic() - start
}

fn check(if_count: Int, prefix: Str, entries_per_run: Int) {
  program = Program(source_of(if_count))
  var total = program.empty_counts(), large = List<Duration>(), small = List<Duration>()
  for _ in 0..batch_count {
    large.push(time_batch(program, "{prefix}large", edit total))
    small.push(time_batch(program, "{prefix}small", edit total))
  }

  entries = entries_per_run * batch_count * batch_size
  if program.report(total).lines[..2 * if_count + 2].map(line => Int(line.count))
      != [entries] + List.filled(2 * if_count, 0) + [entries] {
    panic("{if_count} ifs: the counts are wrong")
  }

  time = at_best(large)
  usual = at_best(small)
  Console.print("{if_count} ifs, {prefix}large: {time}, against {usual}")
  if time > usual * most_slowdown { panic("that's too slow") }
}

// How long all the batches would take at the pace of the quickest.
fn at_best(times: [Duration]) -> Duration {
  (times.min() else panic("there is a batch")) * times.size
}

fn main() {
  sizes: List<Int> = match Env.args().first() {
    some(argument) => [argument.to_int() else panic("the argument is a number of ifs")]
    none => [1000, 10_000]
  }

  for if_count in sizes {
    check(if_count, "", 1)
    check(if_count, "call_", 2)
  }
}
