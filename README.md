# coverage
Tells you which code ran on a small invented machine, without a counter on every branch. It splits each routine into straight-line blocks, picks a spanning tree of the edges that are likely to be busiest, and counts only the edges left over. Whatever enters a block has to leave it, so the other counts are worked out afterward.

When a run stops early, the package notes where each active routine had got to. That keeps the counts exact after a halt in the middle of a call, and takes no extra counters.

## Using it
Add it with `stet add DIR local/coverage`, where DIR is this folder.

```stet
import local/coverage { Counts, Machine, Minimums, Program }

const source = """
  routine magnitude
    if r0 >= 0 goto done
    r0 = r0 * -1
  done:
    return
  """

fn main() {
  program = Program(source)
  var total = program.empty_counts()
  for input in [3, 8] {
    var machine = Machine {}
    machine.registers[0] = input
    _ = program.run_into("magnitude", edit machine, edit total)
  }

  saved = total.to_bytes()  // Another process can read these and merge them.
  report = program.report(Counts.from_bytes(saved))
  for block in report.blocks { Console.print("line {block.first_line}: {block.count}") }
  for branch in report.untaken_branches() {
    Console.print("line {branch.line}: no {branch.direction.name}")
  }

  summary = program.summary(total)
  for short in summary.shortfalls(Minimums { lines: 900, ways: 500 }) {
    Console.print("{short.kind.name} scored {short.score}, against {short.minimum}")
  }
}
```
```text
line 2: 2
line 3: 0
line 5: 2
line 2: no fall_through
lines scored 666, against 900
```
Tests can share one prepared program as a constant, as in `const program = Program(source) catch _ { panic("bad source") }`, and ask it for stubs too.

demo/main.stet is a longer example, which prints a listing with each line's count. Build it with `stet build demo/main.stet -o tmp/demo`.

| Call | What it does |
|-|-|
| `Program(source)` | Assembles the source and places the counters. A `SourceError` has the line of a mistake. |
| `program.run(name, edit machine, limits)` | Runs a routine, and returns its `outcome`, the lines that it `stopped_at`, and its `counts`. |
| `program.run_into(name, edit machine, edit total, limits)` | Runs a routine and adds its counts to `total`, with the same results and failures as `run` and then `merge`. On a large program it's much faster. |
| `program.with_stubs(names)` | Returns a `StubbedProgram`, which is the same program with these routines stubbed. It fails with `UnknownRoutine`, which has the first name that isn't a routine. |
| `total.merge(counts)` | Adds counts up. It fails with `:different_code`, or `:too_large` past 2^63 - 1. |
| `program.report(counts)` | Returns the counts of `routines`, `blocks`, `lines` and `branches`. It fails in the same two ways, or with `:damaged` if a count would be negative or a stop is outside the code. |
| `report.untaken_branches()` | Lists each way of each `if` that no run went. |
| `program.summary(counts)` | Returns the standings of `lines` and `ways`, and `line_figures` and `way_figures` for the whole program and for each of its `routines`. It fails as `report` does, or with `:damaged` if an unreachable line ran. |
| `summary.shortfalls(minimums)` | Lists each score that's below its minimum. |
| `summary.lcov(source_name)` | Returns LCOV text for a coverage viewer. It fails with `BadSourceName` if the name is empty, or holds a line feed or a carriage return. |
| `counts.to_bytes()`, `Counts.from_bytes(saved)` | Save and read counts. Reading fails with `:damaged` if their checksum is wrong. |

## The machine
It has sixteen 64-bit registers, `r0` to `r15`, and a list of words for memory, which you supply as in `Machine { memory: [1, 2, 3] }`. All routines share both. Write one thing on each line, with spaces between its parts. `#` starts a comment. Below, `x` is a register or a decimal number.

| Line | Meaning |
|-|-|
| `routine name` | Starts a routine, which has to end with `return`, `halt` or `goto` |
| `name:` | A label, which only its own routine can use |
| `r1 = x` | Sets a register |
| `r1 = r2 + x` | Also `- * / % & \| ^ << >>`. Results wrap, `/` rounds toward 0, `>>` keeps the sign, and a shift uses the low six bits of `x` |
| `r1 = [x]`, `[x] = r1` | Loads or stores the word at address `x` |
| `goto name` | Jumps |
| `if r1 < x goto name` | Also `== != <= > >=` |
| `call name`, `return` | Calls a routine, and comes back |
| `halt` | Ends the run, however deep in calls it is |

A run's outcome is `returned`, `halted`, `divided_by_zero`, `bad_address`, `out_of_fuel` or `too_deep`. `Limits { fuel, call_depth }` sets the last two. Each `goto`, `if` and `call` uses one unit of fuel. By default a run may go on for ever, and 2^20 calls may be waiting.

## Stubs
To test a routine without running all that it calls, name the routines to stub. Do that once for many runs, as in `stubbed = program.with_stubs(["fetch"])`, or with each, as in `program.with_stubs(["fetch"]).run("sum", edit machine)`. The code isn't copied, and `program` keeps running as it did.

**`with_stubs` now returns a `StubbedProgram`, and no longer a `Program`.** It has all of a Program's methods, but borrows the Program, so it can't outlive it, or be passed where a `Program` is expected. A helper that runs with stubs or without can take a `StubbedProgram`, and be given `program.with_stubs([])`. To keep stubs for longer, keep the Program and the names.

That's because a constant can't hold a value that shares its parts. So copying a Program copies its code, as it did before there were stubs. To share one, use `Frozen.of(program)`.

- A `call` to a stubbed routine comes straight back, at any depth, and leaves the registers and the memory alone. It uses one unit of fuel, and no call depth.
- The `call`'s line is reached. The routine isn't entered, so it and its lines gain nothing.
- Only calls are stubbed. The routine can still be run by name, and then its calls to itself come straight back.
- Stubs don't make code different, so runs with any stubs, or none, share totals, reports and summaries.
- **A stubbed call can't come back to an unreachable line.** If the routine can never return, and nothing else leads to the line after the `call`, the run ends as `halted`, stopped at that `call`. The routine still isn't entered. So a placeholder needs a `return` for its stub to come back: one that only has a `halt` won't do.
- **A stub can make a loop endless,** if the loop waits for something that the routine would have done. So give such runs fuel, as in `Limits { fuel: 1_000_000 }`.

## Summaries
Each instruction's line, and each way of each `if`, has the first of these standings that applies. They're listed in the order of the source, with a jump before its fall-through.

| Standing | When |
|-|-|
| `unreachable` | No path leads to it from its routine's first instruction. Any routine can be run, and any `if` can go either way. A path goes on past a `call` only if the called routine has a reachable `return`. A way is unreachable when its `if` is. |
| `excluded` | It's marked, whether or not it ran. |
| `ran` | Its count is above 0. |
| `missed` | Otherwise. |

**Marks.** A comment whose first word is exactly `nocover` is a mark, as in `call die  # nocover can't happen`. On an instruction it marks that instruction, and on a label it marks those up to the next label or routine. On a `routine` line it marks the whole routine, but not its callees or the calls to it. Alone on a line it means nothing. A way is marked if its `if` is, or the instruction that it leads straight to. Marks don't make code different, so saved counts get the marks of the program that's asked.

**Figures** say how many lines or ways have each standing. `figures.score()` is in tenths of a percent: 1000 × ran ÷ (ran + missed), rounded down, or 1000 if both are 0.

**Minimums** are `lines` and `ways` for the whole program, and `routine_lines` and `routine_ways` for every routine. Each is from 0 to 1000, and 0 by default. Check a number that comes from outside with `Score.of(number)`. An equal score passes. A shortfall has its `place`, `kind`, `score` and `minimum`. The whole program's come first, and then each routine's in order, with lines before ways.

**The LCOV text** has only the lines and ways that ran or were missed, and only the routines with such a line. `FN` gives the first such line. In `FN` and `FNDA`, each comma of a routine's name is written as `#`, which no name can hold. In `BRDA`, way 0 is the jump, and the count is `-` if the `if` was never reached.

## Limits
- **The guessed weights fade.** After about 150 `if`s in a row that may each leave a routine, they round to 0, so a loop that follows can get its counters on its busy edges. The counts are still exact, and one such loop paid 1.5 increments a pass in place of 1.
- **Fuel is unlimited by default,** so code that never ends hangs its caller. Set `fuel` for code that might not end.
- **Forged counts may be accepted.** A report only checks that each routine's counts add up, so it accepts some that no runs could make, such as a stop on a line that can't end a run. A summary accepts those too, unless an unreachable line ran.

## Speed
bench/suite.stet is a test suite's load: a program of 10,000 routines and 330,000 instructions gets 100,000 runs of 600 instructions and 20 runs of 20 million. These are the best of five runs, taken in turns on a busy machine, so trust the ratios more than the times. When it was quiet, the first version took 6.3 s.

| | Prepare | Short runs | Long runs | Save and report | Total | Peak memory |
|-|-:|-:|-:|-:|-:|-:|
| `run_into` | 0.07 s | 0.50 s | 0.87 s | 0.02 s | 1.5 s | 29 MB |
| `run` and `merge` | 0.08 s | 2.7 s | 0.89 s | 0.02 s | 3.7 s | 29 MB |
| The first version | 0.18 s | 7.6 s | 1.15 s | 0.02 s | 9.2 s | 61 MB |

`run` returns a list of all the program's counters, and clearing that takes 14 µs or more for this one's 68,000, however short the run is. So use `run_into` unless you need each run's own counts. About 18 MB of the peak is the load's own source text and machine memory. Preparing a program now also finds its unreachable lines, for stubs, which has since raised the peak to 35 MB.

A short run of a large routine also searches that routine's counters, which takes about half as long as clearing them. So 100,000 runs that skip 10,000 `if`s take 0.43 s with `run` and `merge`, against 0.27 s with those `if`s in another routine, and 0.92 s in the first version (bench/large_routine.stet).

With three stubs given for each run, those short runs take about as long. `with_stubs` takes about 0.1 µs for three names, whatever the program's size, and a stubbed call takes about 4 ns more than a call to a routine of two lines. So 100,000 runs that do little but make 30 such calls take 58 ms with stubs given once and 68 ms with stubs given for each, against 46 ms without (test/large_stubs.stet). A stub that's never called adds less than 1 ns to each other call, whichever few routines are stubbed (bench/idle_stubs.stet).

bench/main.stet times four routines, against the same interpreter with no counters.

| Routine | Increments | With every edge counted | Time | With every edge counted |
|-|-:|-:|-:|-:|
| Sieve | 293,075 | 705,334 | 1.06x | 1.21x |
| Collatz | 218,062 | 651,189 | 1.22x | 1.32x |
| Insertion sort | 260,414 | 782,234 | 1.08x | 1.22x |
| Recursive Fibonacci | 242,785 | 1,213,924 | 1.09x | 1.58x |

Preparing a program uses several cores if it can. One routine of a million instructions takes about 0.4 s to prepare and 0.1 to 0.15 s to report on (test/large.stet). A summary of a million instructions takes 0.1 to 0.4 s, however their calls are chained (test/large_summary.stet). The interpreter has 359 handlers, which add about 10 s to the first optimized build of a program that uses it.

## What's proved
**The proofs start from the program that `Program(source)` has prepared, and not from your source.** Preparing it is only tested: reading the instructions and marks, finding the blocks and the edges between them, placing the counters, and translating the code for the interpreter. The names and line numbers in the answers are only tested too. That a report's counts are those that you'd get by counting directly is tested as a whole, and proved only in the parts below.

These hold for any counts, even those read from forged bytes. A rule about a call's answer doesn't say that the call ends, or that it can't panic. "Different code" means that the counts have another fingerprint (a hash of the code) or another number of counters.

**Merging** (flow/counts.stet, coverage.stet, proved.stet)
- A merge is refused only if the counts are from different code (`:different_code`) or a sum doesn't fit, and always then. A refused merge changes nothing. Any other adds up every counter, and the runs that stopped on each line, exactly.
- If some runs can be merged in one order, they can be in any other, and the totals are the same.
- `empty_counts` has nothing in it, and counts are `==` just when their code, counters and stops are the same.

**Running,** with any stubs or none (coverage.stet, proved.stet, machine/interpreter.stet)
- `run_into` gives the result or the failure that `run` and then `merge` would, and leaves the same total. It leaves the same machine too, unless the total is from different code.
- If the routine exists, `run_into` fails with `:different_code` just when the total is from different code, and then leaves the machine alone. Any refusal leaves the total as it was.
- The interpreter runs the translated code as the step-by-step rules in machine/meaning.stet say. The two share their tables of operations, and their way of finding the line that a run stopped on, so those are only tested.

**Stubs** (coverage.stet, machine/meaning.stet, machine/stubs.stet)
- `with_stubs` is refused just when a name isn't a routine, and gives the first such name. Otherwise its result is the same program, with just the named routines stubbed.
- A Program's runs have no stubs, and a StubbedProgram's have only its own. That its other methods, including `with_stubs`, give what its Program's do is only tested.
- A call never enters a stubbed routine. That a report then gives the routine no credit is only tested.
- A stubbed call is never too deep, and changes no register, memory or counter. If there's fuel, it uses one unit and comes straight back. The one exception is that it halts the run if a summary calls the next line unreachable.

**Reporting** (coverage.stet, flow/report_rules.stet)
- A report works out the only answer that fits. Suppose that some counts of a routine's edges agree with its counters, and that whatever enters a block leaves it or stops there. Then the report shows those counts, for the routine and its blocks, lines and branches. That a real run's counts fit in this way is only tested.
- A report is refused as `:different_code` just when the counts are from different code.
- Counts from the same code are accepted if every routine has such an answer, every edge's and block's count in it is from 0 to 2^63 - 1, and every stop is in the code. That other counts are refused, and whether as `:too_large` or `:damaged`, is only tested.
- The untaken branches are just the ways whose count is 0.

**Summarizing** (coverage.stet, flow/summary_rules.stet, flow/reachable_rules.stet, flow/outline.stet, flow/figures.stet, flow/minimums.stet)
- A line is called unreachable just when no path through the blocks leads to it. No sequence of jumps, calls and returns can get to such a line, given that a stubbed call halts rather than come back to it. That real runs keep to those paths is only tested.
- A summary has the report's lines, ways and routines, with the report's counts. Each line and way has the first standing that applies, and the figures count just those standings. Finding which lines a way joins, and which lines and ways belong to each routine, is only tested.
- A summary is refused whenever a report is, and as `:different_code` just when the counts are from different code. If a report accepts the counts, a summary refuses them just when an unreachable line ran, and then as `:damaged`.
- A score follows its formula, and is 1000 just when nothing is missed. If no count in a report falls, no score does. That merging in runs lowers none of a report's counts is only tested.
- The shortfalls are just the scores below their minimums, in the order given above. Minimums of 1000 for the whole program pass just when nothing is missed.
- `lcov` refuses just the names that are empty or hold a line feed or a carriage return. The text that it writes is only tested.

**Saved counts, and panics**
- Saved counts read back the same.
- `to_bytes`, `from_bytes`, `merge`, `untaken_branches`, `score`, `shortfalls` and `lcov` never panic, short of running out of memory.
- No counts can be the cause of a panic in `report` or `summary`. Those can only panic in steps that look at the code alone.

## What's checked as it runs
These aren't proved. If one were false, the call would panic, and not give a wrong count.
- Every report checks that each tree that it rebuilds is one that the solver's proof covers, and that its blocks and counters are in range (flow/routine_graph.stet). That the check is enough is proved.
- `Program(source)` and every summary check that their outline of the code has a mark for each instruction, and that its `if`s and routines are in range (flow/outline.stet).
- A short `run` lists the counters that it touched, so that a merge can skip the others. The list is complete because each increment is checked to be in the routine that's running.
- `run_into` counts straight into a total only if its counts were all below 2^62 at some time since it was last merged or read. Each increment is still checked for overflow, which would take over a century of running.

## What's only tested
- That the whole package gives the same counts as counting directly, and doesn't change what the code does. Random programs of up to 300 routines, with runs that stop in each of the six ways, are compared with a plain machine that counts every line and branch (tests/model.tests). That includes short runs of scattered routines, merged in random orders. Code that comes after 65,536 other routines is compared with the same code alone. This covers what the proofs start from: assembling, splitting blocks, placing and numbering counters, writing ops, and the names and line numbers in a report.
- That the same holds for random runs with random stubs, by `run` and by `run_into`, and that tasks which share a program get only their own stubs.
- That a summary and its LCOV text are those that a plain version works out from the source text and direct counts, for random programs with random marks (tests/plain_summary.tests). Those runs, with stubs and without, never reach an unreachable line or lower a score. Forged counts that a report refuses get the same failure from a summary.
- That each routine in the LCOV text has a name that no other has, and that can't be read as another field.
- That a Program in a constant gives the answers and counts of one that's prepared as the caller runs (tests/constants.tests).
- That `Program(source)`, `with_stubs`, `run` and `run_into` don't panic, and that the checks above pass.
- That the assembler, the choice of counters and the fingerprint give what the first version's did, so its saved counts still open. The plain versions are in tests/.
- That the edges without counters are a spanning tree, and the heaviest by the guessed weights.
- That different code gets a different fingerprint, which is a SHA-256 hash of the instructions, the routines' names and the counted edges.
- That equal counts are saved as equal bytes, and damaged ones are refused. The checksum catches accidents, and not forgery.
- That a program which imports the package can be released. Its release proves again the claims that it depends on, and test/importer.sh tries six such programs. A program that declares `must not panic` can use each of the seven calls that never panic, and still be released (test/no_panics.sh).
