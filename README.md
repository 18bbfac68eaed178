# coverage
This package tells you which code your tests ran, on a small invented machine. It runs your routines, adds up their counts, and reports each line and branch.

It's cheap because it doesn't count every branch. It splits each routine into straight-line blocks, leaves a spanning tree of the busiest connections without counters, and works out their counts afterward. The counts are exact even if a run stops in the middle of a call.

## Getting started
In your project, run `stet add DIR local/coverage`, where DIR is this folder. Put this in src/main.stet, and run it with `stet run src/main.stet`.

```stet
import local/coverage { Counts, Machine, Minimums, Program }

const source = """
  routine magnitude
    if r0 >= 0 goto done
    r0 = r0 * -1
  done:
    return
  """

fn main() {
  program = Program(source)
  var total = program.empty_counts()
  for input in [3, 8] {
    var machine = Machine {}
    machine.registers[0] = input
    _ = program.run_into("magnitude", edit machine, edit total)
  }

  saved = total.to_bytes()  // Another process can read these and merge them.
  report = program.report(Counts.from_bytes(saved))
  for block in report.blocks { Console.print("line {block.first_line}: {block.count}") }
  for branch in report.untaken_branches() {
    Console.print("line {branch.line}: no {branch.direction.name}")
  }

  summary = program.summary(total)
  for short in summary.shortfalls(Minimums { lines: 900, ways: 500 }) {
    Console.print("{short.kind.name} scored {short.score}, against {short.minimum}")
  }
}
```
It prints each block's count, the branch that no run took, and the score that fell short:
```text
line 2: 2
line 3: 0
line 5: 2
line 2: no fall_through
lines scored 666, against 900
```
For a longer example, which prints a listing with each line's count, run `stet run demo/main.stet` in this folder.

## The calls
| Call | What it does |
|-|-|
| `Program(source)` | Prepares the source. It fails with a `SourceError`, which has the line of a mistake. |
| `program.run(name, edit machine, limits)` | Runs a routine, and returns its `outcome`, the lines that it `stopped_at`, and its `counts`. |
| `program.run_into(name, edit machine, edit total, limits)` | Does what `run` and then `merge` would, and is much faster on a large program. It runs nothing if the total is from different code. |
| `program.with_stubs(names)` | Returns a `StubbedProgram` with just these routines stubbed. It fails with `UnknownRoutine` for the first name that isn't a routine. |
| `total.merge(counts)` | Adds counts up. It fails with `:different_code`, or with `:too_large` past 2^63 - 1. |
| `program.report(counts)` | Returns the counts of `routines`, `blocks`, `lines` and `branches`. It fails as `merge` does, or with `:damaged` if a count would be negative or a stop is outside the code. |
| `report.untaken_branches()` | Lists each way of each `if` that no run went. |
| `program.summary(counts)` | Says how well the code is covered. It fails as `report` does, or with `:damaged` if an unreachable line ran. |
| `summary.shortfalls(minimums)` | Lists each score that's below its minimum. |
| `summary.lcov(source_name)` | Returns LCOV text for a coverage viewer. It fails with `BadSourceName` if the name is empty, or holds a line feed or a carriage return. |
| `counts.counters` | Lists every counter's value. |
| `counts.to_bytes()`, `Counts.from_bytes(saved)` | Save and read counts. Equal counts give equal bytes. Reading fails with `:damaged` if the checksum is wrong. |

Copying a Program copies its code. To share one, use `Frozen.of(program)` or a constant, as in `const program = Program(source) catch _ { panic("bad source") }`.

## The machine
It has sixteen 64-bit registers, `r0` to `r15`, and a memory of words that you supply, as in `Machine { memory: [1, 2, 3] }`. All routines share both. Write one thing on each line, with spaces between its parts, and start a comment with `#`. Below, `x` is a register or a decimal number.

| Line | Meaning |
|-|-|
| `routine name` | Starts a routine, which has to end with `return`, `halt` or `goto` |
| `name:` | A label, which only its own routine can use |
| `r1 = x` | Sets a register |
| `r1 = r2 + x` | Also `- * / % & \| ^ << >>`. Results wrap, `/` rounds toward 0, `>>` keeps the sign, and a shift uses the low six bits of `x` |
| `r1 = [x]`, `[x] = r1` | Loads or stores the word at address `x` |
| `goto name` | Jumps |
| `if r1 < x goto name` | Also `== != <= > >=` |
| `call name`, `return` | Calls a routine, and comes back |
| `halt` | Ends the run, however deep in calls it is |

A run's outcome is `returned`, `halted`, `divided_by_zero`, `bad_address`, `out_of_fuel` or `too_deep`. `Limits { fuel, call_depth }` decides the last two. Each `goto`, `if` and `call` uses one unit of fuel, and by default 2^20 calls may be waiting.

## Stubs
To test a routine without running all that it calls, name the routines to stub, as in `program.with_stubs(["fetch"]).run("sum", edit machine)`. That doesn't copy the code or change `program`.

A call to a stubbed routine comes straight back, and leaves the registers and the memory alone. It uses one unit of fuel and no call depth. The `call`'s line is counted, and the routine gains nothing. You can still run that routine by name, and then its calls to itself come straight back. Runs with any stubs, or none, can share a total.

- **A stubbed call can't come back to an unreachable line.** If the routine can never return, and nothing else leads to the line after the `call`, the run ends there as `halted`, without entering the routine. So a placeholder needs a `return`, and one that only has a `halt` won't do.
- **A stub can make a loop endless,** if the loop waits for something that the routine would have done. So give such runs fuel, as in `Limits { fuel: 1_000_000 }`.
- **A `StubbedProgram` borrows its Program.** It has the same methods, but it can't outlive the Program or be passed as one. A helper that runs with stubs or without can take a `StubbedProgram`, and be given `program.with_stubs([])`. To keep stubs for longer, keep the Program and the names.

## Summaries
A summary lists its `lines`, and the two `ways` of each `if`, in the order of the source, with a jump before its fall-through. Each has the first of these standings that applies.

| Standing | When |
|-|-|
| `unreachable` | No path leads to it from the start of its routine. Any `if` can go either way, but a path goes on past a `call` only if that routine has a reachable `return`. A way is unreachable when its `if` is. |
| `excluded` | It's marked, whether or not it ran. |
| `ran` | Its count is above 0. |
| `missed` | None of the others applies. |

**A mark** is a comment whose first word is `nocover`. On an instruction it marks that instruction, and on a label it marks those up to the next label or routine. On a `routine` line it marks that routine's own lines, and alone on a line it means nothing. A way is marked if its `if` is, or the instruction that it leads to. Saved counts get the marks of the program that you ask.

**Figures** say how many have each standing. The whole program and each of its `routines` have `line_figures` and `way_figures`. Their `score()` is 1000 × ran ÷ (ran + missed), rounded down, or 1000 if both are 0.

**Minimums** are `lines` and `ways` for the whole program, and `routine_lines` and `routine_ways` for each routine. Each is from 0, the default, to 1000, so check a number from outside with `Score.of(number)`. An equal score passes. Shortfalls start with the whole program and go on to each routine, with lines before ways.

**The LCOV text** has only the lines and ways that ran or were missed, and the routines with such a line. `FN` gives the first such line. A comma in a routine's name is written as `#`, which no name can hold. In `BRDA`, way 0 is the jump, and the count is `-` if the `if` was never reached.

## Limits
- **Fuel is unlimited by default,** so code that never ends hangs its caller. Set `fuel` for code that might not end.
- **The guess at the busiest connections fades.** After about 150 `if`s in a row that may each leave a routine, a loop can get its counters on its busy edges. The counts are still exact, but one such loop paid 1.5 increments a pass in place of 1.
- **Forged counts may be accepted.** A report only checks that each routine's counts add up, so it accepts some that no runs could make. A summary does too, unless an unreachable line ran. The checksum catches accidents, and not forgery.

## Speed
These times are from one machine with four cores. In bench/suite.stet, a program of 10,000 routines and 330,000 instructions gets 100,000 short runs, and 20 runs of 20 million instructions.

| | Prepare | Short runs | Long runs | Save and report | Total | Peak memory |
|-|-:|-:|-:|-:|-:|-:|
| `run_into` | 0.05 s | 0.34 s | 0.57 s | 0.02 s | 1.0 s | 33 MB |
| `run` and `merge` | 0.05 s | 2.1 s | 0.57 s | 0.02 s | 2.7 s | 33 MB |

`run` makes a list of all the program's counters, however short the run is. So use `run_into` unless you need each run's own counts.

- Counting adds 4 to 18% to a run's time, where a counter on every edge would add 21 to 59% (bench/main.stet).
- 100,000 runs that do little but make 30 calls take about 50 ms, or about 60 ms with those calls stubbed for each run (test/large_stubs.stet).
- A million instructions take about 0.3 s to prepare, and up to 0.4 s to report on or summarize (test/large.stet, test/large_summary.stet).
- The package adds about 20 s to your program's first optimized build.

## What's proved
The proofs start from the program that `Program(source)` has prepared, and not from your source text. They hold for any counts, even forged ones, and for a `StubbedProgram` as well as a `Program`. A rule about a call's answer doesn't say that the call ends, or that it can't panic. "Different code" means another fingerprint (a hash of the code) or another number of counters.

**Merging and saving**
- A merge is refused just when the counts are from different code or a sum doesn't fit, and then it changes nothing. Otherwise it adds up every counter and stop exactly.
- Runs that can be merged in one order can be in any other, with the same totals.
- `empty_counts` has nothing in it, and saved counts read back the same. Counts are `==` just when their code, counters and stops are the same.

**Running**
- The interpreter follows the step-by-step rules in machine/meaning.stet.
- `run_into` gives the result or failure, and the total, that `run` and then `merge` would. It leaves the same machine too, except that it runs nothing for a total from different code.
- `with_stubs` is refused just when a name isn't a routine, and gives the first such name. Otherwise it gives the same code with just those routines stubbed. A Program's own runs have no stubs.
- A stubbed call never enters its routine, is never too deep, and changes no register, memory or counter. If it has fuel, it uses one unit and comes back, or halts if a summary calls the next line unreachable.

**Reporting**
- If some counts of a routine's edges agree with its counters, and whatever enters a block leaves it or stops there, then a report shows those counts.
- A report accepts counts if every routine has such an answer from 0 to 2^63 - 1, and every stop is in the code. It fails with `:different_code` just when they're from different code.
- The untaken branches are just the ways whose count is 0.

**Summarizing**
- A line is called unreachable just when no path through the blocks leads to it, and no sequence of jumps, calls and returns can get there.
- A summary has the report's counts. Each line and way has the first standing that applies, and the figures count those standings.
- A summary is refused just when a report is, or when an unreachable line ran.
- A score follows its formula, and is 1000 just when nothing is missed. If no count in a report falls, no score does.
- The shortfalls are just the scores below their minimums, in order. `lcov` refuses just the names that are described above.

**Panics**
- `to_bytes`, `from_bytes`, `merge`, `untaken_branches`, `score`, `shortfalls` and `lcov` never panic, short of running out of memory.
- No counts can be the cause of a panic in `report` or `summary`.

## What's checked as it runs
If one of these were false, the call would panic, and not give a wrong count.
- Each report checks that its trees are ones that the proofs cover. Each summary checks that its marks, `if`s and routines fit the code.
- A short `run` lists the counters that it touched, and checks that each increment belongs to the routine that's running.
- Each increment is checked for overflow. That would take over a century of running, since `run_into` counts straight into a total only after finding its counts below 2^62.

## What's only tested
- **That the counts are those of counting directly, and that measuring doesn't change what the code does.** This is proved only in the parts above. Random programs, with stubs and without, are compared with a plain machine that counts every line and branch.
- **Preparing a program.** That covers reading the source and its marks, finding the blocks, choosing the heaviest spanning tree, placing the counters, translating the code, and giving different code a different fingerprint.
- **What the interpreter shares with its rules,** which is the table of operations and the way to find where a run stopped. The names and line numbers in all answers are only tested too.
- **That real runs meet the conditions above.** Their counts add up, they keep to the paths through the blocks, they give a stubbed routine no credit, and merging them in lowers no count.
- **The rest of a summary,** which is finding the lines that a way joins, finding each routine's lines and ways, and writing the LCOV text. These are compared with a plain version.
- **Refusals and saved bytes.** The tests cover which other counts a report refuses and with what failure, that a summary gives the same failure, that damaged bytes are refused, that equal counts give equal bytes, and that counts saved by earlier releases open.
- **Using the package.** `Program(source)`, `with_stubs`, `run` and `run_into` don't panic. Tasks can share a Program, and a constant can hold one. Programs that import the package can be released, even under `must not panic` if they use only the seven calls that never panic.
