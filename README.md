# coverage
Tells you which code ran on a small invented machine, without a counter on every branch. It splits each routine into straight-line blocks, picks a spanning tree of the edges that are likely to be busiest, and counts only the edges left over. Whatever enters a block has to leave it, so the other counts are worked out afterward.

When a run stops early, the package notes where each active routine had got to. That keeps the counts exact after a halt in the middle of a call, and takes no extra counters.

## Using it
Add it with `stet add DIR local/coverage`, where DIR is this folder.

```stet
import local/coverage { Counts, Machine, Program }

const source = """
  routine magnitude
    if r0 >= 0 goto done
    r0 = r0 * -1
  done:
    return
  """

fn main() {
  program = Program(source)
  var total = program.empty_counts()
  for input in [3, 8] {
    var machine = Machine {}
    machine.registers[0] = input
    _ = program.run_into("magnitude", edit machine, edit total)
  }

  saved = total.to_bytes()  // Another process can read these and merge them.
  report = program.report(Counts.from_bytes(saved))
  for block in report.blocks { Console.print("line {block.first_line}: {block.count}") }
  for branch in report.untaken_branches() {
    Console.print("line {branch.line}: no {branch.direction.name}")
  }
}
```
```text
line 2: 2
line 3: 0
line 5: 2
line 2: no fall_through
```
demo/main.stet is a longer example, which prints a listing with each line's count. Build it with `stet build demo/main.stet -o tmp/demo`.

| Call | What it does |
|-|-|
| `Program(source)` | Assembles the source and places the counters. A `SourceError` has the line of a mistake. |
| `program.run(name, edit machine, limits)` | Runs a routine, and returns its `outcome`, the lines that it `stopped_at`, and its `counts`. |
| `program.run_into(name, edit machine, edit total, limits)` | Runs a routine and adds its counts to `total`, with the same results and failures as `run` and then `merge`. On a large program it's much faster. |
| `total.merge(counts)` | Adds counts up. It fails with `:different_code`, or `:too_large` past 2^63 - 1. |
| `program.report(counts)` | Returns the counts of `routines`, `blocks`, `lines` and `branches`. It fails in the same two ways, or with `:damaged` if a count would be negative or a stop is outside the code. |
| `report.untaken_branches()` | Lists each way of each `if` that no run went. |
| `counts.to_bytes()`, `Counts.from_bytes(saved)` | Save and read counts. Reading fails with `:damaged` if their checksum is wrong. |

## The machine
It has sixteen 64-bit registers, `r0` to `r15`, and a list of words for memory, which you supply as in `Machine { memory: [1, 2, 3] }`. All routines share both. Write one thing on each line, with spaces between its parts. `#` starts a comment. Below, `x` is a register or a decimal number.

| Line | Meaning |
|-|-|
| `routine name` | Starts a routine, which has to end with `return`, `halt` or `goto` |
| `name:` | A label, which only its own routine can use |
| `r1 = x` | Sets a register |
| `r1 = r2 + x` | Also `- * / % & \| ^ << >>`. Results wrap, `/` rounds toward 0, `>>` keeps the sign, and a shift uses the low six bits of `x` |
| `r1 = [x]`, `[x] = r1` | Loads or stores the word at address `x` |
| `goto name` | Jumps |
| `if r1 < x goto name` | Also `== != <= > >=` |
| `call name`, `return` | Calls a routine, and comes back |
| `halt` | Ends the run, however deep in calls it is |

A run's outcome is `returned`, `halted`, `divided_by_zero`, `bad_address`, `out_of_fuel` or `too_deep`. `Limits { fuel, call_depth }` sets the last two. Each `goto`, `if` and `call` uses one unit of fuel. By default a run may go on for ever, and 2^20 calls may be waiting.

## Limits
- **The guessed weights fade.** After about 150 `if`s in a row that may each leave a routine, they round to 0, so a loop that follows can get its counters on its busy edges. The counts are still exact, and one such loop paid 1.5 increments a pass in place of 1.
- **Fuel is unlimited by default,** so code that never ends hangs its caller. Set `fuel` for code that might not end.
- **Forged counts may be accepted.** A report solves each routine alone, so it accepts some counts that no runs could make, such as a call whose routine was never entered.

## Speed
bench/suite.stet is a test suite's load: a program of 10,000 routines and 330,000 instructions gets 100,000 runs of 600 instructions and 20 runs of 20 million. These are the best of five runs, taken in turns on a busy machine, so trust the ratios more than the times. When it was quiet, the first version took 6.3 s.

| | Prepare | Short runs | Long runs | Save and report | Total | Peak memory |
|-|-:|-:|-:|-:|-:|-:|
| `run_into` | 0.07 s | 0.50 s | 0.87 s | 0.02 s | 1.5 s | 29 MB |
| `run` and `merge` | 0.08 s | 2.7 s | 0.89 s | 0.02 s | 3.7 s | 29 MB |
| The first version | 0.18 s | 7.6 s | 1.15 s | 0.02 s | 9.2 s | 61 MB |

`run` returns a list of all the program's counters, and clearing that takes 14 µs or more for this one's 68,000, however short the run is. So use `run_into` unless you need each run's own counts. About 18 MB of the peak is the load's own source text and machine memory.

bench/main.stet times four routines, against the same interpreter with no counters.

| Routine | Increments | With every edge counted | Time | With every edge counted |
|-|-:|-:|-:|-:|
| Sieve | 293,075 | 705,334 | 1.06x | 1.21x |
| Collatz | 218,062 | 651,189 | 1.22x | 1.32x |
| Insertion sort | 260,414 | 782,234 | 1.08x | 1.22x |
| Recursive Fibonacci | 242,785 | 1,213,924 | 1.09x | 1.58x |

Preparing a program uses several cores if it can. One routine of a million instructions takes about 0.4 s to prepare and 0.1 to 0.15 s to report on (test/large.stet). The interpreter has 359 handlers, which add about 10 s to the first optimized build of a program that uses it.

## What's proved
These hold for all the counts that a caller can get, including any that are read from forged bytes. Apart from those about panics, they're about calls that return or fail. "Different code" means another fingerprint or another number of counters.

**Merging** (flow/counts.stet, coverage.stet, proved.stet)
- A merge is refused as `:different_code` just when the counts are from different code, and otherwise just when a sum doesn't fit. A merge that's refused changes nothing, and any other adds every counter and every stop exactly.
- If some runs can be merged in one order, they can be in any other, and the totals are the same.
- `empty_counts` has nothing in it, and counts are `==` just when their code, counters and stops are the same.

**Running** (coverage.stet, proved.stet, machine/interpreter.stet)
- `run_into` gives the result or the failure that `run` and then `merge` would, and leaves the same total. It leaves the same machine too, unless the total is from different code.
- If the routine exists, `run_into` fails with `:different_code` just when the total is from different code, and then leaves the machine alone. Any refusal leaves the total as it was.
- The interpreter does what machine/meaning.stet says of its ops, and no op can write the hidden register that holds 0. This starts from the linked ops, and shares the interpreter's tables of opcodes and handlers, and its lookup of the instruction and line that a run stopped on.

**Reporting** (coverage.stet, flow/report_rules.stet)
- Take any counts of a routine's edges that agree with its counters, and in which whatever enters a block leaves it or stops there. A report shows just those, for the routine and for each of its blocks, lines and branches. That a real run's edges have such counts is only tested.
- A report is refused as `:different_code` just when the counts are from different code. It accepts any others if every routine has such edge counts, none is negative, each edge's and block's count fits in 63 bits, and every stop is in the code. Whether the rest are `:too_large` or `:damaged` is only tested.
- The untaken branches are just the ways whose count is 0.

**Saved counts, and panics**
- Saved counts read back the same.
- `to_bytes`, `from_bytes`, `merge` and `untaken_branches` never panic. `report` can only panic while it rebuilds a routine's graph, which is done without looking at the counts. So no saved bytes can cause a panic in these calls, short of running out of memory. To rely on that for `merge`, write `claim never panics` in your own function, as test/users/merger.stet does. Under `must not panic`, a release refuses the call.

## What's checked as it runs
These aren't proved. If one were false, the call would panic, and not give a wrong count.
- Every report checks that each tree that it rebuilds is one that the solver's proof covers, and that its blocks and counters are in range (flow/routine_graph.stet). That the check is enough is proved.
- A short `run` lists the counters that it can have touched, so that a merge can skip the others. The list is complete because each increment is checked to be in the routine that's running.
- `run_into` counts straight into a total only if its counts were all below 2^62 at some time since it was last merged or read. Each increment is still checked for overflow, which would take over a century of running.

## What's only tested
- That the whole package gives the same counts as counting directly, and doesn't change what the code does. Random programs of up to 300 routines, with runs that stop in each of the six ways, are compared with a plain machine that counts every line and branch (tests/model.tests). That includes short runs of scattered routines, merged in random orders. Code that comes after 65,536 other routines is compared with the same code alone. This covers what the proofs start from: assembling, splitting blocks, placing and numbering counters, writing ops, and the names and line numbers in a report.
- That `Program(source)`, `run` and `run_into` don't panic, and that the checks above pass.
- That the assembler, the choice of counters and the fingerprint give what the first version's did, so its saved counts still open. The plain versions are in tests/.
- That the edges without counters are a spanning tree, and the heaviest by the guessed weights.
- That different code gets a different fingerprint, which is a SHA-256 hash of the instructions, the routines' names and the counted edges.
- That equal counts are saved as equal bytes, and damaged ones are refused. The checksum catches accidents, and not forgery.
- That a program which imports the package can be released. Its release proves again the claims that it depends on, and test/importer.sh tries three such programs.
