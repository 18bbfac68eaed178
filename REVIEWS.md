# Reviews

## 2027-01-07, a second review after the ticket on stubs
**One bug found.** I looked where the review below didn't, and its seven points are still open.

### Bug: a caller that keeps its Program in a constant no longer compiles
**Input.** This is src/main.stet, in a project that has added the package:
```stet
import local/coverage { Machine, Program }

const program = Program("routine main\nr0 = 7\nreturn") catch _ { panic("bad source") }

fn main() {
  var machine = Machine {}
  run = program.run("main", edit machine)
  Console.print("{machine.registers[0]} {program.report(run.counts).lines.map(line => line.count)}")
}
```
**The right answer.** It's released, and prints `7 [1, 1]`, as it does with the package from just before the ticket (1c395b3). The ticket says that "today's callers need no change", and NOTES.md's rule 8 that a program which uses the package can be released. A constant is a natural way for tests to share one prepared program, and neither README.md nor NOTES.md rules it out.

**What it did.** `stet test`, `stet build --dev` and `stet release` all refuse it, though it uses no stubs: `src/main.stet:3:1: error: const-owns: A constant can't hold a Frozen`. The message says to store the value without the `Frozen`, which the caller can't do. It's released with 7177f4f, and refused with the next commit, 77dc56d.

### What else I tried
- **Wrong and nearly equal source:** 202,100 programs, most with one line or word changed, moved or cut, against a new parser in Python. The 115,374 with mistakes were refused, each on a line that has one. The others ran and were summarized with no panic, and two had the same fingerprint just when they had the same code.
- **Other builds:** 4,606 sources gave the same refusals, fingerprints, saved bytes, runs and LCOV text when optimized, built with `--dev`, run on one core and built as JavaScript. This machine's engine couldn't run my caller as Wasm.
- **Other callers:** ten more programs were released, most of which use only a part of the package. A Program worked in `tasks.isolated`, across cores and in a user's generated tests, and a CPU limit stopped an endless run. The package itself passed `stet release` and `stet publish`.
- **The limits:** a routine of 2^28 instructions was prepared, run and reported rightly in 22 s and 13 GB, and one with an instruction more was refused. Five billion passes of a loop, 50 million waiting calls, and instructions 65,535 lines apart gave the right counts and lines.
- **Speed without stubs:** bench/suite.stet took 0.88 s before the ticket and 0.89 s after it, at best of three.

### For the owner to decide
1. **`run` and `merge` are slow for short runs of one large routine.** `main` starts with an `if` that skips to its `return`, past 68,000 other `if`s. 100,000 such runs took 30 s, against 5.6 s in the first version, and 1.5 s with those `if`s in another routine. With 1,000 `if`s they took 0.34 s, against 0.08 s in the first version. README.md says only "14 µs or more" for a run with that many counters, and this is 300 µs. It does advise `run_into`.
2. **Source with several mistakes isn't always refused at the first.** About one in eleven of my refusals named a later one. README.md promises only "the line of a mistake", and a test pins the present order.

## 2027-01-07, after the ticket on stubs
**No bug found.** One known departure from the ticket needs the owner's decision, and is first below.

### What I tried
- **Random programs against a new model,** written in Python from README.md: 10,000 programs of up to 600 routines, and about 90,000 runs with random stubs, fuel and depth, which ended in all six ways. They had constants at the edges of 32 and 64 bits, marks and comments that look like marks, CR LF, a byte order mark, long lines, and odd names. Machines, stops, reports, standings, scores, shortfalls and LCOV text all matched. So did `run` and `merge`, `run_into`, and saved counts merged in reverse.
- **Large code,** of up to 750,000 instructions: random jumps, cycles with many ways in, 300,000 nested loops, a chain of 300,000 calls, and a line of 50 MB. None took a second.
- **Saved counts:** every cut, every flipped bit and the same bytes twice were refused. Three million forgeries with a good checksum caused no panic in reading, summarizing, merging or `run_into`.
- **A user's project:** four new programs were released, two of them with claims that rest on `with_stubs`. In one, 100,000 parallel runs with and without a stub added up exactly. `stet prove deps` passed there too.

### For the owner to decide
README.md or NOTES.md names each of these but the last. In the sources, `/` is a line break.

1. **A stubbed call may end the run, where the ticket has it come straight back.** This is NOTES.md's open question. It happens to any routine that can't return, such as a placeholder that just halts or a loop that serves for ever, and those are natural ones to stub.
   - Source `routine sum / call fetch / r1 = 7 / return / routine fetch / halt`, with `fetch` stubbed. By the ticket, `sum` returns with r1 = 7. It ends as `halted`, stopped at line 2, with r1 = 0. That's the outcome that a real `halt` has, so a test that expects a halt passes though none ran.
   - Source `routine main / call main / r1 = 7 / return`, with `main` stubbed. By the ticket, its call to itself comes straight back. It ends as `halted`, and the summary passes minimums of 1000, since the last two lines are unreachable.
   - The same stub does come back if some `if` can jump to the line after the call, even one that didn't in this run.
2. **A stub can make a test hang, since fuel is unlimited by default.** `routine main / again: / call next / if r0 < 3 goto again / return / routine next / r0 = r0 + 1 / return` returns. With `next` stubbed it never ends, and I stopped it after 5 s. README.md's examples of stubs set no fuel.
3. **`merge` can't be released under `must not panic`.** A program with that line, which just reads, merges and saves counts, is refused at the call of `merge`. NOTES.md's rule 8 makes no exception for that.
4. **Forged counts can give a false report.** For `routine main / r0 = 1 / halt`, I moved a saved run's stop to line 2 and mended the checksum. The summary accepts it, and gives the `halt` a count of 0. Accidental damage doesn't do this.
5. **Counters can land on busy edges in a long routine.** After 160 `if`s that may each leave, a loop of a million passes made 1,500,000 increments. After 140 it made 1,000,001. The guess affects only speed.
6. **A routine's name can blur its LCOV record.** `routine 9,x` gives `FN:2,9,x`, which also reads as a routine `x` on lines 2 to 9. I had no viewer to try it in.
7. **A stub that's never called can double the time of runs that mostly make calls.** The ticket asks for about the same time. With routines `f0` to `f99999` of two lines each, 100,000 runs that each call `f0` 100 times took 68 ms without stubs, 70 ms with `f63` stubbed, and 130 ms with `f64` stubbed. With `f0` itself stubbed they took 101 ms.
