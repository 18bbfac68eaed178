#!/bin/sh
# Releases users' programs that declare `must not panic`. A release has to prove each guard that they
# reach in this package, and can't go by our `claim never panics`.
set -eu

package=$PWD
work=$(mktemp -d)
trap 'rm -rf "$work"' EXIT

stet new "$work/user" tool empty
cd "$work/user"
stet add "$package" local/coverage

cat > src/main.stet <<'END'
must not panic

import io
import local/coverage { Counts }

fn main() {
  var total = Counts.from_bytes(io.read("first.counts"))
  total.merge(Counts.from_bytes(io.read("second.counts")))
  io.save("total.counts", total.to_bytes())
}
END
stet needs src/main.stet --fix
stet release

# Saves a run's counts twice, or with an argument prints the lines of their total.
cat > suite.stet <<'END'
import io
import local/coverage { Counts, Machine, Program }

fn main() {
  program = Program("routine main\nr0 = 7\nreturn")
  if Env.args().is_empty() {
    var machine = Machine {}
    saved = program.run("main", edit machine).counts.to_bytes()
    io.save("first.counts", saved)
    io.save("second.counts", saved)
  } else {
    report = program.report(Counts.from_bytes(io.read("total.counts")))
    Console.print("{report.lines.map(each => (each.line, each.count))}")
  }
}
END
stet build suite.stet --dev -o tmp/suite
tmp/suite
out/main
test "$(tmp/suite total)" = "[(2, 2), (3, 2)]"

# This has every call that README.md says can't panic. Preparing a program can, so that's outside it.
cat > src/steps.stet <<'END'
must not panic

import local/coverage { Counts, Minimums, Report, Summary }

pub fn describe(edit total: Counts, counts: Counts, report: Report, summary: Summary) -> Text {
  total.merge(counts)
  total.merge(Counts.from_bytes(counts.to_bytes()))
  untaken = report.untaken_branches()
  shortfalls = summary.shortfalls(Minimums { lines: 1000 })
  "{total.counters.size} {untaken.size} {shortfalls.size} {summary.line_figures.score()} "
    + summary.lcov("main.src")
}
END
cat > src/main.stet <<'END'
import local/coverage { Program }
import ./steps

fn main() {
  program = Program("routine main\nreturn")
  counts = program.empty_counts()
  var total = program.empty_counts()
  Console.print(steps.describe(edit total, counts, program.report(counts), program.summary(counts)))
}
END
stet release
out/main
