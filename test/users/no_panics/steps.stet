// A user's module with every call that README.md says can't panic.
must not panic

import local/coverage { Counts, Minimums, Report, Summary }

pub fn describe(edit total: Counts, counts: Counts, report: Report, summary: Summary) -> Text {
  total.merge(counts)
  total.merge(Counts.from_bytes(counts.to_bytes()))
  untaken = report.untaken_branches()
  shortfalls = summary.shortfalls(Minimums { lines: 1000 })
  "{total.counters.size} {untaken.size} {shortfalls.size} {summary.line_figures.score()} "
    + summary.lcov("main.src")
}
