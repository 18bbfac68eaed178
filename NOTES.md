# Notes

## Open questions
None.

## Rules that must always hold
1. The counts that I get are the ones that I'd get by counting every branch directly, even if a run halts, faults or runs out of fuel in the middle of a call. So a stubbed routine gets no credit for a call that skipped it.
2. Measuring my code doesn't change what it does, and one test's stubs never affect a run that didn't ask for them.
3. I pay only for counters outside a spanning tree, and the tree takes the connections that are likely to be busiest.
4. My runs give me the same totals in any order, whether I add them with `run_into` or with `run` and then `merge`. A merge that's refused changes nothing.
5. Counts from different code are refused, and never mixed in or reported as mine.
6. No saved bytes can make my program panic when I read, merge, report or summarize them.
7. I can release a program that uses the package. It can keep a prepared program in a constant, which gives the answers and counts of one that's prepared as my tests run.
8. No run ever reaches a line that's called unreachable.
9. A score is 1000 only when nothing is missed, and merging in more runs never lowers one.
10. The standings, the figures and the LCOV text always agree with each other and with the report. Each routine in the LCOV text has a name that no other has, and that can't be read as another field.

## Other rules
- Source with several mistakes may be refused at any of them.
- Source with more than 2^28 instructions is refused, since its edges and addresses might not fit in 32 bits.
- Code is different after any change to an instruction, to a routine's name or position, or to where the package places its counters. Comments, spacing and the names of labels don't matter.
- A block ends at each `call`, `goto`, `if`, `return` and `halt`, and before a label that something jumps to.
- A block's count is the times that it was entered, and a line's count is the times that it was reached, even if the run stopped on it.
- Code that can't be reached is reported with a count of 0. It gets no counters, unless only a call that never returns cuts it off.
- An `if` that was never reached has both of its ways listed as untaken. An `if` that runs out of fuel went neither way.
- If `run_into` fails because a sum doesn't fit, the routine has already run.
- A stubbed call with no fuel left runs out of fuel, even if the line after it is unreachable.
- A mark's word ends at a space or at the end of the line. So `#nocover` is a mark, and `# nocover:`, `# NOCOVER` and `## nocover` aren't.
- Any label ends the mark of the label before it, even if nothing jumps to it or no instruction lies between them. It doesn't end a routine's mark.
- A marked `return` still lets its callers go on, since marks don't change what can be reached.
- A minimum outside 0 to 1000 is the caller's bug, and panics.
- The LCOV text has the source's name just as it's given, and escapes nothing in a routine's name but its commas.
