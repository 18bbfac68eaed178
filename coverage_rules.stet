// The terms that the claims on Program and StubbedProgram use. None of this is compiled.
part of coverage

spec fn Program.owns(self, measured: Counts) -> Bool {
  measured.fingerprint == @fingerprint and measured.counters.size == @plan.counter_count
}

spec fn Program.rules(self, stubs: [u32], limits: Limits) -> meaning.Rules {
  meaning.rules_of(@executable, limits, stubs, @is_reachable)
}

// This is how the routine's run ends, by what its linked code means, and the machine that it
// leaves. `stubs` has the indexes of the routines that are stubbed.
spec fn Program.ends_with(
  self,
  ending: Ending,
  stubs: [u32],
  routine: Str,
  before: Machine,
  limits: Limits,
  after: Machine,
) -> Bool {
  opaque

  @routine_indexes.get(routine) is some(index)
    and meaning.is_the_end(ending.end, @rules(stubs, limits), @executable, index, before, limits)
    and ending.end.outcome == ending.outcome
    and ending.end.leaves(after)
    and ending.end.stopped_in(ending.unfinished, @executable)
}

spec fn Program.tells_of(self, ending: Ending, outcome: Outcome, stopped_at: [Int]) -> Bool {
  outcome == ending.outcome
    and stopped_at.size == ending.unfinished.size
    and every i, instruction in ending.unfinished {
      instruction < @lines.size() and stopped_at[i] == @lines.at(instruction)
    }
}

// The run has the outcome, the stops and the counts of the routine's ending, and no others.
spec fn Program.is_run(
  self,
  run: Run,
  stubs: [u32],
  routine: Str,
  before: Machine,
  limits: Limits,
  after: Machine,
) -> Bool {
  @owns(run.counts) and any ending: Ending {
    @ends_with(ending, stubs, routine, before, limits, after)
      and @tells_of(ending, run.outcome, run.stopped_at)
      and is_just(run.counts, ending)
  }
}

proof fn ends_one_way(
  program: Program,
  stubs: [u32],
  routine: Str,
  before: Machine,
  limits: Limits,
  one: Ending,
  one_after: Machine,
  other: Ending,
  other_after: Machine,
) {
  require program.ends_with(one, stubs, routine, before, limits, one_after)
  require program.ends_with(other, stubs, routine, before, limits, other_after)

  about program.ends_with(one, stubs, routine, before, limits, one_after),
    program.ends_with(other, stubs, routine, before, limits, other_after)
  claim one.end.hits == other.end.hits and one.outcome == other.outcome
  claim one.unfinished == other.unfinished and one_after == other_after

  if program.routine_indexes.get(routine) is some(index)
      and program.executable.routines.get(index) is some(linked) {
    rules = program.rules(stubs, limits)
    meaning.has_one_end(rules, meaning.start_of(linked.entry, before, limits), one.end, other.end)
  }
}
