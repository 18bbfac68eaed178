// Coverage for a small invented machine, with a counter on only the edges outside a spanning tree.
// Whatever enters a block has to leave it or stop in it, so the other counts are worked out later.
//
// Make a Program from source text, run it, merge the runs' counts, and ask it for a report or a
// summary.

pub module

import parallel
import ./flow/blocks { edges_of }
import ./flow/counts {
  Fingerprint, can_add, check_room, count_into, counts_of_run, has_added, is_just,
}
import ./flow/figures
import ./flow/fingerprint { fingerprint_of, hash_code }
import ./flow/outline { outline_of }
import ./flow/plan { Plan, few_counters, make_plan }
import ./flow/reachable { find_reachable }
import ./flow/report { covers, is_exact_for, is_possible, make_report }
import ./flow/routine_graph { rebuild }
import ./flow/summary { is_summary_of, ran_dead_code, summarize }
import ./flow/tree { tree_of }
import ./machine/assembler
import ./machine/interpreter { Ending, Stubbing, calls_worth_noting }
import ./machine/linker { link }
import ./machine/meaning
import ./machine/ops { Executable, LinkedRoutine }
import ./machine/rising { Rising }
import ./machine/stubs { Stubs }

pub type SourceError = assembler.SourceError
pub type Mistake = assembler.Mistake
pub type Machine = interpreter.Machine
pub type Limits = interpreter.Limits
pub type Outcome = interpreter.Outcome
pub type Count = interpreter.Count
pub type Positive = counts.Positive
pub type Counts = counts.Counts
pub type CountsError = counts.CountsError
pub type Report = report.Report
pub type RoutineCount = report.RoutineCount
pub type BlockCount = report.BlockCount
pub type LineCount = report.LineCount
pub type BranchCount = report.BranchCount
pub type UntakenBranch = report.UntakenBranch
pub type Direction = report.Direction
pub type Summary = summary.Summary
pub type RoutineSummary = summary.RoutineSummary
pub type LineStanding = summary.LineStanding
pub type WayStanding = summary.WayStanding
pub type Standing = figures.Standing
pub type Figures = figures.Figures
pub type Score = figures.Score
pub type Minimums = summary.Minimums
pub type Shortfall = summary.Shortfall
pub type Place = summary.Place
pub type ScoreKind = summary.ScoreKind
pub type BadSourceName = summary.BadSourceName

// Routines that have their counters in place. Running them doesn't change a Program. Callers keep
// one in a constant, so it can't share its parts through a Frozen.
pub type Program {
  routine_indexes: Map<Text, Size>,
  lines: Rising,
  is_marked: List<Bool>,
  is_reachable: List<Bool>,
  plan: Plan,
  executable: Executable,
  fingerprint: Fingerprint,
}

// A program with some routines stubbed, or none. It has a Program's methods, and borrows the
// Program, so making one takes the same short time however much code there is.
pub type StubbedProgram { program: read Program, stubs: Stubs }

// `stopped_at` has the lines of the calls that were waiting, outermost first, and then the line
// that ended the run. It's empty if the routine returned.
pub data Run { outcome: Outcome, stopped_at: List<Int>, counts: Counts }

// How a run ended, if its counts went straight into a total.
pub data RunEnd { outcome: Outcome, stopped_at: List<Int> }

pub data UnknownRoutine { name: Text }

pub UnknownRoutine is Shown {
  fn text(self) -> Text { "there's no routine {@name}" }
}

// Assembles the source, and chooses where its counters go.
pub fn Program.new(source: Str) -> Program fails SourceError {
  // Runs and summaries agree on which lines are unreachable.
  claim if succeeds {
    if outline_of(result.plan, result.routine_indexes.size, result.is_marked) returns outline {
      result.is_reachable == outline.is_reachable
    }
  }

  assembled = assembler.assemble(source)
  ((chosen, executable, is_reachable), code_hash) = parallel.both_complete(
    () => {
      chosen = make_plan(assembled, few_counters)
      (executable, is_reachable) = parallel.both_complete(
        () => link(assembled, chosen),
        () => outline_of(chosen, assembled.routine_indexes.size, assembled.is_marked).is_reachable,
      )

      (chosen, executable, is_reachable)
    },
    () => hash_code(assembled),
  )

  fingerprint = fingerprint_of(code_hash, chosen)
  Program {
    routine_indexes: take assembled.routine_indexes,
    lines: take assembled.lines,
    is_marked: take assembled.is_marked,
    is_reachable,
    plan: chosen,
    executable,
    fingerprint,
  }
}

// The same code, in which a call to one of these routines, and to no other, comes straight back.
// Its counts are this program's too. It's quick enough to ask for with each run.
//
// If the line after such a call is unreachable, the call ends the run as `:halted` instead.
pub fn Program.with_stubs(self, routines: [Str]) -> StubbedProgram fails UnknownRoutine {
  from self
  claim match routines.first_where(name => not @routine_indexes.has(name)) {
    some(unknown) => fails UnknownRoutine(error) and error.name == unknown
    none => succeeds
  }

  // It's the same program, and has no stubs that weren't asked for.
  claim if succeeds { identical(result.program, self) }
  claim if succeeds {
    every index: u32 {
      result.stubs.routines.has(index)
        == any name in routines { @routine_indexes.get(name) == Size(index) }
    }
  }

  var stubs = Stubs(routines.size)
  for name in routines { stubs.add(u32(@find_routine(name))) }
  StubbedProgram { program: self, stubs }
}

fn Program.without_stubs(self) -> StubbedProgram {
  claim identical(result.program, self) and result.stubs.routines.is_empty()

  StubbedProgram { program: self, stubs: Stubs() }
}

pub fn Program.counter_count(self) -> Size { @plan.counter_count }

// How many counters it would take to count every edge directly.
pub fn Program.edge_count(self) -> Size { @plan.edge_count }

// The counts of no runs, to merge others into.
pub fn Program.empty_counts(self) -> Counts {
  claim @owns(result)
  claim every count in result.counters { count == 0 }
  claim every instruction: u32 { result.stops_at(instruction) == 0 }

  counts_of_run(@fingerprint, List.filled(@counter_count(), 0), [])
}

// Runs a routine until it returns or the machine stops. The counts are exact either way.
pub fn Program.run(self, routine: Str, edit machine: Machine, limits: Limits = Limits {}) -> Run
    fails UnknownRoutine {
  claim succeeds == @routine_indexes.has(routine)
  claim if succeeds { @owns(result.counts) }
  claim if succeeds {
    any ending: Ending {
      @without_stubs().ends_with(ending, routine, old machine, limits, machine)
        and @tells_of(ending, result.outcome, result.stopped_at)
        and is_just(result.counts, ending)
    }
  }

  @without_stubs().run(routine, edit machine, limits)
}

// Does what `run` and then `total.merge` would, without making counts for the run, which takes time
// in proportion to the program's size. If the total is from different code, nothing is run.
pub fn Program.run_into(
  self,
  routine: Str,
  edit machine: Machine,
  edit total: Counts,
  limits: Limits = Limits {},
) -> RunEnd fails UnknownRoutine | CountsError {
  @without_stubs().run_into(routine, edit machine, edit total, limits)
}

// As `Program.run`, with these stubs.
pub fn StubbedProgram.run(
  self,
  routine: Str,
  edit machine: Machine,
  limits: Limits = Limits {},
) -> Run fails UnknownRoutine {
  claim succeeds == @program.routine_indexes.has(routine)
  claim if succeeds { @program.owns(result.counts) }
  claim if succeeds {
    any ending: Ending {
      @ends_with(ending, routine, old machine, limits, machine)
        and @program.tells_of(ending, result.outcome, result.stopped_at)
        and is_just(result.counts, ending)
    }
  }

  index = @program.find_routine(routine)
  var counters = List<Count>.filled(@program.counter_count(), 0)
  calls_to_note = calls_worth_noting(counters.size)
  ending = interpreter.run(
    @program.executable,
    index,
    edit machine,
    limits,
    edit counters,
    @stubbing(),
    calls_to_note,
  )
  Run {
    outcome: ending.outcome,
    stopped_at: @program.lines_of(ending.unfinished),
    counts: counts_of_run(@program.fingerprint, counters, ending.unfinished, take ending.touched),
  }
}

// As `Program.run_into`, with these stubs.
pub fn StubbedProgram.run_into(
  self,
  routine: Str,
  edit machine: Machine,
  edit total: Counts,
  limits: Limits = Limits {},
) -> RunEnd fails UnknownRoutine | CountsError {
  spec is_known = @program.routine_indexes.has(routine)

  claim (fails UnknownRoutine) == not is_known
  claim (fails CountsError.different_code) == (is_known and not @program.owns(old total))
  claim if is_known and @program.owns(old total) and (old total).is_small() { succeeds }

  // A refusal leaves the total as it was. Unless a sum didn't fit, nothing has run either.
  claim if fails { identical(total, old total) }
  claim if fails { fails CountsError.too_large or machine == old machine }

  // It adds just what the run counted. proved.stet compares that with `run` and `merge`.
  claim if succeeds { @program.owns(total) and total.is_at_least(old total) }
  claim if succeeds {
    any ending: Ending {
      @ends_with(ending, routine, old machine, limits, machine)
        and @program.tells_of(ending, result.outcome, result.stopped_at)
        and has_added(total, old total, ending)
    }
  }

  claim if fails CountsError.too_large {
    any ending: Ending {
      @ends_with(ending, routine, old machine, limits, machine) and not can_add(old total, ending)
    }
  }

  index = @program.find_routine(routine)
  if total.fingerprint != @program.fingerprint or total.counters.size != @program.counter_count() {
    fail CountsError.different_code
  }

  if not check_room(edit total) {
    run = @run(routine, edit machine, limits)
    total.merge(run.counts)
    return RunEnd { outcome: run.outcome, stopped_at: run.stopped_at }
  }

  ending = count_into(edit total, (edit counters) => {
    interpreter.run(@program.executable, index, edit machine, limits, edit counters, @stubbing())
  })

  RunEnd { outcome: ending.outcome, stopped_at: @program.lines_of(ending.unfinished) }
}

fn StubbedProgram.stubbing(self) -> Stubbing {
  Stubbing { stubs: @stubs, is_reachable: @program.is_reachable }
}

fn Program.find_routine(self, name: Str) -> Size fails UnknownRoutine {
  @routine_indexes.get(name) else fail UnknownRoutine { name }
}

fn Program.lines_of(self, instructions: [u32]) -> List<Int> {
  instructions.map(instruction => @lines.at(instruction))
}

// Works out every count from those of one run, or of many that were merged.
pub fn Program.report(self, measured: Counts) -> Report fails CountsError {
  // No counts can make it panic, since these only rebuild a graph from the plan, and never see
  // them.
  claim never panics except [
    rebuild,
    Plan.first_block,
    Plan.blocks_of,
    edges_of,
    tree_of,
    LinkedRoutine.counters,
  ]

  claim (fails :different_code) == not @owns(measured)

  // The report has every routine, block, line and branch. Whichever counts of a routine's edges
  // gave these counters and stops, those are the counts that it shows.
  claim if succeeds { covers(result, @routine_indexes.size, @plan) }
  claim if succeeds {
    every routine in 0..@routine_indexes.size {
      if rebuild(@plan, @executable.routines, @lines.size(), routine) returns graph {
        is_exact_for(result, routine, graph, @plan, measured)
      }
    }
  }

  // Counts that runs could have made are never refused, unless they're too large to show.
  spec is_real = @owns(measured)
    and (every instruction, _ in measured.stops { instruction < @lines.size() })
    and every routine in 0..@routine_indexes.size {
      if rebuild(@plan, @executable.routines, @lines.size(), routine) returns graph {
        is_possible(graph, @plan, measured)
      }
    }

  claim if is_real { succeeds }

  if measured.fingerprint != @fingerprint or measured.counters.size != @counter_count() {
    fail :different_code
  }

  make_report(@routine_indexes.keys(), @lines, @plan, @executable.routines, measured)
}

// Says how well the runs covered the code, going by this program's marks. It refuses the counts
// that a report does, and those in which an unreachable line ran.
pub fn Program.summary(self, measured: Counts) -> Summary fails CountsError {
  // No counts can make it panic, since these never see them.
  claim never panics except [
    rebuild,
    Plan.first_block,
    Plan.blocks_of,
    Plan.start_of,
    edges_of,
    tree_of,
    LinkedRoutine.counters,
    find_reachable,
    outline_of,
  ]

  claim (fails :different_code) == not @owns(measured)
  claim if succeeds { @report(measured) returns _ }
  claim if @report(measured) returns found {
    if outline_of(@plan, @routine_indexes.size, @is_marked) returns outline {
      if ran_dead_code(found, outline) {
        fails :damaged
      } else {
        succeeds and is_summary_of(result, found, outline)
      }
    }
  }

  summarize(@report(measured), outline_of(@plan, @routine_indexes.size, @is_marked))
}

// Stubs change nothing but runs, so these are the Program's.
pub fn StubbedProgram.with_stubs(self, routines: [Str]) -> StubbedProgram fails UnknownRoutine {
  from self

  @program.with_stubs(routines)
}

pub fn StubbedProgram.counter_count(self) -> Size { @program.counter_count() }

pub fn StubbedProgram.edge_count(self) -> Size { @program.edge_count() }

pub fn StubbedProgram.empty_counts(self) -> Counts { @program.empty_counts() }

pub fn StubbedProgram.report(self, measured: Counts) -> Report fails CountsError {
  @program.report(measured)
}

pub fn StubbedProgram.summary(self, measured: Counts) -> Summary fails CountsError {
  @program.summary(measured)
}

spec fn Program.owns(self, measured: Counts) -> Bool {
  measured.fingerprint == @fingerprint and measured.counters.size == @plan.counter_count
}

spec fn StubbedProgram.rules(self, limits: Limits) -> meaning.Rules {
  meaning.rules_of(@program.executable, limits, @stubs, @program.is_reachable)
}

// This is how the routine's run ends, by what its linked code means, and the machine that it
// leaves.
spec fn StubbedProgram.ends_with(
  self,
  ending: Ending,
  routine: Str,
  before: Machine,
  limits: Limits,
  after: Machine,
) -> Bool {
  opaque

  @program.routine_indexes.get(routine) is some(index)
    and meaning.is_the_end(ending.end, @rules(limits), @program.executable, index, before, limits)
    and ending.end.outcome == ending.outcome
    and ending.end.leaves(after)
    and ending.end.stopped_in(ending.unfinished, @program.executable)
}

spec fn Program.tells_of(self, ending: Ending, outcome: Outcome, stopped_at: [Int]) -> Bool {
  outcome == ending.outcome
    and stopped_at.size == ending.unfinished.size
    and every i, instruction in ending.unfinished {
      instruction < @lines.size() and stopped_at[i] == @lines.at(instruction)
    }
}

proof fn ends_one_way(
  stubbed: StubbedProgram,
  routine: Str,
  before: Machine,
  limits: Limits,
  one: Ending,
  one_after: Machine,
  other: Ending,
  other_after: Machine,
) {
  require stubbed.ends_with(one, routine, before, limits, one_after)
  require stubbed.ends_with(other, routine, before, limits, other_after)

  about stubbed.ends_with(one, routine, before, limits, one_after),
    stubbed.ends_with(other, routine, before, limits, other_after)
  claim one.end.hits == other.end.hits and one.outcome == other.outcome
  claim one.unfinished == other.unfinished and one_after == other_after

  if stubbed.program.routine_indexes.get(routine) is some(index)
      and stubbed.program.executable.routines.get(index) is some(linked) {
    rules = stubbed.rules(limits)
    meaning.has_one_end(rules, meaning.start_of(linked.entry, before, limits), one.end, other.end)
  }
}
