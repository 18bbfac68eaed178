// Coverage for a small invented machine, with a counter on only the edges outside a spanning tree.
// Whatever enters a block has to leave it or stop in it, so the other counts are worked out later.
//
// Make a Program from source text, run it, merge the runs' counts, and ask it for a report or a
// summary.

pub module

part coverage_rules, stubbed

import parallel
import ./flow/blocks { edges_of }
import ./flow/counts {
  Fingerprint, can_add, check_code, check_room, count_into, counts_of_run, has_added, is_just,
}
import ./flow/figures
import ./flow/fingerprint { fingerprint_of, hash_code }
import ./flow/outline { outline_of }
import ./flow/plan { Plan, few_counters, make_plan }
import ./flow/reachable { reachable_instructions, shows_reachable }
import ./flow/report { covers, is_exact_for, is_possible, make_report }
import ./flow/routine_graph { rebuild }
import ./flow/summary { is_summary_of, ran_dead_code, summarize }
import ./flow/tree { tree_of }
import ./machine/assembler
import ./machine/interpreter { Ending, Stubbing, calls_worth_noting }
import ./machine/linker { link }
import ./machine/meaning
import ./machine/ops { Executable, LinkedRoutine }
import ./machine/rising { Rising }
import ./machine/stubs { Stubs }

pub type SourceError = assembler.SourceError
pub type Mistake = assembler.Mistake
pub type Machine = interpreter.Machine
pub type Limits = interpreter.Limits
pub type Outcome = interpreter.Outcome
pub type Count = interpreter.Count
pub type Positive = counts.Positive
pub type Counts = counts.Counts
pub type CountsError = counts.CountsError
pub type Report = report.Report
pub type RoutineCount = report.RoutineCount
pub type BlockCount = report.BlockCount
pub type LineCount = report.LineCount
pub type BranchCount = report.BranchCount
pub type UntakenBranch = report.UntakenBranch
pub type Direction = report.Direction
pub type Summary = summary.Summary
pub type RoutineSummary = summary.RoutineSummary
pub type LineStanding = summary.LineStanding
pub type WayStanding = summary.WayStanding
pub type Standing = figures.Standing
pub type Figures = figures.Figures
pub type Score = figures.Score
pub type Minimums = summary.Minimums
pub type Shortfall = summary.Shortfall
pub type Place = summary.Place
pub type ScoreKind = summary.ScoreKind
pub type BadSourceName = summary.BadSourceName

// Routines that have their counters in place. Running them doesn't change a Program. Callers keep
// one in a constant, so it can't share its parts through a Frozen.
pub type Program {
  routine_indexes: Map<Text, Size>,
  lines: Rising,
  is_marked: List<Bool>,
  is_reachable: List<Bool>,
  plan: Plan,
  executable: Executable,
  fingerprint: Fingerprint,
}
  // Stubbed runs and summaries both go by this list, so they agree on which lines are unreachable.
  claim shows_reachable(@is_reachable, @plan)

// `stopped_at` has the lines of the calls that were waiting, outermost first, and then the line
// that ended the run. It's empty if the routine returned.
pub data Run { outcome: Outcome, stopped_at: List<Int>, counts: Counts }

// How a run ended, if its counts went straight into a total.
pub data RunEnd { outcome: Outcome, stopped_at: List<Int> }

pub data UnknownRoutine { name: Text }

pub UnknownRoutine is Shown {
  fn text(self) -> Text { "there's no routine {@name}" }
}

// Assembles the source, and chooses where its counters go.
pub fn Program.new(source: Str) -> Program fails SourceError {
  assembled = assembler.assemble(source)
  ((chosen, executable, is_reachable), code_hash) = parallel.both_complete(
    () => {
      chosen = make_plan(assembled, few_counters)
      (executable, is_reachable) =
        parallel.both_complete(() => link(assembled, chosen), () => reachable_instructions(chosen))

      (chosen, executable, is_reachable)
    },
    () => hash_code(assembled),
  )

  fingerprint = fingerprint_of(code_hash, chosen)
  Program {
    routine_indexes: take assembled.routine_indexes,
    lines: take assembled.lines,
    is_marked: take assembled.is_marked,
    is_reachable,
    plan: chosen,
    executable,
    fingerprint,
  }
}

pub fn Program.counter_count(self) -> Size { @plan.counter_count }

// How many counters it would take to count every edge directly.
pub fn Program.edge_count(self) -> Size { @plan.edge_count }

// The counts of no runs, to merge others into.
pub fn Program.empty_counts(self) -> Counts {
  claim @owns(result)
  claim every count in result.counters { count == 0 }
  claim every instruction: u32 { result.stops_at(instruction) == 0 }

  counts_of_run(@fingerprint, List.filled(@counter_count(), 0), [])
}

// Runs a routine until it returns or the machine stops. The counts are exact either way.
pub fn Program.run(self, routine: Str, edit machine: Machine, limits: Limits = Limits {}) -> Run
    fails UnknownRoutine {
  claim succeeds == @routine_indexes.has(routine)
  claim if succeeds { @is_run(result, [], routine, old machine, limits, machine) }

  @run_with(Stubs(), routine, edit machine, limits)
}

// Does what `run` and then `total.merge` would, without making counts for the run, which takes time
// in proportion to the program's size. If the total is from different code, nothing is run.
pub fn Program.run_into(
  self,
  routine: Str,
  edit machine: Machine,
  edit total: Counts,
  limits: Limits = Limits {},
) -> RunEnd fails UnknownRoutine | CountsError {
  spec is_known = @routine_indexes.has(routine)

  claim (fails UnknownRoutine) == not is_known
  claim (fails CountsError.different_code) == (is_known and not @owns(old total))
  claim if is_known and @owns(old total) and (old total).is_small() { succeeds }

  // A refusal leaves the total as it was. Unless a sum didn't fit, nothing has run either.
  claim if fails { identical(total, old total) }
  claim if fails { fails CountsError.too_large or machine == old machine }

  // It adds just what the run counted. proved.stet compares that with `run` and `merge`.
  claim if succeeds { @owns(total) and total.is_at_least(old total) }
  claim if succeeds {
    any ending: Ending {
      @ends_with(ending, [], routine, old machine, limits, machine)
        and @tells_of(ending, result.outcome, result.stopped_at)
        and has_added(total, old total, ending)
    }
  }

  claim if fails CountsError.too_large {
    any ending: Ending {
      @ends_with(ending, [], routine, old machine, limits, machine)
        and not can_add(old total, ending)
    }
  }

  @run_into_with(Stubs(), routine, edit machine, edit total, limits)
}

// Both types' `run` come here.
inline fn Program.run_with(
  self,
  stubs: Stubs,
  routine: Str,
  edit machine: Machine,
  limits: Limits,
) -> Run fails UnknownRoutine {
  claim succeeds == @routine_indexes.has(routine)
  claim if succeeds {
    @is_run(result, stubs.routines, routine, old machine, limits, machine)
  }

  index = @find_routine(routine)
  var counters = List<Count>.filled(@counter_count(), 0)
  stubbing = Stubbing { stubs, is_reachable: @is_reachable }
  calls_to_note = calls_worth_noting(counters.size)
  ending = interpreter.run(
    @executable,
    index,
    edit machine,
    limits,
    edit counters,
    stubbing,
    calls_to_note,
  )

  Run {
    outcome: ending.outcome,
    stopped_at: @lines_of(ending.unfinished),
    counts: counts_of_run(@fingerprint, counters, ending.unfinished, take ending.touched),
  }
}

// Both types' `run_into` come here, and each has the claims.
inline fn Program.run_into_with(
  self,
  stubs: Stubs,
  routine: Str,
  edit machine: Machine,
  edit total: Counts,
  limits: Limits,
) -> RunEnd fails UnknownRoutine | CountsError {
  index = @find_routine(routine)
  check_code(total, @fingerprint, @counter_count())
  if not check_room(edit total) {
    run = @run_with(stubs, routine, edit machine, limits)
    total.merge(run.counts)
    return RunEnd { outcome: run.outcome, stopped_at: run.stopped_at }
  }

  stubbing = Stubbing { stubs, is_reachable: @is_reachable }
  ending = count_into(edit total, (edit counters) => {
    interpreter.run(@executable, index, edit machine, limits, edit counters, stubbing)
  })

  RunEnd { outcome: ending.outcome, stopped_at: @lines_of(ending.unfinished) }
}

fn Program.find_routine(self, name: Str) -> Size fails UnknownRoutine {
  @routine_indexes.get(name) else fail UnknownRoutine { name }
}

fn Program.lines_of(self, instructions: [u32]) -> List<Int> {
  instructions.map(instruction => @lines.at(instruction))
}

// Works out every count from those of one run, or of many that were merged.
pub fn Program.report(self, measured: Counts) -> Report fails CountsError {
  // No counts can make it panic, since these only rebuild a graph from the plan, and never see
  // them.
  claim never panics except [
    rebuild,
    Plan.first_block,
    Plan.blocks_of,
    edges_of,
    tree_of,
    LinkedRoutine.counters,
  ]

  claim (fails :different_code) == not @owns(measured)

  // The report has every routine, block, line and branch. Whichever counts of a routine's edges
  // gave these counters and stops, those are the counts that it shows.
  claim if succeeds { covers(result, @routine_indexes.size, @plan) }
  claim if succeeds {
    every routine in 0..@routine_indexes.size {
      if rebuild(@plan, @executable.routines, @lines.size(), routine) returns graph {
        is_exact_for(result, routine, graph, @plan, measured)
      }
    }
  }

  // Counts that runs could have made are never refused, unless they're too large to show.
  spec is_real = @owns(measured)
    and (every instruction, _ in measured.stops { instruction < @lines.size() })
    and every routine in 0..@routine_indexes.size {
      if rebuild(@plan, @executable.routines, @lines.size(), routine) returns graph {
        is_possible(graph, @plan, measured)
      }
    }

  claim if is_real { succeeds }

  check_code(measured, @fingerprint, @counter_count())
  make_report(@routine_indexes.keys(), @lines, @plan, @executable.routines, measured)
}

// Says how well the runs covered the code, going by this program's marks. It refuses the counts
// that a report does, and those in which an unreachable line ran.
pub fn Program.summary(self, measured: Counts) -> Summary fails CountsError {
  // No counts can make it panic, since these never see them.
  claim never panics except [
    rebuild,
    Plan.first_block,
    Plan.blocks_of,
    Plan.start_of,
    edges_of,
    tree_of,
    LinkedRoutine.counters,
    outline_of,
  ]

  claim (fails :different_code) == not @owns(measured)
  claim if succeeds { @report(measured) returns _ }
  claim if @report(measured) returns found {
    if outline_of(@plan, @routine_indexes.size, @is_reachable, @is_marked) returns outline {
      if ran_dead_code(found, outline) {
        fails :damaged
      } else {
        succeeds and is_summary_of(result, found, outline)
      }
    }
  }

  summarize(@report(measured), outline_of(@plan, @routine_indexes.size, @is_reachable, @is_marked))
}
