// Laws about several calls. This file is only here for its proofs, and users can't import it.
import ./coverage { Limits, Machine, Program, RunEnd, StubbedProgram, UnknownRoutine }
import ./flow/counts { Counts, CountsError, is_same_code }

// Whatever the total holds, `run_into` ends as `run` and then `merge` do, and leaves the same
// total. It leaves the same machine too, except that it runs nothing for a total from different
// code. The runs are those of `stubbed` if there is one, and otherwise those of `program`.
pub fn run_into_is_run_and_merge(
  program: Program,
  stubbed: StubbedProgram?,
  routine: Str,
  machine: Machine,
  total: Counts,
  limits: Limits,
) -> ProofOnly<Bool> {
  claim result

  var one_machine = copy machine, one = copy total, other_machine = copy machine, other = copy total
  direct = Answer.ran(match stubbed {
    some(chosen) => chosen.run_into(routine, edit one_machine, edit one, limits)
    none => program.run_into(routine, edit one_machine, edit one, limits)
  }) catch error {
    match error {
      UnknownRoutine(_) => Answer.unknown_routine
      CountsError(reason) => Answer.refused(reason)
    }
  }

  merged = run_and_merge(program, stubbed, routine, edit other_machine, edit other, limits)
  proof_only(
    direct == merged
      and one_machine == (if direct == :refused(:different_code) { machine } else { other_machine })
      and one.fingerprint == other.fingerprint
      and one.counters == other.counters
      and every instruction: u32 { one.stops_at(instruction) == other.stops_at(instruction) }
  )
}

type Answer = ran(RunEnd) | unknown_routine | refused(CountsError)

inline fn run_and_merge(
  program: Program,
  stubbed: StubbedProgram?,
  routine: Str,
  edit machine: Machine,
  edit total: Counts,
  limits: Limits,
) -> Answer {
  run = match stubbed {
    some(chosen) => chosen.run(routine, edit machine, limits)
    none => program.run(routine, edit machine, limits)
  } catch _ {
    return :unknown_routine
  }

  total.merge(run.counts) catch reason { return :refused(reason) }
  :ran(RunEnd { outcome: run.outcome, stopped_at: run.stopped_at })
}

// If some runs can be merged in one order, they can be in any other, and the totals are the same.
pub proof fn order_is_ignored(start: Counts, runs: [Counts], shuffled: [Counts]) {
  require is_permutation(runs, shuffled)
  claim if merge_all(start, runs) is some(one) {
    merge_all(start, shuffled) is some(other)
      and one.fingerprint == other.fingerprint
      and one.counters == other.counters
      and every instruction: u32 { one.stops_at(instruction) == other.stops_at(instruction) }
  }
}

pub fn merge_all(start: Counts, runs: [Counts]) -> Counts? {
  claim (result is not none) == can_merge(start, runs)
  claim if result is some(total) { is_total(total, start, runs) }

  var total = copy start
  for at, run in runs {
    invariant is_total(total, start, runs[..at])
    invariant every earlier in runs[..at] { is_same_code(start, earlier) }

    total.merge(run) catch _ { return none }
  }

  total
}

spec fn counter_total(start: Counts, runs: [Counts], index: Int) -> Int {
  (start.counters.get(index) else 0) + runs.sum(run => run.counters.get(index) else 0)
}

spec fn stop_total(start: Counts, runs: [Counts], instruction: u32) -> Int {
  start.stops_at(instruction) + runs.sum(run => run.stops_at(instruction))
}

spec fn can_merge(start: Counts, runs: [Counts]) -> Bool {
  (every run in runs { is_same_code(start, run) })
    and (every index in 0..start.counters.size {
      counter_total(start, runs, index) <= Int.max_value()
    })
    and every instruction: u32 { stop_total(start, runs, instruction) <= Int.max_value() }
}

spec fn is_total(total: Counts, start: Counts, runs: [Counts]) -> Bool {
  is_same_code(total, start)
    and (every index in 0..start.counters.size {
      total.counters[index] == counter_total(start, runs, index)
    })
    and every instruction: u32 {
      total.stops_at(instruction) == stop_total(start, runs, instruction)
    }
}
