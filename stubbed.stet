// Programs with stubs. Each method hands its work to the Program.
part of coverage

// A program with some routines stubbed, or none. It has a Program's methods, and borrows the
// Program, so making one takes the same short time however much code there is.
pub type StubbedProgram { program: read Program, stubs: Stubs }

// The same code, in which a call to one of these routines, and to no other, comes straight back.
// Its counts are this program's too. It's quick enough to ask for with each run.
//
// If the line after such a call is unreachable, the call ends the run as `:halted` instead.
pub fn Program.with_stubs(self, routines: [Str]) -> StubbedProgram fails UnknownRoutine {
  from self
  claim match routines.first_where(name => not @routine_indexes.has(name)) {
    some(unknown) => fails UnknownRoutine(error) and error.name == unknown
    none => succeeds
  }

  // It's the same program, and has no stubs that weren't asked for.
  claim if succeeds { identical(result.program, self) }
  claim if succeeds {
    every index: u32 {
      result.stubs.routines.has(index)
        == any name in routines { @routine_indexes.get(name) == Size(index) }
    }
  }

  var stubs = Stubs(routines.size)
  for name in routines { stubs.add(u32(@find_routine(name))) }
  StubbedProgram { program: self, stubs }
}

// As `Program.run`, with these stubs.
pub fn StubbedProgram.run(
  self,
  routine: Str,
  edit machine: Machine,
  limits: Limits = Limits {},
) -> Run fails UnknownRoutine {
  claim succeeds == @program.routine_indexes.has(routine)
  claim if succeeds {
    @program.is_run(result, @stubs.routines, routine, old machine, limits, machine)
  }

  @program.run_with(@stubs, routine, edit machine, limits)
}

// As `Program.run_into`, with these stubs.
pub fn StubbedProgram.run_into(
  self,
  routine: Str,
  edit machine: Machine,
  edit total: Counts,
  limits: Limits = Limits {},
) -> RunEnd fails UnknownRoutine | CountsError {
  spec is_known = @program.routine_indexes.has(routine)

  claim (fails UnknownRoutine) == not is_known
  claim (fails CountsError.different_code) == (is_known and not @program.owns(old total))
  claim if is_known and @program.owns(old total) and (old total).is_small() { succeeds }

  // A refusal leaves the total as it was. Unless a sum didn't fit, nothing has run either.
  claim if fails { identical(total, old total) }
  claim if fails { fails CountsError.too_large or machine == old machine }

  // It adds just what the run counted. proved.stet compares that with `run` and `merge`.
  claim if succeeds { @program.owns(total) and total.is_at_least(old total) }
  claim if succeeds {
    any ending: Ending {
      @program.ends_with(ending, @stubs.routines, routine, old machine, limits, machine)
        and @program.tells_of(ending, result.outcome, result.stopped_at)
        and has_added(total, old total, ending)
    }
  }

  claim if fails CountsError.too_large {
    any ending: Ending {
      @program.ends_with(ending, @stubs.routines, routine, old machine, limits, machine)
        and not can_add(old total, ending)
    }
  }

  @program.run_into_with(@stubs, routine, edit machine, edit total, limits)
}

pub fn StubbedProgram.counter_count(self) -> Size { @program.counter_count() }

pub fn StubbedProgram.edge_count(self) -> Size { @program.edge_count() }

// Stubs change nothing but runs. So each method below claims the very result or failure of the
// Program's, and with that, all that's claimed of it.

// The result has only these stubs, and not this program's own.
pub fn StubbedProgram.with_stubs(self, routines: [Str]) -> StubbedProgram fails UnknownRoutine {
  from self
  claim if succeeds {
    @program.with_stubs(routines) returns same and identical(result, same)
  }

  claim if fails error { @program.with_stubs(routines) fails same and error == same }

  @program.with_stubs(routines)
}

pub fn StubbedProgram.empty_counts(self) -> Counts {
  claim identical(result, @program.empty_counts())

  @program.empty_counts()
}

pub fn StubbedProgram.report(self, measured: Counts) -> Report fails CountsError {
  claim never panics except [
    rebuild,
    Plan.first_block,
    Plan.blocks_of,
    edges_of,
    tree_of,
    LinkedRoutine.counters,
  ]

  claim if succeeds {
    @program.report(measured) returns same and identical(result, same)
  }

  claim if fails error { @program.report(measured) fails same and error == same }

  @program.report(measured)
}

pub fn StubbedProgram.summary(self, measured: Counts) -> Summary fails CountsError {
  claim never panics except [
    rebuild,
    Plan.first_block,
    Plan.blocks_of,
    Plan.start_of,
    edges_of,
    tree_of,
    LinkedRoutine.counters,
    outline_of,
  ]

  claim if succeeds {
    @program.summary(measured) returns same and identical(result, same)
  }

  claim if fails error { @program.summary(measured) fails same and error == same }

  @program.summary(measured)
}
