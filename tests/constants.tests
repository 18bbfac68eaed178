// Whatever the package gives a caller can be worked out as their program is built, and kept in a
// constant.
import coverage { Limits, Machine, Program, Report, Run, Summary }
import random
import ./helpers { limits_of, machine_of }
import ./samples

const routine_count = 6

fn source_of(seed: Int) -> Text {
  var rng = random.new(u64(seed))
  if seed % 2 == 0 {
    samples.wide_source(edit rng, routine_count)
  } else {
    samples.structured_source(edit rng, routine_count)
  }
}

data Answers { machine: Machine, run: Run, saved: List<u8>, report: Report, summary: Summary }

// The seed chooses the routine, the machine and the limits, and whether there are stubs and which.
fn answers_of(program: Program, seed: u64) -> Answers {
  var rng = random.new(seed)
  routine = "f{rng.below(routine_count)}"
  model = samples.random_model(edit rng)
  limits = limits_of(model)
  var machine = machine_of(model)
  run = if rng.chance(0.5) {
    program.run(routine, edit machine, limits)
  } else {
    stubs = samples.random_stubs(edit rng, routine_count)
    program.with_stubs(stubs).run(routine, edit machine, limits)
  }

  var total = copy run.counts
  _ = program.run_into(routine, edit machine, edit total, limits)
  Answers {
    machine,
    run,
    saved: total.to_bytes(),
    report: program.report(total),
    summary: program.summary(total),
  }
}

const programs = List.filled_by(8, seed => Program(source_of(seed))) catch _ { panic("bad source") }
const stubbed = programs[0].with_stubs(["f1"]) catch _ { panic("there's a routine f1") }

const answers = programs.map(program => answers_of(program, 1)) catch _ {
  panic("a run is refused")
}

test "a program in a constant gives the answers of one that's prepared now" (seed: u64) {
  for index, program in programs {
    expect answers_of(program, seed) == answers_of(Program(source_of(index)), seed)
  }
}

test "answers and stubs can be kept in constants too" {
  for index, kept in answers { expect kept == answers_of(Program(source_of(index)), 1) }

  var machine = Machine {}, same_machine = Machine {}
  limits = Limits { fuel: 100 }
  expect stubbed.run("f0", edit machine, limits)
    == Program(source_of(0)).with_stubs(["f1"]).run("f0", edit same_machine, limits)
}
