// A user's tests that share prepared programs as constants, with stubs and without.
import coverage { Machine, Outcome, Program, Report }

const seven = Program("routine main\nr0 = 7\nreturn") catch _ { panic("bad source") }
const fetching_source = "routine main\ncall fetch\nr1 = 7\nreturn\nroutine fetch\nr0 = [0]\nreturn"
const fetching = Program(fetching_source) catch _ { panic("bad source") }

fn line_counts(report: Report) -> List<(Int, Int)> {
  report.lines.map(each => (each.line, Int(each.count)))
}

fn runs_a_constant() -> Bool {
  var machine = Machine {}
  run = seven.run("main", edit machine)
  run.outcome == :returned
    and machine.registers[0] == 7
    and line_counts(seven.report(run.counts)) == [(2, 1), (3, 1)]
}

fn stubs_a_constant() -> Bool {
  var machine = Machine {}, other_machine = Machine {}
  stubbed = fetching.with_stubs(["fetch"]).run("main", edit machine)
  plain = fetching.run("main", edit other_machine)
  var total = copy stubbed.counts
  total.merge(plain.counts)
  (stubbed.outcome, machine.registers[1]) == (Outcome.returned, 7)
    and (plain.outcome == :bad_address and plain.stopped_at == [2, 6])
    and line_counts(Program(fetching_source).report(total))
      == [(2, 2), (3, 1), (4, 1), (6, 1), (7, 0)]
}

expect runs_a_constant() and stubs_a_constant()

fn main() {
  if not runs_a_constant() or not stubs_a_constant() { panic("a constant gave a wrong answer") }
}
