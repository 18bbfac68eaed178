// A small program whose runs can return, halt or fault inside a call.
import coverage { Machine, Program, Run }

pub const guarded_division = """
  routine main
    call divide
    r0 = r0 + 1
    return
  routine divide
    if r2 < 0 goto negative
    r3 = 1
    r0 = r1 / r2
    r3 = 2
    return
  negative:
    halt
  """

pub fn divide_by(program: Program, divisor: Int) -> Run {
  var machine = Machine {}
  machine.registers[2] = divisor
  program.run("main", edit machine)
}
