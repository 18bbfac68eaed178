// Lays code out as ops.
import ./code { Code }
import ./ops { Executable, lower }

pub fn link(code: Code) -> Executable {
  entries = code.routines.map(routine => u32(routine.start))
  var ops = code.instructions.map(instruction => lower(instruction))
  for edit op in ops {
    if op.opcode == :call { op.target = entries[op.target] }
  }

  Executable { ops, origins: List.filled_by(ops.size, index => u32(index)), entries }
}
