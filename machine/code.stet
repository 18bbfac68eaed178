// The invented machine's instructions. README.md shows how each one is written.
import bytes { Bytes }
import ./rising { Rising }

pub const register_count = 16

// The graph library takes up to 2^30 edges, and an instruction can bring three. The addresses of
// ops have to fit in a u32 too.
pub const max_instructions = 1 << 28

pub type Register = u8 where it < register_count
pub type Operand = register(Register) | constant(Int)

pub table Operator | symbol: Str {
  add              | "+"
  subtract         | "-"
  multiply         | "*"
  divide           | "/"
  remainder        | "%"
  bit_and          | "&"
  bit_or           | "|"
  bit_xor          | "^"
  shift_left       | "<<"
  shift_right      | ">>"
}

pub table Comparison | symbol: Str {
  equal              | "=="
  unequal            | "!="
  less               | "<"
  at_most            | "<="
  greater            | ">"
  at_least           | ">="
}

// A jump or a branch holds the index of an instruction in its own routine, and a call holds the
// index of a routine.
pub type Instruction =
  | set(Register, Operand)
  | compute(Register, Register, Operator, Operand)
  | load(Register, Operand)
  | store(Operand, Register)
  | jump(Size)
  | branch(Register, Comparison, Operand, Size)
  | call(Size)
  | leave
  | halt

pub Instruction is Bytes

// Whether the instruction that follows this one can be the next to run in its routine.
pub fn Instruction.can_fall_through(self) -> Bool { self is not (:jump(_) | :leave | :halt) }

// A routine has the instructions in start..end, and the last of them can't fall through.
pub data Routine { name: Text, start: Size, end: Size }

pub Routine is Bytes

// Routines lie end to end. `lines` has each instruction's line in the source, counted from 1, and
// `is_marked` says whether a `nocover` comment covers it.
pub data Code {
  routines: List<Routine>,
  routine_indexes: Map<Text, Size>,
  instructions: List<Instruction>,
  lines: Rising,
  is_marked: List<Bool> = [],
}
