// Numbers the interpreter's handlers.
import ./ops { Opcode }

pub fn handler_of(opcode: Opcode) -> u16 { u16(Int(opcode)) }

// Calls `f` with the opcode that a handler runs. Each arm gets its own copy of `f`, in which the
// opcode is a constant.
pub inline fn dispatch<E>(handler: u16, f: fn(Opcode) fails E) fails E {
  match handler {
    0 => f(:set_wide)
    1 => f(:add)
    2 => f(:subtract)
    3 => f(:multiply)
    4 => f(:divide)
    5 => f(:remainder)
    6 => f(:bit_and)
    7 => f(:bit_or)
    8 => f(:bit_xor)
    9 => f(:shift_left)
    10 => f(:shift_right)
    11 => f(:add_constant)
    12 => f(:multiply_constant)
    13 => f(:divide_constant)
    14 => f(:remainder_constant)
    15 => f(:and_constant)
    16 => f(:or_constant)
    17 => f(:xor_constant)
    18 => f(:shift_right_constant)
    19 => f(:load)
    20 => f(:store)
    21 => f(:count)
    22 => f(:if_equal)
    23 => f(:if_unequal)
    24 => f(:if_less)
    25 => f(:if_at_least)
    26 => f(:if_equal_constant)
    27 => f(:if_unequal_constant)
    28 => f(:if_less_constant)
    29 => f(:if_at_least_constant)
    30 => f(:counted_if_equal)
    31 => f(:counted_if_unequal)
    32 => f(:counted_if_less)
    33 => f(:counted_if_at_least)
    34 => f(:counted_if_equal_constant)
    35 => f(:counted_if_unequal_constant)
    36 => f(:counted_if_less_constant)
    37 => f(:counted_if_at_least_constant)
    38 => f(:jump)
    39 => f(:counted_jump)
    40 => f(:call)
    41 => f(:leave)
    42 => f(:counted_leave)
    43 => f(:halt)
    else => panic("the linker only writes handlers that exist")
  }
}
