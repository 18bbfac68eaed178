import ./ops { window_size }

test "an op's handler runs that op, and then the next or nothing" {
  opcode = each(Opcode.all)
  expect opcodes_of(handler_of(opcode)) == (none, opcode)
  for next in Opcode.all {
    found = opcodes_of(handler_before(opcode, next))
    expect found == (none, opcode) or found == (some(opcode), next)
  }
}

test "each pair is used, fits in the window, and starts with an op that goes on to the next" {
  for handler in Opcode.all.size..handler_count {
    (some(first), last) = opcodes_of(u16(handler)) else panic("the pairs come after the others")
    expect handler_before(first, last) == handler
    expect first.size + last.size <= window_size
    expect not first.action.can_steer()
  }
}
