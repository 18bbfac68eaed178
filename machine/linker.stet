// Lays code out as ops, with the counters that a plan asks for. The other edges cost nothing.
import ../flow/plan { Plan }
import ./code { Code }
import ./ops { Address, Executable, LinkedRoutine, target_at, window_size }
import ./rising { Rising }
import ./writer { Writer }

pub fn link(code: Code, plan: Plan) -> Executable {
  var output = Writer.new(code.instructions.size)
  var routines = List<LinkedRoutine>()
  var addresses = Rising.new(code.instructions.size)
  var jumps = List<Size>(), calls = List<Size>()
  var entry_counters = u32(0), next_counter = u32(plan.entry_counter_count)
  for index in 0..code.routines.size {
    blocks = plan.blocks_of(index)
    entry = output.address()
    first_counter = next_counter

    // A call goes through its routine's entry counter, and a jump to the same instruction doesn't.
    entry_counter = number_if(blocks[0].counts(:enter), edit entry_counters)
    if entry_counter is some(counter) { output.add_entry_count(counter) }
    for block in blocks {
      for at in addresses.size()..block.end - 1 {
        addresses.push(output.address())
        output.add(code.instructions[at], at, none)
      }

      last = code.instructions[block.end - 1]
      addresses.push(output.address())
      exit_counter = number_if(block.counts(:jump) or block.counts(:leave), edit next_counter)
      output.add(last, block.end - 1, exit_counter)
      if block.exit is :jump | :branch { jumps.push(output.last_at) }
      if last is :call(_) { calls.push(output.last_at) }
      if number_if(block.counts(:fall_through), edit next_counter) is some(counter) {
        output.add_count(counter)
      }
    }

    set_targets(edit output.bytes, jumps, to => Address(addresses.at(to)))
    jumps.clear()
    routines.push(LinkedRoutine { entry, entry_counter, first_counter, end_counter: next_counter })
  }

  var bytes = take output.bytes
  set_targets(edit bytes, calls, index => routines[index].entry)
  bytes.grow_by(window_size, 0)
  Executable { bytes, addresses, routines }
}

// Takes the next counter's number, if there is to be a counter.
fn number_if(is_counted: Bool, edit next: u32) -> u32? {
  if is_counted { replace(edit next, next + 1) } else { none }
}

// Each of these ops has an index where its target belongs, and gets the address for that index.
fn set_targets(edit bytes: [u8], op_starts: [Size], address_of: fn(u32) -> Address) {
  for start in op_starts {
    bytes.store_le32(start + target_at, address_of(bytes.load_le32(start + target_at)))
  }
}
