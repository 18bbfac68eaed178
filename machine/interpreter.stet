// Runs linked code, and says where each routine that was still active stopped.
import ./code { register_count }
import ./ops { Executable, Op }

// All routines share the registers and the memory. The caller puts a run's input there, and finds
// its output there.
pub data Machine { registers: [Int; register_count] = [0; register_count], memory: List<Int> = [] }

pub data Limits {
  // Each goto, if and call uses one unit of fuel, so any loop runs out in the end.
  fuel: Int = Int.max_value(),
  // How many calls may be waiting to return. Each takes a few bytes.
  call_depth: Size = 1 << 20,
} where fuel >= 0

pub type Outcome = returned | halted | divided_by_zero | bad_address | out_of_fuel | too_deep

pub type Count = Int where it >= 0

// `unfinished` has the instructions that were reached and never finished: the calls that were
// waiting, outermost first, and then the one that ended the run. It's empty if the run returned.
pub data Ending { outcome: Outcome, unfinished: List<u32>, counters: List<Count> }

pub fn run(executable: Executable, routine: Size, edit machine: Machine, limits: Limits) -> Ending {
  require routine < executable.entries.size

  var registers = [0; register_count + 1], stack = List<u32>()
  var counters = List<Count>.filled(executable.counter_count, 0)
  registers[..register_count].copy_from(machine.registers)
  entry = executable.entries[routine]
  (outcome, last) = interpret(
    executable.ops,
    entry,
    edit registers,
    edit machine.memory,
    edit stack,
    edit counters,
    limits,
  )
  machine.registers.copy_from(registers[..register_count])

  if outcome != :returned { stack.push(u32(last)) }
  Ending { outcome, unfinished: stack.map(at => executable.origins[at]), counters }
}

// Returns the op that ended the run too. The stack holds the ops of the calls that are waiting.
fn interpret(
  ops: [Op],
  entry: u32,
  edit registers: [Int; register_count + 1],
  edit memory: [Int],
  edit stack: List<u32>,
  edit counters: [Count],
  limits: Limits,
) -> (Outcome, Int) {
  var next = Int(entry), fuel = limits.fuel
  loop {
    at = next
    op = ops[at]
    next = at + 1
    left = registers[op.left]
    right = registers[op.right] +% op.constant

    // Only the ops that use fuel get past this match.
    is_taken = match op.opcode {
      :set => {
        registers[op.to] = right
        continue
      }
      :load => {
        registers[op.to] = memory.get(right) else return (:bad_address, at)
        continue
      }
      :store => {
        edit word = memory.get(right) else return (:bad_address, at)
        word = left
        continue
      }
      :add => {
        registers[op.to] = left +% right
        continue
      }
      :subtract => {
        registers[op.to] = left -% right
        continue
      }
      :multiply => {
        registers[op.to] = left *% right
        continue
      }
      :divide => {
        if right == 0 { return (:divided_by_zero, at) }
        registers[op.to] = if right == -1 { 0 -% left } else { left / right }
        continue
      }
      :remainder => {
        if right == 0 { return (:divided_by_zero, at) }
        registers[op.to] = if right == -1 { 0 } else { left % right }
        continue
      }
      :bit_and => {
        registers[op.to] = left & right
        continue
      }
      :bit_or => {
        registers[op.to] = left | right
        continue
      }
      :bit_xor => {
        registers[op.to] = left ^ right
        continue
      }
      :shift_left => {
        registers[op.to] = left <<% (right & 63)
        continue
      }
      :shift_right => {
        registers[op.to] = left >> (right & 63)
        continue
      }
      :leave => {
        next = Int(stack.pop() else return (:returned, at)) + 1
        continue
      }
      :halt => return (:halted, at)
      :call => {
        if fuel == 0 { return (:out_of_fuel, at) }
        if stack.size >= limits.call_depth { return (:too_deep, at) }
        stack.push(u32(at))
        true
      }
      :count => {
        counters[op.constant] += 1
        continue
      }
      :detour => {
        counters[op.constant] += 1
        next = Int(op.target)
        continue
      }
      :counted_jump => {
        if fuel == 0 { return (:out_of_fuel, at) }
        counters[op.constant] += 1
        true
      }
      :jump => true
      :if_equal => left == right
      :if_unequal => left != right
      :if_less => left < right
      :if_at_most => left <= right
      :if_greater => left > right
      :if_at_least => left >= right
    }

    if fuel == 0 { return (:out_of_fuel, at) }
    fuel -= 1
    if is_taken { next = Int(op.target) }
  }
}
