// Random programs and runs. Jumps go anywhere, so the programs have dead code, endless loops, loops
// with several ways in, and recursion.
import random { Rng }
import ./model { Model }

// The routines are named f0, f1 and f2.
pub fn random_source(edit rng: Rng) -> Text { source_with(edit rng, 3, few_registers) }

// Any routine may call any other, and they use all the registers.
pub fn wide_source(edit rng: Rng, routine_count: Int) -> Text {
  source_with(edit rng, routine_count, List.filled_by(16, index => "r{index}"))
}

// With so few, one instruction often reads what another wrote.
const few_registers: List<Text> = ["r0", "r1", "r2", "r15"]

fn source_with(edit rng: Rng, routine_count: Int, registers: [Text]) -> Text {
  var source = ""
  for routine in 0..routine_count {
    size = 1 + rng.below(if rng.chance(0.2) { 60 } else { 12 })
    source.add("routine f{routine}\n")
    for index in 0..size - 1 {
      source.add("at{index}:\n{random_instruction(edit rng, size, routine_count, registers)}\n")
    }

    last =
      pick(edit rng, ["return", "return", "return", "return", "halt", "goto at{rng.below(size)}"])
    source.add("at{size - 1}:\n{last}\n")
  }

  source
}

// Routines as a compiler might write them, with ifs and loops inside each other, and early exits.
pub fn structured_source(edit rng: Rng, routine_count: Int = 3) -> Text {
  var source = ""
  for routine in 0..routine_count {
    source.add("routine f{routine}\n")
    add_statements(edit source, "end", 4, edit rng)
    source.add("end:\nreturn\n")
  }

  source
}

fn add_statements(edit source: Text, way_out: Str, depth: Int, edit rng: Rng) {
  for _ in 0..1 + rng.below(3) {
    start = "start{source.size}"
    end = "end{source.size}"
    condition = "if {pick(edit rng, few_registers)} < {rng.below(6)} goto"
    match rng.below(if depth == 0 { 4 } else { 7 }) {
      0 => source.add("r1 = r1 + 1\n")
      1 => source.add("call f0\n")
      2 => source.add("{condition} {way_out}\n")
      3 => source.add("{condition} {end}\n{pick(edit rng, ["halt", "return"])}\n{end}:\n")
      4 => {
        source.add("{condition} {start}\n")
        add_statements(edit source, way_out, depth - 1, edit rng)
        source.add("goto {end}\n{start}:\n")
        add_statements(edit source, way_out, depth - 1, edit rng)
        source.add("{end}:\n")
      }
      else => {
        source.add("{start}:\n")
        add_statements(edit source, end, depth - 1, edit rng)
        source.add("{pick(edit rng, [condition, "goto"])} {start}\n{end}:\n")
      }
    }
  }
}

pub fn random_routine(edit rng: Rng) -> Text { "f{rng.below(3)}" }

// Some of the routines, in any order, and perhaps with one twice. It may have none.
pub fn random_stubs(edit rng: Rng, routine_count: Int = 3) -> List<Text> {
  List.filled_by(rng.below(routine_count + 1), _ => "f{rng.below(routine_count)}")
}

pub fn random_model(edit rng: Rng) -> Model {
  Model {
    registers: List.filled_by(16, _ => rng.below(6)),
    memory: List.filled_by(8, _ => rng.below(6)),
    fuel: rng.below(if rng.chance(0.3) { 8 } else { 200 }),
    call_depth: rng.below(8),
  }
}

fn random_instruction(
  edit rng: Rng,
  routine_size: Int,
  routine_count: Int,
  registers: [Text],
) -> Text {
  register = pick(edit rng, registers)
  operand = if rng.chance(0.5) { pick(edit rng, registers) } else { "{rng.below(10) - 1}" }
  label = "at{rng.below(routine_size)}"
  match rng.below(40) {
    0 => "halt"
    1 | 2 => "return"
    3 | 4 => "goto {label}"
    5..=9 => "call f{rng.below(routine_count)}"
    10..=21 =>
      "if {register} {pick(edit rng, ["==", "!=", "<", "<=", ">", ">="])} {operand} goto {label}"
    22 | 23 => "{register} = [{operand}]"
    24 | 25 => "[{operand}] = {register}"
    26 => "{register} = {operand}"
    27..=30 => "{register} = {register} + 1"
    else => {
      symbol = pick(edit rng, ["+", "-", "*", "/", "%", "&", "|", "^", "<<", ">>"])
      "{register} = {pick(edit rng, registers)} {symbol} {operand}"
    }
  }
}

fn pick(edit rng: Rng, choices: [Text]) -> Text { choices[rng.below(choices.size)] }
