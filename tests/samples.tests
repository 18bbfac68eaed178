// Random programs and runs. Jumps go anywhere, so the programs have dead code, endless loops, loops
// with several ways in, and recursion.
import random { Rng }
import ./model { Model }

// The routines are named f0, f1 and f2.
pub fn random_source(edit rng: Rng) -> Text {
  var source = ""
  for routine in 0..3 {
    size = 1 + rng.below(if rng.chance(0.2) { 60 } else { 12 })
    source.add("routine f{routine}\n")
    for index in 0..size - 1 {
      source.add("at{index}:\n{random_instruction(edit rng, size)}\n")
    }

    last =
      pick(edit rng, ["return", "return", "return", "return", "halt", "goto at{rng.below(size)}"])
    source.add("at{size - 1}:\n{last}\n")
  }

  source
}

pub fn random_routine(edit rng: Rng) -> Text { "f{rng.below(3)}" }

pub fn random_model(edit rng: Rng) -> Model {
  Model {
    registers: List.filled_by(16, _ => rng.below(6)),
    memory: List.filled_by(8, _ => rng.below(6)),
    fuel: rng.below(if rng.chance(0.3) { 8 } else { 200 }),
    call_depth: rng.below(8),
  }
}

fn random_instruction(edit rng: Rng, routine_size: Int) -> Text {
  register = random_register(edit rng)
  operand = if rng.chance(0.5) { random_register(edit rng) } else { "{rng.below(10) - 1}" }
  label = "at{rng.below(routine_size)}"
  match rng.below(40) {
    0 => "halt"
    1 | 2 => "return"
    3 | 4 => "goto {label}"
    5..=9 => "call {random_routine(edit rng)}"
    10..=21 =>
      "if {register} {pick(edit rng, ["==", "!=", "<", "<=", ">", ">="])} {operand} goto {label}"
    22 | 23 => "{register} = [{operand}]"
    24 | 25 => "[{operand}] = {register}"
    26 => "{register} = {operand}"
    27..=30 => "{register} = {register} + 1"
    else => {
      symbol = pick(edit rng, ["+", "-", "*", "/", "%", "&", "|", "^", "<<", ">>"])
      "{register} = {random_register(edit rng)} {symbol} {operand}"
    }
  }
}

fn random_register(edit rng: Rng) -> Text { pick(edit rng, ["r0", "r1", "r2", "r15"]) }

fn pick(edit rng: Rng, choices: [Text]) -> Text { choices[rng.below(choices.size)] }
