// The first version's assembler, which goes over the source twice and splits it with std's calls.
// The fast one has to give the same code and marks, and complain of the same mistake.
import ../machine/assembler { Mistake, SourceError }
import ../machine/code { Code, Comparison, Instruction, Operand, Operator, Register, Routine }
import ../machine/rising { Rising }
import ./plain_marks

// A line that holds an instruction, without its comment.
data Statement { line: Int, text: Str }

// A routine whose labels have been found, and whose instructions haven't been read yet.
data Outline { name: Str, line: Int, labels: Map<Str, Size>, statements: List<Statement> }

pub fn assemble(source: Str, max_instructions: Size = code.max_instructions) -> Code {
  outlines = outline(source, max_instructions)
  var routine_indexes = Map<Text, Size>()
  for index, routine in outlines {
    if routine_indexes.has(routine.name) {
      fail SourceError { line: routine.line, mistake: :duplicate_name(routine.name) }
    }

    routine_indexes[routine.name] = index
  }

  var assembled = Code { routines: [], routine_indexes, instructions: [], lines: Rising.new() }
  for routine in outlines { add_routine(edit assembled, routine) }
  marked = plain_marks.marked_lines(source)
  assembled.is_marked =
    outlines.flat_map(routine => routine.statements.map(statement => marked.has(statement.line)))

  assembled
}

// This is a pass of its own, since an instruction may name a label or a routine that comes later.
fn outline(source: Str, max_instructions: Size) -> List<Outline> {
  var outlines = List<Outline>(), instruction_count = 0
  for index, whole_line in source.lines() {
    line = index + 1
    text = whole_line.cut('#').0.trim()
    if text.is_empty() { continue }
    if text.starts_with("routine") and text.words().list() is ["routine", name] {
      outlines.push(Outline { name, line, labels: Map(), statements: [] })
      continue
    }

    edit routine = outlines.last() else fail SourceError { line, mistake: :outside_routine }
    if text.strip_suffix(":") is some(label) and text.words().count() == 1 {
      if routine.labels.has(label) { fail SourceError { line, mistake: :duplicate_name(label) } }
      routine.labels[label] = instruction_count
    } else if instruction_count < max_instructions {
      routine.statements.push(Statement { line, text })
      instruction_count += 1
    } else {
      fail SourceError { line, mistake: :too_many_instructions }
    }
  }

  outlines
}

fn add_routine(edit assembled: Code, routine: Outline) {
  start = assembled.instructions.size
  var words = List<Str>()
  for statement in routine.statements {
    words.clear()
    for word in statement.text.words() { words.push(word) }
    instruction = read_instruction(words, routine.labels, assembled.routine_indexes) catch mistake {
      fail SourceError { line: statement.line, mistake }
    }

    assembled.instructions.push(instruction)
    assembled.lines.push(statement.line)
  }

  end = assembled.instructions.size
  if start == end
      or assembled.instructions[end - 1].can_fall_through()
      or routine.labels.any((_, index) => index == end) {
    fail SourceError { line: routine.line, mistake: :unfinished_routine(routine.name) }
  }

  assembled.routines.push(Routine { name: routine.name, start, end })
}

fn read_instruction(
  words: [Str],
  labels: Map<Str, Size>,
  routines: Map<Text, Size>,
) -> Instruction {
  match words {
    [to, "=", from] => read_move(to, from)
    [to, "=", left, symbol, right] => {
      operator = Operator.all.first_where(each => each.symbol == symbol)
        else fail Mistake.unknown_instruction

      :compute(read_register(to), read_register(left), operator, read_operand(right))
    }
    ["if", left, symbol, right, "goto", label] => {
      comparison = Comparison.all.first_where(each => each.symbol == symbol)
        else fail Mistake.unknown_instruction

      :branch(read_register(left), comparison, read_operand(right), find_label(labels, label))
    }
    ["goto", label] => :jump(find_label(labels, label))
    ["call", name] => :call(routines.get(name) else fail Mistake.unknown_routine(name))
    ["return"] => :leave
    ["halt"] => :halt
    else => fail Mistake.unknown_instruction
  }
}

fn read_move(to: Str, from: Str) -> Instruction {
  if inside_brackets(to) is some(address) {
    :store(read_operand(address), read_register(from))
  } else if inside_brackets(from) is some(address) {
    :load(read_register(to), read_operand(address))
  } else {
    :set(read_register(to), read_operand(from))
  }
}

fn inside_brackets(word: Str) -> Str? { (try word.strip_prefix("[")).strip_suffix("]") }

fn find_label(labels: Map<Str, Size>, label: Str) -> Size {
  labels.get(label) else fail Mistake.unknown_label(label)
}

fn read_register(word: Str) -> Register {
  register_named(word) else fail Mistake.not_a_register(word)
}

fn read_operand(word: Str) -> Operand {
  if register_named(word) is some(register) { return :register(register) }
  :constant(word.to_int() else fail Mistake.not_an_operand(word))
}

fn register_named(word: Str) -> Register? { Register.of(try (try word.strip_prefix("r")).to_u64()) }
