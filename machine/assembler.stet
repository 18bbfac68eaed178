// Reads the machine's source text, and refuses code that could run past the end of a routine.
import ./rising { Rising }
import ./words { split_line }
import ./code { Code, Comparison, Instruction, Operand, Operator, Register, Routine }

pub type Mistake =
  | unknown_instruction
  | not_a_register(Text)
  | not_an_operand(Text)
  | outside_routine
  | duplicate_name(Text)
  | unknown_label(Text)
  | unknown_routine(Text)
  | unfinished_routine(Text)
  | too_many_instructions

pub data SourceError { line: Int, mistake: Mistake }

pub SourceError is Shown {
  fn text(self) -> Text {
    reason: Text = match @mistake {
      :unknown_instruction => "this isn't an instruction (its parts need spaces between them)"
      :not_a_register(word) => "{word} isn't one of the registers r0 to r15"
      :not_an_operand(word) => "{word} isn't a register or a 64-bit number"
      :outside_routine => "this comes before the first routine"
      :duplicate_name(name) => "the name {name} is already in use"
      :unknown_label(name) => "this routine has no label {name}"
      :unknown_routine(name) => "there's no routine {name}"
      :unfinished_routine(name) => "routine {name} has to end with return, halt or goto"
      :too_many_instructions => "there are more than {code.max_instructions} instructions"
    }

    "line {@line}: {reason}"
  }
}

// Words are cut at ASCII bytes, so each is whole UTF-8. Cutting a Str would check that every time.
type Word = [u8]

// A jump or a call whose target isn't known yet, since a name may be defined after it's used.
data Reference { instruction: Size, name: Word }

// The source is read once, so mistakes aren't found in the order that they're reported in. First
// come those that fail at once, and then the others by `place`.
data Complaint { place: Place, error: SourceError }

// An instruction has its index, and the end of a routine has the index that follows its last.
type Place = routine_name | routine_end(Size) | instruction(Size)

// Routines' names come first, and then the rest in the order of the source.
fn Place.is_before(self, other: Place) -> Bool {
  match (self, other) {
    (_, :routine_name) => false
    (:routine_name, _) => true
    (:routine_end(end), :instruction(at)) => end <= at
    (:routine_end(at) | :instruction(at), :routine_end(later) | :instruction(later)) => at < later
  }
}

// `labels`, `jumps`, `routine_line` and the two marks are for the latest routine. `is_label_marked`
// is for its latest label.
data Assembler {
  code: Code,
  labels: Map<Word, Size> = Map(),
  jumps: List<Reference> = [],
  calls: List<Reference> = [],
  routine_line: Int = 0,
  is_routine_marked: Bool = false,
  is_label_marked: Bool = false,
  complaint: Complaint? = none,
}

pub fn assemble(source: Str, max_instructions: Size = code.max_instructions) -> Code {
  // Room that's never written takes no memory, and a list that grew would be held twice over.
  room = min(
    source.bytes.count(byte => byte == '\n'),
    min(source.size / "halt\n".size, max_instructions),
  )
  var assembler = Assembler {
    code: Code { routines: [], routine_indexes: Map(), instructions: [], lines: Rising.new(room) },
  }

  assembler.code.instructions.reserve_exact(room)
  assembler.code.is_marked.reserve_exact(room)
  read_lines(edit assembler, source, max_instructions)
  assembler.end_routine()
  assembler.resolve_calls()
  if assembler.complaint is some(complaint) { fail complaint.error }
  take assembler.code
}

simd fn read_lines(edit assembler: Assembler, source: Str, max_instructions: Size) {
  from source

  var words = List<Word>(), rest = source.trim_prefix("\u{feff}").bytes, line = 0
  while not rest.is_empty() {
    line += 1
    (comment, after) = split_line(rest, edit words)
    rest = after
    if words.is_empty() { continue }
    has_mark = is_mark(comment)
    if words is ["routine", name] {
      assembler.end_routine()
      assembler.begin_routine(name.utf8_lossy(), line, has_mark)
    } else if assembler.code.routines.is_empty() {
      fail SourceError { line, mistake: :outside_routine }
    } else if words is [word] and word.strip_suffix(":") is some(label) {
      assembler.add_label(label, line, has_mark)
    } else if assembler.code.instructions.size < max_instructions {
      assembler.add_instruction(words, line, has_mark)
    } else {
      fail SourceError { line, mistake: :too_many_instructions }
    }
  }
}

inline fn is_mark(comment: [u8]) -> Bool {
  not comment.is_empty() and comment.words().first() is some("nocover")
}

fn Assembler.complain(edit self, place: Place, line: Int, take mistake: Mistake) {
  if @complaint is some(earlier) and not place.is_before(earlier.place) { return }
  @complaint = Complaint { place, error: SourceError { line, mistake } }
}

fn Assembler.complain_of(edit self, instruction: Size, take mistake: Mistake) {
  @complain(:instruction(instruction), @code.lines.at(instruction), mistake)
}

fn Assembler.begin_routine(edit self, take name: Text, line: Int, has_mark: Bool) {
  index = @code.routines.size
  if @code.routine_indexes.get_or_insert(name, index) != index {
    @complain(:routine_name, line, :duplicate_name(name))
  }

  @code.routines.push(Routine {
    name,
    start: @code.instructions.size,
    end: @code.instructions.size,
  })

  @routine_line = line
  @is_routine_marked = has_mark
  @is_label_marked = false
}

fn Assembler.add_label(edit self, label: Word, line: Int, has_mark: Bool) {
  from label

  @is_label_marked = has_mark
  known = @labels.size
  @labels[label] = @code.instructions.size
  if @labels.size == known {
    fail SourceError { line, mistake: :duplicate_name(label.utf8_lossy()) }
  }
}

fn Assembler.add_instruction(edit self, words: [Word], line: Int, has_mark: Bool) {
  from words

  index = @code.instructions.size
  @code.lines.push(line)
  @code.is_marked.push(has_mark or @is_label_marked or @is_routine_marked)
  instruction = read_instruction(words) catch mistake {
    @complain_of(index, mistake)
    Instruction.halt
  }

  @code.instructions.push(instruction)
  match instruction {
    :jump(_) | :branch(..) =>
      @jumps.push(Reference { instruction: index, name: words[words.size - 1] })
    :call(_) => @calls.push(Reference { instruction: index, name: words[1] })
    else => {}
  }
}

fn Assembler.end_routine(edit self) {
  if @code.routines.is_empty() { return }
  end = @code.instructions.size
  for index in 0..@jumps.size {
    jump = @jumps[index]
    match @labels.get(jump.name) {
      some(target) => set_target(edit @code.instructions[jump.instruction], target)
      none => @complain_of(jump.instruction, :unknown_label(jump.name.utf8_lossy()))
    }
  }

  edit routine = @code.routines[@code.routines.size - 1]
  routine.end = end
  if routine.start == end
      or @code.instructions[end - 1].can_fall_through()
      or @labels.any((_, index) => index == end) {
    @complain(:routine_end(end), @routine_line, :unfinished_routine(routine.name))
  }

  // Clearing a map takes as long as it ever was large.
  if @labels.size > 64 { @labels = Map() } else { @labels.clear() }
  @jumps.clear()
}

fn Assembler.resolve_calls(edit self) {
  for index in 0..@calls.size {
    call = @calls[index]
    match @code.routine_indexes.get(call.name.utf8_lossy()) {
      some(routine) => set_target(edit @code.instructions[call.instruction], routine)
      none => @complain_of(call.instruction, :unknown_routine(call.name.utf8_lossy()))
    }
  }
}

fn set_target(edit instruction: Instruction, found: Size) {
  if edit instruction is :jump(target) | :branch(_, _, _, target) | :call(target) { target = found }
}

// A jump or a call gets a target of 0 for now.
inline fn read_instruction(words: [Word]) -> Instruction {
  match words {
    [to, "=", from] => read_move(to, from)
    [to, "=", left, symbol, right] => {
      operator = operator_named(symbol) else fail Mistake.unknown_instruction
      :compute(read_register(to), read_register(left), operator, read_operand(right))
    }
    ["if", left, symbol, right, "goto", _] => {
      comparison = comparison_named(symbol) else fail Mistake.unknown_instruction
      :branch(read_register(left), comparison, read_operand(right), 0)
    }
    ["goto", _] => :jump(0)
    ["call", _] => :call(0)
    ["return"] => :leave
    ["halt"] => :halt
    else => fail Mistake.unknown_instruction
  }
}

// An operator's first byte tells it from the others.
const operators_by_byte: List<Operator?> =
  List.filled_by(256, byte => Operator.all.first_where(each => each.symbol[0] == byte))

inline fn operator_named(symbol: Word) -> Operator? {
  operator = try operators_by_byte[symbol[0]]
  is_shift = operator is :shift_left | :shift_right
  if symbol.size == 1 + Int(is_shift) and symbol[symbol.size - 1] == symbol[0] {
    operator
  } else {
    none
  }
}

inline fn comparison_named(symbol: Word) -> Comparison? {
  match symbol {
    "==" => :equal
    "!=" => :unequal
    "<" => :less
    "<=" => :at_most
    ">" => :greater
    ">=" => :at_least
    else => none
  }
}

inline fn read_move(to: Word, from: Word) -> Instruction {
  if inside_brackets(to) is some(address) {
    :store(read_operand(address), read_register(from))
  } else if inside_brackets(from) is some(address) {
    :load(read_register(to), read_operand(address))
  } else {
    :set(read_register(to), read_operand(from))
  }
}

fn inside_brackets(word: Word) -> Word? { (try word.strip_prefix("[")).strip_suffix("]") }

inline fn read_register(word: Word) -> Register {
  register_named(word) else fail Mistake.not_a_register(word.utf8_lossy())
}

inline fn read_operand(word: Word) -> Operand {
  if register_named(word) is some(register) { return :register(register) }
  :constant(word.to_int() else fail Mistake.not_an_operand(word.utf8_lossy()))
}

inline fn register_named(word: Word) -> Register? {
  digits = try word.strip_prefix("r")
  if digits.size is not 1..=2 { return Register.of(try digits.to_u64()) }

  // With one digit, the first and the last are the same.
  first = Int(digits[0]) - '0'
  last = Int(digits[digits.size - 1]) - '0'
  if 0 <= first <= 9 and 0 <= last <= 9 {
    Register.of(10 * first * (digits.size - 1) + last)
  } else {
    none
  }
}
