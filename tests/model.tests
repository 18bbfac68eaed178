// A slow, plain machine that runs source text a line at a time, and counts every line and every
// branch directly. It shares no code with the package.
import ./plain_paths

// The counts are by line number, and a line that's missing has a count of 0.
pub data Tally {
  reached: Map<Int, Int> = Map(),
  jumped: Map<Int, Int> = Map(),
  fell_through: Map<Int, Int> = Map(),
  entered: Map<Text, Int> = Map(),
}

pub data Model {
  registers: List<Int>,
  memory: List<Int>,
  fuel: Int,
  call_depth: Int,
  stubs: List<Text> = [],
  waiting_lines: List<Int> = [],
}

// Returns the name of the outcome. Afterward, `waiting_lines` has the lines that never finished.
pub fn Model.run(edit self, source: Str, routine: Str, edit tally: Tally) -> Text {
  lines = [""] + source.lines().map(line => line.cut('#').0.trim())
  tally.entered.increment(routine)
  var line = find_after(lines, 0, "routine {routine}")
  loop {
    line += 1
    words = lines[line].words().list()
    if words.is_empty() or lines[line].ends_with(":") { continue }
    tally.reached.increment(line)
    if @reason_to_stop(words) is some(reason) {
      @waiting_lines.push(line)
      return reason
    }

    if words is ["call", name] and @stubs.has(name) and not can_go_on(source, lines, line) {
      @waiting_lines.push(line)
      return "halted"
    }

    if words[0] is "goto" | "if" | "call" { @fuel -= 1 }
    match words {
      ["return"] => line = @waiting_lines.pop() else return "returned"
      ["call", name] if @stubs.has(name) => {}
      ["call", name] => {
        tally.entered.increment(name)
        @waiting_lines.push(line)
        line = find_after(lines, 0, "routine {name}")
      }
      ["goto", label] => line = find_label(lines, line, label)
      ["if", left, symbol, right, "goto", label] => if holds(@value(left), symbol, @value(right)) {
        tally.jumped.increment(line)
        line = find_label(lines, line, label)
      } else {
        tally.fell_through.increment(line)
      }
      [to, "=", from] => @assign(to, @value(from))
      [to, "=", left, symbol, right] => @assign(to, calculate(@value(left), symbol, @value(right)))
      else => panic("the model only runs valid code")
    }
  }
}

fn Model.reason_to_stop(self, words: [Str]) -> Text? {
  if words[0] == "halt" { return "halted" }
  if words[0] is "goto" | "if" | "call" and @fuel == 0 { return "out_of_fuel" }
  if words is ["call", name] and not @stubs.has(name) and @waiting_lines.size == @call_depth {
    return "too_deep"
  }

  if words is [_, "=", _, "/" | "%", right] and @value(right) == 0 { return "divided_by_zero" }
  for word in words {
    if word.starts_with("[") and not 0 <= @address(word) < @memory.size { return "bad_address" }
  }

  none
}

// Whether a path leads to the instruction after this line.
fn can_go_on(source: Str, lines: [Str], line: Int) -> Bool {
  var next = line + 1
  while lines[next].is_empty() or lines[next].ends_with(":") { next += 1 }
  plain_paths.reachable_lines(source).has(next)
}

fn Model.address(self, word: Str) -> Int { @value(word[1..word.size - 1]) }

fn Model.value(self, word: Str) -> Int {
  if word.starts_with("[") { return @memory[@address(word)] }
  if word.starts_with("r") { @registers[number(word[1..])] } else { number(word) }
}

fn Model.assign(edit self, word: Str, value: Int) {
  if word.starts_with("[") {
    @memory[@address(word)] = value
  } else {
    @registers[number(word[1..])] = value
  }
}

fn number(word: Str) -> Int { word.to_int() else panic("the model only runs valid code") }

fn find_after(lines: [Str], start: Int, wanted: Str) -> Int {
  start + (lines[start..].find(wanted) else panic("the model only runs valid code"))
}

fn find_label(lines: [Str], line: Int, label: Str) -> Int {
  var start = line
  while not lines[start].starts_with("routine ") { start -= 1 }
  find_after(lines, start, "{label}:")
}

fn holds(left: Int, symbol: Str, right: Int) -> Bool {
  if left < right {
    symbol is "<" | "<=" | "!="
  } else if left > right {
    symbol is ">" | ">=" | "!="
  } else {
    symbol is "==" | "<=" | ">="
  }
}

fn calculate(left: Int, symbol: Str, right: Int) -> Int {
  wide = i128(left)
  power = i128(1) << right.floor_mod(64)
  Int.wrap(match symbol {
    "+" => wide + right
    "-" => wide - right
    "*" => wide * right
    "/" => wide / right
    "%" => wide % right
    "&" => left & right
    "|" => left | right
    "^" => left ^ right
    "<<" => wide * power
    ">>" => wide.floor_div(power)
    else => panic("the model only runs valid code")
  })
}
