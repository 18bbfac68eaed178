// Finds the lines that a path leads to, by going over the source text until nothing changes. It
// shares no code with the package.

// The numbers of the lines that a path leads to, whether or not they hold instructions.
pub fn reachable_lines(source: Str) -> Set<Int> {
  lines = words_by_line(source)
  var reached = Set<Int>(), returning = Set<Str>()
  loop {
    known = reached.size + returning.size
    var routine: Str = ""
    for line, words in lines {
      if words is ["routine", name] {
        routine = name
        reached.add(line)
      }

      if not reached.has(line) { continue }
      if words is [.., "goto", _] { reached.add(jump_target(lines, line)) }
      match words {
        ["return"] => returning.add(routine)
        ["halt"] | ["goto", _] => {}
        ["call", name] if not returning.has(name) => {}
        else => reached.add(line + 1)
      }
    }

    if reached.size + returning.size == known { return reached }
  }
}

// Line 0 is empty, so that a line's number is its index.
pub fn words_by_line(source: Str) -> List<List<Str>> {
  ([""] + source.lines()).map(text => text.cut('#').0.words().list())
}

// The line of the label that this line's `goto` names.
pub fn jump_target(lines: [List<Str>], line: Int) -> Int {
  label = "{lines[line][lines[line].size - 1]}:"
  var at = line
  while lines[at] is not ["routine", _] { at -= 1 }
  while not (lines[at] is [word] and word == label) { at += 1 }
  at
}
