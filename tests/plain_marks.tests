// Finds what `nocover` comments cover, by looking ahead from each one. It shares no code with the
// package.

// The numbers of the lines that a mark covers, whether or not they hold instructions.
pub fn marked_lines(source: Str) -> Set<Int> {
  lines = [""] + source.trim_prefix("\u{feff}").lines()
  var marked = Set<Int>()
  for line, text in lines {
    comment = text.cut('#').1 else continue
    if comment.words().list() is not ["nocover", ..] { continue }
    marked.add(line)
    if not is_routine(text) and not is_label(text) { continue }
    for later in line + 1..lines.size {
      if is_routine(lines[later]) or (is_label(text) and is_label(lines[later])) { break }
      marked.add(later)
    }
  }

  marked
}

fn is_routine(text: Str) -> Bool { text.cut('#').0.words().list() is ["routine", _] }

fn is_label(text: Str) -> Bool {
  text.cut('#').0.words().list() is [word] and word.ends_with(":")
}
