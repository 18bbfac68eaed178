// Splits source text into lines and words.

// Most lines end, or start their comment, within this many bytes.
const window_size = 64

// Puts the first line's words in `words`, without its comment. Returns what follows that line's
// first `#`, which is empty if it has none, and then the lines after it.
pub inline fn split_line(take text: [u8], edit words: List<[u8]>) -> ([u8], [u8]) {
  words.clear()
  if text.size < window_size { return split_any_line(text, edit words) }
  window = text[..window_size]
  ends = bits_where(window, byte => (byte == '\n') | (byte == '#'))
  if ends == 0 { return split_any_line(text, edit words) }

  // A bit is set in `edges` where a word starts, and just past where it ends.
  end = ends.trailing_zeros()
  letters = ~bits_where(window, byte => byte.is_space()) & ((u64(1) << end) - 1)
  var edges = letters ^ (letters << 1)
  while edges != 0 {
    start = edges.trailing_zeros()
    edges &= edges - 1
    words.push(text[start..edges.trailing_zeros()])
    edges &= edges - 1
  }

  if text[end] == '\n' { return ("", text[end + 1..]) }
  (comment, rest) = text[end + 1..].cut('\n')
  (comment, rest else "")
}

fn split_any_line(take text: [u8], edit words: List<[u8]>) -> ([u8], [u8]) {
  (line, rest) = text.cut('\n')
  (statement, comment) = line.cut('#')
  for word in statement.words() { words.push(word) }
  (comment else "", rest else "")
}

inline fn bits_where(window: [u8], is_wanted: fn(u8) -> Bool) -> u64 {
  require window.size == window_size

  var found: u64 = 0
  for at in 0..window_size {
    found |= if is_wanted(window[at]) { u64(1) << at } else { 0 }
  }

  found
}
