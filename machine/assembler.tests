import random { Rng }
import ../tests/plain_assembler
import ../tests/samples

const sample = """
  # Each kind of instruction.
  routine main
    r1 = -5
  again:
    r2 = r1 << r15  # A comment.
    r3 = [r2]
    [7] = r3
    if r3 >= 0 goto again
    call stop
    return

  routine stop
    goto again
  again:
    halt
  """

test "each kind of instruction is read, and labels belong to their routine" {
  assembled = assemble(sample)
  expect assembled.instructions == [
    :set(1, :constant(-5)),
    :compute(2, 1, :shift_left, :register(15)),
    :load(3, :register(2)),
    :store(:constant(7), 3),
    :branch(3, :at_least, :constant(0), 1),
    :call(1),
    :leave,
    :jump(8),
    :halt,
  ]

  expect List.filled_by(9, index => assembled.lines.at(index)) == [3, 5, 6, 7, 8, 9, 10, 13, 15]
  expect assembled.routines
    == [Routine { name: "main", start: 0, end: 7 }, Routine { name: "stop", start: 7, end: 9 }]
}

expect assemble(sample.replace("\n", "\r\n").replace(" ", "\t")) == assemble(sample)
expect assemble("").routines.is_empty()

fn marked_lines(source: Str) -> List<Int> {
  assembled = assemble(source)
  List
    .filled_by(assembled.instructions.size, index => index)
    .filter(index => assembled.is_marked[index])
    .map(index => assembled.lines.at(index))
}

test marked_lines {
  "routine f\nhalt # nocover\nhalt"                                => [2]
  "routine f\n# nocover\nhalt"                                     => []
  "routine f\nhalt\na: # nocover\nhalt\nhalt\nb:\nhalt"            => [4, 5]
  "routine f\na: # nocover\nb:\nhalt"                              => []
  "routine f\na: # nocover\n# no\n\nhalt # no"                     => [5]
  "routine f\na: # nocover\nhalt\nroutine g\nhalt"                 => [3]
  "routine f # nocover\ncall g\na:\nhalt\nroutine g\ncall f\nhalt" => [2, 4]
}

test "a mark's first word is exactly nocover, wherever in the source its line is" {
  gap = " ".repeat(each(0, 1, 55, 70))
  after = each("", "\n", "\r\n", "\n" + " ".repeat(70), "\nnocover:\nhalt" + " ".repeat(70))
  for comment in ["#nocover", "# nocover", "#\t nocover\tsince", "# nocover # why"] {
    expect marked_lines("routine f\nhalt{gap}{comment}{after}") == [2]
  }

  for comment in [
    "#", "# nocoverage", "# nocover:", "# nocover#", "# NOCOVER", "# a nocover", "## nocover",
    "# a # nocover",
  ] {
    expect marked_lines("routine f\nhalt{gap}{comment}{after}") == []
  }
}

fn complaint(source: Str) -> Text {
  _ = assemble(source) catch error { return "{error}" }
  "accepted"
}

test complaint {
  "return"                                   => "line 1: this comes before the first routine"
  "routine f\nr1=2"                          => "line 2: this isn't an instruction (its parts need spaces between them)"
  "routine f\nr16 = 2"                       => "line 2: r16 isn't one of the registers r0 to r15"
  "routine f\n[1] = [2]"                     => "line 2: [2] isn't one of the registers r0 to r15"
  "routine f\nr1 = two"                      => "line 2: two isn't a register or a 64-bit number"
  "routine f\nx:\nx:\nreturn"                => "line 3: the name x is already in use"
  "routine f\nreturn\nroutine f\nreturn"     => "line 3: the name f is already in use"
  "routine f\nx:\nreturn\nroutine g\ngoto x" => "line 5: this routine has no label x"
  "routine f\ncall g\nreturn"                => "line 2: there's no routine g"
  "routine f"                                => "line 1: routine f has to end with return, halt or goto"
  "routine f\ncall f"                        => "line 1: routine f has to end with return, halt or goto"
  "routine f\ngoto x\nx:"                    => "line 1: routine f has to end with return, halt or goto"
}

test "an unknown operator or comparison is refused" {
  line = each("r1 = r1 ** 2", "if r1 <> 2 goto x")
  expect assemble("routine f\nx:\n{line}\nhalt") fails SourceError {
    line: 3,
    mistake: :unknown_instruction,
  }
}

test "code is accepted up to the limit on instructions" {
  expect assemble(sample, max_instructions: 9) succeeds
  expect assemble(sample, max_instructions: 8) fails SourceError {
    line: 15,
    mistake: :too_many_instructions,
  }
}

fn expect_plain_answer(source: Str, max_instructions: Size = 1000) {
  expected = plain_assembler.assemble(source, max_instructions) catch wanted {
    _ = assemble(source, max_instructions) catch error {
      expect error == wanted
      return
    }

    panic("this should have been refused: {wanted}")
  }

  expect assemble(source, max_instructions) == expected
}

const odd_words: List<Text> = [
  "r",
  "r007",
  "r00",
  "r15",
  "r16",
  "r1:",
  "r+1",
  "r/",
  "r:",
  "+5",
  "-0",
  "9223372036854775808",
  "[]",
  "[r1]",
  "[",
  "<",
  "<<",
  "<>",
  "<<<",
  "++",
  "=",
  "==",
  "!",
  "if",
  "goto",
  "call",
  "routine",
  "return",
  ":",
  "at0",
  "at0:",
  "f1",
  "é",
  "\u{b}",
  "\u{feff}",
  "#",
  "",
]

test "each odd word is read as the plain assembler reads it, wherever it is" {
  line =
    each("r1 = r2", "r1 = r2 + 3", "if r1 < r2 goto at0", "goto at0", "call f", "routine g", "x:")
  for index in 0..line.words().count() {
    for odd in odd_words {
      var words = line.words().map(word => "{word}")
      words[index] = odd
      for padding in ["", " ".repeat(70)] {
        expect_plain_answer("routine f\nat0:\n{words.join(" ")}\nhalt{padding}")
      }
    }
  }
}

// Changes the spacing of every line, and spoils a few.
fn untidy(source: Str, edit rng: Rng) -> Text {
  mistake_chance = [0.0, 0.01, 0.1][rng.below(3)]
  var text: Text = if rng.chance(0.1) { "\u{feff}" } else { "" }
  for line in source.lines() {
    if rng.chance(mistake_chance) { continue }
    for word in line.words() {
      text.add([" ", " ", "\t", " \u{c}\r"][rng.below(4)])
      if rng.chance(0.05) { text.add(" ".repeat(rng.below(70))) }
      text.add(if rng.chance(mistake_chance) { odd_words[rng.below(odd_words.size)] } else { word })
    }

    if rng.chance(0.1) {
      text.add("#{" ".repeat(rng.below(3))}nocover{" ".repeat(rng.below(2))}")
    }

    if rng.chance(0.2) { text.add("#{"é # r1".repeat(rng.below(12))}") }
    text.add(["\n", "\r\n", "\n\n"][rng.below(3)])
    if rng.chance(mistake_chance) { text.add("{line}\n") }
  }

  text
}

test "untidy source gives the plain assembler's code, or its complaint" (seed: u64) {
  var rng = random.new(seed)
  for _ in 0..10 {
    source = untidy(samples.random_source(edit rng), edit rng)
    expect_plain_answer(source, if rng.chance(0.1) { rng.below(30) } else { 1000 })
  }
}

test "any text gives the plain assembler's answer" (text: Text) {
  expect_plain_answer(text)
  expect_plain_answer("routine f\n{text}\nhalt")
}

test "of several mistakes, the one that's reported is the plain assembler's" {
  lines = ["routine f", "routine g", "x:", "goto x", "goto y", "call h", "r1 = ?", "r1 = 1", "halt"]
  first = each(0..lines.size)
  for second in lines {
    for third in lines {
      for fourth in lines {
        expect_plain_answer("routine f\n{lines[first]}\n{second}\n{third}\n{fourth}")
      }
    }
  }
}
