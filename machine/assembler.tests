const sample = """
  # Each kind of instruction.
  routine main
    r1 = -5
  again:
    r2 = r1 << r15  # A comment.
    r3 = [r2]
    [7] = r3
    if r3 >= 0 goto again
    call stop
    return

  routine stop
    goto again
  again:
    halt
  """

test "each kind of instruction is read, and labels belong to their routine" {
  assembled = assemble(sample)
  expect assembled.instructions == [
    :set(1, :constant(-5)),
    :compute(2, 1, :shift_left, :register(15)),
    :load(3, :register(2)),
    :store(:constant(7), 3),
    :branch(3, :at_least, :constant(0), 1),
    :call(1),
    :leave,
    :jump(8),
    :halt,
  ]

  expect assembled.lines == [3, 5, 6, 7, 8, 9, 10, 13, 15]
  expect assembled.routines
    == [Routine { name: "main", start: 0, end: 7 }, Routine { name: "stop", start: 7, end: 9 }]
}

expect assemble(sample.replace("\n", "\r\n").replace(" ", "\t")) == assemble(sample)
expect assemble("").routines.is_empty()

fn complaint(source: Str) -> Text {
  _ = assemble(source) catch error { return "{error}" }
  "accepted"
}

test complaint {
  "return"                                   => "line 1: this comes before the first routine"
  "routine f\nr1=2"                          => "line 2: this isn't an instruction (its parts need spaces between them)"
  "routine f\nr16 = 2"                       => "line 2: r16 isn't one of the registers r0 to r15"
  "routine f\n[1] = [2]"                     => "line 2: [2] isn't one of the registers r0 to r15"
  "routine f\nr1 = two"                      => "line 2: two isn't a register or a 64-bit number"
  "routine f\nx:\nx:\nreturn"                => "line 3: the name x is already in use"
  "routine f\nreturn\nroutine f\nreturn"     => "line 3: the name f is already in use"
  "routine f\nx:\nreturn\nroutine g\ngoto x" => "line 5: this routine has no label x"
  "routine f\ncall g\nreturn"                => "line 2: there's no routine g"
  "routine f"                                => "line 1: routine f has to end with return, halt or goto"
  "routine f\ncall f"                        => "line 1: routine f has to end with return, halt or goto"
  "routine f\ngoto x\nx:"                    => "line 1: routine f has to end with return, halt or goto"
}

test "an unknown operator or comparison is refused" {
  line = each("r1 = r1 ** 2", "if r1 <> 2 goto x")
  expect assemble("routine f\nx:\n{line}\nhalt") fails SourceError {
    line: 3,
    mistake: :unknown_instruction,
  }
}

test "code is accepted up to the limit on instructions" {
  expect assemble(sample, max_instructions: 9) succeeds
  expect assemble(sample, max_instructions: 8) fails SourceError {
    line: 15,
    mistake: :too_many_instructions,
  }
}
