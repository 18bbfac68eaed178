import ../machine/assembler { assemble }
import ./blocks { split }

// Names each edge by the line that it leaves from.
fn guesses(source: Str) -> List<Text> {
  code = assemble(source)
  flow = split(code, code.routines[0])
  var named = List<Text>()
  for index, frequency in guess_frequencies(flow) {
    edge = flow.edges[index]
    if edge.kind == :enter { continue }
    line = code.lines.at(flow.blocks[edge.from].end - 1)
    named.push("{line} {edge.kind.name} {frequency.to_fixed(2)}")
  }

  named
}

test "each level of nesting is ten times as busy, and what follows a loop isn't" {
  expect guesses("""
    routine f
    outer:
      if r1 == 0 goto done
    inner:
      if r2 == 0 goto inner
      goto outer
    done:
      return
    """)
    == [
      "3 jump 1.00",
      "3 fall_through 9.00",
      "5 jump 81.00",
      "5 fall_through 9.00",
      "6 jump 9.00",
      "8 leave 1.00",
    ]
}

test "a loop's exits share its entries, even when they lead straight into the next loop" {
  expect guesses("""
    routine f
    first:
      if r1 == 0 goto second
      if r2 == 0 goto first
    second:
      if r3 == 0 goto second
      return
    """)
    == [
      "3 jump 0.50",
      "3 fall_through 9.50",
      "4 jump 9.00",
      "4 fall_through 0.50",
      "6 jump 9.00",
      "6 fall_through 1.00",
      "7 leave 1.00",
    ]
}

test "a branch to a halt is rare" {
  expect guesses("routine f\nif r1 == 0 goto ok\nhalt\nok:\nreturn")
    == ["2 jump 0.99", "2 fall_through 0.01", "5 leave 0.99"]
}

test "a thousand nested loops still get finite guesses" {
  var source = "routine f\n"
  for level in 0..1000 { source.add("at{level}:\nr1 = r1 + 1\n") }
  for level in reverse 0..1000 { source.add("if r1 == 0 goto at{level}\n") }
  source.add("return")
  code = assemble(source)
  expect guess_frequencies(split(code, code.routines[0]))
    .all(guess => guess.is_finite() and guess >= 0.0)
}
