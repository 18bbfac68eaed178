import random
import ../machine/assembler { assemble }
import ../tests/plain_paths
import ../tests/samples
import ./plan { few_counters, make_plan }

fn unreachable_lines(source: Str) -> List<Int> {
  code = assemble(source)
  is_reachable = reachable_instructions(make_plan(code, few_counters))
  List
    .filled_by(code.lines.size(), at => at)
    .filter(at => not is_reachable[at])
    .map(at => code.lines.at(at))
}

test unreachable_lines {
  ""                                => []
  "routine f\nreturn\nr1 = 1\nhalt" => [3, 4]
  "routine f\nx:\nif r1 == r1 goto x\nreturn" => []
  "routine f\ncall g\nreturn\nroutine g\nreturn" => []
  "routine f\ncall g\nreturn\nroutine g\nhalt\nreturn" => [3, 6]
  "routine f\ncall g\nreturn\nroutine g\nx:\ngoto x" => [3]
  "routine f\ncall f\nreturn"       => [3]
  "routine f\nif r1 == 0 goto x\ncall f\nr1 = 1\nx:\nreturn" => []
  "routine f\ncall g\nreturn\nroutine g\ncall f\nreturn" => [3, 6]
}

test "the lines that can be reached are those that the plain search finds" (seed: u64) {
  var rng = random.new(seed)
  for _ in 0..10 {
    source = samples.wide_source(edit rng, 1 + rng.below(8))
    reached = plain_paths.reachable_lines(source)
    lines = assemble(source).lines
    expect unreachable_lines(source)
      == List.filled_by(lines.size(), at => lines.at(at)).filter(line => not reached.has(line))
  }
}
