import ./code { max_instructions }

type Routine = u32 where it < max_instructions

test "stubs have just the routines that were added" (added: List<Routine>, others: List<u32>) {
  var stubs = Stubs(added.size)
  for routine in added { stubs.add(routine) }
  expect added.all(routine => stubs.has(routine))
  for other in others {
    expect stubs.has(other) == added.any(routine => routine == other)
  }
}

test "routines that share a home all fit, even if it's the last" {
  count = each(1, 2, 9)
  var stubs = Stubs(count)
  home = each(0, stubs.slots.size / 2 - 1)
  sharing =
    List.filled_by(2000, at => u32(at)).filter(each => home_of(each, stubs.slots.size) == home)
  for routine in sharing[..count] { stubs.add(routine) }
  expect sharing.size > count and sharing.filter(routine => stubs.has(routine)) == sharing[..count]
}
