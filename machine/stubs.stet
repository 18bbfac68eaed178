// The routines whose calls come straight back.

// Marks a slot that has no routine.
const free = u32.max_value()

// A hash table of routines' indexes. Every call that a run makes looks in it, and a Set would take
// half as long again as the call.
pub type Stubs { pub readonly routines: ProofOnly<List<u32>>, slots: List<u32> }
  claim every routine: u32 {
    @routines.has(routine) == (routine != free and @slots.has(routine))
  }

  // No slot is free between a routine's home and the routine.
  claim every at, routine in @slots {
    if routine != free {
      home_of(routine, @slots.size) <= at
        and every earlier in home_of(routine, @slots.size)..at { @slots[earlier] != free }
    }
  }

// With most slots free, a search nearly always ends at the first.
const slots_per_routine = 16

// It has room for `capacity` routines.
pub fn Stubs.new(capacity: Size = 0) -> Stubs {
  claim result.routines.is_empty()

  Stubs { routines: proof_only([]), slots: List.filled(slots_per_routine * capacity, free) }
}

pub fn Stubs.add(edit self, routine: u32) {
  require routine != free
  claim every each: u32 {
    @routines.has(each) == (each == routine or (old @routines).has(each))
  }

  var at = home_of(routine, @slots.size)
  while @slots[at] != free and @slots[at] != routine { at += 1 }
  @slots[at] = routine
  @routines = proof_only(@routines + [routine])
}

pub inline fn Stubs.has(self, routine: u32) -> Bool {
  // The interpreter's handlers stop for just the calls that are stubbed.
  claim result == @routines.has(routine)

  if @slots.is_empty() { return false }
  var at = home_of(routine, @slots.size)
  while at < @slots.size and @slots[at] != free {
    if @slots[at] == routine { return true }
    at += 1
  }

  false
}

// Multiplying by 2^32 over the golden ratio spreads out indexes that are evenly spaced. Every home
// is in the first half of the slots, so there's a free one after it even if all routines share it.
fn home_of(routine: u32, slot_count: Size) -> Size {
  Size((u64(routine *% 0x9e37_79b1) *% u64(slot_count)) >> 33)
}
