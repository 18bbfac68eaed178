// The routines whose calls come straight back.

// `filter` has a bit for each routine's index, modulo 64. So most calls are known not to be stubbed
// without a lookup, and all of them are if there are no stubs.
pub type Stubs { pub readonly routines: Set<u32> = Set(), pub readonly filter: u64 = 0 }
  // The interpreter's handlers stop for just the calls that are stubbed.
  claim every routine: u32 { may_be_stubbed(@filter, routine) == @routines.has(routine) }

pub fn Stubs.new() -> Stubs {
  claim result.routines.is_empty()

  Stubs {}
}

pub fn Stubs.add(edit self, routine: u32) {
  claim every each: u32 {
    @routines.has(each) == (each == routine or (old @routines).has(each))
  }

  @routines.add(routine)
  @filter |= u64(1) << (routine & 63)
}

pub fn may_be_stubbed(filter: u64, routine: u32) -> Bool { (filter >> (routine & 63)) & 1 == 1 }
