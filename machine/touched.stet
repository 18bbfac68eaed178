// Lists the counters that a short run touched, from the routines that it noted. A merge goes by the
// list, and skips the other counters.
import ./interpreter { Count }
import ./ops { LinkedRoutine }
import ./sparse { block_size, is_blank }

// The counters in these routines whose counts aren't 0, in rising order. `routines` has indexes
// into `linked`.
pub fn nonzero_counters(
  linked: [LinkedRoutine],
  take routines: List<u32>,
  counts: [Int],
) -> List<u32> {
  claim every i in 0..result.size {
    every j in 0..i { result[j] < result[i] }
  }

  claim every counter in 0..counts.size {
    if counts[counter] != 0 and any_has_counter(linked, old routines, counter) {
      result.any(each => each == counter)
    }
  }

  sort_distinct(edit routines)
  var counters = list_counters(linked, routines, counts)

  // The linker numbers them so that this finds nothing to do, but a merge mustn't depend on that.
  sort_distinct(edit counters)
  counters
}

// Those on the ways into the routines, and then their others.
fn list_counters(linked: [LinkedRoutine], routines: [u32], counts: [Int]) -> List<u32> {
  claim every counter: u32 {
    if counts.get(counter) != 0 and any_has_counter(linked, routines, counter) {
      result.has(counter)
    }
  }

  var counters = routines.filter_map(index => linked[index].entry_counter)
  counters.retain(counter => counts[counter] != 0)
  counters.reserve(
    routines.sum(index => Int(linked[index].end_counter - linked[index].first_counter))
  )

  spec entries = counters

  // So far, the list has those on the routines' ways in.
  prove every index in routines {
    if linked[index].entry_counter is some(counter) {
      counts.get(counter) == 0 or entries.has(counter)
    }
  }

  for done, index in routines {
    // The list keeps the entry counters, and gains the others of each routine that's done.
    invariant every counter: u32 {
      if entries.has(counter)
          or (counts.get(counter) != 0 and any_has_counter(linked, routines[..done], counter)) {
        counters.has(counter)
      }
    }

    routine = linked[index]
    list_nonzero(counts, routine.first_counter, routine.end_counter, edit counters)
  }

  counters
}

// Lists the counters in first..end that aren't 0.
simd fn list_nonzero(counts: [Int], first: u32, end: u32, edit listed: List<u32>) {
  require end <= counts.size
  claim every counter: u32 {
    listed.has(counter)
      == ((old listed).has(counter) or (first <= counter < end and counts[counter] != 0))
  }

  for start in Int(first)..end by block_size {
    stop = min(start + block_size, Int(end))
    if is_blank(counts[start..stop]) { continue }
    for counter in start..stop {
      if counts[counter] != 0 { listed.push(u32(counter)) }
    }
  }
}

fn sort_distinct(edit numbers: List<u32>) {
  claim every i in 0..numbers.size {
    every j in 0..i { numbers[j] < numbers[i] }
  }

  claim every number in old numbers { numbers.has(number) }

  numbers.sort()
  numbers.dedup()
}

// The list is in rising order, and leaves out only counters that are 0.
pub spec fn lists_every_nonzero(touched: [u32], counters: [Count]) -> Bool {
  (every i in 0..touched.size {
    touched[i] < counters.size and every j in 0..i { touched[j] < touched[i] }
  })
    and every index in 0..counters.size {
      counters[index] == 0 or touched.any(each => each == index)
    }
}

// The list is in rising order, and leaves out only counters that haven't changed.
pub spec fn lists_changes(touched: [u32], before: [Count], after: [Count]) -> Bool {
  before.size == after.size
    and (every i in 0..touched.size {
      touched[i] < after.size and every j in 0..i { touched[j] < touched[i] }
    })
    and every index in 0..after.size {
      after[index] == before[index] or touched.any(each => each == index)
    }
}

pub spec fn has_counter(routine: LinkedRoutine, counter: Int) -> Bool {
  (routine.entry_counter is some(entering) and entering == counter)
    or routine.first_counter <= counter < routine.end_counter
}

pub spec fn any_has_counter(linked: [LinkedRoutine], routines: [u32], counter: Int) -> Bool {
  any index in routines {
    linked.get(index) is some(routine) and has_counter(routine, counter)
  }
}
