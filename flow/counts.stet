// What runs leave behind, and how it adds up. Every other count is a sum of multiples of these
// numbers, so runs can be merged first and solved once.
import bytes { Bytes }
import crc
import ../machine/interpreter { Count, Ending }
import ../machine/touched { lists_every_nonzero }
import ./sums { add_all, all_fit }

// Stands for some code and the places of its counters.
pub type Fingerprint = [u8; 32]

pub type Positive = Int where it > 0

// `stops` says how often each instruction was left unfinished when a run ended. It's filled in from
// the call stack at that moment, so it costs nothing while the code runs.
pub type Counts {
  pub readonly fingerprint: Fingerprint,
  pub readonly counters: List<Count>,
  pub readonly stops: Map<u32, Positive>,
  // A short run lists the only counters that it can have touched, so that merging skips the rest.
  touched: List<u32>? = none,
  // Whether check_room has found the counts small since they were last merged.
  has_room: Bool = false,
}
  // A merge never skips a counter that has something in it, or adds one twice.
  claim if @touched is some(touched) { lists_every_nonzero(touched, @counters) }

pub Counts is Equal {
  fn equals(self, other: Self) -> Bool {
    // Many tests compare totals, and would pass with an `==` that overlooked a count.
    claim result == has_same_counts(self, other)

    @fingerprint == other.fingerprint and @counters == other.counters and @stops == other.stops
  }
}

pub type CountsError = different_code | too_large | damaged

pub CountsError is Shown {
  fn text(self) -> Text {
    match self {
      :different_code => "these counts come from different code"
      :too_large => "a count doesn't fit in 63 bits"
      :damaged => "these counts are damaged"
    }
  }
}

pub fn counts_of_run(
  fingerprint: Fingerprint,
  take counters: List<Count>,
  unfinished: [u32],
  take touched: List<u32>? = none,
) -> Counts {
  proved require if touched is some(listed) { lists_every_nonzero(listed, counters) }
  claim result.fingerprint == fingerprint and result.counters == old counters

  var stops = Map<u32, Positive>()
  count_stops(edit stops, unfinished)
  Counts { fingerprint, counters, stops, touched }
}

// Refuses counts unless they're from the code that has this fingerprint and this many counters.
pub inline fn check_code(counts: Counts, fingerprint: Fingerprint, counter_count: Size)
    fails CountsError {
  if counts.fingerprint != fingerprint or counts.counters.size != counter_count {
    fail :different_code
  }
}

// Adds another run's counts, or another total, to these. If it fails, they're left as they were.
pub fn Counts.merge(edit self, other: Counts) fails CountsError {
  spec before = old self

  claim never panics
  claim (fails :different_code) == not is_same_code(before, other)
  claim if fails { identical(self, before) }
  claim succeeds == (is_same_code(before, other) and sums_fit(before, other))
  claim if succeeds { is_sum(self, before, other) and not @has_room }

  check_code(other, @fingerprint, @counters.size)
  if other.touched is some(touched) {
    for index in touched {
      if other.counters[index] > Int.max_value() - @counters[index] { fail :too_large }
    }
  } else if not all_fit(@counters, other.counters) {
    fail :too_large
  }

  for instruction, count in other.stops {
    if count > Int.max_value() - (@stops.get(instruction) else 0) { fail :too_large }
  }

  // A release under `must not panic` needs this step to see that no sum below overflows. It can't
  // see that if a helper has a `proved require`, so they have none.
  prove sums_fit(self, other)
  @touched = none
  @has_room = false
  add_counters(edit @counters, other)
  add_stops(edit @stops, other.stops)
}

fn add_stops(edit stops: Map<u32, Positive>, more: Map<u32, Positive>) {
  claim every instruction: u32 {
    (stops.get(instruction) else 0)
      == ((old stops).get(instruction) else 0) + (more.get(instruction) else 0)
  }

  for instruction, count in more {
    // A user's proof that a merge can't panic doesn't find this by itself.
    invariant every each, _ in _rest { stops.get(each) == (old stops).get(each) }

    stops[instruction] = (stops.get(instruction) else 0) + count
  }
}

fn add_counters(edit counters: [Count], other: Counts) {
  require counters.size == other.counters.size
  claim every index in 0..counters.size {
    counters[index] == (old counters)[index] + other.counters[index]
  }

  if other.touched is some(touched) {
    for done, index in touched {
      invariant every each in 0..counters.size {
        counters[each]
          == (old counters)[each]
            + (if touched[..done].any(earlier => earlier == each) {
              other.counters[each]
            } else {
              0
            })
      }

      counters[index] += other.counters[index]
    }
  } else {
    add_all(edit counters, other.counters)
  }
}

// A count that's below this would take over a century of running to overflow.
const small_count = 1 << 62

// Whether runs can count straight into this total. They can't be refused halfway, as a merge can.
pub fn check_room(edit total: Counts) -> Bool {
  claim result == (old total.has_room or (old total).is_small())
  claim identical(total, Counts { ..old total, has_room: result })

  if not total.has_room {
    total.has_room = total.counters.all(count => count < small_count)
      and total.stops.all((_, count) => count < small_count)
  }

  total.has_room
}

// Has a run add to a total's counters, and then adds its stops. Ask check_room first.
pub fn count_into(edit total: Counts, run: fn(edit [Count]) -> Ending) -> Ending {
  total.touched = none
  ending = run(edit total.counters)
  count_stops(edit total.stops, ending.unfinished)
  ending
}

fn count_stops(edit stops: Map<u32, Positive>, unfinished: [u32]) {
  claim every instruction: u32 {
    (stops.get(instruction) else 0)
      == ((old stops).get(instruction) else 0) + unfinished.count_of(instruction)
  }

  for instruction in unfinished { stops[instruction] = (stops.get(instruction) else 0) + 1 }
}

data SavedCounts is Bytes {
  fingerprint: Fingerprint,
  counters: List<Count>,
  stops: Map<u32, Positive>,
}

// Equal counts give equal bytes, whatever order their runs were merged in. They end with a
// checksum, since a damaged counter would otherwise give a report that looks right.
pub fn Counts.to_bytes(self) -> List<u8> {
  claim never panics

  stops =
    Map.of(@stops.entry_list().sorted_by(entry => entry.key), entry => (entry.key, entry.value))
  var saved = bytes.encode(SavedCounts { fingerprint: @fingerprint, counters: @counters, stops })
  saved.put_le32(crc.crc32(0, saved))
  saved
}

// Reads what to_bytes wrote. Whose counts they are is checked when they're merged or reported.
pub fn Counts.from_bytes(saved: [u8]) -> Counts fails CountsError {
  claim never panics
  claim if succeeds { not result.has_room } else { fails :damaged }

  checksum = saved.le32(saved.size - 4) else fail :damaged
  body = saved[..saved.size - 4]
  if crc.crc32(0, body) != checksum { fail :damaged }
  SavedCounts { fingerprint, counters, stops } =
    bytes.try_decode<SavedCounts>(body) else fail :damaged
  Counts { fingerprint, counters, stops }
}

// Saved counts are never refused, and read back the same.
pub proof fn reads_back(counts: Counts) {
  claim if counts.to_bytes() returns saved {
    is_same_code(Counts.from_bytes(saved), counts)
      and Counts.from_bytes(saved).counters == counts.counters
      and every instruction: u32 {
        Counts.from_bytes(saved).stops_at(instruction) == counts.stops_at(instruction)
      }
  }
}

pub spec fn Counts.stops_at(self, instruction: u32) -> Int { @stops.get(instruction) else 0 }

// This has its own number, so that raising `small_count` breaks a claim.
pub spec fn Counts.is_small(self) -> Bool {
  (every count in @counters { count < 1 << 62 }) and every _, count in @stops { count < 1 << 62 }
}

pub spec fn Counts.is_at_least(self, other: Counts) -> Bool {
  is_same_code(self, other)
    and (every index in 0..@counters.size { @counters[index] >= other.counters[index] })
    and every instruction: u32 { @stops_at(instruction) >= other.stops_at(instruction) }
}

pub spec fn is_just(counts: Counts, ending: Ending) -> Bool {
  (every index, count in counts.counters { count == ending.end.hits.count_of(index) })
    and every instruction: u32 {
      counts.stops_at(instruction) == ending.unfinished.count_of(instruction)
    }
}

pub spec fn has_added(total: Counts, before: Counts, ending: Ending) -> Bool {
  is_same_code(total, before)
    and (every index, count in before.counters {
      total.counters[index] == count + ending.end.hits.count_of(index)
    })
    and every instruction: u32 {
      total.stops_at(instruction)
        == before.stops_at(instruction) + ending.unfinished.count_of(instruction)
    }
}

pub spec fn can_add(total: Counts, ending: Ending) -> Bool {
  (every index, count in total.counters {
    count + ending.end.hits.count_of(index) <= Int.max_value()
  })
    and every instruction: u32 {
      total.stops_at(instruction) + ending.unfinished.count_of(instruction) <= Int.max_value()
    }
}

pub spec fn is_same_code(a: Counts, b: Counts) -> Bool {
  a.fingerprint == b.fingerprint and a.counters.size == b.counters.size
}

spec fn has_same_counts(a: Counts, b: Counts) -> Bool {
  is_same_code(a, b)
    and a.counters == b.counters
    and every instruction: u32 { a.stops_at(instruction) == b.stops_at(instruction) }
}

spec fn sums_fit(a: Counts, b: Counts) -> Bool {
  a.counters.size == b.counters.size
    and (every index in 0..a.counters.size {
      a.counters[index] + b.counters[index] <= Int.max_value()
    })
    and every instruction: u32 {
      a.stops_at(instruction) + b.stops_at(instruction) <= Int.max_value()
    }
}

spec fn is_sum(total: Counts, a: Counts, b: Counts) -> Bool {
  is_same_code(total, a)
    and is_same_code(total, b)
    and (every index in 0..a.counters.size {
      total.counters[index] == a.counters[index] + b.counters[index]
    })
    and every instruction: u32 {
      total.stops_at(instruction) == a.stops_at(instruction) + b.stops_at(instruction)
    }
}
