// The arithmetic of things that repeat.

// Returns the first beat on which rounds of these two lengths end together.
pub fn common_multiple(a: Int, b: Int) -> Int {
  require a > 0, b > 0
  claim is_first_common_end(result, a, b)

  var multiple = a
  while multiple % b != 0 {
    invariant multiple > 0 and multiple % a == 0

    // Only a multiple of `a` can be a common end, so none has been skipped.
    invariant every beat in 1..multiple { not both_end(a, b, beat) }

    multiple += a
  }

  multiple
}

spec fn both_end(a: Int, b: Int, beat: Int) -> Bool {
  opaque
  a > 0 and b > 0 and beat % a == 0 and beat % b == 0
}

pub spec fn is_first_common_end(end: Int, a: Int, b: Int) -> Bool {
  end > 0 and both_end(a, b, end) and every beat in 1..end { not both_end(a, b, beat) }
}

// Leaving out a whole number of rounds doesn't change the place in the round.
pub proof fn same_place(beat: Int, cycle: Int, round: Int) {
  require beat >= 0, cycle > 0, round > 0, cycle % round == 0
  claim beat % cycle % round == beat % round
}

// Two rounds end together on each multiple of the first beat on which they do, and on no other.
proof fn ends_together(beat: Int, first: Int, a: Int, b: Int) {
  require beat >= 0, is_first_common_end(first, a, b)
  claim both_end(a, b, beat) == (beat % first == 0)

  prove both_end(a, b, beat) == both_end(a, b, beat % first)
}

// Whether two rounds of these lengths have ended together an odd number of times.
pub spec fn has_swapped(a: Int, b: Int, beat: Int) -> Bool {
  if beat <= 0 { return false }
  has_swapped(a, b, beat - 1) != both_end(a, b, beat)
}

pub proof fn swaps_on_each_interval(a: Int, b: Int, interval: Int, beat: Int) {
  require is_first_common_end(interval, a, b)
  claim has_swapped(a, b, beat) == (beat / interval % 2 == 1)
  decreases max(beat, 0)

  if beat > 0 {
    swaps_on_each_interval(a, b, interval, beat - 1)
    ends_together(beat, interval, a, b)
  }
}

test common_multiple {
  4, 6 => 12
  7, 3 => 21
  8, 4 => 8
  1, 1 => 1
}
