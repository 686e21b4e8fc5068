// How many times something is repeated.

pub type Times = Int where it >= 0

// From `min` to `max` times, including both. If `max` is none, there's no upper limit.
pub data Count { min: Times, max: Times? } where min <= (max else min)

pub fn Count.exactly(times: Times) -> Count { Count { min: times, max: times } }

pub fn Count.at_least(min: Times) -> Count { Count { min, max: none } }

pub fn Count.at_most(max: Times) -> Count { Count { min: 0, max } }

pub fn Count.between(min: Times, max: Times) -> Count {
  require min <= max

  Count { min, max }
}

// A number of repeats in a claim. It has no limit, where `every n: Int` stops at 64 bits.
pub spec data Tally { n: Int }

pub spec fn Count.allows(self, times: Int) -> Bool {
  @min <= times and (@max is none or times <= (@max else 0))
}

// How many more items may follow the first one.
internal fn Count.after_first(self) -> Count {
  require @max != 0
  claim every times: Tally {
    result.allows(times.n) == (times.n >= 0 and @allows(times.n + 1))
  }

  Count { min: max(@min - 1, 0), max: @max.map(most => most - 1) }
}

// A repeat of up to this many is written out. A longer one is halved, so that a million takes a few
// dozen helpers.
internal const most_written_out = 8

// A count in terms of simpler ones.
internal type Split =
  // Exactly this many, and then the rest.
  | after(times: Times, rest: Count)
  | either(fewer: Count, more: Count)

// In how many ways a split makes up a number of repeats.
internal spec fn Split.ways(self, times: Int) -> Int {
  match self {
    :after(first, rest) => if rest.allows(times - first) { 1 } else { 0 }
    :either(fewer, more) => [fewer, more].count(count => count.allows(times))
  }
}

// Splitting ends at 0 and 1 times, and at the open count that begins at `open_min`.
internal fn Count.split(self, open_min: Times) -> Split {
  require if @max is some(max) { max > 1 } else { @min > open_min }

  // No number of repeats is lost or added, and none can be parsed in two ways.
  claim every times: Tally {
    result.ways(times.n) == if @allows(times.n) { 1 } else { 0 }
  }

  max = @max else return :after(@min - open_min, Count.at_least(open_min))
  if @min == max { return :after(max / 2, Count.exactly(max - max / 2)) }
  if @min > 0 { return :after(@min, Count.at_most(max - @min)) }
  middle = if max <= most_written_out { 1 } else { max - max / 2 }
  :either(Count.at_most(middle - 1), Count.between(middle, max))
}
