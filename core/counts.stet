// How many times something is repeated.

pub type Times = Int where it >= 0

// From `min` to `max` times, including both. If `max` is none, there's no upper limit.
pub data Count { min: Times, max: Times? } where min <= (max else min)

pub fn Count.exactly(times: Times) -> Count { Count { min: times, max: times } }

pub fn Count.at_least(min: Times) -> Count { Count { min, max: none } }

pub fn Count.at_most(max: Times) -> Count { Count { min: 0, max } }

pub fn Count.between(min: Times, max: Times) -> Count {
  require min <= max

  Count { min, max }
}
