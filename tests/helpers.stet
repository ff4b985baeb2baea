// Small helpers that the tests and the scripts in test/ share.

import course { BadRange, Landmark, Point, PointRange }
import random

pub fn near(x: Int, y: Int, radius: Int) -> Landmark {
  Landmark { position: Point { x, y }, radius }
}

pub fn pairs(ranges: [PointRange]) -> List<(Int, Int)> {
  ranges.map(range => (Int(range.first), Int(range.last)))
}

pub fn point_ranges(ends: [(Int, Int)]) -> List<PointRange> {
  ends.map(((first, last)) => PointRange { first, last })
}

// Returns the text that a change is refused with, or none if it's accepted.
pub fn refusal(change: fn() fails BadRange) -> Text? {
  change() catch e { return "{e}" }
  none
}

pub fn pick<T: Copy>(choices: [T], edit rng: random.Rng) -> T { choices[rng.below(choices.size)] }

pub fn whole(mm: F64) -> Int { mm.round().to_int() else panic("the course is off the map") }
