// The exact squares of gaps, for comparisons that floats can't be trusted with.

import big { Integer }
import ./geometry { Point, Span }

pub inline fn squared_gap(point: Point, other: Point) -> i128 {
  squared_length(point.x - other.x, point.y - other.y)
}

inline fn squared_length(dx: Span, dy: Span) -> i128 { i128(dx) * dx + i128(dy) * dy }

// The square of a gap from a landmark, which positions are measured from. It's the fraction
// a * b / over. The top is kept as two factors, since it may not fit in an i128.
pub type SquaredGap { a: i128, b: i128, over: i128 }

pub inline fn SquaredGap.of_point(x: Span, y: Span) -> SquaredGap {
  SquaredGap { a: squared_length(x, y), b: 1, over: 1 }
}

// The line goes through (x, y) in the direction (dx, dy).
pub inline fn SquaredGap.of_line(x: Span, y: Span, dx: Span, dy: Span) -> SquaredGap {
  require dx != 0 or dy != 0

  aside = i128(x) * dy - i128(y) * dx
  SquaredGap { a: aside, b: aside, over: squared_length(dx, dy) }
}

pub fn SquaredGap.is_less(self, other: SquaredGap) -> Bool {
  claim result == (@a * @b * other.over < other.a * other.b * @over)

  if @times(other.over) is some(mine) and other.times(@over) is some(theirs) {
    return mine < theirs
  }

  @big_times(other.over).compare(other.big_times(@over)) < 0
}

// These two multiply the top by a number. The first allocates nothing, and suits most courses.
inline fn SquaredGap.times(self, factor: i128) -> i128? {
  (try @a.checked_mul(@b)).checked_mul(factor)
}

fn SquaredGap.big_times(self, factor: i128) -> Integer {
  Integer.from_i128(@a).mul(Integer.from_i128(@b)).mul(Integer.from_i128(factor))
}
