part of chord

// Whether a signed number fits in this many bits.
spec fn fits(number: i32, width: Width) -> Bool { 2 * magnitude(number) < 1 << width }

pub proof fn later_codes_are_ignored(a: u32, b: u32, width: Width, span: i32) {
  require width > 0, highest(a, 2 * width) == highest(b, 2 * width)

  claim step_from(a, width, span) == step_from(b, width, span) by bits
  claim step_from(a <<% width, width, span) == step_from(b <<% width, width, span) by bits
}

proof fn both_are_small(a: Int, b: Int) {
  require Int.min_value() <= a <= Int.max_value(), Int.min_value() <= b <= Int.max_value()

  claim if u64.wrap(a | b) < 1 << 29 { 0 <= a < 1 << 29 and 0 <= b < 1 << 29 } by bits
}

// The prover allows for a rounding in every operation on floats, even those that are exact.
pub proof fn length_is_whole(dx: i32, dy: i32) {
  require is_short(dx), is_short(dy)

  claim step_length(dx, dy) <= 12_000_000_000
  claim (length_of(F64(dx), F64(dy)) - F64(step_length(dx, dy))).abs() <= 0.0001
}

proof fn pair_is_whole(a: F64, b: F64, m: Int, n: Int) {
  require 0 <= m <= 12_000_000_000, (a - F64(m)).abs() <= 0.0001
  require 0 <= n <= 12_000_000_000, (b - F64(n)).abs() <= 0.0001

  claim (a + b - F64(m + n)).abs() <= 0.001
}

pub proof fn rough_length_is_close(dx: i32, dy: i32) {
  require is_short(dx), is_short(dy)

  spec rough = rough_length(dx, dy)

  claim 0.0 <= rough <= 12_000.0 and step_length(dx, dy) <= 12_000_000_000
  claim (F64(rough) * 1e6 - F64(step_length(dx, dy))).abs() <= F64(rough) * 0.19 + 1.0

  length_is_whole(dx, dy)
}

proof fn short_steps_add_up(points: [Point], count: Int) {
  require 0 < count, count < points.size
  require every k in 0..count {
    is_short(points[k + 1].x - points[k].x) and is_short(points[k + 1].y - points[k].y)
  }

  claim -count * step_limit <= points[count].x - points[0].x < count * step_limit
  claim -count * step_limit <= points[count].y - points[0].y < count * step_limit

  if count > 1 { short_steps_add_up(points, count - 1) }
}
