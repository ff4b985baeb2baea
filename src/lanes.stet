// Arithmetic across the 16 lanes of a small array, which a `simd fn` keeps in vector registers.

pub const lane_count = 16

// The most that one operation on F32s is off by, as a share of its result.
pub const rounding = F32.epsilon() / 2.0

pub inline fn lanes_of<T: Addable>(value: fn(Int) -> T) -> [T; lane_count] {
  claim every k in 0..lane_count { identical(result[k], value(k)) }

  var lanes: [T; lane_count] = [0; lane_count]
  for k in 0..lane_count { lanes[k] = value(k) }
  lanes
}

// Combines all the lanes, in pairs.
pub inline fn fold<T: Addable>(lanes: [T; lane_count], combine: fn(T, T) -> T) -> T {
  eighths = lanes_of<T>(k => combine(lanes[k], lanes[k ^ 8]))
  quarters = lanes_of<T>(k => combine(eighths[k], eighths[k ^ 4]))
  halves = lanes_of<T>(k => combine(quarters[k], quarters[k ^ 2]))
  lanes_of<T>(k => combine(halves[k], halves[k ^ 1]))[0]
}

pub inline fn sum<T: Addable>(lanes: [T; lane_count]) -> T { fold(lanes, (a, b) => a + b) }

// Adds up floats that stand for whole numbers. The half is only for the prover, which allows for a
// rounding even where there's none.
pub inline fn whole_sum(lanes: [F64; lane_count], exact: ProofOnly<List<Int>>) -> Int {
  proved require exact.size == lane_count
  proved require every k in 0..lane_count {
    0 <= exact[k] <= 24_000_000_000 and (lanes[k] - F64(exact[k])).abs() <= 0.001
  }

  claim result == total(exact)

  rounded = sum(lanes) + 0.5
  prove 0.0 <= rounded <= 1e12
  Int(rounded)
}

// This is `sum`, written out so that a proof can follow the rounding of each lane.
pub spec fn total(n: [Int]) -> Int {
  require n.size == lane_count

  (n[0] + n[1] + n[2] + n[3] + n[4] + n[5] + n[6] + n[7])
    + (n[8] + n[9] + n[10] + n[11] + n[12] + n[13] + n[14] + n[15])
}

pub proof fn lanes_telescope(steps: [Int], ends: [Int]) {
  require steps.size == lane_count, ends.size == lane_count + 1
  require every k in 0..lane_count { steps[k] == ends[k + 1] - ends[k] }

  claim total(steps) == ends[lane_count] - ends[0]
}

// Folds two rows in the time of one.
pub inline fn fold_both<T: Addable>(
  a: [T; lane_count],
  b: [T; lane_count],
  combine: fn(T, T) -> T,
) -> (T, T) {
  own = lanes_of<T>(k => if k < 8 { a[k] } else { b[k] })
  other = lanes_of<T>(k => if k < 8 { a[k + 8] } else { b[k - 8] })
  eighths = lanes_of<T>(k => combine(own[k], other[k]))
  quarters = lanes_of<T>(k => combine(eighths[k], eighths[k ^ 4]))
  halves = lanes_of<T>(k => combine(quarters[k], quarters[k ^ 2]))
  wholes = lanes_of<T>(k => combine(halves[k], halves[k ^ 1]))
  (wholes[0], wholes[8])
}

// Adds up two rows of small numbers, with no test for overflow.
pub inline fn sum_both_exactly(a: [i32; lane_count], b: [i32; lane_count]) -> (i32, i32) {
  proved require every k in 0..lane_count {
    -(1 << 16) <= a[k] <= 1 << 16 and -(1 << 16) <= b[k] <= 1 << 16
  }

  claim result.0 == total(a) and result.1 == total(b)

  fold_both<i32>(a, b, (m, n) => m +% n)
}

// Unlike min and max, these are one instruction each, since they don't look for NaNs.
pub inline fn lesser<T: Number>(a: T, b: T) -> T {
  if a < b { a } else { b }
}

pub inline fn greater<T: Number>(a: T, b: T) -> T {
  if a > b { a } else { b }
}

// Returns the sum of each lane and all those before it.
pub inline fn running_totals<T: Addable>(lanes: [T; lane_count]) -> [T; lane_count] {
  add_earlier(add_earlier(add_earlier(add_earlier(lanes, 1), 2), 4), 8)
}

inline fn add_earlier<T: Addable>(lanes: [T; lane_count], by: Int) -> [T; lane_count] {
  earlier: [T; lane_count] = lanes_of(k => if k >= by { lanes[k - by] } else { 0 })
  lanes_of(k => lanes[k] + earlier[k])
}
