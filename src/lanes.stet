// Arithmetic across the 16 lanes of a small array, which a `simd fn` keeps in vector registers.

pub const lane_count = 16

// The most that one operation on F32s is off by, as a share of its result.
pub const rounding = F32.epsilon() / 2.0

pub inline fn lanes_of<T: Addable>(value: fn(Int) -> T) -> [T; lane_count] {
  var lanes: [T; lane_count] = [0; lane_count]
  for k in 0..lane_count { lanes[k] = value(k) }
  lanes
}

// Combines all the lanes, in pairs.
pub inline fn fold<T: Addable>(lanes: [T; lane_count], combine: fn(T, T) -> T) -> T {
  eighths = lanes_of<T>(k => combine(lanes[k], lanes[k ^ 8]))
  quarters = lanes_of<T>(k => combine(eighths[k], eighths[k ^ 4]))
  halves = lanes_of<T>(k => combine(quarters[k], quarters[k ^ 2]))
  lanes_of<T>(k => combine(halves[k], halves[k ^ 1]))[0]
}

pub inline fn sum<T: Addable>(lanes: [T; lane_count]) -> T { fold(lanes, (a, b) => a + b) }

// Adds up two rows in the time of one.
pub inline fn sum_both(a: [F32; lane_count], b: [F32; lane_count]) -> (F32, F32) {
  own = lanes_of(k => if k < 8 { a[k] } else { b[k] })
  other = lanes_of(k => if k < 8 { a[k + 8] } else { b[k - 8] })
  eighths = lanes_of(k => own[k] + other[k])
  quarters = lanes_of(k => eighths[k] + eighths[k ^ 4])
  halves = lanes_of(k => quarters[k] + quarters[k ^ 2])
  sums = lanes_of(k => halves[k] + halves[k ^ 1])
  (sums[0], sums[8])
}

// Unlike min and max, these are one instruction each, since they don't look for NaNs.
pub inline fn lesser<T: Number>(a: T, b: T) -> T {
  if a < b { a } else { b }
}

pub inline fn greater<T: Number>(a: T, b: T) -> T {
  if a > b { a } else { b }
}

// Returns the sum of each lane and all those before it.
pub inline fn running_totals<T: Addable>(lanes: [T; lane_count]) -> [T; lane_count] {
  add_earlier(add_earlier(add_earlier(add_earlier(lanes, 1), 2), 4), 8)
}

inline fn add_earlier<T: Addable>(lanes: [T; lane_count], by: Int) -> [T; lane_count] {
  earlier: [T; lane_count] = lanes_of(k => if k >= by { lanes[k - by] } else { 0 })
  lanes_of(k => lanes[k] + earlier[k])
}
