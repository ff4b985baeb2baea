// Guesses how many of a few numbers are at or below a key, in one load. It's right unless one of
// them is close to the key, or there are hundreds, so a caller has to check the guess.

const bucket_bits = 10
const bucket_count = 1 << bucket_bits

// Each bucket counts the numbers that are in earlier buckets.
pub data Guide { shift: Int where 0 <= it < 64, counts: [u8; bucket_count] }

// Keys may be greater than `greatest`, but then they all share the last bucket.
pub fn Guide.new(greatest: Int) -> Guide {
  require greatest >= 0

  Guide { shift: max(greatest.bit_width() - bucket_bits, 0), counts: [0; bucket_count] }
}

pub simd fn Guide.add(edit self, number: Int) {
  require number >= 0

  for edit count in @counts[@bucket(number) + 1..] { count = count.saturating_add(1) }
}

pub inline fn Guide.guess(self, key: Int) -> Int {
  require key >= 0

  @counts[@bucket(key)]
}

inline fn Guide.bucket(self, key: Int) -> Int { min(key >> @shift, bucket_count - 1) }
