// Guesses which row holds a recorded distance, without walking down the tree.
//
// Posts stand at even distances along the route, and each says how many rows come before it.
// Between two posts the rows are taken to be equally long, so a caller has to check the guess.

import ./geometry { Nanometers }

// A post counts in 128ths of a row.
pub const fraction_bits = 7

// Posts are a power of two of nanometers apart, and at least this many average rows.
const rows_per_post = 8

const max_shift = 62
const weight_bits = 16

pub type Mileposts { shift: Int where weight_bits <= it <= max_shift, posts: List<u32> }

// `rows_before` is given distances in order, up to the length.
pub inline fn Mileposts.new(
  length: Nanometers,
  row_count: Size,
  rows_before: fn(Nanometers) -> Size,
) -> Mileposts {
  require row_count > 0

  shift = max((length / row_count * rows_per_post).bit_width(), weight_bits)

  // A count that doesn't fit only makes for a wrong guess.
  posts = List.filled_by((length >> shift) + 2, post => {
    u32.of(rows_before(min(post << shift, length))) else u32.max_value()
  })

  Mileposts { shift, posts }
}

pub inline fn Mileposts.guess(self, recorded: Nanometers) -> Size {
  post = recorded >> @shift
  (after, before) = (Int(@posts[post + 1]), Int(@posts[post]))
  weight = (recorded >> (@shift - weight_bits)) & ((1 << weight_bits) - 1)
  (before * ((1 << weight_bits) - weight) + after * weight) >> (weight_bits + fraction_bits)
}

pub fn Mileposts.byte_size(self) -> Size { 4 * @posts.size }
