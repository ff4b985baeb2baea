// Packs one axis of a run of points. Neighboring steps are nearly alike, so each is stored as a
// code for how far it exceeds the least of them.
//
//   5 bytes   the first coordinate
//   5 bytes   the least step
//   1 byte    the width in bits of the largest code, which is 0 if the steps are all the same
//   the rest  the codes, each of that width, lowest bit first, and padded to a whole byte
//
// The first two are signed and little-endian.

import ./geometry { Coordinate }

const number_size = 5
const header_size = 2 * number_size + 1

// The largest code comes of crossing the whole map and coming back.
const max_width = 39

// A reader loads eight bytes at a time, so this many have to follow the last column.
pub const padding = 8

type Width = Int where 0 <= it <= max_width

// A column that's open for reading. `codes` runs on into whatever follows it.
pub type Column { pub readonly first: Int, least: Int, width: Width, codes: [u8] }

pub fn pack(coordinates: [Coordinate], edit output: List<u8>) {
  require coordinates.size >= 2

  var least = coordinates[1] - coordinates[0]
  var greatest = least
  for i in 1..coordinates.size {
    least = min(least, coordinates[i] - coordinates[i - 1])
    greatest = max(greatest, coordinates[i] - coordinates[i - 1])
  }

  width: Width = (greatest - least).bit_width()
  put_number(coordinates[0], edit output)
  put_number(least, edit output)
  output.push(u8(width))

  var pending = u64(0), pending_bits = 0
  for i in 1..coordinates.size {
    code = u64(coordinates[i] - coordinates[i - 1] - least)
    pending |= code <<% pending_bits
    pending_bits += width
    if pending_bits >= 64 {
      output.put_le64(pending)
      pending_bits -= 64
      pending = code >> (width - pending_bits)
    }
  }

  for shift in 0..pending_bits by 8 { output.push(u8.wrap(pending >> shift)) }
}

// Opens the column at the start of `bytes`.
pub inline fn Column.new(bytes: [u8]) -> Column {
  Column {
    first: load_number(bytes, 0),
    least: load_number(bytes, number_size),
    width: Int(bytes[2 * number_size]),
    codes: bytes[header_size..],
  }
}

pub inline fn Column.byte_size(self, step_count: Size) -> Size {
  header_size + (step_count * @width).ceil_div(8)
}

pub inline fn Column.step(self, index: Size) -> Int {
  bit = index * @width
  @least + Int((@codes.load_le64(bit / 8) >> (bit % 8)) & ((u64(1) << @width) - 1))
}

// Returns a lower and an upper bound on a step times its offset from `target`, anywhere along the
// column. That product is negative while the target is getting nearer. It reads only the header.
pub fn Column.retreat_bounds(self, target: Coordinate, step_count: Size) -> (i128, i128) {
  greatest = @least + (1 << @width) - 1
  lowest = i128(@first - target + step_count * min(@least, 0))
  highest = i128(@first - target + step_count * max(greatest, 0))
  (a, b, c, d) = (lowest * @least, lowest * greatest, highest * @least, highest * greatest)
  (min(min(a, b), min(c, d)), max(max(a, b), max(c, d)))
}

fn put_number(number: Int, edit output: List<u8>) {
  output.extend(u64.wrap(number).le_bytes()[..number_size])
}

inline fn load_number(bytes: [u8], at: Size) -> Int {
  spare_bits = 64 - 8 * number_size
  Int.wrap(bytes.load_le64(at) <<% spare_bits) >> spare_bits
}
