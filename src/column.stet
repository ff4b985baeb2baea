// Packs one axis of a run of points. Neighboring steps are nearly alike, so each is stored as a
// code for how far it exceeds the least of them.
//
//   5 bytes   the first coordinate
//   5 bytes   the least step
//   1 byte    the width in bits of the largest code, which is 0 if the steps are all the same
//   the rest  the codes, each of that width, lowest bit first, and padded to a whole byte
//
// The first two are signed and little-endian.

part proofs/column

import cursor/low_bits { Writer, number_at }
import ./geometry { Coordinate, Span, max_coordinate }

const number_size = 5
const number_bits = 8 * number_size
pub const header_size = 2 * number_size + 1

// The largest code comes of crossing the whole map and coming back.
const max_width = 39
pub const max_code_size = 5  // In bytes.

// A reader loads eight bytes at a time, so this many have to follow the last column.
pub const padding = 8

type BitCount = Int where 0 <= it <= number_bits
type Width = Int where 0 <= it <= max_width

// A column that's open for reading. It starts `at` bytes in.
pub type Column {
  pub readonly first: Int,
  least: Int,
  width: Width,
  pub readonly bytes: [u8],
  pub readonly at: Size,
}
  claim @first == first_in(@bytes, @at)
    and @least == least_in(@bytes, @at)
    and @width == width_in(@bytes, @at)

pub fn pack(coordinates: [Coordinate], edit output: List<u8>) {
  require coordinates.size >= 2

  claim output.starts_with(old output) and is_column(output, old output.size, coordinates)
  claim output.size <= old output.size + header_size + (coordinates.size - 1) * max_code_size
  claim output.size == end_of(output, old output.size, coordinates.size - 1)

  var least = coordinates[1] - coordinates[0]
  var greatest = least
  for i in 1..coordinates.size {
    invariant every k in 1..i { least <= coordinates[k] - coordinates[k - 1] <= greatest }

    least = min(least, coordinates[i] - coordinates[i - 1])
    greatest = max(greatest, coordinates[i] - coordinates[i - 1])
  }

  width: Width = (greatest - least).bit_width()
  spec start = 8 * output.size
  var writer = Writer.append_to(replace(edit output, []))
  put_header(coordinates[0], least, width, edit writer)
  spec header = writer
  put_codes(coordinates, least, width, edit writer)
  spec written = writer
  writer.align()
  output = writer.finish()

  proof header_is_kept(header, written, output, start)
  prove every i in 0..coordinates.size - 1 {
    step_in(output, old output.size, i) == coordinates[i + 1] - coordinates[i]
  } by {
    reads_back(written, output, start + 8 * header_size + i * width, width)
  }
}

inline fn put_header(first: Coordinate, least: Span, width: Width, edit writer: Writer) {
  spec start = (old writer).position()

  claim writer.out.starts_with(old writer.out) and writer.position() == start + 8 * header_size
  claim signed(writer.number_at(start, number_bits)) == first
  claim signed(writer.number_at(start + number_bits, number_bits)) == least
  claim writer.number_at(start + 2 * number_bits, 8) == width

  put(unsigned(first), number_bits, edit writer)
  spec with_first = writer
  put(unsigned(least), number_bits, edit writer)
  spec with_least = writer
  put(width, 8, edit writer)
  proof number_is_kept(with_first, with_least, start, number_bits)
}

inline fn put_codes(coordinates: [Coordinate], least: Span, width: Width, edit writer: Writer) {
  proved require coordinates.size > 0
  proved require every k in 1..coordinates.size {
    0 <= coordinates[k] - coordinates[k - 1] - least < 1 << width
  }

  spec start = (old writer).position()

  claim writer.out.starts_with(old writer.out) and writer.extends(old writer)
  claim writer.position() == start + (coordinates.size - 1) * width
  claim every i in 0..coordinates.size - 1 {
    writer.number_at(start + i * width, width) == coordinates[i + 1] - coordinates[i] - least
  }

  for i in 0..coordinates.size - 1 {
    invariant writer.position() == start + i * width

    spec before = writer
    put(coordinates[i + 1] - coordinates[i] - least, width, edit writer)
    prove every k in 0..i {
      writer.number_at(start + k * width, width) == before.number_at(start + k * width, width)
    } by {
      number_is_kept(before, writer, start + k * width, width)
    }
  }
}

// A writer takes at most 32 bits at a time.
inline fn put(number: Int, width: BitCount, edit writer: Writer) {
  proved require 0 <= number < 1 << width

  spec start = (old writer).position()

  claim writer.out.starts_with(old writer.out) and writer.extends(old writer)
  claim writer.position() == start + width and writer.number_at(start, width) == number

  if width <= 32 { return writer.put(number, width) }
  writer.put(number, 32)
  spec with_low_bits = writer
  writer.put(number >> 32, width - 32)
  proof number_is_kept(with_low_bits, writer, start, 32)
  proof written_number_splits(writer, start, 32, width - 32)
}

inline fn unsigned(number: Span) -> Int {
  claim 0 <= result < 1 << number_bits and signed(result) == number

  number & ((1 << number_bits) - 1)
}

// Opens the column that starts at a position.
pub inline fn Column.new(bytes: [u8], at: Size = 0) -> Column {
  proved require at + header_size + padding <= bytes.size and width_in(bytes, at) <= max_width

  claim never panics
  claim result.bytes == bytes and result.at == at

  first = load_number(bytes, at)
  least = load_number(bytes, at + number_size)
  width: Width = load(bytes, 8 * at + 2 * number_bits, 8)
  Column { first, least, width, bytes, at }
}

// Returns the position of the byte that follows the column.
pub inline fn Column.end(self, step_count: Size) -> Size {
  claim result == end_of(@bytes, @at, step_count)

  @at + header_size + (step_count * @width).ceil_div(8)
}

pub inline fn Column.step(self, index: Size) -> Int {
  proved require @can_read(index + 1)

  claim never panics
  claim result == step_in(@bytes, @at, index)

  @least + load(@bytes, 8 * (@at + header_size) + index * @width, @width)
}

// Returns a lower and an upper bound on a step times its offset from `target`, anywhere along the
// column. That product is negative while the target is getting nearer. It reads only the header.
pub fn Column.retreat_bounds(self, target: Coordinate, step_count: Size) -> (i128, i128) {
  greatest = @least + (1 << @width) - 1
  lowest = i128(@first - target + step_count * min(@least, 0))
  highest = i128(@first - target + step_count * max(greatest, 0))
  (a, b, c, d) = (lowest * @least, lowest * greatest, highest * @least, highest * greatest)
  (min(min(a, b), min(c, d)), max(max(a, b), max(c, d)))
}

inline fn load_number(bytes: [u8], at: Size) -> Int {
  claim result == signed(number_at(bytes, 8 * at, number_bits))

  sign = 1 << (number_bits - 1)
  (load(bytes, 8 * at, number_bits) ^ sign) - sign
}

// Returns the number that's in `width` bits, from the bit at a position.
inline fn load(bytes: [u8], position: Int, width: BitCount) -> Int {
  require position >= 0

  claim result == number_at(bytes, position, width)

  word = bytes.load_le64(position / 8) >> (position % 8)
  proof low_bits.shifted_load_matches(bytes, position)
  proof low_bits.field_is_number(word, bytes, position, 0, width)
  Int(word & ((u64(1) << width) - 1))
}

// Whether the column that starts at a position has these coordinates.
pub spec fn is_column(bytes: [u8], at: Int, coordinates: [Int]) -> Bool {
  coordinates.size > 0
    and at >= 0
    and width_in(bytes, at) <= max_width
    and end_of(bytes, at, coordinates.size - 1) <= bytes.size
    and first_in(bytes, at) == coordinates[0]
    and every i in 0..coordinates.size - 1 {
      step_in(bytes, at, i) == coordinates[i + 1] - coordinates[i]
    }
}

// Whether enough bytes follow to load each of this many steps.
pub spec fn Column.can_read(self, step_count: Int) -> Bool {
  every index in 0..step_count { end_of(@bytes, @at, index) + padding <= @bytes.size }
}

pub spec fn end_of(bytes: [u8], at: Int, step_count: Int) -> Int {
  claim step_count < 0 or result >= at + header_size

  at + header_size + (step_count * width_in(bytes, at) + 7) / 8
}

pub spec fn first_in(bytes: [u8], at: Int) -> Int { signed(number_at(bytes, 8 * at, number_bits)) }

pub spec fn step_in(bytes: [u8], at: Int, index: Int) -> Int {
  width = width_in(bytes, at)
  least_in(bytes, at) + number_at(bytes, 8 * (at + header_size) + index * width, width)
}

spec fn least_in(bytes: [u8], at: Int) -> Int {
  signed(number_at(bytes, 8 * at + number_bits, number_bits))
}

spec fn width_in(bytes: [u8], at: Int) -> Int { number_at(bytes, 8 * at + 2 * number_bits, 8) }

spec fn signed(number: Int) -> Int {
  if number < 1 << (number_bits - 1) { number } else { number - (1 << number_bits) }
}
