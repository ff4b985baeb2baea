part of column

proof fn number_is_kept(earlier: Writer, later: Writer, position: Int, width: Int) {
  require later.extends(earlier), 0 <= position, position + width <= earlier.position()
  decreases width

  claim later.number_at(position, width) == earlier.number_at(position, width)

  if width > 0 { number_is_kept(earlier, later, position + 1, width - 1) }
}

proof fn written_number_splits(writer: Writer, position: Int, low: Int, high: Int) {
  require 0 <= low, 0 <= high
  decreases low

  claim writer.number_at(position, low + high)
    == writer.number_at(position, low) + (1 << low) * writer.number_at(position + low, high)

  if low > 0 { written_number_splits(writer, position + 1, low - 1, high) }
}

// Whether some bytes have all the bits that a writer was given.
spec fn is_output_of(bytes: [u8], writer: Writer) -> Bool {
  every i in 0..writer.position() {
    low_bits.bit_at(bytes, i) == low_bits.written_bit(writer.out, writer.out.size, writer.buffer, i)
  }
}

proof fn reads_back(writer: Writer, bytes: [u8], position: Int, width: Int) {
  require is_output_of(bytes, writer), 0 <= position, position + width <= writer.position()

  claim number_at(bytes, position, width) == writer.number_at(position, width)
}

proof fn header_is_kept(header: Writer, writer: Writer, bytes: [u8], start: Int) {
  require writer.extends(header), is_output_of(bytes, writer)
  require 0 <= start, start + 8 * header_size == header.position()

  claim number_at(bytes, start, number_bits) == header.number_at(start, number_bits)
  claim number_at(bytes, start + number_bits, number_bits)
    == header.number_at(start + number_bits, number_bits)
  claim number_at(bytes, start + 2 * number_bits, 8) == header.number_at(start + 2 * number_bits, 8)

  reads_back(header, bytes, start, number_bits)
}

proof fn number_is_in_prefix(bytes: [u8], longer: [u8], position: Int, width: Int) {
  require longer.starts_with(bytes), 0 <= position, position + width <= 8 * bytes.size

  claim number_at(longer, position, width) == number_at(bytes, position, width)
}

pub proof fn column_is_kept(bytes: [u8], longer: [u8], at: Int, coordinates: [Int]) {
  require longer.starts_with(bytes), is_column(bytes, at, coordinates)

  claim is_column(longer, at, coordinates)
  claim end_of(longer, at, coordinates.size - 1) == end_of(bytes, at, coordinates.size - 1)

  width = width_in(bytes, at)
  number_is_in_prefix(bytes, longer, 8 * at, number_bits)
  number_is_in_prefix(bytes, longer, 8 * at + number_bits, number_bits)
  number_is_in_prefix(bytes, longer, 8 * at + 2 * number_bits, 8)
  prove every i in 0..coordinates.size - 1 { step_in(longer, at, i) == step_in(bytes, at, i) } by {
    number_is_in_prefix(bytes, longer, 8 * (at + header_size) + i * width, width)
  }
}

pub proof fn end_never_falls(bytes: [u8], at: Int, fewer: Int, more: Int) {
  require 0 <= fewer <= more

  claim end_of(bytes, at, fewer) <= end_of(bytes, at, more)
}
