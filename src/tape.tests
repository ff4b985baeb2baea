import random

test "the format, worked by hand" {
  var tape = Tape()
  tape.write(lanes_of<u32>(k => u32(k) << 2), 30)
  tape.write(lanes_of<u32>(_ => u32(0b10_101) << 27), 5)
  expect tape.words[0][3] == 0b11_10 and tape.words[1][3] == 0b101 << 29 and tape.size == 35
}

test "codes of any widths come back" (widths: List<CodeWidth>, seed: u32) {
  var rng = random.new(seed), tape = Tape()
  rows = widths.map(width => lanes_of<u32>(_ => u32(rng.below(1 << width) << (32 - width))))
  for i, row in rows { tape.write(row, widths[i]) }

  var position = 0
  for i, row in rows {
    codes = tape.read(position)
    expect lanes_of<u32>(k => codes[k] & ~(u32.max_value() >> widths[i])) == row
    position += widths[i]
  }
}

test "a tape that's appended starts on a word, and is followed by 0s" (
  first: CodeWidth,
  second: CodeWidth,
) {
  var tape = Tape(), other = Tape()
  tape.write(lanes_of<u32>(_ => ~(u32.max_value() >> first)), first)
  other.write(lanes_of<u32>(_ => ~(u32.max_value() >> second)), second)
  start = tape.append(other)
  expect start == first.round_up(32) and tape.size == start + second
  expect tape.read(start) == other.read(0) and tape.read(tape.size) == blank
}
