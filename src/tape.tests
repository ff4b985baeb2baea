import random

test "the format, worked by hand" {
  var tape = Tape()
  tape.write(lanes_of<u32>(k => u32(k)), 30)
  tape.write(lanes_of<u32>(_ => u32(0b101_10)), 5)
  expect tape.words[0][3] == 0x8000_0003 and tape.words[1][3] == 0b101 and tape.size == 35
}

test "codes of any widths come back" (widths: List<CodeWidth>, seed: u32) {
  var rng = random.new(seed), tape = Tape()
  rows = widths.map(width => lanes_of<u32>(_ => u32(rng.below(1 << width))))
  for i, row in rows { tape.write(row, widths[i]) }

  var position = 0
  for i, row in rows {
    codes = tape.read(position)
    expect lanes_of<u32>(k => codes[k] & ((u32(1) << widths[i]) - 1)) == row
    position += widths[i]
  }
}
