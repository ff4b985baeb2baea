// Sixteen streams of bits that advance together, so that one vector shift reads a code from each.
// Word n holds bits 32n to 32n + 31 of every stream, highest first.

import ./lanes { lane_count, lanes_of }

pub type Codes = [u32; lane_count]

pub type CodeWidth = Int where 0 <= it < 32

const blank: Codes = [0; lane_count]

// A read loads two words, so the word that the next code starts in is always followed by another.
pub type Tape { words: List<Codes>, pub readonly size: Size }

// The tape starts with room for `capacity` bits in each stream, and grows if it needs more.
pub fn Tape.new(capacity: Size = 0) -> Tape {
  var words = List<Codes>()
  words.reserve_exact(capacity / 32 + 2)
  words.grow_by(2, blank)
  Tape { words, size: 0 }
}

// Each code is in the highest bits of its lane, and the rest have to be 0.
pub inline fn Tape.write(edit self, codes: Codes, width: CodeWidth) {
  (at, shift) = (@size / 32, @size % 32)
  first = @words[at]
  @words[at] = lanes_of<u32>(k => first[k] | (codes[k] >> shift))
  @words[at + 1] = lanes_of<u32>(k => (codes[k] <<% 1) <<% (31 - shift))
  @size += width
  if shift + width >= 32 { @words.push(blank) }
}

// Returns the 32 bits of each stream that start at a position. Those past the end are 0.
pub inline fn Tape.read(self, position: Int) -> Codes {
  (at, shift) = (position / 32, position % 32)
  (second, first) = (@words[at + 1], @words[at])
  lanes_of<u32>(k => (first[k] <<% shift) | ((second[k] >> 1) >> (31 - shift)))
}

pub inline fn Tape.prefetch(self, position: Int) {
  @words.prefetch(position / 32)
  @words.prefetch(position / 32 + 1)
}

// Adds another tape at the start of a word, and returns where that is.
pub fn Tape.append(edit self, other: Tape) -> Size {
  start = @size.round_up(32)
  @words.truncate(start / 32)
  @words.extend(other.words)
  @size = start + other.size
  start
}

pub fn Tape.byte_size(self) -> Size { @words.size * 4 * lane_count }
