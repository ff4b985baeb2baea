// Sixteen streams of bits that advance together, so that one vector shift reads a code from each.
// Word n holds bits 32n to 32n + 31 of every stream, highest first.

part proofs/tape

import ./lanes { lane_count, lanes_of }

pub type Codes = [u32; lane_count]

pub type CodeWidth = Int where 0 <= it < 32

const blank: Codes = [0; lane_count]

pub type Tape { words: List<Codes>, pub readonly size: Size }
  // A read loads two words, so the word that the next code starts in is always followed by another.
  claim @words.size == @size / 32 + 2
  // What's past the end is 0.
  claim every lane in 0..lane_count {
    @words[@size / 32][lane] <<% (@size % 32) == 0 and @words[@size / 32 + 1][lane] == 0
  }

// The tape starts with room for `capacity` bits in each stream, and grows if it needs more.
pub fn Tape.new(capacity: Size = 0) -> Tape {
  claim result.size == 0

  var words = List<Codes>()
  words.reserve_exact(capacity / 32 + 2)
  words.grow_by(2, blank)
  Tape { words, size: 0 }
}

// Each code is in the highest bits of its lane.
pub inline fn Tape.write(edit self, codes: Codes, width: CodeWidth) {
  claim @size == old @size + width and @has_copy(old self, 0)
  claim every lane in 0..lane_count { @code(old @size, width, lane) == highest(codes[lane], width) }

  (at, shift) = (@size / 32, @size % 32)
  bits = lanes_of<u32>(k => codes[k] & ~(u32.max_value() >> width))
  first = @words[at]
  spec before = first
  @words[at] = lanes_of<u32>(k => first[k] | (bits[k] >> shift))
  @words[at + 1] = lanes_of<u32>(k => (bits[k] <<% 1) <<% (31 - shift))
  @size += width
  if shift + width >= 32 { @words.push(blank) }

  prove every lane in 0..lane_count {
    is_written(before[lane], bits[lane], shift, width, @words[at][lane], @words[at + 1][lane])
  } by {
    code_is_written(before[lane], bits[lane], shift, width)
  }
}

// Returns the 32 bits of each stream that start at a position. Those past the end are 0.
pub inline fn Tape.read(self, position: Size) -> Codes {
  claim every lane in 0..lane_count { result[lane] == @bits_from(position, lane) }

  (at, shift) = (position / 32, position % 32)
  (second, first) = (@words[at + 1], @words[at])
  lanes_of<u32>(k => spliced(first[k], second[k], shift))
}

inline fn spliced(first: u32, second: u32, shift: CodeWidth) -> u32 {
  (first <<% shift) | ((second >> 1) >> (31 - shift))
}

pub inline fn Tape.prefetch(self, position: Int) {
  @words.prefetch(position / 32)
  @words.prefetch(position / 32 + 1)
}

// Adds another tape at the start of a word, and returns where that is.
pub fn Tape.append(edit self, other: Tape) -> Size {
  claim @has_copy(old self, 0) and @has_copy(other, result) and @size == result + other.size

  start = @size.round_up(32)
  @words.truncate(start / 32)
  @words.extend(other.words)
  @size = start + other.size
  start
}

pub fn Tape.byte_size(self) -> Size { @words.size * 4 * lane_count }

pub spec fn highest(bits: u32, count: CodeWidth) -> u32 { bits & ~(u32.max_value() >> count) }

pub spec fn Tape.bits_from(self, position: Int, lane: Int) -> u32 {
  if not (0 <= position / 32 < @words.size - 1 and position >= 0 and 0 <= lane < lane_count) {
    return 0
  }

  spliced(@words[position / 32][lane], @words[position / 32 + 1][lane], position % 32)
}

// The code that a read finds at a position, without those that follow it.
pub spec fn Tape.code(self, position: Int, width: CodeWidth, lane: Int) -> u32 {
  highest(@bits_from(position, lane), width)
}

// Whether this tape has all the bits of another, from the word that starts at `start`.
pub spec fn Tape.has_copy(self, other: Tape, start: Int) -> Bool {
  (first, count, rest) = (start / 32, other.size / 32, other.size % 32)
  start >= 0
    and start % 32 == 0
    and start + other.size <= @size
    and (every word in 0..count {
      every lane in 0..lane_count { @words[first + word][lane] == other.words[word][lane] }
    })
    and every lane in 0..lane_count {
      highest(@words[first + count][lane], rest) == other.words[count][lane]
    }
}
