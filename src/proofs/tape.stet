part of tape

// What a write does to two words of one stream, where the first held `before`.
spec fn is_written(
  before: u32,
  code: u32,
  shift: CodeWidth,
  width: CodeWidth,
  first: u32,
  second: u32,
) -> Bool {
  highest(first, shift) == before
    and highest(spliced(first, second, shift), width) == code
    and if shift + width < 32 {
      first <<% (shift + width) == 0 and second == 0
    } else {
      second <<% (shift + width - 32) == 0
    }
}

proof fn code_is_written(before: u32, code: u32, shift: CodeWidth, width: CodeWidth) {
  require before <<% shift == 0, highest(code, width) == code

  claim is_written(
    before,
    code,
    shift,
    width,
    before | (code >> shift),
    (code <<% 1) <<% (31 - shift),
  ) by bits
}

// A code that lies in the highest `count` bits of its last word doesn't depend on the others.
proof fn later_bits_are_ignored(
  first: u32,
  second: u32,
  shift: CodeWidth,
  width: CodeWidth,
  count: CodeWidth,
) {
  spec code = highest(spliced(first, second, shift), width)

  claim if shift + width <= count {
    code == highest(spliced(highest(first, count), 0, shift), width)
  } by bits

  claim if shift + width <= 32 + count {
    code == highest(spliced(first, highest(second, count), shift), width)
  } by bits
}

pub proof fn copy_has_code(
  tape: Tape,
  other: Tape,
  start: Int,
  position: Int,
  width: CodeWidth,
  lane: Int,
) {
  require tape.has_copy(other, start),
    0 <= position,
    position + width <= other.size,
    0 <= lane < lane_count

  claim tape.code(start + position, width, lane) == other.code(position, width, lane)

  at = (start + position) / 32
  prove at == start / 32 + position / 32 and (start + position) % 32 == position % 32
  later_bits_are_ignored(
    tape.words[at][lane],
    tape.words[at + 1][lane],
    position % 32,
    width,
    other.size % 32,
  )
}

pub proof fn copy_of_a_copy(latest: Tape, later: Tape, first: Tape) {
  require latest.has_copy(later, 0), later.has_copy(first, 0)

  claim latest.has_copy(first, 0)
}
