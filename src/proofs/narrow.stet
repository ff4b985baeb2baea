part of narrow

// Whether a lane decodes to its step of a row.
spec fn is_code_of(bits: u32, width: Width, points: [Point], row: Int, lane: Int) -> Bool {
  (anchor, step) = (row / 2 * steps_per_chord, row * steps_per_row + lane)
  is_code_for(
    bits,
    width,
    point_at(points, anchor),
    point_at(points, anchor + steps_per_chord),
    point_at(points, step),
    point_at(points, step + 1),
  )
}

spec fn has_row(tape: Tape, position: Int, width: Width, points: [Point], row: Int) -> Bool {
  opaque

  width > 0
    and 0 <= position
    and position + 2 * width <= tape.size
    and every lane in 0..lane_count {
      is_code_of(tape.code(position, 2 * width, lane), width, points, row, lane)
    }
}

proof fn run_has_same_chord(chord: Chord, run: [Point], points: [Point], first: Int) {
  require first >= 0, chord.encodes(run, 0), chord.encloses(run, 0)
  require every k in 0..=steps_per_chord { point_at(run, k) == point_at(points, first + k) }

  claim chord.encodes(points, first) and chord.encloses(points, first)
}

proof fn finish_is_standstill(points: [Point], first: Int) {
  claim if first >= points.size - 1 and first >= 0 {
    standstill.encodes(points, first) and standstill.encloses(points, first)
  }
}

proof fn only_the_code_counts(bits: u32, width: Width, points: [Point], row: Int, lane: Int) {
  require width > 0

  claim is_code_of(highest(bits, 2 * width), width, points, row, lane)
    == is_code_of(bits, width, points, row, lane)

  (from, to) = (
    point_at(points, row / 2 * steps_per_chord),
    point_at(points, row / 2 * steps_per_chord + steps_per_chord),
  )
  later_codes_are_ignored(bits, highest(bits, 2 * width), width, i32.wrap(to.x - from.x))
}

proof fn row_is_written(tape: Tape, position: Size, chord: Chord, points: [Point], row: RowIndex) {
  require chord.encodes(points, row / 2 * steps_per_chord), position + 2 * chord.width <= tape.size
  require every lane in 0..lane_count {
    tape.code(position, 2 * chord.width, lane)
      == highest(chord.rows[row % 2][lane], 2 * chord.width)
  }

  claim has_row(tape, position, chord.width, points, row)

  prove every lane in 0..lane_count {
    is_code_of(tape.code(position, 2 * chord.width, lane), chord.width, points, row, lane)
  } by {
    only_the_code_counts(chord.rows[row % 2][lane], chord.width, points, row, lane)
  }
}

proof fn row_is_copied(
  tape: Tape,
  other: Tape,
  start: Int,
  position: Int,
  width: Width,
  points: [Point],
  row: Int,
) {
  require tape.has_copy(other, start), has_row(other, position, width, points, row)

  claim has_row(tape, start + position, width, points, row)

  prove every lane in 0..lane_count {
    tape.code(start + position, 2 * width, lane) == other.code(position, 2 * width, lane)
  } by {
    copy_has_code(tape, other, start, position, 2 * width, lane)
  }
}

proof fn row_is_read(tape: Tape, position: Int, width: Width, points: [Point], row: Int) {
  require has_row(tape, position, width, points, row)

  claim every lane in 0..lane_count {
    is_code_of(tape.bits_from(position, lane), width, points, row, lane)
  } by {
    only_the_code_counts(tape.bits_from(position, lane), width, points, row, lane)
  }
}

// The steps between a point and its anchor, followed lane by lane, stand at this point before
// `lane`.
spec fn stop(index: Int, lane: Int) -> Int {
  (first, own) = (index - index % steps_per_row, index % steps_per_row)
  first + if index / steps_per_row % 2 == 0 { min(lane, own) } else { max(lane, own) }
}

spec fn lengths_between(points: [Point], index: StepIndex) -> [Int] {
  claim result.size == lane_count
  claim every k in 0..lane_count {
    result[k]
      == if is_between(k, index) {
        length_after(points, index - index % steps_per_row + k)
      } else {
        0
      }
  }

  claim total(result)
      == walked(points, stop(index, lane_count)) - walked(points, stop(index, 0)) by {
    lanes_telescope(result, range_list(0, lane_count + 1).map(k => walked(points, stop(index, k))))
  }

  range_list(0, lane_count)
    .map(k => walked(points, stop(index, k + 1)) - walked(points, stop(index, k)))
}

pub proof fn stays_on_tape(section: Narrow, tape: Tape, longer: Tape) {
  require section.is_on(tape), longer.has_copy(tape, 0)

  claim section.is_on(longer)

  prove every row in 0..rows_per_section {
    has_row(longer, section.tape_position(row), section.width(row / 2), section.points, row)
  } by {
    row_is_copied(
      longer,
      tape,
      0,
      section.tape_position(row),
      section.width(row / 2),
      section.points,
      row,
    )
  }
}

spec fn is_anchor(points: [Point], anchor: Int, x: Int, y: Int) -> Bool {
  (origin, point) = (point_at(points, 0), point_at(points, anchor * steps_per_chord))
  origin.x + x == point.x and origin.y + y == point.y
}
