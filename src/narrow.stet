// A section whose steps are all under 8 m on each axis, packed for vector instructions.
//
// Every 32nd point is an anchor, whose position and distance are stored whole, and a chord is the
// straight line from one anchor to the next. The steps along a chord are stored as codes for how
// they differ from its mean step, in as few bits as that takes (chord.stet). They make two rows of
// 16, and each row is decoded from the anchor that it touches, so no lookup adds up more than 16
// steps.

part narrow_lookups, narrow_gaps, proofs/narrow

import masks
import cpu/simd512
import ./chord {
  Chord, Row, Width, is_code_for, is_short, later_codes_are_ignored, length_is_whole,
  max_chord_length, rough_length_is_close, standstill, step_limit, steps_per_chord, steps_per_row,
}
import ./gaps { Leg, Legs }
import ./geometry {
  Estimate, Nanometers, Point, Step, length_after, max_nanometers, nanometers_per_mm, point_at,
  run_walks_alike, step_length, walked, walked_never_falls,
}
import ./lanes {
  fold, fold_both, greater, lane_count, lanes_of, lanes_telescope, lesser, rounding, running_totals,
  sum, sum_both_exactly, total, whole_sum,
}
import ./tape { Tape, copy_has_code, copy_of_a_copy, highest }
import ./tree { Bounds }

pub const chord_count = lane_count
pub const rows_per_section = 2 * chord_count
pub const steps_per_section = chord_count * steps_per_chord

const max_offset = steps_per_section * step_limit

const points_per_cache_line = 4
const prefetch_distance = 8 * steps_per_chord

// This stands for any drift that's as large or larger.
pub const unknown_drift = 255

pub type StepIndex = Int where 0 <= it < steps_per_section
pub type RowIndex = Int where 0 <= it < 2 * chord_count
pub type ChordIndex = Int where 0 <= it < chord_count
type Offset = i32 where -max_offset <= it <= max_offset
type Offsets = [Offset; chord_count + 1]

// An anchor's distance, and what's needed to read the chord that leaves it. From the highest bit:
//
//   44 bits  nanometers from the section's start, so that marks sort by distance
//    8 bits  the chord's drift
//    8 bits  the sum of the earlier chords' widths, each of which takes four codes from the tape
//    4 bits  the width of the chord's codes
type Mark = Int where it >= 0

const along_shift = 20
const drift_shift = 12

// A section that's short is filled out by repeating its last point.
pub type Narrow {
  pub readonly start: Nanometers = 0,
  origin: Point = Point { x: 0, y: 0 },
  tape_start: Size = 0,
  x: Offsets = [0; chord_count + 1],  // Each anchor's position, from the origin.
  y: Offsets = [0; chord_count + 1],
  marks: [Mark; chord_count + 1] = [0; chord_count + 1],
  pub readonly greatest_drift: u8 = 0,

  // Whether the drifts are the chords' steady drifts. If so, a chord's middle stands for the point
  // between its rows, which narrows the search for a pass.
  is_steady: Bool = false,

  pub readonly points: ProofOnly<List<Point>> = proof_only([]),  // Those that it was packed from.
}
  // Each anchor is where its point is, and at the sum of the steps before it.
  claim @origin == point_at(@points, 0)
  claim every k in 0..=chord_count {
    anchor = point_at(@points, k * steps_per_chord)
    @origin.x + @x[k] == anchor.x and @origin.y + @y[k] == anchor.y
  }
  claim every k in 0..=chord_count { along_in(@marks[k]) == walked(@points, k * steps_per_chord) }
  claim @start + along_in(@marks[chord_count]) <= max_nanometers

pub const placeholder = Narrow {}

type Along = Int where 0 <= it < 1 << (63 - along_shift)

inline fn mark(along: Along, drift: u8, widths_before: u8, width: Width) -> Mark {
  claim along_in(result) == along
    and widths_before_in(result) == widths_before
    and width_in(result) == width by bits

  (along << along_shift) | (Int(drift) << drift_shift) | (Int(widths_before) << 4) | width
}

inline fn along_in(mark: Mark) -> Along { mark >> along_shift }

inline fn widths_before_in(mark: Mark) -> Int { (mark >> 4) & 0xff }

inline fn width_in(mark: Mark) -> Width { mark & 0xf }

// Returns an anchor's distance from the section's start.
pub inline fn Narrow.along(self, anchor: Int) -> Int { along_in(@marks[anchor]) }

pub inline fn Narrow.drift(self, chord: ChordIndex) -> Int { (@marks[chord] >> drift_shift) & 0xff }

inline fn Narrow.width(self, chord: ChordIndex) -> Width { width_in(@marks[chord]) }

// Whether a tape has the codes of all the section's steps, where the section looks for them.
pub spec fn Narrow.is_on(self, tape: Tape) -> Bool {
  every row in 0..rows_per_section {
    has_row(tape, @tape_position(row), @width(row / 2), @points, row)
  }
}

// Appends a section to the tape, and returns it with its bounds. If a step is too long, it returns
// none and leaves the tape as it was.
pub simd fn pack(points: [Point], edit tape: Tape) -> (Narrow, Bounds)? {
  require 1 <= points.size <= steps_per_section + 1

  claim never panics
  claim tape.has_copy(old tape, 0)
  claim if result is some((section, _)) { section.points == points and section.is_on(tape) }
  claim if result is some((_, bounds)) { bounds.encloses(points) }

  simd512.enable()
  var chords = [standstill; chord_count], filled_out = [points[0]; steps_per_chord + 1]
  for index in 0..(points.size - 1).ceil_div(steps_per_chord) {
    invariant every k in 0..index {
      chords[k].encodes(points, k * steps_per_chord)
        and chords[k].encloses(points, k * steps_per_chord)
    }

    invariant every k in index..chord_count { chords[k] == standstill }

    rest = points[index * steps_per_chord..]
    if rest.size <= steps_per_chord {
      for k in 0..=steps_per_chord { filled_out[k] = rest[min(k, rest.size - 1)] }
    }

    run = if rest.size <= steps_per_chord { filled_out[..] } else { rest[..steps_per_chord + 1] }
    for k in 0..steps_per_chord by points_per_cache_line { rest.prefetch(prefetch_distance + k) }
    chords[index] = try chord.encode(run)
    proof run_has_same_chord(chords[index], run, points, index * steps_per_chord)
  }

  prove every k in 0..chord_count {
    chords[k].encodes(points, k * steps_per_chord)
      and chords[k].encloses(points, k * steps_per_chord)
  } by {
    finish_is_standstill(points, k * steps_per_chord)
  }

  // Steady drifts are worth having unless they're much the greater.
  steady_drifts = lanes_of<Int>(k => chords[k].steady_drift)
  any_drifts = lanes_of<Int>(k => chords[k].drift)
  is_steady = greatest(steady_drifts) <= 2 * greatest(any_drifts)
  drifts = if is_steady { steady_drifts } else { any_drifts }

  (x, y) = offsets_of(points)
  section = Narrow {
    origin: points[0],
    tape_start: tape.size,
    x,
    y,
    marks: marks_of(chords, drifts, proof_only(points)),
    greatest_drift: stored_drift(greatest(drifts)),
    is_steady,
    points: proof_only(points),
  }

  section.write(chords, edit tape)
  (section, section.bounds(chords))
}

// Returns each anchor's position, from the first.
inline fn offsets_of(points: [Point]) -> (Offsets, Offsets) {
  proved require points.size > 0
  proved require every k in 0..chord_count {
    (from, to) =
      (point_at(points, k * steps_per_chord), point_at(points, (k + 1) * steps_per_chord))
    (to.x - from.x).abs() <= steps_per_chord * step_limit
      and (to.y - from.y).abs() <= steps_per_chord * step_limit
  }

  claim never panics
  claim every k in 0..=chord_count { is_anchor(points, k, result.0[k], result.1[k]) }

  var x: Offsets = [0; chord_count + 1], y: Offsets = [0; chord_count + 1]
  for k in 0..chord_count {
    invariant x[k].abs() <= k * steps_per_chord * step_limit
      and y[k].abs() <= k * steps_per_chord * step_limit
    invariant every i in 0..=k { is_anchor(points, i, x[i], y[i]) }

    anchor = points[min((k + 1) * steps_per_chord, points.size - 1)]
    prove anchor == point_at(points, (k + 1) * steps_per_chord) and is_anchor(points, k, x[k], y[k])
    (x[k + 1], y[k + 1]) = (i32(anchor.x - points[0].x), i32(anchor.y - points[0].y))
  }

  (x, y)
}

inline fn marks_of(
  chords: [Chord; chord_count],
  drifts: [Int; chord_count],
  points: ProofOnly<List<Point>>,
) -> [Mark; chord_count + 1] {
  proved require every k in 0..chord_count {
    chords[k].length
      == walked(points, (k + 1) * steps_per_chord) - walked(points, k * steps_per_chord)
  }

  proved require every k in 0..chord_count {
    chords[k].length <= max_chord_length and drifts[k] >= 0
  }

  claim every k in 0..=chord_count { along_in(result[k]) == walked(points, k * steps_per_chord) }
  claim widths_before_in(result[0]) == 0
  claim every k in 0..chord_count {
    width_in(result[k]) == chords[k].width
      and widths_before_in(result[k + 1]) == widths_before_in(result[k]) + chords[k].width
  }

  var marks: [Mark; chord_count + 1] = [0; chord_count + 1], along = 0, widths = u8(0)
  for k in 0..chord_count {
    invariant along == walked(points, k * steps_per_chord) and (k > 0 or widths == 0)
    invariant along <= k * max_chord_length and widths <= 15 * k
    invariant k == 0 or widths_before_in(marks[0]) == 0
    invariant every i in 0..k {
      along_in(marks[i]) == walked(points, i * steps_per_chord)
        and width_in(marks[i]) == chords[i].width
        and widths_before_in(marks[i]) + chords[i].width
          == if i + 1 < k { widths_before_in(marks[i + 1]) } else { Int(widths) }
    }

    marks[k] = mark(along, stored_drift(drifts[k]), widths, chords[k].width)
    (along, widths) = (along + chords[k].length, widths + u8(chords[k].width))
  }

  marks[chord_count] = mark(along, 0, widths, 0)
  marks
}

// Adds the chords' codes to the tape, where the marks say that they are.
inline fn Narrow.write(self, chords: [Chord; chord_count], edit tape: Tape) {
  proved require @tape_start == tape.size and widths_before_in(@marks[0]) == 0
  proved require every k in 0..chord_count {
    chords[k].encodes(@points, k * steps_per_chord)
      and @width(k) == chords[k].width
      and widths_before_in(@marks[k + 1]) == widths_before_in(@marks[k]) + chords[k].width
  }

  claim tape.has_copy(old tape, 0) and @is_on(tape)

  for row in 0..rows_per_section {
    invariant row == rows_per_section or tape.size == @tape_position(row)
    invariant every done in 0..row {
      has_row(tape, @tape_position(done), @width(done / 2), @points, done)
    }

    spec before = tape
    tape.write(chords[row / 2].rows[row % 2], 2 * chords[row / 2].width)
    proof copy_of_a_copy(tape, before, old tape)
    proof row_is_written(tape, before.size, chords[row / 2], @points, row)
    prove every done in 0..row {
      has_row(tape, @tape_position(done), @width(done / 2), @points, done)
    } by {
      row_is_copied(tape, before, 0, @tape_position(done), @width(done / 2), @points, done)
    }
  }
}

inline fn stored_drift(drift: Int) -> u8 { u8(min(drift, unknown_drift)) }

inline fn greatest(drifts: [Int; chord_count]) -> Int {
  claim result >= drifts[0]

  fold(drifts, (a, b) => max(a, b))
}

inline fn Narrow.bounds(self, chords: [Chord; chord_count]) -> Bounds {
  proved require every k in 0..chord_count { chords[k].encloses(@points, k * steps_per_chord) }

  claim every index in 0..=steps_per_section { result.has(point_at(@points, index)) }

  var west = 0, south = 0, east = 0, north = 0
  for k in 0..chord_count {
    invariant every index in 0..=k * steps_per_chord {
      point = point_at(@points, index)
      west <= point.x - @origin.x <= east and south <= point.y - @origin.y <= north
    }

    (x, y) = (Int(@x[k]), Int(@y[k]))
    (west, east) = (min(west, x + chords[k].west), max(east, x + chords[k].east))
    (south, north) = (min(south, y + chords[k].south), max(north, y + chords[k].north))
  }

  Bounds(@origin.x + west, @origin.y + south, @origin.x + east, @origin.y + north)
}

// Says where the section starts along the course, and where the tape that it was packed on now
// starts.
pub fn Narrow.place(edit self, start: Nanometers, tape_start: Size) {
  proved require start + @length() <= max_nanometers

  claim @start == start and @points == old @points
  claim every tape: Tape {
    every whole: Tape {
      if (old self).is_on(tape) and whole.has_copy(tape, tape_start) { @is_on(whole) }
    }
  } by {
    prove every row in 0..rows_per_section {
      has_row(whole, @tape_position(row), @width(row / 2), @points, row)
    } by {
      row_is_copied(
        whole,
        tape,
        tape_start,
        (old self).tape_position(row),
        @width(row / 2),
        @points,
        row,
      )
    }
  }

  (@start, @tape_start) = (start, @tape_start + tape_start)
}

pub fn Narrow.length(self) -> Nanometers { @along(chord_count) }

inline fn Narrow.tape_position(self, row: RowIndex) -> Int {
  @tape_start + 4 * widths_before_in(@marks[row / 2]) + row % 2 * 2 * @width(row / 2)
}

pub inline fn Narrow.prefetch(self, tape: Tape, chord: ChordIndex) {
  tape.prefetch(@tape_position(2 * chord))
}

pub inline fn Narrow.row(self, tape: Tape, row: RowIndex) -> Row {
  claim if @is_on(tape) { result.has_steps(@points, row * steps_per_row) }

  index = row / 2
  (span_x, span_y) = (@x[index + 1] - @x[index], @y[index + 1] - @y[index])
  proof {
    if @is_on(tape) {
      unfold has_row(tape, @tape_position(row), @width(index), @points, row)
    }
  }

  codes = tape.read(@tape_position(row))
  prove if @is_on(tape) {
    every k in 0..lane_count { is_code_of(codes[k], @width(index), @points, row, k) }
  } by {
    row_is_read(tape, @tape_position(row), @width(index), @points, row)
  }

  chord.decode(codes, @width(index), span_x, span_y)
}

// A chord's first row leads from an anchor, and its second leads to the next.
inline fn anchor_of(row: RowIndex) -> Int { (row + 1) / 2 }

// Returns where each step ends, measured from the row's start (at 0) or from its end (at 1).
inline fn ends<T: Float + Addable>(steps: [T; lane_count], from: T) -> [T; lane_count] {
  totals = running_totals(steps)
  lanes_of(k => totals[k] - from * totals[lane_count - 1])
}
