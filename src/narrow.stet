// A section whose steps are all under 8 m on each axis, packed for vector instructions.
//
// Every 32nd point is an anchor, whose position and distance are stored whole, and a chord is the
// straight line from one anchor to the next. The steps along a chord are stored as codes for how
// they differ from its mean step, in as few bits as that takes (chord.stet). They make two rows of
// 16, and each row is decoded from the anchor that it touches, so no lookup adds up more than 16
// steps.

part narrow_lookups, narrow_gaps

import masks
import cpu/simd512
import ./chord { Row, Width, step_limit, steps_per_chord, steps_per_row }
import ./gaps { Leg, Legs }
import ./geometry { Estimate, Nanometers, Point, Step, nanometers_per_mm }
import ./lanes {
  fold, greater, lane_count, lanes_of, lesser, rounding, running_totals, sum, sum_both,
}
import ./tape { Tape }
import ./tree { Bounds }

pub const chord_count = lane_count
pub const rows_per_section = 2 * chord_count
pub const steps_per_section = chord_count * steps_per_chord

const max_offset = steps_per_section * step_limit

const points_per_cache_line = 4
const prefetch_distance = 8 * steps_per_chord

// This stands for any drift that's as large or larger.
pub const unknown_drift = 255

pub type StepIndex = Int where 0 <= it < steps_per_section
pub type RowIndex = Int where 0 <= it < 2 * chord_count
pub type ChordIndex = Int where 0 <= it < chord_count
type Offset = i32 where -max_offset <= it <= max_offset

// An anchor's distance, and what's needed to read the chord that leaves it. From the highest bit:
//
//   44 bits  nanometers from the section's start, so that marks sort by distance
//    8 bits  the chord's drift
//    8 bits  the sum of the earlier chords' widths, each of which takes four codes from the tape
//    4 bits  the width of the chord's codes
type Mark = Int where it >= 0

const along_shift = 20
const drift_shift = 12

// A section that's short is filled out by repeating its last point.
pub type Narrow {
  pub readonly start: Nanometers = 0,
  origin: Point = Point { x: 0, y: 0 },
  tape_start: Size = 0,
  x: [Offset; chord_count + 1] = [0; chord_count + 1],  // Each anchor's position, from the origin.
  y: [Offset; chord_count + 1] = [0; chord_count + 1],
  marks: [Mark; chord_count + 1] = [0; chord_count + 1],
  pub readonly greatest_drift: u8 = 0,

  // Whether the drifts are the chords' steady drifts. If so, a chord's middle stands for the point
  // between its rows, which narrows the search for a pass.
  is_steady: Bool = false,
}

pub const placeholder = Narrow {}

inline fn mark(along: Int, widths_before: u8, width: Width) -> Mark {
  (along << along_shift) | (Int(widths_before) << 4) | width
}

// Returns an anchor's distance from the section's start.
pub inline fn Narrow.along(self, anchor: Int) -> Int { @marks[anchor] >> along_shift }

pub inline fn Narrow.drift(self, chord: ChordIndex) -> Int { (@marks[chord] >> drift_shift) & 0xff }

inline fn Narrow.widths_before(self, chord: ChordIndex) -> Int { (@marks[chord] >> 4) & 0xff }

inline fn Narrow.width(self, chord: ChordIndex) -> Width { @marks[chord] & 0xf }

// Appends a section to the tape, and returns it with its bounds. If a step is too long, it returns
// none and leaves the tape as it was.
pub simd fn pack(points: [Point], edit tape: Tape) -> (Narrow, Bounds)? {
  require 1 <= points.size <= steps_per_section + 1

  simd512.enable()
  var section = Narrow { origin: points[0], tape_start: tape.size }
  used_count = (points.size - 1).ceil_div(steps_per_chord)
  var codes = [[u32(0); lane_count]; rows_per_section]
  var filled_out = [points[0]; steps_per_chord + 1]
  var drifts = [0; chord_count], steady_drifts = [0; chord_count], along = 0, widths = u8(0)
  for index in 0..used_count {
    rest = points[index * steps_per_chord..]
    if rest.size <= steps_per_chord {
      for k, edit point in filled_out { point = rest[min(k, rest.size - 1)] }
    }

    run = if rest.size <= steps_per_chord { filled_out[..] } else { rest[..steps_per_chord + 1] }
    for k in 0..steps_per_chord by points_per_cache_line { rest.prefetch(prefetch_distance + k) }
    encoded = try chord.encode(run)
    (codes[2 * index], codes[2 * index + 1]) = (encoded.rows[0], encoded.rows[1])
    section.marks[index] = mark(along, widths, encoded.width)
    section.x[index + 1] = i32(run[steps_per_chord].x - section.origin.x)
    section.y[index + 1] = i32(run[steps_per_chord].y - section.origin.y)
    (drifts[index], steady_drifts[index]) = (encoded.drift, encoded.steady_drift)
    (along, widths) = (along + encoded.length, widths + u8(encoded.width))
  }

  // A short section is the last, so its spare chords can all read the 0s past the tape's end.
  section.marks[used_count..].fill(mark(along, widths, 1))
  section.x[used_count..].fill(section.x[used_count])
  section.y[used_count..].fill(section.y[used_count])

  // Steady drifts are worth having unless they're much the greater.
  section.is_steady = greatest(steady_drifts) <= 2 * greatest(drifts)
  if section.is_steady { drifts = steady_drifts }
  for k in 0..chord_count {
    section.marks[k] |= min(drifts[k], unknown_drift) << drift_shift
  }

  section.greatest_drift = u8(min(greatest(drifts), unknown_drift))

  for row in 0..2 * used_count { tape.write(codes[row], 2 * section.width(row / 2)) }
  (section, section.bounds(greatest(drifts)))
}

inline fn greatest(drifts: [Int; chord_count]) -> Int { fold(drifts, (a, b) => max(a, b)) }

inline fn Narrow.bounds(self, drift: Size) -> Bounds {
  var west = 0, south = 0, east = 0, north = 0
  for k in 1..=chord_count {
    (west, east) = (min(west, @x[k]), max(east, @x[k]))
    (south, north) = (min(south, @y[k]), max(north, @y[k]))
  }

  Bounds(
    @origin.x + west - drift,
    @origin.y + south - drift,
    @origin.x + east + drift,
    @origin.y + north + drift,
  )
}

// Says where the section starts along the course, and where the tape that it was packed on now
// starts.
pub fn Narrow.place(edit self, start: Nanometers, tape_start: Size) {
  (@start, @tape_start) = (start, @tape_start + tape_start)
}

pub fn Narrow.length(self) -> Nanometers { @along(chord_count) }

inline fn Narrow.tape_position(self, row: RowIndex) -> Int {
  @tape_start + 4 * @widths_before(row / 2) + row % 2 * 2 * @width(row / 2)
}

pub inline fn Narrow.prefetch(self, tape: Tape, chord: ChordIndex) {
  tape.prefetch(@tape_position(2 * chord))
}

pub inline fn Narrow.row(self, tape: Tape, row: RowIndex) -> Row {
  index = row / 2
  (span_x, span_y) = (@x[index + 1] - @x[index], @y[index + 1] - @y[index])
  chord.decode(tape.read(@tape_position(row)), @width(index), span_x, span_y)
}

// A chord's first row leads from an anchor, and its second leads to the next.
inline fn anchor_of(row: RowIndex) -> Int { (row + 1) / 2 }

// Returns where each step ends, measured from the row's start (at 0) or from its end (at 1).
inline fn ends<T: Float + Addable>(steps: [T; lane_count], from: T) -> [T; lane_count] {
  totals = running_totals(steps)
  lanes_of(k => totals[k] - from * totals[lane_count - 1])
}
