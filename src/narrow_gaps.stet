// Shows a narrow section's steps and chords as they're seen from a landmark.

part of narrow

// A row's steps as seen from a target: its anchor, and where each step starts from there.
pub data NearSteps {
  anchor_x: F64,
  anchor_y: F64,
  x: [F32; lane_count],
  y: [F32; lane_count],
  dx: [F32; lane_count],
  dy: [F32; lane_count],
}

pub inline fn Narrow.steps_near(self, tape: Tape, index: RowIndex, target: Point) -> NearSteps {
  row = @row(tape, index).as_floats()
  (x, y) = (ends(row.dx, F32(index % 2)), ends(row.dy, F32(index % 2)))
  NearSteps {
    anchor_x: F64(@origin.x - target.x + @x[anchor_of(index)]),
    anchor_y: F64(@origin.y - target.y + @y[anchor_of(index)]),
    x: lanes_of(k => x[k] - row.dx[k]),
    y: lanes_of(k => y[k] - row.dy[k]),
    dx: row.dx,
    dy: row.dy,
  }
}

pub inline fn NearSteps.leg(self, lane: Int) -> Leg {
  (x, y) = (@anchor_x + F64(@x[lane]), @anchor_y + F64(@y[lane]))
  Leg { x, y, dx: F64(@dx[lane]), dy: F64(@dy[lane]) }
}

pub inline fn NearSteps.legs(self) -> Legs {
  Legs {
    x: widened(@x, @anchor_x),
    y: widened(@y, @anchor_y),
    dx: lanes_of(k => F64(@dx[k])),
    dy: lanes_of(k => F64(@dy[k])),
  }
}

pub inline fn Narrow.chords_from(self, target: Point) -> Legs {
  // These are measured from the last anchor only because, for AVX2, lanes that come straight from
  // memory are widened one at a time.
  last = @chord_from(chord_count, target)
  x = lanes_of<i32>(k => @x[k] - @x[chord_count])
  y = lanes_of<i32>(k => @y[k] - @y[chord_count])
  Legs {
    x: widened(x, last.x),
    y: widened(y, last.y),
    dx: lanes_of(k => F64(@x[k + 1] - @x[k])),
    dy: lanes_of(k => F64(@y[k + 1] - @y[k])),
  }
}

// For AVX2, this is only vectorized as two loops.
inline fn widened<T: Number>(offsets: [T; lane_count], from: F64) -> [F64; lane_count] {
  wide = lanes_of(k => F64(offsets[k]))
  lanes_of(k => from + wide[k])
}

// Returns the chord that leaves an anchor. The last anchor's has no length.
pub inline fn Narrow.chord_from(self, anchor: Int, target: Point) -> Leg {
  next = min(anchor + 1, chord_count)
  Leg {
    x: F64(@origin.x - target.x + @x[anchor]),
    y: F64(@origin.y - target.y + @y[anchor]),
    dx: F64(@x[next] - @x[anchor]),
    dy: F64(@y[next] - @y[anchor]),
  }
}

// Returns a bit for each row that starts, on its chord, surely farther than `ceiling` from a
// target. Unless the chords are steady and drift by at most `max_drift`, only the rows that start
// at an anchor count.
pub inline fn Narrow.rows_above(self, target: Point, ceiling: F64, max_drift: u8) -> u32 {
  // Everything is doubled, to keep the middles whole.
  (x, y) = (F32(2 * (@origin.x - target.x)), F32(2 * (@origin.y - target.y)))
  limit = F32(2.0 * ceiling) * (1.0 + 16.0 * rounding) + (x.abs() + y.abs()) * (2.0 * rounding)
  above = masks.bitmask_x32(row => {
    (before, after) = (row / 2, (row + 1) / 2)
    (row_x, row_y) = (x + F32(@x[before] + @x[after]), y + F32(@y[before] + @y[after]))
    row_x.mul_add(row_x, row_y * row_y) > limit * limit
  })

  if @is_steady & (@greatest_drift <= max_drift) { above } else { above & 0x5555_5555 }
}
