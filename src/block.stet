// A run of a wide section's steps that can be decoded without any other: a column for x, and then
// one for y. Its last point is also the next block's first.

import ./column { Column, column_is_kept, end_of, is_column, step_in }
import ./geometry {
  Nanometers, Point, Step, max_nanometers, step_length, walked, walked_never_falls,
}

pub const steps_per_block = 64
pub const max_byte_size = 2 * (column.header_size + steps_per_block * column.max_code_size)

// A block that's open for reading.
pub type Block {
  x: Column,
  y: Column,
  pub readonly step_count: Size,
  pub readonly start: Nanometers,
  pub readonly points: ProofOnly<List<Point>>,  // Those that it was packed from.
}
  claim @points.size == @step_count + 1
  claim @start + walked(@points, @step_count) <= max_nanometers
  claim @x.can_read(@step_count) and @y.can_read(@step_count)
  claim @x.first == @points[0].x and @y.first == @points[0].y
  claim every i in 0..@step_count {
    step_in(@x.bytes, @x.at, i) == @points[i + 1].x - @points[i].x
      and step_in(@y.bytes, @y.at, i) == @points[i + 1].y - @points[i].y
  }

// Appends a block, and returns its length in nanometers, or none if that's too long for a course.
pub fn pack(points: [Point], edit output: List<u8>) -> Nanometers? {
  require 2 <= points.size <= steps_per_block + 1

  claim output.starts_with(old output) and is_block(output, old output.size, points, 0)
  claim output.size <= old output.size + max_byte_size
  claim result == Nanometers.of(walked(points, points.size - 1))

  spec at = output.size
  column.pack(points.map(point => point.x), edit output)
  spec with_x = output
  column.pack(points.map(point => point.y), edit output)
  proof column_is_kept(with_x, output, at, points.map(point => point.x))

  var length: Nanometers = 0
  for i in 1..points.size {
    invariant length == walked(points, i - 1)

    proof walked_never_falls(points, i, points.size - 1)
    step = step_length(points[i].x - points[i - 1].x, points[i].y - points[i - 1].y)
    length = try Nanometers.of(length + step)
  }

  length
}

// Opens the block that starts `at` bytes in.
pub inline fn Block.new(
  bytes: [u8],
  at: Size,
  step_count: Size,
  start: Nanometers,
  points: ProofOnly<List<Point>>,
) -> Block {
  proved require points.size == step_count + 1 and is_block(bytes, at, points, column.padding)
  proved require start + walked(points, step_count) <= max_nanometers

  claim result.points == points and result.start == start and result.step_count == step_count

  proof unfold is_block(bytes, at, points, column.padding)
  spec y_at = end_of(bytes, at, step_count)
  prove every index in 0..step_count {
    end_of(bytes, at, index) <= y_at
      and end_of(bytes, y_at, index) <= end_of(bytes, y_at, step_count)
  }

  x = Column(bytes, at)
  Block { x, y: Column(bytes, x.end(step_count)), step_count, start, points }
}

pub fn Block.first_point(self) -> Point { Point { x: @x.first, y: @y.first } }

// Whether the headers alone show that the block only gets nearer to the target, or only farther.
pub fn Block.is_monotonic_from(self, target: Point) -> Bool {
  (x_low, x_high) = @x.retreat_bounds(target.x, @step_count)
  (y_low, y_high) = @y.retreat_bounds(target.y, @step_count)
  x_low + y_low > 0 or x_high + y_high < 0
}

// `visit` is given each step's index, and how far it moves in x and in y.
pub inline fn Block.each_step(self, visit: fn(Size, F64, F64)) {
  for index in 0..@step_count { visit(index, F64(@x.step(index)), F64(@y.step(index))) }
}

// Fills a slice with the block's first points.
pub fn Block.unpack(self, edit points: [Point]) {
  require 1 <= points.size <= @step_count + 1

  claim every i in 0..points.size { points[i] == @points[i] }

  points[0] = @first_point()
  for index in 0..points.size - 1 {
    from = points[index]
    points[index + 1] = Point { x: from.x + @x.step(index), y: from.y + @y.step(index) }
  }
}

pub fn Block.step(self, index: Size) -> Step {
  require index < @step_count

  claim never panics
  claim result.leaves(@points, index, @start)

  @first_step_where((at, _) => at == index)
}

pub fn Block.step_reaching(self, recorded: Nanometers) -> Step {
  claim any index in 0..@step_count { result.leaves(@points, index, @start) }

  @first_step_where((_, end) => end >= recorded)
}

// `is_wanted` is given each step's index, and the recorded distance of its end.
inline fn Block.first_step_where(self, is_wanted: fn(Int, Int) -> Bool) -> Step {
  var x = @x.first, y = @y.first, start: Int = @start
  for index in 0..@step_count {
    invariant x == @points[index].x
      and y == @points[index].y
      and start == @start + walked(@points, index)

    proof walked_never_falls(@points, index + 1, @step_count)
    (dx, dy) = (@x.step(index), @y.step(index))
    end = start + step_length(dx, dy)
    if is_wanted(index, end) {
      return Step { from: Point { x, y }, to: Point { x: x + dx, y: y + dy }, start, end }
    }

    (x, y, start) = (x + dx, y + dy, end)
  }

  panic("a step was looked for in the wrong block")
}

// Whether the block that starts at a position has these points, and is followed by `spare` bytes.
pub spec fn is_block(bytes: [u8], at: Int, points: [Point], spare: Int) -> Bool {
  opaque

  y_at = end_of(bytes, at, points.size - 1)
  is_column(bytes, at, points.map(point => point.x))
    and is_column(bytes, y_at, points.map(point => point.y))
    and end_of(bytes, y_at, points.size - 1) + spare <= bytes.size
}

pub proof fn block_is_kept(bytes: [u8], longer: [u8], at: Int, points: [Point], spare: Int) {
  require longer.starts_with(bytes),
    is_block(bytes, at, points, 0),
    bytes.size + spare <= longer.size

  claim is_block(longer, at, points, spare)

  column_is_kept(bytes, longer, at, points.map(point => point.x))
  column_is_kept(bytes, longer, end_of(bytes, at, points.size - 1), points.map(point => point.y))
}
