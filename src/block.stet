// A run of a wide section's steps that can be decoded without any other: a column for x, and then
// one for y. Its last point is also the next block's first.

import ./column { Column }
import ./geometry { Nanometers, Point, Step, step_length }

pub const steps_per_block = 64

// A block that's open for reading.
pub type Block { x: Column, y: Column, step_count: Size, start: Nanometers }

// Appends a block, and returns its length in nanometers, or none if that's too long for a course.
pub fn pack(points: [Point], edit output: List<u8>) -> Nanometers? {
  require 2 <= points.size <= steps_per_block + 1

  column.pack(points.map(point => point.x), edit output)
  column.pack(points.map(point => point.y), edit output)

  var length: Nanometers = 0
  for i in 1..points.size {
    step = step_length(points[i].x - points[i - 1].x, points[i].y - points[i - 1].y)
    length = try Nanometers.of(length + step)
  }

  length
}

// Opens the block that starts `at` bytes in.
pub inline fn Block.new(bytes: [u8], at: Size, step_count: Size, start: Nanometers) -> Block {
  x = Column(bytes, at)
  Block { x, y: Column(bytes, x.end(step_count)), step_count, start }
}

pub fn Block.first_point(self) -> Point { Point { x: @x.first, y: @y.first } }

// Whether the headers alone show that the block only gets nearer to the target, or only farther.
pub fn Block.is_monotonic_from(self, target: Point) -> Bool {
  (x_low, x_high) = @x.retreat_bounds(target.x, @step_count)
  (y_low, y_high) = @y.retreat_bounds(target.y, @step_count)
  x_low + y_low > 0 or x_high + y_high < 0
}

// `visit` is given each step's index, and how far it moves in x and in y.
pub inline fn Block.each_step(self, visit: fn(Size, F64, F64)) {
  for index in 0..@step_count { visit(index, F64(@x.step(index)), F64(@y.step(index))) }
}

pub fn Block.step(self, index: Size) -> Step { @first_step_where((at, _) => at == index) }

pub fn Block.step_reaching(self, recorded: Nanometers) -> Step {
  @first_step_where((_, end) => end >= recorded)
}

// `is_wanted` is given each step's index, and the recorded distance of its end.
inline fn Block.first_step_where(self, is_wanted: fn(Int, Int) -> Bool) -> Step {
  var x = @x.first, y = @y.first, start: Int = @start
  for index in 0..@step_count {
    (dx, dy) = (@x.step(index), @y.step(index))
    end = start + step_length(dx, dy)
    if is_wanted(index, end) {
      return Step { from: Point { x, y }, to: Point { x: x + dx, y: y + dy }, start, end }
    }

    (x, y, start) = (x + dx, y + dy, end)
  }

  panic("a step was looked for in the wrong block")
}
