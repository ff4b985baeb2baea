// A section with a step that's too long for narrow.stet. It's a series of blocks, which take steps
// of any length and are decoded one step at a time.

import ./block { Block, block_is_kept, is_block, steps_per_block }
import ./column
import ./geometry {
  Nanometers, Point, Step, is_too_long, max_nanometers, point_at, run_agrees, run_of,
  step_is_in_whole, walked, walked_never_falls,
}
import ./narrow { StepIndex, steps_per_section }
import ./tree { Bounds }

const max_block_count = steps_per_section / steps_per_block

pub type Wide {
  bytes: List<u8>,
  offsets: [u16; max_block_count],  // Where each block is in `bytes`.
  starts: [Nanometers; max_block_count],
  pub readonly bounds: [Bounds; max_block_count],
  pub readonly step_count: Size,
  pub readonly length: Nanometers,
  pub readonly points: ProofOnly<List<Point>>,  // Those that it was packed from.
}
  claim 0 < @step_count <= steps_per_section and @points.size == @step_count + 1
  claim @length == walked(@points, @step_count) and @starts[0] + @length <= max_nanometers
  claim every index in 0..@step_count.ceil_div(steps_per_block) {
    @starts[index] == @starts[0] + walked(@points, index * steps_per_block)
  }
  claim every index in 0..@step_count.ceil_div(steps_per_block) {
    has_block(@bytes, @offsets[index], @points, index, column.padding)
  }

spec fn has_block(bytes: [u8], at: Int, points: [Point], index: Int, spare: Int) -> Bool {
  is_block(bytes, at, run_of(points, index * steps_per_block, steps_per_block), spare)
}

// Returns none if the section is too long for a course.
pub fn pack(points: [Point]) -> Wide? {
  require 2 <= points.size <= steps_per_section + 1

  claim never panics
  claim (result is none) == is_too_long(points)
  claim if result is some(section) { section.points == points and section.start() == 0 }
  claim if result is some(section) {
    every index in 0..points.size {
      section.bounds[max(index - 1, 0) / steps_per_block].has(points[index])
    }
  }

  step_count = points.size - 1
  block_count = step_count.ceil_div(steps_per_block)
  var bytes = List<u8>()
  var offsets = [u16(0); max_block_count]
  var bounds = [tree.nowhere; max_block_count]
  var starts: [Nanometers; max_block_count] = [0; max_block_count], length: Nanometers = 0
  for index in 0..block_count {
    invariant every i in 0..min(index * steps_per_block + Int(index > 0), points.size) {
      bounds[max(i - 1, 0) / steps_per_block].has(points[i])
    }

    invariant length == walked(points, min(index * steps_per_block, step_count))
    invariant every done in 0..index { starts[done] == walked(points, done * steps_per_block) }

    spec before = bytes
    run = points[index * steps_per_block..].first_items(steps_per_block + 1)
    (offsets[index], starts[index], bounds[index]) =
      (u16(bytes.size), length, Bounds.of_points(run))

    proof run_agrees(points, index * steps_per_block, steps_per_block, run.size - 1)
    length = try Nanometers.of(length + (try block.pack(run, edit bytes)))
    proof blocks_are_kept(before, bytes, offsets, points, index, 0)
  }

  bytes.grow_by(column.padding, 0)
  bytes.shrink_to_fit()
  Wide { bytes, offsets, starts, bounds, step_count, length, points: proof_only(points) }
}

proof fn blocks_are_kept(
  bytes: [u8],
  longer: [u8],
  offsets: [u16],
  points: [Point],
  count: Int,
  spare: Int,
) {
  require longer.starts_with(bytes), bytes.size + spare <= longer.size, count <= offsets.size
  require every index in 0..count { has_block(bytes, offsets[index], points, index, 0) }

  claim every index in 0..count { has_block(longer, offsets[index], points, index, spare) } by {
    block_is_kept(
      bytes,
      longer,
      offsets[index],
      run_of(points, index * steps_per_block, steps_per_block),
      spare,
    )
  }
}

// Says where the section starts along the course.
pub fn Wide.place(edit self, start: Nanometers) {
  proved require start + @length <= max_nanometers

  claim @start() == start and @points == old @points

  shift = start - @start()
  for index in 0..@block_count() { @starts[index] += shift }
}

pub fn Wide.start(self) -> Nanometers { @starts[0] }

pub fn Wide.byte_size(self) -> Size { @bytes.size }

pub fn Wide.block_count(self) -> Size { @step_count.ceil_div(steps_per_block) }

pub inline fn Wide.block(self, index: Size) -> Block {
  require index * steps_per_block < @step_count

  claim result.points == run_of(@points, index * steps_per_block, steps_per_block)
  claim result.start == @start() + walked(@points, index * steps_per_block)

  step_count = min(steps_per_block, @step_count - index * steps_per_block)
  proof run_agrees(@points, index * steps_per_block, steps_per_block, step_count)
  Block(
    @bytes,
    Int(@offsets[index]),
    step_count,
    @starts[index],
    proof_only(run_of(@points, index * steps_per_block, steps_per_block)),
  )
}

fn Wide.step(self, index: Size) -> Step {
  require index < @step_count

  claim never panics
  claim result.leaves(@points, index, @start())

  (number, offset) = (index / steps_per_block, index % steps_per_block)
  step = @block(number).step(offset)
  proof run_agrees(@points, number * steps_per_block, steps_per_block, offset)
  step
}

pub fn Wide.point(self, index: StepIndex) -> Point {
  claim result == point_at(@points, index)

  if index == 0 { @step(0).from } else { @step(index - 1).to }
}

// Fills a slice with the section's first points.
pub fn Wide.unpack(self, edit points: [Point]) {
  require @step_count <= points.size <= @step_count + 1

  claim every i in 0..points.size { points[i] == @points[i] }

  for index in 0..@block_count() {
    invariant every i in 0..min(index * steps_per_block + Int(index > 0), points.size) {
      points[i] == @points[i]
    }

    first = index * steps_per_block
    @block(index).unpack(edit points[first..min(first + steps_per_block + 1, points.size)])
  }
}

pub fn Wide.distance_of(self, index: StepIndex) -> Nanometers {
  claim result == @start() + walked(@points, index)

  if index == 0 { @start() } else { @step(index - 1).end }
}

pub fn Wide.step_reaching(self, distance: Nanometers) -> Step {
  claim any index in 0..steps_per_section { result.leaves(@points, index, @start()) }

  number = @starts[1..@block_count()].count(start => start <= distance)
  steps = @block(number)
  step = steps.step_reaching(distance)
  proof step_is_in_whole(step, @points, number * steps_per_block, steps_per_block, @start())
  step
}
