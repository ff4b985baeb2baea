// A section with a step that's too long for narrow.stet. It's a series of blocks, which take steps
// of any length and are decoded one step at a time.

import ./block { Block, steps_per_block }
import ./column
import ./geometry { Nanometers, Point, Step }
import ./narrow { StepIndex, steps_per_section }
import ./tree { Bounds }

const max_block_count = steps_per_section / steps_per_block

pub type Wide {
  bytes: List<u8>,
  offsets: [u16; max_block_count],  // Where each block is in `bytes`.
  starts: [Nanometers; max_block_count],
  pub readonly bounds: [Bounds; max_block_count],
  pub readonly step_count: Size,
  pub readonly length: Nanometers,
}

// Returns none if the section is too long for a course.
pub fn pack(points: [Point]) -> Wide? {
  require 2 <= points.size <= steps_per_section + 1

  var section = Wide {
    bytes: [],
    offsets: [0; max_block_count],
    starts: [0; max_block_count],
    bounds: [tree.nowhere; max_block_count],
    step_count: points.size - 1,
    length: 0,
  }

  for index in 0..section.block_count() {
    run = points[index * steps_per_block..].first_items(steps_per_block + 1)
    section.offsets[index] = u16(section.bytes.size)
    section.starts[index] = section.length
    section.bounds[index] = Bounds.of_points(run)
    length = try block.pack(run, edit section.bytes)
    section.length = try Nanometers.of(section.length + length)
  }

  section.bytes.grow_by(column.padding, 0)
  section.bytes.shrink_to_fit()
  section
}

// Says where the section starts along the course.
pub fn Wide.place(edit self, start: Nanometers) {
  for edit block_start in @starts[..@block_count()] { block_start += start }
}

pub fn Wide.byte_size(self) -> Size { @bytes.size }

pub fn Wide.block_count(self) -> Size { @step_count.ceil_div(steps_per_block) }

pub inline fn Wide.block(self, index: Size) -> Block {
  step_count = min(steps_per_block, @step_count - index * steps_per_block)
  Block(@bytes, Int(@offsets[index]), step_count, @starts[index])
}

pub fn Wide.step(self, index: Size) -> Step {
  @block(index / steps_per_block).step(index % steps_per_block)
}

pub fn Wide.point(self, index: StepIndex) -> Point {
  if index == 0 { @step(0).from } else { @step(index - 1).to }
}

pub fn Wide.distance_of(self, index: StepIndex) -> Nanometers {
  if index == 0 { @starts[0] } else { @step(index - 1).end }
}

pub fn Wide.step_reaching(self, distance: Nanometers) -> Step {
  @block(@starts[1..@block_count()].count(start => start <= distance)).step_reaching(distance)
}
