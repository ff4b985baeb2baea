// The course as it was recorded: packed blocks under a tree. It knows nothing of checkpoints.

import ./block { Block, steps_per_block }
import ./column
import ./geometry { Nanometers, Point, Step, max_distance }
import ./tree { Bounds, Summary, Tree }

pub type BadRecording = too_few_points | too_long

pub BadRecording is Shown {
  fn text(self) -> Text {
    match self {
      :too_few_points => "a course needs at least two points"
      :too_long => "a course can't be longer than {max_distance.with_commas()} mm"
    }
  }
}

pub type Route {
  bytes: List<u8>,
  offsets: List<Size>,  // Where each block is in `bytes`.
  tree: Tree,
  pub readonly point_count: Size,
  pub readonly length: Nanometers,
}

pub fn Route.new(points: [Point]) -> Route fails BadRecording {
  if points.size < 2 { fail :too_few_points }

  var bytes = List<u8>(), offsets = List<Size>(), summaries = List<Summary>()
  var length: Nanometers = 0
  for first in 0..points.size - 1 by steps_per_block {
    run = points[first..].first_items(steps_per_block + 1)
    offsets.push(bytes.size)
    summaries.push(Summary { start: length, bounds: Bounds.of_points(run) })
    run_length = block.pack(run, edit bytes) else fail :too_long
    length = Nanometers.of(length + run_length) else fail :too_long
  }

  bytes.grow_by(column.padding, 0)
  bytes.shrink_to_fit()
  offsets.shrink_to_fit()
  Route { bytes, offsets, tree: Tree(summaries), point_count: points.size, length }
}

pub fn Route.byte_size(self) -> Size { @bytes.size + 8 * @offsets.size + @tree.byte_size() }

pub fn Route.block_count(self) -> Size { @offsets.size }

pub fn Route.blocks_in(self, area: Bounds) -> List<Size> { @tree.blocks_in(area) }

pub inline fn Route.block(self, index: Size) -> Block {
  step_count = min(steps_per_block, @point_count - 1 - index * steps_per_block)
  Block(@bytes[@offsets[index]..], step_count, @tree.start_of(index))
}

// Returns the step that leaves the point with this index.
pub fn Route.step(self, index: Size) -> Step {
  @block(index / steps_per_block).step(index % steps_per_block)
}

pub fn Route.point(self, index: Size) -> Point {
  require index < @point_count

  if index == 0 { @step(0).from } else { @step(index - 1).to }
}

pub fn Route.distance_of(self, index: Size) -> Nanometers {
  require index < @point_count

  if index == 0 { 0 } else { @step(index - 1).end }
}

pub fn Route.position_at(self, recorded: Nanometers) -> Point {
  require recorded <= @length

  @block(@tree.block_at(recorded)).step_reaching(recorded).position_at(recorded)
}
