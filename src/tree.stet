// A shallow tree of running lengths and bounding boxes, which says which blocks to decode.
//
// It never changes, so it needs no pointers: slot s of node n is child n * fanout + s on the level
// below. Each field of a node is an array, so that vector instructions test all its slots at once.

import masks
import ./geometry { Nanometers, Point, max_coordinate }

const fanout = 32

// Boxes are rounded outward to cells of 64 mm, so that each side fits in an i32.
const cell_bits = 6

// The sides are included.
pub type Bounds { west: i32, south: i32, east: i32, north: i32 }

const nowhere = Bounds {
  west: i32.max_value(),
  south: i32.max_value(),
  east: i32.min_value(),
  north: i32.min_value(),
}

// Where a block, or all that's under a node, starts along the recording and lies on the map.
pub data Summary { start: Nanometers, bounds: Bounds }

// An unused slot keeps these defaults, which no search matches.
type Node {
  start: [Int; fanout] = [Int.max_value(); fanout],
  west: [i32; fanout] = [nowhere.west; fanout],
  south: [i32; fanout] = [nowhere.south; fanout],
  east: [i32; fanout] = [nowhere.east; fanout],
  north: [i32; fanout] = [nowhere.north; fanout],
}

const node_byte_size = fanout * (8 + 4 * 4)

// The first level's slots are the blocks, and the last level has only the root.
pub type Tree { levels: List<List<Node>> }

fn cell(coordinate: Int) -> i32 { i32(coordinate >> cell_bits) }

pub fn Bounds.of_points(points: [Point]) -> Bounds {
  var bounds = nowhere
  for point in points {
    (x, y) = (cell(point.x), cell(point.y))
    bounds.include(Bounds { west: x, south: y, east: x, north: y })
  }

  bounds
}

// Returns the part of the map that's within `reach` of the center on both axes.
pub fn Bounds.around(center: Point, reach: Size) -> Bounds {
  Bounds {
    west: cell(max(center.x - reach, -max_coordinate)),
    south: cell(max(center.y - reach, -max_coordinate)),
    east: cell(min(center.x + reach, max_coordinate)),
    north: cell(min(center.y + reach, max_coordinate)),
  }
}

fn Bounds.include(edit self, other: Bounds) {
  @west = min(@west, other.west)
  @south = min(@south, other.south)
  @east = max(@east, other.east)
  @north = max(@north, other.north)
}

fn Node.new(children: [Summary]) -> Node {
  var node = Node {}
  for slot, child in children {
    node.start[slot] = child.start
    node.west[slot] = child.bounds.west
    node.south[slot] = child.bounds.south
    node.east[slot] = child.bounds.east
    node.north[slot] = child.bounds.north
  }

  node
}

fn summarize(children: [Summary]) -> Summary {
  var bounds = nowhere
  for child in children { bounds.include(child.bounds) }
  Summary { start: children[0].start, bounds }
}

pub fn Tree.new(take blocks: List<Summary>) -> Tree {
  require blocks.size > 0 and blocks[0].start == 0

  var levels = List<List<Node>>(), children = blocks

  // allow(may-not-terminate): each level is a 32nd of the size of the one below.
  loop {
    levels.push(children.chunks(fanout).map(group => Node(group)))
    if children.size <= fanout { return Tree { levels } }
    children = children.chunks(fanout).map(summarize)
  }
}

pub fn Tree.byte_size(self) -> Size { @levels.sum(level => level.size) * node_byte_size }

pub fn Tree.start_of(self, block: Size) -> Nanometers {
  @levels[0][block / fanout].start[block % fanout]
}

// Returns the last block that starts at or before a recorded distance.
pub simd fn Tree.block_at(self, recorded: Nanometers) -> Size {
  var index = 0
  for level in reverse @levels {
    node = level[index]
    started = masks.bitmask_x32(slot => node.start[slot] <= recorded)
    index = index * fanout + started.count_ones() - 1
  }

  index
}

// Returns the blocks whose boxes touch an area, in order along the course.
pub fn Tree.blocks_in(self, area: Bounds) -> List<Size> {
  var blocks = List<Size>()
  @collect(@levels.size - 1, 0, area, edit blocks)
  blocks
}

simd fn Tree.collect(self, level: Size, index: Size, area: Bounds, edit blocks: List<Size>) {
  claim terminates

  node = @levels[level][index]
  var touching = masks.bitmask_x32(slot => {
    (node.west[slot] <= area.east)
      & (area.west <= node.east[slot])
      & (node.south[slot] <= area.north)
      & (area.south <= node.north[slot])
  })

  while touching != 0 {
    child = index * fanout + touching.trailing_zeros()

    // allow(deep-input): there is one call for each level, and a billion points need only five.
    if level == 0 { blocks.push(child) } else { @collect(level - 1, child, area, edit blocks) }
    touching &= touching - 1
  }
}
