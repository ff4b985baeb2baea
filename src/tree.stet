// A shallow tree of running lengths and bounding boxes, which says which sections to decode.
//
// It never changes, so it needs no pointers: slot s of node n is child n * fanout + s on the level
// below. Each field of a node is an array, so that vector instructions test all its slots at once.

import masks
import ./geometry { Nanometers, Point, max_coordinate }

const fanout = 32

// Boxes are rounded outward to cells of 64 mm, so that each side fits in an i32.
const cell_bits = 6

// The sides are included.
pub type Bounds { west: i32, south: i32, east: i32, north: i32 }

const nowhere = Bounds {
  west: i32.max_value(),
  south: i32.max_value(),
  east: i32.min_value(),
  north: i32.min_value(),
}

// Where a section, or all that's under a node, starts along the recording and lies on the map.
pub data Summary { start: Nanometers, bounds: Bounds }

// An unused slot keeps these defaults, which no search matches.
type Node {
  start: [Int; fanout] = [Int.max_value(); fanout],
  west: [i32; fanout] = [nowhere.west; fanout],
  south: [i32; fanout] = [nowhere.south; fanout],
  east: [i32; fanout] = [nowhere.east; fanout],
  north: [i32; fanout] = [nowhere.north; fanout],
}

const node_byte_size = fanout * (8 + 4 * 4)

// The first level's slots are the sections, and the last level has only the root.
pub type Tree { levels: List<List<Node>> }

fn cell(coordinate: Int) -> i32 { i32(coordinate >> cell_bits) }

// Returns the part of the map that's between these sides.
pub fn Bounds.new(west: Int, south: Int, east: Int, north: Int) -> Bounds {
  Bounds {
    west: cell(max(west, -max_coordinate)),
    south: cell(max(south, -max_coordinate)),
    east: cell(min(east, max_coordinate)),
    north: cell(min(north, max_coordinate)),
  }
}

pub fn Bounds.of_points(points: [Point]) -> Bounds {
  var bounds = nowhere
  for point in points {
    (x, y) = (cell(point.x), cell(point.y))
    bounds.include(Bounds { west: x, south: y, east: x, north: y })
  }

  bounds
}

// Returns the part of the map that's within `reach` of the center on both axes.
pub fn Bounds.around(center: Point, reach: Size) -> Bounds {
  Bounds(center.x - reach, center.y - reach, center.x + reach, center.y + reach)
}

fn Bounds.include(edit self, other: Bounds) {
  @west = min(@west, other.west)
  @south = min(@south, other.south)
  @east = max(@east, other.east)
  @north = max(@north, other.north)
}

fn Node.new(children: [Summary]) -> Node {
  var node = Node {}
  for slot, child in children {
    node.start[slot] = child.start
    node.west[slot] = child.bounds.west
    node.south[slot] = child.bounds.south
    node.east[slot] = child.bounds.east
    node.north[slot] = child.bounds.north
  }

  node
}

fn summarize(children: [Summary]) -> Summary {
  var bounds = nowhere
  for child in children { bounds.include(child.bounds) }
  Summary { start: children[0].start, bounds }
}

pub fn Tree.new(take sections: List<Summary>) -> Tree {
  require sections.size > 0 and sections[0].start == 0

  var levels = List<List<Node>>(), children = sections

  // allow(may-not-terminate): each level is a 32nd of the size of the one below.
  loop {
    levels.push(children.chunks(fanout).map(group => Node(group)))
    if children.size <= fanout { return Tree { levels } }
    children = children.chunks(fanout).map(summarize)
  }
}

pub fn Tree.byte_size(self) -> Size { @levels.sum(level => level.size) * node_byte_size }

// Returns the last section that starts at or before a recorded distance.
pub simd fn Tree.section_at(self, recorded: Nanometers) -> Size {
  var index = 0
  for level in reverse @levels {
    node = level[index]
    started = masks.bitmask_x32(slot => node.start[slot] <= recorded)
    index = index * fanout + started.count_ones() - 1
  }

  index
}

// Returns the sections whose boxes touch an area, in order along the course.
pub fn Tree.sections_in(self, area: Bounds) -> List<Size> {
  var sections = List<Size>()
  @collect(@levels.size - 1, 0, area, edit sections)
  sections
}

simd fn Tree.collect(self, level: Size, index: Size, area: Bounds, edit sections: List<Size>) {
  claim terminates

  node = @levels[level][index]
  var touching = masks.bitmask_x32(slot => {
    (node.west[slot] <= area.east)
      & (area.west <= node.east[slot])
      & (node.south[slot] <= area.north)
      & (area.south <= node.north[slot])
  })

  while touching != 0 {
    child = index * fanout + touching.trailing_zeros()

    // allow(deep-input): there is one call for each level, and a billion points need only five.
    if level == 0 { sections.push(child) } else { @collect(level - 1, child, area, edit sections) }
    touching &= touching - 1
  }
}
