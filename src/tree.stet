// A shallow tree of running lengths and bounding boxes, which says which sections to decode.
//
// It never changes, so it needs no pointers: slot s of node n is child n * fanout + s on the level
// below. Each field of a node is an array, so that vector instructions test all its slots at once.

import masks
import ./geometry { Nanometers, Point, max_coordinate }

const fanout = 32

// This is enough for a list of any size.
const max_level_count = 12

// Boxes are rounded outward to cells of 64 mm, so that each side fits in an i32.
const cell_bits = 6

// The sides are included.
pub type Bounds { west: i32, south: i32, east: i32, north: i32 }

pub const nowhere = Bounds {
  west: i32.max_value(),
  south: i32.max_value(),
  east: i32.min_value(),
  north: i32.min_value(),
}

// Where a section, or all that's under a node, starts along the recording and lies on the map.
pub data Summary { start: Nanometers, bounds: Bounds }

// An unused slot keeps these defaults, which no search matches.
type Node {
  start: [Int; fanout] = [Int.max_value(); fanout],
  west: [i32; fanout] = [nowhere.west; fanout],
  south: [i32; fanout] = [nowhere.south; fanout],
  east: [i32; fanout] = [nowhere.east; fanout],
  north: [i32; fanout] = [nowhere.north; fanout],
}

const node_byte_size = fanout * (8 + 4 * 4)

// The first level's slots are the sections, and the last level has only the root.
pub type Tree { levels: List<List<Node>> }

fn cell(coordinate: Int) -> i32 { i32(coordinate >> cell_bits) }

// Returns the part of the map that's between these sides.
pub fn Bounds.new(west: Int, south: Int, east: Int, north: Int) -> Bounds {
  Bounds {
    west: cell(max(west, -max_coordinate)),
    south: cell(max(south, -max_coordinate)),
    east: cell(min(east, max_coordinate)),
    north: cell(min(north, max_coordinate)),
  }
}

pub fn Bounds.of_points(points: [Point]) -> Bounds {
  var bounds = nowhere
  for point in points {
    (x, y) = (cell(point.x), cell(point.y))
    bounds.include(Bounds { west: x, south: y, east: x, north: y })
  }

  bounds
}

// Returns the part of the map that's within `reach` of the center on both axes.
pub fn Bounds.around(center: Point, reach: Size) -> Bounds {
  Bounds(center.x - reach, center.y - reach, center.x + reach, center.y + reach)
}

pub fn Bounds.enclosing(boxes: [Bounds]) -> Bounds {
  var bounds = nowhere
  for box in boxes { bounds.include(box) }
  bounds
}

pub inline fn Bounds.touches(self, other: Bounds) -> Bool {
  (@west <= other.east) & (other.west <= @east) & (@south <= other.north) & (other.south <= @north)
}

fn Bounds.include(edit self, other: Bounds) {
  @west = min(@west, other.west)
  @south = min(@south, other.south)
  @east = max(@east, other.east)
  @north = max(@north, other.north)
}

fn Node.new(children: [Summary]) -> Node {
  var node = Node {}
  for slot, child in children {
    node.start[slot] = child.start
    node.west[slot] = child.bounds.west
    node.south[slot] = child.bounds.south
    node.east[slot] = child.bounds.east
    node.north[slot] = child.bounds.north
  }

  node
}

fn summarize(children: [Summary]) -> Summary {
  var bounds = nowhere
  for child in children { bounds.include(child.bounds) }
  Summary { start: children[0].start, bounds }
}

pub fn Tree.new(take sections: List<Summary>) -> Tree {
  require sections.size > 0 and sections[0].start == 0

  var levels = List<List<Node>>(), children = sections

  // allow(may-not-terminate): each level is a 32nd of the size of the one below.
  loop {
    levels.push(children.chunks(fanout).map(group => Node(group)))
    if children.size <= fanout { return Tree { levels } }
    children = children.chunks(fanout).map(summarize)
  }
}

pub fn Tree.byte_size(self) -> Size { @levels.sum(level => level.size) * node_byte_size }

// Returns the last section that starts at or before a recorded distance.
pub simd fn Tree.section_at(self, recorded: Nanometers) -> Size {
  var index = 0
  for level in reverse @levels {
    node = level[index]
    started = masks.bitmask_x32(slot => node.start[slot] <= recorded)
    index = index * fanout + started.count_ones() - 1
  }

  index
}

// Returns the sections whose boxes touch an area, in order along the course.
pub simd fn Tree.sections_in(self, area: Bounds) -> List<Size> {
  var sections = List<Size>()
  @each_section_in(area, section => sections.push(section))
  sections
}

pub inline fn Tree.each_section_in(self, area: Bounds, visit: fn(Size)) {
  top = @levels.size - 1
  var level = top, index = 0, waiting = [u32(0); max_level_count]
  var touching = @levels[top][0].touching(area)

  // allow(may-not-terminate): each slot of each node is taken at most once.
  loop {
    if touching == 0 {
      if level == top { return }
      (level, index, touching) = (level + 1, index / fanout, waiting[level + 1])
      continue
    }

    child = index * fanout + touching.trailing_zeros()
    touching &= touching - 1
    if level == 0 {
      visit(child)
    } else {
      waiting[level] = touching
      (level, index, touching) = (level - 1, child, @levels[level - 1][child].touching(area))
    }
  }
}

// Returns a bit for each slot whose box touches an area.
inline fn Node.touching(self, area: Bounds) -> u32 {
  masks.bitmask_x32(slot => {
    area.touches(Bounds {
      west: @west[slot],
      south: @south[slot],
      east: @east[slot],
      north: @north[slot],
    })
  })
}
