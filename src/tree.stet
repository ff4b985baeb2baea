// A shallow tree of running lengths and bounding boxes, which says which sections to decode.
//
// It never changes, so it needs no pointers: slot s of node n is child n * fanout + s on the level
// below. Each field of a node is an array, so that vector instructions test all its slots at once.

part proofs/tree

import masks
import ./geometry { Nanometers, Point, max_coordinate }

const fanout_bits = 5
const fanout = 1 << fanout_bits

// This is enough for a list of any size.
const max_level_count = 12

// Boxes are rounded outward to cells of 64 mm, so that each side fits in an i32.
const cell_bits = 6

type Slot = Int where 0 <= it < fanout

// The sides are included.
pub type Bounds { west: i32, south: i32, east: i32, north: i32 }

pub const nowhere = Bounds {
  west: i32.max_value(),
  south: i32.max_value(),
  east: i32.min_value(),
  north: i32.min_value(),
}

// Where a section, or all that's under a node, starts along the route and lies on the map.
pub data Summary { start: Nanometers, bounds: Bounds }

// An unused slot keeps these defaults, which no search matches.
type Node {
  start: [Int; fanout] = [Int.max_value(); fanout],
  west: [i32; fanout] = [nowhere.west; fanout],
  south: [i32; fanout] = [nowhere.south; fanout],
  east: [i32; fanout] = [nowhere.east; fanout],
  north: [i32; fanout] = [nowhere.north; fanout],
}

const node_byte_size = fanout * (8 + 4 * 4)

// The first level's slots are the sections, and the last level has only the root.
pub type Tree {
  levels: List<List<Node>>,
  pub readonly sections: ProofOnly<List<Summary>>,  // Those that it was built from.
}
  claim 0 < @levels.size <= max_level_count and @levels[@levels.size - 1].size == 1
  claim every level in 0..@levels.size { has_boxes_over(@levels[level], level, @sections) }
  claim every index in 0..@sections.size { box_in(@levels[0], index) == @sections[index].bounds }

// How far a search has got. It's in the lowest node that ends before the section `end`, and has a
// bit for each section there that it has yet to return.
pub type Cursor { end: Size, touching: u32, pub readonly from: ProofOnly<Int> }

pub fn Cursor.new() -> Cursor {
  claim result.from == 0 and result.end == 0 and result.touching == 0

  Cursor { end: 0, touching: 0, from: proof_only(0) }
}

fn cell(coordinate: Int) -> i32 { i32(coordinate >> cell_bits) }

// Returns the part of the map that's between these sides.
pub fn Bounds.new(west: Int, south: Int, east: Int, north: Int) -> Bounds {
  claim every point: Point {
    if west <= point.x <= east and south <= point.y <= north { result.has(point) }
  }

  Bounds {
    west: cell(max(west, -max_coordinate)),
    south: cell(max(south, -max_coordinate)),
    east: cell(min(east, max_coordinate)),
    north: cell(min(north, max_coordinate)),
  }
}

pub fn Bounds.of_points(points: [Point]) -> Bounds {
  claim every point in points { result.has(point) }

  var bounds = nowhere
  for point in points {
    (x, y) = (cell(point.x), cell(point.y))
    bounds.include(Bounds { west: x, south: y, east: x, north: y })
  }

  bounds
}

// Returns the part of the map that's within `reach` of the center on both axes.
pub fn Bounds.around(center: Point, reach: Size) -> Bounds {
  Bounds(center.x - reach, center.y - reach, center.x + reach, center.y + reach)
}

pub fn Bounds.enclosing(boxes: [Bounds]) -> Bounds {
  claim every box in boxes { result.covers(box) }

  var bounds = nowhere
  for box in boxes { bounds.include(box) }
  bounds
}

pub inline fn Bounds.touches(self, other: Bounds) -> Bool {
  (@west <= other.east) & (other.west <= @east) & (@south <= other.north) & (other.south <= @north)
}

pub spec fn Bounds.covers(self, other: Bounds) -> Bool {
  @west <= other.west and other.east <= @east and @south <= other.south and other.north <= @north
}

// Whether a point is in one of the box's cells.
pub spec fn Bounds.has(self, point: Point) -> Bool {
  @west <= point.x >> cell_bits <= @east and @south <= point.y >> cell_bits <= @north
}

pub spec fn Bounds.encloses(self, points: [Point]) -> Bool {
  every index in 0..points.size { @has(points[index]) }
}

fn Bounds.include(edit self, other: Bounds) {
  @west = min(@west, other.west)
  @south = min(@south, other.south)
  @east = max(@east, other.east)
  @north = max(@north, other.north)
}

fn Node.new(children: [Summary]) -> Node {
  require children.size <= fanout

  claim every slot in 0..children.size { result.box(slot) == children[slot].bounds }

  var node = Node {}
  for slot, child in children {
    node.start[slot] = child.start
    node.west[slot] = child.bounds.west
    node.south[slot] = child.bounds.south
    node.east[slot] = child.bounds.east
    node.north[slot] = child.bounds.north
  }

  node
}

fn summarize(children: [Summary]) -> Summary {
  require children.size > 0

  claim every child in children { result.bounds.covers(child.bounds) }

  var bounds = nowhere
  for child in children { bounds.include(child.bounds) }
  Summary { start: children[0].start, bounds }
}

pub fn Tree.new(take sections: List<Summary>) -> Tree {
  require sections.size > 0 and sections[0].start == 0

  claim result.sections == sections
  claim terminates

  spec all = sections
  var levels = List<List<Node>>(), children = sections
  loop {
    invariant 0 < children.size <= 1 << (56 - fanout_bits * levels.size)
      and levels.size < max_level_count
    invariant are_over(children, levels.size, all) and (levels.size > 0 or children == all)
    invariant levels.size == 0
      or every index in 0..all.size { box_in(levels[0], index) == all[index].bounds }
    decreases children.size

    levels.push(nodes_of(children))
    if children.size <= fanout { return Tree { levels, sections: proof_only(all) } }
    children = parents_of(children)
  }
}

fn nodes_of(children: [Summary]) -> List<Node> {
  claim result.size == children.size.ceil_div(fanout)
  claim every index in 0..children.size { box_in(result, index) == children[index].bounds }

  List.filled_by(children.size.ceil_div(fanout), node => Node(group_of(children, node)))
}

fn parents_of(children: [Summary]) -> List<Summary> {
  claim result.size == children.size.ceil_div(fanout)
  claim every index in 0..children.size {
    result[index / fanout].bounds.covers(children[index].bounds)
  }

  List.filled_by(children.size.ceil_div(fanout), node => summarize(group_of(children, node)))
}

inline fn group_of(children: [Summary], node: Int) -> [Summary] {
  children[node * fanout..min((node + 1) * fanout, children.size)]
}

pub fn Tree.byte_size(self) -> Size { @levels.sum(level => level.size) * node_byte_size }

// Returns the last section that starts at or before a recorded distance.
pub simd fn Tree.section_at(self, recorded: Nanometers) -> Size {
  var index = 0
  for level in reverse @levels {
    node = level[index]
    started = masks.bitmask_x32(slot => node.start[slot] <= recorded)
    index = index * fanout + started.count_ones() - 1
  }

  index
}

// Returns the sections whose boxes touch an area, in order along the course.
pub simd fn Tree.sections_in(self, area: Bounds) -> List<Size> {
  claim every index in 0..@sections.size { result.has(index) == @is_in(area, index) }
  claim every i in 1..result.size { result[i - 1] < result[i] }
  claim terminates

  var sections = List<Size>(), cursor = Cursor()
  while @next_section_in(area, edit cursor) is some(section) {
    invariant every index in 0..@sections.size {
      sections.has(index) == (index < cursor.from and @is_in(area, index))
    }

    invariant every i in 0..sections.size {
      sections[i] < cursor.from and (i == 0 or sections[i - 1] < sections[i])
    }

    spec from = cursor.from

    decreases (1 << 56) - from

    sections.push(section)
  }

  sections
}

// Returns the first section whose box touches an area, out of those that the cursor hasn't passed.
pub inline fn Tree.next_section_in(self, area: Bounds, edit cursor: Cursor) -> Size? {
  proved require cursor.is_in(self, area)

  spec from = old cursor.from

  claim if result is some(found) {
    from <= found and cursor.from == found + 1 and cursor.is_in(self, area)
  }

  claim if result is some(found) and found < @sections.size { @is_in(area, found) }
  claim every index in from..@sections.size {
    if @is_in(area, index) { result is some(found) and found <= index }
  }

  claim terminates

  if cursor.touching == 0 {
    (node, touching) = try @first_node_in(area, cursor.end / fanout)
    cursor = Cursor { from: proof_only(node * fanout), end: (node + 1) * fanout, touching }
  }

  slot = cursor.touching.trailing_zeros()
  found = cursor.end - fanout + slot
  proof lowest_bit_is_cleared(cursor.touching)
  cursor.touching &= cursor.touching - 1
  cursor.from = proof_only(found + 1)
  found
}

// Returns the first node on the lowest level that has boxes which touch an area, out of those that
// aren't before `from`, and a bit for each of those boxes.
inline fn Tree.first_node_in(self, area: Bounds, from: Size) -> (Size, u32)? {
  claim if result is some((node, touching)) {
    from <= node
      and node < @levels[0].size
      and touching != 0
      and touching == @levels[0][node].touching(area)
  }

  claim every index in from * fanout..@sections.size {
    if @is_in(area, index) { result is some((node, _)) and node * fanout <= index }
  }

  claim terminates

  // On this level, `child` is the first slot that's left to try.
  top = @levels.size - 1
  var level = if from == 0 { top } else { min(1, top) }
  var child = if level == 0 { from * fanout } else { from }
  while @levels[level].get(child / fanout) is some(node) {
    invariant 0 <= level <= top and child >= 0 and (level > 0 or child % fanout == 0)
    invariant from * fanout <= child << (fanout_bits * level)
    invariant every index in from * fanout..@sections.size {
      if @is_in(area, index) { child <= ancestor(index, level) }
    }

    decreases (sections_left(child, level), level)

    touching = node.touching(area) >> (child % fanout)
    if level == 0 and touching != 0 { return (child / fanout, touching) }

    skipped = if touching == 0 { fanout - child % fanout } else { touching.trailing_zeros() }
    prove every index in from * fanout..@sections.size {
      if @is_in(area, index) { child + skipped <= ancestor(index, level) }
    } by {
      prove box_in(@levels[level], ancestor(index, level)).covers(@sections[index].bounds)
    }

    proof later_slots_start_later(child, skipped, level)
    child += skipped
    if touching == 0 {
      if level == top { return none }
      (level, child) = (level + 1, child / fanout)
    } else {
      (level, child) = (level - 1, child * fanout)
    }
  }

  none
}

// Whether a section's box touches an area.
pub spec fn Tree.is_in(self, area: Bounds, section: Int) -> Bool {
  0 <= section < @sections.size and area.touches(@sections[section].bounds)
}

// Returns a bit for each slot whose box touches an area.
inline fn Node.touching(self, area: Bounds) -> u32 {
  claim every slot in 0..fanout { has_bit32(result, slot) == area.touches(@box(slot)) }

  masks.bitmask_x32(slot => area.touches(@box(slot)))
}

inline fn Node.box(self, slot: Slot) -> Bounds {
  Bounds { west: @west[slot], south: @south[slot], east: @east[slot], north: @north[slot] }
}
