part of tree

// The slot that a section is under, counting along a whole level.
spec fn ancestor(section: Int, level: Int) -> Int {
  claim section < 0 or result >= 0

  if level <= 0 { section } else { ancestor(section, level - 1) / fanout }
}

spec fn box_in(nodes: [Node], slot: Int) -> Bounds {
  if 0 <= slot < fanout * nodes.size { nodes[slot / fanout].box(slot % fanout) } else { nowhere }
}

// Whether each section's box is inside that of the slot that it's under, on this level.
spec fn has_boxes_over(nodes: [Node], level: Int, sections: [Summary]) -> Bool {
  every index in 0..sections.size {
    ancestor(index, level) < fanout * nodes.size
      and box_in(nodes, ancestor(index, level)).covers(sections[index].bounds)
  }
}

// The same, for a level that has yet to be put in nodes.
spec fn are_over(slots: [Summary], level: Int, sections: [Summary]) -> Bool {
  every index in 0..sections.size {
    ancestor(index, level) < slots.size
      and slots[ancestor(index, level)].bounds.covers(sections[index].bounds)
  }
}

// The first section under a slot is `slot << (fanout_bits * level)`. This counts those from there
// to the end of a tree that's far larger than any real one.
spec fn sections_left(slot: Int, level: Int) -> Int {
  if 0 <= level < max_level_count { (i128(1) << 120) - (slot << (fanout_bits * level)) } else { 0 }
}

proof fn later_slots_start_later(slot: Int, count: Int, level: Int) {
  require 0 <= level < max_level_count, 0 <= slot <= 1 << 62, 0 <= count <= fanout

  spec shift = fanout_bits * level
  spec later = slot + count

  claim (slot << shift) + count <= later << shift and sections_left(later, level) > 0

  claim if later % fanout == 0 { (later / fanout) << (shift + fanout_bits) == later << shift }

  claim if level > 0 { (later * fanout) << (shift - fanout_bits) == later << shift }
}

// Whether some of the rectangle between two points is within `reach` of a center, on both axes.
pub spec fn comes_near(from: Point, to: Point, center: Point, reach: Int) -> Bool {
  min(from.x, to.x) <= center.x + reach
    and center.x - reach <= max(from.x, to.x)
    and min(from.y, to.y) <= center.y + reach
    and center.y - reach <= max(from.y, to.y)
}

pub proof fn near_step_touches(box: Bounds, from: Point, to: Point, center: Point, reach: Size) {
  require box.has(from), box.has(to), comes_near(from, to, center, reach)

  claim Bounds.around(center, reach).touches(box)

  unfold Bounds.new
}

pub spec fn Cursor.is_in(self, tree: Tree, area: Bounds) -> Bool {
  first = @end - fanout
  @end % fanout == 0 and 0 <= @from and first <= @from <= @end and every slot in 0..fanout {
    has_bit32(@touching, slot)
      == (first + slot >= @from and area.touches(box_in(tree.levels[0], first + slot)))
  }
}

proof fn lowest_bit_is_cleared(mask: u32) {
  require mask != 0

  claim every slot in 0..32 {
    has_bit32(mask & (mask - 1), slot) == (has_bit32(mask, slot) and slot > mask.trailing_zeros())
  } by bits
}
