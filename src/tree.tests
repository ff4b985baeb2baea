// The blocks start 10 apart, and lie a meter apart in rows of 100.
fn center_of(block: Int) -> Point { Point { x: block % 100 * 1000, y: -(block / 100) * 1000 } }

fn grid(block_count: Size) -> Tree {
  Tree(List.filled_by(block_count, block => {
    Summary { start: block * 10, bounds: Bounds.of_points([center_of(block)]) }
  }))
}

test "every block is found, in trees of one to four levels" {
  count = each(1, 2, 31, 32, 33, 1024, 1025, 32_769)
  tree = grid(count)
  for block in 0..count {
    expect tree.start_of(block) == block * 10
    expect tree.block_at(block * 10) == block and tree.block_at(block * 10 + 9) == block
    expect tree.blocks_in(Bounds.around(center_of(block), 500)) == [block]
  }

  everywhere = Bounds.around(center_of(0), 3 * max_coordinate)
  expect tree.blocks_in(everywhere) == List.filled_by(count, block => Size(block))
}

test "an area gives only the blocks that it touches, in order" {
  area = Bounds.around(center_of(1024), 1000)
  expect grid(2000).blocks_in(area) == [923, 924, 925, 1023, 1024, 1025, 1123, 1124, 1125]
}

test "rounding a box never loses a point" (a: Point, b: Point, center: Point) {
  tree = Tree([Summary { start: 0, bounds: Bounds.of_points([a, b]) }])
  for point in [a, b] {
    reach = max((point.x - center.x).abs(), (point.y - center.y).abs())
    expect tree.blocks_in(Bounds.around(center, reach)) == [0]
  }
}
