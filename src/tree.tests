// The sections start 10 apart, and lie a meter apart in rows of 100.
fn center_of(section: Int) -> Point {
  Point { x: section % 100 * 1000, y: -(section / 100) * 1000 }
}

fn grid(section_count: Size) -> Tree {
  Tree(List.filled_by(section_count, section => {
    Summary { start: section * 10, bounds: Bounds.of_points([center_of(section)]) }
  }))
}

test "every section is found, in trees of one to four levels" {
  count = each(1, 2, 31, 32, 33, 1024, 1025, 32_769)
  tree = grid(count)
  for section in 0..count {
    expect tree.section_at(section * 10) == section and tree.section_at(section * 10 + 9) == section
    expect tree.sections_in(Bounds.around(center_of(section), 500)) == [section]
  }

  everywhere = Bounds.around(center_of(0), 3 * max_coordinate)
  expect tree.sections_in(everywhere) == List.filled_by(count, section => Size(section))
}

test "an area gives only the sections that it touches, in order" {
  area = Bounds.around(center_of(1024), 1000)
  expect grid(2000).sections_in(area) == [923, 924, 925, 1023, 1024, 1025, 1123, 1124, 1125]
}

test "rounding a box never loses a point" (a: Point, b: Point, center: Point) {
  tree = Tree([Summary { start: 0, bounds: Bounds.of_points([a, b]) }])
  for point in [a, b] {
    reach = max((point.x - center.x).abs(), (point.y - center.y).abs())
    expect tree.sections_in(Bounds.around(center, reach)) == [0]
  }
}
