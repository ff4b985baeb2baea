test "only the row that's abreast of a landmark is sampled in full, whatever the radius" {
  route = Route(List.filled_by(100 * steps_per_section + 1, i => Point { x: i * 100, y: i % 2 }))
  position = Point { x: 40 * steps_per_section * 100 + 4000, y: 5000 }
  nearby = route.tree.sections_in(Bounds.around(position, each(15_000, 100_000)))
  expect nearby.size > 1

  var sampled = List<(Int, Int)>()
  for index in nearby {
    :narrow(section) = route.sections[index] else panic("a section is wide")
    for row in 0..2 * chord_count {
      if not section.steps_near(route.tape, row, position).legs().nearing().is_monotonic() {
        sampled.push((index, row))
      }
    }
  }

  expect sampled == [(40, 2)]
}
