test "only the row that's abreast of a landmark is sampled in full, whatever the radius" {
  route = Route(List.filled_by(100 * steps_per_section + 1, i => Point { x: i * 100, y: i % 2 }))
  position = Point { x: 40 * steps_per_section * 100 + 4000, y: 5000 }
  nearby = route.tree.sections_in(Bounds.around(position, each(15_000, 100_000)))
  expect nearby.size > 1

  var sampled = List<(Int, Int)>()
  for index in nearby {
    :narrow(section) = route.sections[index] else panic("a section is wide")
    for row in 0..2 * chord_count {
      if not section.steps_near(route.tape, row, position).legs().nearing().is_monotonic() {
        sampled.push((index, row))
      }
    }
  }

  expect sampled == [(40, 2)]
}

test "a spot isn't passed over because only the float of a later tie is low enough to start a dip" {
  var dips = DipFinder { wobble: 250.0, stage: :past_peak(0.0) }
  for rank, (x, gap) in [(1250.0, 1250.0), (1000.0, 1000.0), (-1000.0, 999.999_999)] {
    leg = Leg { x, y: 0.0, dx: 0.0, dy: 0.0 }
    dips.add(Sample { leg, rank, fraction: 0.0, gap })
  }

  dips.add(far_away)
  expect dips.bottoms.map(found => found.rank) == [1]
}
