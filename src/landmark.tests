test "only the block that's abreast of a landmark is decoded, whatever the radius" {
  route = Route(List.filled_by(100 * steps_per_block, i => Point { x: i * 100, y: i % 2 }))
  position = Point { x: 40 * steps_per_block * 100 + 3000, y: 5000 }
  nearby = route.blocks_in(Bounds.around(position, each(15_000, 100_000)))
  expect nearby.size > 1
  expect nearby.filter(index => not route.block(index).is_monotonic_from(position)) == [40]
}
