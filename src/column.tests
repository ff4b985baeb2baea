fn packed(coordinates: [Coordinate]) -> List<u8> {
  var bytes = List<u8>()
  pack(coordinates, edit bytes)
  bytes
}

fn expect_round_trip(coordinates: [Coordinate]) {
  // What follows a column mustn't leak into it.
  bytes = packed(coordinates) + List.filled(padding, u8(0xff))
  column = Column(bytes)
  expect column.first == coordinates[0]
  expect column.end(coordinates.size - 1) == bytes.size - padding
  for i in 0..coordinates.size - 1 { expect column.step(i) == coordinates[i + 1] - coordinates[i] }
}

test "the format, worked by hand" {
  // The steps are 100, 103 and 101, so the codes are 0, 3 and 1.
  expect packed([7, 107, 210, 311]) == [7, 0, 0, 0, 0, 100, 0, 0, 0, 0, 2, 0b01_11_00]
  expect packed([2, 1, 0]) == [2, 0, 0, 0, 0, 255, 255, 255, 255, 255, 0]
}

test "unpacking undoes packing" (first: Coordinate, second: Coordinate, rest: List<Coordinate>) {
  var coordinates: List<Coordinate> = [first, second]
  coordinates.extend(rest)
  expect_round_trip(coordinates)
}

test "every width, at every alignment" {
  for width in 2..=max_width {
    // Going back and forth by this much gives codes of 0 and of nearly all ones.
    swing = min((1 << (width - 1)) - 1, 2 * max_coordinate)
    coordinates = List.filled_by(70, i => Coordinate(i % 2 * swing - max_coordinate))
    expect packed(coordinates)[header_size - 1] == width
    for size in 2..=coordinates.size { expect_round_trip(coordinates[..size]) }
  }
}

test "the header bounds every step's retreat" (first: i8, steps: List<i8>, target: i16) {
  var coordinates: List<Coordinate> = [0, Int(first)]
  for step in steps { coordinates.push(coordinates[coordinates.size - 1] + step) }

  bytes = packed(coordinates) + List.filled(padding, u8(0))
  (low, high) = Column(bytes).retreat_bounds(target, coordinates.size - 1)
  for i in 1..coordinates.size {
    for at in coordinates[i - 1..i + 1] {
      expect low <= (at - target) * (coordinates[i] - coordinates[i - 1]) <= high
    }
  }
}
