fn chord_through(x: fn(Int) -> Int, y: fn(Int) -> Int) -> Chord {
  encode(List.filled_by(steps_per_chord + 1, k => Point { x: x(k), y: y(k) }))
    else panic("too long")
}

test "the codes, worked by hand" {
  // The steps are 103, 97 and then 100 in x, and all 0 in y.
  chord = chord_through(k => 100 * k + 3 * Int(k == 1), _ => 0)
  expect chord.width == 3 and chord.length == 3200 * 1_000_000
  expect chord.rows[0][..3] == [0b101_000 << 26, 0b011_000 << 26, 0]
  expect decode(chord.rows[0], chord.width, 3200, 0).dx[..3] == [103, 97, 100]
}

test "a change of speed adds only to the steady drift" {
  chord = chord_through(k => k * k, k => 7 * Int(k == 5))
  expect chord.steady_drift == 257 and chord.drift == 8
}

test "going back along the chord is drift, and so is going nowhere" {
  expect chord_through(k => 100 * k + 500 * Int(k == 9), _ => 0).drift == 501
  expect chord_through(k => 500 * Int(k == 9), _ => 0).drift == 501
}
