import random

fn chord_through(x: fn(Int) -> Int, y: fn(Int) -> Int) -> Chord {
  encode(List.filled_by(steps_per_chord + 1, k => Point { x: x(k), y: y(k) }))
    else panic("too long")
}

test "the codes, worked by hand" {
  // The steps are 103, 97 and then 100 in x, and all 0 in y.
  chord = chord_through(k => 100 * k + 3 * Int(k == 1), _ => 0)
  expect chord.width == 3 and chord.length == 3200 * 1_000_000
  expect chord.rows[0][..3] == [0b101_000 << 26, 0b011_000 << 26, 0]
  expect decode(chord.rows[0], chord.width, 3200, 0).dx[..3] == [103, 97, 100]
}

test "a change of speed adds only to the steady drift" {
  chord = chord_through(k => k * k, k => 7 * Int(k == 5))
  expect chord.steady_drift == 257 and chord.drift == 8
}

test "going back along the chord is drift, and so is going nowhere" {
  expect chord_through(k => 100 * k + 500 * Int(k == 9), _ => 0).drift == 501
  expect chord_through(k => 500 * Int(k == 9), _ => 0).drift == 501
}

test "no point is within a fifth of a millimeter of going beyond its chord's drifts" (seed: u32) {
  var rng = random.new(seed)
  for _ in 0..20 {
    (long, shake) = (1 << rng.between(0, 12), 1 << rng.between(0, 11))
    (dx, dy) = (rng.between(-long, long), rng.between(-long, long))
    points = List.filled_by(steps_per_chord + 1, k => {
      Point { x: k * dx + rng.below(shake), y: k * dy + rng.below(shake) }
    })

    chord = encode(points) else panic("too long")
    (span_x, span_y) = (F64(points[32].x - points[0].x), F64(points[32].y - points[0].y))
    var progress = 0.0, steady = 0.0, aside = 0.0
    for k, point in points {
      (x, y) = (F64(point.x - points[0].x), F64(point.y - points[0].y))
      steady = max(steady, (x - span_x * F64(k) / 32.0).hypot(y - span_y * F64(k) / 32.0))

      // This is the nearest spot on the chord that isn't behind the last one.
      progress = ((x * span_x + y * span_y) / max(span_x * span_x + span_y * span_y, 1.0)).clamp(
        progress,
        1.0,
      )
      aside = max(aside, (x - span_x * progress).hypot(y - span_y * progress))
    }

    expect F64(chord.steady_drift) >= steady + 0.2 and F64(chord.drift) >= min(aside, steady) + 0.2
  }
}
