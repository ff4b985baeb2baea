// Times courses and questions that are unlike a season's, so that tuning for one can't hide a cost
// to them.

import course { Course, Landmark, Point }
import random
import extra/timing
import /demo/recording
import ./streets

fn main() {
  var rng = random.new(1)
  tiny = timing.inputs([[Point { x: 0, y: 0 }, Point { x: 300, y: 400 }, Point { x: 0, y: 900 }]])
  small = Course([Point { x: 0, y: 0 }, Point { x: 300, y: 400 }, Point { x: 0, y: 900 }])
  close = streets.recording(400_000, 100.0, edit rng)
  sparse = streets.recording(100_000, 20_000.0, edit rng)
  uneven = recording.marathon().filter(_ => rng.chance(0.1))
  shuttle = Course(List.filled_by(1000, i => Point { x: i % 2 * 1000, y: 0 }))
  (on_close, on_sparse, on_uneven) = (Course(close), Course(sparse), Course(uneven))
  thousandths = timing.inputs(List.filled_by(1000, _ => rng.below(1000)))
  recordings = timing.inputs([sparse])
  report = timing.run((edit bench) => {
    bench.time("3 points: pack", tiny, points => Course(points).length())
    bench.time("3 points: marker", thousandths, n => small.position_at(n))
    bench.time("3 points: passes", thousandths, n => small.passes(near(Point { x: 0, y: n }, 5000)))
    bench.time("20 m steps: pack", recordings, points => Course(points).length())
    bench.time("20 m steps: marker", thousandths, n => on_sparse.position_at(n * 1_999_993))
    bench.time("20 m steps: distance", thousandths, n => on_sparse.distance_of(n * 97))
    bench.time(
      "20 m steps: passes",
      thousandths,
      n => on_sparse.passes(near(sparse[n * 97], 30_000)),
    )
    bench.time("uneven steps: marker", thousandths, n => on_uneven.position_at(n * 41_999))
    bench.time(
      "uneven steps: passes",
      thousandths,
      n => on_uneven.passes(near(uneven[n * 37], 30_000)),
    )
    bench.time("no wobble", thousandths, n => on_close.passes(Landmark {
      ..near(close[n * 397], 30_000),
      wobble: 0,
    }))

    bench.time("radius of 5 km", thousandths, n => on_close.passes(near(close[n * 397], 5_000_000)))
    bench.time("999 passes", thousandths, n => shuttle.passes(near(Point { x: n, y: 0 }, 5000)))
  })

  Console.print(report.text())
  Console.print(
    "20 m steps take {on_sparse.byte_size()} bytes, uneven ones {on_uneven.byte_size()}, and 3 points {small.byte_size()}"
  )
}

fn near(place: Point, radius: Int) -> Landmark {
  Landmark { position: Point { x: place.x, y: place.y + 3000 }, radius }
}
