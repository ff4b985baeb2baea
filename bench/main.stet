// Times each call on the demo's marathon, at random places, with a checkpoint every kilometer or
// so.

import course { Course, Landmark, Point }
import random
import extra/timing
import /demo/recording

const input_count = 20_000

fn main() {
  points = recording.marathon()
  var race = Course(points)
  for n in 1..=40 { race.add_checkpoint(n * 10_000, n * 1_054_000) }
  bits = F64(8 * race.byte_size()) / F64(points.size)
  Console.print("{points.size} points in {race.byte_size()} bytes, or {bits.to_fixed(1)} bits each")

  var rng = random.new(1)
  recordings = timing.inputs([points])
  markers = timing.inputs(List.filled_by(input_count, _ => rng.between(0, race.length())))
  indexes = timing.inputs(List.filled_by(input_count, _ => rng.below(points.size)))
  places = timing.inputs(rng.sample(points, input_count))
  report = timing.run((edit bench) => {
    bench.time("Course.new", recordings, recorded => Course(recorded).byte_size())
    bench.time("position_at", markers, marker => race.position_at(marker))
    bench.time("distance_of", indexes, index => race.distance_of(index))
    bench.time("point", indexes, index => race.point(index))
    bench.time("passes, two", places, place => race.passes(north_of(place, 3000)))
    bench.time("passes, none", places, place => race.passes(north_of(place, 100_000)))
  })

  Console.print(report.text())
}

fn north_of(place: Point, offset: Int) -> Landmark {
  Landmark { position: Point { x: place.x, y: place.y + offset }, radius: 15_000 }
}
