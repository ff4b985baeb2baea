// Times finding a marathon's stops, and leaving out a hundred of them: in one call, and one at a
// time. It also times undoing the one call.

import course { Course, Point }
import random
import ./streets

fn main() {
  var rng = random.new(1), points = List<Point>()
  for index, point in streets.recording(400_000, 100.0, edit rng) {
    points.push(point)
    if index % 4000 != 2000 { continue }

    // Five minutes at ten points a second.
    for _ in 0..3000 {
      points.push(Point { x: point.x + rng.between(-10, 10), y: point.y + rng.between(-10, 10) })
    }
  }

  var race = Course(points)
  for n in 1..=50 {
    index = n * 14_000 - 1
    race.add_checkpoint(index, race.distance_of(index) else panic("no point"))
  }

  Console.print("{points.size} points in {race.byte_size()} bytes")
  var other = copy race
  before = Clock.monotonic()
  ranges = other.leave_out_stops(50, 2000)
  Console.print("One call left out {ranges.size} ranges in {Clock.monotonic() - before}")

  undone = Clock.monotonic()
  other.put_back_ranges(ranges)
  Console.print("One call put them back in {Clock.monotonic() - undone}")

  start = Clock.monotonic()
  stops = race.find_stops(50, 2000)
  found = Clock.monotonic()
  for stop in stops { race.leave_out(stop.first + 1, stop.last - 1) }
  done = Clock.monotonic()
  Console.print("Found {stops.size} stops in {found - start}, and left them out in {done - found}")
  Console.print("The course now takes {race.byte_size()} bytes")
}
