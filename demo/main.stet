// Measures an out-and-back marathon: fits it to its survey, places the markers, and finds where the
// runners go by two landmarks.

import course { Course, Landmark, Point }
import ./recording

fn main() {
  var race = Course(recording.marathon())
  Console.print("Recorded {race.point_count().with_commas()} points over {meters(race.length())}")

  // One survey nail is passed on the way out and again on the way back.
  nail = Landmark { position: Point { x: 9_000_000, y: 0 }, radius: 10_000 }
  race.add_checkpoint_at_pass(nail, 0, 9_500_000)
  race.add_checkpoint_at_pass(nail, 1, 32_695_000)
  race.add_checkpoint(race.point_count() - 1, 42_195_000)
  Console.print("The official length is {meters(race.length())}")

  for km in 10..=40 by 10 {
    if race.position_at(km * 1_000_000) is some(spot) {
      Console.print("The {km} km marker is at ({meters(spot.x)}, {meters(spot.y)})")
    }
  }

  report(race, "water table", Point { x: 15_000_000, y: 6000 })
  report(race, "band by the turn", Point { x: 19_992_000, y: 1000 })
}

fn report(race: Course, name: Str, position: Point) {
  for pass in race.passes(Landmark { position, radius: 15_000 }) {
    Console.print("The {name} is passed at {meters(pass.distance)}, {meters(pass.gap)} away")
  }
}

fn meters(mm: Int) -> Text { "{(F64(mm) / 1000.0).to_fixed(3)} m" }
