// Compares the package with the plain version on whole marathons, and on many odd courses. Unlike
// the tests, this runs the real vector instructions. An argument multiplies the number of courses.

import course { Point }
import random
import /bench/streets
import /demo/recording
import /tests/close_calls {
  bowed_laps, changing_roughness, retraced_steps, shuttle, sides_of_a_square,
}
import /tests/comparison {
  first_difference, first_difference_as_edited, first_difference_without_stops,
}
import /tests/samples { any_course, on_a_grid }

fn main() {
  rounds = Env.args().first()?.to_int() else 1
  var rng = random.new(1)
  compare("the demo", recording.marathon(), 50, edit rng)
  for n in 0..2 * rounds {
    compare("streets {n}", streets.recording(400_000, 100.0, edit rng), 50, edit rng)
  }

  for n in 0..400 * rounds {
    compare("course {n}", any_course(rng.between(1, 4000), edit rng), 100, edit rng)
  }

  for n in 0..20_000 * rounds {
    calls = [
      bowed_laps(edit rng),
      changing_roughness(edit rng),
      retraced_steps(edit rng),
      shuttle(edit rng).call,
      sides_of_a_square(edit rng),
    ]

    for call in calls {
      if not call.has_plain_passes() {
        panic("in round {n}, the passes of {call.landmark} aren't the plain version's")
      }
    }
  }

  compare_edits("edited streets", streets.recording(400_000, 100.0, edit rng), edit rng)
  for n in 0..2000 * rounds {
    compare_edits("edited course {n}", any_course(rng.between(1, 2000), edit rng), edit rng)
    compare_edits("edited grid {n}", on_a_grid(rng.between(1, 12), edit rng), edit rng)
  }

  for n in 0..300 * rounds {
    compare_stops("stops of course {n}", any_course(rng.between(1, 1000), edit rng), edit rng)
  }

  for n in 0..20_000 * rounds {
    compare_stops("stops of grid {n}", on_a_grid(rng.between(1, 12), edit rng), edit rng)
  }
}

fn compare_stops(name: Str, points: [Point], edit rng: random.Rng) {
  if first_difference_without_stops(points, 1, edit rng) is some(answer) {
    panic("on {name}, {answer} isn't the plain version's")
  }
}

fn compare_edits(name: Str, points: [Point], edit rng: random.Rng) {
  if first_difference_as_edited(points, 3, edit rng) is some(answer) {
    panic("on {name}, {answer} isn't the plain version's")
  }
}

fn compare(name: Str, points: [Point], count: Size, edit rng: random.Rng) {
  if first_difference(points, count, edit rng) is some(answer) {
    panic("on {name}, {answer} isn't the plain version's")
  }
}
