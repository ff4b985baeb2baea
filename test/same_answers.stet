// Compares the package with the exact model on whole marathons, and on many odd courses. Unlike
// the tests, this runs the real vector instructions. An argument multiplies the number of courses.

import random
import /bench/streets
import /demo/recording
import /tests/close_calls {
  bowed_laps, changing_roughness, retraced_steps, shuttle, sides_of_a_square,
}
import /tests/comparison {
  first_difference, first_difference_as_edited, first_difference_without_stops,
}
import /tests/samples { any_course, on_a_grid }

fn main() {
  rounds = Env.args().first()?.to_int() else 1
  var rng = random.new(1)
  ensure_none("the demo", first_difference(recording.marathon(), 50, edit rng))
  for n in 0..2 * rounds {
    points = streets.recording(400_000, 100.0, edit rng)
    ensure_none("streets {n}", first_difference(points, 50, edit rng))
  }

  for n in 0..400 * rounds {
    points = any_course(rng.between(1, 4000), edit rng)
    ensure_none("course {n}", first_difference(points, 100, edit rng))
  }

  for n in 0..20_000 * rounds {
    calls = [
      bowed_laps(edit rng),
      changing_roughness(edit rng),
      retraced_steps(edit rng),
      shuttle(edit rng).call,
      sides_of_a_square(edit rng),
    ]

    for call in calls {
      if not call.has_exact_passes() {
        panic("in round {n}, the passes of {call.landmark} aren't the exact model's")
      }
    }
  }

  marathon = streets.recording(400_000, 100.0, edit rng)
  ensure_none("edited streets", first_difference_as_edited(marathon, 3, edit rng))
  for n in 0..2000 * rounds {
    points = any_course(rng.between(1, 2000), edit rng)
    ensure_none("edited course {n}", first_difference_as_edited(points, 3, edit rng))
    grid = on_a_grid(rng.between(1, 12), edit rng)
    ensure_none("edited grid {n}", first_difference_as_edited(grid, 3, edit rng))
  }

  for n in 0..300 * rounds {
    points = any_course(rng.between(1, 1000), edit rng)
    ensure_none("stops of course {n}", first_difference_without_stops(points, 1, edit rng))
  }

  for n in 0..20_000 * rounds {
    grid = on_a_grid(rng.between(1, 12), edit rng)
    ensure_none("stops of grid {n}", first_difference_without_stops(grid, 1, edit rng))
  }
}

fn ensure_none(name: Str, difference: Text?) {
  if difference is some(answer) { panic("on {name}, {answer} isn't the exact model's") }
}
