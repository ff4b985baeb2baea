import random
import /bench/streets
import ./close_calls { bowed_laps, changing_roughness, retraced_steps, shuttle, sides_of_a_square }
import ./comparison { first_difference, first_difference_as_edited, first_difference_without_stops }
import ./samples { Walk, any_course, on_a_grid }

type LongStepCount = Int where 1 <= it <= 2100

test "a walk has the exact model's answers" (walk: Walk, seed: u32) {
  var rng = random.new(seed)
  expect first_difference(walk.points(), 5, edit rng) is none
}

test "a course of any shape has the exact model's answers" (step_count: LongStepCount, seed: u32) {
  var rng = random.new(seed)
  expect first_difference(any_course(step_count, edit rng), 5, edit rng) is none
}

test "a recording of streets has the exact model's answers" {
  var rng = random.new(each(1, 2))
  expect first_difference(streets.recording(10_000, 100.0, edit rng), 20, edit rng) is none
}

test "laps whose chords mislead have the exact model's passes" (seed: u32) {
  var rng = random.new(seed)
  expect bowed_laps(edit rng).has_exact_passes()
}

test "a course whose roughness changes during a pass has the exact model's passes" (seed: u32) {
  var rng = random.new(seed)
  for _ in 0..30 { expect changing_roughness(edit rng).has_exact_passes() }
}

test "retraced steps, whose nearest spots tie, have the exact model's passes" (seed: u32) {
  var rng = random.new(seed)
  expect retraced_steps(edit rng).has_exact_passes()
}

test "ties and near ties on different steps give the exact model's passes" (seed: u32) {
  var rng = random.new(seed)
  for _ in 0..10 {
    expect shuttle(edit rng).call.has_exact_passes()
    expect sides_of_a_square(edit rng).has_exact_passes()
  }
}

test "a walk with parts left out and put back has the exact model's answers" (
  walk: Walk,
  seed: u32,
) {
  var rng = random.new(seed)
  expect first_difference_as_edited(walk.points(), 1, edit rng) is none
}

type FewSteps = Int where 1 <= it <= 12

test "a course among a few places, with parts left out and put back, has the exact model's answers" (
  step_count: FewSteps,
  seed: u32,
) {
  var rng = random.new(seed)
  expect first_difference_as_edited(on_a_grid(step_count, edit rng), 1, edit rng) is none
}

test "a walk with its stops left out has the exact model's answers" (walk: Walk, seed: u32) {
  var rng = random.new(seed)
  expect first_difference_without_stops(walk.points(), 1, edit rng) is none
}

test "leaving out stops that are crowded with checkpoints gives the exact model's answers" (
  step_count: FewSteps,
  seed: u32,
) {
  var rng = random.new(seed)
  expect first_difference_without_stops(on_a_grid(step_count, edit rng), 1, edit rng) is none
}
