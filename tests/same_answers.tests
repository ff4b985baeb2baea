import random
import /bench/streets
import ./close_calls { bowed_laps, changing_roughness, retraced_steps, shuttle, sides_of_a_square }
import ./comparison { first_difference, first_difference_as_edited, first_difference_without_stops }
import ./samples { Walk, any_course, on_a_grid }

type LongStepCount = Int where 1 <= it <= 2100

test "a walk has the exact model's answers" (walk: Walk, seed: u32) {
  var rng = random.new(seed)
  expect first_difference(walk.points(), 5, edit rng) is none
}

test "so does a course of any shape" (step_count: LongStepCount, seed: u32) {
  var rng = random.new(seed)
  expect first_difference(any_course(step_count, edit rng), 5, edit rng) is none
}

test "so does a recording of streets" {
  var rng = random.new(each(1, 2))
  expect first_difference(streets.recording(10_000, 100.0, edit rng), 20, edit rng) is none
}

test "so do laps whose chords mislead" (seed: u32) {
  var rng = random.new(seed)
  expect bowed_laps(edit rng).has_exact_passes()
}

test "so does a course that gets rougher or smoother during a pass" (seed: u32) {
  var rng = random.new(seed)
  for _ in 0..30 { expect changing_roughness(edit rng).has_exact_passes() }
}

test "so does a pass whose nearest spots tie" (seed: u32) {
  var rng = random.new(seed)
  expect retraced_steps(edit rng).has_exact_passes()
}

test "so does one whose nearest spots tie on different steps, or nearly tie" (seed: u32) {
  var rng = random.new(seed)
  for _ in 0..10 {
    expect shuttle(edit rng).call.has_exact_passes()
    expect sides_of_a_square(edit rng).has_exact_passes()
  }
}

test "so does a walk that has parts left out and put back" (walk: Walk, seed: u32) {
  var rng = random.new(seed)
  expect first_difference_as_edited(walk.points(), 1, edit rng) is none
}

type FewSteps = Int where 1 <= it <= 12

test "so does one that keeps coming back to the same few places" (step_count: FewSteps, seed: u32) {
  var rng = random.new(seed)
  expect first_difference_as_edited(on_a_grid(step_count, edit rng), 1, edit rng) is none
}

test "so does a walk that has its stops left out" (walk: Walk, seed: u32) {
  var rng = random.new(seed)
  expect first_difference_without_stops(walk.points(), 1, edit rng) is none
}

test "so do stops that are crowded with checkpoints" (step_count: FewSteps, seed: u32) {
  var rng = random.new(seed)
  expect first_difference_without_stops(on_a_grid(step_count, edit rng), 1, edit rng) is none
}
