part of geometry

pub proof fn walked_never_falls(points: [Point], earlier: Int, later: Int) {
  require earlier <= later

  claim walked(points, earlier) <= walked(points, later)
}

// A run that's cut from a list of points is as long as that part of it.
pub proof fn run_walks_alike(run: [Point], points: [Point], first: Int, count: Int) {
  require first >= 0, count >= 0
  require every k in 0..=count { point_at(run, k) == point_at(points, first + k) }

  claim walked(run, count) == walked(points, first + count) - walked(points, first)

  if count > 0 { run_walks_alike(run, points, first, count - 1) }
}

pub proof fn run_agrees(points: [Point], first: Int, count: Int, at: Int) {
  require 0 <= first < points.size, 0 <= at <= count

  spec run = run_of(points, first, count)

  claim point_at(run, at) == point_at(points, first + at)
  claim walked(points, first) + walked(run, at) == walked(points, first + at)
}

pub proof fn step_is_in_whole(step: Step, points: [Point], first: Int, count: Int, offset: Int) {
  spec run = run_of(points, first, count)

  require 0 <= first < points.size
  require any at in 0..count { step.leaves(run, at, offset + walked(points, first)) }

  claim any at in first..first + count { step.leaves(points, at, offset) }

  prove every at in 0..count {
    if step.leaves(run, at, offset + walked(points, first)) {
      step.leaves(points, first + at, offset)
    }
  } by {
    run_agrees(points, first, count, at)
  }
}

pub proof fn walked_stops(points: [Point], at: Int) {
  require at >= points.size - 1

  claim walked(points, at) == walked(points, points.size - 1)
}

pub proof fn one_distance_is_one_place(points: [Point], earlier: Int, later: Int) {
  require 0 <= earlier <= later, walked(points, earlier) == walked(points, later)
  decreases later - earlier

  claim point_at(points, earlier) == point_at(points, later)

  if earlier < later { one_distance_is_one_place(points, earlier, later - 1) }
}

// If a point's distance is on a step, then the point is one of the step's ends.
pub proof fn point_is_an_end(step: Step, points: [Point], first: Int, at: Int) {
  spec point = point_at(points, at)
  spec recorded = walked(points, at)

  require first >= 0, at >= 0, step.leaves(points, first, 0), step.start <= recorded <= step.end

  claim if recorded == step.end {
    point == step.to
  } else {
    recorded == step.start and point == step.from
  }

  if at <= first { one_distance_is_one_place(points, at, first) }
}

pub proof fn never_past_the_finish(points: [Point], at: Int) {
  claim walked(points, at) <= walked(points, points.size - 1)
}
