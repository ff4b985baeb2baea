// Makes up marathon recordings on city streets, in map-grid coordinates.

import course { Point }
import math { pi }
import random

const lane_width = 4000.0

// A recording in progress. The heading is in radians, and the rest are in millimeters.
type Rider { x: F64, y: F64, heading: F64, spacing: F64, shake: F64, points: List<Point> }

// Returns about `point_count` points that are `spacing` apart, with 2 to 10 mm of shake. There are
// straights, bends, corners, four stops, an out-and-back leg and a loop that's run twice.
pub fn recording(point_count: Size, spacing: F64, edit rng: random.Rng) -> List<Point> {
  var rider = Rider {
    x: between(3e8, 7e8, edit rng),
    y: between(4e9, 6e9, edit rng),
    heading: between(-pi, pi, edit rng),
    spacing,
    shake: between(2.0, 10.0, edit rng),
    points: [],
  }

  rider.points.reserve(point_count)
  length = F64(point_count) * spacing
  for part in 1..=5 {
    if part == 2 { rider.out_and_back(length / 16.0, edit rng) }
    if part == 4 { rider.two_laps(length / 50.0, edit rng) }
    while rider.points.size < point_count * part / 5 { rider.street(edit rng) }
    if part < 5 {
      for _ in 0..rng.between(100, 1200) { rider.record(edit rng) }
    }
  }

  rider.points
}

// Rides a straight, and then a corner or a bend.
fn Rider.street(edit self, edit rng: random.Rng) {
  @ride(between(50_000.0, 600_000.0, edit rng), 0.0, edit rng)
  angle = between(0.3, pi / 2.0, edit rng) * if rng.chance(0.5) { 1.0 } else { -1.0 }
  if rng.chance(0.5) {
    @heading += angle
  } else {
    @ride(angle.abs() * between(10_000.0, 300_000.0, edit rng), angle, edit rng)
  }
}

fn Rider.out_and_back(edit self, length: F64, edit rng: random.Rng) {
  @ride(length, 0.0, edit rng)
  @ride(pi * lane_width / 2.0, pi, edit rng)
  @ride(length, 0.0, edit rng)
  @heading -= pi / 2.0
}

fn Rider.two_laps(edit self, side: F64, edit rng: random.Rng) {
  for _ in 0..8 {
    @ride(side, 0.0, edit rng)
    @ride(pi / 2.0 * 15_000.0, pi / 2.0, edit rng)
  }
}

// Rides for a length, while turning evenly through an angle.
fn Rider.ride(edit self, length: F64, angle: F64, edit rng: random.Rng) {
  step_count = (length / @spacing).ceil()
  for _ in 0..whole(step_count) {
    @heading += angle / step_count
    @x += @spacing * @heading.cos()
    @y += @spacing * @heading.sin()
    @record(edit rng)
  }
}

fn Rider.record(edit self, edit rng: random.Rng) {
  @points.push(Point {
    x: whole(@x + between(-@shake, @shake, edit rng)),
    y: whole(@y + between(-@shake, @shake, edit rng)),
  })
}

fn between(low: F64, high: F64, edit rng: random.Rng) -> F64 { low + (high - low) * rng.float() }

fn whole(mm: F64) -> Int { mm.round().to_int() else panic("the street is off the map") }
