# course

This Stet package is for measuring a race course. You give it the points that were recorded along
the course on a flat map, and the official distances of a few surveyed checkpoints. It tells you
where each distance marker goes, and how far from the start the course passes a landmark, each time
that it goes by. It packs the points into a few bits each, so a marathon of 400,000 takes about
780 KB.

## Measuring a course

Add the package to your program with `stet add PATH_TO_THIS_FOLDER survey/course`. Every number is
in whole millimeters. A point is named by its *index*, which is its place in the recording, counting
from 0.

```stet
import survey/course { Course, Landmark, Point }

fn main() {
  // The measurer rides east, takes a wrong turn to point 2, and comes back to the road.
  var points: List<Point> = [
    Point { x: 0, y: 0 },
    Point { x: 200_000, y: 0 },
    Point { x: 200_000, y: 40_000 },
    Point { x: 200_000, y: 0 },
  ]

  // They stand and shake at the turnaround, from point 4 to point 104, and then ride home.
  for n in 0..=100 { points.push(Point { x: 500_000, y: n % 2 * 10 }) }
  points.push(Point { x: 0, y: 0 })

  // 1. Pack the recording.
  var race = Course(points)
  Console.print("The recording is {race.length()} mm long")

  // 2. Leave out the wrong turn, and then each stop of 20 or more points within 29 mm.
  race.leave_out(2, 3)
  for range in race.leave_out_stops(29, 20) {
    Console.print("Points {range.first} to {range.last} were shake")
  }

  // 3. Add the checkpoints. The survey puts the turnaround at 505 m.
  race.add_checkpoint(4, 505_000)
  Console.print("The course is {race.length()} mm long")

  // 4. Ask for markers and passes.
  if race.position_at(101_000) is some(spot) {
    Console.print("The 101 m marker is at ({spot.x}, {spot.y})")
  }

  fountain = Landmark { position: Point { x: 400_000, y: 3000 }, radius: 10_000 }
  for pass in race.passes(fountain) { Console.print("The fountain is passed at {pass.distance}") }
}
```
```text
The recording is 1081000 mm long
Points 5 to 103 were shake
The course is 1005000 mm long
The 101 m marker is at (100000, 0)
The fountain is passed at 404000
The fountain is passed at 605000
```

To see a whole marathon measured, run `stet build demo/main.stet -o tmp/demo && tmp/demo`.

## The calls

### Points, distances and markers

`Course(points)` joins two or more points by straight steps. `position_at(distance)` returns the
spot for a marker. `distance_of(index)` returns the distance to a point, and
`length_between(from, to)` returns that between two. `point(index)` returns a point as it was
recorded. Each returns none if you ask about something that's off the course. `length()`,
`point_count()` and `byte_size()` describe the whole course.

A `Coordinate` can be up to 100,000 km from the origin, and a `Distance` up to a million km. A
number that's outside its type panics, so test outside input first, as with `Distance.of(n)`. That
also goes for a stop's least count (`StopSize`, three or more) and a `PointRange`'s ends (`Size`,
not negative).

### Wrong turns and run-ups

Every recorded step counts as distance until you leave it out. `leave_out(first, last)` leaves out a
range of points, including both ends, and the course goes straight across them. They keep their
indexes, but have no distance, can't end a stretch and can't be checkpoints. `left_out()` lists the
ranges that are out. `put_back(first, last)` puts a range back, and `put_back_ranges(ranges)` puts
back a whole list much sooner. A change that would disturb a checkpoint is refused, with a
`BadRange` that says why.

**Leave out wrong turns before you add checkpoints.** Leaving out can move a surveyed mark's pass
off its official distance. The checkpoint stays at its spot, but the new straight step may come
nearer to the mark, and `passes` then reports that other spot.

### Stops

A stop is a kept point and those that follow it while they stay within `reach` of it, if that makes
at least `least_count` points. `find_stops(reach, least_count)` returns each stop's first and last
points, and changes nothing. `leave_out_stops(reach, least_count)` leaves out what's between them,
apart from the points that checkpoints need. It returns the ranges that it left out, so pass those
to `put_back_ranges` before you try another reach.

**Make the reach the shake's whole width, from corner to corner,** since it's measured from a point
that shakes too. For a shake of 10 mm each way on both axes, that's the diagonal of a 20 mm square,
so use 29 mm. A smaller reach can leave some or all of a stop in, with no warning. Don't go far
above it, since a stop at a turn can cut the corner by up to twice the reach.

**Finding stops can be slow with a huge least count.** With reach 50 and count 300,000, it took a
minute on 300,000 points that are by turns (30, 0) and (-30, 0), followed by as many at (0, 0). With
count 20, it's instant.

### Checkpoints

`add_checkpoint(index, official)` fixes a point at its official distance.
`add_checkpoint_at_pass(landmark, pass_index, official)` does the same for one pass of a survey
mark, which may lie between points. Passes count from 0. The course is stretched evenly between
checkpoints, and keeps its recorded length after the last. One that contradicts another is refused,
with a `BadCheckpoint` that says why. A checkpoint can't be removed, so a wrong one means building
the course again.

**Any order works, but add very many checkpoints in course order.** Adding 400,000 took 14 seconds
from the finish backward, and a tenth of a second in course order.

### Passes

`passes(landmark)` returns each closest approach within the landmark's `radius`, in order, with its
distance, its position and its gap from the landmark. Two approaches are separate passes if, between
them, the course gets farther from the landmark than both by more than its `wobble`. So a hairpin
gives two passes even if the turn is inside the radius, and a shaky recording gives one.

The wobble is 250 mm, or the radius if that's less. Set it higher if the recording shakes by more
than that, as from a phone, or lower for a landmark that's very near a turn or very far from the
course.

**Look at `passes` before you choose a `pass_index`,** with the same radius and wobble. There may be
more than you expect, and a checkpoint on the wrong one is accepted if it fits the others.

- A landmark inside a corner can be passed on each leg. With the usual wobble, that starts at 604 mm
  inside both legs of a right angle. To make a right angle one pass, set the wobble to at least 0.42
  of the landmark's distance from the nearer leg. Half is easy to remember. A sharper corner takes
  more.
- A larger wobble joins a hairpin's legs farther from the turn, and then only the nearer leg is
  reported. On a course that comes back along its own line, a mark on that line has one pass if it's
  within the wobble of the turn. A mark that's a meter to the side has one within 750 mm of the turn
  with the usual wobble, and within 1,118 mm with a wobble of 500.
- A wider radius can add a pass at the start or the finish. On a loop, a mark that's 5 m before the
  line is also passed at 0 once the radius takes in the start, and each lap's pass then has the next
  `pass_index`.

[NOTES.md](NOTES.md) has the finer rules, and [DESIGN.md](DESIGN.md) says how the package works and
how fast it is.

## What's proved

These hold for every input, and `stet prove --list-claims` lists the claims behind them. The proofs
go by IEEE floats, and take the formula for one step's length as given.

- Every point comes back as it was given, even if it's left out. A recording is refused only if it
  has fewer than two points or is too long.
- A kept point's distance is the sum of the steps before it, stretched as described above, to the
  nearest millimeter. These distances run from 0 to `length()` and never backward, and adjoining
  stretches add up to the whole. A pass's distance is stretched in the same way.
- A checkpoint is accepted just when its point or pass is on the course, it fits the start and the
  others, and it doesn't make the course too long. A course has only the checkpoints that it was
  given.
- A checkpoint at a point keeps its official distance, and the marker for that distance is at the
  point, whatever is later added, left out or put back. The marker rests on a check, on every call,
  that the right step was found.
- A pass that's made a checkpoint keeps its official distance as other checkpoints are added. It's
  never tied to a later repeat of a point in place of the first that's kept at the time.
- Leaving out and putting back change just the points in their ranges, and `left_out` lists just the
  points that are out. Every checkpoint keeps its spot and its official distance. These calls are
  refused just for the reasons in NOTES.md.
- `find_stops` finds every stop, in order, and nothing else. `leave_out_stops` leaves out just the
  points inside the stops that no checkpoint needs, and returns just those. If `put_back_ranges`
  accepts them, the same points are kept as before.
- A call that's refused changes nothing.
- Packing, lookups, searches, checkpoints, leaving out and putting back always end. `point`,
  `distance_of`, `length_between` and `add_checkpoint` never panic. The other calls aren't proved
  never to panic, so what's said of them holds whenever they return.

## What's only tested

These are tested on worked examples, on courses of a million points, and on generated courses
against two slow models.

- A step of up to 1,000 km is measured to a nanometer, so a million tiny steps measure within a
  millimeter of their true length.
- Each marker is at the nearest whole millimeters to its true spot, and that of a surveyed pass is
  at the pass. Only the marker for a checkpoint at a point is proved.
- Every pass is reported once, in order, and at the first of its nearest spots. A checkpoint at a
  pass that's at a point is tied to that point, and not to a step beside it. Of the search, it's
  only proved that the tree of boxes misses no nearby part of the course.
- The float shortcuts for markers and passes give the exact answer or decline, and seldom decline on
  streets.
- A course with parts left out has the same markers and passes as one recorded with only its kept
  points. Changing many ranges in one call gives the same answers as one at a time, and putting back
  what was just left out is accepted and restores every answer.
- A refusal gives the right reason, and `leave_out_stops` is refused only for length.
- On short courses, no other choice of the stops' points leaves less shake. Of equally near points
  that could keep two checkpoints apart, the first stays.
- Only nearby steps are decoded, even beside a long part that's left out. Leaving out 100,000 stops
  takes under a second, and so does putting them back, however the ranges overlap.
