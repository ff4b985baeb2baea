# course

A Stet package that converts between distance from the start of a course and position on the
ground. It packs hundreds of thousands of recorded points into a few bits each, stretches their
distances to fit surveyed checkpoints, and keeps apart the passes of a course that doubles back.
Stops, wrong turns and run-ups can be left out, and put back.

Add it to a program with `stet add PATH_TO_THIS_FOLDER survey/course`.

```stet
import survey/course { Course, Landmark, Point }

fn main() {
  // Everything is in whole millimeters. This course goes 500 m out, and back along the same line.
  var race = Course([Point { x: 0, y: 0 }, Point { x: 500_000, y: 0 }, Point { x: 0, y: 0 }])

  // The survey puts the turn, which is point 1, at 505 m.
  race.add_checkpoint(1, 505_000)

  if race.position_at(101_000) is some(spot) {
    Console.print("The 101 m marker is at ({spot.x}, {spot.y})")
  }

  fountain = Landmark { position: Point { x: 400_000, y: 3000 }, radius: 10_000 }
  for pass in race.passes(fountain) { Console.print("The fountain is passed at {pass.distance}") }
}
```
```text
The 101 m marker is at (100000, 0)
The fountain is passed at 404000
The fountain is passed at 605000
```

demo/main.stet measures a whole marathon: `stet build demo/main.stet -o tmp/demo && tmp/demo`.

## Calls

| Call | What it does |
|-|-|
| `Course(points)` | Packs two or more points, joined by straight steps. Past 16,384 points it uses every core. |
| `position_at(distance)` | Returns the spot for a distance marker. |
| `passes(landmark)` | Returns each pass in order, with its distance, its position and its gap from the landmark. |
| `add_checkpoint(index, official)` | Fixes a recorded point at an official distance. |
| `add_checkpoint_at_pass(landmark, pass_index, official)` | Does the same for one pass of a survey mark, which may lie between points. |
| `distance_of(index)`, `length_between(from, to)` | Return the distance to a recorded point, and between two. |
| `leave_out(first, last)`, `put_back(first, last)` | Leave a range of points out of the course, and put one back. Both ends are included. |
| `put_back_ranges(ranges)` | Puts back a list of ranges, all or none. It's the way to undo `leave_out_stops`. |
| `left_out()` | Returns the ranges that are left out, in order, joining those that touch. |
| `find_stops(reach, least_count)` | Returns each stop's first and last points, in order. It changes nothing. |
| `leave_out_stops(reach, least_count)` | Finds the stops, and leaves out what's between each one's first and last points. Returns the ranges that it left out. |
| `length()`, `point(index)`, `point_count()`, `byte_size()` | Describe the course. |

Indexes count from 0. Asking about a point or a distance that's off the course returns none.
Coordinates can be up to 100,000 km from the origin, and a course up to a million km long. A number
outside `Coordinate`, `Distance`, `StopSize` (a least count, which is three or more) or `Size` (an
end of a `PointRange`, which can't be negative) panics where it's used as one, so test input with
their `of`.

**Checkpoints** can be added in any order, though in course order is fastest if there are very
many. The recording is stretched evenly between them, and keeps its recorded length after the last.
One that contradicts another is refused. **A checkpoint can't be removed,** so a wrong one means
building the course again.

**A pass** is a closest approach within the landmark's `radius`. Two approaches are separate passes
if, between them, the course gets farther from the landmark than both by more than its `wobble`. So
a hairpin gives two passes even if the turn is inside the radius, and a shaky recording gives one.
If several spots in one pass are exactly equally near, and none is nearer, the first is reported.
The wobble is 250 mm, or the radius if that's less. Set it higher if the recording shakes by more
than that, as from a phone, or lower for a landmark that's very near a turn or very far from the
course.

**Look at `passes` before you choose one by its number,** with the same radius and wobble. There may
be more than you expect, and a checkpoint on the wrong one is accepted if it fits the others.

- **A landmark inside a corner can be passed on each leg.** With the usual wobble, that starts at
  604 mm inside both legs of a right angle. To make a right angle one pass, set the wobble to at
  least 0.42 of the landmark's distance from the nearer leg. Half is easy to remember: 500 mm for a
  mark that's a meter inside. A sharper corner takes more.
- **A larger wobble joins a hairpin's legs farther from the turn,** and then only the nearer leg is
  reported, or the first if they tie. On a course that comes back along its own line, a mark on that
  line has one pass if it's within the wobble of the turn. A mark that's a meter to the side has one
  within 750 mm of the turn with the usual wobble, and within 1,118 mm with a wobble of 500.
- **A wider radius can add a pass at the start or the finish,** even if the course only leaves the
  landmark there, or never reaches it. On a loop, a mark that's 5 m before the line is also passed at
  0 once the radius takes in the start, and each lap's pass then has the next number.

## Leaving out stops, wrong turns and run-ups

Every recorded step counts as distance, even the shake of standing still, until it's left out. One
call finds the stops, and leaves out what's between each one's first and last points.

```stet
import survey/course { Course, Point }

fn main() {
  // This course goes 200 m east, and halfway along it stands and shakes for 1,000 points.
  var points: List<Point> = [Point { x: 0, y: 0 }]
  for n in 0..=1000 { points.push(Point { x: 100_000, y: n % 2 * 10 }) }
  points.push(Point { x: 200_000, y: 0 })

  var race = Course(points)
  Console.print("The recording is {race.length()} long")

  // Here a stop is at least 20 points in a row that are within 50 mm of the first of them.
  ranges = race.leave_out_stops(50, 20)
  for range in ranges { Console.print("Points {range.first} to {range.last} are left out") }
  Console.print("The course is {race.length()} long")

  // To try another reach, first undo the call. Anything else that was left out stays out.
  race.put_back_ranges(ranges)
  Console.print("It's {race.length()} long again")
}
```
```text
The recording is 210000 long
Points 2 to 1000 are left out
The course is 200000 long
It's 210000 long again
```

**Make the reach the shake's whole width, from corner to corner,** since it's measured from a point
that shakes too. For a shake of 10 mm each way on both axes, that's the diagonal of a 20 mm square,
so use **29 mm**. A smaller reach can leave some or all of a stop in, with no warning. Don't go far
above it, since a stop at a turn can cut the corner by up to twice the reach.

`leave_out_stops` returns just the points that it left out, as ranges in order, joining those that
touch, so `put_back_ranges` undoes it. It searches once, and any stops that it brings to light wait
for another call. Inside a stop, it keeps only what checkpoints need:

- a checkpoint's point, or both ends of its step;
- one point between two checkpoints that would otherwise become one place, or between one and the
  start. It's the nearest that isn't at that place.

So a checkpoint in a stop doesn't get the call refused. It fails, with `too_long`, only if rounding
would take a course past a million km, and then nothing changes.

The course goes straight from the kept point before a range to the kept point after it. It starts at
the first kept point, at 0 mm, and finishes at the last. Markers, passes and stops all follow what's
kept. Points keep their indexes, and `point` still returns one that's left out, but it has no
distance, can't end a stretch and can't be a checkpoint. A range may have points that are already as
asked, and `put_back` puts back all of them, whenever they were left out.

Each checkpoint keeps its official distance, and the course is stretched afresh between them. It
stays with the very point that it was given for. One at a pass stays with the point there (the first,
if it has repeats), or else at its spot on the step between two. A range is refused with a `BadRange`
that says why, and nothing changes, if:

- it's backward, or names a point that doesn't exist;
- fewer than two points would be kept, or the course would be too long;
- a checkpoint's point would be left out, or its step would no longer be a step of the course;
- a checkpoint would contradict another, or the start.

`put_back_ranges` gives the same answers as a `put_back` for each range, but packs the course just
once. The ranges may come in any order, overlap, or have points that are already kept, and an empty
list changes nothing. It's refused for the same reasons, and then none of them is put back.

[DESIGN.md](DESIGN.md) says how the package works, and how fast and small it is.

## What's proved

`stet prove --list-claims` lists the claims. Those on the calls are in course.stet and proved.stet,
and most lemmas are in src/proofs/. The proofs go by IEEE floats, and cover the parallel packing.

- **Packing loses nothing.** Every point comes back as it was given, even if it's left out. A
  recording is refused only if it has fewer than two points or is too long.
- **A kept point's distance is the sum of the steps before it,** to the nearest millimeter. It's
  stretched evenly between checkpoints, and not at all after the last. A point that's left out has no
  distance.
- **Distances never run backward** from one kept point to a later one. The first is at 0, and the
  last is at `length()`.
- **Adjoining stretches add up** to the whole, for any three kept points in order.
- **A checkpoint is accepted just when it fits** the start and the others, isn't left out, and doesn't
  make the course too long. One that's refused changes nothing, and a course has only the checkpoints
  that it was given.
- **A checkpoint at a point stays exact.** The point has its official distance, and the marker for
  that distance is at the point, whatever is later added, left out or put back.
- **A checkpoint at a pass stays exact as other checkpoints are added.** After points are left out or
  put back, its spot keeps the official distance, but the course may now come nearer to the survey
  mark somewhere else. `passes` then reports that other spot and its distance.
- **A checkpoint at a pass is never tied to a later repeat of a point.** When it's added, the kept
  point before its own is at another place.
- **Leaving out and putting back change just their range.** The course then runs through exactly the
  kept points, and every checkpoint keeps its spot and its official distance. `left_out` lists just
  the points that aren't kept, in ranges that don't touch.
- **`put_back_ranges` puts back just the points in its ranges,** and every checkpoint keeps its spot
  and its official distance. An empty list changes nothing. If it's given what `leave_out_stops` just
  returned, the same points are kept as before. That it never refuses those is only tested.
- **A range, or a list of them, is refused just for the reasons above,** and then nothing changes.
  That it gives the right reason is only tested.
- **`find_stops` finds every stop, in order, and nothing else.** A stop is a kept point and those that
  follow it while they stay within reach of it, if that makes at least the least count. The search
  goes on after a stop's last point.
- **`leave_out_stops` takes just the points inside the stops,** apart from those that checkpoints
  need, as listed above. Every checkpoint survives, and nothing is put back. The ranges have just the
  points that this call left out, in order and not touching. If there are none, or it's refused,
  nothing changes. That it's refused only for length is only tested.
- **The tree of boxes misses no part of the course** that's near a given place. How `passes` uses it
  is only tested.
- **Packing, lookups, searches, checkpoints, leaving out and putting back always end.** `point`,
  `distance_of`, `length_between` and `add_checkpoint` never panic.

These rules share four gaps:

- **One step's length.** The proofs take its formula as given.
- **Finding passes.** A pass's distance is proved to be stretched like a point's. That each pass is
  found, and at the right spot, is only tested. So is whether its checkpoint is tied to a point or
  to a step.
- **Markers.** Only the marker for a checkpoint at a point is proved, and that rests on a check, on
  every call, that the right step was found. The other markers, and their order, are only tested.
- **Panics.** `Course(points)`, `position_at`, `passes`, `add_checkpoint_at_pass`, `leave_out`,
  `put_back`, `put_back_ranges`, `find_stops` and `leave_out_stops` aren't proved never to panic.
  What's said of them holds of every call that returns.

## What's only tested

These are tested on worked examples, on courses of a million points (test/full_size.stet), and on
generated courses against two slow models. The rough one allows for rounding
(tests/rough_model.tests), and the exact one has to give the very same numbers
(tests/exact_model.stet, test/same_answers.stet).

- A step of up to 1,000 km is measured to a nanometer, so a million tiny steps measure within a
  millimeter of their true length.
- A marker is at the nearest whole millimeters to its true spot, and that of a pass which was
  made a checkpoint is at the pass.
- Every pass is reported once, in order, and at the first of its nearest spots.
- The float shortcuts for markers and passes give the exact answer or decline, and seldom decline on
  streets. Their error bounds aren't proved. Tests measure the errors themselves, and fail unless
  there's room to spare (src/narrow.tests, src/bottom.tests, src/chord.tests, src/sketch.tests,
  src/gaps.tests). Others use courses that are made to mislead the search (tests/close_calls.stet).
- A course with parts left out has the same markers and passes as one recorded with only its kept
  points, and putting them back restores every answer (tests/leaving_out.tests).
- After `leave_out_stops`, every answer is as if its ranges had been left out one at a time, and
  putting them back restores every answer. On short courses, no other choice of the stops' points
  leaves less shake (tests/comparison.stet). Of points that are equally near, it keeps the first.
- After `put_back_ranges`, every answer is as if its ranges had been put back one at a time. It takes
  under a second for 100,000 of them, however they overlap.
- A checkpoint at a pass that's at a point is tied to that point, and not to a step beside it.
- Only nearby rows are decoded, even beside a long part that's left out.
