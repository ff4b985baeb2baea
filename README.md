# course

A Stet package that converts between distance from the start of a course and position on the
ground. It packs hundreds of thousands of recorded points into a few bits each, stretches their
distances to fit surveyed checkpoints, and keeps apart the passes of a course that doubles back.

Add it to a program with `stet add PATH_TO_THIS_FOLDER survey/course`.

```stet
import survey/course { Course, Landmark, Point }

fn main() {
  // Everything is in whole millimeters. This course goes 500 m out, and back along the same line.
  var race = Course([Point { x: 0, y: 0 }, Point { x: 500_000, y: 0 }, Point { x: 0, y: 0 }])

  // The survey puts the turn, which is point 1, at 505 m.
  race.add_checkpoint(1, 505_000)

  if race.position_at(101_000) is some(spot) {
    Console.print("The 101 m marker is at ({spot.x}, {spot.y})")
  }

  fountain = Landmark { position: Point { x: 400_000, y: 3000 }, radius: 10_000 }
  for pass in race.passes(fountain) { Console.print("The fountain is passed at {pass.distance}") }
}
```
```text
The 101 m marker is at (100000, 0)
The fountain is passed at 404000
The fountain is passed at 605000
```

demo/main.stet measures a whole marathon: `stet build demo/main.stet -o tmp/demo && tmp/demo`.

## Calls

| Call | What it does |
|-|-|
| `Course(points)` | Packs two or more points, joined by straight steps. |
| `position_at(distance)` | Returns the spot for a distance marker. |
| `passes(landmark)` | Returns each pass in order, with its distance, its position and its gap from the landmark. |
| `add_checkpoint(index, official)` | Fixes a recorded point at an official distance. |
| `add_checkpoint_at_pass(landmark, pass_index, official)` | Does the same for one pass of a survey mark, which may lie between points. |
| `distance_of(index)`, `length_between(from, to)` | Return the distance to a recorded point, and between two. |
| `length()`, `point(index)`, `point_count()`, `byte_size()` | Describe the course. |

Indexes count from 0. Asking about a point or a distance that's off the course returns none.
Coordinates can be up to 100,000 km from the origin, and a course up to a million km long. A number
outside `Coordinate` or `Distance` panics where it's used as one, so test input with their `of`.

**Checkpoints** can be added in any order, though in course order is fastest if there are very
many. The recording is stretched evenly between them, and keeps its recorded length after the last.
One that contradicts another is refused.

**A pass** is a closest approach within the landmark's `radius`. Two approaches are separate passes
if, between them, the course gets farther from the landmark than both by more than its `wobble`. So
a hairpin gives two passes even if the turn is inside the radius, and a shaky recording gives one.
The wobble is 250 mm, or the radius if that's less. Set it higher for a noisy recording, as from a
phone, or lower for a landmark that's very near a turn or very far from the course.

## How it works

Each block of 64 steps stores, for each axis, its least step and how far the others exceed it, in
as few bits as that takes (src/column.stet, src/block.stet). A 32-way tree holds the blocks'
running lengths and bounding boxes, and has three levels for up to two million points
(src/tree.stet). A marker decodes one block. A landmark decodes only those nearby blocks in which
the course might stop nearing it or leaving it (src/landmark.stet). Lengths are summed in
nanometers, and rounded once, as they're stretched to official millimeters (src/scale.stet).

The demo's 400,041 points take 678 KB, which is 13.6 bits each with the headers and the tree.
bench/main.stet gives these times for it, at random places, on one x86-64 core:

| `Course(points)` | `position_at` | `distance_of` | `passes`, finding two | `passes`, finding none |
|-|-|-|-|-|
| 2.6 ms | 0.22 µs | 0.13 µs | 1.2 µs | 0.04 µs |

## What's proved

These hold of every call that returns.

- A point that's made a checkpoint has exactly its official distance, whatever checkpoints are added
  later. A checkpoint that's refused changes nothing.
- Stretching never makes a distance run backward and is exact at every checkpoint, both from
  recorded to official and from official to recorded. Its arithmetic can't overflow.
- For three points whose distances are in order, the two stretches add up to the whole.

## What's only tested

The packing, the tree and the search for passes have no proofs of their answers, and some of their
indexes and sums are checked at run time. They're tested on worked examples, against a plain version
(tests/model.tests) on generated courses, and on courses of a million points (test/full_size.stet).
That covers these rules:

- Every point comes back as it was given, and the recorded distances that get stretched are in order.
- A million tiny steps measure within a millimeter of their true length.
- A marker is at the nearest whole millimeters to its true spot, and a checkpoint's is exactly there.
- Every pass is reported once, and one that's made a checkpoint has exactly its official distance.
- A checkpoint that fits the others is accepted.
- Only nearby blocks are decoded.
