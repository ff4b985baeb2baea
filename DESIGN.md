# Design

This page is for the package's next programmer. README.md and NOTES.md have the rules that it keeps.

## Words

- The *recording* is every point that the user gave. A point's *index* is its place there, and is
  the only count that the public calls use.
- A *route* is a packed line of points, and a course's route has just those that are kept. A point's
  *rank* is its place in the route. Inside the packing, sections, rows and steps have indexes too.
- A *recorded* distance is the sum of a route's steps, in nanometers. An *official* one has been
  stretched to fit the checkpoints, and is in millimeters.

## How it works

**Packing.** The course is cut into sections of 512 steps, under a 32-way tree of running lengths
and bounding boxes (src/route.stet, src/tree.stet). Every 32nd point is an *anchor*, and a *chord*
joins two anchors. Each step is stored as how far it differs from its chord's mean step, in as few
bits as that takes, and a few vector instructions decode the 16 steps on one side of an anchor
(src/narrow.stet, src/chord.stet, src/tape.stet). A section with a step of over 8 m on an axis is
stored in blocks instead, which are decoded a step at a time (src/wide.stet). Past 16,384 points,
packing uses every core.

**Markers and distances.** Lengths are summed in nanometers, and rounded once, as they're stretched
to official millimeters (src/scale.stet). A lookup first guesses its place from a small table, and
adds up 32-bit floats. If the guess is wrong, or their error could change the rounding, it goes down
the tree and adds exactly, as it always does for a checkpoint's marker (src/narrow_lookups.stet).

**Passes.** A search follows the nearby chords, and decodes only the steps at the bottom of each dip
in the gap (src/sketch.stet, src/bottom.stet). Where the chords are too rough to tell, it follows
the steps, and near a section of blocks it samples them one by one (src/dips.stet). Two spots whose
gaps are within a micrometer are compared as exact fractions (src/squared_gap.stet).

**Leaving out.** Each change packs the kept points afresh, as if no others had been recorded, so a
lookup never meets what's left out. A list of the ranges converts between indexes and ranks
(src/selection.stet). Checkpoints are remembered by their points, and fitted again
(src/checkpoint.stet). While anything is left out, the whole recording is kept as well, which about
doubles the course's size. `leave_out_stops` chooses all of its points first, and so packs just once
(src/shake.stet).

## Speed and size

bench/season.stet runs marathons of 400,000 points, 10 cm apart with 2 to 10 mm of shake. Each takes
about 780 KB, which is 15.5 bits a point with the anchors and the tables. These are its best times
on a 2 GHz x86-64 with AVX-512. With only AVX2, they come to about a fifth more.

| `Course(points)` | `position_at` | `point` or `distance_of` | `passes` |
|-|-|-|-|
| 0.7 ms on four cores, 1.6 ms on one | 55 ns in order, 67 ns scattered | 28 ns | 0.5 µs |

With steps of over 8 m, a lookup takes about 0.3 µs and `passes` 2.4 µs. bench/odd.stet times such
unusual courses, and bench/main.stet times each call on the demo's.

Leaving out or putting back takes time for every point of the recording, however short the range. In
bench/stops.stet, a marathon with a hundred five-minute stops has 700,000 points. Finding its stops
takes about 5 ms. `leave_out_stops` takes about 15 ms, where a `leave_out` for each takes half a
second. On 300,000 points with 100,000 stops, it takes about 11 ms. On both, `put_back_ranges`
undoes it in less time than that.

## Where the checks are

- A call's claims are on the call, in course.stet, and laws about several calls are in proved.stet.
  Most spec functions and lemmas are in src/proofs/.
- A module's own tests are beside it in src/. Those of the public calls are in tests/, and share
  the courses in tests/samples.stet and the helpers in tests/helpers.stet.
- There are two slow models, which share no code with the package or with each other. The *rough
  model* (tests/rough_model.tests) allows for rounding, and the *exact model*
  (tests/exact_model.stet) has to give the very same numbers. tests/comparison.stet asks it and the
  package the same questions, and tests/close_calls.stet has courses that are made to mislead the
  search for passes.
- The float shortcuts' error bounds are tested by measuring the errors themselves (src/narrow.tests,
  src/bottom.tests, src/chord.tests, src/sketch.tests, src/gaps.tests).
- The scripts in test/ run a real build. test/full_size.stet has courses of a million points, and
  test/same_answers.stet compares many courses with the exact model.
