# Notes

## Open questions
- **When is a second approach a second pass?** SPEC.md doesn't say. Counting visits to a circle
  around the landmark would merge the two legs of a hairpin inside it, and would split a pass that
  jitters along its edge. So two approaches are separate passes if, between them, the course gets
  farther from the landmark than both by more than the landmark's *wobble*. It follows that a turn
  or a lap at a steady distance from the landmark, as around a cone, is one pass.
  - Shake then decides where that pass is. Around a cone 2 m away, it moves by over 4 m.
  - An out-and-back is one pass for a landmark that's 30 m aside and within 3.8 m of the turn.
  - A radius that's smaller than the shake lowers the usual wobble, and a stop is then many passes.
  - The alternative is to count the legs by their direction, which would give a cone two passes.
- **What happens after the last checkpoint?** Nothing was surveyed there, so that part keeps its
  recorded length. A checkpoint at the last point fixes the total. The alternative is to carry on
  with the last stretch's ratio.
- **Is shake part of the distance?** Every recorded step counts. A stop of 1,200 points that shake by
  10 mm adds 13 m, and checkpoints spread that evenly, so a marker beside the stop can be 6 m off.
  The alternative is to leave out movement below some size, which SPEC.md doesn't give.
- **How far may a checkpoint be from the recording?** Any that's in order with the others is
  accepted, even a slip that stretches 50 m to 50 km. The alternative is a limit that the caller sets.
- **Are two spots within a millimeter one place?** They aren't, so they can't share an official
  distance. A pass that's 0.2 mm after the start is reported at 0, but is refused as a checkpoint at
  0. The alternative is to accept it and change nothing, but its marker might then be 1 mm off.

## Rules that must always hold
1. Distances are whole millimeters, and never run backward along the course.
2. Every surveyed checkpoint is at exactly its official distance, in both directions of conversion.
3. Adjoining stretches add up to the whole.
4. When the course passes a landmark twice, both passes are reported, and one pass is reported once.
5. Packing loses nothing: every recorded point comes back as it was given.
6. Rounding doesn't pile up: a million tiny steps measure within a millimeter of their true length.
7. A question about one place decodes only the steps near it.
8. A guess or a float shortcut never changes an answer. If it might, the exact way is taken.

## Other rules
- A pass's gap is rounded to a whole millimeter before it's compared with the radius.
- If several spots in one pass are equally near, the first is reported, as far as floats can tell.
- The start and the finish can be passes, so a loop passes its start line twice.
- The length is rounded to a millimeter, and its marker is still exactly at the last point.
- The first point is always at 0 mm, so a run-up has to be left out of the recording.
- Repeating a checkpoint exactly does nothing.
- Repeats of a point, as in a stop, are one place, and so have one distance.
