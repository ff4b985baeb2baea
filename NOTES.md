# Notes

## Rules that must always hold
1. Distances are whole millimeters, and never run backward along the course.
2. Every surveyed checkpoint is at exactly its official distance, in both directions of conversion.
   Leaving out and putting back never lose or move one.
3. Adjoining stretches add up to the whole.
4. When the course passes a landmark twice, both passes are reported, and one pass is reported once.
5. Of the nearest spots in one pass, the first is reported, and a checkpoint at that pass goes
   there. Spots are compared exactly, so one that's nearer by any amount wins.
6. Packing loses nothing: every recorded point keeps its index and comes back as it was given, even
   if it's left out.
7. Rounding doesn't pile up: a million tiny steps measure within a millimeter of their true length.
8. A question about one place decodes only the steps near it, even beside a long part that's left
   out.
9. A guess or a float shortcut never changes an answer. If it might, the exact way is taken.
10. Apart from its points' indexes, a course gives the same answers as one recorded with only its
    kept points, with checkpoints at the same spots. That's so whether ranges were left out and put
    back one at a time or many in one call, so putting back what was just left out restores every
    answer.
11. A call that's refused changes nothing.
12. Repeats of a point, as in a stop, are one place with one distance, and each can be a checkpoint
    of its own. A checkpoint at a pass there is tied to the first repeat that's kept when it's
    added, and never to a later one. Putting back an earlier one doesn't move it.

## Other rules
These are the rules that neither SPEC.md nor README.md gives.

### Distances and passes
- The length is rounded to a millimeter, and its marker is still exactly at the last kept point.
- A pass's gap is rounded to a whole millimeter before it's compared with the radius.
- A turn or a lap at a steady distance from a landmark, as around a cone, is one pass.

### Checkpoints
- A checkpoint's official distance may be any amount from its recorded one, so long as it fits the
  others. Repeating a checkpoint exactly does nothing.
- A checkpoint stays with the very point that it was given for. One at a pass stays with the point
  there, if one is within half a nanometer, or else at its spot on the step between two.
- Spots under a millimeter apart are still two places, so they can't share an official distance. A
  pass that's 0.2 mm after the start is reported at 0, but is refused as a checkpoint at 0.
- The first kept point is always at 0 mm. Fixing it there makes it a checkpoint like any other, so
  it can't then be left out.

### Leaving out and putting back
- A range may have points that are already as asked, and all of its points are put back, whenever
  they were left out. A list of ranges may be empty, come in any order or overlap.
- The ranges that `left_out` and `leave_out_stops` return are in order, and those that touch are
  one.
- A range is refused if it's backward or names a point that doesn't exist, if fewer than two points
  would be kept, if the course would be too long, if a checkpoint would lose its point or its step,
  or if one would contradict another or the start.
- A list of ranges to put back is refused for the same reasons, but is judged by the course that it
  would end with, and not by those along the way. If one of them is backward or names a point that
  doesn't exist, the first such is the reason, even if another would disturb a checkpoint.

### Stops
- The reach is compared exactly, with no rounding. The search goes on after a stop's last point.
- `leave_out_stops` searches once, so any stops that it brings to light wait for another call. If it
  finds nothing to leave out, it changes nothing.
- Inside a stop, checkpoints need only a checkpoint's point and both ends of a checkpoint's step.
  But if two checkpoints that are apart would become one place, or one and the start would, one
  point between them stays too. It's the nearest that isn't at that place, and the first of those
  that tie.
- `leave_out_stops` is refused only if the course would be too long. That takes one that's at the
  very limit, since a straight join is only ever longer than the steps it replaces by rounding.
- Finding a marathon's stops and leaving out a hundred takes a second or two at most. However many
  stops there are, `leave_out_stops` takes about as long as finding them and leaving out a few
  ranges, and `put_back_ranges` takes about as long to undo it.
