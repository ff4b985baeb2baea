# Notes

## Open questions
None.

## Rules that must always hold
1. Distances are whole millimeters, and never run backward along the course.
2. Every surveyed checkpoint is at exactly its official distance, in both directions of conversion.
3. Adjoining stretches add up to the whole.
4. When the course passes a landmark twice, both passes are reported, and one pass is reported once.
5. Packing loses nothing: every recorded point keeps its number and comes back as it was given, even
   if it's left out.
6. Rounding doesn't pile up: a million tiny steps measure within a millimeter of their true length.
7. A question about one place decodes only the steps near it, even beside a long part that's left
   out.
8. A guess or a float shortcut never changes an answer. If it might, the exact way is taken.
9. Apart from point numbers, a course gives the same distances, markers and passes as one recorded
   with only its kept points, with checkpoints at the same spots. So putting back what was just left
   out restores every answer.
10. Leaving out and putting back never lose or move a checkpoint, and change nothing if refused.
11. After leaving out the stops, every answer is the same as if the ranges that it gave back had been
    left out one at a time. Putting those ranges back restores every answer.
12. Of the nearest spots in one pass, the first is reported, and a checkpoint at that pass goes there.
13. After putting back a list of ranges, every answer is the same as if they had been put back one at
    a time. If it's refused, nothing changes.
14. A checkpoint at a pass is never tied to a later repeat of a point in place of the first.

## Other rules
- The wobble decides what's a second pass, so a turn or a lap at a steady distance from the
  landmark, as around a cone, is one pass.
- The part after the last checkpoint keeps its recorded length.
- Shake counts as distance until the measurer leaves it out.
- A checkpoint may be any distance from the recording, so long as it fits the others.
- Spots under a millimeter apart are still two places, so they can't share an official distance. A
  pass that's 0.2 mm after the start is reported at 0, but is refused as a checkpoint at 0.
- A pass's gap is rounded to a whole millimeter before it's compared with the radius.
- Spots in one pass are compared exactly, so one that's nearer by any amount is the one reported.
- The start and the finish can be passes, so a loop passes its start line twice.
- The length is rounded to a millimeter, and its marker is still exactly at the last kept point.
- The first kept point is always at 0 mm. Fixing it there makes it a checkpoint like any other, so
  it can't then be left out.
- Repeating a checkpoint exactly does nothing.
- Repeats of a point, as in a stop, are one place, and so have one distance. Each can be given it as
  a checkpoint of its own.
- The course goes straight across what's left out, and those points have no distance, can't end a
  stretch and can't be checkpoints.
- A checkpoint stays with the point that it was given for. One at a pass stays with the point there
  (the first, if it has repeats), or else at its spot on the step between two.
- A pass is at a point if it's within half a nanometer of it. The first repeat is the first that's
  kept when the checkpoint is added, and putting back an earlier one doesn't move the checkpoint.
- A checkpoint can't be removed, so a wrong one means building the course again.
- Leaving out or putting back is refused if the range is backward or names a point that doesn't
  exist, if fewer than two points would be kept, if the course would be too long, if a checkpoint
  would lose its point or its step, or if one would contradict another or the start.
- A stop is a kept point and all the kept points that follow it without going beyond the reach from
  it, if there are at least the least count of them. The search goes on after a stop's last point.
  The reach is compared exactly, with no rounding.
- Leaving out the stops searches once, and leaves out the points between each stop's first and last,
  so that as little shake as possible counts as distance. It gives back just the points that it left
  out, as ranges in order, joining those that touch. With none, it changes nothing.
- Inside a stop, only the points that checkpoints need stay: a checkpoint's point, and both ends of a
  checkpoint's step. They show as gaps in the ranges that come back.
- If leaving out the stops would make one place of two checkpoints that are apart, or of one and the
  start, one point between them stays. It's the nearest that isn't at that place, and the first of
  those that tie.
- Leaving out the stops is refused only if the course would be too long. That takes one that's at the
  very limit, since a straight join is only ever longer than the steps it replaces by rounding.
- However many stops there are, leaving them out takes about as long as finding them and leaving out
  a few ranges.
- A list of ranges to put back is judged by the course that it would end with, and not by those along
  the way. If one of them is backward or names a point that doesn't exist, the first such is the
  reason, even if another would disturb a checkpoint.
- However many ranges there are, putting them back in one call takes about as long as leaving out the
  stops.
- A course with nothing left out packs its points once, and pays nothing for leaving out in its
  lookups. Finding a marathon's stops and leaving out a hundred takes a second or two at most.
