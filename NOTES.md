# Notes

## Open questions
- **Which repeat has a checkpoint that's at a pass?** It stays with "the point there", but a course
  that stands still has several. It's the first, since that's the spot which the pass reports. So
  the later repeats can be left out, and the first can't. The alternative is to let it move to any
  repeat that's kept, though a checkpoint is never meant to move.
- **Should a checkpoint be removable?** None is, so one that's on a straight join stops the points
  under that join from ever being put back.

## Rules that must always hold
1. Distances are whole millimeters, and never run backward along the course.
2. Every surveyed checkpoint is at exactly its official distance, in both directions of conversion.
3. Adjoining stretches add up to the whole.
4. When the course passes a landmark twice, both passes are reported, and one pass is reported once.
5. Packing loses nothing: every recorded point keeps its number and comes back as it was given, even
   if it's left out.
6. Rounding doesn't pile up: a million tiny steps measure within a millimeter of their true length.
7. A question about one place decodes only the steps near it, even beside a long part that's left
   out.
8. A guess or a float shortcut never changes an answer. If it might, the exact way is taken.
9. Apart from point numbers, a course gives the same distances, markers and passes as one recorded
   with only its kept points, with checkpoints at the same spots. So putting back what was just left
   out restores every answer.
10. Leaving out and putting back never lose or move a checkpoint, and change nothing if refused.

## Other rules
- The wobble decides what's a second pass, so a turn or a lap at a steady distance from the
  landmark, as around a cone, is one pass.
- The part after the last checkpoint keeps its recorded length.
- Shake counts as distance until the measurer leaves it out.
- A checkpoint may be any distance from the recording, so long as it fits the others.
- Spots under a millimeter apart are still two places, so they can't share an official distance. A
  pass that's 0.2 mm after the start is reported at 0, but is refused as a checkpoint at 0.
- A pass's gap is rounded to a whole millimeter before it's compared with the radius.
- If several spots in one pass are equally near, the first is reported, as far as floats can tell.
- The start and the finish can be passes, so a loop passes its start line twice.
- The length is rounded to a millimeter, and its marker is still exactly at the last kept point.
- The first kept point is always at 0 mm. Fixing it there makes it a checkpoint like any other, so
  it can't then be left out.
- Repeating a checkpoint exactly does nothing.
- Repeats of a point, as in a stop, are one place, and so have one distance. Each can be given it as
  a checkpoint of its own.
- The course goes straight across what's left out, and those points have no distance, can't end a
  stretch and can't be checkpoints.
- A checkpoint stays with the point that it was given for. One at a pass stays with the point there,
  or else at its spot on the step between two.
- Leaving out or putting back is refused if the range is backward or names a point that doesn't
  exist, if fewer than two points would be kept, if the course would be too long, if a checkpoint
  would lose its point or its step, or if one would contradict another or the start.
- A stop is a kept point and all the kept points that follow it without going beyond the reach from
  it, if there are at least the least count of them. The search goes on after a stop's last point.
  The reach is compared exactly, with no rounding.
- A course with nothing left out packs its points once, and pays nothing for leaving out in its
  lookups. Finding a marathon's stops and leaving out a hundred takes a second or two at most.
