# Reviews

## 2027-01-08, at 077e2fd

**No bug found.** All numbers are millimeters, and points count from 0.

### What was tried
- 240,000 short courses full of ties, through a program that added the package, against a new model
  that compares gaps exactly and tries every choice of a stop's points. Each mixed checkpoints,
  passes, leaving out, putting back and stops. The only two differences were ties, as in 3 below.
- 330,000 longer courses against tests/plain.stet: repeats, retraced legs, laps, the map's corner,
  steps at the 8 m limit, and sizes at each edge of the packing. No marker or pass differed for
  landmarks up to 100 km aside. At 50,000 km or more, some passes did, with the same rounded gap.
- test/same_answers.stet at 30 times its size, README.md's two examples, a course of exactly a
  million km, extreme indexes and counts, and a million points of shake or of laps.
- It all ran on a processor with AVX-512, and on no other.

### For the owner to decide
Each of these is allowed by README.md, NOTES.md or a ticket, but could hurt a user.

1. **Undoing `leave_out_stops` can take minutes.** In the ticket's case 7, the call takes
   milliseconds, and putting back its 100,000 ranges took 3 min 18 s. One `put_back` of the whole
   course is quick, but also brings back the wrong turns. Should one call put back many ranges?
2. **After leaving out, a surveyed mark may no longer be passed at its official distance.** On
   (0, 0), (1000, 0), (1000, 30), (1040, 30), (1040, 0), (2000, 0), fix the pass of a mark at
   (1010, 0), radius 1,000, at 1,000. After `leave_out_stops(50, 3)`, `passes` gives 1,010, with no
   warning. The checkpoint stayed with point 1, as the rule says, but the straight join comes nearer
   to the mark. On (0, 0), (3000, 0), (3000, 4000), (6000, 0), (10000, 0), leaving out point 2 moves a
   mark at (3400, -300) from its surveyed 3,000 to 3,400. Should that be refused, or reported?
3. **Of two equally near spots in one pass, the later may be reported.** On (0, 9000), (9000, 9000),
   (-90000, 9000), a landmark at (7638, 1243), radius 45,000, is exactly 7,757 away at both 7,638 and
   10,362. `passes` gives 10,362, so a checkpoint there would be 2.7 m from the first. NOTES.md
   promises the first only "as far as floats can tell". Should exact ties be decided exactly?
4. **The exception to the first repeat, in NOTES.md, is real.** On (-1000, 0), (0, 0), (0, 0),
   (1, 3000000), fix the pass of a mark at (1, 0). Point 1 can then be left out, and point 2 can't.
5. **Two unlikely inputs are slow.** Adding 400,000 checkpoints from the finish backward took 48 s,
   where 40,000 took under a second. `find_stops(50, 300_000)` took 59 s on 300,000 points that are by
   turns (30, 0) and (-30, 0), followed by as many at (0, 0). With runs and a least count of 3,000,
   600,000 such points took 0.6 s.
