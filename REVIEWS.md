# Reviews

## 2027-01-08, at 077e2fd

**No bug found.** All numbers are millimeters, and points count from 0.

### What was tried
- 240,000 short courses full of ties, through a program that added the package, against a new model
  that compares gaps exactly and tries every choice of a stop's points. Each mixed checkpoints,
  passes, leaving out, putting back and stops. The only two differences were ties, as in 3 below.
- 330,000 longer courses against tests/plain.stet: repeats, retraced legs, laps, the map's corner,
  steps at the 8 m limit, and sizes at each edge of the packing. No marker or pass differed for
  landmarks up to 100 km aside. At 50,000 km or more, some passes did, with the same rounded gap.
- test/same_answers.stet at 30 times its size, README.md's two examples, a course of exactly a
  million km, extreme indexes and counts, and a million points of shake or of laps.
- It all ran on a processor with AVX-512, and on no other.

### For the owner to decide
Each of these is allowed by README.md, NOTES.md or a ticket, but could hurt a user.

1. **Undoing `leave_out_stops` can take minutes.** In the ticket's case 7, the call takes
   milliseconds, and putting back its 100,000 ranges took 3 min 18 s. One `put_back` of the whole
   course is quick, but also brings back the wrong turns. Should one call put back many ranges?
2. **After leaving out, a surveyed mark may no longer be passed at its official distance.** On
   (0, 0), (1000, 0), (1000, 30), (1040, 30), (1040, 0), (2000, 0), fix the pass of a mark at
   (1010, 0), radius 1,000, at 1,000. After `leave_out_stops(50, 3)`, `passes` gives 1,010, with no
   warning. The checkpoint stayed with point 1, as the rule says, but the straight join comes nearer
   to the mark. On (0, 0), (3000, 0), (3000, 4000), (6000, 0), (10000, 0), leaving out point 2 moves a
   mark at (3400, -300) from its surveyed 3,000 to 3,400. Should that be refused, or reported?
3. **Of two equally near spots in one pass, the later may be reported.** On (0, 9000), (9000, 9000),
   (-90000, 9000), a landmark at (7638, 1243), radius 45,000, is exactly 7,757 away at both 7,638 and
   10,362. `passes` gives 10,362, so a checkpoint there would be 2.7 m from the first. NOTES.md
   promises the first only "as far as floats can tell". Should exact ties be decided exactly?
4. **The exception to the first repeat, in NOTES.md, is real.** On (-1000, 0), (0, 0), (0, 0),
   (1, 3000000), fix the pass of a mark at (1, 0). Point 1 can then be left out, and point 2 can't.
5. **Two unlikely inputs are slow.** Adding 400,000 checkpoints from the finish backward took 48 s,
   where 40,000 took under a second. `find_stops(50, 300_000)` took 59 s on 300,000 points that are by
   turns (30, 0) and (-30, 0), followed by as many at (0, 0). With runs and a least count of 3,000,
   600,000 such points took 0.6 s.

## 2027-01-08, at 04190a8

**No bug found.** This review looked where the one above didn't, and uses the same units.

### What was tried
- Builds without AVX-512: test/same_answers.stet at five times its size, and test/full_size.stet on
  one to four cores. The usual, AVX2, `--min` and `--dev` builds agreed on 96,000 searches for passes.
- 29 million searches on 600,000 tangled courses against tests/plain.stet, half of them with AVX2. The
  courses swerve, stall and jump within a chord, and many wobbles and radiuses were at the very
  millimeter where a pass comes or goes. No answer differed.
- A release build of a program that added the package, on a serpentine whose answers are known. It
  had up to 40 million points, and sizes on both sides of each new level of the tree. The same
  program edited 64 copies of a course in parallel, and got the same answers as in turn.
- 100,000 checkpoints at a pass of a point with up to 3,000 repeats, across rows and both kinds of
  section. Each was tied to the first repeat, and leaving that out was refused for the right reason.
- Every marker of 1,500 wildly stretched courses, 231 million in all. None ran backward.
- Radiuses, wobbles, reaches and counts from tiny to huge, on a million points of shake. No call took
  over 0.6 s.
- Nothing was run on ARM, JavaScript, Wasm, or an x86-64 without AVX2.

### For the owner to decide
Each of these follows the rules as written, but could hurt a user.

1. **A landmark inside an ordinary corner is passed twice.** On (0, 0), (100000, 0), (100000, 100000),
   a mark at (99000, 1000), radius 10,000, has passes at 99,000 and 101,000, though the course goes by
   once. With the usual wobble, that happens from 604 mm inside both legs of a right angle. It shifts
   `pass_index`. If that course comes back the same way, the mark, with radius 2,000, has four passes.
   Fixing pass 1 at 300,000, meaning the way back, is accepted, and the length goes from 400,000 to
   599,000. Should a corner be one pass, or should README.md warn of it?
2. **On a loop, a wider radius can move a checkpoint by a whole lap.** Start at (0, 0), and go twice
   through (100000, 0), (100000, 100000), (-100000, 100000), (-100000, 0), (0, 0). A mark at
   (-5000, 1000) is 5 m before the line. With radius 2,000, its passes are at 595,000 and 1,195,000.
   With radius 10,000, the start is a pass too, though the course only moves away from the mark
   there. Fixing pass 1 at 1,195,000 then takes the length from 1,200,000 to 1,800,000, with no
   warning. Should README.md say to look at `passes` before choosing a `pass_index`?
3. **README.md's advice on the reach can leave a whole stop in.** It says to make the reach "little
   more than the shake", and its speed section calls ±10 mm on each axis "10 mm of shake". But the
   reach is measured from a point that shakes too. Between (0, 0) and (200000, 0), put 3,000 points
   that are by turns (100000, 10) and (100000, -10). With count 20, reach 12 or 19 leaves out nothing,
   and the length stays 259,980. Reach 20 gives 200,020. On a random shake of ±10, reach 12 gave back
   19 ranges, which looks like success, but left 28 m of the 33. Should the advice be the shake's
   whole width, from corner to corner?
