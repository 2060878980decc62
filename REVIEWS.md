# Reviews

## 2027-01-08, of b4d63de
Two bugs, both in shape offers. None was found in the taper or the freehand ink.

Unless it says otherwise, each input has the default options, and its path is walked in equal steps of at most 2, with samples 10 ms apart at pressure 0.5. A hold with a tremor of h adds a sample every 10 ms at the path's end plus (h sin(2π × 8.3 t), h sin(2π × 9.4 t)), where t is the seconds since the path ended.

### Bugs
**1. A long, thin triangle or box that's drawn exactly can get no offer, or one that flickers.**
- Input: the path (700,0), (1500,0), (1500,20), (0,0), (700,0), and a preview after a long silence.
- Right answer: that triangle. The samples and the ink lie exactly on it, and it's about 20 across where it's narrowest, which is over the least of 16. NOTES.md says that a shape is offered whenever it fits. README.md's limits are for small figures, sloppy ones and those that are only just within the tolerance.
- What it did: no offer. The same figure begun at x = 650 or 750 is offered.
- With a 5 s hold at a tremor of 1, previewed after each sample, the offer comes or goes 74 times, and is missing from 294 of the last 440 frames. Rule 8 says that it stays until the pause ends or no shape fits.
- The box (700,0), (3000,0), (3000,20), (0,20), (0,0), (700,0) gets no offer either, though it does from x = 600 or 800.
- Over 100 starting places, an exact triangle 2000 by 20 is missed 11 times, a box 3800 by 20 is missed 10 times, and a box 2500 by 20 that's drawn twice around 9 times. Without a rest, no exact figure was missed that's less than 75 times as long as it's wide, unless part of it was retraced 100 times or more.

**2. An offer keeps changing width while a shaky hand holds still.**
- Input: the path (0,0), (100,0) at pressure 0.2, and then a hold at pressure 1 with a tremor of 2.5. A line is offered from half a second into the hold, without a break.
- Right answer: a width near 1.6, which is what was drawn. README.md says that a trembling rest barely changes a line's or a circle's width, "wherever it is and however long". With a tremor of 2, it does stay at 1.7.
- What it did: the width is 2.2 after 1 s, 2.7 after 5 s, 3.1 after 10 s and 3.6 after 30 s. A circle of radius 30 goes from 1.6 to 2.7 in 10 s.
- README.md's advice for a wide tremor doesn't help. With `still_radius` 5, the width is 3.0 after 10 s. With a tremor of 3, `still_radius` 6 and `shape_tolerance` 9, it's 3.4.
- It can happen with less of a tremor, but slowly: at 1.8, a line 200 long reaches 2.2 in a minute.
- A long rest can change the shape too. At a tremor of 2.6 (8 and 9 Hz, 125 samples a second), a circle 50 across begins to flicker to a rectangle after 24 s. A triangle 300 by 200 had no offer after 200,000 samples of a hold that jittered by 3 each way.
- NOTES.md only leaves out doubling back within `still_radius`, which is less than README.md promises. But the package counts this pen as paused all along.

### For the owner to decide
These are gaps that README.md or NOTES.md names. Each was tried, and could hurt a user.
- **One sample from far in the future ends the stroke.** It brings an offer at once, and the next sample with a true time is refused. The rest of a signature is lost, unless the caller starts another stroke.
- **Bad options panic,** as `taper` 0 does, or `min_width` 5 with the default `max_width`. A slider that goes down to 0 is a natural way to turn a taper off.
- **A shaky rest before lifting uses up the taper.** With `taper` 10, a line that ends in a hold of 0.5 s at a tremor of 2 keeps its full width of 2.5 within 2 units of its end. At a tremor of 1.4 it's 1.5 there. The ticket asks for this, but it's a shaky finger that gets the blunt end.
- **The defaults don't serve a wide tremor.** At a height of 2.5 and 20 units a second, a line 400 long has 270 kinks. At 3, a hold of 10 s gets no offer.
- **A small figure can be offered as another kind.** With only circles allowed, an exact square of 50 is offered as one.

### What was tried
All of it went through a caller that isn't committed.
- **Tapers:** 10,469 previews and finished strokes of 3,000 wild or tied paths, against a separate model of the ticket. Widths, added points, settled points, tips and offers all agreed.
- **Shapes from a known answer:** 10,000 exact figures from 60 to 2,000 long, at any tilt and start, either way around and for up to 3.5 laps. Another 4,800 had gaps, hooks, rests, sparse samples or coordinates near 1e12. All got their own kind. None of 53,000 blots up to 16 across got an offer.
- **Holds:** 750 figures with a tremor of 1.4 kept their kind in every preview. Holds of up to a minute had tremors of up to 3.
- **Ink:** nearness to the pen's path, widths and the tip's length on 1,200 wild strokes. Corners of 75° to 180° at 10 to 400 units a second, with dwells and whole-unit samples. Tips on clocks of 1 to 60 ms, and samples just out of range.
- **Time:** 200,000 samples as holds, rests, laps and retraced sides took under 0.4 s to add and 0.2 s to preview. The contrived hold took 1.6 s. A taper over all of 470,000 points took about 15 ms a frame, and up to 62 ms for the first two.

## 2027-01-08, of f40c649
Two more bugs, both in the freehand ink. The code hasn't changed since the review above, so its two are still open.

Unless it says otherwise, each input has the default options, with samples 10 ms apart at pressure 0.5, and no tremor or jitter. A turn is the angle between two neighboring pieces of a path.

### Bugs
**1. Smooth cursive loops come out dented and kinked.**
- Input: the 161 samples (2t + 8 sin t, 8 cos t), for t from 0 to 8π in steps of π/20. That's four loops like "eeee", 16 tall and about 10 wide. The samples always turn the same way, by at most 12°.
- Right answer: four smooth loops, if somewhat smaller. SPEC.md promises a smooth stroke. README.md only warns of kinks from a tremor, and of small writing being rounded.
- What it did: the first and last loops have a notch in their side. The first goes by (8.7, 3.2), in to (7.2, 1.8), and out again to (9.8, −0.2). There the ink bends 117° against the pen, and the stroke has four turns of 64° to 66°. So it's rougher than its samples.
- The notch is there with 20 to 160 samples a loop. It's gone with `smoothing` 10 or less. With `smoothing` 24, which README.md suggests for a tremor, loops twice as large get it.
- Of 200 such strokes with loops 12 to 16 tall, 166 bend over 45° against the pen. So do 89 of 200 at 16 to 20 tall, and 85 at 8 to 12. None did from 20 to 48.
- A ring that's exactly 12 across comes out jagged all around. The 37 samples (6 cos t, 6 sin t), 10° apart, give 12 turns of over 60°, the sharpest 137°. A ring 12.1 across has none.

**2. A sharp corner between two curves is rounded off, even a right angle.**
- Input: a scalloped line, as on a cloud, of five quarter circles of radius 30 side by side. Arc k, from 0, is (c (k + ½) + 30 sin a, 30 cos a − c / 2), where c is 30√2, and a goes from −45° to 45° in 24 steps. Each join has one sample exactly on it. The arcs meet at 90°, and the samples turn by 86° there, and by under 4° elsewhere.
- Right answer: four sharp corners. SPEC.md and rule 5 keep sharp corners, and NOTES.md says that one is an abrupt turn of 65° or more. None of its exceptions applies: each arc is 42 wide, the pen goes at about 200 units a second, and its samples are too far apart to merge. Between straight sides at this speed, even 66° is kept.
- What it did: all four are rounded. The ink passes 1.5 from each, and its sharpest turn is 18°. At a quarter of the speed, it passes 2.1 away.
- Larger curves lose gentler corners: 80° between arcs of radius 50, and 70° at radius 100. At radius 15, even 110° is lost. It happened where the arcs bend against the corner's turn, and right angles were kept from radius 35 up.

### For the owner to decide
- **A small, round loop gets corners that weren't drawn.** One 10 across, in the middle of a straight line, gets two, of 83° and 66°. NOTES.md lets corners and small writing win, but doesn't say that a curve can become one.
- **A corner very near an end is rounded, which can cost an offer.** With `shape_tolerance` 1, an exact box 200 by 100 gets none if it's begun 2 to 2.9 past a corner, though it does from 1 or 3. With `smoothing` 48 and the default tolerance, some starts from 10 to 22 from a corner get none.
- **Raising `still_radius` also takes away the tip.** A steady pen has one from about 130 units a second by default, 190 with a radius of 6, and 320 with 10. README.md suggests raising it for a tremor, and only ties it to pauses.
- **Samples that are stamped as they arrive throw the tip too far.** At 500 units a second it should be 8 long. In bursts 32 ms apart, stamped 50 µs apart within each, it's up to 14, and at 48 ms up to 21. With one shared time for each 32 ms burst, it's never over 8.

### What was tried
All of it went through a caller that isn't committed, which took the package by `stet add`. The aim was what the last review doesn't list.
- **Curved ink:** rings, single loops, waves, 1,200 cursive strokes, corners between arcs that bend either way, and corners near an end.
- **Shapes with other options:** 10,500 exact figures, with `smoothing` from 2 to 48, `shape_tolerance` from 1 to 20, `still_radius` from 0.5 to 20, or sizes up to 50,000. None got a wrong kind, and 25 got no offer. Those were 12 boxes and triangles with a tolerance of 2 or less or a `smoothing` of 48, and 13 vast ovals. Such ovals were only missed with samples 167 or more apart. Another 2,160 small, nearly round ovals were all circles or ellipses.
- **Tips:** `prediction` up to 100 ms at corners, whole-unit samples, repeated places, uneven stamps, and times that are negative, since 1970 or at either end of a Duration's range.
- **Widths:** 1,500 strokes with jumping pressures and long silences stayed within 0.005 of the widths that their pressures span.
- **`Shape.distance_to`:** 3,000 ellipses, up to 1,000 times as long as wide, agreed with a separate search, on and beside their axes too.
- **Time:** 200,000 samples of hatched, spiraling or noisy ovals took under 0.25 s to preview. An oval with a tolerance of 1e-6 took 1.4 s.
- README.md's example prints what it says, and the demo's picture is well-formed XML.
