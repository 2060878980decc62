# Reviews

## 2027-01-08, of b4d63de
Two bugs, both in shape offers. None was found in the taper or the freehand ink.

Unless it says otherwise, each input has the default options, and its path is walked in equal steps of at most 2, with samples 10 ms apart at pressure 0.5. A hold with a tremor of h adds a sample every 10 ms at the path's end plus (h sin(2π × 8.3 t), h sin(2π × 9.4 t)), where t is the seconds since the path ended.

### Bugs
**1. A long, thin triangle or box that's drawn exactly can get no offer, or one that flickers.**
- Input: the path (700,0), (1500,0), (1500,20), (0,0), (700,0), and a preview after a long silence.
- Right answer: that triangle. The samples and the ink lie exactly on it, and it's about 20 across where it's narrowest, which is over the least of 16. NOTES.md says that a shape is offered whenever it fits. README.md's limits are for small figures, sloppy ones and those that are only just within the tolerance.
- What it did: no offer. The same figure begun at x = 650 or 750 is offered.
- With a 5 s hold at a tremor of 1, previewed after each sample, the offer comes or goes 74 times, and is missing from 294 of the last 440 frames. Rule 8 says that it stays until the pause ends or no shape fits.
- The box (700,0), (3000,0), (3000,20), (0,20), (0,0), (700,0) gets no offer either, though it does from x = 600 or 800.
- Over 100 starting places, an exact triangle 2000 by 20 is missed 11 times, a box 3800 by 20 is missed 10 times, and a box 2500 by 20 that's drawn twice around 9 times. Without a rest, no exact figure was missed that's less than 75 times as long as it's wide, unless part of it was retraced 100 times or more.

**2. An offer keeps changing width while a shaky hand holds still.**
- Input: the path (0,0), (100,0) at pressure 0.2, and then a hold at pressure 1 with a tremor of 2.5. A line is offered from half a second into the hold, without a break.
- Right answer: a width near 1.6, which is what was drawn. README.md says that a trembling rest barely changes a line's or a circle's width, "wherever it is and however long". With a tremor of 2, it does stay at 1.7.
- What it did: the width is 2.2 after 1 s, 2.7 after 5 s, 3.1 after 10 s and 3.6 after 30 s. A circle of radius 30 goes from 1.6 to 2.7 in 10 s.
- README.md's advice for a wide tremor doesn't help. With `still_radius` 5, the width is 3.0 after 10 s. With a tremor of 3, `still_radius` 6 and `shape_tolerance` 9, it's 3.4.
- It can happen with less of a tremor, but slowly: at 1.8, a line 200 long reaches 2.2 in a minute.
- A long rest can change the shape too. At a tremor of 2.6 (8 and 9 Hz, 125 samples a second), a circle 50 across begins to flicker to a rectangle after 24 s. A triangle 300 by 200 had no offer after 200,000 samples of a hold that jittered by 3 each way.
- NOTES.md only leaves out doubling back within `still_radius`, which is less than README.md promises. But the package counts this pen as paused all along.

### For the owner to decide
These are gaps that README.md or NOTES.md names. Each was tried, and could hurt a user.
- **One sample from far in the future ends the stroke.** It brings an offer at once, and the next sample with a true time is refused. The rest of a signature is lost, unless the caller starts another stroke.
- **Bad options panic,** as `taper` 0 does, or `min_width` 5 with the default `max_width`. A slider that goes down to 0 is a natural way to turn a taper off.
- **A shaky rest before lifting uses up the taper.** With `taper` 10, a line that ends in a hold of 0.5 s at a tremor of 2 keeps its full width of 2.5 within 2 units of its end. At a tremor of 1.4 it's 1.5 there. The ticket asks for this, but it's a shaky finger that gets the blunt end.
- **The defaults don't serve a wide tremor.** At a height of 2.5 and 20 units a second, a line 400 long has 270 kinks. At 3, a hold of 10 s gets no offer.
- **A small figure can be offered as another kind.** With only circles allowed, an exact square of 50 is offered as one.

### What was tried
All of it went through a caller that isn't committed.
- **Tapers:** 10,469 previews and finished strokes of 3,000 wild or tied paths, against a separate model of the ticket. Widths, added points, settled points, tips and offers all agreed.
- **Shapes from a known answer:** 10,000 exact figures from 60 to 2,000 long, at any tilt and start, either way around and for up to 3.5 laps. Another 4,800 had gaps, hooks, rests, sparse samples or coordinates near 1e12. All got their own kind. None of 53,000 blots up to 16 across got an offer.
- **Holds:** 750 figures with a tremor of 1.4 kept their kind in every preview. Holds of up to a minute had tremors of up to 3.
- **Ink:** nearness to the pen's path, widths and the tip's length on 1,200 wild strokes. Corners of 75° to 180° at 10 to 400 units a second, with dwells and whole-unit samples. Tips on clocks of 1 to 60 ms, and samples just out of range.
- **Time:** 200,000 samples as holds, rests, laps and retraced sides took under 0.4 s to add and 0.2 s to preview. The contrived hold took 1.6 s. A taper over all of 470,000 points took about 15 ms a frame, and up to 62 ms for the first two.
