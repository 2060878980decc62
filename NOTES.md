# Notes

## Open questions
None.

## Rules that must always hold
1. Ink that has settled never moves, and the finished stroke begins with all of it. Only a shape that I accept replaces it.
2. I get the same settled points, and the same offer at a given time, however I batch the samples and whenever I preview.
3. A predicted point never ends up in my finished stroke.
4. The ink goes where the pen went: it starts and ends at the pen, never strays far and leaves out no part of the path. A sharp corner stays sharp, and a smooth curve gets no dent or corner that I didn't draw, within the limits that README.md gives.
5. I'm only offered a shape during a pause, and only one that's within my tolerance of what was drawn. That goes for a leveled shape, and for the points that I keep too. It has no side or corner that I didn't draw, which means that all of each is within the tolerance of the ink.
6. I'm never offered a kind of shape that I didn't allow. Allowing more kinds may change an offer, but never turns it into none.
7. Once I have an offer, it stays until the pause ends or no shape fits. Pausing for longer doesn't swell it or drag it away from what I drew.
8. A taper never moves or drops a point of my finished stroke, never widens one, and never takes one below `min_width`. It never changes an offer, or its points or widths.
9. A bad sample is refused, and can't spoil the stroke.
10. No call crashes or hangs, whatever I draw.
11. A long hold doesn't make adding samples slower and slower, even if they share a time. A burst that's built to break this is exempt (README.md, Speed).

## Other rules
These are the ones that neither SPEC.md nor README.md gives.

### Samples
- Samples may share a time, and a preview's `now` may be earlier than the last sample. It then counts as that sample's time.
- If a sample has several flaws, its refusal names a bad coordinate first, then a bad pressure, and then a bad time.

### Freehand ink
- A corner is an abrupt turn of 65° or more, or of 90° in writing that's smaller than `smoothing`. Gentler ones are rounded a little.
- A turn is abrupt if the pen makes 52° of it at one sample, or at two in a row. A more gradual one is a curve, however far it turns.
- Between curved sides, the turn is between their directions where they meet. Each has to follow an arc for one `smoothing`, with at least that radius, and the straight lines across those stretches have to turn by 45°. Other sides are judged as if they were straight.
- A turn is measured after close samples are merged, which can blunt it. So a slow pen's corner can take 70°, or 105° in writing that's two thirds of `smoothing`. At about half of `smoothing` or less, even a sharper one may be rounded.
- A fast pen's corner can fall between two samples, which then show two gentler turns. So from about 500 units a second at 125 samples a second, a right angle may be rounded. A jitter of 1 also hides about one right angle in 50, and a shaky hand can sharpen a gentler turn into a corner.
- Smoothing is halved at a speed of one `smoothing` length in 40 ms, which is 300 units a second by default.
- That speed leaves out a tremor. It goes by the pen's straight distance, or by the path of a point that's towed an eighth of `smoothing` behind the pen, if that's longer. So going around a small loop counts as moving.
- Points settle by distance and not by time, about two `smoothing` lengths behind the pen. So the tail stays provisional while the pen rests.
- Ink points don't match samples one for one. Samples closer together than a twelfth of `smoothing` are merged, keeping the hardest pressure. So are those of a pen that jitters back over its own path, within a third of `smoothing`. Sparse ones get points on a curve between them.
- There's no tip for a pen that's nearly still, has just doubled back, or has been silent for over 50 ms.
- The tip grows to its full length over a stroke's first 32 ms.

### Tapers
- A taper's distances are along the straight pieces between the ink's points, and the predicted tip doesn't count.
- A point that's added at the reach has its place and width in proportion between the untapered points on either side. Where the two reaches meet, they share one.
- A point lies at the reach if it's off by no more than a billionth of the reach. Far from the origin it may be off by the rounding of its coordinates, but never by over a thousandth of the reach.

### Pauses
- A silence counts as staying put up to and including the next sample's time, whether or not anyone previewed then.
- Coming back doesn't revive a pause that has ended: the pen has to be still again.
- Pauses go by the samples' own times. So a sample that's delivered late can show that a silence I previewed was no pause, and take its offer back.
- A pause's spot is where the latest sample was at the last moment that the pen was still. Its stay is the whole time that the pen keeps within twice `still_radius` of that spot, which takes in the hold time.
- A stay is trembling if the pen's path in it is over 2.5 times the diagonal of the box around it. A pen that creeps on makes one stay after another, so it's still drawing.
- When a shape is fitted, only a trembling stay's way in, the middle of its swing and its way out count, wherever it is in the stroke.
- If a stroke begins or ends in such a stay, a line does so at the pen's mean place over that half second. A pen that lands or stops clear of its swing keeps its own end.

### Shapes
- A shape has to be more than twice as wide as both the tolerance and `still_radius`, so a dot or a blot that's no bigger is never one. A rectangle, an ellipse or a triangle has to be that wide where it's narrowest: its short side, short diameter or least height. The samples have to span as much where they're narrowest, so a shape can't qualify by being larger than what was drawn.
- A small scribble that's within the tolerance of a closed shape may be offered as one.
- A line that doubles back by more than the tolerance isn't offered, unless that's a pause's trembling. A circle may overlap itself or double back. The middle of a gap in it has to be within the tolerance of both ends, so the gap can be nearly twice the tolerance.
- A rectangle, an ellipse or a triangle may start anywhere, go either way, overlap itself or have a gap. All of the ink has to be within the tolerance of its outline, and all of its outline as near the ink.
- Only one shape of each kind is tried, and its level form. It's fitted by least squares, and a triangle's corners and a line's or an ellipse's ends are then moved in or out to within three quarters of the tolerance of the ink's furthest reach. A corner's move shifts its sides by at most half the tolerance.
- The nearest shape is judged by the ink's mean distance from it. A tie goes to the circle, then the ellipse, then the rectangle.
- That mean is along the ink's length, leaving out a pause's trembling, and any other doubling back within `still_radius`. It's read at 512 places, and before any leveling.
- A shape has one width, which is the untapered ink's mean along its length, measured in the same way.
- A leveled shape keeps its center and size. If it fits, it counts even if the tilted one just misses. Lines and triangles are never leveled.
- A circle's or an ellipse's points are 360 straight pieces, or more if those would cut into it by over 1% of the tolerance. One that only fits by that last 1% may not be offered.
