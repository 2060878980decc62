# Notes

## Open questions
None.

## Rules that must always hold
1. Ink that has settled never moves, and the finished stroke begins with all of it. Only a shape that I accept replaces it.
2. I get the same settled points however I batch the samples, and whenever I draw my frames.
3. A predicted point never ends up in my finished stroke.
4. I'm only offered a shape during a pause, and only one that's within my tolerance of what was drawn. That goes for a leveled shape, and for the points that I keep too.
5. The ink goes where the pen went: it starts and ends at the pen, keeps its sharp corners, never strays far and leaves out no part of the path.
6. A bad sample is refused, and can't spoil the stroke.
7. No call crashes or hangs, whatever I draw.
8. Once I have an offer, it stays until the pause ends or no shape fits.
9. The offer at a given time is the same however I batched the samples, and whenever I previewed before.
10. A long hold doesn't make adding samples slower and slower, even if they share a time. A burst that's built to break this is exempt (README.md, Limits).
11. I'm never offered a kind of shape that I didn't allow.
12. Allowing more kinds may change an offer, but never turns it into none.
13. I'm never offered a side or a corner that I didn't draw. It's drawn if all of it is within the tolerance of the ink.
14. A taper never moves or drops a point of my finished stroke, never widens one, and never takes one below `min_width`.
15. With no taper, no point is thinned, added or held back for one.
16. I get the same offer, with the same points and widths, with any taper or none.
17. A smooth curve gets no dent or corner that I didn't draw, and a sharp corner stays sharp, within the limits that README.md gives.
18. Pausing for longer doesn't swell my offer or drag it away from what I drew.

## Other rules
- A corner is an abrupt turn of 65° or more, or of 90° in writing that's smaller than `smoothing`. Gentler ones are rounded a little.
- A turn is abrupt if the pen makes 52° of it at one sample, or at two in a row. A more gradual one is a curve, however far it turns.
- Between curved sides, the turn is between their directions where they meet. Each has to follow an arc for one `smoothing`, with at least that radius, and the straight lines across those stretches have to turn by 45°. Other sides are judged as if they were straight.
- A turn is measured after close samples are merged, which can blunt it. So a slow pen's corner can take 70°, or 105° in writing that's two thirds of `smoothing`. At about half of `smoothing` or less, even a sharper one may be rounded.
- A fast pen's corner can fall between two samples, which then show two gentler turns. So from about 500 units a second at 125 samples a second, a right angle may be rounded. A jitter of 1 also hides about one right angle in 50, and a shaky hand can sharpen a gentler turn into a corner.
- Corners and small writing win over a large tremor, which looks like them. To steady one, the caller raises `smoothing`.
- Smoothing is halved at a speed of one `smoothing` length in 40 ms, which is 300 units a second by default.
- That speed leaves out a tremor. It goes by the pen's straight distance, or by the path of a point that's towed an eighth of `smoothing` behind the pen, if that's longer. So going around a small loop counts as moving.
- Points settle by distance and not by time, about two `smoothing` lengths behind the pen. So the tail stays provisional while the pen rests.
- A taper holds each point back for a further `taper` of ink. Nothing settles until twice `taper` would have settled without one, since the reach can change until then.
- Ink points don't match samples one for one. Samples closer together than a twelfth of `smoothing` are merged, keeping the hardest pressure. So are those of a pen that jitters back over its own path, within a third of `smoothing`. Sparse ones get points on a curve between them.
- Samples may share a time, and a preview's `now` may be earlier than the last sample. It then counts as that sample's time.
- A sample from far in the future is accepted, as the end of a long silence.
- There's no tip for a pen that's nearly still, has just doubled back, or has been silent for over 50 ms.
- The tip grows to its full length over a stroke's first 32 ms.
- The pen is still when it has been within `still_radius` of its latest sample for `hold_time`. Silence counts as staying put, up to and including the next sample's time, whether or not anyone previewed then.
- A pause begins when the pen is still. Its spot is where the latest sample was at the last moment that the pen was still.
- A pause lasts until a sample lands more than twice `still_radius` from the spot, and the stroke then carries on freehand. Coming back doesn't revive it: the pen has to be still again.
- Pauses go by the samples' own times. So a sample that's delivered late can show that a silence I previewed was no pause, and take its offer back.
- During a pause, a shape is offered whenever it fits. The pause's own samples have to be within the tolerance too.
- A shape has to fit both the samples and the ink, and the ink has to cover all of it. The package only offers it, and only the caller accepts it.
- A shape has to be more than twice as wide as both the tolerance and `still_radius`, so a dot or a blot that's no bigger is never one. A rectangle, an ellipse or a triangle has to be that wide where it's narrowest: its short side, short diameter or least height. The samples have to span as much where they're narrowest, so a shape can't qualify by being larger than what was drawn.
- A small scribble that's within the tolerance of a closed shape may be offered as one.
- A line that doubles back by more than the tolerance isn't offered, unless that's a pause's trembling. A circle may overlap itself or double back. The middle of a gap in it has to be within the tolerance of both ends, so the gap can be nearly twice the tolerance.
- A rectangle, an ellipse or a triangle may start anywhere, go either way, overlap itself or have a gap. All of the ink has to be within the tolerance of its outline, and all of its outline as near the ink.
- Only one shape of each kind is tried, and its level form. It's fitted by least squares, and a triangle's corners and a line's or an ellipse's ends are then moved in or out to within three quarters of the tolerance of the ink's furthest reach. A corner's move shifts its sides by at most half the tolerance.
- Among the allowed kinds that fit, a line wins. If a circle is among them, an ellipse drops out unless its long radius is at least 1.25 times its short one. Of the rest, the nearest wins, by the ink's mean distance from it. A tie goes to the circle, then the ellipse, then the rectangle.
- That mean is along the ink's length, leaving out a pause's trembling, and any other doubling back within `still_radius`. It's read at 512 places, and before any leveling.
- A winning rectangle or ellipse within 5° of level is offered with an angle of exactly 0, and the same center and size, if that fits. It then counts as fitting even if the tilted one just misses. Lines and triangles are never leveled.
- An angle is in radians, from the x axis toward the y axis, over −45° and up to 45°. The width, or the first radius, lies along it.
- A closed shape's last point is exactly its first. A rectangle has five points, and a triangle four.
- A circle's or an ellipse's points are 360 straight pieces, or more if those would cut into it by over 1% of the tolerance. One that only fits by that last 1% may not be offered.
- A shape has one width, which is the stroke's mean along its length, measured in the same way.
- A pause's trembling is left out when a shape is fitted, wherever the pause is. That takes in the hold time, and the whole of the pen's stay within twice `still_radius` of the spot. Only its way in, the middle of its swing and its way out count.
- A stay is trembling if the pen's path in it is over 2.5 times the diagonal of the box around it. A pen that creeps on makes one stay after another, so it's still drawing.
- If a stroke begins or ends in such a stay, a line does so at the pen's mean place over that half second. A pen that lands or stops clear of its swing keeps its own end.
- A very sparse oval may miss the preview's budgets (README.md, Limits).
- A taper's distances are along the straight pieces between the ink's points. A trembling rest counts for the ink that it leaves, and the predicted tip doesn't count.
- The reach is `taper`, or half the ink's length if that's less. Within the reach of the nearer end, a point keeps the share distance / reach of its width above `min_width`. Ink with no length is unchanged.
- If no point lies at the reach from an end, one is added there, in proportion between the untapered points on either side. Where the two reaches meet, they share one.
- A point lies at the reach if it's off by no more than a billionth of the reach. Far from the origin it may be off by the rounding of its coordinates, but never by over a thousandth of the reach.
- A preview is tapered as if the pen had lifted at the latest sample, and its tip has the width of the point before it.
- A shape is fitted to the untapered ink, takes its width from that, and isn't tapered.
