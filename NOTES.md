# Notes

## Open questions
- **What does a shape have to fit: the samples or the smoothed ink?** SPEC.md doesn't say, so it has to fit both, and the ink has to cover the whole shape too.
- **Who turns the stroke into a shape?** SPEC.md says both "straightening" and "offers". The package only offers, and the caller decides, since a signature must never be replaced.

## Rules that must always hold
1. Ink that has settled never moves, and the finished stroke begins with all of it. Only a shape that I accept replaces it.
2. I get the same settled points however I batch the samples, and whenever I draw my frames.
3. A predicted point never ends up in my finished stroke.
4. I'm only offered a shape after a pause, and only one that's within my tolerance of what was drawn.
5. The ink goes where the pen went: it starts and ends at the pen, keeps its sharp corners and never strays far.
6. A bad sample is refused, and can't spoil the stroke.
