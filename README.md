# ink

This Stet package turns shaky pen samples into steady ink, for drawing and signature programs. It smooths a slow pen more than a fast one, keeps sharp corners, and can thin the ends of a stroke. If the pen holds still, it can turn the stroke into a line, a circle, an ellipse, a rectangle or a triangle. It reads no clock and draws nothing itself.

## Drawing a stroke
Make a `Stroke` when the pen goes down, and give it each **sample**, which is a position, a pressure and a time. It gives you points to paint, each with an `x`, a `y` and a `width`.

- **Settled** points will never change, so you only paint them once. They end a little way behind the pen.
- The **tail** carries on from the last settled point to the pen. It can still change, so you paint it afresh for each frame.
- The **tip** is the last few points of the tail, if the pen is moving quickly. They guess where it's about to go, and are never part of the finished stroke.
- A **pause** begins when the pen has held still for half a second. During one you may get an **offer**, which is a neat shape that you can keep in place of the whole stroke.

In your program's folder, add the package with `stet add PATH/TO/THIS/FOLDER pen/ink`. Then save this as src/main.stet, and run it with `stet run src/main.stet`.

```stet
import pen/ink { Sample, Stroke }

fn main() {
  var stroke = Stroke.new()  // The pen goes down.
  for step in 0..=50 {
    sample = Sample { x: 4.0 * F64(step), y: F64(step % 2), pressure: 0.5, time: 8ms * step }
    settled = stroke.add([sample])  // Paint these once. They never change.
    preview = stroke.preview(sample.time)  // Paint its tail for this frame only.
    Console.print("{settled.size} newly settled, and {preview.tail.size} in the tail")
  }

  // The pen holds still until the 1 second mark, and then lifts.
  offer = stroke.preview(1s).offer
  points = offer?.points else stroke.finish()
  Console.print("keeping {points.size} points")  // 2, since it became a line
}
```

It prints a line for each sample, and then `keeping 2 points`.

Draw points by joining each to the next with round ends. A tap is a single point. For a mouse, pass a constant pressure.

| Call | What it does |
|-|-|
| `Stroke.new(options)` | Starts a stroke. The options can be left out. |
| `add(samples)` | Returns the newly settled points. |
| `preview(now)` | Returns this frame's `tail`, which carries on from the last settled point. Its last `predicted` points are the tip. During a pause it may have an `offer`, with a `shape` and its `points`. Keep calling it when no samples arrive, since silence is a pause too. |
| `finish()` | Returns the whole freehand stroke. It changes nothing, so you can still add samples afterward. To accept an offer, keep the offer's points instead. |

### Bad samples
`add` fails with `BadSample`, and takes none of the batch, if a coordinate isn't within ±1e12, a pressure isn't from 0 to 1, or time goes backward. The failure has the sample's `index` and its `flaw`, so you can drop that one and add the rest.

A sample from far in the future is accepted. It looks like the end of a long silence, so it can bring an offer at once. Every sample after it is refused with `time_went_backward` until the clock catches up. So if it was a glitch, finish that stroke and start another.

### The demo
demo/main.stet draws seven shaky strokes, and prints a picture of them before, during and after. Its last two rows show them as a mouse would draw them, blunt and tapered.

    stet build demo/main.stet -o tmp/demo && tmp/demo > tmp/ink.svg

## Options
| Option | Default | Meaning |
|-|-|-|
| `min_width`, `max_width` | 1, 4 | The width at no pressure and at full pressure |
| `taper` | `none` | How far along the ink each end thins out, down to `min_width`. See [Tapers](#tapers). |
| `smoothing` | 12 | How far around each point a slow stroke is averaged. Lower it for tiny writing. |
| `prediction` | 16ms | How far past the last sample the tip looks. `0s` turns it off. |
| `max_tip_length` | 24 | The longest that the tip gets |
| `still_radius` | 4 | The pen is still once it has been this near its latest sample for `hold_time`. That begins a pause, which lasts until a sample is over twice this far from where the pen was last still. |
| `hold_time` | 500ms | How long the pen has to stay put before a pause begins |
| `shape_tolerance` | 8 | How far a shape may be from what was drawn. `none` turns offers off, as a signature needs. |
| `shape_kinds` | `Kind.all` | The kinds that may be offered, in any order, such as `[:line, :circle]`. With `[]` there are no offers. |

Lengths are in your samples' units, and the defaults suit CSS pixels. Set them as in `Stroke.new(ink.Options { shape_tolerance: none })`. A length has to be from 1e-9 to 1e12, so `smoothing` can't be 0. A width has to be from 0 to 1e12, `min_width` can't be over `max_width`, and a delay can't be negative. Building an `Options` that breaks these rules panics, so check any that come from a user.

### For a shaky hand
The defaults suit a tremor that goes up to about 1.4 units each way. That distance is called its height here. For a wider tremor, change these options.

- Raise `smoothing`. At 24 it steadies a height of 3 at 20 units a second, but it rounds small writing more.
- Set `still_radius` to twice the height, so that holding still counts as a pause. A slower pen then [loses its tip](#the-tip).
- Make `shape_tolerance` at least one and a half times the height, so that it covers the swing from its middle.

## Tapers
A mouse or a finger has no pressure, so its strokes have blunt ends. `ink.Options { taper: 10.0 }` thins them as a pen would. Pass a pressure above 0, or the ink is at `min_width` already.

- The **reach** is `taper`, or half the ink's length if that's less, so a short dash has its full width in the middle. A tap is unchanged.
- A point at distance d from the nearer end, within the reach, has the width `min_width` + (w − `min_width`) × d / reach, where w is its untapered width. Distances are along the ink, and a trembling rest counts for whatever ink it leaves.
- If no point lies at the reach from an end, one is added there, so that a quick stroke isn't thin all along.
- A preview is tapered as if the pen had lifted at the latest sample, and its predicted tip is as thin as that end. Offers aren't tapered.
- Settled points still never change, so each waits for a further `taper` of ink, and none settles until twice that much would have settled without a taper. They're in the preview's tail until then. With no taper, nothing waits for one.

## Shapes
During a pause, a shape is offered if it fits. All of the ink and every sample, even those of the pause, have to be within `shape_tolerance` of it, and the ink has to cover all of it.

| Kind | Its `shape` has | Its `points` |
|-|-|-|
| `line` | `start`, `end` | 2 |
| `circle` | `center`, `radius` | 361 or more |
| `ellipse` | `center`, `first_radius`, `second_radius`, `angle` | 361 or more |
| `rectangle` | `center`, `width`, `height`, `angle` | 5 |
| `triangle` | three `corners`, in no set order | 4 |

A closed shape's last point is exactly its first. An angle is in radians, from the x axis toward the y axis, over −45° and up to 45°. The width, or the first radius, lies along it.

If several allowed kinds fit, a line wins, and otherwise the one that's nearest the ink. But an ellipse only competes with a circle if it's at least 1.25 times as long as it's wide. A rectangle or an ellipse within 5° of level is offered with an angle of exactly 0, if that fits. NOTES.md has the finer rules.

## Other calls
A position is a `Vec2<F64>` from Stet's `vectors` module, which you can make with `vec2(x, y)`.

| Call | What it does |
|-|-|
| `stroke.settled`, `stroke.samples`, `stroke.options` | These fields hold all of the settled points, all of the accepted samples, and the options. |
| `Shape.kind()` | Returns the shape's `Kind`, such as `:line`. |
| `Shape.distance_to(position)` | Returns the distance to the nearest place on the shape's outline. |
| `Shape.extent()` | Returns the distance across the shape where it's widest. |
| `Shape.fits(samples, ink, tolerance)` | Says whether the samples and the ink's points are all within the tolerance of the shape, and all of the shape was drawn. To try a shape of your own, pass `stroke.samples` and `stroke.finish()`. It knows nothing of pauses, so it can refuse a line for trembling that an offer would leave out. |
| `Sample.flaw(previous)` | Returns the `Flaw` that `add` would refuse the sample for, or `none`. Pass the sample before it, or `none` for a stroke's first. |
| `Sample.position()`, `Point.position()` | These return the `x` and `y` as a position. |
| `Options.width_at(pressure)` | Returns the width that a pressure gives, before any taper. |

## What's proved
- No call panics, and `add`, `preview` and `finish` always come to an end, whatever the samples or time, and with any valid options. Running out of memory isn't covered.
- Settled points never change. `add` only appends to them, returns exactly what it appended, and the finished stroke begins with them.
- The same samples and options give bit-for-bit the same settled points, finished stroke and offer at a given time, however they're batched and whenever you preview (proved.stet).
- The finished stroke is exactly the settled points and then the preview's tail, without its predicted points. Neither `add` nor `finish` predicts anything.
- The finished stroke starts exactly at the first sample, and ends exactly at the last.
- A batch is refused exactly when it has a bad sample. The stroke is then unchanged, and the failure has the index of the first bad one.
- A shape is only offered during a pause. One begins when the pen is still: it has been within `still_radius` of its latest sample for the hold time, and silence counts as staying put. It lasts until a sample lands more than twice `still_radius` from where the pen was last still.
- Throughout a pause, every preview looks for a shape afresh, and offers the one that it finds. Finding one is only tested. So it isn't proved that an offer stays, or stays the same, while more samples come.
- An offer is always of a kind that's in `shape_kinds`.
- For the same samples, allowing more kinds never turns an offer into none.
- The offer is bit-for-bit the same with any taper or none.
- A taper never moves, drops or reorders a point of the finished stroke, never widens one, and never takes one below `min_width`. This assumes that widths are in range without a taper, and are never NaN, which is only tested.
- With no taper, no point of the finished stroke is thinned or added for one.

The proofs don't say where the ink goes between its ends, how soon it settles, or how wide it or an offer is. They don't say how much a taper thins it, or limit the number, place or width of the points that a taper adds. Nor do they say which flaw a refusal names, which kind wins, or that any shape or tip is ever given.

## What's checked on every call
A shape, leveled or not, is only offered if every sample and every point of the untapered ink is within the tolerance of both its `shape` and the lines through its `points`. A rectangle or a triangle also needs every part of its sides to be that near the ink, and every part of the ink that near them. It's proved that no offer skips these checks. The distance formulas and the walk along both paths that they use are only tested, against separate ones.

## What's only tested
These are tested on generated strokes, with any options. The lengths allow for the rounding of the coordinates, which is under 1e-15 of the largest.
- All of the ink is within 0.6 times `smoothing` of the pen's path, and all of that path is as near the ink.
- The ink passes every sample in order, within a third of `smoothing`, so no larger spike or loop is lost.
- The tip is no longer than `max_tip_length`.
- Every point is finite, and its width is in range.
- A taper's widths, and the two points at most that it adds, match a slow model of its rules, to about a billionth (tests/taper_model.tests).

These are tested on examples, or on generated strokes with most options left at their defaults.
- The ink covers the whole of an offered shape, and keeps within the tolerance between its own points too.
- An offer's points follow its shape, and good figures of each kind do get offered. That's at least 95 in 100 shaky boxes, triangles and ovals.
- A box or a triangle that's 20 across is offered wherever it's begun, even if it's 1,000 times as long (tests/slivers.tests).
- The winner is the one that the rules name, but for an exact tie, which isn't tested. It's leveled when it should be, and its angle is in range.
- A scratching out that's no wider than twice the tolerance is never a rectangle, an ellipse or a triangle.
- A preview during a pause takes under 4 ms for 2,000 samples, and under a second for 200,000, apart from the limit under [Speed](#speed) (test/long_figures.stet).
- Trembling in a pause, or in the hold time that began it, barely changes an offer, wherever it is and however long. For figures 50 to 120 across, that's by under 1 in place and 0.3 in width, and never in kind. A pen that creeps while it's paused still draws (tests/rests.tests).
- A hold of 200,000 samples takes a fraction of a second to add, even if they share a time, apart from the limit under [Speed](#speed) (test/long_hold.stet).
- A taper holds ink back by no more than its rules say, and never makes adding samples slow (test/long_taper.stet).
- Slow strokes are smoothed more, within the limits below, even if the pen jitters or only reports whole units.
- The tip is near where the pen goes next, even on a coarse clock or at the start of a jittery stroke.
- A turn just over the angles in NOTES.md stays sharp, and one just under is rounded.
- A stroke comes out the same in other units, if the options are scaled with it. It also comes out the same whenever its clock began.

## Limits
These were all measured, with the default options unless others are given.

### Tremors
These figures are for a simulated tremor of 8 to 9 Hz along both axes (tests/tremor.tests and tests/rests.tests). [For a shaky hand](#for-a-shaky-hand) says which options help.

- **A large tremor is taken for small writing, and sooner in a slower line.** Its swings are then kept as kinks, or turns of over 60°.
  - At a height of 2 and 20 units a second, a line's middle keeps under 15% of its wobble, and has no kinks. Its ends typically have one, within 3 units of them. Depending on where in a swing the pen lands and lifts, there can be none, or six.
  - At a height of 2.5 and that speed, a line 400 long has about 200 kinks.
  - At a height of 2 and 5 units a second, it has about 45.
  - At a height of 3 and 20 units a second, it keeps about 70% of its wobble, which is worse than the 60% that's kept at 100 units a second.
- **A wide tremor delays an offer, or prevents it.** A pause can only begin at a moment when the latest sample is within `still_radius` of the whole swing. With the default, an offer is under 0.2 s late up to a height of 2. From about 2.5 it can be seconds late or never come, depending on where the samples fall in the swing, and from 2.9 it never comes. Once it has come, it stays.
- **A rest that's too shaky to be a pause counts as drawing.** So it can still widen an offer, move it or wear it into another kind, and more the longer it lasts. A larger `still_radius` makes it a pause.
- **A line's end can't be told from a swing that takes it in.** So if the pen pauses and trembles that near an end, the line stops at the middle of the swing.

### Curves and corners
Samples can't always tell a tight curve from a corner or a tremor. These sizes are for the default `smoothing`, and scale with it.

- **A very small curve can get a dent or a corner.** A stroke counts as smooth here if it has no turn of over 45°, and turns against the pen by at most 20° in all. The counts are of 100 exact strokes, with 24 samples or more to a loop (tests/loops.tests).

  | Curve | All are smooth from | At 10 | At 8 | At 6 |
  |-|-|-|-|-|
  | "eeee", by its height | 12 | 79 | 1 | 0 |
  | A round loop in a line, by its diameter | 9 | 100 | 100 | 42 |
  | A ring, by its diameter | 9 | 100 | 100 | 26 |
  | An oval that's twice as long, by its width | 11 | 100 | 47 | 46 |
  | A round bend between straight sides, by its diameter | 9 | 100 | 98 | 91 |

  With a jitter of 0.5, none of 100 loops in a line gets a corner at 10 across, and 7 do at 8. A curve of any size can get one if its samples are so sparse that two in a row turn by 52° together.
- **Tight sides need a sharper corner, if they bend against it,** as on a cloud. These are for exact samples 2 apart (tests/arcs.tests).

  | The sides' radius | 50 | 30 | 20 | 15 | 10 | 8 |
  |-|-|-|-|-|-|-|
  | The least corner that's always kept | 66° | 72° | 86° | 99° | 136° | 148° |

  Whichever way the sides bend, samples 1 to 4 apart keep 110° from a radius of 15, and 80° from 30. Closer ones keep 90° from 30.
- **Jitter can hide a corner between curves.** Of 100 right angles between arcs of radius 30, all are kept with a jitter of 0.25, 79 with 0.5, and 47 with 1. A tremor can also add one: no ring of that radius gets a corner at a height of 1.4, but half do at 2.
- **A corner very near an end is rounded, which can cost an offer.** With a `shape_tolerance` of 1, an exact box 200 by 100 gets no offer if it begins and ends 2.5 past a corner, though it does at 1 or 3. With the default tolerance, it gets one at 2.5 too (tests/limits.tests).

### The tip
These figures are for a steady pen on a straight line (tests/prediction.tests).

- **Raising `still_radius` takes away a slower pen's tip.** By default, there's a tip from about 130 units a second. With a radius of 6 that takes 190, and with 10 it takes 320.
- **Samples that are stamped as they arrive, in bursts, throw the tip too far.** At 500 units a second it should be 8 long. If the stamps within a burst are 50 µs apart, it's 14 long for bursts that come every 32 ms, and 21 for every 48 ms. So use the pen's own times, or give all of a burst's samples the same time, which brings it back to 8.

### Small or sloppy figures
No rule can always tell what a small or sloppy figure meant. These counts are of 100 simulated figures that are offered as their own kind, with the default options (tests/limits.tests). The others get another kind, or no offer.

- **A small figure may be missed.** A closed shape has to be over 16 across where it's narrowest. These have a tremor of 1, and corners that are off by up to 2.

  | Figure | Fewer than 100 | All 100 |
  |-|-|-|
  | Box, by its sides | 79 at 16 to 20 | at 20 to 25 |
  | Triangle, by its sides | 83 at 20 to 25 | at 25 to 30 |
  | Circle, by its diameter | 69 at 16 to 20 | at 25 to 30 |
  | Oval, by its short diameter | 89 at 16 to 20 | at 20 to 25 |

- **So may a sloppy one.** With corners that are off by up to 4 along each axis, all 100 larger boxes and triangles are found. At 8, it's 78 boxes and 85 triangles.
- **The fit can miss a shape that's only just within the tolerance,** since it tries one of each kind. A figure 200 wide whose outline wanders by 3 along each axis is found all 100 times. At 5, it's 94 boxes, 73 triangles and 83 ovals. Thin triangles and ovals are missed sooner.
- **A small figure fits several kinds.** A side or a corner counts as drawn if all of it is within the tolerance of the ink. So if a figure's own kind isn't allowed, it can get another. A square of 50 fits a circle, a circle up to 59 wide fits a square, and one up to 38 wide fits a triangle. A lower `shape_tolerance` tells them apart.
- **A near tie can flicker during a hold,** since each preview chooses afresh, and a trembling pen moves the end of the ink. A silent pen's offer never changes. With a tremor of 1.5, each of these can change over 70 times in five seconds, and is steady just outside its range.
  - A square of 50 that's turned by 10°, and rounded 50% to 53% of the way to a circle, changes between the two.
  - An oval 80 wide, and 1.245 to 1.255 times as long, changes between a circle and an ellipse.
  - A box 100 by 50 that's turned by 4.8° to 5° changes between level and tilted. So can a larger one whose level form only just fits.

### Speed
A frame takes under a millisecond, however long the stroke is, unless `taper` is very long. During a pause, each preview also fits the whole stroke, which takes up to about 1 ms for 2,000 samples, and 0.2 s for 200,000.

An ellipse's preview can take over 4 ms for 2,000 samples if those are very sparse: 150 or more laps of at most 13 samples each, or an oval thousands of units wide whose samples are hundreds apart. The slowest that was found, with four samples a lap, takes about 13 ms, and 1.3 s for 200,000 samples.

A preview's tail has all the ink that a taper could still change, which is the whole stroke if `taper` is half its length or more. That costs up to 1 ms for each 30,000 points, or about 13 ms for 200,000 scattered samples, and you have to paint them on each frame. Adding samples stays fast.

A contrived hold can be slow, if a huge number of samples come within one hold time and each only just misses being still, in a direction of its own. With 100,000 on a circle of radius 3 and then 100,000 on one of radius 1.001, all at one time, adding them takes about a second. At 1.000001 it takes 12 s, and a nearer miss can take longer. Each later preview in a pause searches that hold again, which takes about 0.1 s and 3 s.
