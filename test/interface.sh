#!/bin/sh
# A `pub` method of a type that ink.stet hands out is open to callers, whichever file it's in. So
# each one has to be safe with any arguments, and listed here. Mark the others `internal`.
expected="Options.width_at
Point.position
Sample.flaw
Sample.position
Shape.distance_to
Shape.extent
Shape.fits
Shape.kind
Stroke.add
Stroke.finish
Stroke.new
Stroke.preview"

found=$(stet doc ink.stet --quiet | sed -n 's/^pub fn \([^(]*\)(.*/\1/p' | LC_ALL=C sort)
if [ "$found" != "$expected" ]; then
  echo "the public calls are now:" $found
  exit 1
fi
