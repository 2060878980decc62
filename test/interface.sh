#!/bin/sh
# A `pub` method of a type that ink.stet hands out is open to callers, whichever file it's in.
set -e
listing=$(stet doc ink.stet --quiet)
if echo "$listing" | grep 'pub fn Shape.outline'; then exit 1; fi
