#!/usr/bin/env python3
"""Runs frames of 61 megapixels, whose sums need far more than 32 bits, through the built program."""
import os

import sky

weathers = [sky.Weather(), sky.Weather("trailing", trail=6, is_flipped=True)]
totals = {path: sky.plain_totals(pixels)
          for path, pixels in sky.write_night("big", sky.Camera(9576, 6388), weathers)}

for options in [(), ("--search", "2000", "--radius", "64")]:
    rows = sky.cull("big", totals, *options)
    sky.check_verdicts(rows, weathers)
    for row in rows:
        assert totals[row["file"]].items() <= row.items(), row

for options in [(), ("--search", "2000", "--radius", "255", "--max-stars", "200")]:
    sky.check_verdicts(sky.cull_unmarked(totals, *options), weathers)

for path in totals:
    os.remove(path)
