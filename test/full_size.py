#!/usr/bin/env python3
"""Runs frames of 61 megapixels, whose sums need far more than 32 bits, through the built program."""
import array
import os

import sky

weathers = [sky.Weather(), sky.Weather("trailing", trail=6, is_flipped=True)]
totals = {path: sky.plain_totals(pixels)
          for path, pixels in sky.write_night("big", sky.Camera(9576, 6388), weathers)}

for options in [(), ("--search", "2000", "--radius", "64")]:
    rows = sky.cull("big", totals, *options)
    sky.check_verdicts(rows, weathers)
    for row in rows:
        assert totals[row["file"]].items() <= row.items(), row

for options in [(), ("--search", "2000", "--radius", "255", "--max-stars", "200")]:
    sky.check_verdicts(sky.cull_unmarked(totals, *options), weathers)

for path in totals:
    os.remove(path)

# A color frame whose green is clipped isn't searched for stars, which would take over 10 s.
camera = sky.Camera(9576, 6388, is_color=True)
pixels = camera.expose(sky.Weather())
for y in range(camera.height):
    start = y * camera.width
    pixels[start + 1 - y % 2:start + camera.width:2] = array.array("H", [65535]) * (camera.width // 2)
with open("dawn.fits", "wb") as file:
    file.write(camera.fits(pixels, 0))

before = os.times().children_user
[row] = sky.cull_unmarked(["dawn.fits"])
assert row["reason"] == "bright sky (over a tenth of the pixels are saturated)", row
assert os.times().children_user - before < 3
os.remove("dawn.fits")
