#!/usr/bin/env python3
"""Checks that a few spoiled frames cost no clear one, with the built program and no options."""
import math
import random

import sky
from sky import Weather

WIDTH, HEIGHT = 801, 603
LOST = "cloud or lost stars (found 0 of "
rng = random.Random(1)


def spoiled_paths(weathers, spoil, camera=None):
    camera = camera or sky.Camera(WIDTH, HEIGHT)
    return [path for path, _ in sky.write_night(".", camera, weathers, spoil)]


def check(weathers, spoil):
    """Returns the rows of a run with the true marks, and of one without any."""
    paths = spoiled_paths(weathers, spoil)
    runs = sky.cull(".", paths), sky.cull_unmarked(paths)
    for rows in runs:
        sky.check_verdicts(rows, weathers)
    return runs


def add_specks(pixels):
    for x, y in (200, 180), (470, 300), (330, 430):
        for step, light in (0, 4000), (1, 2400), (WIDTH, 2000), (WIDTH + 1, 1200):
            pixels[WIDTH * y + x + step] += light


# A jump, with cosmic rays in its own frame or hot clumps in all.
clear = [Weather()] * 2
for jump in Weather("trailing", jump=(8, 6)), Weather("doubled stars (22", jump=(22, 0)):
    check(clear + [jump] + clear, lambda index, pixels: index == 2 and add_specks(pixels))
check(clear + [Weather("trailing", jump=(8, 6)), Weather("trailing", trail=10),
               Weather(LOST, transparency=0)], lambda _, pixels: add_specks(pixels))

# A roof on each side of the last two frames.
for is_blocked in (lambda x, y: y >= 332, lambda x, y: y < 120, lambda x, y: x < 160,
                   lambda x, y: x >= 480):
    def add_roof(index, pixels):
        for at in range(len(pixels) if index >= 3 else 0):
            if is_blocked(at % WIDTH, at // WIDTH):
                pixels[at] = round(rng.gauss(900, 5))

    for rows in check([Weather()] * 5, add_roof):
        for row in rows:
            assert math.isclose(float(row["noise"]), sky.SKY_NOISE, rel_tol=0.05), row
        assert max(float(row["weight"]) for row in rows[:3]) >= 0.9, rows

# Cloud, with 1.4% of the pixels warm.
warm = [(rng.randrange(WIDTH * HEIGHT), round(1000 / rng.uniform(0.1, 1))) for _ in range(7000)]


def warm_up(_, pixels):
    for at, light in warm:
        pixels[at] = min(pixels[at] + light, 65535)


weathers = [Weather()] * 8 + [Weather(LOST, transparency=0)] * 2
paths = spoiled_paths(weathers, warm_up)
sky.check_verdicts(sky.cull(".", paths), weathers)

# Warm pixels can make faint chosen stars read as trailed, but the cloudy frames change nothing.
rows = sky.cull_unmarked(paths)
assert rows[:8] == sky.cull_unmarked(paths[:8])
sky.check_verdicts(rows[8:], weathers[8:])


# A rich field whose last frames have moved by (200, 100), which is past the search.
def move(index, pixels):
    if index >= 2:
        start = 100 * 1600 + 200
        pixels[:] = pixels[start:] + pixels[:start]


weathers = clear + [Weather(LOST)] * 4
paths = spoiled_paths(weathers, move, sky.Camera(1600, 1200, grid=(6, 5), others=6000))
sky.check_verdicts(sky.cull(".", paths), weathers)
