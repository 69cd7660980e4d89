#!/usr/bin/env python3
"""Checks the built program on nights whose middle third is a bright, rippled nebula."""
import math

import sky

WIDTH, HEIGHT = 801, 603


def nebula(ripple, period):
    def glow(x, y):
        outside = abs(x - WIDTH / 2) - WIDTH / 6
        waves = math.sin(math.tau * x / period) * math.sin(math.tau * y / period)
        return 3000 * (1 + ripple * waves) / (1 + math.exp(outside / 15))
    return glow


weathers = [
    sky.Weather(),
    sky.Weather(fwhm=3.6, is_flipped=True),
    sky.Weather("trailing", trail=5),
    sky.Weather("poor focus", fwhm=4.6),
    sky.Weather("haze", transparency=0.5, is_flipped=True),
    sky.Weather("doubled stars (22 pixels apart)", jump=(22, 0)),
]
for seed, (ripple, period, is_color) in enumerate([(0.35, 30, False), (0.2, 100, True),
                                                   (0.07, 400, False)]):
    camera = sky.Camera(WIDTH, HEIGHT, is_color, seed, grid=(6, 4), others=60,
                        nebula=nebula(ripple, period))
    # These stars are no higher than the nebula.
    camera.marked = [(x, y, 25_000 + 500 * i) for i, (x, y, _) in enumerate(camera.marked)]
    paths = [path for path, _ in sky.write_night("nebula", camera, weathers)]
    rows = sky.cull_unmarked(paths)
    sky.check_verdicts(rows, weathers)
    for row, weather in zip(rows[:2], weathers):
        assert 1.05 < float(row["width"]) / weather.fwhm < 1.2, row
