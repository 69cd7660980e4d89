#!/usr/bin/env python3
"""Checks the built program against what a simulated night really had in it."""
import pathlib

import sky

for folder, is_color in [("mono", False), ("color", True)]:
    weathers = sky.night()
    frames = dict(sky.write_night(folder, sky.Camera(801, 603, is_color), weathers))
    before = [pathlib.Path(path).read_bytes() for path in frames]
    rows = sky.cull(folder, frames)
    sky.check_verdicts(rows, weathers)
    sky.check_verdicts(sky.cull_unmarked(frames), weathers)

    for row, weather, pixels in zip(rows, weathers, frames.values()):
        assert sky.plain_totals(pixels).items() <= row.items(), row
        assert abs(float(row["noise"]) / (sky.SKY_NOISE * weather.noise) - 1) < 0.05, row
        if weather.expected in ("", "haze"):
            assert abs(float(row["transparency"]) - weather.transparency) < 0.04, row
            # Wings make a real star's moments larger than those of a Gaussian with its FWHM.
            assert 1.05 < float(row["width"]) / weather.fwhm < 1.2, row

    # The night has 32 minutes of sound frames. Its trailed and cloudy ones are never taken back.
    for minutes, taken in [(32, 0), (33, 1), (38, 3), (100_000, 5)]:
        topped_up = sky.cull(folder, frames, "--min-time", str(minutes))
        changed = [old for old, new in zip(rows, topped_up) if old["kept"] != new["kept"]]
        assert len(changed) == taken, changed
        for row in changed:
            assert row["reason"].startswith(("poor focus", "haze", "bright sky")), row
        for old, new in zip(rows, topped_up):
            assert list(old.values())[4:] == list(new.values())[4:], new

    assert before == [pathlib.Path(path).read_bytes() for path in frames]

# As trails grow, to far past the radius, frames stop being kept and never start again.
weathers = [sky.Weather(trail=trail) for trail in (0, 1, 2, 3, 4, 6, 9, 14, 20, 30, 45)]
paths = [path for path, _ in sky.write_night("trails", sky.Camera(801, 603), weathers)]
for limit, expected in [(1.05, 2), (1.3, 4), (2, 6), (3, 7), (50, 8)]:
    rows = sky.cull("trails", paths, "--max-elongation", str(limit))
    kept = [row for row in rows if row["kept"] == "yes"]
    assert kept == rows[:expected], (limit, [(row["elongation"], row["reason"]) for row in rows])
    assert all(float(row["elongation"]) <= limit for row in kept)

# A night that has just one of those frames still has stars to choose.
for path in paths[4:]:
    assert sky.cull_unmarked([path])[0]["reason"].startswith("trailing"), path

# A jump is found among real stars with wings, in a field that's crowded enough to hide one.
weathers = [
    sky.Weather(),
    sky.Weather("doubled stars (22 pixels apart)", jump=(22, 0)),
    sky.Weather("doubled stars (50 pixels apart)", jump=(-30, 40), is_flipped=True),
    sky.Weather("doubled stars (31 pixels apart)", jump=(7, -30), transparency=0.5),
    sky.Weather(is_flipped=True),
]
for is_color in (False, True):
    camera = sky.Camera(801, 603, is_color, others=600)
    paths = [path for path, _ in sky.write_night("jumps", camera, weathers)]
    sky.check_verdicts(sky.cull("jumps", paths), weathers)
    sky.check_verdicts(sky.cull_unmarked(paths), weathers)
    for row in sky.cull_unmarked(paths[1:4]):
        assert row["reason"] == "lack of stars (none chosen or marked)", row
