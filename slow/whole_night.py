#!/usr/bin/env python3
"""Times $PROGRAM on 300 frames of 26 megapixels, and then on 3,000 of 2 megapixels.

Each night takes up to 16 GB in a temporary folder, and some minutes to simulate. Any other builds
that are named as arguments are timed too, with marks, and have to print the same.
"""
import dataclasses
import multiprocessing
import os
import subprocess
import sys
import tempfile
import time

sys.path.insert(0, os.path.join(os.path.dirname(__file__), "..", "test"))
import sky

SPOILED = [sky.Weather("trailing", trail=8), sky.Weather("poor focus", ring=3),
           sky.Weather("haze", transparency=0.5), sky.Weather("cloud", transparency=0)]


def night(frames):
    """A quarter of the frames are spoiled, and the mount flips halfway."""
    weathers = [SPOILED[i // 4 % 4] if i % 4 == 3 else sky.Weather() for i in range(frames)]
    return [dataclasses.replace(weather, is_flipped=i >= frames // 2)
            for i, weather in enumerate(weathers)]


def write_frames(folder, camera, frames):
    for index, weather in frames:
        camera.rng.seed(index)
        with open(f"{folder}/{index:04}.fits", "wb") as file:
            file.write(camera.fits(camera.expose(weather), index))


def time_builds(folder, marks, paths):
    outputs = set()
    for program in [os.environ["PROGRAM"], *sys.argv[1:]]:
        seconds = []
        for _ in range(5):
            started = time.monotonic()
            outputs.add(subprocess.check_output([program, "--stars", f"{folder}/{marks}", *paths]))
            seconds.append(time.monotonic() - started)
        print(f"{program}: {sorted(seconds)[2]:.2f} s with {marks}")
    assert len(outputs) == 1


def time_choice(paths):
    seconds = []
    for _ in range(5):
        started = time.monotonic()
        subprocess.check_output([os.environ["PROGRAM"], *paths])
        seconds.append(time.monotonic() - started)
    print(f"{os.environ['PROGRAM']}: {sorted(seconds)[2]:.2f} s without marks")


def time_night(camera, weathers):
    with tempfile.TemporaryDirectory() as folder:
        frames, jobs = list(enumerate(weathers)), os.cpu_count()
        with multiprocessing.Pool(jobs) as pool:
            pool.starmap(write_frames, [(folder, camera, frames[i::jobs]) for i in range(jobs)])
        os.sync()

        marks = camera.marks().splitlines(keepends=True)
        lists = {"stars.txt": marks}
        if len(marks) > 20:
            lists["twenty.txt"] = marks[::len(marks) // 20][:20]
        for name, lines in lists.items():
            with open(f"{folder}/{name}", "w") as file:
                file.writelines(lines)

        paths = [f"{folder}/{index:04}.fits" for index, _ in frames]
        sky.check_verdicts(sky.cull(folder, paths), weathers)
        for name in lists:
            time_builds(folder, name, paths)

        sky.check_verdicts(sky.cull_unmarked(paths), weathers)
        time_choice(paths)


if __name__ == "__main__":
    time_night(sky.Camera(6248, 4176, True, grid=(22, 9), others=3000, dither=30), night(300))
    time_night(sky.Camera(1920, 1080, others=300, dither=30), night(3000))
