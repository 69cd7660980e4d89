"""Simulates a night of exposures, sharing no code with the program, and helps to check its answers.

To make one to try the program on:  python3 test/sky.py FOLDER
"""
import array
import csv
import datetime
import math
import os
import random
import subprocess
import sys
import time
from dataclasses import dataclass

SECONDS = 120
FIRST_START = datetime.datetime(2027, 1, 6, 23, 20)
SKY, SKY_NOISE = 1500, 25


@dataclass
class Weather:
    expected: str = ""  # how the reason should begin, or nothing if the frame should be kept
    fwhm: float = 3.0
    trail: float = 0.0  # how far the stars slid, in pixels
    ring: float = 0.0  # the radius of a reflector's out-of-focus ring
    jump: tuple = ()  # how far the mount jumped, in x and y, for the last quarter of the time
    transparency: float = 1.0
    noise: float = 1.0
    is_flipped: bool = False


def night():
    clear = [Weather(fwhm=2.9 + 0.05 * (i % 5)) for i in range(12)]
    return [
        *clear[:5],
        Weather("trailing", trail=5),
        Weather("trailing", trail=30),
        *clear[5:8],
        Weather(transparency=0.85),
        Weather("haze", transparency=0.55),
        Weather("cloud", transparency=0),
        Weather("haze", transparency=0.4),
        Weather(is_flipped=True),
        Weather(is_flipped=True, fwhm=3.5),
        Weather("poor focus", is_flipped=True, ring=2.5),
        Weather("poor focus", is_flipped=True, ring=5),
        *[Weather(fwhm=weather.fwhm, is_flipped=True) for weather in clear[8:]],
        Weather(is_flipped=True, noise=1.25),
        Weather("bright sky", is_flipped=True, noise=2),
    ]


class Camera:
    """A sensor with hot pixels, pointed at a grid of marked stars and many fainter ones."""

    def __init__(self, width, height, is_color=False, seed=1, grid=(5, 4), others=150, dither=25,
                 nebula=None):
        self.width, self.height, self.is_color = width, height, is_color
        self.rng = rng = random.Random(seed)
        self.dither = dither
        self.nebula = nebula  # if there is one, it gives the glow at an x and a y
        columns, rows = grid
        self.marked = [
            (width * (column + 1 + rng.uniform(-0.2, 0.2)) / (columns + 1),
             height * (row + 1 + rng.uniform(-0.2, 0.2)) / (rows + 1),
             5e6 if column == row else rng.uniform(6e4, 4e5))  # a few of them saturate
            for column in range(columns) for row in range(rows)
        ]
        self.others = [(rng.uniform(0, width), rng.uniform(0, height), 2e3 / rng.uniform(0.02, 1))
                       for _ in range(others)]
        self.hot = [(rng.randrange(width * height), rng.randrange(3000, 40000))
                    for _ in range(width * height // 2000)]
        self.noise_pools = {}

    def marks(self):
        return "".join(f"{x + 1:.0f} {y + 1:.0f}\n" for x, y, _ in self.marked)

    def gain(self, x, y):
        return (0.6, 1.0, 1.0, 0.5)[y % 2 * 2 + x % 2] if self.is_color else 1.0

    def sky_row(self, y, noise):
        """Rows are cut from a long pool of noise, which is far quicker than drawing each pixel."""
        key = (y % 2, noise)
        if key not in self.noise_pools:
            self.noise_pools[key] = array.array("H", (
                round(self.rng.gauss(SKY * noise**2 * self.gain(x, y), SKY_NOISE * noise))
                for x in range(self.width + 100_000)))
        start = 2 * self.rng.randrange(50_000)
        return self.noise_pools[key][start:start + self.width]

    def expose(self, weather):
        pixels = array.array("H")
        for y in range(self.height):
            pixels += self.sky_row(y, weather.noise)

        stamp = star_stamp(weather, self.rng)
        if weather.jump:
            jump_x, jump_y = weather.jump
            stamp = sorted([(x, y, 0.75 * share) for x, y, share in stamp]
                           + [(x + jump_x, y + jump_y, 0.25 * share) for x, y, share in stamp],
                           key=lambda pixel: -pixel[2])
        dither_x, dither_y = (self.rng.uniform(-self.dither, self.dither) for _ in range(2))
        for x, y, flux in self.marked + self.others:
            if weather.is_flipped:
                x, y = self.width - 1 - x, self.height - 1 - y
            self.add_star(pixels, round(x + dither_x), round(y + dither_y),
                          flux * weather.transparency, stamp)

        if self.nebula:
            self.add_nebula(pixels, dither_x, dither_y, weather)

        for at, level in self.hot:
            pixels[at] = min(pixels[at] + level, 65535)
        return pixels

    def add_nebula(self, pixels, dither_x, dither_y, weather):
        for at in range(len(pixels)):
            y, x = divmod(at, self.width)
            sky_x, sky_y = x - dither_x, y - dither_y
            if weather.is_flipped:
                sky_x, sky_y = self.width - 1 - sky_x, self.height - 1 - sky_y
            light = self.nebula(sky_x, sky_y) * weather.transparency * self.gain(x, y)
            if light > 1:
                pixels[at] = min(pixels[at] + round(self.rng.gauss(light, math.sqrt(light))), 65535)

    def add_star(self, pixels, center_x, center_y, flux, stamp):
        for dx, dy, share in stamp:
            if flux * share < 2:
                break
            x, y = center_x + dx, center_y + dy
            if 0 <= x < self.width and 0 <= y < self.height:
                light = flux * share * self.gain(x, y)
                light = max(round(self.rng.gauss(light, math.sqrt(light))), 0)
                pixels[y * self.width + x] = min(pixels[y * self.width + x] + light, 65535)

    def fits(self, pixels, index):
        start = FIRST_START + datetime.timedelta(seconds=index * (SECONDS + 5))
        cards = dict(SIMPLE="T", BITPIX=16, NAXIS=2, NAXIS1=self.width, NAXIS2=self.height,
                     BZERO=32768, EXPTIME=SECONDS, **{"DATE-OBS": f"'{start.isoformat()}'"})
        header = "".join(f"{name:8}= {value:>20}".ljust(80) for name, value in cards.items()) + "END"
        words = array.array("H", pixels)
        if sys.byteorder == "little":
            words.byteswap()
        data = bytearray(words)
        data[0::2] = data[0::2].translate(bytes(byte ^ 0x80 for byte in range(256)))
        return header.ljust(2880).encode() + data + bytes(-len(data) % 2880)


def star_stamp(weather, rng):
    """Returns each pixel's share of a star, brightest first. Real stars have a Moffat profile."""
    beta = 3.5
    alpha = weather.fwhm / (2 * math.sqrt(2 ** (1 / beta) - 1))
    angle, x0, y0 = rng.uniform(0, math.pi), rng.uniform(-0.5, 0.5), rng.uniform(-0.5, 0.5)
    steps = 24 if weather.trail or weather.ring else 1
    centers = []
    for step in range(steps):
        slide, turn = weather.trail * ((step + 0.5) / steps - 0.5), math.tau * step / steps
        centers.append((x0 + slide * math.cos(angle) + weather.ring * math.cos(turn),
                        y0 + slide * math.sin(angle) + weather.ring * math.sin(turn)))

    stamp = [(x, y, sum((1 + ((x - cx)**2 + (y - cy)**2) / alpha**2) ** -beta for cx, cy in centers))
             for y in range(-28, 29) for x in range(-28, 29)]
    total = sum(light for _, _, light in stamp)
    return sorted(((x, y, light / total) for x, y, light in stamp), key=lambda pixel: -pixel[2])


def write_night(folder, camera, weathers, spoil=None):
    """Writes the marks and then each frame, and yields each frame's path and pixels.

    `spoil` gets each frame's index and pixels first, and may change them.
    """
    os.makedirs(folder, exist_ok=True)
    with open(f"{folder}/stars.txt", "w") as file:
        file.write(camera.marks())
    for index, weather in enumerate(weathers):
        path, pixels = f"{folder}/{index + 1:03}.fits", camera.expose(weather)
        if spoil:
            spoil(index, pixels)
        with open(path, "wb") as file:
            file.write(camera.fits(pixels, index))
        yield path, pixels


def cull(folder, paths, *options):
    """Runs the built program with the folder's marks, and returns the rows of its CSV."""
    return cull_unmarked(paths, "--stars", f"{folder}/stars.txt", *options)


def cull_unmarked(paths, *options):
    command = [os.environ["PROGRAM"], "--csv", *options, *paths]
    started = time.monotonic()
    output = subprocess.run(command, check=True, capture_output=True, text=True).stdout
    print(f"{len(paths)} frames in {time.monotonic() - started:.2f} s")
    rows = list(csv.DictReader(output.splitlines()))
    assert [row["file"] for row in rows] == list(paths)
    return rows


def check_verdicts(rows, weathers):
    for row, weather in zip(rows, weathers):
        assert (row["kept"] == "yes") == (row["reason"] == "") == (weather.expected == ""), row
        assert row["reason"].startswith(weather.expected) and ";" not in row["reason"], row


def plain_totals(pixels):
    return {"pixel_sum": str(sum(pixels)),
            "saturated_pixels": str(sum(1 for pixel in pixels if pixel >= 65000))}


if __name__ == "__main__":
    for _ in write_night(sys.argv[1], Camera(801, 603), night()):
        pass
