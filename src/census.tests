import random
import system { FakeDisk }
import ./fits
import ./plain
import ./synthetic { Picture, Spot }

with Fs, Disk, FileInfo, FileControl = FakeDisk.new()

fn census_of(picture: Picture, radius: Int, band_bytes: Int = 0) -> Census {
  Fs.files["a.fits"] = picture.file()
  of(frame_file.open("a.fits"), Settings { radius, search: 4, saturation: none }, band_bytes)
}

test "counts every star that's shown, fit or not, and nothing else" {
  star = Spot { x: 60.0, y: 0.0, flux: 50_000.0, width: 3.0, length: 3.0 }
  var picture = synthetic.sky(120, 400, 10.0).with_stars([
    Spot { ..star, y: 5.0 },
    Spot { ..star, y: 60.0, flux: 2000.0 },
    Spot { ..star, y: 120.0, flux: 4000.0 },
    Spot { ..star, y: 190.0, flux: 9e6 },
    Spot { ..star, y: 260.0, flux: 3e5, width: 10.0, length: 14.0 },
    Spot { ..star, y: 330.0 },
    Spot { ..star, y: 395.0 },
  ])

  picture.pixels[150 * 120 + 30] = 30_000
  found = census_of(picture, 16, each(0, 20_000, 200_000))
  expect found.shown == 5 and found.hopefuls.map(one => one.at.y) == [330, 120]
}

// These frames are taller than the ring, and their trails reach from one band into others.
test "a sweep finds just what a look at the whole frame does" (seed: u32) {
  set_time_limit(120s)
  var rng = random.new(seed), picture = synthetic.sky(30 + rng.below(40), 300, 10.0, seed)
  for _ in 0..12 {
    picture.add_star(Spot {
      x: F64(picture.width) * rng.float(),
      y: 300.0 * rng.float(),
      flux: 3e5 * rng.float(),
      width: 2.5,
      length: if rng.chance(0.1) { 110.0 } else { 2.5 + 4.0 * rng.float() },
      angle: 1.57,
    })
  }

  expect_whole_answers(picture, 4 + rng.below(20), rng.below(3) * 9000)
}

test "a sweep of any kind of frame finds what a look at all of it does" (seed: u32) {
  set_time_limit(120s)
  scene = synthetic.any_scene(seed)
  if scene.picture.height < 3 {
    expect census_of(scene.picture, scene.radius) fails fits.Problem.too_small
  } else {
    expect_whole_answers(scene.picture, scene.radius, 0)
  }
}

fn expect_whole_answers(picture: Picture, radius: Int, band_bytes: Int) {
  area = picture.bounds()
  noise = plain.noise_of(picture) else panic("it has three rows")
  shown =
    sources.find(canvas.of(area, picture.pixels), area, radius, noise, fitness.least_shown(noise))
  rules = Rules(shown, area, radius, plain.saturation_of(picture, 0, none))
  counts = Clipping {
    pixels: picture.pixels.size,
    saturated: picture.pixels.count(pixel => pixel >= rules.saturation),
    black: plain.black_pixels_of(picture, 0),
  }

  expect census_of(picture, radius, band_bytes) == Census {
    shown: shown.count(source => rules.is_star(source)),
    sample: sample_of(shown, rules),
    hopefuls: rules.hopefuls(shown),
    rules,
    stats: Stats { pixel_sum: picture.pixels.sum(pixel => Int(pixel)), noise, clipping: counts },
  }
}
