import random
import ./plain
import ./synthetic { Picture }

fn swept_noise(picture: Picture, band_bytes: Int = 0) -> F64? {
  var gaps = Gaps()
  picture.sweep(band_bytes, latest => gaps.add(latest))
  gaps.noise()
}

fn noise_of(picture: Picture, band_bytes: Int = 0) -> F64? {
  (bytes, row_size) = (picture.pixel_bytes(), 2 * picture.width)
  from_all = from_all_gaps(picture.height, y => copy bytes.chunk(y, row_size))
  expect from_all == plain.noise_of(picture)
  expect swept_noise(picture, band_bytes) is none or swept_noise(picture, band_bytes) == from_all
  from_all
}

type Width = Int where 1 <= it <= 300
type Height = Int where 1 <= it <= 70
type Bits = Int where 0 <= it <= 16

test "the noise matches the plain version's" (
  width: Width,
  height: Height,
  bits: [Bits; 3],
  seed: u32,
) {
  var rng = random.new(seed), picture = synthetic.flat(width, height, 0)
  for i, edit pixel in picture.pixels {
    pixel = u16(rng.below(1 << if rng.chance(0.02) { 16 } else { bits[i / width / 32] }))
  }

  _ = noise_of(picture, rng.below(50_000))
}

test "no lane overflows on the largest gaps" {
  var picture = synthetic.flat(each(128, 333), each(64, 95), each(255, 65535))
  for i, edit pixel in picture.pixels {
    if (i / picture.width / 2 + i % picture.width) % 2 == 0 { pixel = 0 }
  }

  expect swept_noise(picture) is not none and swept_noise(picture) == noise_of(picture)
}

test "one sweep is enough, unless the first row is much the noisiest" {
  var picture = synthetic.sky(400, 100, 10.0)
  expect swept_noise(picture) is not none and swept_noise(picture) == noise_of(picture)
  picture.pixels[..1200].copy_from(synthetic.sky(400, 3, 30.0).pixels)
  expect swept_noise(picture) is none and noise_of(picture) is not none
}

test "a clipped tally matches the plain version" (gaps: List<u16>, limit: u16) {
  kept = gaps.filter(gap => gap <= limit)
  expect tally_up_to(gaps, limit) == Tally { sum: kept.sum(gap => Int(gap)), count: kept.size }
}

expect tally_up_to(List.filled(200_000, u16(65535)), 65535).sum == 200_000 * 65535

test "the noise isn't raised by a gradient, a color pattern or a crowd of stars" {
  var rng = random.new(1), picture = synthetic.flat(1000, 160, 0)
  for i, edit pixel in picture.pixels {
    (x, y) = (i % 1000, i / 1000)
    color = if x % 2 == 0 and y % 2 == 0 { 800.0 } else { 0.0 }
    star = if x % 32 < 3 and y % 32 < 2 { 30_000.0 * rng.float() } else { 0.0 }
    pixel = synthetic.exposed(1000.0 + F64(x + y) + color + star + 20.0 * rng.normal())
  }

  expect noise_of(picture) is some(noise) and (noise - 20.0).abs() < 0.6
}

// A border of up to 300 pixels on each side, and 150 rows above and below.
test "a blank border doesn't change the noise" (level: u16, seed: u32) {
  var rng = random.new(seed), picture = synthetic.sky(1000, 400, 20.0, seed)
  (left, right) = (rng.below(300), 1000 - rng.below(300))
  (top, bottom) = (rng.below(150), 400 - rng.below(150))
  for i, edit pixel in picture.pixels {
    if not (left <= i % 1000 < right and top <= i / 1000 < bottom) { pixel = level }
  }

  expect noise_of(picture) is some(noise) and (noise - 20.0).abs() < 3.0
}

type Scale = Int where 1 <= it <= 60
type Tenths = Int where 2 <= it <= 50

test "scaling a camera's numbers scales its noise" (scale: Scale, tenths: Tenths, seed: u32) {
  picture = synthetic.sky(500, 100, F64(tenths) / 10.0, seed)
  scaled = Picture { ..picture, pixels: picture.pixels.map(pixel => u16(pixel * scale)) }
  expect noise_of(picture) is some(noise)
    and noise_of(scaled) is some(larger)
    and (larger / noise - F64(scale)).abs() < 1e-9
}

test "a sky that's so quiet that it all looks blank still shows its step" {
  var picture = synthetic.sky(500, 100, 0.2, 19)
  for edit pixel in picture.pixels { pixel *= 2 }
  expect noise_of(picture) == 2.0 * rounding_noise
}

test "a flat frame has some noise, and one of two rows can't show any" {
  expect noise_of(synthetic.flat(1, 3, 7)) == rounding_noise
  expect noise_of(synthetic.flat(99, 2, 7)) is none
}
