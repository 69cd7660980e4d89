import random
import ./plain
import ./point { Point }
import ./synthetic { Picture, Spot }

const noise = 10.0

fn spot(width: F64, length: F64, flux: F64 = 100_000.0) -> Spot {
  Spot { x: 20.0, y: 20.0, flux, width, length }
}

const empty_sky = synthetic.sky(41, 41, noise)

fn star_in(picture: Picture, saturation: Level = 65_000) -> Star {
  measure(Patch { radius: 16, pixels: picture.pixels }, noise, saturation)
}

fn shape_of(picture: Picture) -> Shape {
  :measured(shape) = star_in(picture) else panic("the star wasn't measured")
  shape
}

fn is_near(value: F64, expected: F64, share: F64) -> Bool {
  (value - expected).abs() <= share * expected
}

// So few pixels cover a star under 3 pixels wide that it reads up to 0.15 wide, even with no noise.
fn is_near_fwhm(value: F64, expected: F64) -> Bool {
  if expected < 3.0 { (value - expected).abs() <= 0.15 } else { is_near(value, expected, 0.03) }
}

test "finds a star's place, width, length and flux, at any angle and any place in a pixel" {
  (width, length) = each((2.0, 2.0), (3.0, 3.0), (3.0, 3.9), (2.5, 8.0), (8.0, 8.0))
  (x, y) = each((0.0, 0.0), (0.5, 0.5), (-2.3, 1.5))
  drawn = Spot { ..spot(width, length), x: 20.0 + x, y: 20.0 + y, angle: each(0.0, 0.8, 2.0) }
  shape = shape_of(empty_sky.with_stars([drawn]))
  expect (shape.x - x).abs() < 0.05 and (shape.y - y).abs() < 0.05
  expect is_near_fwhm(shape.width, width)
  expect is_near_fwhm(shape.length, length)
  expect is_near(shape.elongation(), length / width, 0.05)
  expect is_near(shape.flux, 100_000.0, 0.02)
}

test "a dim star is as wide as a bright one" {
  shape = shape_of(empty_sky.with_stars([spot(3.0, 3.0, flux: each(4000.0, 400_000.0))]))
  expect is_near(shape.width, 3.0, 0.05) and is_near(shape.length, 3.0, 0.05)
}

test "a star that jumped in the wind is elongated" {
  first = Spot { ..spot(3.0, 3.0), x: 16.0 }
  expect shape_of(empty_sky.with_stars([first, Spot { ..first, x: 24.0 }])).elongation() > 3.0
}

test "a hot pixel changes nothing, and isn't a star" {
  var picture = empty_sky.with_stars([spot(3.0, 3.0, flux: 20_000.0)])
  var empty = empty_sky.with_stars([])
  expected = shape_of(picture)
  picture.pixels[8 * 41 + 30] = 50_000
  empty.pixels[20 * 41 + 20] = 50_000
  expect shape_of(picture) == expected
  expect star_in(empty) is :missing
}

test "a color sensor's pattern doesn't change a star's shape" {
  var picture = empty_sky.with_stars([Spot { ..spot(3.5, 3.5), x: 20.3 }])
  gains = each([1.0, 0.7, 0.7, 0.3], [1.0, 0.02, 0.02, 0.02])
  for i, edit pixel in picture.pixels {
    pixel = synthetic.exposed(F64(pixel) * gains[i / 41 % 2 * 2 + i % 41 % 2])
  }

  shape = shape_of(picture)
  expect is_near(shape.width, 3.5, 0.06) and is_near(shape.length, 3.5, 0.06)
}

test "one pixel at the saturation level is enough" {
  picture = empty_sky.with_stars([spot(3.0, 3.0)])
  peak = picture.pixels.max() else panic("it has pixels")
  expect star_in(picture, peak) is :saturated(_)
  expect star_in(picture, peak + 1) is :measured(_)
}

test "a star that's lost in the noise is missing" {
  expect star_in(empty_sky.with_stars([spot(3.0, 3.0, flux: each(0.0, 800.0))])) is :missing
}

type SmallRadius = Int where 4 <= it <= 12

test "any pixels give a sane shape or none" (radius: SmallRadius, levels: [Level; 3], seed: u32) {
  var rng = random.new(seed)
  (side, rarity) = (patch.side_for(radius), 3 + rng.below(100))
  pixels = List.filled_by(side * side, _ => levels[min(rng.below(rarity), 2)])
  if measure(Patch { radius, pixels }, 0.3, 65_535) is :measured(shape) {
    expect 0.0 < shape.width <= shape.length and shape.flux > 0.0
    expect max(shape.x.abs(), shape.y.abs()) <= F64(radius)
  }
}

// A star of any shape, which may have a neighbor or a second image anywhere in its patch.
fn any_patch(edit rng: random.Rng, radius: Int, sigma: F64) -> Picture {
  (side, width) = (patch.side_for(radius), 2.0 + 2.0 * rng.float())
  var picture = synthetic.sky(side, side, sigma, rng.below(1000))
  own = Spot {
    x: F64(side / 2) + rng.float(),
    y: F64(side / 2) - rng.float(),
    flux: 20_000.0 + 50_000.0 * rng.float(),
    width,
    length: width * [1.0, 1.5, 4.0][rng.below(3)],
    angle: 3.2 * rng.float(),
  }

  picture.add_star(own)
  if rng.chance(0.5) {
    picture.add_star(own.moved(0.7 * F64(side) * rng.float(), 6.3 * rng.float(), rng.float()))
  }

  picture
}

// The glow is rounded once. In each picture, so are the two slopes, the level and the sky under the
// pixel, which can all add up to 5. A star's shape and flux come from this light alone.
test "an even slope only rounds a patch's light" (radius: SmallRadius, seed: u32) {
  var rng = random.new(seed)
  level = any_patch(edit rng, radius, 0.0)
  sloping = level.tilted(edit rng, [0.5, 5.0, 400.0][rng.below(3)], step: 0.001)
  expected = Patch { radius, pixels: level.pixels }.light(0.29)
  found = Patch { radius, pixels: sloping.pixels }.light(0.29)
  for y in 4..level.height - 4 {
    for x in 4..level.width - 4 {
      expect (found[y * level.width + x] - expected[y * level.width + x]).abs() <= 5
    }
  }
}

test "in noise, one slope of whole levels is exactly like another" (
  radius: SmallRadius,
  seed: u32,
) {
  var rng = random.new(seed)
  var gentle = any_patch(edit rng, radius, noise)
  for i, edit pixel in gentle.pixels { pixel += u16(25 * (i % gentle.width)) }
  steep = gentle.tilted(edit rng, 400.0, step: 50.0)
  expect measure(Patch { radius, pixels: steep.pixels }, noise, 65_000)
    == measure(Patch { radius, pixels: gentle.pixels }, noise, 65_000)
}

// The gentlest of these slopes are lost in the noise. One level in each pixel is 0.2% of the flux.
test "a star on any slope reads as it does on a level sky" (seed: u32) {
  var rng = random.new(seed)
  level =
    empty_sky.with_stars([Spot { ..spot(3.0, 3.0 + 2.0 * rng.float()), angle: 3.2 * rng.float() }])
  sloping = level.tilted(edit rng, [0.1, 0.5, 5.0, 400.0][rng.below(4)], step: 0.001)
  (expected, found) = (shape_of(level), shape_of(sloping))
  expect (found.width - expected.width).abs() < 0.005
  expect (found.length - expected.length).abs() < 0.005
  expect is_near(found.flux, expected.flux, 0.003)
}

test "light on one side of the border doesn't tilt the sky under a star" {
  var picture = empty_sky.with_stars([spot(3.0, 3.0, flux: 5000.0)])
  expected = shape_of(picture)
  for y in 0..41 {
    picture.add_star(Spot { x: 41.0, y: F64(y), flux: 3000.0, width: 2.0, length: 2.0 })
  }

  shape = shape_of(picture)
  expect is_near(shape.width, expected.width, 0.03) and is_near(shape.length, expected.length, 0.03)
}

fn expect_plain_answer(radius: patch.Radius, levels: [Level; 3], spread: u16, seed: u32) {
  var rng = random.new(seed)
  (side, rarity) = (patch.side_for(radius), 3 + rng.below(100))
  pixels = List.filled_by(side * side, _ => {
    levels[min(rng.below(rarity), 2)].saturating_add(u16(rng.below(Int(spread) + 1)))
  })

  (picture, center) =
    (Picture { width: side, height: side, pixels }, Point { x: side / 2, y: side / 2 })
  expect measure(Patch { radius, pixels }, 0.3, 65_535)
    == plain.star_around(picture, center, radius, 0.3, 65_535)
}

test "any pixels measure as in the plain version" (
  radius: SmallRadius,
  levels: [Level; 3],
  spread: u16,
  seed: u32,
) {
  expect_plain_answer(radius, levels, spread, seed)
}

test "the widest patch and the widest range of levels measure as in the plain version" {
  expect_plain_answer(255, each([0, 0, 65_535], [65_535, 65_535, 0]), 9, 1)
}
